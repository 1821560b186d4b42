// Finds the highest of the bids for one item or cell, in a way that doesn't depend on their order.

import ./outcomes { Outcome }

// A bid's choice is a position: where an item should go, or where a cell's next item comes from.
pub type Contest = open | won(priority: Int, choice: Size) | tied(priority: Int)

pub fn Contest.with_bid(self, priority: Int, choice: Size) -> Contest {
  match self {
    :won(top, chosen) if priority == top and choice != chosen => :tied(top)
    :won(top, _) | :tied(top) if priority <= top => self
    else => :won(priority, choice)
  }
}

pub fn Contest.bid(edit self, priority: Int, choice: Size) { self = @with_bid(priority, choice) }

// What became of a bid that was made.
pub fn Contest.outcome(self, priority: Int, choice: Size) -> Outcome {
  if self == :won(priority, choice) { return :applied }
  if self == :tied(priority) { :tied } else { :outranked }
}

// Making this bid would change nothing.
pub spec fn Contest.has_heard(self, priority: Int, choice: Int) -> Bool {
  match self {
    :open => false
    :won(top, chosen) => priority < top or (priority == top and choice == chosen)
    :tied(top) => priority <= top
  }
}
