// The rules for moves and swaps, as claims use them. Nothing here runs. The rules only ask whether
// some move was proposed, so they can't tell in which order that was.

import ../outcomes { Outcome }
import ../proposals { Move }
import ./lists { is_marked }

// A cell, as the moves find it. One that's wanted is empty, and an item is written to it at this
// priority, which none of its other writes or clears outranks.
pub type Ground = occupied | empty | wanted(Int)

pub spec data Traffic { cells: List<Ground>, moves: List<Move> }

// One item's part in a move or a swap.
pub data Step { from: Size, to: Size, priority: Int }

pub spec fn has_number(moves: [Move], number: Int) -> Bool {
  any move in moves { move.number == number }
}

pub spec fn forth(move: Move) -> Step {
  Step { from: move.from, to: move.to, priority: move.priority }
}

pub spec fn back(move: Move) -> Step {
  Step { from: move.to, to: move.from, priority: move.priority }
}

pub spec fn Traffic.ground(self, at: Int) -> Ground { @cells.get(at) else :empty }
pub spec fn Traffic.has_item(self, at: Int) -> Bool { @ground(at) is :occupied }

pub spec fn Traffic.is_in_bounds(self) -> Bool {
  @cells.size <= 1 << 48
    and every move in @moves { move.from < @cells.size and move.to < @cells.size }
}

pub spec fn Traffic.asks(self, move: Move, step: Step) -> Bool {
  @has_item(step.from) and (step == forth(move) or (move.is_swap and step == back(move)))
}

pub spec fn Traffic.is_asked(self, step: Step) -> Bool {
  any move in @moves { @asks(move, step) }
}

pub spec fn Traffic.is_exchange(self, move: Move) -> Bool {
  move.is_swap and @has_item(move.from) and @has_item(move.to)
}

// A swap with an empty cell is a move into that cell.
pub spec fn Traffic.first_step(self, move: Move) -> Step {
  if move.is_swap and not @has_item(move.from) { back(move) } else { forth(move) }
}

// Each item picks one way to go.

pub spec fn Traffic.departure(self, step: Step) -> Outcome {
  opaque

  claim result is :outranked | :tied | :applied

  if any rival: Step {
    @is_asked(rival) and rival.from == step.from and rival.priority > step.priority
  } {
    :outranked
  } else if any rival: Step {
    @is_asked(rival)
      and rival.from == step.from
      and rival.priority == step.priority
      and rival.to != step.to
  } {
    :tied
  } else {
    :applied
  }
}

// A swap has to win both of its items.
pub spec fn Traffic.choice(self, move: Move) -> Outcome {
  if not @has_item(@first_step(move).from) { return :no_item }
  if not @is_exchange(move) { return @departure(@first_step(move)) }
  match (@departure(forth(move)), @departure(back(move))) {
    (:outranked, _) | (_, :outranked) => :outranked
    (:tied, _) | (_, :tied) => :tied
    else => :applied
  }
}

pub spec fn Traffic.is_chosen(self, step: Step) -> Bool {
  opaque
  any move in @moves { @asks(move, step) and @choice(move) is :applied }
}

// A move from outside can't enter a closed loop.

pub spec fn Traffic.are_loops(self, marks: [Bool]) -> Bool {
  opaque
  every at in 0..marks.size {
    if marks[at] {
      any step: Step {
        @is_chosen(step) and step.to == at and is_marked(marks, step.from)
      }
    }
  }
}

pub spec fn Traffic.is_in_loop(self, at: Int) -> Bool {
  opaque
  any marks: List<Bool> { @are_loops(marks) and is_marked(marks, at) }
}

pub spec fn Traffic.is_contender(self, step: Step) -> Bool {
  @is_chosen(step) and (@is_in_loop(step.from) or not @is_in_loop(step.to))
}

// Each cell picks one arrival. A write to a wanted cell counts as a step from that same cell.

pub spec fn Traffic.is_arriving(self, step: Step) -> Bool {
  @is_contender(step) or (step.from == step.to and @ground(step.to) == :wanted(step.priority))
}

pub spec fn Traffic.arrival(self, step: Step) -> Outcome {
  opaque

  claim result is :outranked | :tied | :applied

  if any rival: Step {
    @is_arriving(rival) and rival.to == step.to and rival.priority > step.priority
  } {
    :outranked
  } else if any rival: Step {
    @is_arriving(rival)
      and rival.to == step.to
      and rival.priority == step.priority
      and rival.from != step.from
  } {
    :tied
  } else {
    :applied
  }
}

pub spec fn Traffic.has_won(self, step: Step) -> Bool {
  @is_contender(step) and @arrival(step) is :applied
}

// An item leaves if it's in any set of winners that would all have room, such as a loop or a
// chain that ends at an empty cell.

pub spec fn Traffic.can_all_go(self, marks: [Bool]) -> Bool {
  opaque
  every at in 0..marks.size {
    if marks[at] {
      any step: Step {
        @has_won(step) and step.from == at and (not @has_item(step.to) or is_marked(marks, step.to))
      }
    }
  }
}

pub spec fn Traffic.leaves(self, at: Int) -> Bool {
  opaque
  any marks: List<Bool> { @can_all_go(marks) and is_marked(marks, at) }
}

pub spec fn Traffic.is_taken(self, step: Step) -> Bool { @has_won(step) and @leaves(step.from) }

// What becomes of a step that its item chose.
pub spec fn Traffic.journey(self, step: Step) -> Outcome {
  if not @is_contender(step) { return :blocked }
  if @arrival(step) is not :applied { return @arrival(step) }
  if @leaves(step.from) { :applied } else { :blocked }
}

pub spec fn Traffic.outcome(self, move: Move) -> Outcome {
  if @choice(move) is :applied { @journey(@first_step(move)) } else { @choice(move) }
}

// Each step that's taken delivers its item. Any other cell keeps its own, unless that has left.
pub spec fn Traffic.carries<T: Exact>(self, before: [T?], after: [T?]) -> Bool {
  before.size == @cells.size
    and after.size == before.size
    and (every step: Step {
      if @is_taken(step) {
        step.from < before.size
          and step.to < after.size
          and identical(after[step.to], before[step.from])
      }
    })
    and every at, cell in after {
      @is_entered(at) or identical(cell, if @leaves(at) { none } else { before[at] })
    }
}

pub spec fn Traffic.is_entered(self, at: Int) -> Bool {
  any step: Step { @is_taken(step) and step.to == at }
}

pub spec fn Traffic.do_loops_rotate(self) -> Bool {
  every step: Step {
    if @is_chosen(step) and @is_in_loop(step.from) { @is_taken(step) }
  }
}
