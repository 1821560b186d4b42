// What follows from serving additions in turn, by the rules in rules/serving.stet.

import ../adder { Adder }
import ../proposals { Addition }
import ../rules/serving {
  Offer, amounts_of, amounts_with, item_after, offers_of, outcome_at, served_from, turn, verdict_on,
}

pub proof fn unused_priorities_change_nothing<T: Owned, Amount: Owned + Copy>(
  cell: T?,
  offers: [Offer<Amount>],
  low: Int,
  high: Int,
  adder: Adder<T, Amount>,
) {
  require low <= high, every offer in offers { offer.priority < low or offer.priority >= high }
  decreases high - low
  claim identical(served_from(cell, offers, low, adder), served_from(cell, offers, high, adder))

  if low == high { return }
  unused_priorities_change_nothing(cell, offers, low + 1, high, adder)
}

pub proof fn one_priority_is_one_turn<T: Owned, Amount: Owned + Copy>(
  cell: T?,
  offers: [Offer<Amount>],
  priority: Int,
  adder: Adder<T, Amount>,
) {
  require Int.min_value() <= priority <= Int.max_value()
  require every offer in offers { offer.priority == priority }

  spec together = verdict_on(cell, amounts_of(offers), adder)
  claim identical(turn(cell, offers, priority, adder), together)
  claim identical(served_from(cell, offers, Int.min_value(), adder), together.item)

  unused_priorities_change_nothing(cell, offers, priority + 1, Int.max_value() + 1, adder)
  unused_priorities_change_nothing(cell, offers, Int.min_value(), priority, adder)
}

pub proof fn peers_have_their_amounts<Amount: Owned>(
  to_cell: [Addition<Amount>],
  peers: [Addition<Amount>],
  priority: Int,
) {
  require identical(peers, to_cell.filter(addition => addition.priority == priority))
  claim identical(
    amounts_with(offers_of(to_cell), priority),
    peers.map(addition => addition.amount),
  )

  if to_cell.size == 0 { return }
  earlier = to_cell[..to_cell.size - 1]
  peers_have_their_amounts(
    earlier,
    earlier.filter(addition => addition.priority == priority),
    priority,
  )
}

// If none of a cell's additions is applied, it's left alone.
pub proof fn refusals_change_nothing<T: Owned, Amount: Owned + Copy>(
  cell: T?,
  offers: [Offer<Amount>],
  adder: Adder<T, Amount>,
) {
  require every offer in offers {
    outcome_at(cell, offers, offer.priority, adder) is not :applied
  }

  claim identical(item_after(cell, offers, adder), cell)

  if offers.size == 0 { return }
  if verdict_on(cell, amounts_of(offers), adder).outcome is :refused {
    refused_turns_change_nothing(cell, offers, Int.min_value(), adder)
  }
}

proof fn refused_turns_change_nothing<T: Owned, Amount: Owned + Copy>(
  cell: T?,
  offers: [Offer<Amount>],
  priority: Int,
  adder: Adder<T, Amount>,
) {
  require every offer in offers {
    turn(cell, offers, offer.priority, adder).outcome is not :applied
  }

  decreases Int.max_value() + 1 - priority
  claim identical(served_from(cell, offers, priority, adder), cell)

  if priority <= Int.max_value() {
    refused_turns_change_nothing(cell, offers, priority + 1, adder)
  }
}
