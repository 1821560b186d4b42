// The rules for additions, as claims use them. Nothing here runs.

import ../adder { Adder }
import ../outcomes { Outcome }
import ../proposals { Addition }
import ./round { Verdict }

pub spec fn has_number<Amount: Owned>(additions: [Addition<Amount>], number: Int) -> Bool {
  any addition in additions { addition.number == number }
}

// All that the rules know of an addition to some item.
pub spec data Offer<Amount: Exact> { amount: Amount, priority: Int }

pub spec fn offers_of<Amount: Owned>(additions: [Addition<Amount>]) -> List<Offer<Amount>> {
  additions.map(addition => Offer { amount: addition.amount, priority: addition.priority })
}

pub spec fn offers_at<Amount: Owned>(
  additions: [Addition<Amount>],
  at: Int,
) -> List<Offer<Amount>> {
  claim result.size == 0 or any addition in additions { addition.at == at }

  offers_of(additions.filter(addition => addition.at == at))
}

pub spec fn amounts_of<Amount: Owned>(offers: [Offer<Amount>]) -> List<Amount> {
  offers.map(offer => offer.amount)
}

pub spec fn amounts_with<Amount: Owned>(offers: [Offer<Amount>], priority: Int) -> List<Amount> {
  amounts_of(offers.filter(offer => offer.priority == priority))
}

// What a cell makes of some amounts that it's given together.
pub spec fn verdict_on<T: Owned, Amount: Owned + Copy>(
  cell: T?,
  amounts: [Amount],
  adder: Adder<T, Amount>,
) -> Verdict<T> {
  opaque

  claim (result.item is none) == (cell is none)
  claim result.outcome is not :withdrawn
  claim if amounts.size == 0 or result.outcome is not :applied { identical(result.item, cell) }

  item = cell else return Verdict { item: none, outcome: :no_item }
  if amounts.size == 0 { return Verdict { item: cell, outcome: :applied } }
  if amounts.size <= 1 << 48 and adder.sum_of_copy(item, amounts) is some(summed) {
    Verdict { item: some(summed), outcome: :applied }
  } else {
    Verdict { item: cell, outcome: :refused }
  }
}

// A cell after each priority has had its turn, from the highest that there is down to this one.
pub spec fn served_from<T: Owned, Amount: Owned + Copy>(
  cell: T?,
  offers: [Offer<Amount>],
  priority: Int,
  adder: Adder<T, Amount>,
) -> T? {
  decreases Int.max_value() + 1 - priority
  claim (result is none) == (cell is none)

  if priority > Int.max_value() { return cell }
  verdict_on(
    served_from(cell, offers, priority + 1, adder),
    amounts_with(offers, priority),
    adder,
  ).item
}

// The amounts of one priority are given to the item as the higher ones left it.
pub spec fn turn<T: Owned, Amount: Owned + Copy>(
  cell: T?,
  offers: [Offer<Amount>],
  priority: Int,
  adder: Adder<T, Amount>,
) -> Verdict<T> {
  verdict_on(served_from(cell, offers, priority + 1, adder), amounts_with(offers, priority), adder)
}

// What its additions make of a cell. They only take turns if they're refused together.
pub spec fn item_after<T: Owned, Amount: Owned + Copy>(
  cell: T?,
  offers: [Offer<Amount>],
  adder: Adder<T, Amount>,
) -> T? {
  opaque

  claim (result is none) == (cell is none)
  claim if offers.size == 0 { identical(result, cell) }

  together = verdict_on(cell, amounts_of(offers), adder)
  if together.outcome is not :refused { return together.item }
  served_from(cell, offers, Int.min_value(), adder)
}

// What becomes of a cell's additions of one priority.
pub spec fn outcome_at<T: Owned, Amount: Owned + Copy>(
  cell: T?,
  offers: [Offer<Amount>],
  priority: Int,
  adder: Adder<T, Amount>,
) -> Outcome {
  opaque

  claim result is not :withdrawn

  together = verdict_on(cell, amounts_of(offers), adder)
  if together.outcome is not :refused { return together.outcome }
  turn(cell, offers, priority, adder).outcome
}

pub spec fn outcome_of<T: Owned, Amount: Owned + Copy>(
  additions: [Addition<Amount>],
  addition: Addition<Amount>,
  cell: T?,
  adder: Adder<T, Amount>,
) -> Outcome {
  outcome_at(cell, offers_at(additions, addition.at), addition.priority, adder)
}
