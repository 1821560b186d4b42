// Applies the additions to each item. They only compete, by priority, if it can't take them all.

import ./adder { Adder }
import ./lists
import ./outcomes { Outcome, Verdict }

pub data Addition<Amount: Owned> { number: Size, at: Size, amount: Amount, priority: Int }

internal fn settle<T: Owned, Amount: Owned + Copy>(
  edit cells: [T?],
  take additions: List<Addition<Amount>>,
  adder: Adder<T, Amount>,
  edit outcomes: [Outcome],
) {
  proved require lists.is_ascending(additions, addition => addition.number)
  proved require every addition in additions {
    addition.at < cells.size and addition.number < outcomes.size
  }

  spec asked = old additions
  claim never panics
  claim every at, cell in cells {
    identical(cell, item_after((old cells)[at], offers_at(asked, at), adder))
  }

  claim every addition in asked {
    outcomes[addition.number] == outcome_of(asked, addition, (old cells)[addition.at], adder)
  }

  claim every number, outcome in outcomes {
    outcome == (old outcomes)[number] or has_number(asked, number)
  }

  additions.sort_by_int(addition => addition.at)
  proof lists.sorting_makes_groups(
    additions,
    asked,
    addition => addition.at,
    addition => addition.number,
  )
  var amounts = List<Amount>()
  runs = additions.chunks_by(addition => addition.at)

  // The cells before this one are settled.
  spec var next = 0
  for done, group in runs {
    invariant every index, run in runs { (index < done) == (run[0].at < next) }
    invariant every at, cell in cells {
      identical(
        cell,
        if at < next {
          item_after((old cells)[at], offers_at(asked, at), adder)
        } else {
          (old cells)[at]
        },
      )
    }

    invariant every addition in asked {
      addition.at >= next
        or outcomes[addition.number] == outcome_of(asked, addition, (old cells)[addition.at], adder)
    }

    invariant every number, outcome in outcomes {
      outcome == (old outcomes)[number] or has_number(asked, number)
    }

    at = group[0].at
    prove every addition in asked { addition.at < next or addition.at >= at }
    settle_group(edit cells[at], at, group, edit amounts, adder, edit outcomes, proof_only(asked))
    spec next = at + 1
  }

  prove every addition in asked { addition.at < next }
}

// Settles all of the additions to one cell. `amounts` is only passed in to reuse its memory.
fn settle_group<T: Owned, Amount: Owned + Copy>(
  edit cell: T?,
  at: Size,
  group: [Addition<Amount>],
  edit amounts: List<Amount>,
  adder: Adder<T, Amount>,
  edit outcomes: [Outcome],
  asked: ProofOnly<List<Addition<Amount>>>,
) {
  proved require group.size > 0 and identical(group, asked.filter(addition => addition.at == at))
  proved require lists.is_ascending(asked, addition => addition.number)
  proved require every addition in asked { addition.number < outcomes.size }
  spec offers = offers_at(asked, at)
  claim never panics
  claim identical(cell, item_after(old cell, offers, adder))
  claim every addition in asked {
    outcomes[addition.number]
      == if addition.at == at {
        outcome_at(old cell, offers, addition.priority, adder)
      } else {
        (old outcomes)[addition.number]
      }
  }

  claim every number, outcome in outcomes {
    outcome == (old outcomes)[number] or has_number(asked, number)
  }

  serve_all(edit cell, group, edit amounts, adder, edit outcomes)
}

// Tries one cell's additions together first. Its claims leave out the other cells' additions, which
// keeps the proof small.
inline fn serve_all<T: Owned, Amount: Owned + Copy>(
  edit cell: T?,
  group: [Addition<Amount>],
  edit amounts: List<Amount>,
  adder: Adder<T, Amount>,
  edit outcomes: [Outcome],
) {
  proved require group.size > 0 and lists.is_ascending(group, addition => addition.number)
  proved require every addition in group { addition.number < outcomes.size }
  spec offers = offers_of(group)
  claim never panics
  claim identical(cell, item_after(old cell, offers, adder))
  claim every addition in group {
    outcomes[addition.number] == outcome_at(old cell, offers, addition.priority, adder)
  }

  claim every number, outcome in outcomes {
    outcome == (old outcomes)[number] or has_number(group, number)
  }

  prove identical(amounts_of(offers), group.map(addition => addition.amount))
  if serve(edit cell, group, edit amounts, adder, edit outcomes) is not :refused { return }
  if group.any(addition => addition.priority != group[0].priority) {
    serve_by_priority(edit cell, group, edit amounts, adder, edit outcomes)
  } else {
    // They all have one priority, so the item has already given its answer.
    proof one_priority_is_one_turn(cell, offers, group[0].priority, adder)
  }
}

// Nothing may choose among the additions of one priority, so they're served together.
fn serve_by_priority<T: Owned, Amount: Owned + Copy>(
  edit cell: T?,
  group: [Addition<Amount>],
  edit amounts: List<Amount>,
  adder: Adder<T, Amount>,
  edit outcomes: [Outcome],
) {
  proved require lists.is_ascending(group, addition => addition.number)
  proved require every addition in group { addition.number < outcomes.size }
  spec offers = offers_of(group)
  claim never panics
  claim identical(cell, served_from(old cell, offers, Int.min_value(), adder))
  claim every addition in group {
    outcomes[addition.number] == turn(old cell, offers, addition.priority, adder).outcome
  }

  claim every number, outcome in outcomes {
    outcome == (old outcomes)[number] or has_number(group, number)
  }

  var ranked = copy group
  ranked.sort_by_int(addition => addition.priority)
  proof lists.sorting_makes_groups(
    ranked,
    group,
    addition => addition.priority,
    addition => addition.number,
  )
  runs = ranked.chunks_by(addition => addition.priority)

  // This priority and the higher ones have been served.
  spec var lowest = Int.max_value() + 1
  for waiting, peers in reverse runs {
    invariant lowest >= Int.min_value()
    invariant every index, run in runs { (index >= waiting) == (run[0].priority >= lowest) }
    invariant identical(cell, served_from(old cell, offers, lowest, adder))
    invariant every addition in group {
      addition.priority < lowest
        or outcomes[addition.number] == turn(old cell, offers, addition.priority, adder).outcome
    }

    invariant every number, outcome in outcomes {
      outcome == (old outcomes)[number] or has_number(group, number)
    }

    spec priority = peers[0].priority
    prove every addition in group { addition.priority <= priority or addition.priority >= lowest }
    proof unused_priorities_change_nothing(old cell, offers, priority + 1, lowest, adder)
    proof peers_have_their_amounts(group, peers, priority)
    _ = serve(edit cell, peers, edit amounts, adder, edit outcomes)
    spec lowest = priority
  }

  prove every addition in group { addition.priority >= lowest }
  proof unused_priorities_change_nothing(old cell, offers, Int.min_value(), lowest, adder)
}

// Applies all of these additions or none of them, and returns the outcome that they share.
// It's inlined because most items only get one or two, so a call would cost as much as the work.
inline fn serve<T: Owned, Amount: Owned + Copy>(
  edit cell: T?,
  batch: [Addition<Amount>],
  edit amounts: List<Amount>,
  adder: Adder<T, Amount>,
  edit outcomes: [Outcome],
) -> Outcome {
  proved require batch.size > 0 and every addition in batch { addition.number < outcomes.size }
  spec due = verdict_on(old cell, batch.map(addition => addition.amount), adder)
  claim never panics
  claim identical(cell, due.item) and result == due.outcome
  claim every addition in batch { outcomes[addition.number] == result }
  claim every number, outcome in outcomes {
    outcome == (old outcomes)[number] or has_number(batch, number)
  }

  amounts.clear()
  for done, addition in batch {
    invariant identical(amounts, batch[..done].map(other => other.amount))

    amounts.push(addition.amount)
  }

  prove identical(amounts, batch.map(addition => addition.amount))
  outcome = settle_cell(edit cell, edit amounts, adder)
  for done, addition in batch {
    invariant every index in 0..done { outcomes[batch[index].number] == outcome }

    outcomes[addition.number] = outcome
  }

  outcome
}

fn settle_cell<T: Owned, Amount: Owned + Copy>(
  edit cell: T?,
  edit amounts: [Amount],
  adder: Adder<T, Amount>,
) -> Outcome {
  proved require amounts.size > 0
  spec due = verdict_on(old cell, old amounts, adder)
  claim never panics
  claim identical(cell, due.item) and result == due.outcome

  edit item = cell else return :no_item
  item = adder.sum_of(item, edit amounts) else return :refused
  :applied
}

// The rules for additions, as claims use them.

pub spec fn has_number<Amount: Owned>(additions: [Addition<Amount>], number: Int) -> Bool {
  any addition in additions { addition.number == number }
}

// All that the rules know of an addition to some item.
pub spec data Offer<Amount: Exact> { amount: Amount, priority: Int }

spec fn offers_of<Amount: Owned>(additions: [Addition<Amount>]) -> List<Offer<Amount>> {
  additions.map(addition => Offer { amount: addition.amount, priority: addition.priority })
}

pub spec fn offers_at<Amount: Owned>(
  additions: [Addition<Amount>],
  at: Int,
) -> List<Offer<Amount>> {
  claim result.size == 0 or any addition in additions { addition.at == at }

  offers_of(additions.filter(addition => addition.at == at))
}

pub spec fn amounts_of<Amount: Owned>(offers: [Offer<Amount>]) -> List<Amount> {
  offers.map(offer => offer.amount)
}

pub spec fn amounts_with<Amount: Owned>(offers: [Offer<Amount>], priority: Int) -> List<Amount> {
  amounts_of(offers.filter(offer => offer.priority == priority))
}

// What a cell makes of some amounts that it's given together.
pub spec fn verdict_on<T: Owned, Amount: Owned + Copy>(
  cell: T?,
  amounts: [Amount],
  adder: Adder<T, Amount>,
) -> Verdict<T> {
  opaque

  claim (result.item is none) == (cell is none)
  claim result.outcome is not :withdrawn
  claim if amounts.size == 0 or result.outcome is not :applied { identical(result.item, cell) }

  item = cell else return Verdict { item: none, outcome: :no_item }
  if amounts.size == 0 { return Verdict { item: cell, outcome: :applied } }
  if amounts.size <= 1 << 48 and adder.sum_of_copy(item, amounts) is some(summed) {
    Verdict { item: some(summed), outcome: :applied }
  } else {
    Verdict { item: cell, outcome: :refused }
  }
}

// A cell after each priority has had its turn, from the highest that there is down to this one.
pub spec fn served_from<T: Owned, Amount: Owned + Copy>(
  cell: T?,
  offers: [Offer<Amount>],
  priority: Int,
  adder: Adder<T, Amount>,
) -> T? {
  decreases Int.max_value() + 1 - priority
  claim (result is none) == (cell is none)

  if priority > Int.max_value() { return cell }
  verdict_on(
    served_from(cell, offers, priority + 1, adder),
    amounts_with(offers, priority),
    adder,
  ).item
}

// The amounts of one priority are given to the item as the higher ones left it.
pub spec fn turn<T: Owned, Amount: Owned + Copy>(
  cell: T?,
  offers: [Offer<Amount>],
  priority: Int,
  adder: Adder<T, Amount>,
) -> Verdict<T> {
  verdict_on(served_from(cell, offers, priority + 1, adder), amounts_with(offers, priority), adder)
}

// What its additions make of a cell. They only take turns if they're refused together.
pub spec fn item_after<T: Owned, Amount: Owned + Copy>(
  cell: T?,
  offers: [Offer<Amount>],
  adder: Adder<T, Amount>,
) -> T? {
  opaque

  claim (result is none) == (cell is none)
  claim if offers.size == 0 { identical(result, cell) }

  together = verdict_on(cell, amounts_of(offers), adder)
  if together.outcome is not :refused { return together.item }
  served_from(cell, offers, Int.min_value(), adder)
}

// What becomes of a cell's additions of one priority.
pub spec fn outcome_at<T: Owned, Amount: Owned + Copy>(
  cell: T?,
  offers: [Offer<Amount>],
  priority: Int,
  adder: Adder<T, Amount>,
) -> Outcome {
  opaque

  claim result is not :withdrawn

  together = verdict_on(cell, amounts_of(offers), adder)
  if together.outcome is not :refused { return together.outcome }
  turn(cell, offers, priority, adder).outcome
}

pub spec fn outcome_of<T: Owned, Amount: Owned + Copy>(
  additions: [Addition<Amount>],
  addition: Addition<Amount>,
  cell: T?,
  adder: Adder<T, Amount>,
) -> Outcome {
  outcome_at(cell, offers_at(additions, addition.at), addition.priority, adder)
}

// What follows from the rules.

proof fn unused_priorities_change_nothing<T: Owned, Amount: Owned + Copy>(
  cell: T?,
  offers: [Offer<Amount>],
  low: Int,
  high: Int,
  adder: Adder<T, Amount>,
) {
  require low <= high, every offer in offers { offer.priority < low or offer.priority >= high }
  decreases high - low
  claim identical(served_from(cell, offers, low, adder), served_from(cell, offers, high, adder))

  if low == high { return }
  unused_priorities_change_nothing(cell, offers, low + 1, high, adder)
}

proof fn one_priority_is_one_turn<T: Owned, Amount: Owned + Copy>(
  cell: T?,
  offers: [Offer<Amount>],
  priority: Int,
  adder: Adder<T, Amount>,
) {
  require Int.min_value() <= priority <= Int.max_value()
  require every offer in offers { offer.priority == priority }

  spec together = verdict_on(cell, amounts_of(offers), adder)
  claim identical(turn(cell, offers, priority, adder), together)
  claim identical(served_from(cell, offers, Int.min_value(), adder), together.item)

  unused_priorities_change_nothing(cell, offers, priority + 1, Int.max_value() + 1, adder)
  unused_priorities_change_nothing(cell, offers, Int.min_value(), priority, adder)
}

proof fn peers_have_their_amounts<Amount: Owned>(
  group: [Addition<Amount>],
  peers: [Addition<Amount>],
  priority: Int,
) {
  require identical(peers, group.filter(addition => addition.priority == priority))
  claim identical(amounts_with(offers_of(group), priority), peers.map(addition => addition.amount))

  if group.size == 0 { return }
  earlier = group[..group.size - 1]
  peers_have_their_amounts(
    earlier,
    earlier.filter(addition => addition.priority == priority),
    priority,
  )
}

// If none of a cell's additions is applied, it's left alone.
pub proof fn refusals_change_nothing<T: Owned, Amount: Owned + Copy>(
  cell: T?,
  offers: [Offer<Amount>],
  adder: Adder<T, Amount>,
) {
  require every offer in offers {
    outcome_at(cell, offers, offer.priority, adder) is not :applied
  }

  claim identical(item_after(cell, offers, adder), cell)

  if offers.size == 0 { return }
  if verdict_on(cell, amounts_of(offers), adder).outcome is :refused {
    refused_turns_change_nothing(cell, offers, Int.min_value(), adder)
  }
}

proof fn refused_turns_change_nothing<T: Owned, Amount: Owned + Copy>(
  cell: T?,
  offers: [Offer<Amount>],
  priority: Int,
  adder: Adder<T, Amount>,
) {
  require every offer in offers {
    turn(cell, offers, offer.priority, adder).outcome is not :applied
  }

  decreases Int.max_value() + 1 - priority
  claim identical(served_from(cell, offers, priority, adder), cell)

  if priority <= Int.max_value() {
    refused_turns_change_nothing(cell, offers, priority + 1, adder)
  }
}
