// Applies the additions to each item. They only compete, by priority, if it can't take them all.

import ./adder { Adder }
import ./lists
import ./outcomes { Outcome }
import ./proofs/turns
import ./rules/serving {
  amounts_of, has_number, item_after, offers_at, offers_of, outcome_at, outcome_of, served_from,
  turn, verdict_on,
}

pub data Addition<Amount: Owned> { number: Size, at: Size, amount: Amount, priority: Int }

internal fn settle<T: Owned, Amount: Owned + Copy>(
  edit cells: [T?],
  take additions: List<Addition<Amount>>,
  adder: Adder<T, Amount>,
  edit outcomes: [Outcome],
) {
  proved require lists.is_ascending(additions, addition => addition.number)
  proved require every addition in additions {
    addition.at < cells.size and addition.number < outcomes.size
  }

  spec asked = old additions
  claim never panics
  claim every at, cell in cells {
    identical(cell, item_after((old cells)[at], offers_at(asked, at), adder))
  }

  claim every addition in asked {
    outcomes[addition.number] == outcome_of(asked, addition, (old cells)[addition.at], adder)
  }

  claim every number, outcome in outcomes {
    outcome == (old outcomes)[number] or has_number(asked, number)
  }

  additions.sort_by_int(addition => addition.at)
  proof lists.sorting_makes_groups(
    additions,
    asked,
    addition => addition.at,
    addition => addition.number,
  )
  var amounts = List<Amount>()
  runs = additions.chunks_by(addition => addition.at)

  // The cells before this one are settled.
  spec var next = 0
  for done, group in runs {
    invariant every index, run in runs { (index < done) == (run[0].at < next) }
    invariant every at, cell in cells {
      identical(
        cell,
        if at < next {
          item_after((old cells)[at], offers_at(asked, at), adder)
        } else {
          (old cells)[at]
        },
      )
    }

    invariant every addition in asked {
      addition.at >= next
        or outcomes[addition.number] == outcome_of(asked, addition, (old cells)[addition.at], adder)
    }

    invariant every number, outcome in outcomes {
      outcome == (old outcomes)[number] or has_number(asked, number)
    }

    at = group[0].at
    prove every addition in asked { addition.at < next or addition.at >= at }
    settle_group(edit cells[at], at, group, edit amounts, adder, edit outcomes, proof_only(asked))
    spec next = at + 1
  }

  prove every addition in asked { addition.at < next }
}

// Settles all of the additions to one cell. `amounts` is only passed in to reuse its memory.
fn settle_group<T: Owned, Amount: Owned + Copy>(
  edit cell: T?,
  at: Size,
  group: [Addition<Amount>],
  edit amounts: List<Amount>,
  adder: Adder<T, Amount>,
  edit outcomes: [Outcome],
  asked: ProofOnly<List<Addition<Amount>>>,
) {
  proved require group.size > 0 and identical(group, asked.filter(addition => addition.at == at))
  proved require lists.is_ascending(asked, addition => addition.number)
  proved require every addition in asked { addition.number < outcomes.size }
  spec offers = offers_at(asked, at)
  claim never panics
  claim identical(cell, item_after(old cell, offers, adder))
  claim every addition in asked {
    outcomes[addition.number]
      == if addition.at == at {
        outcome_at(old cell, offers, addition.priority, adder)
      } else {
        (old outcomes)[addition.number]
      }
  }

  claim every number, outcome in outcomes {
    outcome == (old outcomes)[number] or has_number(asked, number)
  }

  serve_all(edit cell, group, edit amounts, adder, edit outcomes)
}

// Tries one cell's additions together first. Its claims leave out the other cells' additions, which
// keeps the proof small.
inline fn serve_all<T: Owned, Amount: Owned + Copy>(
  edit cell: T?,
  group: [Addition<Amount>],
  edit amounts: List<Amount>,
  adder: Adder<T, Amount>,
  edit outcomes: [Outcome],
) {
  proved require group.size > 0 and lists.is_ascending(group, addition => addition.number)
  proved require every addition in group { addition.number < outcomes.size }
  spec offers = offers_of(group)
  claim never panics
  claim identical(cell, item_after(old cell, offers, adder))
  claim every addition in group {
    outcomes[addition.number] == outcome_at(old cell, offers, addition.priority, adder)
  }

  claim every number, outcome in outcomes {
    outcome == (old outcomes)[number] or has_number(group, number)
  }

  prove identical(amounts_of(offers), group.map(addition => addition.amount))
  if serve(edit cell, group, edit amounts, adder, edit outcomes) is not :refused { return }
  if group.any(addition => addition.priority != group[0].priority) {
    serve_by_priority(edit cell, group, edit amounts, adder, edit outcomes)
  } else {
    // They all have one priority, so the item has already given its answer.
    proof turns.one_priority_is_one_turn(cell, offers, group[0].priority, adder)
  }
}

// Nothing may choose among the additions of one priority, so they're served together.
fn serve_by_priority<T: Owned, Amount: Owned + Copy>(
  edit cell: T?,
  group: [Addition<Amount>],
  edit amounts: List<Amount>,
  adder: Adder<T, Amount>,
  edit outcomes: [Outcome],
) {
  proved require lists.is_ascending(group, addition => addition.number)
  proved require every addition in group { addition.number < outcomes.size }
  spec offers = offers_of(group)
  claim never panics
  claim identical(cell, served_from(old cell, offers, Int.min_value(), adder))
  claim every addition in group {
    outcomes[addition.number] == turn(old cell, offers, addition.priority, adder).outcome
  }

  claim every number, outcome in outcomes {
    outcome == (old outcomes)[number] or has_number(group, number)
  }

  var ranked = copy group
  ranked.sort_by_int(addition => addition.priority)
  proof lists.sorting_makes_groups(
    ranked,
    group,
    addition => addition.priority,
    addition => addition.number,
  )
  runs = ranked.chunks_by(addition => addition.priority)

  // This priority and the higher ones have been served.
  spec var lowest = Int.max_value() + 1
  for waiting, peers in reverse runs {
    invariant lowest >= Int.min_value()
    invariant every index, run in runs { (index >= waiting) == (run[0].priority >= lowest) }
    invariant identical(cell, served_from(old cell, offers, lowest, adder))
    invariant every addition in group {
      addition.priority < lowest
        or outcomes[addition.number] == turn(old cell, offers, addition.priority, adder).outcome
    }

    invariant every number, outcome in outcomes {
      outcome == (old outcomes)[number] or has_number(group, number)
    }

    spec priority = peers[0].priority
    prove every addition in group { addition.priority <= priority or addition.priority >= lowest }
    proof turns.unused_priorities_change_nothing(old cell, offers, priority + 1, lowest, adder)
    proof turns.peers_have_their_amounts(group, peers, priority)
    _ = serve(edit cell, peers, edit amounts, adder, edit outcomes)
    spec lowest = priority
  }

  prove every addition in group { addition.priority >= lowest }
  proof turns.unused_priorities_change_nothing(old cell, offers, Int.min_value(), lowest, adder)
}

// Applies all of these additions or none of them, and returns the outcome that they share.
// It's inlined because most items only get one or two, so a call would cost as much as the work.
inline fn serve<T: Owned, Amount: Owned + Copy>(
  edit cell: T?,
  batch: [Addition<Amount>],
  edit amounts: List<Amount>,
  adder: Adder<T, Amount>,
  edit outcomes: [Outcome],
) -> Outcome {
  proved require batch.size > 0 and every addition in batch { addition.number < outcomes.size }
  spec due = verdict_on(old cell, batch.map(addition => addition.amount), adder)
  claim never panics
  claim identical(cell, due.item) and result == due.outcome
  claim every addition in batch { outcomes[addition.number] == result }
  claim every number, outcome in outcomes {
    outcome == (old outcomes)[number] or has_number(batch, number)
  }

  amounts.clear()
  for done, addition in batch {
    invariant identical(amounts, batch[..done].map(other => other.amount))

    amounts.push(addition.amount)
  }

  prove identical(amounts, batch.map(addition => addition.amount))
  outcome = settle_cell(edit cell, edit amounts, adder)
  for done, addition in batch {
    invariant every index in 0..done { outcomes[batch[index].number] == outcome }

    outcomes[addition.number] = outcome
  }

  outcome
}

fn settle_cell<T: Owned, Amount: Owned + Copy>(
  edit cell: T?,
  edit amounts: [Amount],
  adder: Adder<T, Amount>,
) -> Outcome {
  proved require amounts.size > 0
  spec due = verdict_on(old cell, old amounts, adder)
  claim never panics
  claim identical(cell, due.item) and result == due.outcome

  edit item = cell else return :no_item
  item = adder.sum_of(item, edit amounts) else return :refused
  :applied
}
