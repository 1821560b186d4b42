// Applies the additions to each item. They only compete, by priority, if it can't take them all.

import ./adder { Adder }
import ./outcomes { Outcome }
import ./proofs/sorting
import ./proofs/turns
import ./proposals { Addition }
import ./rules/lists
import ./rules/serving {
  amounts_of, has_number, item_after, offers_at, offers_of, outcome_at, outcome_of, served_from,
  turn, verdict_on,
}

internal fn settle<T: Owned, Amount: Owned + Copy>(
  edit cells: [T?],
  take additions: List<Addition<Amount>>,
  adder: Adder<T, Amount>,
  edit outcomes: [Outcome],
) {
  proved require lists.is_ascending(additions, addition => addition.number)
  proved require every addition in additions {
    addition.at < cells.size and addition.number < outcomes.size
  }

  spec asked = old additions
  claim never panics
  claim every at, cell in cells {
    identical(cell, item_after((old cells)[at], offers_at(asked, at), adder))
  }

  claim every addition in asked {
    outcomes[addition.number] == outcome_of(asked, addition, (old cells)[addition.at], adder)
  }

  claim every number, outcome in outcomes {
    outcome == (old outcomes)[number] or has_number(asked, number)
  }

  additions.sort_by_int(addition => addition.at)
  proof sorting.sorting_makes_runs(
    additions,
    asked,
    addition => addition.at,
    addition => addition.number,
  )
  var amounts = List<Amount>()
  runs = additions.chunks_by(addition => addition.at)

  // The cells before this one are settled.
  spec var next = 0
  for done, to_cell in runs {
    invariant every index, run in runs { (index < done) == (run[0].at < next) }
    invariant every at, cell in cells {
      identical(
        cell,
        if at < next {
          item_after((old cells)[at], offers_at(asked, at), adder)
        } else {
          (old cells)[at]
        },
      )
    }

    invariant every addition in asked {
      addition.at >= next
        or outcomes[addition.number] == outcome_of(asked, addition, (old cells)[addition.at], adder)
    }

    invariant every number, outcome in outcomes {
      outcome == (old outcomes)[number] or has_number(asked, number)
    }

    at = to_cell[0].at
    prove every addition in asked { addition.at < next or addition.at >= at }
    settle_additions_at(
      edit cells[at],
      at,
      to_cell,
      edit amounts,
      adder,
      edit outcomes,
      proof_only(asked),
    )
    spec next = at + 1
  }

  prove every addition in asked { addition.at < next }
}

// Settles one cell's share of the round's additions. It only adds claims about the other cells'
// additions, which would make the next function's proof much larger. Here and below, `amounts` is
// only passed in to reuse its memory.
fn settle_additions_at<T: Owned, Amount: Owned + Copy>(
  edit cell: T?,
  at: Size,
  to_cell: [Addition<Amount>],
  edit amounts: List<Amount>,
  adder: Adder<T, Amount>,
  edit outcomes: [Outcome],
  asked: ProofOnly<List<Addition<Amount>>>,
) {
  proved require to_cell.size > 0
    and identical(to_cell, asked.filter(addition => addition.at == at))
  proved require lists.is_ascending(asked, addition => addition.number)
  proved require every addition in asked { addition.number < outcomes.size }
  spec offers = offers_at(asked, at)
  claim never panics
  claim identical(cell, item_after(old cell, offers, adder))
  claim every addition in asked {
    outcomes[addition.number]
      == if addition.at == at {
        outcome_at(old cell, offers, addition.priority, adder)
      } else {
        (old outcomes)[addition.number]
      }
  }

  claim every number, outcome in outcomes {
    outcome == (old outcomes)[number] or has_number(asked, number)
  }

  serve_together_or_by_priority(edit cell, to_cell, edit amounts, adder, edit outcomes)
}

// Serves all of a cell's additions as one batch. If that's refused, each priority is a batch.
inline fn serve_together_or_by_priority<T: Owned, Amount: Owned + Copy>(
  edit cell: T?,
  to_cell: [Addition<Amount>],
  edit amounts: List<Amount>,
  adder: Adder<T, Amount>,
  edit outcomes: [Outcome],
) {
  proved require to_cell.size > 0 and lists.is_ascending(to_cell, addition => addition.number)
  proved require every addition in to_cell { addition.number < outcomes.size }
  spec offers = offers_of(to_cell)
  claim never panics
  claim identical(cell, item_after(old cell, offers, adder))
  claim every addition in to_cell {
    outcomes[addition.number] == outcome_at(old cell, offers, addition.priority, adder)
  }

  claim every number, outcome in outcomes {
    outcome == (old outcomes)[number] or has_number(to_cell, number)
  }

  prove identical(amounts_of(offers), to_cell.map(addition => addition.amount))
  if serve_batch(edit cell, to_cell, edit amounts, adder, edit outcomes) is not :refused { return }
  if to_cell.any(addition => addition.priority != to_cell[0].priority) {
    serve_by_priority(edit cell, to_cell, edit amounts, adder, edit outcomes)
  } else {
    // They all have one priority, so the item has already given its answer.
    proof turns.one_priority_is_one_turn(cell, offers, to_cell[0].priority, adder)
  }
}

// Nothing may choose among the additions of one priority, so they're served together.
fn serve_by_priority<T: Owned, Amount: Owned + Copy>(
  edit cell: T?,
  to_cell: [Addition<Amount>],
  edit amounts: List<Amount>,
  adder: Adder<T, Amount>,
  edit outcomes: [Outcome],
) {
  proved require lists.is_ascending(to_cell, addition => addition.number)
  proved require every addition in to_cell { addition.number < outcomes.size }
  spec offers = offers_of(to_cell)
  claim never panics
  claim identical(cell, served_from(old cell, offers, Int.min_value(), adder))
  claim every addition in to_cell {
    outcomes[addition.number] == turn(old cell, offers, addition.priority, adder).outcome
  }

  claim every number, outcome in outcomes {
    outcome == (old outcomes)[number] or has_number(to_cell, number)
  }

  var ranked = copy to_cell
  ranked.sort_by_int(addition => addition.priority)
  proof sorting.sorting_makes_runs(
    ranked,
    to_cell,
    addition => addition.priority,
    addition => addition.number,
  )
  runs = ranked.chunks_by(addition => addition.priority)

  // This priority and the higher ones have been served.
  spec var lowest = Int.max_value() + 1
  for waiting, peers in reverse runs {
    invariant lowest >= Int.min_value()
    invariant every index, run in runs { (index >= waiting) == (run[0].priority >= lowest) }
    invariant identical(cell, served_from(old cell, offers, lowest, adder))
    invariant every addition in to_cell {
      addition.priority < lowest
        or outcomes[addition.number] == turn(old cell, offers, addition.priority, adder).outcome
    }

    invariant every number, outcome in outcomes {
      outcome == (old outcomes)[number] or has_number(to_cell, number)
    }

    spec priority = peers[0].priority
    prove every addition in to_cell { addition.priority <= priority or addition.priority >= lowest }
    proof turns.unused_priorities_change_nothing(old cell, offers, priority + 1, lowest, adder)
    proof turns.peers_have_their_amounts(to_cell, peers, priority)
    _ = serve_batch(edit cell, peers, edit amounts, adder, edit outcomes)
    spec lowest = priority
  }

  prove every addition in to_cell { addition.priority >= lowest }
  proof turns.unused_priorities_change_nothing(old cell, offers, Int.min_value(), lowest, adder)
}

// Applies all of these additions or none of them, and returns the outcome that they share.
// It's inlined because most items only get one or two, so a call would cost as much as the work.
inline fn serve_batch<T: Owned, Amount: Owned + Copy>(
  edit cell: T?,
  batch: [Addition<Amount>],
  edit amounts: List<Amount>,
  adder: Adder<T, Amount>,
  edit outcomes: [Outcome],
) -> Outcome {
  proved require batch.size > 0 and every addition in batch { addition.number < outcomes.size }
  spec due = verdict_on(old cell, batch.map(addition => addition.amount), adder)
  claim never panics
  claim identical(cell, due.item) and result == due.outcome
  claim every addition in batch { outcomes[addition.number] == result }
  claim every number, outcome in outcomes {
    outcome == (old outcomes)[number] or has_number(batch, number)
  }

  amounts.clear()
  for done, addition in batch {
    invariant identical(amounts, batch[..done].map(other => other.amount))

    amounts.push(addition.amount)
  }

  prove identical(amounts, batch.map(addition => addition.amount))
  outcome = add_amounts(edit cell, edit amounts, adder)
  for done, addition in batch {
    invariant every index in 0..done { outcomes[batch[index].number] == outcome }

    outcomes[addition.number] = outcome
  }

  outcome
}

// Asks the item to take these amounts together.
fn add_amounts<T: Owned, Amount: Owned + Copy>(
  edit cell: T?,
  edit amounts: [Amount],
  adder: Adder<T, Amount>,
) -> Outcome {
  proved require amounts.size > 0
  spec due = verdict_on(old cell, old amounts, adder)
  claim never panics
  claim identical(cell, due.item) and result == due.outcome

  edit item = cell else return :no_item
  item = adder.sum_of(item, edit amounts) else return :refused
  :applied
}
