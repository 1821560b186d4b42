// Applies the additions to each item. They don't compete, so they all count or none does.

import ./groups
import ./merging
import ./outcomes { Outcome, Verdict }

// Says how amounts are added to an item. `plus` gets all of a round's amounts for that item, from
// the least to the greatest, and returns none to refuse them.
pub trait Adds<Amount> { plus(self, amounts: [Amount]) -> Self? uses nothing }

// An integer refuses amounts only if their whole total takes it out of its range.
Int is Adds<Int> {
  fn plus(self, amounts: [Int]) -> Int? { Int.of(self + total(amounts)) }
}

i32 is Adds<Int> {
  fn plus(self, amounts: [Int]) -> i32? { i32.of(self + total(amounts)) }
}

i16 is Adds<Int> {
  fn plus(self, amounts: [Int]) -> i16? { i16.of(self + total(amounts)) }
}

i8 is Adds<Int> {
  fn plus(self, amounts: [Int]) -> i8? { i8.of(self + total(amounts)) }
}

u64 is Adds<Int> {
  fn plus(self, amounts: [Int]) -> u64? { u64.of(self + total(amounts)) }
}

u32 is Adds<Int> {
  fn plus(self, amounts: [Int]) -> u32? { u32.of(self + total(amounts)) }
}

u16 is Adds<Int> {
  fn plus(self, amounts: [Int]) -> u16? { u16.of(self + total(amounts)) }
}

u8 is Adds<Int> {
  fn plus(self, amounts: [Int]) -> u8? { u8.of(self + total(amounts)) }
}

F64 is Adds<F64> {
  fn plus(self, amounts: [F64]) -> F64? { self + amounts.sum() }
}

F32 is Adds<F32> {
  fn plus(self, amounts: [F32]) -> F32? { self + amounts.sum() }
}

fn total(amounts: [Int]) -> i128 { amounts.sum(amount => i128(amount)) }

// Gives an item its amounts in an order that doesn't depend on how they were submitted.
pub fn sum_up<T: Owned + Adds<Amount>, Amount: Owned + Copy + Ordered>(
  item: T,
  edit amounts: [Amount],
) -> T? {
  if not merging.sort_fully(edit amounts, amount => amount) { return none }
  item.plus(amounts)
}

pub data Addition<Amount: Owned> { number: Size, at: Size, amount: Amount }

internal fn settle<T: Owned, Amount: Owned + Copy>(
  edit cells: [T?],
  take additions: List<Addition<Amount>>,
  sum: fn(T, edit [Amount]) -> T?,
  edit outcomes: [Outcome],
) {
  proved require groups.is_ascending(additions, addition => addition.number)
  proved require every addition in additions {
    addition.at < cells.size and addition.number < outcomes.size
  }

  spec asked = old additions
  claim never panics
  claim every at, cell in cells {
    identical(cell, verdict(asked, at, (old cells)[at], sum).item)
  }

  claim every addition in asked {
    outcomes[addition.number] == verdict(asked, addition.at, (old cells)[addition.at], sum).outcome
  }

  claim every number, outcome in outcomes {
    outcome == (old outcomes)[number] or has_number(asked, number)
  }

  additions.sort_by_int(addition => addition.at)
  proof groups.sorting_makes_groups(
    additions,
    asked,
    addition => addition.at,
    addition => addition.number,
  )
  var amounts = List<Amount>()
  runs = additions.chunks_by(addition => addition.at)

  // The cells before this one are settled.
  spec var next = 0
  for done, group in runs {
    invariant every index, run in runs { (index < done) == (run[0].at < next) }
    invariant every at, cell in cells {
      identical(
        cell,
        if at < next { verdict(asked, at, (old cells)[at], sum).item } else { (old cells)[at] },
      )
    }

    invariant every addition in asked {
      addition.at >= next
        or outcomes[addition.number]
          == verdict(asked, addition.at, (old cells)[addition.at], sum).outcome
    }

    invariant every number, outcome in outcomes {
      outcome == (old outcomes)[number] or has_number(asked, number)
    }

    at = group[0].at
    prove every addition in asked { addition.at < next or addition.at >= at }
    settle_group(edit cells[at], at, group, edit amounts, sum, edit outcomes, proof_only(asked))
    spec next = at + 1
  }

  prove every addition in asked { addition.at < next }
}

// Settles all of the additions to one cell. `amounts` is only passed in to reuse its memory.
fn settle_group<T: Owned, Amount: Owned + Copy>(
  edit cell: T?,
  at: Size,
  group: [Addition<Amount>],
  edit amounts: List<Amount>,
  sum: fn(T, edit [Amount]) -> T?,
  edit outcomes: [Outcome],
  asked: ProofOnly<List<Addition<Amount>>>,
) {
  proved require group.size > 0 and identical(group, asked.filter(addition => addition.at == at))
  proved require groups.is_ascending(asked, addition => addition.number)
  proved require every addition in asked { addition.number < outcomes.size }
  spec due = verdict(asked, at, old cell, sum)
  claim never panics
  claim identical(cell, due.item)
  claim every addition in asked {
    outcomes[addition.number]
      == if addition.at == at { due.outcome } else { (old outcomes)[addition.number] }
  }

  claim every number, outcome in outcomes {
    outcome == (old outcomes)[number] or has_number(asked, number)
  }

  prove every addition in group {
    addition.at == at and any other in asked { identical(other, addition) }
  }

  prove every addition in asked {
    addition.at != at or any other in group { identical(other, addition) }
  }

  amounts.clear()
  for done, addition in group {
    invariant identical(amounts, amounts_at(group[..done], at))

    amounts.push(addition.amount)
  }

  proof groups.filter_keeps_picks(
    asked,
    addition => addition.at == at,
    addition => amount_at(addition, at),
  )
  prove identical(amounts, amounts_at(asked, at)) and amounts.size > 0
  outcome = settle_cell(edit cell, edit amounts, sum)
  for done, addition in group {
    invariant every index in 0..done { outcomes[group[index].number] == outcome }
    invariant every number, now in outcomes {
      now == (old outcomes)[number] or has_number(group, number)
    }

    outcomes[addition.number] = outcome
  }
}

fn settle_cell<T: Owned, Amount: Owned + Copy>(
  edit cell: T?,
  edit amounts: [Amount],
  sum: fn(T, edit [Amount]) -> T?,
) -> Outcome {
  proved require amounts.size > 0
  spec due = verdict_on(old cell, old amounts, sum)
  claim never panics
  claim identical(cell, due.item) and result == due.outcome

  edit item = cell else return :no_item
  item = sum(item, edit amounts) else return :refused
  :applied
}

// The rules for additions, as claims use them.

pub spec fn has_number<Amount: Owned>(additions: [Addition<Amount>], number: Int) -> Bool {
  any addition in additions { addition.number == number }
}

pub spec fn amount_at<Amount: Owned>(addition: Addition<Amount>, at: Int) -> Amount? {
  if addition.at == at { some(addition.amount) } else { none }
}

pub spec fn amounts_at<Amount: Owned>(additions: [Addition<Amount>], at: Int) -> List<Amount> {
  claim result.size == 0 or any addition in additions { addition.at == at }

  additions.filter_map(addition => amount_at(addition, at))
}

pub spec fn verdict_on<T: Owned, Amount: Owned + Copy>(
  cell: T?,
  amounts: [Amount],
  sum: fn(T, edit [Amount]) -> T?,
) -> Verdict<T> {
  opaque

  claim (result.item is none) == (cell is none)
  claim if amounts.size == 0 { identical(result.item, cell) }

  item = cell else return Verdict { item: none, outcome: :no_item }
  if amounts.size == 0 { return Verdict { item: cell, outcome: :applied } }
  if amounts.size <= 1 << 48 and sum_a_copy(item, amounts, sum) is some(some(summed)) {
    Verdict { item: some(summed), outcome: :applied }
  } else {
    Verdict { item: cell, outcome: :refused }
  }
}

// What its additions make of a cell.
pub spec fn verdict<T: Owned, Amount: Owned + Copy>(
  additions: [Addition<Amount>],
  at: Int,
  cell: T?,
  sum: fn(T, edit [Amount]) -> T?,
) -> Verdict<T> {
  verdict_on(cell, amounts_at(additions, at), sum)
}

// A claim can't call a function that edits. To a proof, this is none if `sum` doesn't return.
fn sum_a_copy<T: Owned, Amount: Owned + Copy>(
  item: T,
  amounts: [Amount],
  sum: fn(T, edit [Amount]) -> T?,
) -> T?? {
  var copied = copy amounts
  some(sum(item, edit copied))
}
