// Applies the additions to each item. They only compete, by priority, if it can't take them all.

import ./lists
import ./merging
import ./outcomes { Outcome, Verdict }

// Says how amounts are added to an item. `plus` gets all of a round's amounts for that item, from
// the least to the greatest, and returns none to refuse them. If it does, and they have different
// priorities, it then gets those of each priority in turn, from the highest down.
pub trait Adds<Amount> { plus(self, amounts: [Amount]) -> Self? uses nothing }

// An integer refuses amounts only if their whole total takes it out of its range.
Int is Adds<Int> {
  fn plus(self, amounts: [Int]) -> Int? { Int.of(self + total(amounts)) }
}

Size is Adds<Int> {
  fn plus(self, amounts: [Int]) -> Size? { Size.of(self + total(amounts)) }
}

i128 is Adds<Int> {
  fn plus(self, amounts: [Int]) -> i128? { @checked_add(total(amounts)) }
}

i32 is Adds<Int> {
  fn plus(self, amounts: [Int]) -> i32? { i32.of(self + total(amounts)) }
}

i16 is Adds<Int> {
  fn plus(self, amounts: [Int]) -> i16? { i16.of(self + total(amounts)) }
}

i8 is Adds<Int> {
  fn plus(self, amounts: [Int]) -> i8? { i8.of(self + total(amounts)) }
}

u64 is Adds<Int> {
  fn plus(self, amounts: [Int]) -> u64? { u64.of(self + total(amounts)) }
}

u32 is Adds<Int> {
  fn plus(self, amounts: [Int]) -> u32? { u32.of(self + total(amounts)) }
}

u16 is Adds<Int> {
  fn plus(self, amounts: [Int]) -> u16? { u16.of(self + total(amounts)) }
}

u8 is Adds<Int> {
  fn plus(self, amounts: [Int]) -> u8? { u8.of(self + total(amounts)) }
}

F64 is Adds<F64> {
  fn plus(self, amounts: [F64]) -> F64? { self + amounts.sum() }
}

F32 is Adds<F32> {
  fn plus(self, amounts: [F32]) -> F32? { self + amounts.sum() }
}

fn total(amounts: [Int]) -> i128 { amounts.sum(amount => i128(amount)) }

// Gives an item its amounts in an order that doesn't depend on how they were submitted.
pub fn sum_up<T: Owned + Adds<Amount>, Amount: Owned + Copy + Ordered>(
  item: T,
  edit amounts: [Amount],
) -> T? {
  claim never panics

  if not merging.sort_fully(edit amounts, amount => amount) { return none }
  item.plus(amounts)
}

// Gets `sum_up` with the first addition, so that an array needs no way to add unless it's asked to.
pub type Adder<T: Owned, Amount: Owned + Copy> { sum: (fn(T, edit [Amount]) -> T?)? = none }

pub fn Adder.new() -> Adder<T, Amount> { Adder {} }

pub fn Adder.prepare<T: Owned + Adds<Amount>, Amount: Owned + Copy + Ordered>(edit self) {
  if @sum is none { @sum = sum_up(_, _) }
}

fn Adder.sum_of(self, item: T, edit amounts: [Amount]) -> T? {
  claim never panics
  claim terminates

  sum = try @sum
  sum(item, edit amounts)
}

// A claim can't call a function that edits.
fn Adder.sum_of_copy(self, item: T, amounts: [Amount]) -> T? {
  var copied = copy amounts
  @sum_of(item, edit copied)
}

pub data Addition<Amount: Owned> { number: Size, at: Size, amount: Amount, priority: Int }

internal fn settle<T: Owned, Amount: Owned + Copy>(
  edit cells: [T?],
  take additions: List<Addition<Amount>>,
  adder: Adder<T, Amount>,
  edit outcomes: [Outcome],
) {
  proved require lists.is_ascending(additions, addition => addition.number)
  proved require every addition in additions {
    addition.at < cells.size and addition.number < outcomes.size
  }

  spec asked = old additions
  claim never panics
  claim every at, cell in cells {
    identical(cell, verdict(asked, at, (old cells)[at], adder).item)
  }

  claim every addition in asked {
    outcomes[addition.number]
      == verdict(asked, addition.at, (old cells)[addition.at], adder).outcome
  }

  claim every number, outcome in outcomes {
    outcome == (old outcomes)[number] or has_number(asked, number)
  }

  additions.sort_by_int(addition => addition.at)
  proof lists.sorting_makes_groups(
    additions,
    asked,
    addition => addition.at,
    addition => addition.number,
  )
  var amounts = List<Amount>()
  runs = additions.chunks_by(addition => addition.at)

  // The cells before this one are settled.
  spec var next = 0
  for done, group in runs {
    invariant every index, run in runs { (index < done) == (run[0].at < next) }
    invariant every at, cell in cells {
      identical(
        cell,
        if at < next { verdict(asked, at, (old cells)[at], adder).item } else { (old cells)[at] },
      )
    }

    invariant every addition in asked {
      addition.at >= next
        or outcomes[addition.number]
          == verdict(asked, addition.at, (old cells)[addition.at], adder).outcome
    }

    invariant every number, outcome in outcomes {
      outcome == (old outcomes)[number] or has_number(asked, number)
    }

    at = group[0].at
    prove every addition in asked { addition.at < next or addition.at >= at }
    settle_group(edit cells[at], at, group, edit amounts, adder, edit outcomes, proof_only(asked))
    spec next = at + 1
  }

  prove every addition in asked { addition.at < next }
}

// Settles all of the additions to one cell. `amounts` is only passed in to reuse its memory.
fn settle_group<T: Owned, Amount: Owned + Copy>(
  edit cell: T?,
  at: Size,
  group: [Addition<Amount>],
  edit amounts: List<Amount>,
  adder: Adder<T, Amount>,
  edit outcomes: [Outcome],
  asked: ProofOnly<List<Addition<Amount>>>,
) {
  proved require group.size > 0 and identical(group, asked.filter(addition => addition.at == at))
  proved require lists.is_ascending(asked, addition => addition.number)
  proved require every addition in asked { addition.number < outcomes.size }
  spec due = verdict(asked, at, old cell, adder)
  claim never panics
  claim identical(cell, due.item)
  claim every addition in asked {
    outcomes[addition.number]
      == if addition.at == at { due.outcome } else { (old outcomes)[addition.number] }
  }

  claim every number, outcome in outcomes {
    outcome == (old outcomes)[number] or has_number(asked, number)
  }

  outcome = serve(edit cell, group, edit amounts, adder, edit outcomes)

  // If they all have one priority, the item has already given its answer.
  if outcome is :refused and group.any(addition => addition.priority != group[0].priority) {
    serve_by_priority(edit cell, group, edit amounts, adder, edit outcomes)
  }
}

// Nothing may choose among the additions of one priority, so they're served together.
fn serve_by_priority<T: Owned, Amount: Owned + Copy>(
  edit cell: T?,
  group: [Addition<Amount>],
  edit amounts: List<Amount>,
  adder: Adder<T, Amount>,
  edit outcomes: [Outcome],
) {
  var ranked = copy group
  ranked.sort_by_int(addition => addition.priority)
  for peers in reverse ranked.chunks_by(addition => addition.priority) {
    _ = serve(edit cell, peers, edit amounts, adder, edit outcomes)
  }
}

// Applies all of these additions or none of them, and returns the outcome that they share.
// It's inlined because most items only get one or two, so a call would cost as much as the work.
inline fn serve<T: Owned, Amount: Owned + Copy>(
  edit cell: T?,
  batch: [Addition<Amount>],
  edit amounts: List<Amount>,
  adder: Adder<T, Amount>,
  edit outcomes: [Outcome],
) -> Outcome {
  amounts.clear()
  for addition in batch { amounts.push(addition.amount) }
  outcome = settle_cell(edit cell, edit amounts, adder)
  for addition in batch { outcomes[addition.number] = outcome }
  outcome
}

fn settle_cell<T: Owned, Amount: Owned + Copy>(
  edit cell: T?,
  edit amounts: [Amount],
  adder: Adder<T, Amount>,
) -> Outcome {
  proved require amounts.size > 0
  spec due = verdict_on(old cell, old amounts, adder)
  claim never panics
  claim identical(cell, due.item) and result == due.outcome

  edit item = cell else return :no_item
  item = adder.sum_of(item, edit amounts) else return :refused
  :applied
}

// The rules for additions, as claims use them.

pub spec fn has_number<Amount: Owned>(additions: [Addition<Amount>], number: Int) -> Bool {
  any addition in additions { addition.number == number }
}

pub spec fn amount_at<Amount: Owned>(addition: Addition<Amount>, at: Int) -> Amount? {
  if addition.at == at { some(addition.amount) } else { none }
}

pub spec fn amounts_at<Amount: Owned>(additions: [Addition<Amount>], at: Int) -> List<Amount> {
  claim result.size == 0 or any addition in additions { addition.at == at }

  additions.filter_map(addition => amount_at(addition, at))
}

pub spec fn verdict_on<T: Owned, Amount: Owned + Copy>(
  cell: T?,
  amounts: [Amount],
  adder: Adder<T, Amount>,
) -> Verdict<T> {
  opaque

  claim (result.item is none) == (cell is none)
  claim result.outcome is not :withdrawn
  claim if amounts.size == 0 or result.outcome is not :applied { identical(result.item, cell) }

  item = cell else return Verdict { item: none, outcome: :no_item }
  if amounts.size == 0 { return Verdict { item: cell, outcome: :applied } }
  if amounts.size <= 1 << 48 and adder.sum_of_copy(item, amounts) is some(summed) {
    Verdict { item: some(summed), outcome: :applied }
  } else {
    Verdict { item: cell, outcome: :refused }
  }
}

// What its additions make of a cell.
pub spec fn verdict<T: Owned, Amount: Owned + Copy>(
  additions: [Addition<Amount>],
  at: Int,
  cell: T?,
  adder: Adder<T, Amount>,
) -> Verdict<T> {
  verdict_on(cell, amounts_at(additions, at), adder)
}
