// Applies the additions to each item. They don't compete, so they all count or none does.

import ./merging
import ./outcomes { Outcome }

// Says how amounts are added to an item. `plus` gets all of a round's amounts for that item, from
// the least to the greatest, and returns none to refuse them.
pub trait Adds<Amount> { plus(self, amounts: [Amount]) -> Self? uses nothing }

// An integer refuses amounts only if their whole total takes it out of its range.
Int is Adds<Int> {
  fn plus(self, amounts: [Int]) -> Int? { Int.of(self + total(amounts)) }
}

i32 is Adds<Int> {
  fn plus(self, amounts: [Int]) -> i32? { i32.of(self + total(amounts)) }
}

i16 is Adds<Int> {
  fn plus(self, amounts: [Int]) -> i16? { i16.of(self + total(amounts)) }
}

i8 is Adds<Int> {
  fn plus(self, amounts: [Int]) -> i8? { i8.of(self + total(amounts)) }
}

u64 is Adds<Int> {
  fn plus(self, amounts: [Int]) -> u64? { u64.of(self + total(amounts)) }
}

u32 is Adds<Int> {
  fn plus(self, amounts: [Int]) -> u32? { u32.of(self + total(amounts)) }
}

u16 is Adds<Int> {
  fn plus(self, amounts: [Int]) -> u16? { u16.of(self + total(amounts)) }
}

u8 is Adds<Int> {
  fn plus(self, amounts: [Int]) -> u8? { u8.of(self + total(amounts)) }
}

F64 is Adds<F64> {
  fn plus(self, amounts: [F64]) -> F64? { self + amounts.sum() }
}

F32 is Adds<F32> {
  fn plus(self, amounts: [F32]) -> F32? { self + amounts.sum() }
}

fn total(amounts: [Int]) -> i128 { amounts.sum(amount => i128(amount)) }

// Gives an item its amounts in an order that doesn't depend on how they were submitted.
pub fn sum_up<T: Owned + Adds<Amount>, Amount: Owned + Copy + Ordered>(
  item: T,
  edit amounts: [Amount],
) -> T? {
  if not merging.sort_fully(edit amounts, amount => amount) { return none }
  item.plus(amounts)
}

pub data Addition<Amount: Owned> { number: Size, at: Size, amount: Amount }

pub fn settle<T: Owned, Amount: Owned + Copy>(
  edit cells: [T?],
  take additions: List<Addition<Amount>>,
  sum: fn(T, edit [Amount]) -> T?,
  edit outcomes: [Outcome],
) {
  claim if old additions.size == 0 { identical(cells, old cells) }
  claim every at, cell in cells { (cell is none) == ((old cells)[at] is none) }

  additions.sort_by_int(addition => addition.at)
  var amounts = List<Amount>()
  for group in additions.chunks_by(addition => addition.at) {
    amounts.clear()
    for addition in group { amounts.push(addition.amount) }
    outcome = settle_cell(edit cells[group[0].at], edit amounts, sum)
    for addition in group { outcomes[addition.number] = outcome }
  }
}

fn settle_cell<T: Owned, Amount: Owned>(
  edit cell: T?,
  edit amounts: [Amount],
  sum: fn(T, edit [Amount]) -> T?,
) -> Outcome {
  edit item = cell else return :no_item
  item = sum(item, edit amounts) else return :refused
  :applied
}
