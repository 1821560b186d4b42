// How amounts are added to an item, and how each type of number does that.

import ./floats

// Says how amounts are added to an item. `plus` gets all of a round's amounts for that item, from
// the least to the greatest, and returns none to refuse them. If it does, and they have different
// priorities, it then gets those of each priority in turn, from the highest down.
pub trait Adds<Amount> { plus(self, amounts: [Amount]) -> Self? uses nothing }

// An integer refuses amounts only if their whole total takes it out of its range.
Int is Adds<Int> {
  fn plus(self, amounts: [Int]) -> Int? { Int.of(self + total(amounts)) }
}

Size is Adds<Int> {
  fn plus(self, amounts: [Int]) -> Size? { Size.of(self + total(amounts)) }
}

i128 is Adds<Int> {
  fn plus(self, amounts: [Int]) -> i128? { @checked_add(total(amounts)) }
}

i32 is Adds<Int> {
  fn plus(self, amounts: [Int]) -> i32? { i32.of(self + total(amounts)) }
}

i16 is Adds<Int> {
  fn plus(self, amounts: [Int]) -> i16? { i16.of(self + total(amounts)) }
}

i8 is Adds<Int> {
  fn plus(self, amounts: [Int]) -> i8? { i8.of(self + total(amounts)) }
}

u64 is Adds<Int> {
  fn plus(self, amounts: [Int]) -> u64? { u64.of(self + total(amounts)) }
}

u32 is Adds<Int> {
  fn plus(self, amounts: [Int]) -> u32? { u32.of(self + total(amounts)) }
}

u16 is Adds<Int> {
  fn plus(self, amounts: [Int]) -> u16? { u16.of(self + total(amounts)) }
}

u8 is Adds<Int> {
  fn plus(self, amounts: [Int]) -> u8? { u8.of(self + total(amounts)) }
}

F64 is Adds<F64> {
  fn plus(self, amounts: [F64]) -> F64? { floats.sum_f64(self, amounts) }
}

F32 is Adds<F32> {
  fn plus(self, amounts: [F32]) -> F32? { floats.sum_f32(self, amounts) }
}

fn total(amounts: [Int]) -> i128 { amounts.sum(amount => i128(amount)) }
