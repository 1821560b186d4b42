// Lets a round ask an item's `plus`, in an array whose items needn't have one.

import ./adds { Adds }
import ./merging

// Gives an item its amounts in an order that doesn't depend on how they were submitted.
pub fn sum_up<T: Owned + Adds<Amount>, Amount: Owned + Copy + Ordered>(
  item: T,
  edit amounts: [Amount],
) -> T? {
  claim never panics

  if not merging.sort_fully(edit amounts, amount => amount) { return none }
  item.plus(amounts)
}

// Gets `sum_up` with the first addition, so that an array needs no way to add unless it's asked to.
pub type Adder<T: Owned, Amount: Owned + Copy> { sum: (fn(T, edit [Amount]) -> T?)? = none }

pub fn Adder.new() -> Adder<T, Amount> { Adder {} }

pub fn Adder.prepare<T: Owned + Adds<Amount>, Amount: Owned + Copy + Ordered>(edit self) {
  if @sum is none { @sum = sum_up(_, _) }
}

pub fn Adder.sum_of(self, item: T, edit amounts: [Amount]) -> T? {
  claim never panics
  claim terminates

  sum = try @sum
  sum(item, edit amounts)
}

// A claim can't call a function that edits.
pub fn Adder.sum_of_copy(self, item: T, amounts: [Amount]) -> T? {
  var copied = copy amounts
  @sum_of(item, edit copied)
}
