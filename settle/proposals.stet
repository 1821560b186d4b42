// What a round collects. Each proposal has a number, which is its place in the list of outcomes and
// decides nothing.

import ./adder { Adder }
import ./adds { Adds }
import ./rules/round { Round }

// A write of none clears its cell.
pub data Write<T: Owned> { number: Size, at: Size, value: T?, priority: Int }

// A swap also moves the item at `to` back to `from`, and both halves happen or neither does.
pub data Move { number: Size, from: Size, to: Size, priority: Int, is_swap: Bool }

pub fn Move.reversed(self) -> Move { Move { ..self, from: @to, to: @from } }

pub data Addition<Amount: Owned> { number: Size, at: Size, amount: Amount, priority: Int }

pub data Proposals<T: Owned + Copy, Amount: Owned + Copy> {
  writes: List<Write<T>> = [],
  moves: List<Move> = [],
  additions: List<Addition<Amount>> = [],
  adder: Adder<T, Amount>,
}

pub fn Proposals.new() -> Proposals<T, Amount> { Proposals { adder: Adder.new() } }

pub fn Proposals.count(self) -> Size { @writes.size + @moves.size + @additions.size }

pub fn Proposals.add<T: Owned + Copy + Adds<Amount>, Amount: Owned + Copy + Ordered>(
  edit self,
  take addition: Addition<Amount>,
) {
  @additions.push(addition)
  @adder.prepare()
}

pub spec fn Proposals.has_only_moves(self) -> Bool { @writes.size == 0 and @additions.size == 0 }

pub spec fn Proposals.on(self, cells: [T?], count: Int) -> Round<T, Amount> {
  Round { cells, writes: @writes, moves: @moves, additions: @additions, adder: @adder, count }
}
