// The rules for a whole round, as claims use them. Nothing here runs.

import ../adder { Adder }
import ../merging { Merged }
import ../outcomes { Outcome }
import ../proposals { Addition, Move, Write }
import ./lists { is_ascending }
import ./serving
import ./traffic { Ground, Step, Traffic }
import ./writing

// The cells as a round found them, and all that was proposed in it.
pub spec data Round<T: Owned + Copy, Amount: Owned + Copy> {
  cells: List<T?>,
  writes: List<Write<T>>,
  moves: List<Move>,
  additions: List<Addition<Amount>>,
  adder: Adder<T, Amount>,
  // How many numbers were given out. If some proposals are left out, the rest keep theirs.
  count: Int,
}

// What a cell's writes or additions leave in it, and the outcome that they share.
pub spec data Verdict<T: Exact> { item: T?, outcome: Outcome }

pub spec fn Round.has_number(self, number: Int) -> Bool {
  writing.has_number(@writes, number)
    or traffic.has_number(@moves, number)
    or serving.has_number(@additions, number)
}

// Each proposal names cells that exist, and has a number of its own.
pub spec fn is_well_formed<T: Owned, Amount: Owned>(
  size: Int,
  count: Int,
  all_writes: [Write<T>],
  all_moves: [Move],
  all_additions: [Addition<Amount>],
) -> Bool {
  (every write in all_writes { write.at < size and write.number < count })
    and (every move in all_moves { move.from < size and move.to < size and move.number < count })
    and (every addition in all_additions { addition.at < size and addition.number < count })
    and is_ascending(all_writes, write => write.number)
    and is_ascending(all_moves, move => move.number)
    and is_ascending(all_additions, addition => addition.number)
    and (every write in all_writes { not traffic.has_number(all_moves, write.number) })
    and (every write in all_writes { not serving.has_number(all_additions, write.number) })
    and every move in all_moves { not serving.has_number(all_additions, move.number) }
}

pub spec fn Round.is_valid(self) -> Bool {
  @cells.size <= 1 << 48 and is_well_formed(@cells.size, @count, @writes, @moves, @additions)
}

// The round with only some of its proposals, chosen by their numbers.
pub spec fn Round.keeping(self, is_kept: fn(Size) -> Bool) -> Round<T, Amount> {
  Round {
    ..self,
    writes: @writes.filter(write => is_kept(write.number)),
    moves: @moves.filter(move => is_kept(move.number)),
    additions: @additions.filter(addition => is_kept(addition.number)),
  }
}

pub spec fn Round.cell(self, at: Int) -> T? {
  if 0 <= at < @cells.size { @cells[at] } else { none }
}

// A clear that wins makes room for the moves, whatever the cell held. A new item has to compete
// with them.
pub spec fn Round.ground(self, at: Int) -> Ground {
  top = writing.top_of(@writes, at) else return if @cell(at) is none { :empty } else { :occupied }
  if top.values.size == 0 { return :empty }
  if @cell(at) is none { :wanted(top.priority) } else { :occupied }
}

pub spec fn Round.traffic(self) -> Traffic {
  opaque

  claim result.moves == @moves and result.cells.size == @cells.size
  claim every at, ground in result.cells { ground == @ground(at) }

  Traffic { cells: range_list(0, @cells.size).map(at => @ground(at)), moves: @moves }
}

// How a cell's highest writes fare against the moves into it. They only meet if it's wanted.
pub spec fn Round.entry(self, at: Size) -> Outcome {
  :wanted(priority) = @traffic().ground(at) else return :applied
  @traffic().arrival(Step { from: at, to: at, priority })
}

pub spec fn Round.write_outcome(
  self,
  write: Write<T>,
  merge: fn(edit [T]) -> Merged<T>,
) -> Outcome {
  if writing.top_priority(@writes, write.at) != write.priority { return :outranked }
  @written(write.at, merge).outcome
}

// A cell after its writes.
pub spec fn Round.written(self, at: Size, merge: fn(edit [T]) -> Merged<T>) -> Verdict<T> {
  if @entry(at) is not :applied { return Verdict { item: @cell(at), outcome: @entry(at) } }
  writing.verdict(@writes, at, @cell(at), merge)
}

// A cell after its writes and additions.
pub spec fn Round.summed(self, at: Size, merge: fn(edit [T]) -> Merged<T>) -> T? {
  serving.item_after(@written(at, merge).item, serving.offers_at(@additions, at), @adder)
}

pub spec fn Round.addition_outcome(
  self,
  addition: Addition<Amount>,
  merge: fn(edit [T]) -> Merged<T>,
) -> Outcome {
  serving.outcome_of(@additions, addition, @written(addition.at, merge).item, @adder)
}

// The cells after their writes and additions, but before anything has moved.
pub spec fn Round.unmoved(self, merge: fn(edit [T]) -> Merged<T>) -> List<T?> {
  opaque

  claim result.size == @cells.size
  claim if @cells.size <= 1 << 48 {
    every at, item in result { identical(item, @summed(at, merge)) }
  }

  range_list(0, @cells.size).map(at => if 0 <= at <= 1 << 48 { @summed(at, merge) } else { none })
}

// The one result that the rules allow.
pub spec fn Round.ends_as(
  self,
  after: [T?],
  outcomes: [Outcome],
  merge: fn(edit [T]) -> Merged<T>,
) -> Bool {
  @is_valid()
    and @reports(outcomes, merge)
    and @traffic().carries(@unmoved(merge), after)
    and @traffic().do_loops_rotate()
}

pub spec fn Round.reports(self, outcomes: [Outcome], merge: fn(edit [T]) -> Merged<T>) -> Bool {
  outcomes.size == @count
    and (every write in @writes { outcomes.get(write.number) == @write_outcome(write, merge) })
    and @reports_moves(outcomes)
    and every addition in @additions {
      outcomes.get(addition.number) == @addition_outcome(addition, merge)
    }
}

pub spec fn Round.reports_moves(self, outcomes: [Outcome]) -> Bool {
  every move in @moves { outcomes.get(move.number) == @traffic().outcome(move) }
}

// Some proposal took effect on this cell. A move to its own cell only holds an item in place.
pub spec fn Round.acts_on(self, at: Int, outcomes: [Outcome]) -> Bool {
  (any write in @writes { write.at == at and took_effect(outcomes, write.number) })
    or (any addition in @additions { addition.at == at and took_effect(outcomes, addition.number) })
    or any move in @moves {
      (move.from == at) != (move.to == at) and took_effect(outcomes, move.number)
    }
}

pub spec fn took_effect(outcomes: [Outcome], number: Int) -> Bool {
  outcomes.get(number) is some(:applied | :combined)
}

// The list has each position whose cell differs, in ascending order, and no others.
pub spec fn is_exact_change<T: Exact + Equal>(before: [T?], after: [T?], changed: [Size]) -> Bool {
  after.size == before.size
    and (every at in changed { at < before.size and after[at] != before[at] })
    and (every at, cell in after {
      changed.has(at) or cell == before[at] or identical(cell, before[at])
    })
    and every i in 1..changed.size { changed[i - 1] < changed[i] }
}
