// Runs the stages that settle a round. In all of them, `cells` has only the cells that some
// proposal names, and a position is an index into that list.

import ./additions { Addition, Adds }
import ./chains
import ./contest { Contest }
import ./merging { Merged }
import ./moves { Move }
import ./outcomes { Outcome }
import ./writes { Write }

// Each proposal has a number, which is its place in the list of outcomes and decides nothing.
pub data Proposals<T: Owned, Amount: Owned> {
  writes: List<Write<T>> = [],
  moves: List<Move> = [],
  additions: List<Addition<Amount>> = [],
  // This comes with the first addition, so that an array needs no way to add unless it's asked to.
  sum: (fn(T, edit [Amount]) -> T?)? = none,
}

pub fn Proposals.count(self) -> Size { @writes.size + @moves.size + @additions.size }

pub fn Proposals.add<T: Owned + Adds<Amount>, Amount: Owned + Copy + Ordered>(
  edit self,
  take addition: Addition<Amount>,
) {
  @additions.push(addition)
  if @sum is none { @sum = additions.sum_up(_, _) }
}

pub spec fn Proposals.has_only_moves(self) -> Bool { @writes.size == 0 and @additions.size == 0 }

pub fn settle<T: Owned + Copy, Amount: Owned + Copy>(
  edit cells: [T?],
  take proposals: Proposals<T, Amount>,
  merge: fn(edit [T]) -> Merged<T>,
) -> List<Outcome> {
  claim if (old proposals).has_only_moves() { is_permutation(cells, old cells) }

  // No two items go to one cell, and none goes to a cell whose occupant stays.
  claim before chains.carry<T>(items, targets) {
    chains.is_one_to_one(items, targets) and chains.has_room(items, targets)
  }

  spec asked = proposals.moves
  var outcomes = List.filled(proposals.count(), Outcome.applied)

  // A write to an item goes wherever that item does, so it doesn't compete with moves.
  var to_items = List<Write<T>>(), to_gaps = List<Write<T>>()
  for write in take proposals.writes {
    invariant every gap in to_gaps { cells.get(gap.at) is some(none) }
    invariant every item in to_items { cells.get(item.at) is some(some(_)) }

    if cells[write.at] is none { to_gaps.push(write) } else { to_items.push(write) }
  }

  writes.settle(edit cells, to_items, merge, edit outcomes)

  // A write to an empty cell does. It bids with that cell's own position, which no move comes from.
  var arrivals = List.filled(cells.size, Contest.open)
  for write in to_gaps { arrivals[write.at].bid(write.priority, write.at) }
  targets = moves.settle(
    cells,
    proposals.moves,
    edit arrivals,
    edit outcomes,
    proof_only(moves.traffic_of(cells, arrivals, asked)),
  )
  keep_winners(edit to_gaps, arrivals, edit outcomes)

  // These writes only fill cells that are empty, so they can't take away a move's item.
  prove every write in to_gaps { cells.get(write.at) is some(none) }

  // No cell is won by both a write and a move, so the moves still have room after these writes.
  prove every write in to_gaps {
    every target in targets { target != write.at }
  }

  writes.settle(edit cells, to_gaps, merge, edit outcomes)

  // Nothing has moved yet, so each addition reaches the item that it was meant for.
  if proposals.sum is some(sum) {
    additions.settle(edit cells, take proposals.additions, sum, edit outcomes)
  }

  chains.carry(edit cells, targets)
  outcomes
}

// Records the outcome of each write's bid for its cell, and keeps only those that won.
fn keep_winners<T: Owned>(
  edit to_gaps: List<Write<T>>,
  arrivals: [Contest],
  edit outcomes: [Outcome],
) {
  claim to_gaps.size <= old to_gaps.size
  claim every write in to_gaps {
    (any earlier in old to_gaps { earlier.at == write.at })
      and arrivals.get(write.at) is some(:won(_, winner))
      and winner == write.at
  }

  to_gaps.retain(write => {
    outcome = arrivals[write.at].outcome(write.priority, write.at)
    outcomes[write.number] = outcome
    outcome is :applied
  })
}
