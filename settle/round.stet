// Runs the stages that settle a round.

import ./outcomes { Outcome }
import ./writes { Write }

// Each proposal has a number, which is its place in the list of outcomes and decides nothing.
pub data Proposals<T: Owned> { writes: List<Write<T>> = [] }

pub fn Proposals.count(self) -> Size { @writes.size }

pub fn settle<T: Owned + Copy + Equal>(
  edit cells: [T?],
  take proposals: Proposals<T>,
) -> List<Outcome> {
  var outcomes = List.filled(proposals.count(), Outcome.applied)
  writes.settle(edit cells, take proposals.writes, edit outcomes)
  outcomes
}
