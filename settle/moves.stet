// Decides which moves go ahead. Each stage is among the moves that the one before it left, so a
// move that has lost doesn't get in the way of others, and no move gets a second try.

import ./chains
import ./contest { Contest }
import ./outcomes { Outcome }

pub data Move { number: Size, from: Size, to: Size, priority: Int }

// Returns where each cell's item goes. `arrivals` has the contest for each cell, which may already
// hold the bids of writes.
pub fn settle<T: Owned>(
  cells: [T?],
  take moves: List<Move>,
  edit arrivals: [Contest],
  edit outcomes: [Outcome],
) -> List<Size?> {
  sift(edit moves, edit outcomes, move => if cells[move.from] is none {
    :no_item
  } else {
    :applied
  })

  // An item can only go one way.
  var departures = List.filled(cells.size, Contest.open)
  for move in moves { departures[move.from].bid(move.priority, move.to) }
  sift(edit moves, edit outcomes, move => departures[move.from].outcome(move.priority))

  // A loop only makes room by turning, which fills it again, so a move from outside can never get
  // in. If that move were allowed to compete, winning would only jam the loop.
  in_loop = chains.find_loops(targets_of(moves, cells.size))
  sift(edit moves, edit outcomes, move => {
    if in_loop[move.to] and not in_loop[move.from] { :blocked } else { :applied }
  })

  // A cell can only take one item.
  for move in moves { arrivals[move.to].bid(move.priority, move.from) }
  sift(edit moves, edit outcomes, move => arrivals[move.to].outcome(move.priority))

  // It can only take that one if its own item leaves.
  var targets = targets_of(moves, cells.size)
  chains.cancel_blocked(cells, edit targets)
  sift(edit moves, edit outcomes, move => {
    if targets[move.from] is none { :blocked } else { :applied }
  })

  targets
}

// Records each move's outcome so far, and keeps only those that may still go ahead.
fn sift(edit moves: List<Move>, edit outcomes: [Outcome], judge: fn(Move) -> Outcome) {
  moves.retain(move => {
    outcome = judge(move)
    outcomes[move.number] = outcome
    outcome is :applied
  })
}

fn targets_of(moves: [Move], size: Size) -> List<Size?> {
  var targets = List<Size?>.filled(size, none)
  for move in moves { targets[move.from] = move.to }
  targets
}
