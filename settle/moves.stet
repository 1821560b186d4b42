// Decides which moves go ahead. Each stage is among the moves that the one before it left, so a
// move that has lost doesn't get in the way of others, and no move gets a second try.

import ./chains { has_room, is_one_to_one }
import ./contest { Contest }
import ./outcomes { Outcome }

// A swap also moves the item at `to` back to `from`, and both halves happen or neither does.
pub data Move { number: Size, from: Size, to: Size, priority: Int, is_swap: Bool }

fn Move.reversed(self) -> Move { Move { ..self, from: @to, to: @from } }

// Returns where each cell's item goes. `arrivals` has the contest for each cell, which may already
// hold the bids of writes.
pub fn settle<T: Owned>(
  cells: [T?],
  proposed: [Move],
  edit arrivals: [Contest],
  edit outcomes: [Outcome],
) -> List<Size?> {
  require arrivals.size == cells.size
  claim is_one_to_one(cells, result) and has_room(cells, result)
  claim every from, target in result {
    if target is some(to) { arrivals.get(to) is some(:won(_, winner)) and winner == from }
  }

  var moves = proposed.map(move => without_empty_half(move, cells))
  sift(edit moves, edit outcomes, move => {
    if cells[move.from] is none { :no_item } else { :applied }
  })

  // From here on, every move has an item, and every swap has two.
  prove every move in moves {
    cells.get(move.from) is some(some(_))
      and (not move.is_swap or cells.get(move.to) is some(some(_)))
  }

  // An item can only go one way.
  var departures = List.filled(cells.size, Contest.open)
  for move in moves {
    departures[move.from].bid(move.priority, move.to)
    if move.is_swap { departures[move.to].bid(move.priority, move.from) }
  }

  sift(edit moves, edit outcomes, move => departure_outcome(move, departures))

  // A swap that has come this far is a loop of two, so nothing can stop half of it.
  moves.append(moves.filter_map(move => if move.is_swap { some(move.reversed()) } else { none }))

  prove every move in moves { cells.get(move.from) is some(some(_)) }

  // A loop only makes room by turning, which fills it again, so a move from outside can never get
  // in. If that move were allowed to compete, winning would only jam the loop.
  in_loop = chains.find_loops(targets_of(moves, cells.size))
  sift(edit moves, edit outcomes, move => {
    if in_loop[move.to] and not in_loop[move.from] { :blocked } else { :applied }
  })

  // A cell can only take one item.
  prove every move in moves { cells.get(move.from) is some(some(_)) }
  for move in moves { arrivals[move.to].bid(move.priority, move.from) }
  sift(edit moves, edit outcomes, move => arrivals[move.to].outcome(move.priority, move.from))

  // It can only take that one if its own item leaves.
  var targets = targets_of(moves, cells.size)

  // Each of these moves won its cell, so no two of them have the same one.
  prove every from, target in targets {
    if target is some(to) {
      cells[from] is not none and arrivals.get(to) is some(:won(_, winner)) and winner == from
    }
  }

  prove is_one_to_one(cells, targets)
  chains.cancel_blocked(cells, edit targets)
  sift(edit moves, edit outcomes, move => {
    if targets[move.from] is none { :blocked } else { :applied }
  })

  targets
}

// A swap with an empty cell is just a move into that cell.
fn without_empty_half<T: Owned>(move: Move, cells: [T?]) -> Move {
  claim if result.is_swap { cells.get(result.to) is some(some(_)) }

  if not move.is_swap { return move }
  if cells[move.from] is none { return Move { ..move.reversed(), is_swap: false } }
  Move { ..move, is_swap: cells[move.to] is not none }
}

// A swap has to win both of its items. The answer mustn't depend on which of them is named first.
fn departure_outcome(move: Move, departures: [Contest]) -> Outcome {
  there = departures[move.from].outcome(move.priority, move.to)
  if not move.is_swap { return there }
  back = departures[move.to].outcome(move.priority, move.from)
  if there is :applied or back is :outranked { back } else { there }
}

// Records each move's outcome so far, and keeps only those that may still go ahead.
fn sift(edit moves: List<Move>, edit outcomes: [Outcome], judge: fn(Move) -> Outcome) {
  claim every move in moves { (old moves).has(move) and judge(move) is :applied }

  moves.retain(move => {
    outcome = judge(move)
    outcomes[move.number] = outcome
    outcome is :applied
  })
}

fn targets_of(moves: [Move], size: Size) -> List<Size?> {
  claim result.size == size
  claim every from, target in result {
    if target is some(to) {
      any move in moves { move.from == from and move.to == to }
    }
  }

  var targets = List<Size?>.filled(size, none)
  for move in moves { targets[move.from] = move.to }
  targets
}
