// Decides which moves go ahead. Each stage is among the moves that the one before it left, so a
// move that has lost doesn't get in the way of others, and no move gets a second try.

part proofs/moves

import ./chains { has_room, is_one_to_one }
import ./contest { Contest }
import ./outcomes { Outcome }
import ./proofs/loops { lists_just }
import ./proposals { Move }
import ./rules/lists { is_marked }
import ./rules/traffic { Step, Traffic, back, forth, has_number }

// Returns where each cell's item goes. `arrivals` has the contest for each cell, which may already
// hold the bids of writes.
internal fn settle<T: Owned>(
  cells: [T?],
  proposed: [Move],
  edit arrivals: [Contest],
  edit outcomes: [Outcome],
  traffic: ProofOnly<Traffic>,
) -> List<Size?> {
  proved require traffic.is_in_bounds()
    and traffic.moves == proposed
    and has_items_of(traffic, cells)
  proved require has_bids_of_writes(traffic, arrivals)
  proved require proposed.all_distinct(move => move.number)
  proved require every move in proposed { move.number < outcomes.size }
  claim never panics
  claim terminates
  claim is_one_to_one(cells, result) and has_room(cells, result)
  claim are_taken(traffic, result) and has_all_bids(traffic, arrivals) and traffic.do_loops_rotate()
  claim every move in proposed { outcomes[move.number] == traffic.outcome(move) }
  claim every number, outcome in outcomes {
    outcome == (old outcomes)[number] or has_number(proposed, number)
  }

  spec due = due_outcomes(traffic, outcomes)
  var moves = proposed.map(move => without_empty_half(move, cells))
  prove every index, move in proposed { is_plain_form(traffic, moves[index], move) }
  prove is_pending(moves, outcomes, due)
  sift(edit moves, edit outcomes, proof_only(due), move => {
    if cells[move.from] is none { :no_item } else { :applied }
  })

  pick_departures(edit moves, edit outcomes, cells.size, traffic, proof_only(due))
  shield_loops(edit moves, edit outcomes, cells.size, traffic, proof_only(due))
  pick_arrivals(edit moves, edit outcomes, edit arrivals, traffic, proof_only(due))
  follow_chains(cells, edit moves, edit outcomes, traffic, proof_only(due))
}

// An item can only go one way.
fn pick_departures(
  edit moves: List<Move>,
  edit outcomes: [Outcome],
  size: Size,
  traffic: ProofOnly<Traffic>,
  due: ProofOnly<List<Outcome>>,
) {
  proved require traffic.is_in_bounds()
    and size == traffic.cells.size
    and is_pending(moves, outcomes, due)
  proved require are_plain_forms(traffic, moves, due, move => traffic.choice(move) is not :no_item)
  claim never panics
  claim is_pending(moves, outcomes, due)
  claim are_plain_forms(traffic, moves, due, move => traffic.choice(move) is :applied)

  prove every move in moves {
    move.from < size
      and move.to < size
      and traffic.is_asked(forth(move))
      and (not move.is_swap or traffic.is_asked(back(move)))
  }

  prove every step: Step {
    if traffic.is_asked(step) {
      any move in moves { step == forth(move) or (move.is_swap and step == back(move)) }
    }
  }

  var departures = List.filled(size, Contest.open)
  for done, move in moves {
    invariant every at, contest in departures { has_only_departures(traffic, at, contest) }
    invariant every index in 0..done { has_bid_to_depart(departures, moves[index]) }

    departures[move.from].bid(move.priority, move.to)
    if move.is_swap { departures[move.to].bid(move.priority, move.from) }
  }

  prove every step: Step {
    if traffic.is_asked(step) { departures[step.from].has_heard(step.priority, step.to) }
  }

  prove every step: Step {
    if traffic.is_asked(step) {
      departures[step.from].outcome(step.priority, step.to) == traffic.departure(step)
    }
  } by {
    departure_is_fair(traffic, departures[step.from], step)
  }

  prove every move in moves {
    every proposed in traffic.moves {
      if is_plain_form(traffic, move, proposed) {
        departure_outcome(move, departures) == traffic.choice(proposed)
      }
    }
  }

  sift(edit moves, edit outcomes, due, move => departure_outcome(move, departures))
}

// A loop only makes room by turning, which fills it again, so a move from outside can never get
// in. If that move were allowed to compete, winning would only jam the loop.
fn shield_loops(
  edit moves: List<Move>,
  edit outcomes: [Outcome],
  size: Size,
  traffic: ProofOnly<Traffic>,
  due: ProofOnly<List<Outcome>>,
) {
  proved require traffic.is_in_bounds()
    and size == traffic.cells.size
    and is_pending(moves, outcomes, due)
  proved require are_plain_forms(traffic, moves, due, move => traffic.choice(move) is :applied)
  claim never panics
  claim terminates
  claim is_pending(moves, outcomes, due) and traffic.do_loops_rotate()
  claim are_steps(traffic, moves, due, step => traffic.is_contender(step))

  prove every move in moves {
    traffic.is_chosen(forth(move))
      and due[move.number] == traffic.journey(forth(move))
      and (not move.is_swap or traffic.is_chosen(back(move)))
  }

  // A swap that has come this far is a loop of two, so nothing can stop half of it.
  spec whole = moves
  add_second_halves(edit moves)
  prove every move in moves { traffic.is_chosen(forth(move)) }
  prove every move in moves { move.from < size and move.to < size } by {
    loops.an_item_chooses_one_step(traffic)
  }

  targets = targets_of(moves, size)
  in_loop = chains.find_loops(targets)
  proof loops.found_loops_rotate(traffic, targets, in_loop)
  prove every move in whole {
    if move.is_swap { traffic.journey(forth(move)) == traffic.journey(back(move)) }
  } by {
    loops.an_exchange_is_a_loop(traffic, move)
  }

  sift(edit moves, edit outcomes, due, move => {
    if in_loop[move.to] and not in_loop[move.from] { :blocked } else { :applied }
  })
}

fn add_second_halves(edit moves: List<Move>) {
  claim every move in old moves {
    moves.has(move) and (not move.is_swap or moves.has(move.reversed()))
  }

  claim every move in moves {
    (old moves).has(move) or (move.is_swap and (old moves).has(move.reversed()))
  }

  moves.append(moves.filter_map(move => if move.is_swap { some(move.reversed()) } else { none }))
}

// A cell can only take one item.
fn pick_arrivals(
  edit moves: List<Move>,
  edit outcomes: [Outcome],
  edit arrivals: [Contest],
  traffic: ProofOnly<Traffic>,
  due: ProofOnly<List<Outcome>>,
) {
  proved require has_bids_of_writes(traffic, arrivals) and is_pending(moves, outcomes, due)
  proved require are_steps(traffic, moves, due, step => traffic.is_contender(step))
  claim never panics
  claim is_pending(moves, outcomes, due) and has_all_bids(traffic, arrivals)
  claim are_steps(traffic, moves, due, step => traffic.has_won(step))

  for done, move in moves {
    invariant every at, contest in arrivals { has_only_arrivals(traffic, at, contest) }
    invariant every at, contest in arrivals {
      if traffic.ground(at) is :wanted(priority) { contest.has_heard(priority, at) }
    }

    invariant every index in 0..done {
      arrivals[moves[index].to].has_heard(moves[index].priority, moves[index].from)
    }

    arrivals[move.to].bid(move.priority, move.from)
  }

  prove every step: Step {
    if traffic.is_arriving(step) {
      step.to < arrivals.size and arrivals[step.to].has_heard(step.priority, step.from)
    }
  }

  prove every step: Step {
    if traffic.is_arriving(step) {
      arrivals[step.to].outcome(step.priority, step.from) == traffic.arrival(step)
    }
  }

  sift(edit moves, edit outcomes, due, move => arrivals[move.to].outcome(move.priority, move.from))
}

// It can only take that one if its own item leaves.
fn follow_chains<T: Owned>(
  cells: [T?],
  edit moves: List<Move>,
  edit outcomes: [Outcome],
  traffic: ProofOnly<Traffic>,
  due: ProofOnly<List<Outcome>>,
) -> List<Size?> {
  proved require traffic.is_in_bounds()
    and has_items_of(traffic, cells)
    and is_pending(moves, outcomes, due)
  proved require are_steps(traffic, moves, due, step => traffic.has_won(step))
  claim never panics
  claim terminates
  claim is_one_to_one(cells, result) and has_room(cells, result)
  claim are_taken(traffic, result) and outcomes == due

  var targets = targets_of(moves, cells.size)
  spec wanted = targets
  prove are_winners(traffic, wanted) by { loops.an_item_chooses_one_step(traffic) }
  chains.cancel_blocked(cells, edit targets)
  proof the_unblocked_are_taken(traffic, cells, wanted, targets)
  sift(edit moves, edit outcomes, due, move => {
    if targets[move.from] is none { :blocked } else { :applied }
  })

  targets
}

// A swap with an empty cell is just a move into that cell.
inline fn without_empty_half<T: Owned>(move: Move, cells: [T?]) -> Move {
  if not move.is_swap { return move }
  if cells[move.from] is none { return Move { ..move.reversed(), is_swap: false } }
  Move { ..move, is_swap: cells[move.to] is not none }
}

// A swap has to win both of its items. The answer mustn't depend on which of them is named first.
fn departure_outcome(move: Move, departures: [Contest]) -> Outcome {
  there = departures[move.from].outcome(move.priority, move.to)
  if not move.is_swap { return there }
  returning = departures[move.to].outcome(move.priority, move.from)
  if there is :applied or returning is :outranked { returning } else { there }
}

// Records each move's outcome so far, and keeps only those that may still go ahead.
inline fn sift(
  edit moves: List<Move>,
  edit outcomes: [Outcome],
  due: ProofOnly<List<Outcome>>,
  judge: fn(Move) -> Outcome,
) {
  proved require is_pending(moves, outcomes, due)
  proved require every move in moves { judge(move) is :applied or judge(move) == due[move.number] }
  claim every move in moves { (old moves).has(move) and judge(move) is :applied }
  claim every move in old moves {
    if judge(move) is :applied { moves.has(move) }
  }

  claim is_pending(moves, outcomes, due)
  claim every number, outcome in outcomes { outcome is :applied or outcome == due[number] }

  var kept = 0
  for done in 0..moves.size {
    invariant 0 <= kept <= done and moves.size == old moves.size
    invariant every index in done..moves.size { moves[index] == (old moves)[index] }
    invariant every index in 0..kept {
      (old moves).has(moves[index]) and judge(moves[index]) is :applied
    }

    invariant every index in 0..done {
      if judge((old moves)[index]) is :applied {
        any place in 0..kept { moves[place] == (old moves)[index] }
      }
    }

    invariant every number, outcome in outcomes {
      outcome == due[number] or any index, other in old moves {
        other.number == number
          and (index >= done or (outcome is :applied and judge(other) is :applied))
      }
    }

    move = moves[done]
    outcome = judge(move)
    outcomes[move.number] = outcome
    if outcome is :applied {
      moves[kept] = move
      kept += 1
    }
  }

  moves.truncate(kept)
}

fn targets_of(moves: [Move], size: Size) -> List<Size?> {
  proved require every move in moves { move.from < size }
  claim never panics
  claim result.size == size
  claim every move in moves { result.get(move.from) is some(some(_)) }
  claim every from, target in result {
    if target is some(to) {
      any move in moves { move.from == from and move.to == to }
    }
  }

  var targets = List<Size?>.filled(size, none)
  for move in moves { targets[move.from] = move.to }
  targets
}
