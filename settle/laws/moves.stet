// What a user relies on of moves and swaps, as it follows from the rules.

import ../proofs/loops
import ../proofs/renumbering { Numbering }
import ../proposals { Move }
import ../rules/traffic { Step, Traffic, forth }

spec fn has_all_moves_of(a: Traffic, b: Traffic) -> Bool {
  every move in b.moves {
    any other in a.moves {
      forth(other) == forth(move) and other.is_swap == move.is_swap
    }
  }
}

// The same moves and swaps have the same outcomes in any order.
pub proof fn order_of_moves_is_ignored(a: Traffic, b: Traffic) {
  require a.is_in_bounds(), a.cells == b.cells, has_all_moves_of(a, b), has_all_moves_of(b, a)
  claim every move in a.moves { a.outcome(move) == b.outcome(move) }

  positions = range_list(0, a.cells.size).map(at => Size.of(at) else 0)
  same = Numbering { positions, sites: positions }
  prove every at, position in positions { position == at }
  renumbering.traffic_agrees(same, a, b)
}

// No two items move to the same cell.
pub proof fn a_cell_has_one_winner(traffic: Traffic) {
  claim every step: Step {
    every other: Step {
      if traffic.has_won(step) and traffic.has_won(other) and step.to == other.to { step == other }
    }
  }
}

// An item only moves to a cell that's empty or being vacated.
pub proof fn an_item_leaves_by_a_step(traffic: Traffic) {
  claim every at: Size {
    if traffic.leaves(at) {
      any step: Step {
        traffic.is_taken(step)
          and step.from == at
          and (not traffic.has_item(step.to) or traffic.leaves(step.to))
      }
    }
  }
}

// An applied move's item is at its target, and so are both items of an applied swap. Any item that
// was in that cell has left it.
pub proof fn applied_moves_arrive<T: Exact>(
  flow: Traffic,
  before: [T?],
  after: [T?],
  move: Move,
  step: Step,
) {
  require flow.is_in_bounds(), flow.do_loops_rotate(), flow.carries(before, after)
  require flow.moves.has(move), flow.asks(move, step), flow.outcome(move) is :applied
  claim identical(after[step.to], before[step.from])
  claim not flow.has_item(step.to) or flow.leaves(step.to)

  loops.an_item_chooses_one_step(flow)
}

// An item that no applied move or swap asked for is still in its cell.
pub proof fn other_items_stay<T: Exact>(flow: Traffic, before: [T?], after: [T?], at: Size) {
  require flow.is_in_bounds(), flow.carries(before, after), flow.has_item(at)
  require every move in flow.moves {
    if move.from == at or (move.is_swap and move.to == at) { flow.outcome(move) is not :applied }
  }

  require flow.do_loops_rotate()
  claim identical(after[at], before[at])

  prove every move in flow.moves {
    if flow.is_exchange(move) and flow.choice(move) is :applied { flow.outcome(move) is :applied }
  } by {
    loops.an_exchange_is_a_loop(flow, move)
  }

  prove every step: Step {
    if flow.is_taken(step) { step.from != at }
  }

  loops.an_item_chooses_one_step(flow)
}
