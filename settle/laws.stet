// What a user relies on, as it follows from the rules that closing a round is proved to keep.

import ./merging { Merged }
import ./outcomes { Outcome }
import ./proofs/loops
import ./proposals { Move, Write }
import ./renumbering { Numbering }
import ./rules/lists { is_marked }
import ./rules/round { Round }
import ./rules/traffic { Step, Traffic, forth }
import ./rules/writing

spec fn has_all_moves_of(a: Traffic, b: Traffic) -> Bool {
  every move in b.moves {
    any other in a.moves {
      forth(other) == forth(move) and other.is_swap == move.is_swap
    }
  }
}

// The same moves and swaps have the same outcomes in any order.
pub proof fn order_of_moves_is_ignored(a: Traffic, b: Traffic) {
  require a.is_in_bounds(), a.cells == b.cells, has_all_moves_of(a, b), has_all_moves_of(b, a)
  claim every move in a.moves { a.outcome(move) == b.outcome(move) }

  positions = range_list(0, a.cells.size).map(at => Size.of(at) else 0)
  same = Numbering { positions, sites: positions }
  prove every at, position in positions { position == at }
  renumbering.traffic_agrees(same, a, b)
}

// No two items move to the same cell.
pub proof fn a_cell_has_one_winner(traffic: Traffic) {
  claim every step: Step {
    every other: Step {
      if traffic.has_won(step) and traffic.has_won(other) and step.to == other.to { step == other }
    }
  }
}

// An item only moves to a cell that's empty or being vacated.
pub proof fn an_item_leaves_by_a_step(traffic: Traffic) {
  claim every at: Size {
    if traffic.leaves(at) {
      any step: Step {
        traffic.is_taken(step)
          and step.from == at
          and (not traffic.has_item(step.to) or traffic.leaves(step.to))
      }
    }
  }
}

// An applied move's item is at its target, and so are both items of an applied swap. Any item that
// was in that cell has left it.
pub proof fn applied_moves_arrive<T: Exact>(
  flow: Traffic,
  before: [T?],
  after: [T?],
  move: Move,
  step: Step,
) {
  require flow.is_in_bounds(), flow.do_loops_rotate(), flow.carries(before, after)
  require flow.moves.has(move), flow.asks(move, step), flow.outcome(move) is :applied
  claim identical(after[step.to], before[step.from])
  claim not flow.has_item(step.to) or flow.leaves(step.to)

  loops.an_item_chooses_one_step(flow)
}

// An item that no applied move or swap asked for is still in its cell.
pub proof fn other_items_stay<T: Exact>(flow: Traffic, before: [T?], after: [T?], at: Size) {
  require flow.is_in_bounds(), flow.carries(before, after), flow.has_item(at)
  require every move in flow.moves {
    if move.from == at or (move.is_swap and move.to == at) { flow.outcome(move) is not :applied }
  }

  require flow.do_loops_rotate()
  claim identical(after[at], before[at])

  prove every move in flow.moves {
    if flow.is_exchange(move) and flow.choice(move) is :applied { flow.outcome(move) is :applied }
  } by {
    loops.an_exchange_is_a_loop(flow, move)
  }

  prove every step: Step {
    if flow.is_taken(step) { step.from != at }
  }

  loops.an_item_chooses_one_step(flow)
}

// Some clear has a higher priority than every write of an item to this cell.
spec fn is_won_by_clear<T: Owned>(proposed: [Write<T>], at: Int) -> Bool {
  any clear in proposed {
    clear.at == at and clear.value is none and every write in proposed {
      if write.at == at and write.value is not none { write.priority < clear.priority }
    }
  }
}

proof fn only_clears_are_on_top<T: Owned>(proposed: [Write<T>], at: Int) {
  require is_won_by_clear(proposed, at)
  claim writing.top_of(proposed, at) is some(top) and top.values.size == 0
}

// The highest clears are applied, and the cell's other writes and clears are outranked.
pub proof fn a_winning_clear_is_applied<T: Owned + Copy, Amount: Owned + Copy>(
  round: Round<T, Amount>,
  after: [T?],
  outcomes: [Outcome],
  merge: fn(edit [T]) -> Merged<T>,
  write: Write<T>,
) {
  require round.ends_as(after, outcomes, merge), is_won_by_clear(round.writes, write.at)
  require any other in round.writes { identical(other, write) }
  claim outcomes[write.number]
    == if any other in round.writes { other.at == write.at and other.priority > write.priority } {
      :outranked
    } else {
      :applied
    }

  only_clears_are_on_top(round.writes, write.at)
}

// Only another move or swap can keep an item out of a cell that a clear wins.
pub proof fn a_winning_clear_makes_room<T: Owned + Copy, Amount: Owned + Copy>(
  round: Round<T, Amount>,
  move: Move,
) {
  spec flow = round.traffic()
  spec step = flow.first_step(move)

  require round.is_valid(), round.moves.has(move), flow.choice(move) is :applied
  require is_won_by_clear(round.writes, step.to)

  claim flow.outcome(move)
    == if any rival: Step {
      flow.is_chosen(rival) and rival.to == step.to and rival.priority > step.priority
    } {
      :outranked
    } else if any rival: Step {
      flow.is_chosen(rival)
        and rival.to == step.to
        and rival.priority == step.priority
        and rival.from != step.from
    } {
      :tied
    } else {
      :applied
    }

  only_clears_are_on_top(round.writes, step.to)
  prove flow.ground(step.to) is :empty
  prove flow.is_chosen(step)
  loops.a_loop_has_no_gap(flow, step.to)
  marks = range_list(0, flow.cells.size).map(at => at == step.from)
  prove if flow.has_won(step) { flow.leaves(step.from) } by {
    prove flow.can_all_go(marks)
    prove is_marked(marks, step.from)
  }
}

// If a clear wins a cell, what that cell held has no effect on any cell or outcome.
pub proof fn a_cleared_item_leaves_no_trace<T: Owned + Copy, Amount: Owned + Copy>(
  round: Round<T, Amount>,
  at: Size,
  held: T?,
  merge: fn(edit [T]) -> Merged<T>,
  after: [T?],
  outcomes: [Outcome],
  other_after: [T?],
  other_outcomes: [Outcome],
) {
  require at < round.cells.size, is_won_by_clear(round.writes, at)

  spec other = Round { ..round, cells: round.cells.with_item_at(at, held) }

  require round.ends_as(after, outcomes, merge), other.ends_as(other_after, other_outcomes, merge)

  claim identical(after, other_after)
  claim every write in round.writes { outcomes[write.number] == other_outcomes[write.number] }
  claim every move in round.moves { outcomes[move.number] == other_outcomes[move.number] }
  claim every addition in round.additions {
    outcomes[addition.number] == other_outcomes[addition.number]
  }

  only_clears_are_on_top(round.writes, at)
  prove identical(round.traffic(), other.traffic())
  prove every position: Size {
    identical(round.written(position, merge), other.written(position, merge))
  }
}
