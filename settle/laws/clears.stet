// What a user relies on of a clear that wins, as it follows from the rules.

import ../merging { Merged }
import ../outcomes { Outcome }
import ../proofs/loops
import ../proposals { Move, Write }
import ../rules/lists { is_marked }
import ../rules/round { Round }
import ../rules/traffic { Step }
import ../rules/writing

// Some clear has a higher priority than every write of an item to this cell.
spec fn is_won_by_clear<T: Owned>(proposed: [Write<T>], at: Int) -> Bool {
  any clear in proposed {
    clear.at == at and clear.value is none and every write in proposed {
      if write.at == at and write.value is not none { write.priority < clear.priority }
    }
  }
}

proof fn only_clears_are_on_top<T: Owned>(proposed: [Write<T>], at: Int) {
  require is_won_by_clear(proposed, at)
  claim writing.top_of(proposed, at) is some(top) and top.values.size == 0
}

// The highest clears are applied, and the cell's other writes and clears are outranked.
pub proof fn a_winning_clear_is_applied<T: Owned + Copy, Amount: Owned + Copy>(
  round: Round<T, Amount>,
  after: [T?],
  outcomes: [Outcome],
  merge: fn(edit [T]) -> Merged<T>,
  write: Write<T>,
) {
  require round.ends_as(after, outcomes, merge), is_won_by_clear(round.writes, write.at)
  require any other in round.writes { identical(other, write) }
  claim outcomes[write.number]
    == if any other in round.writes { other.at == write.at and other.priority > write.priority } {
      :outranked
    } else {
      :applied
    }

  only_clears_are_on_top(round.writes, write.at)
}

// Only another move or swap can keep an item out of a cell that a clear wins.
pub proof fn a_winning_clear_makes_room<T: Owned + Copy, Amount: Owned + Copy>(
  round: Round<T, Amount>,
  move: Move,
) {
  spec flow = round.traffic()
  spec step = flow.first_step(move)

  require round.is_valid(), round.moves.has(move), flow.choice(move) is :applied
  require is_won_by_clear(round.writes, step.to)

  claim flow.outcome(move)
    == if any rival: Step {
      flow.is_chosen(rival) and rival.to == step.to and rival.priority > step.priority
    } {
      :outranked
    } else if any rival: Step {
      flow.is_chosen(rival)
        and rival.to == step.to
        and rival.priority == step.priority
        and rival.from != step.from
    } {
      :tied
    } else {
      :applied
    }

  only_clears_are_on_top(round.writes, step.to)
  prove flow.ground(step.to) is :empty
  prove flow.is_chosen(step)
  loops.a_loop_has_no_gap(flow, step.to)
  marks = range_list(0, flow.cells.size).map(at => at == step.from)
  prove if flow.has_won(step) { flow.leaves(step.from) } by {
    prove flow.can_all_go(marks)
    prove is_marked(marks, step.from)
  }
}

// If a clear wins a cell, what that cell held has no effect on any cell or outcome.
pub proof fn a_cleared_item_leaves_no_trace<T: Owned + Copy, Amount: Owned + Copy>(
  round: Round<T, Amount>,
  at: Size,
  held: T?,
  merge: fn(edit [T]) -> Merged<T>,
  after: [T?],
  outcomes: [Outcome],
  other_after: [T?],
  other_outcomes: [Outcome],
) {
  require at < round.cells.size, is_won_by_clear(round.writes, at)

  spec other = Round { ..round, cells: round.cells.with_item_at(at, held) }

  require round.ends_as(after, outcomes, merge), other.ends_as(other_after, other_outcomes, merge)

  claim identical(after, other_after)
  claim every write in round.writes { outcomes[write.number] == other_outcomes[write.number] }
  claim every move in round.moves { outcomes[move.number] == other_outcomes[move.number] }
  claim every addition in round.additions {
    outcomes[addition.number] == other_outcomes[addition.number]
  }

  only_clears_are_on_top(round.writes, at)
  prove identical(round.traffic(), other.traffic())
  prove every position: Size {
    identical(round.written(position, merge), other.written(position, merge))
  }
}
