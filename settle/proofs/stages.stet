// Why the stages add up to the rules in rules/round.stet.
part of stages

spec fn gap_writes<T: Owned + Copy, Amount: Owned + Copy>(
  round: Round<T, Amount>,
) -> List<Write<T>> {
  round.writes.filter(write => round.cell(write.at) is none)
}

spec fn are_items_written<T: Owned + Copy, Amount: Owned + Copy>(
  round: Round<T, Amount>,
  cells: [T?],
  outcomes: [Outcome],
  merge: fn(edit [T]) -> Merged<T>,
) -> Bool {
  cells.size <= 1 << 48
    and (every at, cell in cells {
      identical(cell, if round.cell(at) is none { none } else { round.written(at, merge).item })
    })
    and every write in round.writes {
      round.cell(write.at) is none
        or outcomes.get(write.number) == round.write_outcome(write, merge)
    }
}

// The items that the moves saw are still there, and no new one is in a move's way.
spec fn leaves_room<T: Exact>(flow: Traffic, cells: [T?]) -> Bool {
  cells.size == flow.cells.size and every at, cell in cells {
    if flow.has_item(at) { cell is not none } else { cell is none or not flow.is_entered(at) }
  }
}

// Whatever leads the contest for this cell is a write of an item to it.
spec fn has_only_items<T: Owned>(to_gaps: [Write<T>], at: Int, contest: Contest) -> Bool {
  match contest {
    :open => true
    :won(top, choice) => choice == at and any write in to_gaps {
      write.at == at and write.priority == top and write.value is not none
    }
    :tied(_) => false
  }
}

spec fn has_bid<T: Owned>(write: Write<T>, arrivals: [Contest]) -> Bool {
  write.at < arrivals.size
    and (write.value is none or arrivals[write.at].has_heard(write.priority, write.at))
}

spec fn are_bids_of_items<T: Owned>(to_gaps: [Write<T>], arrivals: [Contest]) -> Bool {
  (every at, contest in arrivals { has_only_items(to_gaps, at, contest) })
    and every write in to_gaps { has_bid(write, arrivals) }
}

// The cell was empty, and a clear has won it.
spec fn is_cleared_gap<T: Owned + Copy, Amount: Owned + Copy>(
  round: Round<T, Amount>,
  at: Int,
) -> Bool {
  round.cell(at) is none and writing.top_of(round.writes, at) is some(top) and top.values.size == 0
}

spec fn are_cleared_gaps<T: Owned + Copy, Amount: Owned + Copy>(
  round: Round<T, Amount>,
  marks: [Bool],
) -> Bool {
  marks.size == round.cells.size and every at, mark in marks { mark == is_cleared_gap(round, at) }
}

spec fn bid_outcome<T: Owned>(write: Write<T>, arrivals: [Contest], is_cleared: [Bool]) -> Outcome {
  if is_marked(is_cleared, write.at) { return :applied }
  (arrivals.get(write.at) else Contest.open).outcome(write.priority, write.at)
}

spec fn gap_outcome<T: Owned + Copy, Amount: Owned + Copy>(
  round: Round<T, Amount>,
  write: Write<T>,
) -> Outcome {
  if is_cleared_gap(round, write.at) { return :applied }
  if writing.top_priority(round.writes, write.at) == write.priority {
    round.entry(write.at)
  } else {
    :outranked
  }
}

spec fn is_winner<T: Owned + Copy, Amount: Owned + Copy>(
  round: Round<T, Amount>,
  write: Write<T>,
) -> Bool {
  round.cell(write.at) is none and gap_outcome(round, write) is :applied
}

proof fn gap_writes_hear_their_outcomes<T: Owned + Copy, Amount: Owned + Copy>(
  round: Round<T, Amount>,
  arrivals: [Contest],
  is_cleared: [Bool],
) {
  require round.is_valid(), moves.has_all_bids(round.traffic(), arrivals)
  require are_cleared_gaps(round, is_cleared)
  claim every write in round.writes {
    if round.cell(write.at) is none {
      bid_outcome(write, arrivals, is_cleared) == gap_outcome(round, write)
    }
  } by {
    if round.traffic().ground(write.at) is :wanted(priority) {
      prove round.traffic().is_arriving(Step { from: write.at, to: write.at, priority })
    }
  }
}

proof fn winners_are_the_top<T: Owned + Copy, Amount: Owned + Copy>(
  round: Round<T, Amount>,
  winners: [Write<T>],
) {
  require round.is_valid()
  require identical(
    winners,
    gap_writes(round).filter(write => gap_outcome(round, write) is :applied),
  )
  claim lists.is_ascending(winners, write => write.number)
  claim every write in winners {
    any other in round.writes { identical(other, write) }
  }

  claim every write in round.writes {
    if is_winner(round, write) {
      any other in winners { identical(other, write) }
    } else {
      not writing.has_number(winners, write.number)
    }
  }

  claim every at: Size {
    identical(
      writing.top_of(winners, at),
      if round.cell(at) is none and round.entry(at) is :applied {
        writing.top_of(round.writes, at)
      } else {
        none
      },
    )
  } by {
    if round.cell(at) is none and round.entry(at) is :applied {
      tops.filter_keeps_top(round.writes, write => round.cell(write.at) is none, at)
      tops.filter_keeps_top(gap_writes(round), write => gap_outcome(round, write) is :applied, at)
    }
  }
}

proof fn taken_steps_are_sound<T: Exact>(flow: Traffic, cells: [T?], targets: [Size?]) {
  require flow.is_in_bounds(), moves.are_taken(flow, targets), leaves_room(flow, cells)
  claim every at, target in targets { (target is not none) == flow.leaves(at) }
  claim chains.is_one_to_one(cells, targets) and chains.has_room(cells, targets)
}
