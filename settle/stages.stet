// Runs the stages that settle a round. In all of them, `cells` has only the cells that some
// proposal names, and a position is an index into that list.

part proofs/stages

import ./additions
import ./chains
import ./contest { Contest }
import ./merging { Merged }
import ./moves
import ./outcomes { Outcome }
import ./proofs/filters
import ./proofs/tops
import ./proposals { Proposals, Write }
import ./rules/lists { is_marked }
import ./rules/round { Round }
import ./rules/traffic { Step, Traffic }
import ./rules/writing
import ./writes

// Puts each proposal's outcome at its number, and leaves any other outcomes alone.
internal fn settle<T: Owned + Copy, Amount: Owned + Copy>(
  edit cells: [T?],
  take proposals: Proposals<T, Amount>,
  merge: fn(edit [T]) -> Merged<T>,
  edit outcomes: [Outcome],
) {
  proved require proposals.on(cells, outcomes.size).is_valid()
  spec round = (old proposals).on(old cells, outcomes.size)
  claim never panics
  claim terminates
  claim round.ends_as(cells, outcomes, merge)
  claim is_permutation(cells, round.unmoved(merge))
  claim every number, outcome in outcomes {
    outcome == (old outcomes)[number] or round.has_number(number)
  }

  to_gaps = write_to_items<T, Amount>(
    edit cells,
    take proposals.writes,
    merge,
    edit outcomes,
    proof_only(round),
  )
  var arrivals = bid_for_gaps(to_gaps, cells.size)
  is_cleared = make_room<T, Amount>(to_gaps, edit arrivals, proof_only(round))
  targets =
    moves.settle(cells, proposals.moves, edit arrivals, edit outcomes, proof_only(round.traffic()))
  write_to_gaps<T, Amount>(
    edit cells,
    to_gaps,
    arrivals,
    is_cleared,
    merge,
    edit outcomes,
    proof_only(round),
  )

  // Nothing has moved yet, so each addition reaches the item that it was meant for.
  additions.settle(edit cells, take proposals.additions, proposals.adder, edit outcomes)
  prove identical(cells, round.unmoved(merge))
  deliver(edit cells, targets, proof_only(round.traffic()))
}

// A write to an item goes wherever that item does, so it doesn't compete with moves. This returns
// the other writes.
fn write_to_items<T: Owned + Copy, Amount: Owned + Copy>(
  edit cells: [T?],
  take proposed: List<Write<T>>,
  merge: fn(edit [T]) -> Merged<T>,
  edit outcomes: [Outcome],
  round: ProofOnly<Round<T, Amount>>,
) -> List<Write<T>> {
  proved require round.is_valid() and outcomes.size == round.count
  proved require identical(cells, round.cells) and identical(proposed, round.writes)
  claim never panics
  claim identical(result, gap_writes(round)) and moves.has_items_of(round.traffic(), cells)
  claim are_items_written(round, cells, outcomes, merge)
  claim every number, outcome in outcomes {
    outcome == (old outcomes)[number] or writing.has_number(round.writes, number)
  }

  var to_items = List<Write<T>>(), to_gaps = List<Write<T>>()
  for done, write in take proposed {
    invariant identical(to_gaps, round.writes[..done].filter(other => round.cell(other.at) is none))
    invariant identical(
      to_items,
      round.writes[..done].filter(other => round.cell(other.at) is not none),
    )

    if cells[write.at] is none { to_gaps.push(write) } else { to_items.push(write) }
  }

  prove identical(to_items, round.writes.filter(write => round.cell(write.at) is not none))
  proof filters.filter_is_ascending(
    round.writes,
    write => round.cell(write.at) is not none,
    write => write.number,
  )
  prove every at, cell in cells {
    identical(
      writing.top_of(to_items, at),
      if cell is none { none } else { writing.top_of(round.writes, at) },
    )
  } by {
    if cell is not none {
      tops.filter_keeps_top(round.writes, write => round.cell(write.at) is not none, at)
    }
  }

  prove every write in round.writes {
    round.cell(write.at) is none or any other in to_items { identical(other, write) }
  }

  writes.settle(edit cells, to_items, merge, edit outcomes)
  to_gaps
}

// A write of an item to an empty cell does compete with moves. It bids with that cell's own
// position, which no move comes from.
fn bid_for_gaps<T: Owned>(to_gaps: [Write<T>], size: Size) -> List<Contest> {
  proved require size <= 1 << 48 and every write in to_gaps { write.at < size }
  claim never panics
  claim result.size == size and are_bids_of_items(to_gaps, result)

  var arrivals = List.filled(size, Contest.open)
  for write in to_gaps {
    if write.value is not none { arrivals[write.at].bid(write.priority, write.at) }
  }

  arrivals
}

// A clear that outranks every write to an empty cell leaves it open to the moves. This says for
// each cell whether that happened.
fn make_room<T: Owned + Copy, Amount: Owned + Copy>(
  to_gaps: [Write<T>],
  edit arrivals: [Contest],
  round: ProofOnly<Round<T, Amount>>,
) -> List<Bool> {
  proved require round.is_valid() and identical(to_gaps, gap_writes(round))
  proved require arrivals.size == round.cells.size and are_bids_of_items(to_gaps, arrivals)
  claim never panics
  claim moves.has_bids_of_writes(round.traffic(), arrivals) and are_cleared_gaps(round, result)

  var is_cleared = List.filled(arrivals.size, false)
  for done, write in to_gaps {
    invariant every at, contest in arrivals {
      contest == if is_cleared[at] { Contest.open } else { (old arrivals)[at] }
    }

    invariant every at, mark in is_cleared {
      mark == any index in 0..done {
        to_gaps[index].at == at and is_clear_above(to_gaps[index], (old arrivals)[at])
      }
    }

    if is_clear_above(write, arrivals[write.at]) {
      arrivals[write.at] = :open
      is_cleared[write.at] = true
    }
  }

  prove every write in round.writes {
    round.cell(write.at) is not none or any other in to_gaps { identical(other, write) }
  }

  prove every at, contest in arrivals {
    is_cleared[at] == is_cleared_gap(round, at)
      and if round.ground(at) is :wanted(priority) {
        contest == :won(priority, at)
      } else {
        contest is :open
      }
  } by {
    tops.top_has_an_item(round.writes, at)
  }

  is_cleared
}

fn is_clear_above<T: Owned>(write: Write<T>, contest: Contest) -> Bool {
  write.value is none and not (contest is :won(top, _) and top >= write.priority)
}

// Settles the writes to each empty cell, unless a move has beaten them or tied with them.
fn write_to_gaps<T: Owned + Copy, Amount: Owned + Copy>(
  edit cells: [T?],
  take to_gaps: List<Write<T>>,
  arrivals: [Contest],
  is_cleared: [Bool],
  merge: fn(edit [T]) -> Merged<T>,
  edit outcomes: [Outcome],
  round: ProofOnly<Round<T, Amount>>,
) {
  proved require round.is_valid()
    and outcomes.size == round.count
    and identical(to_gaps, gap_writes(round))
  proved require moves.has_items_of(round.traffic(), cells)
    and are_items_written(round, cells, outcomes, merge)
  proved require arrivals.size == cells.size and moves.has_all_bids(round.traffic(), arrivals)
  proved require are_cleared_gaps(round, is_cleared)
  claim never panics
  claim every at, cell in cells { identical(cell, round.written(at, merge).item) }
  claim every write in round.writes { outcomes[write.number] == round.write_outcome(write, merge) }
  claim every number, outcome in outcomes {
    outcome == (old outcomes)[number] or writing.has_number(round.writes, number)
  }

  claim leaves_room(round.traffic(), cells)

  proof gap_writes_hear_their_outcomes(round, arrivals, is_cleared)
  prove every write in to_gaps {
    round.cell(write.at) is none and any other in round.writes { identical(other, write) }
  }

  prove every write in round.writes {
    if round.cell(write.at) is none {
      any other in to_gaps { identical(other, write) }
    } else {
      not writing.has_number(to_gaps, write.number)
    }
  }

  keep_winners(edit to_gaps, arrivals, is_cleared, edit outcomes)
  proof winners_are_the_top(round, to_gaps)
  prove every write in round.writes {
    is_winner(round, write) or outcomes[write.number] == round.write_outcome(write, merge)
  }

  writes.settle(edit cells, to_gaps, merge, edit outcomes)
}

// Records how each write fared against the moves, and keeps only those that won. The writes to a
// cleared cell never met the moves, so they're all kept, to be settled among themselves.
fn keep_winners<T: Owned>(
  edit to_gaps: List<Write<T>>,
  arrivals: [Contest],
  is_cleared: [Bool],
  edit outcomes: [Outcome],
) {
  proved require lists.is_ascending(to_gaps, write => write.number)
  proved require is_cleared.size == arrivals.size
  proved require every write in to_gaps {
    write.at < arrivals.size and write.number < outcomes.size
  }

  claim never panics
  claim identical(
    to_gaps,
    (old to_gaps).filter(write => bid_outcome(write, arrivals, is_cleared) is :applied),
  )
  claim every write in old to_gaps {
    outcomes[write.number] == bid_outcome(write, arrivals, is_cleared)
  }

  claim every number, outcome in outcomes {
    outcome == (old outcomes)[number] or writing.has_number(old to_gaps, number)
  }

  for write in to_gaps {
    outcomes[write.number] = if is_cleared[write.at] {
      :applied
    } else {
      arrivals[write.at].outcome(write.priority, write.at)
    }
  }

  to_gaps.retain(write => outcomes[write.number] is :applied)
}

fn deliver<T: Owned>(edit cells: [T?], take targets: List<Size?>, flow: ProofOnly<Traffic>) {
  proved require flow.is_in_bounds() and moves.are_taken(flow, targets) and leaves_room(flow, cells)
  claim never panics
  claim terminates
  claim flow.carries(old cells, cells) and is_permutation(cells, old cells)

  proof taken_steps_are_sound(flow, cells, targets)
  chains.carry(edit cells, targets)
}
