// Tries the rules in NOTES.md on random rounds, and on every small one.
import random
import rounds { RoundArray }

import ./helpers/drawing { random_cells, random_proposals, renumbered, scattered, shuffled_indexes }
import ./helpers/model { Proposal, Result }
import ./helpers/playing { play, played }

test "round after round agrees with the plain model" (seed: u64, combines: Bool) {
  var rng = random.new(seed), array = RoundArray<Int>.of(random_cells(edit rng))
  for _ in 0..12 {
    proposals = random_proposals(edit rng, array.size())
    expected = model.settled(array.cells, proposals, combines)
    expect play(edit array, proposals, combines) == expected
  }
}

test "the order of the proposals never affects the result" (seed: u64, combines: Bool) {
  var rng = random.new(seed)
  for _ in 0..20 {
    cells = random_cells(edit rng)
    proposals = random_proposals(edit rng, cells.size)
    order = shuffled_indexes(edit rng, proposals.size)
    first = played(cells, proposals, combines)
    second = played(cells, order.map(index => proposals[index]), combines)
    expect second == Result { ..first, outcomes: order.map(index => first.outcomes[index]) }
  }
}

test "renumbering the cells gives none of them an advantage" (seed: u64, combines: Bool) {
  var rng = random.new(seed)
  for _ in 0..20 {
    cells = random_cells(edit rng)
    proposals = random_proposals(edit rng, cells.size)
    places = shuffled_indexes(edit rng, cells.size)
    first = played(cells, proposals, combines)
    second =
      played(scattered(cells, places), proposals.map(one => renumbered(one, places)), combines)
    expect second.outcomes == first.outcomes
    expect places.map(place => second.cells[place]) == first.cells
  }
}

fn is_write_or_clear(proposal: Proposal, at: Int) -> Bool {
  proposal.at == at and proposal.action is :write(_) | :clear
}

// The clear is only just high enough to win, so the moves into its cell fall on both sides of it.
fn add_winning_clear(edit rng: random.Rng, edit proposals: List<Proposal>, at: Int) {
  rivals = proposals.filter(other => other.at == at and other.action is :write(_))
  priority = rivals.map(write => write.priority + 1).max() else (rng.below(5) - 2)
  proposals.insert(rng.below(proposals.size + 1), Proposal { at, action: :clear, priority })
}

test "if a clear wins a cell, it doesn't matter whether that held an item" (
  seed: u64,
  combines: Bool,
) {
  var rng = random.new(seed)
  for _ in 0..20 {
    var cells = random_cells(edit rng), proposals = random_proposals(edit rng, cells.size)
    at = rng.below(cells.size)
    add_winning_clear(edit rng, edit proposals, at)
    cells[at] = 99
    from_full = played(cells, proposals, combines)
    cells[at] = none
    from_empty = played(cells, proposals, combines)
    expect from_empty.cells == from_full.cells and from_empty.outcomes == from_full.outcomes
  }
}

test "a cell that a clear wins is as free as an empty one that nobody writes to" (
  seed: u64,
  combines: Bool,
) {
  var rng = random.new(seed)
  for _ in 0..20 {
    var cells = random_cells(edit rng), proposals = random_proposals(edit rng, cells.size)
    at = rng.below(cells.size)
    add_winning_clear(edit rng, edit proposals, at)
    cleared = played(cells, proposals, combines)

    cells[at] = none
    others = List
      .filled_by(proposals.size, index => index)
      .filter(index => not is_write_or_clear(proposals[index], at))
    free = played(cells, others.map(index => proposals[index]), combines)
    expect cleared.cells == free.cells
    expect others.map(index => cleared.outcomes[index]) == free.outcomes
  }
}

// Each of four cells is empty, stays, or asks to move to any cell with either of two priorities.
test "in every small round of moves, items are kept and only go where they asked" {
  set_time_limit(120s)
  for code in 0..10_000 {
    var cells = List<Int?>(), moves = List<Proposal>()
    for at in 0..4 {
      digit = code / 10.pow(at) % 10
      cells.push(if digit == 9 { none } else { some(at) })
      if digit < 8 {
        moves.push(Proposal { at, action: :move(digit / 2), priority: digit % 2 })
      }
    }

    actual = played(cells, moves, false)
    expect actual == model.settled(cells, moves, false)

    // The rest looks only at where the items end up, in case the model shares a mistake.
    Result { cells: after, outcomes, .. } = actual
    expect after.filter_map(cell => cell).sorted() == cells.filter_map(cell => cell)
    for at, cell in cells {
      if cell is not none and moves.all(move => move.at != at) { expect after[at] == cell }
    }

    for index, move in moves {
      :move(to) = move.action else panic("only moves were proposed")
      if outcomes[index] is :applied {
        expect after[to] == move.at
        continue
      }

      // It stayed, so either its cell isn't free or a rival had at least its priority.
      expect after[move.at] == move.at
      expect after[to] is not none or moves.any(other => {
        other.at != move.at and other.action == move.action and other.priority >= move.priority
      })
    }
  }
}
