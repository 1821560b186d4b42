// Tries the rules on rounds with long rings and chains, crowded cells and priorities of any size,
// which the small rounds in rules.tests never have.
import random
import rounds { Adds, Outcome, Report, RoundArray }

import ./helpers/drawing { crowded_round, mostly_full }
import ./helpers/model { Proposal }
import ./helpers/playing { expect_same_when_shuffled, play, propose_text, proposed, text_of }

test "crowded rounds agree with the plain model" (seed: u64, combines: Bool) {
  var rng = random.new(seed)
  size = 9 + rng.below(60)
  var array = RoundArray<Int>.of(mostly_full(edit rng, size))
  for _ in 0..3 {
    proposals = crowded_round(edit rng, size)
    expected = model.settled(array.cells, proposals, combines)
    expect play(edit array, proposals, combines) == expected
  }
}

// Plays one large round in two orders. `play_one` returns its report, and every bit of its cells.
fn expect_no_trace_of_order(seed: u64, play_one: fn([Int?], [Proposal]) -> (Report, Text)) {
  var rng = random.new(seed)
  size = 9 + rng.below(1000)
  cells = mostly_full(edit rng, size)
  proposals = crowded_round(edit rng, size)
  expect_same_when_shuffled(edit rng, cells, proposals, play_one)
}

// These differ so much in size that a sum of them rounds differently in nearly every order.
fn uneven(n: Int) -> F64 { (-2.3).powi(n % 50) }

// None of these overflows, so it takes a NaN to have them served by priority.
fn uneven_or_nan(n: Int) -> F64 {
  if n < 0 { 0.0 / 0.0 } else { uneven(n) }
}

test "a large round of floats ends the same in any order" (seed: u64, combines: Bool) {
  expect_no_trace_of_order(seed, (cells, proposals) => {
    var array = proposed(cells, proposals, uneven, uneven_or_nan)
    report = if combines { array.close_combining((a, b) => a / 3.0 + b) } else { array.close() }
    (report, "{array.cells.map(cell => cell?.bits())}")
  })
}

test "a large round of texts ends the same in any order" (seed: u64) {
  expect_no_trace_of_order(seed, (cells, proposals) => {
    var array = RoundArray<Text>.of(cells.map(cell => cell.map(text_of)))
    for proposal in proposals { propose_text(edit array, proposal, none) }

    // Only "0" and "49" share a key, so some crowds are combined and some are tied.
    report = array.close_combining_by(text => (text.to_int() else 0) % 49, (a, b) => "({a} {b})")
    (report, "{array.cells}")
  })
}

test "rings of any size rotate, while outsiders press on every one of their cells" {
  (length, rings) = each((9, 1), (2, 5), (1, 300), (300, 2), (70_000, 1))
  size = length * rings
  var array = RoundArray<Int>.of(List.filled_by(2 * size, at => some(at)))
  next = List.filled_by(size, at => at - at % length + (at + 1) % length)
  for at, to in next { array.move(at, to) }
  for at in 0..size { array.move(size + at, at, priority: 1) }
  outcomes = array.close().outcomes
  expect every at, to in next { array.get(to) == at and outcomes[at] is :applied }
  expect every at in size..2 * size { array.get(at) == at and outcomes[at] is :blocked }
}

data Tape { amounts: List<F64> = [] }

Tape is Adds<F64> {
  fn plus(self, amounts: [F64]) -> Tape? { Tape { amounts: @amounts + amounts } }
}

test "many amounts are given from the least to the greatest, and one NaN refuses them all" {
  count = each(9, 40, 5000)
  amounts = List.filled_by(count, n => uneven(n * 37))
  var array = RoundArray<Tape, F64>.filled(2, Tape {})
  for amount in amounts { array.add(0, amount) }
  for index, amount in amounts {
    array.add(1, if index == count - 2 { 0.0 / 0.0 } else { amount })
  }

  outcomes = array.close().outcomes
  expect array.cells == [Tape { amounts: amounts.sorted() }, Tape {}]
  expect outcomes == List.filled(count, Outcome.applied) + List.filled(count, Outcome.refused)
}

test "a priority beats the one below it, anywhere in Int's range" {
  low = each(Int.min_value(), -(1 << 31) - 1, -1002, 1001, (1 << 31) - 1, Int.max_value() - 1)
  var array = RoundArray<Int>.of([0, none, 2, 3, 4, 5, 6, 7])
  array.move(0, 1, low)
  array.move(2, 1, low + 1)
  array.swap(3, 4, low)
  array.swap(4, 5, low + 1)
  array.clear(6, low)
  array.write(6, 9, low + 1)
  array.write(7, 9, low)
  array.clear(7, low + 1)
  array.close()
  expect array.cells == [0, 2, none, 3, 5, 4, 9, none]
}
