// Times rounds of the shapes that are likeliest to be slow, and checks what each of them leaves.
import random
import rounds { Report, RoundArray }

const size = 1_000_000

type WrongResult { shape: Text }

WrongResult is Shown {
  fn text(self) -> Text { "wrong result for {@shape}" }
}

// Each cell holds its own position, except that every `gap`th is empty.
fn numbered(gap: Int) -> RoundArray<Int> {
  RoundArray.of(List.filled_by(size, at => if (at + 1) % gap == 0 { none } else { some(at) }))
}

fn measure(
  shape: Str,
  take array: RoundArray<Int>,
  play: fn(edit RoundArray<Int>) -> Report,
  is_right: fn(RoundArray<Int>, Report) -> Bool,
) {
  start = Clock.monotonic()
  report = play(edit array)
  Console.print("{shape}: {(Clock.monotonic() - start).ms()} ms")
  if not is_right(array, report) { fail WrongResult { shape } }
}

fn step_right(edit array: RoundArray<Int>, movers: Int) -> Report {
  for at in 0..movers { array.move(at, (at + 1) % size) }
  array.close()
}

fn wander(edit array: RoundArray<Int>) -> Report {
  var rng = random.new(1)
  for at in 0..size { array.move(at, rng.below(size), priority: rng.below(100)) }
  array.close()
}

fn crowd_one_cell(edit array: RoundArray<Int>) -> Report {
  for at in 0..size / 2 {
    array.write(0, at * 7919 % (size / 2))
    array.add(0, at % 3 - 1)
  }

  array.close_combining(max)
}

fn write_everywhere(edit array: RoundArray<Int>) -> Report {
  for at in 0..size { array.write(at, -1) }
  array.close()
}

// Every other cell is an empty exit, and the item behind it steps in.
fn clear_every_exit(edit array: RoundArray<Int>) -> Report {
  for at in 0..size by 2 {
    array.move(at, at + 1)
    array.clear(at + 1)
  }

  array.close()
}

fn add_everywhere(edit array: RoundArray<Int>) -> Report {
  for at in 0..size { array.add(at, 1) }
  array.close()
}

fn many_small_rounds(edit array: RoundArray<Int>) -> Report {
  for at in 1..100_000 {
    array.swap(at - 1, at)
    array.close()
  }

  array.close()
}

fn total(array: RoundArray<Int>) -> Int { array.cells.sum(cell => cell else 0) }

fn main() {
  full = numbered(size + 1)
  measure(
    "one chain",
    numbered(size),
    (edit array) => step_right(edit array, size - 1),
    (array, report) => report.changed.size == size and array.get(0) is none,
  )
  measure(
    "one blocked chain",
    full,
    (edit array) => step_right(edit array, size - 1),
    (_, report) => report.outcomes.all(outcome => outcome is :blocked),
  )
  measure(
    "one loop",
    full,
    (edit array) => step_right(edit array, size),
    (array, report) => report.changed.size == size and array.get(0) == size - 1,
  )
  measure(
    "moves to random cells",
    numbered(2),
    wander,
    (array, report) => report.changed.size > 0 and total(array) == total(numbered(2)),
  )
  measure(
    "writes and additions to one cell",
    full,
    crowd_one_cell,
    (array, _) => array.get(0) == size / 2 - 2,
  )
  measure("a write to every cell", full, write_everywhere, (array, _) => total(array) == -size)
  measure(
    "a write to every empty cell",
    RoundArray.new(size),
    write_everywhere,
    (array, _) => total(array) == -size,
  )
  measure(
    "moves into cleared cells",
    numbered(2),
    clear_every_exit,
    (array, report) => report.changed.size == size and total(array) == total(numbered(2)),
  )
  measure(
    "an addition to every cell",
    full,
    add_everywhere,
    (array, _) => total(array) == total(full) + size,
  )
  measure(
    "100,000 rounds of one swap",
    full,
    many_small_rounds,
    (array, _) => array.get(99_999) == 0,
  )
}
