// Times rounds of the shapes that are likeliest to be slow, and checks what each of them leaves.
import random
import rounds { Adds, Outcome, Report, RoundArray }

import ./timing { is_only_cascade_withdrawn, measure, propose_cascade, propose_transfer }

const size = 1_000_000

// Each cell holds its own position, except that every `gap`th is empty.
fn numbered(gap: Int) -> RoundArray<Int> {
  RoundArray.of(List.filled_by(size, at => if (at + 1) % gap == 0 { none } else { some(at) }))
}

fn step_right(edit array: RoundArray<Int>, movers: Int) -> Report {
  for at in 0..movers { array.move(at, (at + 1) % size) }
  array.close()
}

fn wander(edit array: RoundArray<Int>) -> Report {
  var rng = random.new(1)
  for at in 0..size { array.move(at, rng.below(size), priority: rng.below(100)) }
  array.close()
}

fn crowd_one_cell(edit array: RoundArray<Int>) -> Report {
  for at in 0..size / 2 {
    array.write(0, at * 7919 % (size / 2))
    array.add(0, at % 3 - 1)
  }

  array.close_combining(max)
}

fn write_everywhere(edit array: RoundArray<Int>) -> Report {
  for at in 0..size { array.write(at, -1) }
  array.close()
}

// Every other cell is an empty exit, and the item behind it steps in.
fn clear_every_exit(edit array: RoundArray<Int>) -> Report {
  for at in 0..size by 2 {
    array.move(at, at + 1)
    array.clear(at + 1)
  }

  array.close()
}

fn add_everywhere(edit array: RoundArray<Int>) -> Report {
  for at in 0..size { array.add(at, 1) }
  array.close()
}

fn add_four_to_each<T: Owned + Copy + Ordered + Adds<T>>(
  edit array: RoundArray<T, T>,
  amounts: [T; 4],
) -> Report {
  for number in 0..size { array.add(number / 4, amounts[number % 4]) }
  array.close()
}

// Each order has a priority of its own, from all over Int's range and in no order.
fn rank(order: Int) -> Int { (order * 7919 % size - size / 2) * 18_000_000_000_001 }

fn order_from_one_shop(edit array: RoundArray<u32>) -> Report {
  for order in 0..size { array.add(0, -1, priority: rank(order)) }
  array.close()
}

fn order_twice_from_each_shop(edit array: RoundArray<u32>) -> Report {
  for order in 0..size { array.add(order / 2, -1, priority: order % 2) }
  array.close()
}

fn are_served(report: Report, is_served: fn(Int) -> Bool) -> Bool {
  report.outcomes
    == List.filled_by(size, order => if is_served(order) { Outcome.applied } else { :refused })
}

fn many_small_rounds(edit array: RoundArray<Int>) -> Report {
  for at in 1..100_000 {
    array.swap(at - 1, at)
    array.close()
  }

  array.close()
}

// The first five cells have nothing, for a cascade of four steps, and the others have plenty.
fn accounts() -> RoundArray<u8> {
  RoundArray.of(List.filled_by(size, at => some(u8(if at < 5 { 0 } else { 100 }))))
}

// All but four of the groups go through all five settlings.
fn transfer_at_random(edit array: RoundArray<u8>) -> Report {
  var rng = random.new(1)
  propose_cascade(edit array, 4)
  for _ in 4..size / 2 {
    propose_transfer(edit array, 5 + rng.below(size - 5), 5 + rng.below(size - 5))
  }

  array.close()
}

// Each group moves two items of one long loop, which goes through the cells in a random order.
fn rotate_in_pairs(edit array: RoundArray<u8>) -> Report {
  var rng = random.new(1), stops = List.filled_by(size - 8, at => at + 8)
  rng.shuffle(edit stops)
  propose_cascade(edit array, 4)
  for first in 0..stops.size by 2 {
    group = array.start_group()
    for stop in first..first + 2 {
      array.move(stops[stop], stops[(stop + 1) % stops.size], group: group)
    }
  }

  array.close()
}

fn long_cascade(edit array: RoundArray<u8>) -> Report {
  propose_cascade(edit array, 2000)
  array.close()
}

fn total(array: RoundArray<Int>) -> Int { array.cells.sum(cell => cell else 0) }

fn main() {
  full = numbered(size + 1)
  measure(
    "one chain",
    numbered(size),
    (edit array) => step_right(edit array, size - 1),
    (array, report) => report.changed.size == size and array.get(0) is none,
  )
  measure(
    "one blocked chain",
    full,
    (edit array) => step_right(edit array, size - 1),
    (_, report) => report.outcomes.all(outcome => outcome is :blocked),
  )
  measure(
    "one loop",
    full,
    (edit array) => step_right(edit array, size),
    (array, report) => report.changed.size == size and array.get(0) == size - 1,
  )
  measure(
    "moves to random cells",
    numbered(2),
    wander,
    (array, report) => report.changed.size > 0 and total(array) == total(numbered(2)),
  )
  measure(
    "writes and additions to one cell",
    full,
    crowd_one_cell,
    (array, _) => array.get(0) == size / 2 - 2,
  )
  measure("a write to every cell", full, write_everywhere, (array, _) => total(array) == -size)
  measure(
    "a write to every empty cell",
    RoundArray.new(size),
    write_everywhere,
    (array, _) => total(array) == -size,
  )
  measure(
    "moves into cleared cells",
    numbered(2),
    clear_every_exit,
    (array, report) => report.changed.size == size and total(array) == total(numbered(2)),
  )
  measure(
    "an addition to every cell",
    full,
    add_everywhere,
    (array, _) => total(array) == total(full) + size,
  )
  measure(
    "four additions to each F64",
    RoundArray<F64, F64>.filled(size / 4, 1.0),
    (edit array) => add_four_to_each(edit array, [1e300, 0.5, -1e300, 1e-300]),
    (array, _) => array.cells.all(cell => cell == 1.5),
  )
  measure(
    "four additions to each F32, with a total just past a tie",
    RoundArray<F32, F32>.filled(size / 4, 16_777_216.0),
    (edit array) => add_four_to_each(edit array, [1e30, 1.0, -1e30, 1e-30]),
    (array, _) => array.cells.all(cell => cell == 16_777_218.0),
  )
  measure(
    "additions by priority to one item that can take half",
    RoundArray<u32>.filled(1, size / 2),
    order_from_one_shop,
    (array, report) => array.get(0) == 0 and are_served(report, order => rank(order) >= 0),
  )
  measure(
    "two additions by priority to each item that can take one",
    RoundArray<u32>.filled(size / 2, 1),
    order_twice_from_each_shop,
    (array, report) => array.cells.all(cell => cell == 0)
      and are_served(report, order => order % 2 == 1),
  )
  measure(
    "100,000 rounds of one swap",
    full,
    many_small_rounds,
    (array, _) => array.get(99_999) == 0,
  )
  measure(
    "transfers between random cells, in five settlings",
    accounts(),
    transfer_at_random,
    (array, report) => is_only_cascade_withdrawn(report, 4)
      and array.cells.sum(cell => Int(cell else 0)) == 100 * (size - 5),
  )
  measure(
    "pairs of moves to random cells, in five settlings",
    accounts(),
    rotate_in_pairs,
    (_, report) => is_only_cascade_withdrawn(report, 4),
  )
  measure(
    "a cascade of 2,000 groups",
    RoundArray<u8>.filled(size, 0),
    long_cascade,
    (_, report) => is_only_cascade_withdrawn(report, 2000) and report.changed == [],
  )
}
