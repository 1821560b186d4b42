// A NaN isn't equal to itself, so comparing a cell before and after can't show that it's unchanged.
import rounds { RoundArray }

data Ball { number: Int, spin: F64 = 0.0 / 0.0 }

type Standstill = blocked | tied_moves | tied_writes | held

fn balls() -> RoundArray<Ball> {
  RoundArray.of([Ball { number: 0 }, Ball { number: 1 }, none, Ball { number: 3 }])
}

test "an item with a NaN in it hasn't changed if nothing happened to it" {
  var array = balls()
  match each(Standstill.all) {
    :blocked => array.move(0, 1)
    :tied_moves => for from in [1, 3] { array.move(from, 2) }
    :tied_writes => for spin in [1.0, 2.0] { array.write(0, Ball { number: 0, spin }) }
    :held => array.swap(1, 1)
  }

  expect array.close().changed == []
}

test "a NaN hasn't changed if its additions were refused" {
  var array = RoundArray<F64, F64>.filled(1, 0.0 / 0.0)
  array.add(0, 0.0 / 0.0)
  report = array.close()
  expect report.outcomes == [:refused] and report.changed == []
}

test "one item with a NaN in it can take the place of another, which is a change" {
  var array = balls()
  array.swap(0, 1)
  array.write(3, Ball { number: 4 })
  expect array.close().changed == [0, 1, 3]
}

test "an item with a NaN in it hasn't changed if what happened to it was withdrawn" {
  var array = balls()
  group = array.start_group()
  array.swap(0, 1, group: group)
  array.write(3, Ball { number: 4 }, group: group)
  array.move(2, 0, group: group)
  array.write(2, Ball { number: 2 })
  report = array.close()
  expect report.outcomes == [:withdrawn, :withdrawn, :no_item, :applied] and report.changed == [2]
}

test "a NaN that's written over itself is a change, and -0.0 over 0.0 isn't" {
  nan = F64.nan()
  var array = RoundArray<F64>.of([nan, 0.0, nan])
  array.write(0, nan)
  array.write(1, -0.0)
  report = array.close()
  expect report.outcomes == [:applied, :applied] and report.changed == [0]
}
