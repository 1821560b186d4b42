import math
import rounds { RoundArray }

test "writes that tie are combined, without the old item or those that were outranked" {
  var array = RoundArray<Int>.of([100, none, 100])
  at = each(0, 1)
  array.write(at, 2)
  array.write(at, 2)
  array.write(at, 3)
  array.write(at, 50, priority: -1)
  array.write(2, 9)
  report = array.close_combining((a, b) => a + b)
  expect array.get(at) == 7 and array.get(2) == 9
  expect report.outcomes == [:combined, :combined, :combined, :outranked, :applied]
}

test "values are combined from the least to the greatest" {
  var array = RoundArray<Text>.new(1)
  for letter in each("abc", "acb", "bac", "bca", "cab", "cba").chars { array.write(0, "{letter}") }
  array.close_combining((a, b) => "({a}{b})")
  expect array.get(0) == "((ab)c)"
}

test "floats are combined with the same rounding in any order" {
  var array = RoundArray<F64>.new(1)
  for value in each([1e16, 1.0, -1e16], [1e16, -1e16, 1.0], [1.0, 1e16, -1e16]) {
    array.write(0, value)
  }

  array.close_combining((a, b) => a + b)
  expect array.get(0) == 0.0
}

// This is the key that README.md recommends, since `==` and `<` take the two zeros for one.
test "a key with a float's bits keeps the order of 0.0 and -0.0 out of the result" {
  var array = RoundArray<F64>.new(1)
  for value in each([0.0, -0.0], [-0.0, 0.0]) { array.write(0, value) }
  report = array.close_combining_by(x => (x, x.bits()), (a, b) => a.atan2(b))
  expect report.outcomes == [:combined, :combined] and array.get(0) == math.pi
}

test "a key with a Set's members keeps the order of equal Sets out of the result" {
  var array = RoundArray<Set<Int>>.new(1)
  for members in each([[1, 2], [2, 1]], [[2, 1], [1, 2]]) { array.write(0, Set.of(members)) }
  report = array.close_combining_by(set => set.keys(), (a, _) => a)
  expect report.outcomes == [:combined, :combined] and array.get(0)?.keys() == [1, 2]
}

test "a NaN has no place in the order, so it ties" {
  var array = RoundArray<F64>.filled(1, 5.0)
  for value in each([0.0 / 0.0, 1.0], [1.0, 0.0 / 0.0]) { array.write(0, value) }
  expect array.close_combining((a, _) => a).outcomes == [:tied, :tied] and array.get(0) == 5.0
}

test "a clear can't be combined with a write" {
  var array = RoundArray<Int>.filled(1, 5)
  array.write(0, 1)
  array.write(0, 2)
  array.clear(0)
  expect array.close_combining(max).outcomes == [:tied, :tied, :tied] and array.get(0) == 5
}

test "moves are never combined, since that would destroy an item" {
  var array = RoundArray<Int>.of([1, none, 2])
  array.move(0, 1)
  array.move(2, 1)
  expect array.close_combining(max).outcomes == [:tied, :tied] and array.cells == [1, none, 2]
}

type Element = fire | water | steam

fn react(a: Element, b: Element) -> Element {
  if a == b { a } else { :steam }
}

test "items with no order of their own are combined by a key" {
  var array = RoundArray<Element>.new(1)
  array.write(0, :water)
  array.write(0, :fire)
  array.close_combining_by(element => Int(element), react)
  expect array.get(0) == :steam
}

test "a key that doesn't tell the writes apart leaves them tied" {
  var array = RoundArray<Element>.new(1)
  array.write(0, :water)
  array.write(0, :fire)
  expect array.close_combining_by(_ => 0, (a, _) => a).outcomes == [:tied, :tied]
  expect array.get(0) is none
}
