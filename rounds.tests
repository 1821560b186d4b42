test "reads see the previous round until it's closed" {
  var array = RoundArray<Text>.of(["a", none, "c"])
  array.write(0, "x")
  array.write(1, "y")
  array.clear(2)
  expect array.get(0) == "a" and array.get(1) is none and array.get(2) == "c"
  expect array.round == 0

  report = array.close()
  expect array.cells == ["x", "y", none] and array.round == 1
  expect report.changed == [0, 1, 2] and report.outcomes == [:applied, :applied, :applied]
}

test "a round starts with no proposals" {
  var array = RoundArray<Int>.filled(2, 0)
  array.write(0, 1, priority: 9)
  array.close()
  expect array.close().outcomes == []

  ticket = array.write(0, 2)
  expect array.close().outcome(ticket) == :applied and array.cells == [2, 0]
}

test "an array can have no cells" {
  var array = RoundArray<Int>.new(0)
  expect array.size() == 0 and array.close().changed == []
}

test "the write with the highest priority wins" {
  var array = RoundArray<Text>.new(1)
  low = array.write(0, "low", priority: Int.min_value())
  high = array.write(0, "high", priority: Int.max_value())
  cleared = array.clear(0)
  report = array.close()
  expect array.get(0) == "high" and report.outcome(high) == :applied
  expect report.outcome(low) == :outranked and report.outcome(cleared) == :outranked
}

test "writes that tie leave the cell alone, and the runner-up doesn't get it" {
  var array = RoundArray<Text>.of(["old"])
  array.write(0, "a", priority: 1)
  array.write(0, "b", priority: 1)
  array.write(0, "c")
  report = array.close()
  expect array.get(0) == "old" and report.changed == []
  expect report.outcomes == [:tied, :tied, :outranked]
}

test "writes that agree don't tie" {
  var array = RoundArray<Text>.of(["tree"])
  array.write(0, "fire")
  array.write(0, "fire")
  expect array.close().outcomes == [:applied, :applied] and array.get(0) == "fire"
}

test "writing what's already there isn't a change" {
  var array = RoundArray<Int>.of([1, none])
  array.write(0, 1)
  array.clear(1)
  report = array.close()
  expect report.outcomes == [:applied, :applied] and report.changed == []
}

test "a NaN can be written" {
  var array = RoundArray<F64>.filled(1, 0.0)
  array.write(0, 0.0 / 0.0)
  expect array.close().outcomes == [:applied]
  expect array.get(0) is some(value) and value.is_nan()
}
