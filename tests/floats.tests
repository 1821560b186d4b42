// A float becomes the one that's nearest to the exact total of it and its amounts.
import rounds { Outcome, RoundArray }

fn are_applied(outcomes: [Outcome]) -> Bool { outcomes.all(outcome => outcome is :applied) }

fn power_of_two(exponent: Int) -> F32 { F32(1.0).ldexp(exponent) }

test "small amounts aren't lost beside large ones, or beside many others" {
  var array = RoundArray<F32, F32>.filled(2, 0.0)
  array.add(0, 1e6)
  array.add(0, -1e6)
  for _ in 0..1000 { array.add(0, 0.01) }
  for _ in 0..1_000_000 { array.add(1, 0.1) }
  expect are_applied(array.close().outcomes) and array.cells == [10.0, 100_000.0]
}

test "a tie goes to the even float, unless the least of amounts breaks it" {
  is_broken = each(false, true)
  var array = RoundArray<F32, F32>.filled(1, 1.0)
  array.add(0, power_of_two(-24))
  if is_broken { array.add(0, power_of_two(-80)) }
  report = array.close()
  expect are_applied(report.outcomes)
  if is_broken {
    expect array.get(0) == 1.0 + power_of_two(-23) and report.changed == [0]
  } else {
    expect array.get(0) == 1.0 and report.changed == []
  }
}

test "amounts that cancel out leave no trace, however large they are" {
  var array = RoundArray<F64, F64>.filled(2, 1.0)
  for amount in [1e308, 1e308, -1e308, -1e308] { array.add(0, amount) }
  for amount in [1e16, -1e16, 0.5] { array.add(1, amount) }
  report = array.close()
  expect are_applied(report.outcomes) and array.cells == [1.0, 1.5] and report.changed == [1]
}

test "a float refuses amounts that overflow, and both infinities together" {
  infinity = F64.infinity()
  var array = RoundArray<F64, F64>.of([1e308, 1.0, 1.0, 1.0])
  array.add(0, 1e308, priority: 1)
  array.add(0, 1e307)
  array.add(1, infinity)
  array.add(1, -infinity)
  array.add(2, infinity, priority: 1)
  array.add(2, -infinity)
  array.add(3, infinity)
  array.add(3, 5.0)
  expect array.close().outcomes
    == [:refused, :applied, :refused, :refused, :applied, :refused, :applied, :applied]
  expect array.cells == [1.1e308, 1.0, infinity, infinity]
}
