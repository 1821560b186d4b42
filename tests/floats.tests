// A float becomes the one that's nearest to the exact total of it and its amounts.
import big { Integer }
import random
import rounds { Adds, Outcome, RoundArray }

fn are_applied(outcomes: [Outcome]) -> Bool { outcomes.all(outcome => outcome is :applied) }

fn power_of_two(exponent: Int) -> F32 { F32(1.0).ldexp(exponent) }

test "small amounts aren't lost beside large ones, or beside many others" {
  var array = RoundArray<F32, F32>.filled(2, 0.0)
  array.add(0, 1e6)
  array.add(0, -1e6)
  for _ in 0..1000 { array.add(0, 0.01) }
  for _ in 0..1_000_000 { array.add(1, 0.1) }
  expect are_applied(array.close().outcomes) and array.cells == [10.0, 100_000.0]
}

test "a tie goes to the even float, unless the least of amounts breaks it" {
  is_broken = each(false, true)
  var array = RoundArray<F32, F32>.filled(1, 1.0)
  array.add(0, power_of_two(-24))
  if is_broken { array.add(0, power_of_two(-80)) }
  report = array.close()
  expect are_applied(report.outcomes)
  if is_broken {
    expect array.get(0) == 1.0 + power_of_two(-23) and report.changed == [0]
  } else {
    expect array.get(0) == 1.0 and report.changed == []
  }
}

test "amounts that cancel out leave no trace, however large they are" {
  var array = RoundArray<F64, F64>.filled(2, 1.0)
  for amount in [1e308, 1e308, -1e308, -1e308] { array.add(0, amount) }
  for amount in [1e16, -1e16, 0.5] { array.add(1, amount) }
  report = array.close()
  expect are_applied(report.outcomes) and array.cells == [1.0, 1.5] and report.changed == [1]
}

test "a float refuses amounts that overflow, and both infinities together" {
  infinity = F64.infinity()
  var array = RoundArray<F64, F64>.of([1e308, 1.0, 1.0, 1.0])
  array.add(0, 1e308, priority: 1)
  array.add(0, 1e307)
  array.add(1, infinity)
  array.add(1, -infinity)
  array.add(2, infinity, priority: 1)
  array.add(2, -infinity)
  array.add(3, infinity)
  array.add(3, 5.0)
  expect array.close().outcomes
    == [:refused, :applied, :refused, :refused, :applied, :refused, :applied, :applied]
  expect array.cells == [1.1e308, 1.0, infinity, infinity]
}

test "an F32 overflows from halfway past its greatest value, and not before" {
  (sign, is_short) = (each(F32(1.0), F32(-1.0)), each(false, true))
  greatest = sign * F32.max_value()
  var array = RoundArray<F32, F32>.filled(1, greatest)
  array.add(0, sign * power_of_two(103))
  if is_short { array.add(0, -sign * power_of_two(-149)) }
  expect are_applied(array.close().outcomes) == is_short and array.get(0) == greatest
}

test "an infinite item takes any finite amounts, and refuses the other infinity" {
  infinity = F64.infinity()
  var array = RoundArray<F64, F64>.filled(2, infinity)
  for _ in 0..2 { array.add(0, -1e308) }
  array.add(1, -infinity)
  expect array.close().outcomes == [:applied, :applied, :refused]
  expect array.cells == [infinity, infinity]
}

test "amounts that count together are each rounded away if a NaN has them served in turn" {
  has_nan = each(false, true)
  var array = RoundArray<F32, F32>.filled(1, 16_777_216.0)
  array.add(0, 1.0, priority: 2)
  array.add(0, 1.0, priority: 1)
  if has_nan { array.add(0, F32(F64.nan())) }
  report = array.close()
  if has_nan {
    expect report.outcomes == [:applied, :applied, :refused]
    expect array.get(0) == 16_777_216.0 and report.changed == []
  } else {
    expect report.outcomes == [:applied, :applied]
    expect array.get(0) == 16_777_218.0 and report.changed == [0]
  }
}

// A slow, plain version of the rules, which adds whole numbers and never floats. An F64 can hold
// any F32, so it serves for both types.

// How many binary digits a type's floats have, and the exponents of its least and greatest.
data Format { digits: Int, least: Int, greatest: Int }

const wide = Format { digits: 53, least: -1074, greatest: 1023 }
const narrow = Format { digits: 24, least: -149, greatest: 127 }

// Any finite float is a whole number of units of 2^-scale.
const scale = 1200

fn in_units(x: F64) -> Integer {
  (fraction, exponent) = x.frexp()
  (Integer.from_float(fraction.ldexp(53)) else panic("it's finite")).shl(exponent - 53 + scale)
}

// Returns none if the nearest float isn't finite.
fn Format.nearest(self, units: Integer) -> F64? {
  dropped = max(units.abs().to_radix(2).size - @digits, 0)
  kept = try units.div_rounded(Integer.from_int(1).shl(dropped), :half_even)
  if kept.abs().to_radix(2).size + dropped - scale > @greatest + 1 { return none }
  (try kept.to_float()).ldexp(dropped - scale)
}

// Returns none if the item refuses these amounts.
fn Format.sum(self, item: F64, amounts: [F64]) -> F64? {
  terms = [item] + amounts
  if amounts.any(amount => amount.is_nan()) { return none }
  if terms.has(F64.infinity()) and terms.has(-F64.infinity()) { return none }
  if terms.first_where(term => not term.is_finite()) is some(term) { return term }

  var units = Integer.from_int(0)
  for term in terms { units = units.add(in_units(term)) }
  @nearest(units)
}

data Asked { amount: F64, priority: Int }

fn Format.served(self, item: F64, asked: [Asked]) -> (F64, List<Outcome>) {
  if @sum(item, asked.map(one => one.amount)) is some(sum) {
    return (sum, asked.map(_ => Outcome.applied))
  }

  var now = item, refused = List<Int>()
  for priority in reverse 0..3 {
    match @sum(now, asked.filter(one => one.priority == priority).map(one => one.amount)) {
      some(sum) => now = sum
      none => refused.push(priority)
    }
  }

  (now, asked.map(one => if refused.has(one.priority) { Outcome.refused } else { :applied }))
}

// Most are a whole float's digits apart, or nearly, so that their totals are often at or just
// beside a tie. The others are from anywhere in the type's range.
fn Format.random_float(self, edit rng: random.Rng, top: Int) -> F64 {
  sign = [-1.0, 1.0][rng.below(2)]
  if rng.below(40) == 0 {
    return [sign * F64.infinity(), F64.nan(), sign * 0.0][rng.below(3)]
  }

  exponent = match rng.below(6) {
    0 | 1 => top
    2 | 3 => top - @digits
    4 => top - @digits * rng.below(4) - rng.below(3)
    else => @least + rng.below(@greatest - @least + 1)
  }

  one = 1 << (@digits - 1)
  digits = one + [0, 0, 1, one - 1, rng.below(one)][rng.below(5)]
  sign * F64(digits).ldexp(exponent - @digits + 1)
}

fn expect_exact_rounds<T: Owned + Copy + Ordered + Adds<T>>(
  seed: u64,
  format: Format,
  to_item: fn(F64) -> T,
  widened: fn(T) -> F64,
) {
  var rng = random.new(seed)
  for _ in 0..30 {
    top = [format.greatest, format.least + format.digits, rng.below(100) - 50][rng.below(3)]
    floats = List.filled_by(2 + rng.below([3, 12][rng.below(2)]), _ => {
      widened(to_item(format.random_float(edit rng, top)))
    })

    asked = floats[1..].map(amount => Asked { amount, priority: rng.below(3) })
    var array = RoundArray<T, T>.filled(1, to_item(floats[0]))
    for one in asked { array.add(0, to_item(one.amount), priority: one.priority) }
    (due, outcomes) = format.served(floats[0], asked)
    expect array.close().outcomes == outcomes
    after = widened(array.get(0) else panic("nothing clears the cell"))
    expect after == due or (after.is_nan() and due.is_nan())
  }
}

// The large ones cancel out, but only once the small ones have been added beside them.
test "a tie is broken by the least of amounts, among large ones that cancel out" {
  (tip, large) = (each(-1, 0, 1), power_of_two(100))
  item = 1.0 + F32(each(0, 1)) * power_of_two(-23)
  amounts: List<F32> =
    [-4.0 * large, power_of_two(-24), F32(tip) * power_of_two(-140)] + List.filled(4, large)
  var array = RoundArray<F32, F32>.filled(1, item)
  for amount in amounts { array.add(0, amount) }
  array.close()
  expect array.get(0).map(F64) == narrow.sum(item, amounts.map(F64))
}

test "an F64 gets exactly the amounts that are applied, rounded once for each turn" (seed: u64) {
  expect_exact_rounds(seed, wide, x => x, x => x)
}

test "an F32 gets exactly the amounts that are applied, rounded once for each turn" (seed: u64) {
  expect_exact_rounds(seed, narrow, x => F32(x), x => F64(x))
}
