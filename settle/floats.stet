// Adds amounts to a float exactly, and rounds the total once. It refuses them if finite numbers
// have a total that's too large for the type, or if there are infinities of both signs.

import math { ExactSum }

pub fn sum_f64(item: F64, amounts: [F64]) -> F64? {
  sum = quick_total(item, amounts, F64)?.nearest else exact_total(item, amounts, F64).value()
  if sum.is_finite() { sum } else { unbounded_sum(item, amounts) }
}

pub fn sum_f32(item: F32, amounts: [F32]) -> F32? {
  sum = quick_total(item, amounts, F64)?.nearest_f32() else slow_sum_f32(item, amounts)
  if sum.is_finite() { sum } else { F32(try unbounded_sum(item, amounts.map(F64))) }
}

// The F64 that's nearest to a total, and about how much that leaves over. The sign of `rest` is
// always right.
data Rounded { nearest: F64, rest: F64 }

// Rounding to an F64 first only misleads if that lands halfway between two F32s.
fn Rounded.nearest_f32(self) -> F32 {
  if not is_halfway(@nearest) or @rest == 0.0 { return F32(@nearest) }
  F32(@nearest.nextafter(F64.infinity().copysign(@rest)))
}

// An F64 has 29 more binary digits than a normal F32. A total that's smaller than those is itself
// an F32.
fn is_halfway(x: F64) -> Bool { x.bits() % (1 << 29) == 1 << 28 }

fn exact_total<T: Plain>(item: T, amounts: [T], widened: fn(T) -> F64) -> ExactSum {
  var total = ExactSum.new()
  total.add(widened(item))
  for amount in amounts { total.add(widened(amount)) }
  total
}

fn slow_sum_f32(item: F32, amounts: [F32]) -> F32 {
  var total = exact_total(item, amounts, F64)
  nearest = total.value()
  if not is_halfway(nearest) { return F32(nearest) }
  total.add(-nearest)
  Rounded { nearest, rest: total.value() }.nearest_f32()
}

// Keeps the total in two F64s, which is several times as fast as an ExactSum. It returns none if
// what they couldn't hold might matter, or if they overflowed.
fn quick_total<T: Plain>(item: T, amounts: [T], widened: fn(T) -> F64) -> Rounded? {
  var high = 0.0, low = 0.0, lost = 0.0
  for step in 0..=amounts.size {
    // Any order would do. The amounts come sorted, so this one lets large ones cancel out first.
    at = if step % 2 == 0 { step / 2 } else { amounts.size - 1 - step / 2 }
    first = two_sum(high, widened(if step < amounts.size { amounts[at] } else { item }))
    second = two_sum(low, first.rest)
    high = first.nearest
    low = second.nearest
    lost += second.rest.abs()
  }

  // Either nothing was lost, or it's under 0.1% of the rest, and 1% more would round the same way.
  total = two_sum(high, low)
  is_sure = lost == 0.0
    or (1024.0 * lost < total.rest.abs() and total.nearest + 1.01 * total.rest == total.nearest)
  if is_sure { total } else { none }
}

// This is Knuth's TwoSum, whose rest is exact. After an overflow, the rest is a NaN.
fn two_sum(a: F64, b: F64) -> Rounded {
  nearest = a + b
  from_b = nearest - a
  Rounded { nearest, rest: (a - (nearest - from_b)) + (b - from_b) }
}

// The sum of numbers whose rounded total isn't finite. Any finite ones make no difference to it.
fn unbounded_sum(item: F64, amounts: [F64]) -> F64? {
  terms = ([item] + amounts).filter(term => not term.is_finite())
  if terms.is_empty() or (terms.has(F64.infinity()) and terms.has(-F64.infinity())) { return none }
  terms.sum()
}
