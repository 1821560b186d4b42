// Adds amounts to a float exactly, and rounds the total once. It refuses them if finite numbers
// have a total that's too large for the type, or if there are infinities of both signs.

import math { ExactSum }

pub fn sum_f64(item: F64, amounts: [F64]) -> F64? {
  var total = ExactSum.new()
  total.add(item)
  total.add_all(amounts)
  sum = total.value()
  if sum.is_finite() { sum } else { unbounded_sum(item, amounts) }
}

pub fn sum_f32(item: F32, amounts: [F32]) -> F32? {
  var total = ExactSum.new()
  total.add(item)
  for amount in amounts { total.add(amount) }
  sum = nearest_f32(edit total)
  if sum.is_finite() { sum } else { F32(try unbounded_sum(item, amounts.map(F64))) }
}

// Rounding to an F64 first only misleads if that lands halfway between two F32s. Then the part that
// it dropped says which of them is nearer.
fn nearest_f32(edit total: ExactSum) -> F32 {
  wide = total.value()
  if not is_between_f32s(wide) { return F32(wide) }
  total.add(-wide)
  dropped = total.value()
  F32(if dropped == 0.0 { wide } else { wide.nextafter(F64.infinity().copysign(dropped)) })
}

// An F64 has 29 more binary digits than a normal F32. A total that's smaller than those is itself
// an F32.
fn is_between_f32s(x: F64) -> Bool { x.bits() % (1 << 29) == 1 << 28 }

// The sum of numbers whose rounded total isn't finite. Any finite ones make no difference to it.
fn unbounded_sum(item: F64, amounts: [F64]) -> F64? {
  terms = ([item] + amounts).filter(term => not term.is_finite())
  if terms.is_empty() or (terms.has(F64.infinity()) and terms.has(-F64.infinity())) { return none }
  terms.sum()
}
