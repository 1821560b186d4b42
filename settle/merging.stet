// The ways to make one value of several that were written to a cell with the same priority. The
// values come in the order that they were submitted, which mustn't show in the result. Values that
// are `==` count as one.

pub type Merged<T: Owned> = agreed(T) | combined(T) | conflict

pub fn by_agreement<T: Owned + Copy + Equal>(values: [T]) -> Merged<T> {
  require values.size > 0

  if values.all(value => value == values[0]) { :agreed(values[0]) } else { :conflict }
}

// Sorts the values first, so `combine` needn't be commutative or associative. Even a sum of floats
// isn't associative.
pub fn by_combining<T: Owned + Copy + Equal, K: Ordered>(
  edit values: [T],
  key: fn(T) -> K,
  combine: fn(T, T) -> T,
) -> Merged<T> {
  require values.size > 0

  if not sort_fully(edit values, key) { return :conflict }
  var combined = copy values[0]
  for value in values[1..] { combined = combine(combined, value) }
  :combined(combined)
}

// Sorts by a key, and returns false if that may have left some trace of the original order. That
// happens if different values have the same key, or if a key has a NaN in it.
pub fn sort_fully<T: Owned + Equal, K: Ordered>(edit values: [T], key: fn(T) -> K) -> Bool {
  if values.any(value => key(value) != key(value)) { return false }
  values.sort_with((a, b) => key(a) < key(b))
  for at in 1..values.size {
    if key(values[at - 1]) == key(values[at]) and values[at - 1] != values[at] { return false }
  }

  true
}
