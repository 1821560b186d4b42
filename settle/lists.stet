// Facts about lists, for the stages that sort proposals by cell and take a cell at a time.

pub spec fn is_ascending<T: Exact>(items: [T], number: fn(T) -> Size) -> Bool {
  every j in 0..items.size {
    every i in 0..j { number(items[i]) < number(items[j]) }
  }
}

// Each run has all of the items with one key, in their order, and each key has one run.
pub spec fn are_runs_by_key<T: Exact, K: Exact + Ordered>(
  runs: [List<T>],
  items: [T],
  key: fn(T) -> K,
) -> Bool {
  (every run in runs {
    run.size > 0 and identical(run, items.filter(item => key(item) == key(run[0])))
  })
    and (every j in 0..runs.size {
      every i in 0..j { key(runs[i][0]) < key(runs[j][0]) }
    })
    and every item in items {
      any run in runs { key(run[0]) == key(item) }
    }
}

proof fn chunks_are_runs<T: Exact, K: Exact + Ordered>(items: [T], key: fn(T) -> K) {
  require items.sorted((a, b) => key(a) < key(b))
  decreases items.size
  claim are_runs_by_key(items.chunks_by(key), items, key)

  if items.size == 0 { return }
  runs = items.chunks_by(key)
  first = items[..runs[0].size]
  rest = items[runs[0].size..]
  prove identical(runs, [first] + rest.chunks_by(key))
  prove every item in first { key(item) == key(items[0]) }
  prove every item in rest { key(item) > key(items[0]) }
  chunks_are_runs(rest, key)
  prove every run in rest.chunks_by(key) { key(run[0]) > key(items[0]) }
  prove every run in runs {
    identical(run, items.filter(item => key(item) == key(run[0])))
  } by {
    filter_join(first, rest, item => key(item) == key(run[0]))
    if key(run[0]) == key(items[0]) {
      filter_all(first, item => key(item) == key(run[0]))
      filter_none(rest, item => key(item) == key(run[0]))
    } else {
      filter_none(first, item => key(item) == key(run[0]))
    }
  }
}

// A stable sort keeps each run in the order of its numbers.
pub proof fn sorting_makes_runs<T: Exact, K: Exact + Ordered>(
  sorted: [T],
  items: [T],
  key: fn(T) -> K,
  number: fn(T) -> Size,
) {
  require sorted.sorted((a, b) => key(a) < key(b)),
    is_permutation(sorted, items),
    is_ascending(items, number)
  require keeps_ties(sorted, items, (a, b) => key(a) < key(b))
  claim are_runs_by_key(sorted.chunks_by(key), items, key)

  prove every j in 0..sorted.size {
    every i in 0..j {
      key(sorted[i]) != key(sorted[j]) or number(sorted[i]) < number(sorted[j])
    }
  }

  chunks_are_runs(sorted, key)
  prove every run in sorted.chunks_by(key) {
    identical(run, items.filter(item => key(item) == key(run[0])))
  } by {
    at = key(run[0])
    with_key = items.filter(item => key(item) == at)
    one_key_is_ascending(sorted, key, at, number)
    one_key_is_ascending(items, key, at, number)
    permutation_sorted(run, with_key, (a, b) => number(a) < number(b))
  }
}

proof fn one_key_is_ascending<T: Exact, K: Exact + Ordered>(
  items: [T],
  key: fn(T) -> K,
  at: K,
  number: fn(T) -> Size,
) {
  require every j in 0..items.size {
    every i in 0..j {
      key(items[i]) != key(items[j]) or number(items[i]) < number(items[j])
    }
  }

  claim is_ascending(items.filter(item => key(item) == at), number)
}

pub proof fn filter_is_ascending<T: Exact>(items: [T], keep: fn(T) -> Bool, number: fn(T) -> Size) {
  require every j in 0..items.size {
    every i in 0..j {
      if keep(items[i]) and keep(items[j]) { number(items[i]) < number(items[j]) }
    }
  }

  claim is_ascending(items.filter(keep), number)

  if items.size > 0 { filter_is_ascending(items[..items.size - 1], keep, number) }
}

pub proof fn picks_agree<A: Exact, B: Exact, V: Exact>(
  a: [A],
  b: [B],
  from_a: fn(A) -> V?,
  from_b: fn(B) -> V?,
) {
  require a.size == b.size, every index, item in a { identical(from_a(item), from_b(b[index])) }
  claim identical(a.filter_map(from_a), b.filter_map(from_b))

  if a.size > 0 {
    picks_agree(a[..a.size - 1], b[..b.size - 1], from_a, from_b)
  }
}

pub proof fn filter_keeps_picks<T: Exact, V: Exact>(
  items: [T],
  keep: fn(T) -> Bool,
  pick: fn(T) -> V?,
) {
  require every item in items { keep(item) or pick(item) is none }
  claim identical(items.filter(keep).filter_map(pick), items.filter_map(pick))

  if items.size > 0 { filter_keeps_picks(items[..items.size - 1], keep, pick) }
}

pub proof fn filter_twice<T: Exact>(items: [T], wide: fn(T) -> Bool, narrow: fn(T) -> Bool) {
  require every item in items { wide(item) or not narrow(item) }
  claim identical(items.filter(wide).filter(narrow), items.filter(narrow))

  if items.size > 0 { filter_twice(items[..items.size - 1], wide, narrow) }
}

pub proof fn filters_join<T: Exact>(
  items: [T],
  first: fn(T) -> Bool,
  second: fn(T) -> Bool,
  both: fn(T) -> Bool,
) {
  require every item in items { both(item) == (first(item) and second(item)) }
  claim identical(items.filter(first).filter(second), items.filter(both))

  if items.size > 0 { filters_join(items[..items.size - 1], first, second, both) }
}

pub proof fn filter_agrees<T: Exact>(items: [T], change: fn(T) -> T, keep: fn(T) -> Bool) {
  require every item in items { keep(change(item)) == keep(item) }
  claim identical(items.map(change).filter(keep), items.filter(keep).map(change))

  if items.size > 0 { filter_agrees(items[..items.size - 1], change, keep) }
}
