// Why a stage can sort its proposals by a key, and then take those with one key at a time.

import ../rules/lists { is_ascending }

// Each run has all of the items with one key, in their order, and each key has one run.
spec fn are_runs_by_key<T: Exact, K: Exact + Ordered>(
  runs: [List<T>],
  items: [T],
  key: fn(T) -> K,
) -> Bool {
  (every run in runs {
    run.size > 0 and identical(run, items.filter(item => key(item) == key(run[0])))
  })
    and (every j in 0..runs.size {
      every i in 0..j { key(runs[i][0]) < key(runs[j][0]) }
    })
    and every item in items {
      any run in runs { key(run[0]) == key(item) }
    }
}

proof fn chunks_are_runs<T: Exact, K: Exact + Ordered>(items: [T], key: fn(T) -> K) {
  require items.sorted((a, b) => key(a) < key(b))
  decreases items.size
  claim are_runs_by_key(items.chunks_by(key), items, key)

  if items.size == 0 { return }
  runs = items.chunks_by(key)
  first = items[..runs[0].size]
  rest = items[runs[0].size..]
  prove identical(runs, [first] + rest.chunks_by(key))
  prove every item in first { key(item) == key(items[0]) }
  prove every item in rest { key(item) > key(items[0]) }
  chunks_are_runs(rest, key)
  prove every run in rest.chunks_by(key) { key(run[0]) > key(items[0]) }
  prove every run in runs {
    identical(run, items.filter(item => key(item) == key(run[0])))
  } by {
    filter_join(first, rest, item => key(item) == key(run[0]))
    if key(run[0]) == key(items[0]) {
      filter_all(first, item => key(item) == key(run[0]))
      filter_none(rest, item => key(item) == key(run[0]))
    } else {
      filter_none(first, item => key(item) == key(run[0]))
    }
  }
}

// A stable sort keeps each run in the order of its numbers.
pub proof fn sorting_makes_runs<T: Exact, K: Exact + Ordered>(
  sorted: [T],
  items: [T],
  key: fn(T) -> K,
  number: fn(T) -> Size,
) {
  require sorted.sorted((a, b) => key(a) < key(b)),
    is_permutation(sorted, items),
    is_ascending(items, number)
  require keeps_ties(sorted, items, (a, b) => key(a) < key(b))
  claim are_runs_by_key(sorted.chunks_by(key), items, key)

  prove every j in 0..sorted.size {
    every i in 0..j {
      key(sorted[i]) != key(sorted[j]) or number(sorted[i]) < number(sorted[j])
    }
  }

  chunks_are_runs(sorted, key)
  prove every run in sorted.chunks_by(key) {
    identical(run, items.filter(item => key(item) == key(run[0])))
  } by {
    at = key(run[0])
    with_key = items.filter(item => key(item) == at)
    one_key_is_ascending(sorted, key, at, number)
    one_key_is_ascending(items, key, at, number)
    permutation_sorted(run, with_key, (a, b) => number(a) < number(b))
  }
}

proof fn one_key_is_ascending<T: Exact, K: Exact + Ordered>(
  items: [T],
  key: fn(T) -> K,
  at: K,
  number: fn(T) -> Size,
) {
  require every j in 0..items.size {
    every i in 0..j {
      key(items[i]) != key(items[j]) or number(items[i]) < number(items[j])
    }
  }

  claim is_ascending(items.filter(item => key(item) == at), number)
}
