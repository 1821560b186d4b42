// Facts about filtering a list, for proofs that leave some proposals out.

import ../rules/lists { is_ascending }
import ../rules/round { Round }

pub proof fn filter_is_ascending<T: Exact>(items: [T], keep: fn(T) -> Bool, number: fn(T) -> Size) {
  require every j in 0..items.size {
    every i in 0..j {
      if keep(items[i]) and keep(items[j]) { number(items[i]) < number(items[j]) }
    }
  }

  claim is_ascending(items.filter(keep), number)

  if items.size > 0 { filter_is_ascending(items[..items.size - 1], keep, number) }
}

pub proof fn picks_agree<A: Exact, B: Exact, V: Exact>(
  a: [A],
  b: [B],
  from_a: fn(A) -> V?,
  from_b: fn(B) -> V?,
) {
  require a.size == b.size, every index, item in a { identical(from_a(item), from_b(b[index])) }
  claim identical(a.filter_map(from_a), b.filter_map(from_b))

  if a.size > 0 {
    picks_agree(a[..a.size - 1], b[..b.size - 1], from_a, from_b)
  }
}

pub proof fn filter_keeps_picks<T: Exact, V: Exact>(
  items: [T],
  keep: fn(T) -> Bool,
  pick: fn(T) -> V?,
) {
  require every item in items { keep(item) or pick(item) is none }
  claim identical(items.filter(keep).filter_map(pick), items.filter_map(pick))

  if items.size > 0 { filter_keeps_picks(items[..items.size - 1], keep, pick) }
}

pub proof fn filters_join<T: Exact>(
  items: [T],
  first: fn(T) -> Bool,
  second: fn(T) -> Bool,
  both: fn(T) -> Bool,
) {
  require every item in items { both(item) == (first(item) and second(item)) }
  claim identical(items.filter(first).filter(second), items.filter(both))

  if items.size > 0 { filters_join(items[..items.size - 1], first, second, both) }
}

// Leaving out some proposals and then some more is the same as leaving them all out at once.
pub proof fn keepings_join<T: Owned + Copy, Amount: Owned + Copy>(
  round: Round<T, Amount>,
  first: fn(Size) -> Bool,
  second: fn(Size) -> Bool,
  both: fn(Size) -> Bool,
) {
  require every number: Size { both(number) == (first(number) and second(number)) }
  claim identical(round.keeping(first).keeping(second), round.keeping(both))

  filters_join(
    round.writes,
    write => first(write.number),
    write => second(write.number),
    write => both(write.number),
  )
  filters_join(
    round.moves,
    move => first(move.number),
    move => second(move.number),
    move => both(move.number),
  )
  filters_join(
    round.additions,
    addition => first(addition.number),
    addition => second(addition.number),
    addition => both(addition.number),
  )
}

pub proof fn filter_agrees<T: Exact>(items: [T], change: fn(T) -> T, keep: fn(T) -> Bool) {
  require every item in items { keep(change(item)) == keep(item) }
  claim identical(items.map(change).filter(keep), items.filter(keep).map(change))

  if items.size > 0 { filter_agrees(items[..items.size - 1], change, keep) }
}
