// Terms for lists, which the other rules and the claims use. Nothing here runs.

// `marks` is a set of indexes, and this one is in it.
pub spec fn is_marked(marks: [Bool], at: Int) -> Bool { 0 <= at < marks.size and marks[at] }

pub spec fn is_ascending<T: Exact>(items: [T], number: fn(T) -> Size) -> Bool {
  every j in 0..items.size {
    every i in 0..j { number(items[i]) < number(items[j]) }
  }
}
