// What follows from the rules in rules/writing.stet, about the writes with a cell's highest
// priority.

import ../proposals { Write }
import ../rules/writing { has_clear, top_of, top_priority, value_at }
import ./filters

pub proof fn top_has_an_item<T: Owned>(writes: [Write<T>], at: Int) {
  claim if top_of(writes, at) is some(top) {
    (top.values.size > 0) == any write in writes {
      write.at == at and write.priority == top.priority and write.value is not none
    }
  }
}

// Leaving out other writes doesn't change a cell's highest.
pub proof fn filter_keeps_top<T: Owned>(writes: [Write<T>], keep: fn(Write<T>) -> Bool, at: Int) {
  require every write in writes {
    if write.at == at and top_priority(writes, at) == write.priority { keep(write) }
  }

  claim identical(top_of(writes.filter(keep), at), top_of(writes, at))

  if top_priority(writes, at) is some(top) {
    filters.filter_keeps_picks(writes, keep, write => value_at(write, at, top))
    prove has_clear(writes.filter(keep), at, top) == has_clear(writes, at, top)
  }
}
