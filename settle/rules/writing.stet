// The rules for writes, as claims use them. Nothing here runs.

import ../merging { Merged }
import ../outcomes { Outcome }
import ../proposals { Write }
import ./round { Verdict }

pub spec fn has_number<T: Owned>(writes: [Write<T>], number: Int) -> Bool {
  any write in writes { write.number == number }
}

pub spec fn top_priority<T: Owned>(writes: [Write<T>], at: Int) -> Int? {
  opaque

  claim every write in writes {
    write.at != at or (result is some(top) and write.priority <= top)
  }

  claim if result is some(top) {
    any write in writes { write.at == at and write.priority == top }
  }

  last = try writes.last()
  earlier = top_priority(writes[..writes.size - 1], at)
  if last.at == at { max(last.priority, earlier else last.priority) } else { earlier }
}

pub spec fn value_at<T: Owned>(write: Write<T>, at: Int, priority: Int) -> T? {
  if write.at == at and write.priority == priority { write.value } else { none }
}

pub spec fn values_at<T: Owned>(writes: [Write<T>], at: Int, priority: Int) -> List<T> {
  writes.filter_map(write => value_at(write, at, priority))
}

pub spec fn has_clear<T: Owned>(writes: [Write<T>], at: Int, priority: Int) -> Bool {
  any write in writes {
    write.at == at and write.priority == priority and write.value is none
  }
}

// The writes that share a cell's highest priority.
pub spec data Top<T: Exact> { priority: Int, values: List<T>, is_cleared: Bool }

pub spec fn top_of<T: Owned>(writes: [Write<T>], at: Int) -> Top<T>? {
  opaque

  claim result?.priority == top_priority(writes, at)

  priority = try top_priority(writes, at)
  Top {
    priority,
    values: values_at(writes, at, priority),
    is_cleared: has_clear(writes, at, priority),
  }
}

pub spec fn verdict_on<T: Owned + Copy>(
  cell: T?,
  values: [T],
  is_cleared: Bool,
  merge: fn(edit [T]) -> Merged<T>,
) -> Verdict<T> {
  opaque

  claim if cell is not none { (result.item is none) == (values.size == 0) }
  claim if values.size == 0 { result.item is none and result.outcome is :applied }
  claim result.outcome is :applied | :combined or identical(result.item, cell)
  claim result.outcome is not :withdrawn

  if is_cleared and values.size > 0 { return Verdict { item: cell, outcome: :tied } }
  if values.size <= 1 { return Verdict { item: values.first(), outcome: :applied } }
  match result_of(values, merge) {
    :agreed(value) => Verdict { item: some(value), outcome: :applied }
    :combined(value) => Verdict { item: some(value), outcome: :combined }
    :conflict => Verdict { item: cell, outcome: :tied }
  }
}

// What the writes with the highest priority make of a cell.
pub spec fn verdict<T: Owned + Copy>(
  writes: [Write<T>],
  at: Int,
  cell: T?,
  merge: fn(edit [T]) -> Merged<T>,
) -> Verdict<T> {
  top = top_of(writes, at) else return Verdict { item: cell, outcome: :applied }
  verdict_on(cell, top.values, top.is_cleared, merge)
}

pub spec fn outcome_of<T: Owned + Copy>(
  writes: [Write<T>],
  write: Write<T>,
  cell: T?,
  merge: fn(edit [T]) -> Merged<T>,
) -> Outcome {
  if top_priority(writes, write.at) != write.priority { return :outranked }
  verdict(writes, write.at, cell, merge).outcome
}

// What `merge` makes of these values. A list in code never has more than 2^48.
spec fn result_of<T: Owned + Copy>(values: [T], merge: fn(edit [T]) -> Merged<T>) -> Merged<T> {
  if 2 <= values.size <= 1 << 48 { merge_a_copy(values, merge) else :conflict } else { :conflict }
}

// A claim can't call a function that edits. To a proof, this is none if `merge` doesn't return.
fn merge_a_copy<T: Owned + Copy>(values: [T], merge: fn(edit [T]) -> Merged<T>) -> Merged<T>? {
  var copied = copy values
  merge(edit copied)
}
