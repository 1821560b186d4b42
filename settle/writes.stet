// Settles the writes that compete for each cell.

import ./merging { Merged }
import ./outcomes { Outcome }

// A write of none clears its cell.
pub data Write<T: Owned> { number: Size, at: Size, value: T?, priority: Int }

// Priority comes first, and `merge` gets the values that share the highest.
pub fn settle<T: Owned + Copy>(
  edit cells: [T?],
  take writes: List<Write<T>>,
  merge: fn(edit [T]) -> Merged<T>,
  edit outcomes: [Outcome],
) {
  claim if old writes.size == 0 { identical(cells, old cells) }
  claim every at, cell in cells {
    identical(cell, (old cells)[at]) or any write in old writes { write.at == at }
  }

  writes.sort_by_int(write => write.at)
  var values = List<T>()
  for rivals in writes.chunks_by(write => write.at) {
    var top = rivals[0].priority
    for write in rivals { top = max(top, write.priority) }

    var is_cleared = false
    values.clear()
    for write in rivals {
      if write.priority < top { continue }
      if write.value is some(value) { values.push(value) } else { is_cleared = true }
    }

    outcome = settle_cell(edit cells[rivals[0].at], edit values, is_cleared, merge)
    for write in rivals {
      outcomes[write.number] = if write.priority < top { :outranked } else { outcome }
    }
  }
}

// Applies the writes that have a cell's highest priority, and returns the outcome that they share.
fn settle_cell<T: Owned>(
  edit cell: T?,
  edit values: List<T>,
  is_cleared: Bool,
  merge: fn(edit [T]) -> Merged<T>,
) -> Outcome {
  if is_cleared and not values.is_empty() { return :tied }
  if values.size <= 1 {
    cell = values.pop()
    return :applied
  }

  match merge(edit values) {
    :agreed(value) => {
      cell = value
      :applied
    }
    :combined(value) => {
      cell = value
      :combined
    }
    :conflict => :tied
  }
}
