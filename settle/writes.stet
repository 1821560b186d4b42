// Settles the writes that compete for each cell.

import ./outcomes { Outcome }

// A write of none clears its cell.
pub data Write<T: Owned> { number: Size, at: Size, value: T?, priority: Int }

pub fn settle<T: Owned + Copy + Equal>(
  edit cells: [T?],
  take writes: List<Write<T>>,
  edit outcomes: [Outcome],
) {
  writes.sort_by_int(write => write.at)
  for rivals in writes.chunks_by(write => write.at) {
    settle_cell(edit cells[rivals[0].at], rivals, edit outcomes)
  }
}

fn settle_cell<T: Owned + Copy + Equal>(
  edit cell: T?,
  rivals: [Write<T>],
  edit outcomes: [Outcome],
) {
  leader = rivals.max_by(write => write.priority) else return
  top = leader.priority

  // A lone write is accepted without being compared, since a NaN isn't equal to itself.
  is_agreed = rivals.all(write => {
    write.priority < top or write.number == leader.number or write.value == leader.value
  })

  if is_agreed { cell = leader.value }
  outcome: Outcome = if is_agreed { :applied } else { :tied }
  for write in rivals {
    outcomes[write.number] = if write.priority < top { :outranked } else { outcome }
  }
}
