// Settles the writes that compete for each cell.

import ./merging { Merged }
import ./outcomes { Outcome }
import ./proofs/filters
import ./proofs/sorting
import ./proposals { Write }
import ./rules/lists
import ./rules/writing {
  has_clear, has_number, outcome_of, top_priority, value_at, values_at, verdict, verdict_on,
}

// Priority comes first, and `merge` gets the values that share the highest.
internal fn settle<T: Owned + Copy>(
  edit cells: [T?],
  take writes: List<Write<T>>,
  merge: fn(edit [T]) -> Merged<T>,
  edit outcomes: [Outcome],
) {
  proved require lists.is_ascending(writes, write => write.number)
  proved require every write in writes { write.at < cells.size and write.number < outcomes.size }
  spec asked = old writes
  claim never panics
  claim every at, cell in cells {
    identical(cell, verdict(asked, at, (old cells)[at], merge).item)
  }

  claim every write in asked {
    outcomes[write.number] == outcome_of(asked, write, (old cells)[write.at], merge)
  }

  claim every number, outcome in outcomes {
    outcome == (old outcomes)[number] or has_number(asked, number)
  }

  writes.sort_by_int(write => write.at)
  proof sorting.sorting_makes_runs(writes, asked, write => write.at, write => write.number)
  var values = List<T>()
  runs = writes.chunks_by(write => write.at)

  // The cells before this one are settled.
  spec var next = 0
  for done, rivals in runs {
    invariant every index, run in runs { (index < done) == (run[0].at < next) }
    invariant every at, cell in cells {
      identical(
        cell,
        if at < next { verdict(asked, at, (old cells)[at], merge).item } else { (old cells)[at] },
      )
    }

    invariant every write in asked {
      write.at >= next
        or outcomes[write.number] == outcome_of(asked, write, (old cells)[write.at], merge)
    }

    invariant every number, outcome in outcomes {
      outcome == (old outcomes)[number] or has_number(asked, number)
    }

    at = rivals[0].at
    prove every write in asked { write.at < next or write.at >= at }
    settle_rivals(edit cells[at], at, rivals, edit values, merge, edit outcomes, proof_only(asked))
    spec next = at + 1
  }

  prove every write in asked { write.at < next }
}

// Settles all of the writes to one cell. `values` is only passed in to reuse its memory.
fn settle_rivals<T: Owned + Copy>(
  edit cell: T?,
  at: Size,
  rivals: [Write<T>],
  edit values: List<T>,
  merge: fn(edit [T]) -> Merged<T>,
  edit outcomes: [Outcome],
  asked: ProofOnly<List<Write<T>>>,
) {
  proved require rivals.size > 0 and identical(rivals, asked.filter(write => write.at == at))
  proved require lists.is_ascending(asked, write => write.number)
  proved require every write in asked { write.number < outcomes.size }
  claim never panics
  claim identical(cell, verdict(asked, at, old cell, merge).item)
  claim every write in asked {
    outcomes[write.number]
      == if write.at == at {
        outcome_of(asked, write, old cell, merge)
      } else {
        (old outcomes)[write.number]
      }
  }

  claim every number, outcome in outcomes {
    outcome == (old outcomes)[number] or has_number(asked, number)
  }

  proof filters.filter_is_ascending(asked, write => write.at == at, write => write.number)
  prove every write in rivals {
    write.at == at and any other in asked { identical(other, write) }
  }

  prove every write in asked {
    write.at != at or any other in rivals { identical(other, write) }
  }

  var top = rivals[0].priority
  for done, write in rivals {
    invariant (any other in rivals { other.priority == top })
      and every index in 0..done { rivals[index].priority <= top }

    top = max(top, write.priority)
  }

  prove top_priority(asked, at) == top

  var is_cleared = false
  values.clear()
  for done, write in rivals {
    invariant identical(values, values_at(rivals[..done], at, top))
    invariant is_cleared == has_clear(rivals[..done], at, top)

    if write.priority < top { continue }
    if write.value is some(value) { values.push(value) } else { is_cleared = true }
  }

  proof filters.filter_keeps_picks(
    asked,
    write => write.at == at,
    write => value_at(write, at, top),
  )
  prove identical(values, values_at(asked, at, top)) and is_cleared == has_clear(asked, at, top)
  outcome = settle_cell(edit cell, edit values, is_cleared, merge)
  prove outcome == verdict(asked, at, old cell, merge).outcome
  for done, write in rivals {
    invariant every index in 0..done {
      outcomes[rivals[index].number]
        == if rivals[index].priority < top { :outranked } else { outcome }
    }

    invariant every number, now in outcomes {
      now == (old outcomes)[number] or has_number(rivals, number)
    }

    outcomes[write.number] = if write.priority < top { :outranked } else { outcome }
  }
}

// Applies the writes that have a cell's highest priority, and returns the outcome that they share.
fn settle_cell<T: Owned + Copy>(
  edit cell: T?,
  edit values: List<T>,
  is_cleared: Bool,
  merge: fn(edit [T]) -> Merged<T>,
) -> Outcome {
  spec due = verdict_on(old cell, old values, is_cleared, merge)
  claim never panics
  claim identical(cell, due.item) and result == due.outcome

  if is_cleared and not values.is_empty() { return :tied }
  if values.size <= 1 {
    cell = values.pop()
    return :applied
  }

  match merge(edit values) {
    :agreed(value) => {
      cell = value
      :applied
    }
    :combined(value) => {
      cell = value
      :combined
    }
    :conflict => :tied
  }
}
