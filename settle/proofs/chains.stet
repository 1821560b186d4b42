// Terms for chains and loops of targets, and why peeling finds just the loops.
part of chains

// Each move has an item, and no two of them go to the same cell.
pub spec fn is_one_to_one<T: Exact>(cells: [T?], targets: [Size?]) -> Bool {
  targets.size == cells.size and every from, target in targets {
    if target is some(to) {
      to < cells.size
        and cells[from] is not none
        and every other in 0..targets.size { other == from or targets[other] != target }
    }
  }
}

// Each move is into a cell that's empty, or whose item leaves too.
pub spec fn has_room<T: Exact>(cells: [T?], targets: [Size?]) -> Bool {
  targets.size == cells.size and every target in targets {
    if target is some(to) {
      to < cells.size and (cells[to] is none or targets[to] is not none)
    }
  }
}

pub spec fn is_subset(part: [Size?], whole: [Size?]) -> Bool {
  part.size == whole.size and every from, target in part { target is none or target == whole[from] }
}

// Any choice of the wanted moves that would have had room is still there. A closed loop is one such
// choice, and so is a chain that ends at an empty cell.
pub spec fn keeps_all_that_could_go<T: Exact>(cells: [T?], wanted: [Size?], kept: [Size?]) -> Bool {
  every choice: List<Size?> {
    if is_subset(choice, wanted) and has_room(cells, choice) { is_subset(choice, kept) }
  }
}

// The cell's item stays, and the search has either passed it or cancelled its move.
spec fn is_known_to_stay<T: Exact>(
  cells: [T?],
  wanted: [Size?],
  kept: [Size?],
  searched: Int,
  at: Int,
) -> Bool {
  cells.get(at) is some(some(_))
    and kept.get(at) is some(none)
    and (at < searched or wanted.get(at) is some(some(_)))
}

// Each item is at its place, and is either at its goal or still has that as its target.
spec fn is_on_its_way<T: Exact>(
  start: [T?],
  goals: [Size?],
  cells: [T?],
  targets: [Size?],
  places: [Int],
) -> Bool {
  places.size == start.size
    and goals.size == start.size
    and targets.size == cells.size
    and (every at, cell in cells {
      cell is none or any from, place in places { place == at and start[from] is not none }
    })
    and every from, place in places {
      0 <= place < cells.size
        and if start[from] is not none {
          identical(cells[place], start[from])
            and (targets[place] else place) == (goals[from] else from)
        }
    }
}

spec fn covers(whole: [Bool], part: [Bool]) -> Bool {
  every at in 0..part.size {
    if part[at] { is_marked(whole, at) }
  }
}

spec fn enters(targets: [Size?], marks: [Bool], from: Int, to: Int) -> Bool {
  is_marked(marks, from) and targets.get(from) is some(some(target)) and target == to
}

// Each marked cell is entered from a marked cell. An item only goes one way, so those form loops.
pub spec fn are_loops(targets: [Size?], marks: [Bool]) -> Bool {
  every to in 0..marks.size {
    if marks[to] {
      any from in 0..targets.size { enters(targets, marks, from, to) }
    }
  }
}

pub spec fn are_all_loops(targets: [Size?], in_loop: [Bool]) -> Bool {
  in_loop.size == targets.size and are_loops(targets, in_loop) and every marks: List<Bool> {
    if are_loops(targets, marks) { covers(in_loop, marks) }
  }
}

spec fn count_entering(targets: [Size?], marks: [Bool], to: Int) -> Int {
  range_list(0, targets.size).count(from => enters(targets, marks, from, to))
}

// What peeling a cell away does to the counts.
proof fn peel(targets: [Size?], marks: [Bool], at: Int) {
  require marks.size == targets.size, is_marked(marks, at)
  claim every to in 0..targets.size {
    count_entering(targets, marks.with_item_at(at, false), to)
      == count_entering(targets, marks, to) - Int(targets[at] == to)
  } by {
    count_differs_at(
      range_list(0, targets.size),
      at,
      from => enters(targets, marks, from, to),
      from => enters(targets, marks.with_item_at(at, false), from, to),
    )
  }
}

// No move leaves a loop, and no cell of a loop is entered twice from inside it.
pub proof fn loops_are_closed(targets: [Size?], marks: [Bool]) {
  require marks.size == targets.size, are_loops(targets, marks)
  claim every from, target in targets {
    if marks[from] {
      target is some(to) and is_marked(marks, to) and every other in 0..targets.size {
        if marks[other] and targets[other] == target { other == from }
      }
    }
  }

  // No two cells have the same one behind them, so each cell is behind some cell.
  cells = range_list(0, targets.size)
  pigeonhole_in_range(cells, to => behind(targets, marks, to), 0, targets.size)
}

// The cell before this one in its loop, or the same cell if it isn't in one.
spec fn behind(targets: [Size?], marks: [Bool], to: Int) -> Int {
  opaque

  claim if not is_marked(marks, to) { result == to }
  claim if is_marked(marks, to) and are_loops(targets, marks) { enters(targets, marks, result, to) }

  if not is_marked(marks, to) { return to }
  range_list(0, targets.size).find_where(from => enters(targets, marks, from, to)) else to
}
