// Follows chains of moves. In this module, `targets` says where each cell's item is going, and is
// none for a cell that's empty or whose item stays.

import ./rules/lists { is_marked }

// Says for each cell whether following the targets from it leads back to it.
internal fn find_loops(targets: [Size?]) -> List<Bool> {
  proved require every target in targets {
    if target is some(to) { to < targets.size }
  }

  claim never panics
  claim terminates
  claim are_all_loops(targets, result)

  var waiting = List.filled(targets.size, 0)
  for done, target in targets {
    invariant every to, count in waiting {
      count == range_list(0, done).count(from => targets.get(from) == some(to))
    }

    if target is some(to) { waiting[to] += 1 }
  }

  // A cell that nothing leads to isn't in a loop. Once all of those have been peeled away, along
  // with the ones that this uncovers, only the loops are left.
  var in_loop = List.filled(targets.size, true)
  for start in 0..targets.size {
    invariant every to, count in waiting { count == count_entering(targets, in_loop, to) }
    invariant every done in 0..start { not in_loop[done] or waiting[done] > 0 }
    invariant every marks: List<Bool> {
      if are_loops(targets, marks) { covers(in_loop, marks) }
    }

    var at: Size = start
    while in_loop[at] and waiting[at] == 0 {
      decreases in_loop.count(may_be => may_be)
      invariant every to, count in waiting { count == count_entering(targets, in_loop, to) }
      invariant every done in 0..=start { done == at or not in_loop[done] or waiting[done] > 0 }
      invariant every marks: List<Bool> {
        if are_loops(targets, marks) { covers(in_loop, marks) }
      }

      proof peel(targets, in_loop, at)
      in_loop[at] = false
      at = targets[at] else break
      waiting[at] -= 1
    }
  }

  in_loop
}

// Cancels each move into a cell whose item stays, and then the whole chain behind it.
internal fn cancel_blocked<T: Owned>(cells: [T?], edit targets: [Size?]) {
  proved require is_one_to_one(cells, targets)
  claim never panics
  claim terminates
  claim is_subset(targets, old targets)
  claim has_room(cells, targets)
  claim keeps_all_that_could_go(cells, old targets, targets)

  followers = followers_of(targets)
  for head, cell in cells {
    if cell is none or targets[head] is not none { continue }

    var at: Size = head
    while followers[at] is some(follower) and targets[follower] is not none {
      decreases targets.count(target => target is not none)
      invariant at < cells.size and cells[at] is not none and targets[at] is none

      invariant every stuck in 0..cells.size {
        if stuck != at and is_known_to_stay(cells, old targets, targets, head + 1, stuck) {
          followers[stuck] is not some(from) or targets[from] is none
        }
      }

      targets[follower] = none
      at = follower
    }
  }
}

// Returns where the item that's heading for each cell comes from.
fn followers_of(targets: [Size?]) -> List<Size?> {
  claim result.size == targets.size
  claim every to, follower in result {
    if follower is some(from) { from < targets.size and targets[from] == to }
  }

  claim every target in targets {
    if target is some(to) { to < result.size and result[to] is not none }
  }

  var followers = List<Size?>.filled(targets.size, none)
  for from, target in targets {
    if target is some(to) { followers[to] = from }
  }

  followers
}

// Takes each item to its target. This only ever swaps two cells, so it can't copy or lose an item.
internal fn carry<T: Owned>(edit cells: [T?], take targets: List<Size?>) {
  proved require is_one_to_one(cells, targets) and has_room(cells, targets)
  claim never panics
  claim terminates
  claim is_permutation(cells, old cells)
  claim every from, cell in old cells {
    if cell is not none { identical(cells[(old targets)[from] else from], cell) }
  }

  claim every at, cell in cells {
    cell is none
      or any from, item in old cells { item is not none and ((old targets)[from] else from) == at }
  }

  // Where the item that started in each cell is now.
  spec var places = range_list(0, cells.size)
  for at in 0..cells.size {
    // Each swap delivers one item, and brings here the one that it displaced, if there was one.
    while targets[at] is some(to) {
      decreases targets.count(target => target is not none)
      invariant is_one_to_one(cells, targets) and has_room(cells, targets)
      invariant is_on_its_way(old cells, old targets, cells, targets, places)

      invariant every done in 0..at { targets[done] is none }

      cells.swap(at, to)
      targets[at] = targets[to]
      targets[to] = none
      spec places =
        places.map(place => if place == at { to } else if place == to { at } else { place })
    }
  }
}

// Each move has an item, and no two of them go to the same cell.
pub spec fn is_one_to_one<T: Exact>(cells: [T?], targets: [Size?]) -> Bool {
  targets.size == cells.size and every from, target in targets {
    if target is some(to) {
      to < cells.size
        and cells[from] is not none
        and every other in 0..targets.size { other == from or targets[other] != target }
    }
  }
}

// Each move is into a cell that's empty, or whose item leaves too.
pub spec fn has_room<T: Exact>(cells: [T?], targets: [Size?]) -> Bool {
  targets.size == cells.size and every target in targets {
    if target is some(to) {
      to < cells.size and (cells[to] is none or targets[to] is not none)
    }
  }
}

pub spec fn is_subset(part: [Size?], whole: [Size?]) -> Bool {
  part.size == whole.size and every from, target in part { target is none or target == whole[from] }
}

// Any choice of the wanted moves that would have had room is still there. A closed loop is one such
// choice, and so is a chain that ends at an empty cell.
pub spec fn keeps_all_that_could_go<T: Exact>(cells: [T?], wanted: [Size?], kept: [Size?]) -> Bool {
  every choice: List<Size?> {
    if is_subset(choice, wanted) and has_room(cells, choice) { is_subset(choice, kept) }
  }
}

// The cell's item stays, and the search has either passed it or cancelled its move.
spec fn is_known_to_stay<T: Exact>(
  cells: [T?],
  wanted: [Size?],
  kept: [Size?],
  searched: Int,
  at: Int,
) -> Bool {
  cells.get(at) is some(some(_))
    and kept.get(at) is some(none)
    and (at < searched or wanted.get(at) is some(some(_)))
}

// Each item is at its place, and is either at its goal or still has that as its target.
spec fn is_on_its_way<T: Exact>(
  start: [T?],
  goals: [Size?],
  cells: [T?],
  targets: [Size?],
  places: [Int],
) -> Bool {
  places.size == start.size
    and goals.size == start.size
    and targets.size == cells.size
    and (every at, cell in cells {
      cell is none or any from, place in places { place == at and start[from] is not none }
    })
    and every from, place in places {
      0 <= place < cells.size
        and if start[from] is not none {
          identical(cells[place], start[from])
            and (targets[place] else place) == (goals[from] else from)
        }
    }
}

spec fn covers(whole: [Bool], part: [Bool]) -> Bool {
  every at in 0..part.size {
    if part[at] { is_marked(whole, at) }
  }
}

spec fn enters(targets: [Size?], marks: [Bool], from: Int, to: Int) -> Bool {
  is_marked(marks, from) and targets.get(from) is some(some(target)) and target == to
}

// Each marked cell is entered from a marked cell. An item only goes one way, so those form loops.
pub spec fn are_loops(targets: [Size?], marks: [Bool]) -> Bool {
  every to in 0..marks.size {
    if marks[to] {
      any from in 0..targets.size { enters(targets, marks, from, to) }
    }
  }
}

pub spec fn are_all_loops(targets: [Size?], in_loop: [Bool]) -> Bool {
  in_loop.size == targets.size and are_loops(targets, in_loop) and every marks: List<Bool> {
    if are_loops(targets, marks) { covers(in_loop, marks) }
  }
}

spec fn count_entering(targets: [Size?], marks: [Bool], to: Int) -> Int {
  range_list(0, targets.size).count(from => enters(targets, marks, from, to))
}

// What peeling a cell away does to the counts.
proof fn peel(targets: [Size?], marks: [Bool], at: Int) {
  require marks.size == targets.size, is_marked(marks, at)
  claim every to in 0..targets.size {
    count_entering(targets, marks.with_item_at(at, false), to)
      == count_entering(targets, marks, to) - Int(targets[at] == to)
  } by {
    count_differs_at(
      range_list(0, targets.size),
      at,
      from => enters(targets, marks, from, to),
      from => enters(targets, marks.with_item_at(at, false), from, to),
    )
  }
}

// No move leaves a loop, and no cell of a loop is entered twice from inside it.
pub proof fn loops_are_closed(targets: [Size?], marks: [Bool]) {
  require marks.size == targets.size, are_loops(targets, marks)
  claim every from, target in targets {
    if marks[from] {
      target is some(to) and is_marked(marks, to) and every other in 0..targets.size {
        if marks[other] and targets[other] == target { other == from }
      }
    }
  }

  // No two cells have the same one behind them, so each cell is behind some cell.
  cells = range_list(0, targets.size)
  pigeonhole_in_range(cells, to => behind(targets, marks, to), 0, targets.size)
}

// The cell before this one in its loop, or the same cell if it isn't in one.
spec fn behind(targets: [Size?], marks: [Bool], to: Int) -> Int {
  opaque

  claim if not is_marked(marks, to) { result == to }
  claim if is_marked(marks, to) and are_loops(targets, marks) { enters(targets, marks, result, to) }

  if not is_marked(marks, to) { return to }
  range_list(0, targets.size).find_where(from => enters(targets, marks, from, to)) else to
}
