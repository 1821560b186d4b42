// Follows chains of moves. In this module, `targets` says where each cell's item is going, and is
// none for a cell that's empty or whose item stays.

// Says for each cell whether following the targets from it leads back to it.
pub fn find_loops(targets: [Size?]) -> List<Bool> {
  var waiting = List.filled(targets.size, 0)
  for target in targets {
    if target is some(to) { waiting[to] += 1 }
  }

  // A cell that nothing leads to isn't in a loop. Once all of those have been peeled away, along
  // with the ones that this uncovers, only the loops are left.
  var in_loop = List.filled(targets.size, true)
  for start in 0..targets.size {
    var at: Size = start
    while in_loop[at] and waiting[at] == 0 {
      decreases in_loop.count(may_be => may_be)

      in_loop[at] = false
      at = targets[at] else break
      waiting[at] -= 1
    }
  }

  in_loop
}

// Cancels each move into a cell whose item stays, and then the whole chain behind it.
pub fn cancel_blocked<T: Owned>(cells: [T?], edit targets: [Size?]) {
  spec is_sound = is_one_to_one(cells, old targets)
  claim is_subset(targets, old targets)
  claim if is_sound { has_room(cells, targets) }
  claim if is_sound { keeps_all_that_could_go(cells, old targets, targets) }

  followers = followers_of(targets)
  for head, cell in cells {
    if cell is none or targets[head] is not none { continue }

    var at: Size = head
    while followers[at] is some(follower) and targets[follower] is not none {
      decreases targets.count(target => target is not none)
      invariant if is_sound { keeps_all_that_could_go(cells, old targets, targets) }
      invariant if is_sound {
        at < cells.size and cells[at] is not none and targets[at] is none
      }

      invariant every stuck in 0..cells.size {
        if is_sound
            and stuck != at
            and is_known_to_stay(cells, old targets, targets, head + 1, stuck) {
          followers[stuck] is not some(from) or targets[from] is none
        }
      }

      targets[follower] = none
      at = follower
    }
  }
}

// Returns where the item that's heading for each cell comes from.
fn followers_of(targets: [Size?]) -> List<Size?> {
  claim result.size == targets.size
  claim every to, follower in result {
    if follower is some(from) { from < targets.size and targets[from] == to }
  }

  claim every target in targets {
    if target is some(to) { to < result.size and result[to] is not none }
  }

  var followers = List<Size?>.filled(targets.size, none)
  for from, target in targets {
    if target is some(to) { followers[to] = from }
  }

  followers
}

// Takes each item to its target. This only ever swaps two cells, so it can't copy or lose an item.
pub fn carry<T: Owned>(edit cells: [T?], take targets: List<Size?>) {
  spec is_sound = is_one_to_one(old cells, old targets) and has_room(old cells, old targets)
  claim is_permutation(cells, old cells)
  claim every from, cell in old cells {
    if is_sound and cell is not none { identical(cells[(old targets)[from] else from], cell) }
  }

  // Where the item that started in each cell is now.
  spec var places = range_list(0, cells.size)
  for at in 0..cells.size {
    invariant is_permutation(cells, old cells)
    invariant if is_sound {
      is_on_its_way(old cells, old targets, cells, targets, places)
    }

    // Each swap delivers one item, and brings here the one that it displaced, if there was one.
    while targets[at] is some(to) {
      decreases targets.count(target => target is not none)
      invariant is_permutation(cells, old cells)
      invariant if is_sound { is_one_to_one(cells, targets) and has_room(cells, targets) }
      invariant if is_sound {
        is_on_its_way(old cells, old targets, cells, targets, places)
      }

      invariant if is_sound {
        every done in 0..at { targets[done] is none }
      }

      cells.swap(at, to)
      targets[at] = targets[to]
      targets[to] = none
      spec places =
        places.map(place => if place == at { to } else if place == to { at } else { place })
    }
  }
}

// Each move has an item, and no two of them go to the same cell.
pub spec fn is_one_to_one<T: Exact>(cells: [T?], targets: [Size?]) -> Bool {
  targets.size == cells.size and every from, target in targets {
    if target is some(to) {
      to < cells.size
        and cells[from] is not none
        and every other in 0..targets.size { other == from or targets[other] != target }
    }
  }
}

// Each move is into a cell that's empty, or whose item leaves too.
pub spec fn has_room<T: Exact>(cells: [T?], targets: [Size?]) -> Bool {
  targets.size == cells.size and every target in targets {
    if target is some(to) {
      to < cells.size and (cells[to] is none or targets[to] is not none)
    }
  }
}

spec fn is_subset(part: [Size?], whole: [Size?]) -> Bool {
  part.size == whole.size and every from, target in part { target is none or target == whole[from] }
}

// Any choice of the wanted moves that would have had room is still there. A closed loop is one such
// choice, and so is a chain that ends at an empty cell.
spec fn keeps_all_that_could_go<T: Exact>(cells: [T?], wanted: [Size?], kept: [Size?]) -> Bool {
  every choice: List<Size?> {
    if is_subset(choice, wanted) and has_room(cells, choice) { is_subset(choice, kept) }
  }
}

// The cell's item stays, and the search has either passed it or cancelled its move.
spec fn is_known_to_stay<T: Exact>(
  cells: [T?],
  wanted: [Size?],
  kept: [Size?],
  searched: Int,
  at: Int,
) -> Bool {
  cells.get(at) is some(some(_))
    and kept.get(at) is some(none)
    and (at < searched or wanted.get(at) is some(some(_)))
}

// Each item is at its place, and is either at its goal or still has that as its target.
spec fn is_on_its_way<T: Exact>(
  start: [T?],
  goals: [Size?],
  cells: [T?],
  targets: [Size?],
  places: [Int],
) -> Bool {
  places.size == start.size
    and goals.size == start.size
    and targets.size == cells.size
    and every from, place in places {
      0 <= place < cells.size
        and if start[from] is not none {
          identical(cells[place], start[from])
            and (targets[place] else place) == (goals[from] else from)
        }
    }
}
