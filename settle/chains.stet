// Follows chains of moves. In this module, `targets` says where each cell's item is going, and is
// none for a cell that's empty or whose item stays.

part proofs/chains

import ./rules/lists { is_marked }

// Says for each cell whether following the targets from it leads back to it.
internal fn find_loops(targets: [Size?]) -> List<Bool> {
  proved require every target in targets {
    if target is some(to) { to < targets.size }
  }

  claim never panics
  claim terminates
  claim are_all_loops(targets, result)

  var waiting = List.filled(targets.size, 0)
  for done, target in targets {
    invariant every to, count in waiting {
      count == range_list(0, done).count(from => targets.get(from) == some(to))
    }

    if target is some(to) { waiting[to] += 1 }
  }

  // A cell that nothing leads to isn't in a loop. Once all of those have been peeled away, along
  // with the ones that this uncovers, only the loops are left.
  var in_loop = List.filled(targets.size, true)
  for start in 0..targets.size {
    invariant every to, count in waiting { count == count_entering(targets, in_loop, to) }
    invariant every done in 0..start { not in_loop[done] or waiting[done] > 0 }
    invariant every marks: List<Bool> {
      if are_loops(targets, marks) { covers(in_loop, marks) }
    }

    var at: Size = start
    while in_loop[at] and waiting[at] == 0 {
      decreases in_loop.count(may_be => may_be)
      invariant every to, count in waiting { count == count_entering(targets, in_loop, to) }
      invariant every done in 0..=start { done == at or not in_loop[done] or waiting[done] > 0 }
      invariant every marks: List<Bool> {
        if are_loops(targets, marks) { covers(in_loop, marks) }
      }

      proof peel(targets, in_loop, at)
      in_loop[at] = false
      at = targets[at] else break
      waiting[at] -= 1
    }
  }

  in_loop
}

// Cancels each move into a cell whose item stays, and then the whole chain behind it.
internal fn cancel_blocked<T: Owned>(cells: [T?], edit targets: [Size?]) {
  proved require is_one_to_one(cells, targets)
  claim never panics
  claim terminates
  claim is_subset(targets, old targets)
  claim has_room(cells, targets)
  claim keeps_all_that_could_go(cells, old targets, targets)

  followers = followers_of(targets)
  for head, cell in cells {
    if cell is none or targets[head] is not none { continue }

    var at: Size = head
    while followers[at] is some(follower) and targets[follower] is not none {
      decreases targets.count(target => target is not none)
      invariant at < cells.size and cells[at] is not none and targets[at] is none

      invariant every stuck in 0..cells.size {
        if stuck != at and is_known_to_stay(cells, old targets, targets, head + 1, stuck) {
          followers[stuck] is not some(from) or targets[from] is none
        }
      }

      targets[follower] = none
      at = follower
    }
  }
}

// Returns where the item that's heading for each cell comes from.
fn followers_of(targets: [Size?]) -> List<Size?> {
  claim result.size == targets.size
  claim every to, follower in result {
    if follower is some(from) { from < targets.size and targets[from] == to }
  }

  claim every target in targets {
    if target is some(to) { to < result.size and result[to] is not none }
  }

  var followers = List<Size?>.filled(targets.size, none)
  for from, target in targets {
    if target is some(to) { followers[to] = from }
  }

  followers
}

// Takes each item to its target. This only ever swaps two cells, so it can't copy or lose an item.
internal fn carry<T: Owned>(edit cells: [T?], take targets: List<Size?>) {
  proved require is_one_to_one(cells, targets) and has_room(cells, targets)
  claim never panics
  claim terminates
  claim is_permutation(cells, old cells)
  claim every from, cell in old cells {
    if cell is not none { identical(cells[(old targets)[from] else from], cell) }
  }

  claim every at, cell in cells {
    cell is none
      or any from, item in old cells { item is not none and ((old targets)[from] else from) == at }
  }

  // Where the item that started in each cell is now.
  spec var places = range_list(0, cells.size)
  for at in 0..cells.size {
    // Each swap delivers one item, and brings here the one that it displaced, if there was one.
    while targets[at] is some(to) {
      decreases targets.count(target => target is not none)
      invariant is_one_to_one(cells, targets) and has_room(cells, targets)
      invariant is_on_its_way(old cells, old targets, cells, targets, places)

      invariant every done in 0..at { targets[done] is none }

      cells.swap(at, to)
      targets[at] = targets[to]
      targets[to] = none
      spec places =
        places.map(place => if place == at { to } else if place == to { at } else { place })
    }
  }
}
