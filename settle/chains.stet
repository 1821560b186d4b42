// Follows chains of moves. In this module, `targets` says where each cell's item is going, and is
// none for a cell that's empty or whose item stays.

// Says for each cell whether following the targets from it leads back to it.
pub fn find_loops(targets: [Size?]) -> List<Bool> {
  var waiting = List.filled(targets.size, 0)
  for target in targets {
    if target is some(to) { waiting[to] += 1 }
  }

  // A cell that nothing leads to isn't in a loop. Once all of those have been peeled away, along
  // with the ones that this uncovers, only the loops are left.
  var in_loop = List.filled(targets.size, true)
  for start in 0..targets.size {
    var at: Size = start
    while in_loop[at] and waiting[at] == 0 {
      in_loop[at] = false
      at = targets[at] else break
      waiting[at] -= 1
    }
  }

  in_loop
}

// Cancels each move into a cell whose item stays, and then the whole chain behind it. No two moves
// may have the same target.
pub fn cancel_blocked<T: Owned>(cells: [T?], edit targets: [Size?]) {
  var followers = List<Size?>.filled(cells.size, none)
  for from, target in targets {
    if target is some(to) { followers[to] = from }
  }

  for head, cell in cells {
    if cell is none or targets[head] is not none { continue }

    var at: Size = head
    while followers[at].take() is some(follower) {
      targets[follower] = none
      at = follower
    }
  }
}

// Takes each item to its target. This only ever swaps two cells, so it can't copy or lose an item.
pub fn carry<T: Owned>(edit cells: [T?], take targets: List<Size?>) {
  claim is_permutation(cells, old cells)

  for at in 0..cells.size {
    // Each swap delivers one item, and brings here the one that it displaced, if there was one.
    while targets[at] is some(to) {
      cells.swap(at, to)
      targets[at] = targets[to]
      targets[to] = none
    }
  }
}
