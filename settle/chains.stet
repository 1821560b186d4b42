// Follows chains of moves. In this module, `targets` says where each cell's item is going, and is
// none for a cell that's empty or whose item stays.

// Cancels each move into a cell whose item stays, and then the whole chain behind it. No two moves
// may have the same target.
pub fn cancel_blocked<T: Owned>(cells: [T?], edit targets: [Size?]) {
  var followers = List<Size?>.filled(cells.size, none)
  for from, target in targets {
    if target is some(to) { followers[to] = from }
  }

  for head, cell in cells {
    if cell is none or targets[head] is not none { continue }

    var at: Size = head
    while followers[at].take() is some(follower) {
      targets[follower] = none
      at = follower
    }
  }
}

// Takes each item to its target. This only ever swaps two cells, so it can't copy or lose an item.
pub fn carry<T: Owned>(edit cells: [T?], take targets: List<Size?>) {
  for at in 0..cells.size {
    // Each swap delivers one item, and brings here the one that it displaced, if there was one.
    while targets[at] is some(to) {
      cells.swap(at, to)
      targets[at] = targets[to]
      targets[to] = none
    }
  }
}
