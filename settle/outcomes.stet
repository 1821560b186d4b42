// What became of a proposal.
pub type Outcome =
  // It took effect.
  | applied
  // It was one of several writes that the combining function made into one.
  | combined
  // A proposal with a higher priority wanted the same item or cell.
  | outranked
  // It had the highest priority, but so did one that asked for something else.
  | tied
  // It was a move into a cell whose occupant didn't make room for it.
  | blocked
  // There was no item for it to act on.
  | no_item
  // It was an addition, and the item couldn't take the amounts of its priority.
  | refused
  // It would have taken effect, but another member of its group failed.
  | withdrawn

// The rules say this for themselves, so that the proofs check it.
internal fn Outcome.took_effect(self) -> Bool { self is :applied | :combined }
