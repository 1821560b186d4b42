// Terms for where each proposal is kept, and for the cells that a part names.
part of parts

spec fn are_places<P: Exact>(places: [Size], all: [P], number_of: fn(P) -> Size) -> Bool {
  every place, one in all {
    number_of(one) < places.size and places[number_of(one)] == place
  }
}

spec fn are_below<T: Owned + Copy, Amount: Owned + Copy>(
  part: Proposals<T, Amount>,
  size: Int,
) -> Bool {
  (every write in part.writes { write.at < size })
    and (every move in part.moves { move.from < size and move.to < size })
    and every addition in part.additions { addition.at < size }
}
