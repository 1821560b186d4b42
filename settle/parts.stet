// Settles a few of a round's proposals as if there were no others, at a cost that doesn't depend on
// the size of the round.

import ./merging { Merged }
import ./outcomes { Outcome }
import ./round { Proposals }
import ./sites { Sites }

pub type Parts<T: Owned + Copy, Amount: Owned + Copy> {
  cells: List<T?>,
  proposals: Proposals<T, Amount>,
  // Each proposal's place in the list of its kind, by its number.
  places: List<Size>,
  // The cells that the latest part named.
  sites: Sites,
}

internal fn Parts.new(
  cells: [T?],
  proposals: Proposals<T, Amount>,
  count: Size,
) -> Parts<T, Amount> {
  var places = List<Size>.filled(count, 0)
  for place, write in proposals.writes { places[write.number] = place }
  for place, move in proposals.moves { places[move.number] = place }
  for place, addition in proposals.additions { places[addition.number] = place }
  Parts { cells, proposals, places, sites: Sites.new(cells.size) }
}

// Puts the outcome of each of these proposals at its number, and leaves any other outcomes alone.
internal fn Parts.settle(
  edit self,
  numbers: [Size],
  merge: fn(edit [T]) -> Merged<T>,
  edit outcomes: [Outcome],
) {
  var part = Proposals {
    writes: picked(@proposals.writes, write => write.number, @places, numbers),
    moves: picked(@proposals.moves, move => move.number, @places, numbers),
    additions: picked(@proposals.additions, addition => addition.number, @places, numbers),
    adder: @proposals.adder,
  }

  @sites.clear()
  renumber(edit part, edit @sites)
  var named = @sites.gather(@cells)
  round.settle(edit named, part, merge, edit outcomes)
}

// Returns the proposals of one kind that have these numbers.
fn picked<P: Owned + Copy>(
  all: [P],
  number_of: fn(P) -> Size,
  places: [Size],
  numbers: [Size],
) -> List<P> {
  var found = List<P>()
  for number in numbers {
    if all.get(places[number]) is some(one) and number_of(one) == number { found.push(one) }
  }

  found
}

// Has the proposals name their cells by site.
fn renumber<T: Owned + Copy, Amount: Owned + Copy>(
  edit part: Proposals<T, Amount>,
  edit sites: Sites,
) {
  for edit write in part.writes { write.at = sites.at(write.at) }
  for edit move in part.moves {
    move.from = sites.at(move.from)
    move.to = sites.at(move.to)
  }

  for edit addition in part.additions { addition.at = sites.at(addition.at) }
}
