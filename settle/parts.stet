// Settles a few of a round's proposals as if there were no others, at a cost that doesn't depend on
// the size of the round.

part proofs/parts

import ./merging { Merged }
import ./outcomes { Outcome }
import ./proofs/renumbering
import ./proposals { Proposals }
import ./rules/lists { is_ascending }
import ./rules/round { Round }
import ./sites { Sites }
import ./stages

pub type Parts<T: Owned + Copy, Amount: Owned + Copy> {
  cells: List<T?>,
  proposals: Proposals<T, Amount>,
  // Each proposal's place in the list of its kind, by its number.
  places: List<Size>,
  // The cells that the latest part named.
  sites: Sites,
}
  claim @proposals.on(@cells, @places.size).is_valid() and @sites.array_size() == @cells.size
  claim are_places(@places, @proposals.writes, write => write.number)
  claim are_places(@places, @proposals.moves, move => move.number)
  claim are_places(@places, @proposals.additions, addition => addition.number)

pub spec fn Parts.whole(self) -> Round<T, Amount> { @proposals.on(@cells, @places.size) }

internal fn Parts.new(
  cells: [T?],
  proposals: Proposals<T, Amount>,
  count: Size,
) -> Parts<T, Amount> {
  proved require proposals.on(cells, count).is_valid()
  claim never panics
  claim identical(result.whole(), proposals.on(cells, count))

  var places = List<Size>.filled(count, 0)
  for place, write in proposals.writes { places[write.number] = place }
  for place, move in proposals.moves { places[move.number] = place }
  for place, addition in proposals.additions { places[addition.number] = place }
  Parts { cells, proposals, places, sites: Sites.new(cells.size) }
}

// Puts the outcome of each of these proposals at its number, and leaves any other outcomes alone.
internal fn Parts.settle(
  edit self,
  numbers: [Size],
  merge: fn(edit [T]) -> Merged<T>,
  edit outcomes: [Outcome],
) {
  proved require is_ascending(numbers, number => number) and outcomes.size == @whole().count
  proved require every number in numbers { number < outcomes.size }
  spec chosen = (old self).whole().keeping(number => numbers.has(number))
  claim never panics
  claim terminates
  claim identical(@whole(), (old self).whole())
  claim chosen.reports(outcomes, merge)
  claim every number, outcome in outcomes {
    outcome == (old outcomes)[number] or chosen.has_number(number)
  }

  var part = Proposals {
    writes: picked(@proposals.writes, write => write.number, @places, numbers),
    moves: picked(@proposals.moves, move => move.number, @places, numbers),
    additions: picked(@proposals.additions, addition => addition.number, @places, numbers),
    adder: @proposals.adder,
  }

  prove identical(part.on(@cells, outcomes.size), chosen) and chosen.is_valid()
  @sites.clear()
  renumber(edit part, edit @sites)
  var named = @sites.gather(@cells)
  spec numbering = @sites.numbering()
  spec by_site = part.on(named, outcomes.size)
  prove by_site.is_valid()
  prove numbering.is_same_round(by_site, chosen)
  stages.settle(edit named, part, merge, edit outcomes)
  proof renumbering.reports_agree(numbering, by_site, chosen, outcomes, merge)
}

// Returns the proposals of one kind that have these numbers.
fn picked<P: Owned + Copy>(
  all: [P],
  number_of: fn(P) -> Size,
  places: [Size],
  numbers: [Size],
) -> List<P> {
  proved require is_ascending(all, number_of) and are_places(places, all, number_of)
  proved require is_ascending(numbers, number => number)
  proved require every number in numbers { number < places.size }
  spec wanted = all.filter(one => numbers.has(number_of(one)))
  claim never panics
  claim identical(result, wanted)

  var found = List<P>()
  for done, number in numbers {
    invariant is_ascending(found, number_of)
    invariant every one in found {
      numbers[..done].has(number_of(one)) and any other in all { identical(other, one) }
    }

    // None of those that are wanted has been missed.
    invariant every one in all {
      not numbers[..done].has(number_of(one)) or any other in found { identical(other, one) }
    }

    if all.get(places[number]) is some(one) and number_of(one) == number { found.push(one) }
  }

  proof same_members_sorted(found, wanted, (a, b) => number_of(a) < number_of(b))
  found
}

// Has the proposals name their cells by site.
fn renumber<T: Owned + Copy, Amount: Owned + Copy>(
  edit part: Proposals<T, Amount>,
  edit sites: Sites,
) {
  proved require are_below(part, sites.array_size())
  claim never panics
  claim sites.array_size() == (old sites).array_size() and identical(part.adder, old part.adder)
  claim are_below(part, sites.count())
  claim identical(sites.numbering().placed_writes(part.writes), old part.writes)
  claim sites.numbering().placed_moves(part.moves) == old part.moves
  claim identical(sites.numbering().placed_additions(part.additions), old part.additions)

  for edit write in part.writes { write.at = sites.at(write.at) }
  for done, edit move in part.moves {
    invariant every index in 0..done {
      sites.named.members.get(part.moves[index].from) == (old part).moves[index].from
        and sites.named.members.get(part.moves[index].to) == (old part).moves[index].to
    }

    move.from = sites.at(move.from)
    move.to = sites.at(move.to)
  }

  for edit addition in part.additions { addition.at = sites.at(addition.at) }
}
