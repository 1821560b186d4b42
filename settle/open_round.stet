// Collects a round's proposals, and closes it on just the cells that they name.

import ./adds { Adds }
import ./aims
import ./groups { Groups }
import ./merging { Merged }
import ./outcomes { Outcome }
import ./proofs/renumbering
import ./proofs/settlings
import ./proofs/untouched
import ./proposals { Addition, Move, Proposals, Write }
import ./rules/round { Round, is_exact_change, is_well_formed }
import ./sites { Sites }

// Proposals refer to cells by their sites, and not by their positions.
pub type OpenRound<T: Owned + Copy + Equal, Amount: Owned + Copy> {
  pub readonly sites: Sites,
  proposals: Proposals<T, Amount>,
  pub readonly groups: Groups,
}
  claim is_well_formed(
    @sites.count(),
    @proposals.count(),
    @proposals.writes,
    @proposals.moves,
    @proposals.additions,
  )
  claim @groups.members.size <= @proposals.count()

pub fn OpenRound.new(array_size: Size) -> OpenRound<T, Amount> {
  claim result.count() == 0

  OpenRound { sites: Sites.new(array_size), proposals: Proposals.new(), groups: Groups.new() }
}

pub fn OpenRound.count(self) -> Size { @proposals.count() }

pub fn OpenRound.start_group(edit self) -> Size { @groups.start() }

// Puts the latest proposal in a group.
pub fn OpenRound.join(edit self, group: Size) {
  require @groups.members.size < @count(), group < @groups.count

  @groups.join(@count() - 1, group)
}

pub fn OpenRound.write(edit self, at: Size, take value: T?, priority: Int) {
  claim identical(
    @writes(),
    (old self).writes() + [Write { number: (old self).count(), at, value: old value, priority }],
  )
  claim @moves() == (old self).moves() and identical(@additions(), (old self).additions())

  @proposals.writes.push(Write { number: @count(), at: @sites.at(at), value, priority })
}

pub fn OpenRound.move(edit self, from: Size, to: Size, priority: Int, is_swap: Bool) {
  claim @moves()
    == (old self).moves() + [Move { number: (old self).count(), from, to, priority, is_swap }]
  claim identical(@writes(), (old self).writes())
    and identical(@additions(), (old self).additions())

  @proposals.moves.push(Move {
    number: @count(),
    from: @sites.at(from),
    to: @sites.at(to),
    priority,
    is_swap,
  })
}

pub fn OpenRound.add<T: Owned + Copy + Equal + Adds<Amount>, Amount: Owned + Copy + Ordered>(
  edit self,
  at: Size,
  take amount: Amount,
  priority: Int,
) {
  claim identical(
    @additions(),
    (old self).additions()
      + [Addition { number: (old self).count(), at, amount: old amount, priority }],
  )
  claim @moves() == (old self).moves() and identical(@writes(), (old self).writes())

  @proposals.add(Addition { number: @count(), at: @sites.at(at), amount, priority })
}

// Returns the positions that changed, each proposal's outcome and whether each group happened, and
// opens the next round.
pub fn OpenRound.close(
  edit self,
  edit cells: [T?],
  merge: fn(edit [T]) -> Merged<T>,
) -> (List<Size>, List<Outcome>, List<Bool>) {
  require cells.size == @sites.array_size()
  claim never panics
  claim terminates
  claim is_exact_change(old cells, cells, result.0)
  claim every at in result.0 { (old self).on(old cells).acts_on(at, result.1) }
  claim (old @groups).grouping().ends_as((old self).on(old cells), cells, result.1, result.2, merge)
  claim @count() == 0 and @groups.count == 0
  claim if (old self).has_only_moves() { is_permutation(cells, old cells) }

  var named = @sites.gather(cells)
  spec by_site = @proposals.on(named, @count())
  spec by_position = @on(cells)
  spec numbering = @sites.numbering()
  spec grouping = @groups.grouping()
  spec proposed = @proposals

  // Unless some item has a NaN in it, comparing them is enough to find the changes.
  aimed = if named.any(cell => cell != cell) { some(aims.of(@proposals)) } else { none }
  var outcomes = List.filled(@count(), Outcome.applied)
  groups = replace(edit @groups, Groups.new())
  happened =
    groups.settle(edit named, replace(edit @proposals, Proposals.new()), merge, edit outcomes)
  spec settled = named
  spec in_play = grouping.in_play(by_site, happened)
  proof untouched.moves_change_no_item(in_play, merge)
  proof aims.reaching_is_acting(proposed, by_site.cells, outcomes)
  prove every site, cell in named {
    by_site.acts_on(site, outcomes) or identical(cell, by_site.cells[site])
  } by {
    untouched.other_cells_are_untouched(in_play, named, outcomes, merge, site)
  }

  may_differ = match aimed {
    some(all) => aims.reached(all, outcomes, named.size)
    none => List.filled(named.size, true)
  }

  changed = @sites.scatter(named, may_differ, edit cells)
  proof renumbering.acting_agrees(numbering, by_site, by_position, outcomes)
  proof settlings.ending_agrees(
    grouping, numbering, by_site, by_position, settled, cells, outcomes, happened, merge,
  )
  @sites.clear()
  (changed, outcomes, happened)
}

pub spec fn OpenRound.has_only_moves(self) -> Bool { @proposals.has_only_moves() }

// These have the positions that the caller gave.
pub spec fn OpenRound.writes(self) -> List<Write<T>> {
  @sites.numbering().placed_writes(@proposals.writes)
}

pub spec fn OpenRound.moves(self) -> List<Move> {
  @sites.numbering().placed_moves(@proposals.moves)
}

pub spec fn OpenRound.additions(self) -> List<Addition<Amount>> {
  @sites.numbering().placed_additions(@proposals.additions)
}

pub spec fn OpenRound.on(self, cells: [T?]) -> Round<T, Amount> {
  Round {
    cells,
    writes: @writes(),
    moves: @moves(),
    additions: @additions(),
    adder: @proposals.adder,
    count: @count(),
  }
}
