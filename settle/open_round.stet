// Collects a round's proposals, and closes it on just the cells that they name.

import ./additions { Addition, Adds }
import ./merging { Merged }
import ./moves { Move }
import ./outcomes { Outcome }
import ./round { Proposals }
import ./rules
import ./sites { Sites, is_exact_change }
import ./writes { Write }

// Proposals refer to cells by their sites, and not by their positions.
pub type OpenRound<T: Owned + Copy + Equal, Amount: Owned + Copy> {
  pub readonly sites: Sites,
  proposals: Proposals<T, Amount>,
}
  claim rules.is_well_formed(
    @sites.positions.size, @proposals.writes, @proposals.moves, @proposals.additions,
  )

pub fn OpenRound.new(array_size: Size) -> OpenRound<T, Amount> {
  OpenRound { sites: Sites.new(array_size), proposals: Proposals.new() }
}

pub fn OpenRound.count(self) -> Size { @proposals.count() }

pub fn OpenRound.write(edit self, at: Size, take value: T?, priority: Int) {
  @proposals.writes.push(Write { number: @count(), at: @sites.at(at), value, priority })
}

pub fn OpenRound.move(edit self, from: Size, to: Size, priority: Int, is_swap: Bool) {
  @proposals.moves.push(Move {
    number: @count(),
    from: @sites.at(from),
    to: @sites.at(to),
    priority,
    is_swap,
  })
}

pub fn OpenRound.add<T: Owned + Copy + Equal + Adds<Amount>, Amount: Owned + Copy + Ordered>(
  edit self,
  at: Size,
  take amount: Amount,
) {
  @proposals.add(Addition { number: @count(), at: @sites.at(at), amount })
}

// Returns the positions that changed and each proposal's outcome, and opens the next round.
pub fn OpenRound.close(
  edit self,
  edit cells: [T?],
  merge: fn(edit [T]) -> Merged<T>,
) -> (List<Size>, List<Outcome>) {
  require cells.size == @sites.numbers.size
  claim never panics
  claim terminates
  claim is_exact_change(old cells, cells, result.0)
  claim if (old self).has_only_moves() { is_permutation(cells, old cells) }

  var named = @sites.gather(cells)
  proof rules.moves_change_no_item(@proposals.on(named), merge)
  outcomes = round.settle(edit named, replace(edit @proposals, Proposals.new()), merge)
  changed = @sites.scatter(named, edit cells)
  @sites.clear()
  (changed, outcomes)
}

pub spec fn OpenRound.has_only_moves(self) -> Bool { @proposals.has_only_moves() }
