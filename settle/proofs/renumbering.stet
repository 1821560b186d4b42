// The rules don't care how the cells are numbered, or about those that no proposal names. That's
// why a round can be settled on its sites, though those are numbered in the order of submission.

import ../merging { Merged }
import ../outcomes { Outcome }
import ../proposals { Addition, Move, Write }
import ../rules/lists { is_marked }
import ../rules/round { Round }
import ../rules/serving
import ../rules/traffic { Step, Traffic, forth }
import ../rules/writing
import ./filters

// Each site's position, and the site at each of those positions.
pub spec data Numbering { positions: List<Size>, sites: List<Size> }

pub spec fn Numbering.is_valid(self) -> Bool {
  @positions.size <= 1 << 48
    and @sites.size <= 1 << 48
    and every site, position in @positions { position < @sites.size and @sites[position] == site }
}

pub spec fn Numbering.position(self, site: Int) -> Size { @positions.get(site) else 0 }
spec fn Numbering.site(self, position: Int) -> Size { @sites.get(position) else 0 }

pub spec fn Numbering.is_named(self, position: Int) -> Bool {
  @site(position) < @positions.size and @position(@site(position)) == position
}

pub spec fn Numbering.placed(self, step: Step) -> Step {
  Step { ..step, from: @position(step.from), to: @position(step.to) }
}

spec fn Numbering.on_sites(self, step: Step) -> Step {
  Step { ..step, from: @site(step.from), to: @site(step.to) }
}

spec fn Numbering.covers(self, step: Step) -> Bool {
  step.from < @positions.size and step.to < @positions.size
}

pub spec fn Numbering.is_same_move(self, move: Move, placed: Move) -> Bool {
  @covers(forth(move)) and forth(placed) == @placed(forth(move)) and placed.is_swap == move.is_swap
}

// The two have the same moves, in any order. `small` has them by site, and `big` by position.
pub spec fn Numbering.relates(self, small: Traffic, big: Traffic) -> Bool {
  @is_valid()
    and small.is_in_bounds()
    and big.is_in_bounds()
    and small.cells.size == @positions.size
    and big.cells.size == @sites.size
    and (every site, position in @positions { big.ground(position) == small.ground(site) })
    and (every position, ground in big.cells { ground is not :wanted(_) or @is_named(position) })
    and @has_same_moves(small, big)
}

pub spec fn Numbering.has_same_moves(self, small: Traffic, big: Traffic) -> Bool {
  opaque
  (every move in small.moves {
    any placed in big.moves { @is_same_move(move, placed) }
  })
    and every placed in big.moves {
      any move in small.moves { @is_same_move(move, placed) }
    }
}

// The same steps pass the two tests.
spec fn Numbering.agrees(self, by_site: fn(Step) -> Bool, by_position: fn(Step) -> Bool) -> Bool {
  (every step: Step {
    if by_site(step) { @covers(step) and by_position(@placed(step)) }
  })
    and every step: Step {
      if by_position(step) {
        @is_named(step.from) and @is_named(step.to) and by_site(@on_sites(step))
      }
    }
}

proof fn choices_agree(map: Numbering, small: Traffic, big: Traffic) {
  require map.relates(small, big)
  claim map.agrees(step => small.is_chosen(step), step => big.is_chosen(step))
  claim every move: Move {
    every placed: Move {
      if map.is_same_move(move, placed) { small.choice(move) == big.choice(placed) }
    }
  }

  prove map.agrees(step => small.is_asked(step), step => big.is_asked(step))
  prove every step: Step {
    if map.covers(step) { small.departure(step) == big.departure(map.placed(step)) }
  }

  prove every move: Move {
    every placed: Move {
      if map.is_same_move(move, placed) { small.choice(move) == big.choice(placed) }
    }
  }
}

spec fn Numbering.placed_marks(self, marks: [Bool]) -> List<Bool> {
  opaque

  claim result.size == @sites.size
  claim every position, mark in result {
    mark == (@is_named(position) and is_marked(marks, @site(position)))
  }

  range_list(0, @sites.size)
    .map(position => @is_named(position) and is_marked(marks, @site(position)))
}

spec fn Numbering.marks_on_sites(self, marks: [Bool]) -> List<Bool> {
  opaque

  claim result.size == @positions.size
  claim every site, mark in result { mark == is_marked(marks, @position(site)) }

  @positions.map(position => is_marked(marks, position))
}

proof fn loops_agree(map: Numbering, small: Traffic, big: Traffic, site: Int) {
  require map.is_valid(), 0 <= site < map.positions.size
  require map.agrees(step => small.is_chosen(step), step => big.is_chosen(step))
  claim small.is_in_loop(site) == big.is_in_loop(map.position(site))

  prove every marks: List<Bool> {
    if small.are_loops(marks) and is_marked(marks, site) { big.is_in_loop(map.position(site)) }
  } by {
    prove big.are_loops(map.placed_marks(marks))
  }

  prove every marks: List<Bool> {
    if big.are_loops(marks) and is_marked(marks, map.position(site)) { small.is_in_loop(site) }
  } by {
    prove small.are_loops(map.marks_on_sites(marks))
  }
}

proof fn leavers_agree(map: Numbering, small: Traffic, big: Traffic, site: Int) {
  require map.is_valid(), 0 <= site < map.positions.size
  require every other, position in map.positions { big.ground(position) == small.ground(other) }
  require map.agrees(step => small.has_won(step), step => big.has_won(step))
  claim small.leaves(site) == big.leaves(map.position(site))

  prove every marks: List<Bool> {
    if small.can_all_go(marks) and is_marked(marks, site) { big.leaves(map.position(site)) }
  } by {
    prove big.can_all_go(map.placed_marks(marks))
  }

  prove every marks: List<Bool> {
    if big.can_all_go(marks) and is_marked(marks, map.position(site)) { small.leaves(site) }
  } by {
    prove small.can_all_go(map.marks_on_sites(marks))
  }
}

// No move or swap gets an advantage from its position, or from its place among the proposals.
pub proof fn traffic_agrees(map: Numbering, small: Traffic, big: Traffic) {
  require map.relates(small, big)
  claim every move: Move {
    every placed: Move {
      if map.is_same_move(move, placed) { small.outcome(move) == big.outcome(placed) }
    }
  }

  claim map.agrees(step => small.is_taken(step), step => big.is_taken(step))
  claim every site, position in map.positions { small.leaves(site) == big.leaves(position) }
  claim every step: Step {
    if map.covers(step) { small.arrival(step) == big.arrival(map.placed(step)) }
  }

  claim if small.do_loops_rotate() { big.do_loops_rotate() }

  choices_agree(map, small, big)
  prove every site, position in map.positions {
    small.is_in_loop(site) == big.is_in_loop(position)
  } by {
    loops_agree(map, small, big, site)
  }

  prove map.agrees(step => small.is_arriving(step), step => big.is_arriving(step))
  prove every step: Step {
    if map.covers(step) { small.arrival(step) == big.arrival(map.placed(step)) }
  }

  prove every site, position in map.positions { small.leaves(site) == big.leaves(position) } by {
    leavers_agree(map, small, big, site)
  }
}

// `small` has the cells at the sites, and the same proposals as `big`, by site.
pub spec fn Numbering.is_same_round<T: Owned + Copy, Amount: Owned + Copy>(
  self,
  small: Round<T, Amount>,
  big: Round<T, Amount>,
) -> Bool {
  @is_valid()
    and small.is_valid()
    and small.cells.size == @positions.size
    and big.cells.size == @sites.size
    and (every site, position in @positions { identical(big.cell(position), small.cell(site)) })
    and identical(big.writes, @placed_writes(small.writes))
    and big.moves == @placed_moves(small.moves)
    and identical(big.additions, @placed_additions(small.additions))
    and identical(big.adder, small.adder)
    and big.count == small.count
}

pub spec fn Numbering.placed_writes<T: Owned>(self, proposed: [Write<T>]) -> List<Write<T>> {
  proposed.map(write => Write { ..write, at: @position(write.at) })
}

pub spec fn Numbering.placed_moves(self, proposed: [Move]) -> List<Move> {
  proposed.map(move => Move { ..move, from: @position(move.from), to: @position(move.to) })
}

pub spec fn Numbering.placed_additions<Amount: Owned>(
  self,
  proposed: [Addition<Amount>],
) -> List<Addition<Amount>> {
  proposed.map(addition => Addition { ..addition, at: @position(addition.at) })
}

proof fn tops_agree<T: Owned>(map: Numbering, proposed: [Write<T>], position: Int) {
  require map.is_valid(), every write in proposed { write.at < map.positions.size }

  spec placed = map.placed_writes(proposed)
  spec site = map.site(position)
  claim identical(
    writing.top_of(placed, position),
    if map.is_named(position) { writing.top_of(proposed, site) } else { none },
  )

  if not map.is_named(position) { return }
  prove writing.top_priority(placed, position) == writing.top_priority(proposed, site)
  if writing.top_priority(proposed, site) is some(top) {
    filters.picks_agree(
      proposed,
      placed,
      write => writing.value_at(write, site, top),
      write => writing.value_at(write, position, top),
    )
    prove writing.has_clear(placed, position, top) == writing.has_clear(proposed, site, top)
  }
}

proof fn offers_agree<Amount: Owned>(map: Numbering, proposed: [Addition<Amount>], position: Int) {
  require map.is_valid(), every addition in proposed { addition.at < map.positions.size }

  spec placed = map.placed_additions(proposed)
  spec site = map.site(position)
  claim identical(
    serving.offers_at(placed, position),
    if map.is_named(position) { serving.offers_at(proposed, site) } else { [] },
  )

  if not map.is_named(position) { return }
}

proof fn same_round_has_same_traffic<T: Owned + Copy, Amount: Owned + Copy>(
  map: Numbering,
  small: Round<T, Amount>,
  big: Round<T, Amount>,
) {
  require map.is_same_round(small, big)
  claim map.relates(small.traffic(), big.traffic())
  claim big.is_valid()

  prove every position in 0..big.cells.size {
    if map.is_named(position) {
      big.ground(position) == small.ground(map.site(position))
    } else {
      big.ground(position) is not :wanted(_)
    }
  } by {
    tops_agree(map, small.writes, position)
  }
}

proof fn cell_agrees<T: Owned + Copy, Amount: Owned + Copy>(
  map: Numbering,
  small: Round<T, Amount>,
  big: Round<T, Amount>,
  position: Size,
  merge: fn(edit [T]) -> Merged<T>,
) {
  require map.is_same_round(small, big), position < big.cells.size

  spec site = map.site(position)
  claim if map.is_named(position) {
    writing.top_priority(big.writes, position) == writing.top_priority(small.writes, site)
      and identical(big.written(position, merge), small.written(site, merge))
      and identical(big.summed(position, merge), small.summed(site, merge))
      and identical(
        serving.offers_at(big.additions, position),
        serving.offers_at(small.additions, site),
      )
  } else {
    identical(big.summed(position, merge), big.cell(position))
  }

  tops_agree(map, small.writes, position)
  offers_agree(map, small.additions, position)
  prove if map.is_named(position) { big.entry(position) == small.entry(site) } by {
    same_round_has_same_traffic(map, small, big)
    traffic_agrees(map, small.traffic(), big.traffic())
  }
}

// `whole` has `named` at the sites' positions, and is like `rest` everywhere else.
pub spec fn Numbering.is_spread<T: Exact>(self, named: [T], rest: [T], whole: [T]) -> Bool {
  named.size == @positions.size
    and whole.size == @sites.size
    and rest.size == whole.size
    and every position, item in whole {
      identical(item, if @is_named(position) { named[@site(position)] } else { rest[position] })
    }
}

proof fn carrying_agrees<T: Exact>(
  map: Numbering,
  small: Traffic,
  big: Traffic,
  rest: [T?],
  named_before: [T?],
  named_after: [T?],
  before: [T?],
  after: [T?],
) {
  require map.relates(small, big), small.carries(named_before, named_after)
  require map.is_spread(named_before, rest, before), map.is_spread(named_after, rest, after)
  claim big.carries(before, after)

  traffic_agrees(map, small, big)
  prove every position in 0..after.size {
    big.is_entered(position) == (map.is_named(position) and small.is_entered(map.site(position)))
  }
}

// Settling the sites by the rules, and putting them back, settles the whole array by the rules.
pub proof fn ending_agrees<T: Owned + Copy, Amount: Owned + Copy>(
  map: Numbering,
  small: Round<T, Amount>,
  big: Round<T, Amount>,
  named: [T?],
  after: [T?],
  outcomes: [Outcome],
  merge: fn(edit [T]) -> Merged<T>,
) {
  require map.is_same_round(small, big),
    small.ends_as(named, outcomes, merge),
    map.is_spread(named, big.cells, after)
  require is_permutation(named, small.unmoved(merge))
  claim big.ends_as(after, outcomes, merge) and is_permutation(after, big.unmoved(merge))

  same_round_has_same_traffic(map, small, big)
  reports_agree(map, small, big, outcomes, merge)
  unmoved_agree(map, small, big, merge)
  carrying_agrees(
    map,
    small.traffic(),
    big.traffic(),
    big.cells,
    small.unmoved(merge),
    named,
    big.unmoved(merge),
    after,
  )
  prove big.traffic().do_loops_rotate() by { traffic_agrees(map, small.traffic(), big.traffic()) }
  spreading_keeps_items(map, big.cells, named, small.unmoved(merge), after, big.unmoved(merge))
}

proof fn unmoved_agree<T: Owned + Copy, Amount: Owned + Copy>(
  map: Numbering,
  small: Round<T, Amount>,
  big: Round<T, Amount>,
  merge: fn(edit [T]) -> Merged<T>,
) {
  require map.is_same_round(small, big)
  claim map.is_spread(small.unmoved(merge), big.cells, big.unmoved(merge))

  prove every position, item in big.unmoved(merge) {
    identical(
      item,
      if map.is_named(position) {
        small.unmoved(merge)[map.site(position)]
      } else {
        big.cells[position]
      },
    )
  } by {
    cell_agrees(map, small, big, position, merge)
  }
}

pub proof fn reports_agree<T: Owned + Copy, Amount: Owned + Copy>(
  map: Numbering,
  small: Round<T, Amount>,
  big: Round<T, Amount>,
  outcomes: [Outcome],
  merge: fn(edit [T]) -> Merged<T>,
) {
  require map.is_same_round(small, big), small.reports(outcomes, merge)
  claim big.reports(outcomes, merge)

  prove every index, write in big.writes {
    outcomes.get(write.number) == big.write_outcome(write, merge)
  } by {
    prove map.is_named(write.at) and map.site(write.at) == small.writes[index].at
    cell_agrees(map, small, big, write.at, merge)
  }

  prove every index, addition in big.additions {
    outcomes.get(addition.number) == big.addition_outcome(addition, merge)
  } by {
    prove map.is_named(addition.at) and map.site(addition.at) == small.additions[index].at
    cell_agrees(map, small, big, addition.at, merge)
  }

  prove every index, move in big.moves {
    outcomes.get(move.number) == big.traffic().outcome(move)
  } by {
    prove map.is_same_move(small.moves[index], move)
    same_round_has_same_traffic(map, small, big)
    traffic_agrees(map, small.traffic(), big.traffic())
  }
}

pub proof fn acting_agrees<T: Owned + Copy, Amount: Owned + Copy>(
  map: Numbering,
  small: Round<T, Amount>,
  big: Round<T, Amount>,
  outcomes: [Outcome],
) {
  require map.is_same_round(small, big)
  claim every site, position in map.positions {
    if small.acts_on(site, outcomes) { big.acts_on(position, outcomes) }
  }
}

// Puts the first few of `named` at their positions.
spec fn Numbering.spread<T: Exact>(self, named: [T], rest: [T], count: Int) -> List<T> {
  require @is_valid(),
    named.size == @positions.size,
    rest.size == @sites.size,
    0 <= count <= named.size
  claim result.size == rest.size
  claim every position, item in result {
    identical(
      item,
      if @is_named(position) and @site(position) < count {
        named[@site(position)]
      } else {
        rest[position]
      },
    )
  }

  if count == 0 { return rest }
  @spread(named, rest, count - 1).with_item_at(@positions[count - 1], named[count - 1])
}

proof fn spreading_counts<T: Exact>(
  map: Numbering,
  rest: [T],
  a: [T],
  b: [T],
  count: Int,
  item: T,
) {
  require map.is_valid(),
    a.size == map.positions.size,
    b.size == a.size,
    rest.size == map.sites.size,
    0 <= count <= a.size
  claim map.spread(a, rest, count).count_of(item) - a[..count].count_of(item)
    == map.spread(b, rest, count).count_of(item) - b[..count].count_of(item)

  if count > 0 { spreading_counts(map, rest, a, b, count - 1, item) }
}

proof fn spreading_keeps_items<T: Exact>(
  map: Numbering,
  rest: [T],
  a: [T],
  b: [T],
  whole_a: [T],
  whole_b: [T],
) {
  require map.is_valid(),
    map.is_spread(a, rest, whole_a),
    map.is_spread(b, rest, whole_b),
    is_permutation(a, b)
  claim is_permutation(whole_a, whole_b)

  prove identical(whole_a, map.spread(a, rest, a.size))
    and identical(whole_b, map.spread(b, rest, a.size))
  prove every item in whole_a + whole_b { whole_a.count_of(item) == whole_b.count_of(item) } by {
    spreading_counts(map, rest, a, b, a.size, item)
  }
}
