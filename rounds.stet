// An array where reads see the previous round, while proposals for the next one are collected.
//
// Each cell is empty or holds one item. Proposing something changes nothing that can be read.
// Closing the round settles all of its proposals together, and the order in which they were made
// has no effect on the result. Values that are `==` count as one, so of 0.0 and -0.0 it may keep
// either, or pass them to a combining function or a `plus` in either order.
//
// Proposals can be put in a group, and then they all take effect or none of them does.

pub module

import ./settle/adds
import ./settle/merging { Merged }
import ./settle/open_round { OpenRound }
import ./settle/outcomes
import ./settle/proposals { Addition, Move, Write }
import ./settle/rules/round { Round, is_exact_change }
import ./settle/rules/withdrawals { Grouping }

pub type Outcome = outcomes.Outcome
pub trait Adds<Amount> = adds.Adds<Amount>

// Finds a proposal's outcome in its round's report. Nothing ties it to one array, so use it only
// with the array that it came from.
pub type Ticket { round: Size, number: Size }

// Some proposals of one round, which happen wholly or not at all. As with a ticket, use it only
// with the array that it came from. Nothing catches its use in another, and half of it can then
// happen.
pub type Group { round: Size, number: Size }

// What happened when a round was closed.
pub type Report {
  round: Size,
  // The positions that hold something other than they did before, in ascending order.
  pub readonly changed: List<Size>,
  // The outcome of each proposal, in the order that they were made.
  pub readonly outcomes: List<Outcome>,
  // Whether each group happened, in the order that they were started.
  groups: List<Bool>,
}

// Panics if the ticket is from another round.
pub fn Report.outcome(self, ticket: Ticket) -> Outcome {
  claim ticket.round == @round and result == @outcomes[ticket.number]

  if ticket.round != @round or ticket.number >= @outcomes.size { foreign_ticket() }
  @outcomes[ticket.number]
}

// Returns true if every member of the group took effect, and false if it was withdrawn. Panics if
// it's from another round.
pub fn Report.happened(self, group: Group) -> Bool {
  claim group.round == @round and result == @groups[group.number]

  if group.round != @round or group.number >= @groups.size { foreign_group() }
  @groups[group.number]
}

// These are panics and not `require`s, since a caller can't see what they test. It could never
// prove them, as `must only panic explicitly` would ask it to.
fn foreign_ticket() -> never { panic("this ticket is from another round or another array") }
fn foreign_group() -> never { panic("this group is from another round or another array") }

// T is the type of the items, and Amount is the type of what can be added to one.
pub type RoundArray<T: Owned + Copy + Equal, Amount: Owned + Copy = Int> {
  // What the last round left.
  pub readonly cells: List<T?>,
  // The number of rounds that have been closed.
  pub readonly round: Size = 0,
  open: OpenRound<T, Amount>,
}
  // Reads see the previous round until this one is closed.
  claim every pub method except [close, close_combining, close_combining_by] {
    identical(@cells, old @cells) and @round == old @round
  }
  claim @open.sites.array_size() == @cells.size

// Makes an array of empty cells.
pub fn RoundArray.new(size: Size) -> RoundArray<T, Amount> {
  claim result.size() == size and every cell in result.cells { cell is none }

  RoundArray.of(List.filled(size, none))
}

// Makes an array with a copy of the item in every cell.
pub fn RoundArray.filled(size: Size, item: T) -> RoundArray<T, Amount> {
  claim result.size() == size and every cell in result.cells { identical(cell, some(item)) }

  RoundArray.of(List.filled(size, some(item)))
}

pub fn RoundArray.of(take cells: List<T?>) -> RoundArray<T, Amount> {
  claim identical(result.cells, old cells) and result.proposed().count == 0
  claim result.grouping().count == 0

  RoundArray { open: OpenRound.new(cells.size), cells }
}

pub fn RoundArray.size(self) -> Size { @cells.size }

// Returns the item that the last round left at a position, or none if that cell is empty.
pub fn RoundArray.get(self, at: Int) -> read T? {
  require 0 <= at < @cells.size
  claim identical(result, @cells[at])

  try @cells[at]
}

// Starts an empty group in the open round. To put a proposal in it, pass it as that call's `group`.
// If a member is neither applied nor combined, the group is withdrawn and the round is settled
// afresh without it. So a key, a combining function or a `plus` may be called for nothing.
//
// A proposal panics if its group is from another round.
pub fn RoundArray.start_group(edit self) -> Group {
  claim result.round == @round and result.number == (old self).grouping().count
  claim identical(@grouping(), Grouping { ..(old self).grouping(), count: result.number + 1 })
  claim identical(@proposed(), (old self).proposed())

  Group { round: @round, number: @open.start_group() }
}

// Proposes to replace the item at a position, or to put a new one there if the cell is empty. If
// the item also moves in this round, it's the replacement that arrives.
pub inline fn RoundArray.write(
  edit self,
  at: Int,
  take item: T,
  priority: Int = 0,
  group: Group? = none,
) -> ignorable Ticket {
  require 0 <= at < @cells.size
  claim result.round == @round and @has_joined(old self, result, group)
  claim @has_added_write(old self, Write {
    number: result.number,
    at,
    value: some(old item),
    priority,
  })

  @propose_write(at, some(item), priority, group)
}

// Proposes to empty a cell. The highest clears win if they outrank every write to that cell. They
// then make room for a move of any priority, whether or not the cell held an item.
pub inline fn RoundArray.clear(
  edit self,
  at: Int,
  priority: Int = 0,
  group: Group? = none,
) -> ignorable Ticket {
  require 0 <= at < @cells.size
  claim result.round == @round and @has_joined(old self, result, group)
  claim @has_added_write(old self, Write { number: result.number, at, value: none, priority })

  @propose_write(at, none, priority, group)
}

// Proposes to add an amount to the item at a position, after any write to it and wherever it moves.
// If the item can't take all of its additions, they're served from the highest priority down, and
// those that share a priority are applied or refused together.
//
// Unlike in the other calls, `priority` comes after `group`, which callers already pass third.
pub inline fn RoundArray.add<T: Owned + Copy + Equal + Adds<Amount>, Amount: Owned + Copy + Ordered>(
  edit self,
  at: Int,
  take amount: Amount,
  group: Group? = none,
  priority: Int = 0,
) -> ignorable Ticket {
  require 0 <= at < @cells.size
  claim result.round == @round and @has_joined(old self, result, group)
  claim @has_added_addition(old self, Addition {
    number: result.number,
    at,
    amount: old amount,
    priority,
  })

  ticket = @next_ticket(group)
  @open.add(at, amount, priority)
  @join(group)
  ticket
}

// Proposes to move the item at `from`. The cell at `to` has to be empty, or be vacated in this
// round.
pub inline fn RoundArray.move(
  edit self,
  from: Int,
  to: Int,
  priority: Int = 0,
  group: Group? = none,
) -> ignorable Ticket {
  require 0 <= from < @cells.size, 0 <= to < @cells.size
  claim result.round == @round and @has_joined(old self, result, group)
  claim @has_added_move(old self, Move {
    number: result.number,
    from,
    to,
    priority,
    is_swap: false,
  })

  @propose_move(from, to, priority, is_swap: false, group)
}

// Proposes to exchange the contents of two cells. It never happens by halves. If one of the cells
// is empty, this is the same as a move into that one.
pub inline fn RoundArray.swap(
  edit self,
  a: Int,
  b: Int,
  priority: Int = 0,
  group: Group? = none,
) -> ignorable Ticket {
  require 0 <= a < @cells.size, 0 <= b < @cells.size
  claim result.round == @round and @has_joined(old self, result, group)
  claim @has_added_move(old self, Move {
    number: result.number,
    from: a,
    to: b,
    priority,
    is_swap: true,
  })

  @propose_move(a, b, priority, is_swap: true, group)
}

inline fn RoundArray.propose_move(
  edit self,
  from: Size,
  to: Size,
  priority: Int,
  is_swap: Bool,
  group: Group?,
) -> Ticket {
  ticket = @next_ticket(group)
  @open.move(from, to, priority, is_swap)
  @join(group)
  ticket
}

inline fn RoundArray.propose_write(
  edit self,
  at: Size,
  take value: T?,
  priority: Int,
  group: Group?,
) -> Ticket {
  ticket = @next_ticket(group)
  @open.write(at, value, priority)
  @join(group)
  ticket
}

// Every proposal begins with this, so one with the wrong group changes nothing.
inline fn RoundArray.next_ticket(self, group: Group?) -> Ticket {
  if not @is_open(group) { foreign_group() }
  Ticket { round: @round, number: @open.count() }
}

// A lone proposal has no group, and any other needs one that was started in this round.
fn RoundArray.is_open(self, group: Group?) -> Bool {
  group is not some(given) or (given.round == @round and given.number < @open.groups.count)
}

// This and the calls that lead to it are inlined, so that a lone proposal pays nothing for groups.
inline fn RoundArray.join(edit self, group: Group?) {
  if group is some(given) { @open.join(given.number) }
}

// Settles the round's proposals by priority, and opens the next round. Proposals that share the
// highest priority are all cancelled, unless they ask for the same thing.
pub fn RoundArray.close(edit self) -> ignorable Report {
  claim never panics except [out_of_rounds]
  claim terminates
  claim (old self).without_withdrawn(result).reports_moves(result.outcomes)
  claim (old self).grouping().is_all_or_nothing(result.outcomes, result.groups)
  claim @has_listed_changes(old self, result)
  claim if (old self).has_only_moves() { is_permutation(@cells, old @cells) }

  @close_merging((edit values) => merging.by_agreement(values))
}

// Closes the round as `close` does, except that the writes which share a cell's highest priority
// are combined. They're folded from the least to the greatest, so any function will do.
pub fn RoundArray.close_combining<T: Owned + Copy + Ordered, Amount: Owned + Copy>(
  edit self,
  combine: pure fn(T, T) -> T,
) -> ignorable Report {
  claim never panics except [out_of_rounds]
  claim terminates
  claim (old self).without_withdrawn(result).reports_moves(result.outcomes)
  claim (old self).grouping().is_all_or_nothing(result.outcomes, result.groups)
  claim @has_listed_changes(old self, result)
  claim if (old self).has_only_moves() { is_permutation(@cells, old @cells) }

  @close_combining_by(item => item, combine)
}

// The same, for items that have no order of their own. The writes are folded in the order of their
// keys. If two different ones have the same key, there's no such order, and the writes are tied.
pub fn RoundArray.close_combining_by<T: Owned + Copy + Equal, Amount: Owned + Copy, K: Ordered>(
  edit self,
  key: pure fn(T) -> K,
  combine: pure fn(T, T) -> T,
) -> ignorable Report {
  claim never panics except [out_of_rounds]
  claim terminates
  claim (old self).without_withdrawn(result).reports_moves(result.outcomes)
  claim (old self).grouping().is_all_or_nothing(result.outcomes, result.groups)
  claim @has_listed_changes(old self, result)
  claim if (old self).has_only_moves() { is_permutation(@cells, old @cells) }

  @close_merging((edit values) => merging.by_combining(edit values, key, combine))
}

fn RoundArray.close_merging(edit self, merge: fn(edit [T]) -> Merged<T>) -> Report {
  claim never panics except [out_of_rounds]
  claim terminates
  claim @has_closed(old self, result, merge)
  claim @has_listed_changes(old self, result)
  claim if (old self).has_only_moves() { is_permutation(@cells, old @cells) }

  (changed, settled, happened) = @open.close(edit @cells, merge)
  @round = Size.of(@round + 1) else out_of_rounds()
  Report { round: @round - 1, changed, outcomes: settled, groups: happened }
}

fn out_of_rounds() -> never { panic("an array can only close 2^56 rounds") }

// Whether the open round has no proposals but moves and swaps.
pub spec fn RoundArray.has_only_moves(self) -> Bool { @open.has_only_moves() }

// The cells, and all that has been proposed in the open round.
internal spec fn RoundArray.proposed(self) -> Round<T, Amount> { @open.on(@cells) }

internal spec fn RoundArray.grouping(self) -> Grouping { @open.groups.grouping() }

// The same round, without the groups that the report says were withdrawn.
internal spec fn RoundArray.without_withdrawn(self, report: Report) -> Round<T, Amount> {
  @grouping().in_play(@proposed(), report.groups)
}

// The proposal is in the group that it was given, if any, which is one of this round's. No other
// has changed its group.
spec fn RoundArray.has_joined(
  self,
  before: RoundArray<T, Amount>,
  ticket: Ticket,
  group: Group?,
) -> Bool {
  before.is_open(group) and @grouping().count == before.grouping().count and every number: Int {
    @grouping().group_of(number)
      == if number == ticket.number { group?.number } else { before.grouping().group_of(number) }
  }
}

spec fn RoundArray.has_added_write(self, before: RoundArray<T, Amount>, write: Write<T>) -> Bool {
  write.number == before.proposed().count and @has_added(before, [write], [], [])
}

spec fn RoundArray.has_added_move(self, before: RoundArray<T, Amount>, move: Move) -> Bool {
  move.number == before.proposed().count and @has_added(before, [], [move], [])
}

spec fn RoundArray.has_added_addition(
  self,
  before: RoundArray<T, Amount>,
  addition: Addition<Amount>,
) -> Bool {
  addition.number == before.proposed().count and @has_added(before, [], [], [addition])
}

spec fn RoundArray.has_added(
  self,
  before: RoundArray<T, Amount>,
  new_writes: [Write<T>],
  new_moves: [Move],
  new_additions: [Addition<Amount>],
) -> Bool {
  identical(@open.writes(), before.open.writes() + new_writes)
    and @open.moves() == before.open.moves() + new_moves
    and identical(@open.additions(), before.open.additions() + new_additions)
}

// The report lists the cells that differ. A NaN differs even from itself, so that isn't enough: no
// cell may be listed unless some proposal took effect on it.
spec fn RoundArray.has_listed_changes(self, before: RoundArray<T, Amount>, report: Report) -> Bool {
  is_exact_change(before.cells, @cells, report.changed)
    and every at in report.changed { before.proposed().acts_on(at, report.outcomes) }
}

// The round ended by the rules, its moves kept every item, and the next one is empty.
spec fn RoundArray.has_closed(
  self,
  before: RoundArray<T, Amount>,
  report: Report,
  merge: fn(edit [T]) -> Merged<T>,
) -> Bool {
  before.grouping().ends_as(before.proposed(), @cells, report.outcomes, report.groups, merge)
    and @proposed().count == 0
    and @grouping().count == 0
    and report.round == before.round
    and @round == before.round + 1
}
