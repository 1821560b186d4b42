// Makes each group of proposals happen wholly or not at all, by settling the round afresh until no
// group fails. The stages that settle it know nothing of groups. In a long cascade of failures,
// a Follower skips ahead over the settlings that differ little from the one before.

import ./cascade { Follower }
import ./merging { Merged }
import ./outcomes { Outcome }
import ./proofs/settlings { are_survivors, awaits, withdraws }
import ./proposals { Proposals }
import ./rules/withdrawals { Grouping, Settling }
import ./stages

pub type Groups {
  // How many have been started.
  pub readonly count: Size = 0,
  // The group of each proposal, by its number. This stops at the last one that's in a group, so a
  // round without groups pays nothing for it.
  pub readonly members: List<Size?> = [],
}
  claim every member in @members {
    if member is some(group) { group < @count }
  }

pub spec fn Groups.grouping(self) -> Grouping { Grouping { count: @count, members: @members } }

pub fn Groups.new() -> Groups { Groups {} }

// Returns the new group's number.
pub fn Groups.start(edit self) -> Size {
  @count += 1
  @count - 1
}

// Puts the latest proposal in a group.
internal fn Groups.join(edit self, number: Size, group: Size) {
  proved require @members.size <= number and group < @count
  claim @count == old @count and @members.size == number + 1
  claim every other: Int {
    @grouping().group_of(other)
      == if other == number { some(group) } else { (old self).grouping().group_of(other) }
  }

  @members.grow_to(number, none)
  @members.push(group)
}

// Returns whether each group happened.
internal fn Groups.settle<T: Owned + Copy, Amount: Owned + Copy>(
  self,
  edit cells: List<T?>,
  take proposals: Proposals<T, Amount>,
  merge: fn(edit [T]) -> Merged<T>,
  edit outcomes: [Outcome],
) -> List<Bool> {
  proved require proposals.on(cells, outcomes.size).is_valid() and @members.size <= outcomes.size
  proved require every outcome in outcomes { outcome is :applied }
  spec whole = (old proposals).on(old cells, outcomes.size)
  spec grouping = @grouping()
  claim never panics
  claim terminates
  claim grouping.ends_as(whole, cells, outcomes, result, merge)

  if not @members.is_empty() {
    return @settle_until_none_fails(edit cells, proposals, merge, edit outcomes)
  }

  // No group can fail, so there's no need to keep the cells and the proposals for another settling.
  happened = List.filled(@count, true)
  proof settlings.all_is_in_play(grouping, whole, happened)
  stages.settle(edit cells, proposals, merge, edit outcomes)
  proof settlings.settle_again(
    grouping,
    whole,
    Settling { standing: happened, outcomes: old outcomes },
    outcomes,
    merge,
  )
  happened
}

// `standing` has the groups that take part in a settling, and `survivors` has those of them that
// don't fail in it.
fn Groups.settle_until_none_fails<T: Owned + Copy, Amount: Owned + Copy>(
  self,
  edit cells: List<T?>,
  take proposals: Proposals<T, Amount>,
  merge: fn(edit [T]) -> Merged<T>,
  edit outcomes: [Outcome],
) -> List<Bool> {
  proved require proposals.on(cells, outcomes.size).is_valid() and @members.size <= outcomes.size
  proved require every outcome in outcomes { outcome is :applied }
  spec whole = (old proposals).on(old cells, outcomes.size)
  spec grouping = @grouping()
  claim never panics
  claim terminates
  claim grouping.ends_as(whole, cells, outcomes, result, merge)

  var standing = List.filled(@count, true), follower = Follower<T, Amount>.new()
  proof settlings.all_is_in_play(grouping, whole, standing)
  loop {
    decreases standing.count(stands => stands)
    invariant identical(proposals.on(cells, outcomes.size), grouping.in_play(whole, standing))

    // The settlings so far followed the rules, and this is the one that they lead to.
    invariant awaits(grouping, whole, Settling { standing, outcomes }, merge)

    // Once it's following a cascade, the follower keeps up with the withdrawals.
    invariant follower.is_at(grouping, whole, standing)

    spec before = Settling { standing, outcomes }
    proof settlings.what_is_in_play_is_valid(grouping, whole, standing)
    var settled = copy cells
    stages.settle(edit settled, proposals, merge, edit outcomes)
    proof settlings.settle_again(grouping, whole, before, outcomes, merge)
    var survivors = @survivors(outcomes)
    prove every group, stands in survivors {
      if stands { standing[group] }
    }

    if survivors == standing {
      cells = settled
      return standing
    }

    spec outlasting = survivors.count(stands => stands)
    prove outlasting < standing.count(stands => stands)
    follower.skip_ahead(
      self,
      cells,
      proposals,
      merge,
      edit standing,
      edit survivors,
      edit outcomes,
      proof_only(whole),
    )
    prove survivors.count(stands => stands) <= outlasting
    spec last = Settling { standing, outcomes }
    proof settlings.withdrawals_add_up(grouping, whole, before.standing, survivors)
    standing = survivors
    @withdraw(standing, edit proposals, edit outcomes)
    proof settlings.withdraw_failed(grouping, whole, last, Settling { standing, outcomes }, merge)
  }
}

// Says for each group whether all of its members took effect. One that was withdrawn earlier still
// has the outcome that it failed with, so it never comes back.
fn Groups.survivors(self, outcomes: [Outcome]) -> List<Bool> {
  proved require @members.size <= outcomes.size
  claim never panics
  claim are_survivors(@grouping(), result, outcomes)

  var survives = List.filled(@count, true)
  for number, member in @members {
    if member is some(group) and not outcomes[number].took_effect() { survives[group] = false }
  }

  survives
}

// Takes out the members of each group that isn't standing. Those that failed keep their outcomes.
fn Groups.withdraw<T: Owned + Copy, Amount: Owned + Copy>(
  self,
  standing: [Bool],
  edit proposals: Proposals<T, Amount>,
  edit outcomes: [Outcome],
) {
  proved require @members.size <= outcomes.size and standing.size == @count
  claim never panics

  // What's in play doesn't depend on the cells or the count, so any will do.
  claim identical(proposals.on([], 0), @grouping().in_play((old proposals).on([], 0), standing))
  claim withdraws(@grouping(), standing, old outcomes, outcomes)

  proposals.writes.retain(write => @is_in_play(write.number, standing))
  proposals.moves.retain(move => @is_in_play(move.number, standing))
  proposals.additions.retain(addition => @is_in_play(addition.number, standing))
  for number in 0..@members.size {
    if not @is_in_play(number, standing) and outcomes[number].took_effect() {
      outcomes[number] = :withdrawn
    }
  }
}

fn Groups.is_in_play(self, number: Size, standing: [Bool]) -> Bool {
  require standing.size == @count
  claim result == @grouping().is_in_play(number, standing)

  if @members.get(number) is some(some(group)) { standing[group] } else { true }
}
