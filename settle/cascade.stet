// Follows a cascade of withdrawals by settling only the proposals that each step can affect. It
// works out outcomes and not cells, so the whole round is settled once more when it's over.

part proofs/cascade

import ./groups { Groups }
import ./links { Link, Links, are_links_of }
import ./merging { Merged }
import ./outcomes { Outcome }
import ./parts { Parts }
import ./proofs/filters
import ./proofs/regions
import ./proofs/settlings { are_survivors }
import ./proposals { Proposals }
import ./rules/round { Round, took_effect }
import ./rules/withdrawals { Grouping, Settling }

// Getting ready to follow a cascade costs a few settlings, which only pays off in a long one. So
// this many come first, each of the whole round.
const whole_settlings = 13

// A part of the round costs more for each proposal than the whole does, so a step that reaches more
// than one in this many is left to a whole settling.
const largest_share = 8

// Counts a round's settlings until there have been enough, and then follows its cascade.
pub type Follower<T: Owned + Copy, Amount: Owned + Copy> =
  | counting(settlings: Size)
  | following(Cascade<T, Amount>)

pub fn Follower.new() -> Follower<T, Amount> { :counting(0) }

// This is called after each settling of the whole round in which some group failed. It may go on to
// a later settling, and then leaves that one's groups and outcomes.
internal fn Follower.skip_ahead(
  edit self,
  groups: Groups,
  cells: [T?],
  proposals: Proposals<T, Amount>,
  merge: fn(edit [T]) -> Merged<T>,
  edit standing: [Bool],
  edit survivors: [Bool],
  edit outcomes: [Outcome],
  whole: ProofOnly<Round<T, Amount>>,
) {
  spec grouping = groups.grouping()
  proved require whole.is_valid() and @is_at(grouping, whole, standing)
  proved require identical(proposals.on(cells, outcomes.size), grouping.in_play(whole, standing))
  proved require is_settled(grouping, whole, standing, survivors, outcomes, merge)
  claim never panics
  claim terminates
  claim @is_at(grouping, whole, survivors)
    and is_settled(grouping, whole, standing, survivors, outcomes, merge)
  claim every group, stands in survivors {
    if stands { (old survivors)[group] }
  }

  if self is :counting(earlier) {
    settlings = earlier + 1
    self = if settlings < whole_settlings {
      :counting(settlings)
    } else {
      :following(Cascade.new(groups, cells, proposals, outcomes.size, whole, proof_only(standing)))
    }
  }

  if edit self is :following(cascade) {
    cascade.follow(groups, merge, edit standing, edit survivors, edit outcomes, whole)
  }
}

type Cascade<T: Owned + Copy, Amount: Owned + Copy> {
  parts: Parts<T, Amount>,
  links: Links,
  // The numbers of each group's members.
  by_group: List<List<Size>>,
}

// `proposals` has what's in play of the whole round while these groups are standing.
fn Cascade.new(
  groups: Groups,
  cells: [T?],
  proposals: Proposals<T, Amount>,
  count: Size,
  whole: ProofOnly<Round<T, Amount>>,
  standing: ProofOnly<List<Bool>>,
) -> Cascade<T, Amount> {
  proved require whole.is_valid()
  proved require identical(proposals.on(cells, count), groups.grouping().in_play(whole, standing))
  claim never panics
  claim result.is_at(groups.grouping(), whole, standing)

  var by_group = List.filled(groups.count, List<Size>())
  for number, member in groups.members {
    invariant are_members(by_group, Grouping {
      count: groups.count,
      members: groups.members[..number],
    })

    if member is some(group) { by_group[group].push(number) }
  }

  proof settlings.what_is_in_play_is_valid(groups.grouping(), whole, standing)
  proof settlings.withdrawals_add_up(groups.grouping(), whole, standing, standing)
  Cascade {
    parts: Parts.new(cells, proposals, count),
    links: Links.of(cells, proposals, count),
    by_group,
  }
}

// Goes from one settling to a later one, until no group fails or the next step is too large.
// `standing` has the groups that took part in the settling, and `survivors` has those that survived
// it.
fn Cascade.follow(
  edit self,
  groups: Groups,
  merge: fn(edit [T]) -> Merged<T>,
  edit standing: [Bool],
  edit survivors: [Bool],
  edit outcomes: [Outcome],
  whole: ProofOnly<Round<T, Amount>>,
) {
  spec grouping = groups.grouping()
  proved require whole.is_valid() and @is_at(grouping, whole, standing)
  proved require is_settled(grouping, whole, standing, survivors, outcomes, merge)
  claim never panics
  claim terminates
  claim @is_at(grouping, whole, survivors)
    and is_settled(grouping, whole, standing, survivors, outcomes, merge)
  claim every group, stands in survivors {
    if stands { (old survivors)[group] }
  }

  var failed = List<Size>()
  for group, stands in standing {
    invariant are_struck(failed, standing[..group], survivors[..group])

    if stands != survivors[group] { failed.push(group) }
  }

  while not failed.is_empty() {
    decreases standing.count(stands => stands)

    // The outcomes are those of a whole settling, and `failed` has the groups that it withdraws.
    invariant is_settled(grouping, whole, standing, survivors, outcomes, merge)
      and are_struck(failed, standing, survivors)

    affected = @step(
      groups,
      failed,
      merge,
      edit outcomes,
      whole,
      proof_only(standing),
      proof_only(survivors),
    ) else return
    spec stood = standing
    for done, group in failed {
      invariant every other, stands in standing {
        stands == (stood[other] and not failed[..done].has(other))
      }

      standing[group] = false
    }

    prove standing == survivors
    prove stood[failed[0]] and not standing[failed[0]]
    failed = strike_failed(groups, affected, outcomes, edit survivors)
  }

  prove standing == survivors
}

// Withdraws the groups that failed, settles what that can affect, and returns those proposals. If
// they're too many, it returns none and leaves the outcomes for a whole settling to change.
fn Cascade.step(
  edit self,
  groups: Groups,
  failed: [Size],
  merge: fn(edit [T]) -> Merged<T>,
  edit outcomes: [Outcome],
  whole: ProofOnly<Round<T, Amount>>,
  standing: ProofOnly<List<Bool>>,
  survivors: ProofOnly<List<Bool>>,
) -> List<Size>? {
  spec grouping = groups.grouping()
  proved require whole.is_valid() and @is_at(grouping, whole, standing)
  proved require is_settled(grouping, whole, standing, survivors, outcomes, merge)
    and are_struck(failed, standing, survivors)
  claim never panics
  claim terminates
  claim @is_at(grouping, whole, survivors)
  claim if result is some(affected) {
    is_settled_in_part(grouping, whole, survivors, affected, outcomes, merge)
  } else {
    outcomes == old outcomes
  }

  members = members_of(failed, @by_group)
  proof members_are_withdrawn(grouping, @by_group, failed, members, standing, survivors)
  affected = @links.remove(members, outcomes.size / largest_share)
  proof the_rest_keep_their_links(
    grouping,
    whole,
    (old self).links.all,
    @links.all,
    members,
    standing,
    survivors,
  )
  numbers = try affected
  withdraw(members, edit outcomes)
  spec next = Settling { standing: survivors, outcomes }
  @parts.settle(numbers, merge, edit outcomes)
  proof a_step_is_a_settling(
    grouping,
    whole,
    @parts.whole(),
    Settling { standing, outcomes: old outcomes },
    next,
    outcomes,
    (old self).links.all,
    @links.topics.members,
    members,
    numbers,
    merge,
  )
  numbers
}

fn members_of(failed: [Size], by_group: [List<Size>]) -> List<Size> {
  proved require every group in failed { group < by_group.size }
  claim never panics
  claim are_members_of(result, failed, by_group)

  failed.flat_map(group => by_group[group])
}

// Those that failed keep their outcomes.
fn withdraw(members: [Size], edit outcomes: [Outcome]) {
  proved require every number in members { number < outcomes.size }
  claim never panics
  claim are_marked(members, old outcomes, outcomes)

  for number in members {
    if outcomes[number].took_effect() { outcomes[number] = :withdrawn }
  }
}

// Takes out of `survivors` each group that one of these proposals fails, and returns those groups.
fn strike_failed(
  groups: Groups,
  numbers: [Size],
  outcomes: [Outcome],
  edit survivors: [Bool],
) -> List<Size> {
  spec grouping = groups.grouping()
  proved require grouping.accounts_for(outcomes, survivors)
    and has_all_failures(grouping, numbers, outcomes, survivors)
  proved require every number in numbers { number < outcomes.size }
  claim never panics
  claim are_survivors(grouping, survivors, outcomes)
    and are_struck(result, old survivors, survivors)

  var failed = List<Size>()
  for done, number in numbers {
    invariant are_struck(failed, old survivors, survivors)
    invariant every index in 0..done {
      took_effect(outcomes, numbers[index])
        or grouping.group_of(numbers[index]) is not some(group)
        or not survivors[group]
    }

    if not outcomes[number].took_effect()
        and groups.members.get(number) is some(some(group))
        and survivors[group] {
      survivors[group] = false
      failed.push(group)
    }
  }

  failed
}
