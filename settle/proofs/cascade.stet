// Why a step of a cascade is one of the settlings in rules/withdrawals.stet.
part of cascade

// The cascade knows just what's in play while these groups are standing.
spec fn Cascade.is_at(self, grouping: Grouping, whole: Round<T, Amount>, standing: [Bool]) -> Bool {
  identical(grouping.in_play(@parts.whole(), standing), grouping.in_play(whole, standing))
    and are_links_in_play(@links.all, grouping, whole, standing)
    and are_members(@by_group, grouping)
}

pub spec fn Follower.is_at(
  self,
  grouping: Grouping,
  whole: Round<T, Amount>,
  standing: [Bool],
) -> Bool {
  self is not :following(cascade) or cascade.is_at(grouping, whole, standing)
}

spec fn are_members_of(members: [Size], failed: [Size], by_group: [List<Size>]) -> Bool {
  opaque
  every number: Size {
    members.has(number)
      == any group in failed { group < by_group.size and by_group[group].has(number) }
  }
}

spec fn are_members(by_group: [List<Size>], grouping: Grouping) -> Bool {
  opaque

  claim if result { by_group.size == grouping.count }

  by_group.size == grouping.count
    and grouping.members.size <= 1 << 48
    and (every group, numbers in by_group {
      every number in numbers { grouping.group_of(number) == group }
    })
    and every number, member in grouping.members {
      if member is some(group) { group < by_group.size and by_group[group].has(number) }
    }
}

// The list has the link of each proposal that's in play, and none that has been withdrawn.
spec fn are_links_in_play<T: Owned + Copy, Amount: Owned + Copy>(
  all: [Link?],
  grouping: Grouping,
  whole: Round<T, Amount>,
  standing: [Bool],
) -> Bool {
  opaque

  claim if result {
    all.size == whole.count
      and every number, entry in all { entry is none or grouping.is_in_play(number, standing) }
  }

  are_links_of(all, grouping.in_play(whole, standing))
    and every number, entry in all { entry is none or grouping.is_in_play(number, standing) }
}

// The round's settlings lead to this one, and `survivors` has the groups that survive it.
spec fn is_settled<T: Owned + Copy, Amount: Owned + Copy>(
  grouping: Grouping,
  whole: Round<T, Amount>,
  standing: [Bool],
  survivors: [Bool],
  outcomes: [Outcome],
  merge: fn(edit [T]) -> Merged<T>,
) -> Bool {
  opaque

  claim if result {
    grouping.members.size <= outcomes.size and outcomes.size == whole.count
  }

  grouping.members.size <= outcomes.size
    and outcomes.size == whole.count
    and grouping.reaches(whole, Settling { standing, outcomes }, merge)
    and grouping.accounts_for(outcomes, standing)
    and are_survivors(grouping, survivors, outcomes)
}

// `survivors` is `standing` without just these groups.
spec fn are_struck(failed: [Size], standing: [Bool], survivors: [Bool]) -> Bool {
  survivors.size == standing.size
    and (every group in failed { group < standing.size and standing[group] })
    and every group, stands in survivors { stands == (standing[group] and not failed.has(group)) }
}

// These are just the members of the groups that are standing and don't survive.
spec fn are_withdrawn(
  grouping: Grouping,
  members: [Size],
  standing: [Bool],
  survivors: [Bool],
) -> Bool {
  opaque

  claim if result {
    every number in members { number < grouping.members.size }
  }

  (every number in members { number < grouping.members.size }) and every number: Size {
    grouping.is_in_play(number, survivors)
      == (grouping.is_in_play(number, standing) and not members.has(number))
  }
}

// Of the groups in `survivors`, only members among these proposals have failed.
spec fn has_all_failures(
  grouping: Grouping,
  numbers: [Size],
  outcomes: [Outcome],
  survivors: [Bool],
) -> Bool {
  every number, member in grouping.members {
    if member is not none and grouping.is_in_play(number, survivors) {
      took_effect(outcomes, number) or numbers.has(number)
    }
  }
}

// These proposals are withdrawn, unless they failed, and no other outcome has changed.
spec fn are_marked(members: [Size], before: [Outcome], after: [Outcome]) -> Bool {
  opaque

  claim if result { after.size == before.size }

  after.size == before.size and after.size <= 1 << 48 and every number, outcome in after {
    outcome
      == if members.has(number) and took_effect(before, number) {
        :withdrawn
      } else {
        before[number]
      }
  }
}

// The round's settlings lead to this one, in which only these proposals can have failed a group.
spec fn is_settled_in_part<T: Owned + Copy, Amount: Owned + Copy>(
  grouping: Grouping,
  whole: Round<T, Amount>,
  standing: [Bool],
  affected: [Size],
  outcomes: [Outcome],
  merge: fn(edit [T]) -> Merged<T>,
) -> Bool {
  opaque
  grouping.reaches(whole, Settling { standing, outcomes }, merge)
    and grouping.accounts_for(outcomes, standing)
    and (every number in affected { number < outcomes.size })
    and has_all_failures(grouping, affected, outcomes, standing)
}

// Withdrawing the failed groups' members, and settling what's linked to them, gives the outcomes
// that settling the whole round afresh would.
proof fn a_step_is_a_settling<T: Owned + Copy, Amount: Owned + Copy>(
  grouping: Grouping,
  whole: Round<T, Amount>,
  known: Round<T, Amount>,
  last: Settling,
  next: Settling,
  outcomes: [Outcome],
  all: [Link?],
  topics: [Size],
  members: [Size],
  affected: [Size],
  merge: fn(edit [T]) -> Merged<T>,
) {
  spec before = grouping.in_play(whole, last.standing)
  spec in_play = grouping.in_play(whole, next.standing)
  spec part = known.keeping(number => affected.has(number))

  require whole.is_valid(),
    is_settled(grouping, whole, last.standing, next.standing, last.outcomes, merge)
  require are_withdrawn(grouping, members, last.standing, next.standing),
    are_marked(members, last.outcomes, next.outcomes)
  require are_links_in_play(all, grouping, whole, last.standing),
    links.are_closed(all, topics, members, affected)
  require identical(grouping.in_play(known, next.standing), in_play), part.reports(outcomes, merge)
  require every number in affected { all.get(number) is some(some(_)) and not members.has(number) }
  require every number, outcome in outcomes {
    outcome == next.outcomes[number] or part.has_number(number)
  }

  claim is_settled_in_part(grouping, whole, next.standing, affected, outcomes, merge)

  a_part_is_in_play(grouping, known, affected, next.standing)
  settlings.withdraw_failed(grouping, whole, last, next, merge)
  prove every number, outcome in outcomes {
    outcome == next.outcomes[number] or (in_play.has_number(number) and affected.has(number))
  }

  settlings.what_is_in_play_is_valid(grouping, whole, last.standing)
  withdrawing_is_removing(grouping, whole, members, last.standing, next.standing)
  regions.a_part_is_enough(before, all, topics, members, affected, last.outcomes, outcomes, merge)
  settlings.settle_again(grouping, whole, next, outcomes, merge)
}

proof fn members_are_withdrawn(
  grouping: Grouping,
  by_group: [List<Size>],
  failed: [Size],
  members: [Size],
  standing: [Bool],
  survivors: [Bool],
) {
  require are_members(by_group, grouping),
    are_members_of(members, failed, by_group),
    are_struck(failed, standing, survivors)
  claim are_withdrawn(grouping, members, standing, survivors)
}

proof fn the_rest_keep_their_links<T: Owned + Copy, Amount: Owned + Copy>(
  grouping: Grouping,
  whole: Round<T, Amount>,
  before: [Link?],
  after: [Link?],
  members: [Size],
  standing: [Bool],
  survivors: [Bool],
) {
  require are_links_in_play(before, grouping, whole, standing),
    are_withdrawn(grouping, members, standing, survivors)
  require after.size == before.size, after.size <= 1 << 48
  require every number, entry in after {
    entry == if members.has(number) { none } else { before[number] }
  }

  claim are_links_in_play(after, grouping, whole, survivors)
}

proof fn withdrawing_is_removing<T: Owned + Copy, Amount: Owned + Copy>(
  grouping: Grouping,
  whole: Round<T, Amount>,
  members: [Size],
  standing: [Bool],
  survivors: [Bool],
) {
  require are_withdrawn(grouping, members, standing, survivors)
  claim identical(
    grouping.in_play(whole, standing).keeping(number => not members.has(number)),
    grouping.in_play(whole, survivors),
  )

  filters.keepings_join(
    whole,
    number => grouping.is_in_play(number, standing),
    number => not members.has(number),
    number => grouping.is_in_play(number, survivors),
  )
}

proof fn a_part_is_in_play<T: Owned + Copy, Amount: Owned + Copy>(
  grouping: Grouping,
  round: Round<T, Amount>,
  numbers: [Size],
  survivors: [Bool],
) {
  require every number in numbers { grouping.is_in_play(number, survivors) }
  claim identical(
    grouping.in_play(round, survivors).keeping(number => numbers.has(number)),
    round.keeping(number => numbers.has(number)),
  )

  filters.keepings_join(
    round,
    number => grouping.is_in_play(number, survivors),
    number => numbers.has(number),
    number => numbers.has(number),
  )
}
