// The rules for groups, as claims use them. Nothing here runs.

import ./additions { Addition }
import ./merging { Merged }
import ./moves { Move }
import ./outcomes { Outcome }
import ./proofs/filters
import ./renumbering { Numbering }
import ./rules { Round, took_effect }
import ./rules/lists { is_marked }
import ./writes { Write }

// How many groups there are, and the group of each proposal by its number. Any past the end of the
// list are lone.
pub spec data Grouping { count: Int, members: List<Size?> }

// The groups that took part in a settling, and every proposal's outcome after it.
pub spec data Settling { standing: List<Bool>, outcomes: List<Outcome> }

// A claim can't range over lists of any length unless they're in a record.
spec data History { settlings: List<Settling> }

pub spec fn Grouping.group_of(self, number: Int) -> Size? {
  if 0 <= number < @members.size { @members[number] } else { none }
}

// A proposal takes part in a settling if it's lone, or its group is still standing.
pub spec fn Grouping.is_in_play(self, number: Int, standing: [Bool]) -> Bool {
  @group_of(number) is not some(group) or is_marked(standing, group)
}

// The round with only the proposals that are in play.
pub spec fn Grouping.in_play<T: Owned + Copy, Amount: Owned + Copy>(
  self,
  round: Round<T, Amount>,
  standing: [Bool],
) -> Round<T, Amount> {
  Round {
    ..round,
    writes: round.writes.filter(write => @is_in_play(write.number, standing)),
    moves: round.moves.filter(move => @is_in_play(move.number, standing)),
    additions: round.additions.filter(addition => @is_in_play(addition.number, standing)),
  }
}

pub spec fn Grouping.has_failed(self, group: Int, outcomes: [Outcome]) -> Bool {
  any number, member in @members { member == group and not took_effect(outcomes, number) }
}

// Every group takes part in the first settling.
pub spec fn Grouping.is_first(self, standing: [Bool]) -> Bool {
  standing.size == @count and every stands in standing { stands }
}

// The groups that failed are withdrawn at once, for good. Their members that failed keep that
// outcome.
pub spec fn Grouping.leads_to(self, before: Settling, next: Settling) -> Bool {
  next.standing.size == @count
    and next.outcomes.size == before.outcomes.size
    and (every group, stands in next.standing {
      stands == (is_marked(before.standing, group) and not @has_failed(group, before.outcomes))
    })
    and every number, outcome in next.outcomes {
      @is_in_play(number, next.standing)
        or outcome
          == if took_effect(before.outcomes, number) { :withdrawn } else { before.outcomes[number] }
    }
}

// Each settling starts from the same cells, and follows the rules for lone proposals.
pub spec fn Grouping.are_settlings<T: Owned + Copy, Amount: Owned + Copy>(
  self,
  round: Round<T, Amount>,
  settlings: [Settling],
  merge: fn(edit [T]) -> Merged<T>,
) -> Bool {
  (every settling in settlings {
    @in_play(round, settling.standing).reports(settling.outcomes, merge)
  })
    and (settlings.size == 0 or @is_first(settlings[0].standing))
    and every index in 1..settlings.size { @leads_to(settlings[index - 1], settlings[index]) }
}

// The round's settlings lead to this one.
pub spec fn Grouping.reaches<T: Owned + Copy, Amount: Owned + Copy>(
  self,
  round: Round<T, Amount>,
  last: Settling,
  merge: fn(edit [T]) -> Merged<T>,
) -> Bool {
  any history: History {
    @are_settlings(round, history.settlings, merge)
      and identical(history.settlings.last(), some(last))
  }
}

// This is about the report alone, whatever the steps were. A member took effect just if its group
// happened.
pub spec fn Grouping.is_all_or_nothing(self, outcomes: [Outcome], happened: [Bool]) -> Bool {
  @accounts_for(outcomes, happened) and every number, member in @members {
    if member is some(group) { took_effect(outcomes, number) == is_marked(happened, group) }
  }
}

// A group that isn't standing has no member that took effect, and one that says why. Nothing else
// is withdrawn.
pub spec fn Grouping.accounts_for(self, outcomes: [Outcome], standing: [Bool]) -> Bool {
  standing.size == @count
    and (every group, stands in standing {
      stands or any number, member in @members {
        member == group
          and outcomes.get(number) is some(:outranked | :tied | :blocked | :no_item | :refused)
      }
    })
    and every number, outcome in outcomes {
      if @is_in_play(number, standing) {
        outcome is not :withdrawn
      } else {
        outcome is not (:applied | :combined)
      }
    }
}

// The one result that the rules allow. It's that of a round in which the withdrawn groups were
// never proposed.
pub spec fn Grouping.ends_as<T: Owned + Copy, Amount: Owned + Copy>(
  self,
  round: Round<T, Amount>,
  after: [T?],
  outcomes: [Outcome],
  happened: [Bool],
  merge: fn(edit [T]) -> Merged<T>,
) -> Bool {
  @reaches(round, Settling { standing: happened, outcomes }, merge)
    and @is_all_or_nothing(outcomes, happened)
    and @in_play(round, happened).ends_as(after, outcomes, merge)
    and is_permutation(after, @in_play(round, happened).unmoved(merge))
}

// What follows from the rules.

// If no group is withdrawn, as when there are none, the whole round is in play.
pub proof fn all_is_in_play<T: Owned + Copy, Amount: Owned + Copy>(
  grouping: Grouping,
  round: Round<T, Amount>,
  standing: [Bool],
) {
  require every member in grouping.members {
    if member is some(group) { is_marked(standing, group) }
  }

  claim identical(grouping.in_play(round, standing), round)
}

pub proof fn what_is_in_play_is_valid<T: Owned + Copy, Amount: Owned + Copy>(
  grouping: Grouping,
  round: Round<T, Amount>,
  standing: [Bool],
) {
  require round.is_valid()

  spec in_play = grouping.in_play(round, standing)
  claim in_play.is_valid()
  claim every number: Int {
    if in_play.has_number(number) { grouping.is_in_play(number, standing) }
  }
}

// The round's settlings so far followed the rules, and these groups are to take part in the next.
pub spec fn Grouping.awaits<T: Owned + Copy, Amount: Owned + Copy>(
  self,
  round: Round<T, Amount>,
  next: Settling,
  merge: fn(edit [T]) -> Merged<T>,
) -> Bool {
  @accounts_for(next.outcomes, next.standing)
    and (@is_first(next.standing)
      or any last: Settling { @reaches(round, last, merge) and @leads_to(last, next) })
}

// `survivors` says for each group whether all of its members took effect.
pub spec fn Grouping.are_survivors(self, survivors: [Bool], outcomes: [Outcome]) -> Bool {
  survivors.size == @count
    and every group, survives in survivors { survives == not @has_failed(group, outcomes) }
}

// The members of the groups that aren't standing are withdrawn, unless they failed.
pub spec fn Grouping.withdraws(
  self,
  standing: [Bool],
  before: [Outcome],
  after: [Outcome],
) -> Bool {
  after.size == before.size and every number, outcome in after {
    outcome
      == if not @is_in_play(number, standing) and took_effect(before, number) {
        :withdrawn
      } else {
        before[number]
      }
  }
}

// Withdrawing the groups that failed leads to the next settling.
pub proof fn withdraw_failed<T: Owned + Copy, Amount: Owned + Copy>(
  grouping: Grouping,
  round: Round<T, Amount>,
  last: Settling,
  next: Settling,
  merge: fn(edit [T]) -> Merged<T>,
) {
  require grouping.reaches(round, last, merge), grouping.accounts_for(last.outcomes, last.standing)
  require grouping.are_survivors(next.standing, last.outcomes)
  require grouping.withdraws(next.standing, last.outcomes, next.outcomes)
  require grouping.members.size <= last.outcomes.size
  claim grouping.awaits(round, next, merge)
}

// Settling what's in play gives the next settling, since it leaves the withdrawn outcomes alone.
pub proof fn settle_again<T: Owned + Copy, Amount: Owned + Copy>(
  grouping: Grouping,
  round: Round<T, Amount>,
  before: Settling,
  outcomes: [Outcome],
  merge: fn(edit [T]) -> Merged<T>,
) {
  spec in_play = grouping.in_play(round, before.standing)
  spec next = Settling { ..before, outcomes }

  require round.is_valid(), grouping.awaits(round, before, merge)
  require in_play.reports(outcomes, merge), outcomes.size == before.outcomes.size
  require every number, outcome in outcomes {
    outcome == before.outcomes[number] or in_play.has_number(number)
  }

  claim grouping.reaches(round, next, merge)
  claim grouping.accounts_for(outcomes, before.standing)

  rules.settling_withdraws_nothing(in_play, outcomes, merge)
  what_is_in_play_is_valid(grouping, round, before.standing)
  if grouping.is_first(before.standing) {
    prove grouping.are_settlings(round, History { settlings: [next] }.settlings, merge)
    return
  }

  prove every history: History {
    if grouping.are_settlings(round, history.settlings, merge)
        and history.settlings.last() is some(last)
        and grouping.leads_to(last, before) {
      grouping.reaches(round, next, merge)
    }
  } by {
    longer = History { settlings: history.settlings + [next] }
    prove grouping.are_settlings(round, longer.settlings, merge)
  }
}

// Withdrawing some groups and then some more is the same as withdrawing them all at once.
pub proof fn withdrawals_add_up<T: Owned + Copy, Amount: Owned + Copy>(
  grouping: Grouping,
  round: Round<T, Amount>,
  more: [Bool],
  fewer: [Bool],
) {
  require every group, stands in fewer {
    if stands { is_marked(more, group) }
  }

  claim identical(
    grouping.in_play(grouping.in_play(round, more), fewer),
    grouping.in_play(round, fewer),
  )

  filters.filter_twice(
    round.writes,
    write => grouping.is_in_play(write.number, more),
    write => grouping.is_in_play(write.number, fewer),
  )
  filters.filter_twice(
    round.moves,
    move => grouping.is_in_play(move.number, more),
    move => grouping.is_in_play(move.number, fewer),
  )
  filters.filter_twice(
    round.additions,
    addition => grouping.is_in_play(addition.number, more),
    addition => grouping.is_in_play(addition.number, fewer),
  )
}

pub proof fn what_is_in_play_agrees<T: Owned + Copy, Amount: Owned + Copy>(
  grouping: Grouping,
  map: Numbering,
  small: Round<T, Amount>,
  big: Round<T, Amount>,
  standing: [Bool],
) {
  require map.is_same_round(small, big)
  claim map.is_same_round(grouping.in_play(small, standing), grouping.in_play(big, standing))

  what_is_in_play_is_valid(grouping, small, standing)
  filters.filter_agrees(
    small.writes,
    write => Write { ..write, at: map.position(write.at) },
    write => grouping.is_in_play(write.number, standing),
  )
  filters.filter_agrees(
    small.moves,
    move => Move { ..move, from: map.position(move.from), to: map.position(move.to) },
    move => grouping.is_in_play(move.number, standing),
  )
  filters.filter_agrees(
    small.additions,
    addition => Addition { ..addition, at: map.position(addition.at) },
    addition => grouping.is_in_play(addition.number, standing),
  )
}

// Settling the sites by these rules, and putting them back, settles the whole array by them.
pub proof fn ending_agrees<T: Owned + Copy, Amount: Owned + Copy>(
  grouping: Grouping,
  map: Numbering,
  small: Round<T, Amount>,
  big: Round<T, Amount>,
  named: [T?],
  after: [T?],
  outcomes: [Outcome],
  happened: [Bool],
  merge: fn(edit [T]) -> Merged<T>,
) {
  require map.is_same_round(small, big), map.is_spread(named, big.cells, after)
  require grouping.ends_as(small, named, outcomes, happened, merge)
  claim grouping.ends_as(big, after, outcomes, happened, merge)

  prove every history: History {
    if grouping.are_settlings(small, history.settlings, merge) {
      grouping.are_settlings(big, history.settlings, merge)
    }
  } by {
    prove every settling in history.settlings {
      grouping.in_play(big, settling.standing).reports(settling.outcomes, merge)
    } by {
      what_is_in_play_agrees(grouping, map, small, big, settling.standing)
      renumbering.reports_agree(
        map,
        grouping.in_play(small, settling.standing),
        grouping.in_play(big, settling.standing),
        settling.outcomes,
        merge,
      )
    }
  }

  renumbering.ending_agrees(
    map,
    grouping.in_play(small, happened),
    grouping.in_play(big, happened),
    named,
    after,
    outcomes,
    merge,
  )
}
