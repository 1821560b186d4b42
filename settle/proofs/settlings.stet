// Why the loop in groups.stet makes the settlings that rules/withdrawals.stet calls for.

import ../merging { Merged }
import ../outcomes { Outcome }
import ../proposals { Addition, Move, Write }
import ../rules/lists { is_marked }
import ../rules/round { Round, took_effect }
import ../rules/withdrawals { Grouping, History, Settling }
import ./filters
import ./renumbering { Numbering }

// If no group is withdrawn, as when there are none, the whole round is in play.
pub proof fn all_is_in_play<T: Owned + Copy, Amount: Owned + Copy>(
  grouping: Grouping,
  round: Round<T, Amount>,
  standing: [Bool],
) {
  require every member in grouping.members {
    if member is some(group) { is_marked(standing, group) }
  }

  claim identical(grouping.in_play(round, standing), round)
}

pub proof fn what_is_in_play_is_valid<T: Owned + Copy, Amount: Owned + Copy>(
  grouping: Grouping,
  round: Round<T, Amount>,
  standing: [Bool],
) {
  require round.is_valid()

  spec in_play = grouping.in_play(round, standing)
  claim in_play.is_valid()
  claim every number: Int {
    if in_play.has_number(number) { grouping.is_in_play(number, standing) }
  }
}

// The round's settlings so far followed the rules, and these groups are to take part in the next.
pub spec fn awaits<T: Owned + Copy, Amount: Owned + Copy>(
  grouping: Grouping,
  round: Round<T, Amount>,
  next: Settling,
  merge: fn(edit [T]) -> Merged<T>,
) -> Bool {
  grouping.accounts_for(next.outcomes, next.standing)
    and (grouping.is_first(next.standing) or any last: Settling {
      grouping.reaches(round, last, merge) and grouping.leads_to(last, next)
    })
}

// `survivors` says for each group whether all of its members took effect.
pub spec fn are_survivors(grouping: Grouping, survivors: [Bool], outcomes: [Outcome]) -> Bool {
  survivors.size == grouping.count
    and every group, survives in survivors { survives == not grouping.has_failed(group, outcomes) }
}

// The members of the groups that aren't standing are withdrawn, unless they failed.
pub spec fn withdraws(
  grouping: Grouping,
  standing: [Bool],
  before: [Outcome],
  after: [Outcome],
) -> Bool {
  after.size == before.size and every number, outcome in after {
    outcome
      == if not grouping.is_in_play(number, standing) and took_effect(before, number) {
        :withdrawn
      } else {
        before[number]
      }
  }
}

// Withdrawing the groups that failed leads to the next settling.
pub proof fn withdraw_failed<T: Owned + Copy, Amount: Owned + Copy>(
  grouping: Grouping,
  round: Round<T, Amount>,
  last: Settling,
  next: Settling,
  merge: fn(edit [T]) -> Merged<T>,
) {
  require grouping.reaches(round, last, merge), grouping.accounts_for(last.outcomes, last.standing)
  require are_survivors(grouping, next.standing, last.outcomes)
  require withdraws(grouping, next.standing, last.outcomes, next.outcomes)
  require grouping.members.size <= last.outcomes.size
  claim awaits(grouping, round, next, merge)
}

// Only a group's failure withdraws a proposal.
proof fn settling_withdraws_nothing<T: Owned + Copy, Amount: Owned + Copy>(
  round: Round<T, Amount>,
  outcomes: [Outcome],
  merge: fn(edit [T]) -> Merged<T>,
) {
  require round.reports(outcomes, merge)
  claim every number, outcome in outcomes {
    outcome is not :withdrawn or not round.has_number(number)
  }
}

// Settling what's in play gives the next settling, since it leaves the withdrawn outcomes alone.
pub proof fn settle_again<T: Owned + Copy, Amount: Owned + Copy>(
  grouping: Grouping,
  round: Round<T, Amount>,
  before: Settling,
  outcomes: [Outcome],
  merge: fn(edit [T]) -> Merged<T>,
) {
  spec in_play = grouping.in_play(round, before.standing)
  spec next = Settling { ..before, outcomes }

  require round.is_valid(), awaits(grouping, round, before, merge)
  require in_play.reports(outcomes, merge), outcomes.size == before.outcomes.size
  require every number, outcome in outcomes {
    outcome == before.outcomes[number] or in_play.has_number(number)
  }

  claim grouping.reaches(round, next, merge)
  claim grouping.accounts_for(outcomes, before.standing)

  settling_withdraws_nothing(in_play, outcomes, merge)
  what_is_in_play_is_valid(grouping, round, before.standing)
  if grouping.is_first(before.standing) {
    prove grouping.are_settlings(round, History { settlings: [next] }.settlings, merge)
    return
  }

  prove every history: History {
    if grouping.are_settlings(round, history.settlings, merge)
        and history.settlings.last() is some(last)
        and grouping.leads_to(last, before) {
      grouping.reaches(round, next, merge)
    }
  } by {
    longer = History { settlings: history.settlings + [next] }
    prove grouping.are_settlings(round, longer.settlings, merge)
  }
}

// Withdrawing some groups and then some more is the same as withdrawing them all at once.
pub proof fn withdrawals_add_up<T: Owned + Copy, Amount: Owned + Copy>(
  grouping: Grouping,
  round: Round<T, Amount>,
  more: [Bool],
  fewer: [Bool],
) {
  require every group, stands in fewer {
    if stands { is_marked(more, group) }
  }

  claim identical(
    grouping.in_play(grouping.in_play(round, more), fewer),
    grouping.in_play(round, fewer),
  )

  filters.keepings_join(
    round,
    number => grouping.is_in_play(number, more),
    number => grouping.is_in_play(number, fewer),
    number => grouping.is_in_play(number, fewer),
  )
}

pub proof fn what_is_in_play_agrees<T: Owned + Copy, Amount: Owned + Copy>(
  grouping: Grouping,
  map: Numbering,
  small: Round<T, Amount>,
  big: Round<T, Amount>,
  standing: [Bool],
) {
  require map.is_same_round(small, big)
  claim map.is_same_round(grouping.in_play(small, standing), grouping.in_play(big, standing))

  what_is_in_play_is_valid(grouping, small, standing)
  filters.filter_agrees(
    small.writes,
    write => Write { ..write, at: map.position(write.at) },
    write => grouping.is_in_play(write.number, standing),
  )
  filters.filter_agrees(
    small.moves,
    move => Move { ..move, from: map.position(move.from), to: map.position(move.to) },
    move => grouping.is_in_play(move.number, standing),
  )
  filters.filter_agrees(
    small.additions,
    addition => Addition { ..addition, at: map.position(addition.at) },
    addition => grouping.is_in_play(addition.number, standing),
  )
}

// Settling the sites by these rules, and putting them back, settles the whole array by them.
pub proof fn ending_agrees<T: Owned + Copy, Amount: Owned + Copy>(
  grouping: Grouping,
  map: Numbering,
  small: Round<T, Amount>,
  big: Round<T, Amount>,
  named: [T?],
  after: [T?],
  outcomes: [Outcome],
  happened: [Bool],
  merge: fn(edit [T]) -> Merged<T>,
) {
  require map.is_same_round(small, big), map.is_spread(named, big.cells, after)
  require grouping.ends_as(small, named, outcomes, happened, merge)
  claim grouping.ends_as(big, after, outcomes, happened, merge)

  prove every history: History {
    if grouping.are_settlings(small, history.settlings, merge) {
      grouping.are_settlings(big, history.settlings, merge)
    }
  } by {
    prove every settling in history.settlings {
      grouping.in_play(big, settling.standing).reports(settling.outcomes, merge)
    } by {
      what_is_in_play_agrees(grouping, map, small, big, settling.standing)
      renumbering.reports_agree(
        map,
        grouping.in_play(small, settling.standing),
        grouping.in_play(big, settling.standing),
        settling.outcomes,
        merge,
      )
    }
  }

  renumbering.ending_agrees(
    map,
    grouping.in_play(small, happened),
    grouping.in_play(big, happened),
    named,
    after,
    outcomes,
    merge,
  )
}
