// The rules for groups, as claims use them. Nothing here runs.

import ../merging { Merged }
import ../outcomes { Outcome }
import ./lists { is_marked }
import ./round { Round, took_effect }

// How many groups there are, and the group of each proposal by its number. Any past the end of the
// list are lone.
pub spec data Grouping { count: Int, members: List<Size?> }

// The groups that took part in a settling, and every proposal's outcome after it.
pub spec data Settling { standing: List<Bool>, outcomes: List<Outcome> }

// A claim can't range over lists of any length unless they're in a record.
pub spec data History { settlings: List<Settling> }

pub spec fn Grouping.group_of(self, number: Int) -> Size? {
  if 0 <= number < @members.size { @members[number] } else { none }
}

// A proposal takes part in a settling if it's lone, or its group is still standing.
pub spec fn Grouping.is_in_play(self, number: Int, standing: [Bool]) -> Bool {
  @group_of(number) is not some(group) or is_marked(standing, group)
}

// The round with only the proposals that are in play.
pub spec fn Grouping.in_play<T: Owned + Copy, Amount: Owned + Copy>(
  self,
  round: Round<T, Amount>,
  standing: [Bool],
) -> Round<T, Amount> {
  Round {
    ..round,
    writes: round.writes.filter(write => @is_in_play(write.number, standing)),
    moves: round.moves.filter(move => @is_in_play(move.number, standing)),
    additions: round.additions.filter(addition => @is_in_play(addition.number, standing)),
  }
}

pub spec fn Grouping.has_failed(self, group: Int, outcomes: [Outcome]) -> Bool {
  any number, member in @members { member == group and not took_effect(outcomes, number) }
}

// Every group takes part in the first settling.
pub spec fn Grouping.is_first(self, standing: [Bool]) -> Bool {
  standing.size == @count and every stands in standing { stands }
}

// The groups that failed are withdrawn at once, for good. Their members that failed keep that
// outcome.
pub spec fn Grouping.leads_to(self, before: Settling, next: Settling) -> Bool {
  next.standing.size == @count
    and next.outcomes.size == before.outcomes.size
    and (every group, stands in next.standing {
      stands == (is_marked(before.standing, group) and not @has_failed(group, before.outcomes))
    })
    and every number, outcome in next.outcomes {
      @is_in_play(number, next.standing)
        or outcome
          == if took_effect(before.outcomes, number) { :withdrawn } else { before.outcomes[number] }
    }
}

// Each settling starts from the same cells, and follows the rules for lone proposals.
pub spec fn Grouping.are_settlings<T: Owned + Copy, Amount: Owned + Copy>(
  self,
  round: Round<T, Amount>,
  settlings: [Settling],
  merge: fn(edit [T]) -> Merged<T>,
) -> Bool {
  (every settling in settlings {
    @in_play(round, settling.standing).reports(settling.outcomes, merge)
  })
    and (settlings.size == 0 or @is_first(settlings[0].standing))
    and every index in 1..settlings.size { @leads_to(settlings[index - 1], settlings[index]) }
}

// The round's settlings lead to this one.
pub spec fn Grouping.reaches<T: Owned + Copy, Amount: Owned + Copy>(
  self,
  round: Round<T, Amount>,
  last: Settling,
  merge: fn(edit [T]) -> Merged<T>,
) -> Bool {
  any history: History {
    @are_settlings(round, history.settlings, merge)
      and identical(history.settlings.last(), some(last))
  }
}

// This is about the report alone, whatever the steps were. A member took effect just if its group
// happened.
pub spec fn Grouping.is_all_or_nothing(self, outcomes: [Outcome], happened: [Bool]) -> Bool {
  @accounts_for(outcomes, happened) and every number, member in @members {
    if member is some(group) { took_effect(outcomes, number) == is_marked(happened, group) }
  }
}

// A group that isn't standing has no member that took effect, and one that says why. Nothing else
// is withdrawn.
pub spec fn Grouping.accounts_for(self, outcomes: [Outcome], standing: [Bool]) -> Bool {
  standing.size == @count
    and (every group, stands in standing {
      stands or any number, member in @members {
        member == group
          and outcomes.get(number) is some(:outranked | :tied | :blocked | :no_item | :refused)
      }
    })
    and every number, outcome in outcomes {
      if @is_in_play(number, standing) {
        outcome is not :withdrawn
      } else {
        outcome is not (:applied | :combined)
      }
    }
}

// The one result that the rules allow. It's that of a round in which the withdrawn groups were
// never proposed.
pub spec fn Grouping.ends_as<T: Owned + Copy, Amount: Owned + Copy>(
  self,
  round: Round<T, Amount>,
  after: [T?],
  outcomes: [Outcome],
  happened: [Bool],
  merge: fn(edit [T]) -> Merged<T>,
) -> Bool {
  @reaches(round, Settling { standing: happened, outcomes }, merge)
    and @is_all_or_nothing(outcomes, happened)
    and @in_play(round, happened).ends_as(after, outcomes, merge)
    and is_permutation(after, @in_play(round, happened).unmoved(merge))
}
