// Ties the lists that the stages work on to the rules in rules/traffic.stet.
part of moves

pub spec fn has_items_of<T: Exact>(traffic: Traffic, cells: [T?]) -> Bool {
  traffic.cells.size == cells.size
    and every at, cell in cells { traffic.has_item(at) == (cell is not none) }
}

// The outcomes as they should be when all of the moves are settled.
spec fn due_outcomes(traffic: Traffic, outcomes: [Outcome]) -> List<Outcome> {
  opaque

  claim result.size == outcomes.size
  claim every number, outcome in result {
    outcome == outcomes[number] or has_number(traffic.moves, number)
  }

  claim if traffic.moves.all_distinct(move => move.number) {
    every move in traffic.moves {
      move.number >= result.size or result[move.number] == traffic.outcome(move)
    }
  }

  range_list(0, outcomes.size).map(number => {
    if traffic.moves.first_where(move => move.number == number) is some(found) {
      traffic.outcome(found)
    } else {
      outcomes.get(number) else :applied
    }
  })
}

// Each outcome is what's due, unless its move is still to be judged.
spec fn is_pending(moves: [Move], outcomes: [Outcome], due: [Outcome]) -> Bool {
  outcomes.size == due.size
    and (every move in moves { move.number < due.size })
    and every number, outcome in outcomes { outcome == due[number] or has_number(moves, number) }
}

// The move is the proposed one without any empty half.
spec fn is_plain_form(traffic: Traffic, move: Move, proposed: Move) -> Bool {
  move.number == proposed.number
    and forth(move) == traffic.first_step(proposed)
    and move.is_swap == traffic.is_exchange(proposed)
}

// `moves` has the plain form of each proposal that's kept, and no others.
spec fn are_plain_forms(
  traffic: Traffic,
  moves: [Move],
  due: [Outcome],
  is_kept: fn(Move) -> Bool,
) -> Bool {
  (every proposed in traffic.moves { due.get(proposed.number) == traffic.outcome(proposed) })
    and (every move in moves {
      any proposed in traffic.moves { is_kept(proposed) and is_plain_form(traffic, move, proposed) }
    })
    and every proposed in traffic.moves {
      if is_kept(proposed) {
        any move in moves { is_plain_form(traffic, move, proposed) }
      }
    }
}

// `moves` has each step that's kept, and no others.
spec fn are_steps(
  traffic: Traffic,
  moves: [Move],
  due: [Outcome],
  is_kept: fn(Step) -> Bool,
) -> Bool {
  (every move in moves {
    is_kept(forth(move))
      and move.from < traffic.cells.size
      and move.to < traffic.cells.size
      and due.get(move.number) == traffic.journey(forth(move))
  })
    and every step: Step {
      if is_kept(step) {
        any move in moves { step == forth(move) }
      }
    }
}

spec fn has_bid_to_depart(departures: [Contest], move: Move) -> Bool {
  move.from < departures.size
    and move.to < departures.size
    and departures[move.from].has_heard(move.priority, move.to)
    and (not move.is_swap or departures[move.to].has_heard(move.priority, move.from))
}

// Whatever leads the contest for this item was really asked for.
spec fn has_only_departures(traffic: Traffic, from: Size, contest: Contest) -> Bool {
  match contest {
    :open => true
    :won(priority, to) => traffic.is_asked(Step { from, to, priority })
    :tied(priority) => any one: Size {
      any other: Size {
        one != other
          and traffic.is_asked(Step { from, to: one, priority })
          and traffic.is_asked(Step { from, to: other, priority })
      }
    }
  }
}

proof fn departure_is_fair(traffic: Traffic, contest: Contest, step: Step) {
  require traffic.is_asked(step), has_only_departures(traffic, step.from, contest)
  require every rival: Step {
    if traffic.is_asked(rival) and rival.from == step.from {
      contest.has_heard(rival.priority, rival.to)
    }
  }

  claim contest.outcome(step.priority, step.to) == traffic.departure(step)
}

// Whatever leads the contest for this cell is really on its way there.
spec fn has_only_arrivals(traffic: Traffic, to: Size, contest: Contest) -> Bool {
  match contest {
    :open => true
    :won(priority, from) => traffic.is_arriving(Step { from, to, priority })
    :tied(priority) => any one: Size {
      any other: Size {
        one != other
          and traffic.is_arriving(Step { from: one, to, priority })
          and traffic.is_arriving(Step { from: other, to, priority })
      }
    }
  }
}

pub spec fn has_bids_of_writes(traffic: Traffic, arrivals: [Contest]) -> Bool {
  arrivals.size == traffic.cells.size and every at, contest in arrivals {
    match contest {
      :open => traffic.ground(at) is not :wanted(_)
      :won(priority, choice) => choice == at and traffic.ground(at) == :wanted(priority)
      :tied(_) => false
    }
  }
}

pub spec fn has_all_bids(traffic: Traffic, arrivals: [Contest]) -> Bool {
  every step: Step {
    if traffic.is_arriving(step) {
      step.to < arrivals.size
        and arrivals[step.to].has_heard(step.priority, step.from)
        and arrivals[step.to].outcome(step.priority, step.from) == traffic.arrival(step)
    }
  }
}

spec fn are_winners(traffic: Traffic, targets: [Size?]) -> Bool {
  targets.size == traffic.cells.size and lists_just(targets, step => traffic.has_won(step))
}

pub spec fn are_taken(traffic: Traffic, targets: [Size?]) -> Bool {
  targets.size == traffic.cells.size and lists_just(targets, step => traffic.is_taken(step))
}

proof fn the_unblocked_are_taken<T: Exact>(
  traffic: Traffic,
  cells: [T?],
  wanted: [Size?],
  kept: [Size?],
) {
  require traffic.is_in_bounds(), has_items_of(traffic, cells), are_winners(traffic, wanted)
  require chains.is_subset(kept, wanted), has_room(cells, kept)
  require chains.keeps_all_that_could_go(cells, wanted, kept)
  claim every at, target in kept { (target is not none) == traffic.leaves(at) }
  claim are_taken(traffic, kept)

  leaving = kept.map(target => target is not none)
  prove traffic.can_all_go(leaving)
  prove every at, target in kept {
    if target is not none { is_marked(leaving, at) and traffic.leaves(at) }
  }

  prove every marks: List<Bool> {
    if traffic.can_all_go(marks) {
      every at, target in kept {
        if is_marked(marks, at) { target is not none }
      }
    }
  } by {
    choice = range_list(0, wanted.size)
      .map(at => if is_marked(marks, at) and at < wanted.size { wanted[at] } else { none })
    prove chains.is_subset(choice, wanted)
    prove has_room(cells, choice)
    prove chains.is_subset(choice, kept)
  }

  prove every at, target in kept { (target is not none) == traffic.leaves(at) }
}
