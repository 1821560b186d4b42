// A proposal's outcome doesn't depend on the proposals that aren't linked to it. That's why a step
// of a cascade need only settle a part of the round. Nothing here runs.

import ../links { Link, are_links_of, traffic_at, value_at }
import ../merging { Merged }
import ../outcomes { Outcome }
import ../rules/lists { is_marked }
import ../rules/round { Round }
import ../rules/serving
import ../rules/traffic { Step, Traffic }
import ../rules/writing
import ./filters
import ./tops

// Either these topics, or all of the others.
spec data Region { topics: List<Size>, is_listed: Bool }

spec fn Region.has(self, topic: Int) -> Bool {
  opaque
  links.is_among(@topics, topic) == @is_listed
}

// Taking some proposals out only changes the outcomes of those that are linked to them, and those
// can be settled on their own.
pub proof fn a_part_is_enough<T: Owned + Copy, Amount: Owned + Copy>(
  round: Round<T, Amount>,
  all: [Link?],
  topics: [Size],
  removed: [Size],
  affected: [Size],
  before: [Outcome],
  after: [Outcome],
  merge: fn(edit [T]) -> Merged<T>,
) {
  spec rest = round.keeping(number => not removed.has(number))

  require round.is_valid(),
    are_links_of(all, round),
    links.are_closed(all, topics, removed, affected)
  require round.reports(before, merge),
    rest.keeping(number => affected.has(number)).reports(after, merge)
  require every number, outcome in after {
    outcome == before[number] or removed.has(number) or affected.has(number)
  }

  claim rest.reports(after, merge)

  inside = Region { topics, is_listed: true }
  outside = Region { topics, is_listed: false }
  prove every topic: Int {
    inside.has(topic) == links.is_among(topics, topic) and outside.has(topic) != inside.has(topic)
  }

  prove rest.is_valid()
  prove every write in round.writes {
    inside.has(value_at(write.at)) == (removed.has(write.number) or affected.has(write.number))
  }

  prove every move in round.moves {
    inside.has(traffic_at(move.from)) == (removed.has(move.number) or affected.has(move.number))
  }

  prove every addition in round.additions {
    inside.has(value_at(addition.at))
      == (removed.has(addition.number) or affected.has(addition.number))
  }

  the_outside_is_unseen(round, outside, number => not removed.has(number), merge)
  the_outside_is_unseen(rest, inside, number => affected.has(number), merge)
  part = rest.keeping(number => affected.has(number))
  prove every write in rest.writes {
    after.get(write.number) == rest.write_outcome(write, merge)
  } by {
    if not affected.has(write.number) {
      // It keeps the outcome that it had. Without this step, the proof takes a long search.
      prove before.get(write.number) == round.write_outcome(write, merge)
    }
  }

  prove every addition in rest.additions {
    after.get(addition.number) == rest.addition_outcome(addition, merge)
  } by {
    if affected.has(addition.number) {
      prove after.get(addition.number) == part.addition_outcome(addition, merge)
    } else {
      // So does this.
      prove before.get(addition.number) == round.addition_outcome(addition, merge)
    }
  }
}

// No link crosses the region's border, and all of the proposals inside it are kept.
spec fn Region.is_kept<T: Owned + Copy, Amount: Owned + Copy>(
  self,
  round: Round<T, Amount>,
  is_kept: fn(Size) -> Bool,
) -> Bool {
  (every write in round.writes {
    (@has(value_at(write.at)) == @has(traffic_at(write.at))
        or (write.value is not none and round.cell(write.at) is not none))
      and (is_kept(write.number) or not @has(value_at(write.at)))
  })
    and (every move in round.moves {
      @has(traffic_at(move.from)) == @has(traffic_at(move.to))
        and (is_kept(move.number) or not @has(traffic_at(move.from)))
    })
    and every addition in round.additions {
      is_kept(addition.number) or not @has(value_at(addition.at))
    }
}

// Leaving out proposals outside a region changes no outcome inside it.
proof fn the_outside_is_unseen<T: Owned + Copy, Amount: Owned + Copy>(
  round: Round<T, Amount>,
  region: Region,
  is_kept: fn(Size) -> Bool,
  merge: fn(edit [T]) -> Merged<T>,
) {
  spec part = round.keeping(is_kept)

  require round.is_valid(), region.is_kept(round, is_kept)

  claim every write in round.writes {
    if region.has(value_at(write.at)) {
      part.write_outcome(write, merge) == round.write_outcome(write, merge)
    }
  }

  claim every move in round.moves {
    if region.has(traffic_at(move.from)) {
      part.traffic().outcome(move) == round.traffic().outcome(move)
    }
  }

  claim every addition in round.additions {
    if region.has(value_at(addition.at)) {
      part.addition_outcome(addition, merge) == round.addition_outcome(addition, merge)
    }
  }

  inside = region.traffic_marks(round.cells.size)
  prove every at in 0..round.cells.size {
    if region.has(traffic_at(at)) or region.has(value_at(at)) {
      part.ground(at) == round.ground(at)
    }
  } by {
    ground_agrees(round, region, is_kept, at)
  }

  traffic_agrees(part.traffic(), round.traffic(), inside)
  prove every at in 0..round.cells.size {
    if region.has(value_at(at)) {
      writing.top_priority(part.writes, at) == writing.top_priority(round.writes, at)
        and identical(part.written(at, merge), round.written(at, merge))
        and identical(serving.offers_at(part.additions, at), serving.offers_at(round.additions, at))
    }
  } by {
    tops.filter_keeps_top(round.writes, write => is_kept(write.number), at)
    filters.filters_join(
      round.additions,
      addition => is_kept(addition.number),
      addition => addition.at == at,
      addition => addition.at == at,
    )
  }
}

spec fn Region.traffic_marks(self, size: Int) -> List<Bool> {
  opaque

  require 0 <= size <= 1 << 48
  claim result.size == size and every at, mark in result { mark == @has(traffic_at(at)) }

  range_list(0, size).map(at => 0 <= at < size and @has(traffic_at(at)))
}

proof fn ground_agrees<T: Owned + Copy, Amount: Owned + Copy>(
  round: Round<T, Amount>,
  region: Region,
  is_kept: fn(Size) -> Bool,
  at: Size,
) {
  spec part = round.keeping(is_kept)

  require region.is_kept(round, is_kept), region.has(traffic_at(at)) or region.has(value_at(at))

  claim part.ground(at) == round.ground(at)

  if region.has(value_at(at)) {
    tops.filter_keeps_top(round.writes, write => is_kept(write.number), at)
  } else {
    // Any writes here only replace an item.
    tops.top_has_an_item(round.writes, at)
    tops.top_has_an_item(part.writes, at)
  }
}

// `small` has the same moves and cells as `big` inside, and no move crosses the border.
spec fn is_traffic_inside(small: Traffic, big: Traffic, inside: [Bool]) -> Bool {
  (every at, is_inside in inside {
    if is_inside { small.ground(at) == big.ground(at) }
  })
    and (every move in small.moves { big.moves.has(move) })
    and every move in big.moves {
      is_marked(inside, move.from) == is_marked(inside, move.to)
        and (small.moves.has(move) or not is_marked(inside, move.from))
    }
}

// The same steps pass the two tests inside, and none that passes crosses the border.
spec fn agree(inside: [Bool], one: fn(Step) -> Bool, other: fn(Step) -> Bool) -> Bool {
  every step: Step {
    if is_marked(inside, step.from) or is_marked(inside, step.to) {
      one(step) == other(step)
        and (not one(step) or (is_marked(inside, step.from) and is_marked(inside, step.to)))
    }
  }
}

spec fn marks_inside(marks: [Bool], inside: [Bool]) -> List<Bool> {
  opaque

  claim result.size == inside.size
  claim every at, mark in result { mark == (is_marked(marks, at) and inside[at]) }

  range_list(0, inside.size).map(at => is_marked(marks, at) and is_marked(inside, at))
}

proof fn choices_agree(small: Traffic, big: Traffic, inside: [Bool]) {
  require is_traffic_inside(small, big, inside)
  claim agree(inside, step => small.is_chosen(step), step => big.is_chosen(step))
  claim every move in big.moves {
    if is_marked(inside, move.from) { small.choice(move) == big.choice(move) }
  }

  prove every move in big.moves {
    if is_marked(inside, move.from) { small.choice(move) == big.choice(move) }
  }
}

proof fn a_loop_carries_over(one: Traffic, other: Traffic, inside: [Bool], at: Int) {
  require inside.size <= 1 << 48, is_marked(inside, at)
  require agree(inside, step => one.is_chosen(step), step => other.is_chosen(step))
  claim if one.is_in_loop(at) { other.is_in_loop(at) }

  prove every marks: List<Bool> {
    if one.are_loops(marks) and is_marked(marks, at) { other.is_in_loop(at) }
  } by {
    prove other.are_loops(marks_inside(marks, inside))
  }
}

proof fn leaving_carries_over(one: Traffic, other: Traffic, inside: [Bool], at: Int) {
  require inside.size <= 1 << 48, is_marked(inside, at)
  require every cell, is_inside in inside {
    if is_inside { one.ground(cell) == other.ground(cell) }
  }

  require agree(inside, step => one.has_won(step), step => other.has_won(step))
  claim if one.leaves(at) { other.leaves(at) }

  prove every marks: List<Bool> {
    if one.can_all_go(marks) and is_marked(marks, at) { other.leaves(at) }
  } by {
    prove other.can_all_go(marks_inside(marks, inside))
  }
}

proof fn traffic_agrees(small: Traffic, big: Traffic, inside: [Bool]) {
  require inside.size <= 1 << 48, is_traffic_inside(small, big, inside)
  claim every move in big.moves {
    if is_marked(inside, move.from) { small.outcome(move) == big.outcome(move) }
  }

  claim every step: Step {
    if is_marked(inside, step.to) { small.arrival(step) == big.arrival(step) }
  }

  choices_agree(small, big, inside)
  prove every at, is_inside in inside {
    if is_inside { small.is_in_loop(at) == big.is_in_loop(at) }
  } by {
    // A loop in either is one in the other.
    a_loop_carries_over(small, big, inside, at)
    a_loop_carries_over(big, small, inside, at)
  }

  prove every step: Step {
    if is_marked(inside, step.to) { small.arrival(step) == big.arrival(step) }
  }

  prove every at, is_inside in inside {
    if is_inside { small.leaves(at) == big.leaves(at) }
  } by {
    // An item that leaves in either leaves in the other.
    leaving_carries_over(small, big, inside, at)
    leaving_carries_over(big, small, inside, at)
  }
}
