// What a user relies on of additions, in plain sums of the amounts that a report lists as applied.
// It follows from the rules and from how an Int is added to.

import ../adder { Adder }
import ../merging { Merged }
import ../outcomes { Outcome }
import ../proposals { Addition }
import ../rules/round { Round }
import ../rules/serving { amounts_of, amounts_with, offers_at }

// The total of a cell's applied additions that have at least this priority.
spec fn applied(proposed: [Addition<Int>], at: Int, lowest: Int, outcomes: [Outcome]) -> Int {
  proposed.sum(addition => {
    if addition.at == at
        and addition.priority >= lowest
        and outcomes.get(addition.number) == :applied {
      addition.amount
    } else {
      0
    }
  })
}

// The total of all of a cell's additions that have just this priority.
spec fn asked(proposed: [Addition<Int>], at: Int, priority: Int) -> Int {
  proposed.sum(addition => if addition.at == at and addition.priority == priority {
    addition.amount
  } else {
    0
  })
}

// An item gets exactly the additions that are reported as applied, each of them once and in full.
pub proof fn an_item_gets_what_is_applied(
  round: Round<Int, Int>,
  outcomes: [Outcome],
  merge: fn(edit [Int]) -> Merged<Int>,
  at: Size,
  item: Int,
) {
  require round.reports(outcomes, merge), round.written(at, merge).item == item
  require identical(round.adder, int_adder()), round.additions.size <= 1 << 48
  claim round.summed(at, merge) == item + applied(round.additions, at, Int.min_value(), outcomes)

  amounts = amounts_of(offers_at(round.additions, at))
  an_int_takes_what_fits(item, amounts)
  if serving.verdict_on(some(item), amounts, round.adder).outcome is :refused {
    turns_add_up(round.additions, outcomes, at, item, Int.min_value())
  } else {
    all_add_up(round.additions, outcomes, at)
  }
}

// If an addition and the others of its priority fit after the higher ones, it's applied, whatever
// lower ones there are.
pub proof fn what_fits_is_applied(
  round: Round<Int, Int>,
  outcomes: [Outcome],
  merge: fn(edit [Int]) -> Merged<Int>,
  addition: Addition<Int>,
  item: Int,
) {
  spec higher = applied(round.additions, addition.at, addition.priority + 1, outcomes)
  spec peers = asked(round.additions, addition.at, addition.priority)

  require round.reports(outcomes, merge), round.written(addition.at, merge).item == item
  require identical(round.adder, int_adder()), round.additions.size <= 1 << 48
  require round.additions.has(addition), Int.min_value() <= item + higher + peers <= Int.max_value()

  claim outcomes.get(addition.number) == :applied

  offers = offers_at(round.additions, addition.at)
  if serving.verdict_on(some(item), amounts_of(offers), round.adder).outcome is :refused {
    turns_add_up(round.additions, outcomes, addition.at, item, addition.priority + 1)
    peers_add_up(round.additions, addition.at, addition.priority)
    an_int_takes_what_fits(item + higher, amounts_with(offers, addition.priority))
  }
}

// The rest only helps to prove those two.

proof fn turns_add_up(
  proposed: [Addition<Int>],
  outcomes: [Outcome],
  at: Size,
  item: Int,
  lowest: Int,
) {
  spec offers = offers_at(proposed, at)

  require Int.min_value() <= item <= Int.max_value(), proposed.size <= 1 << 48
  require every addition in proposed {
    if addition.at == at {
      outcomes.get(addition.number)
        == serving.turn(some(item), offers, addition.priority, int_adder()).outcome
    }
  }

  decreases Int.max_value() + 1 - lowest

  claim serving.served_from(some(item), offers, lowest, int_adder())
    == item + applied(proposed, at, lowest, outcomes)

  if lowest > Int.max_value() { return }
  turns_add_up(proposed, outcomes, at, item, lowest + 1)
  peers_add_up(proposed, at, lowest)
  an_int_takes_what_fits(
    item + applied(proposed, at, lowest + 1, outcomes),
    amounts_with(offers, lowest),
  )
  one_turn_adds_up(
    proposed,
    outcomes,
    at,
    lowest,
    serving.turn(some(item), offers, lowest, int_adder()).outcome,
  )
}

proof fn one_turn_adds_up(
  proposed: [Addition<Int>],
  outcomes: [Outcome],
  at: Size,
  priority: Int,
  outcome: Outcome,
) {
  require every addition in proposed {
    if addition.at == at and addition.priority == priority {
      outcomes.get(addition.number) == outcome
    }
  }

  claim applied(proposed, at, priority, outcomes) - applied(proposed, at, priority + 1, outcomes)
    == if outcome is :applied { asked(proposed, at, priority) } else { 0 }

  if proposed.size > 0 {
    one_turn_adds_up(proposed[..proposed.size - 1], outcomes, at, priority, outcome)
  }
}

proof fn peers_add_up(proposed: [Addition<Int>], at: Size, priority: Int) {
  claim amounts_with(offers_at(proposed, at), priority).sum() == asked(proposed, at, priority)

  if proposed.size > 0 { peers_add_up(proposed[..proposed.size - 1], at, priority) }
}

proof fn all_add_up(proposed: [Addition<Int>], outcomes: [Outcome], at: Size) {
  require every addition in proposed {
    if addition.at == at { outcomes.get(addition.number) == :applied }
  }

  claim amounts_of(offers_at(proposed, at)).sum()
    == applied(proposed, at, Int.min_value(), outcomes)

  if proposed.size > 0 { all_add_up(proposed[..proposed.size - 1], outcomes, at) }
}

// The adder that an array of Ints has from its first addition on.
pub fn int_adder() -> Adder<Int, Int> {
  claim never panics
  claim terminates

  var adder = Adder<Int, Int>.new()
  adder.prepare()
  adder
}

// An Int takes the whole of some amounts if their total fits, and otherwise none of them.
proof fn an_int_takes_what_fits(item: Int, amounts: [Int]) {
  require Int.min_value() <= item <= Int.max_value(), amounts.size <= 1 << 48

  spec due = serving.verdict_on(some(item), amounts, int_adder())
  claim if Int.min_value() <= item + amounts.sum() <= Int.max_value() {
    due.outcome is :applied and due.item == item + amounts.sum()
  } else {
    due.outcome is :refused and due.item == item
  }

  _ = int_sum(item, amounts)
}

// A proof only follows the adder's stored function from code, and not from a lemma.
fn int_sum(item: Int, amounts: [Int]) -> Int? {
  claim never panics
  claim terminates
  claim result == int_adder().sum_of_copy(item, amounts)
  claim (result is not none) == (Int.min_value() <= item + amounts.sum() <= Int.max_value())
  claim if result is some(sum) { sum == item + amounts.sum() }

  int_adder().sum_of_copy(item, amounts)
}
