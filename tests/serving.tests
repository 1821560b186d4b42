// Additions that don't all fit are served by priority. Each example is played in every order.
import random
import rounds { Adds, Outcome, RoundArray }

import ./helpers/examples { Due, Owner, add, due, expect_round, in_each_order, move, write }

// A lone addition to the first cell.
fn adding(amount: Int, outcome: Outcome, priority: Int = 0) -> Due {
  due(:lone, add(0, amount, priority), outcome)
}

test "a refusal doesn't stop a lower addition from being served" {
  proposals = [adding(-4, :applied, 2), adding(-3, :refused, 1), adding(-1, :applied)]
  expect_round("5", proposals, [], "0", [0])
}

test "a negative priority is served after the default, unless there's room for both" {
  expect_round("250", [adding(4, :refused, -1), adding(3, :applied)], [], "253", [0])
  expect_round("248", [adding(4, :applied, -1), adding(3, :applied)], [], "255", [0])
}

test "priorities don't matter if the item can take all of its additions together" {
  expect_round("5", [adding(-8, :applied, 2), adding(4, :applied, 1)], [], "1", [0])
}

test "lower income doesn't pay for spending when not everything fits" {
  proposals = [adding(-8, :refused, 2), adding(4, :applied, 1), adding(-3, :applied)]
  expect_round("5", proposals, [], "6", [0])
}

test "higher income does pay for spending" {
  proposals = [adding(-8, :applied, 2), adding(4, :applied, 3), adding(-3, :refused)]
  expect_round("5", proposals, [], "1", [0])
}

// Moves 4 from the middle cell.
fn order(owner: Owner, to: Int, priority: Int, debit: Outcome, credit: Outcome) -> List<Due> {
  [due(owner, add(1, -4, priority), debit), due(owner, add(to, 4), credit)]
}

test "a cell that can't pay both groups pays the higher one" {
  proposals = order(:a, 0, 2, :applied, :applied) + order(:b, 2, 1, :refused, :withdrawn)
  expect_round("0 5 0", proposals, [:a], "4 1 0", [0, 1])
}

test "a group that was refused for the sake of a withdrawn one gets no second try" {
  proposals = order(:a, 0, 2, :withdrawn, :no_item) + order(:b, 2, 1, :refused, :withdrawn)
  expect_round(". 5 0", proposals, [], ". 5 0", [])
}

// README.md warns of this, under "A shop".
test "a customer who can't pay shuts out a lower one who can" {
  proposals = [
    due(:a, add(0, -1, priority: 1), :refused),
    due(:a, add(1, -10, priority: 1), :withdrawn),
    due(:b, add(0, -1, priority: 2), :withdrawn),
    due(:b, add(2, -10, priority: 2), :refused),
  ]
  expect_round("1 100 0", proposals, [], "1 100 0", [])
}

test "the lower customer buys if the one who can't pay doesn't order" {
  proposals = [
    due(:a, add(0, -1, priority: 1), :applied),
    due(:a, add(1, -10, priority: 1), :applied),
  ]
  expect_round("1 100 0", proposals, [:a], "0 90 0", [0, 1])
}

test "a lone addition that was refused for the sake of a withdrawn group is applied" {
  proposals =
    order(:a, 0, 2, :withdrawn, :no_item) + [due(:lone, add(1, -4, priority: 1), :applied)]
  expect_round(". 5 0", proposals, [], ". 1 0", [1])
}

test "additions of any priority are served after the write, and travel with the item" {
  proposals = [
    due(:lone, write(0, 5), :applied),
    due(:lone, move(0, 1), :applied),
    adding(-4, :applied, 1),
    adding(-2, :refused),
  ]
  expect_round("9 .", proposals, [], ". 1", [0, 1])
}

test "served additions that cancel out aren't a change" {
  proposals = [adding(-9, :refused, 2), adding(3, :applied, 1), adding(-3, :applied)]
  expect_round("5", proposals, [], "5", [])
}

test "a NaN doesn't take the amounts of other priorities with it" {
  var array = RoundArray<F64, F64>.filled(1, 1.0)
  additions = in_each_order([(0.0 / 0.0, each(1, -1)), (0.5, 0)])
  for (amount, priority) in additions { array.add(0, amount, priority: priority) }
  expect array.close().outcomes
    == additions.map(((amount, _)) => if amount.is_nan() { Outcome.refused } else { :applied })
  expect array.get(0) == 1.5
}

test "additions of one priority are refused together" {
  proposals = [adding(-4, :refused, 1), adding(each(-4, -2), :refused, 1), adding(-1, :applied)]
  expect_round("5", proposals, [], "4", [0])
}

test "additions of one priority only need their total to fit" {
  proposals = [adding(-8, :applied, 1), adding(4, :applied, 1), adding(-3, :refused)]
  expect_round("5", proposals, [], "1", [0])
}

test "additions are served in order from one end of Int's range to the other" {
  proposals = [
    adding(-3, :applied, Int.max_value()),
    adding(-3, :refused, Int.max_value() - 1),
    adding(-2, :applied, Int.min_value() + 1),
    adding(-1, :refused, Int.min_value()),
  ]
  expect_round("5", proposals, [], "0", [0])
}

test "additions to an empty cell have no item, whatever their priorities" {
  expect_round(".", [adding(-9, :no_item, 1), adding(1, :no_item)], [], ".", [])
}

// Holds up to 10, and remembers each lot of amounts that it took.
data Crate { lots: List<List<Int>> }

Crate is Adds<Int> {
  fn plus(self, amounts: [Int]) -> Crate? {
    if @lots.sum(lot => lot.sum()) + amounts.sum() > 10 { return none }
    Crate { lots: @lots + [copy amounts] }
  }
}

test "a plus of the user's own gets all of the amounts, or else those of each priority in turn" {
  last = each(1, 8)
  var array = RoundArray<Crate>.filled(1, Crate { lots: [] })
  for (amount, priority) in in_each_order([(3, 2), (2, 2), (last, 1), (4, 0)]) {
    array.add(0, amount, priority: priority)
  }

  array.close()
  lots: List<List<Int>> = if last == 1 { [[1, 2, 3, 4]] } else { [[2, 3], [4]] }
  expect array.get(0) == Crate { lots }
}

// Takes up to 10 at a time, whatever its level.
data Tank { level: Int }

Tank is Adds<Int> {
  fn plus(self, amounts: [Int]) -> Tank? {
    if amounts.sum() > 10 { none } else { Tank { level: @level + amounts.sum() } }
  }
}

// README.md warns of this.
test "a limit on one call's amounts isn't a limit on the round's" {
  var array = RoundArray<Tank>.filled(2, Tank { level: 0 })
  for priority in 0..3 { array.add(0, 10, priority: priority) }
  for _ in 0..3 { array.add(1, 10) }
  expect array.close().outcomes == [:applied, :applied, :applied, :refused, :refused, :refused]
  expect array.cells == [Tank { level: 30 }, Tank { level: 0 }]
}

// The two rules that must hold, judged from the report alone.

data Served { amount: Int, priority: Int, outcome: Outcome }

// Plays many rounds on one byte, and gives `check` what it held before and after each.
fn with_random_additions(seed: u64, check: fn(Int, [Served], Int)) {
  var rng = random.new(seed), array = RoundArray<u8>.filled(1, 100)
  for _ in 0..30 {
    before = array.get(0) else panic("nothing clears the cell")
    (reach, priorities) = ([5, 100, 300][rng.below(3)], [2, 6, 1000][rng.below(3)])
    asked = List.filled_by(rng.below([5, 60][rng.below(2)]), _ => {
      (rng.below(2 * reach + 1) - reach, rng.below(priorities) - priorities / 2)
    })

    tickets = asked.map(((amount, priority)) => array.add(0, amount, priority: priority))
    report = array.close()
    served = List.filled_by(asked.size, index => Served {
      amount: asked[index].0,
      priority: asked[index].1,
      outcome: report.outcome(tickets[index]),
    })

    check(before, served, array.get(0) else panic("nothing clears the cell"))
  }
}

fn total(served: [Served], is_counted: fn(Served) -> Bool) -> Int {
  served.filter(is_counted).sum(addition => addition.amount)
}

test "an item gets exactly the additions that are reported as applied" (seed: u64) {
  with_random_additions(seed, (before, served, after) => {
    expect after == before + total(served, addition => addition.outcome is :applied)
  })
}

test "an addition that fits after the higher ones is never refused for a lower one" (seed: u64) {
  with_random_additions(seed, (before, served, _) => {
    for addition in served {
      higher =
        total(served, other => other.priority > addition.priority and other.outcome is :applied)
      peers = total(served, other => other.priority == addition.priority)
      expect addition.outcome is :applied or before + higher + peers is not 0..=255
    }
  })
}
