// Groups happen wholly or not at all.
import rounds { Group, Outcome, RoundArray }

import ./helpers/examples { Due, Owner, add, clear, due, expect_round, move, swap, write }

fn transfer(owner: Owner, amount: Int, from: Int, to: Int, can_pay: Bool) -> List<Due> {
  [
    due(owner, add(from, -amount), if can_pay { :applied } else { :refused }),
    due(owner, add(to, amount), if can_pay { :applied } else { :withdrawn }),
  ]
}

fn gifts_to_neighbors(can_pay: Bool) -> List<Due> {
  transfer(:a, 4, 1, 0, can_pay)
    + transfer(:b, 4, 1, 2, can_pay)
    + [due(:lone, add(1, 1), :applied)]
}

test "a cell that can't pay both of its neighbors pays neither" {
  expect_round("0 5 0", gifts_to_neighbors(can_pay: false), [], "0 6 0", [1])
}

test "a cell that can pay both of its neighbors does" {
  expect_round("0 8 0", gifts_to_neighbors(can_pay: true), [:a, :b], "4 1 4", [0, 1, 2])
}

test "a sheep survives two wolves that tie" {
  proposals: List<Due> = [
    due(:a, clear(1), :withdrawn),
    due(:a, move(0, 1), :tied),
    due(:b, clear(1), :withdrawn),
    due(:b, move(2, 1), :tied),
  ]
  expect_round("w s v", proposals, [], "w s v", [])
}

test "the wolf with the higher priority gets the sheep" {
  proposals: List<Due> = [
    due(:a, clear(1), :applied),
    due(:a, move(0, 1, priority: 1), :applied),
    due(:b, clear(1), :withdrawn),
    due(:b, move(2, 1), :outranked),
  ]
  expect_round("w s v", proposals, [:a], ". w v", [0, 1])
}

test "one sheep feeds two wolves, unless their clears have different priorities" {
  is_ranked = each(false, true)
  proposals: List<Due> = [
    due(:a, clear(1, priority: Int(is_ranked)), :applied),
    due(:a, add(0, 5), :applied),
    due(:b, clear(1), if is_ranked { :outranked } else { :applied }),
    due(:b, add(2, 5), if is_ranked { :withdrawn } else { :applied }),
  ]
  if is_ranked {
    expect_round("1 s 1", proposals, [:a], "6 . 1", [0, 1])
  } else {
    expect_round("1 s 1", proposals, [:a, :b], "6 . 6", [0, 1, 2])
  }
}

test "a truck that's half blocked stays, and holds back the car behind it" {
  proposals: List<Due> = [
    due(:a, move(1, 2), :withdrawn),
    due(:a, move(4, 5), :blocked),
    due(:lone, move(0, 1), :blocked),
  ]
  expect_round("c t . . u r", proposals, [], "c t . . u r", [])
}

test "a truck with room for both halves moves, and the car follows" {
  proposals: List<Due> = [
    due(:a, move(1, 2), :applied),
    due(:a, move(4, 5), :applied),
    due(:lone, move(0, 1), :applied),
  ]
  expect_round("c t . . u .", proposals, [:a], ". c t . . u", [0, 1, 2, 4, 5])
}

fn there_and_back() -> List<Due> {
  [due(:a, move(0, 1, priority: 5), :withdrawn), due(:a, move(1, 0), :no_item)]
}

test "a lone proposal that lost to a withdrawn group wins" {
  expect_round("a . b", there_and_back() + [due(:lone, move(2, 1), :applied)], [], "a b .", [1, 2])
}

test "a group that lost to a withdrawn group gets no second try" {
  expect_round("a . b", there_and_back() + [due(:b, move(2, 1), :outranked)], [], "a . b", [])
}

fn relay(can_pay: Bool) -> List<Due> {
  transfer(:a, 3, 0, 1, can_pay) + transfer(:b, 3, 1, 2, can_pay) + transfer(:c, 3, 2, 3, can_pay)
}

test "transfers that each rely on the one before are withdrawn in turn" {
  expect_round("0 0 0 0", relay(can_pay: false), [], "0 0 0 0", [])
}

test "transfers that each rely on the one before all happen if the first can" {
  expect_round("3 0 0 0", relay(can_pay: true), [:a, :b, :c], "0 0 0 3", [0, 3])
}

// The odd rows are shifted by one, and their end cells stay. test/cascades.stet has a large wall.
test "the bricks of a wall only fall if nothing under them stays" {
  var wall = RoundArray<u8>.of(List<u8?>.filled(36, 1) + List<u8?>.filled(6, none))
  var bricks = List<(Int, Group)>()
  for row in 0..6 {
    for at in row * 6 + row % 2..row * 6 + 5 by 2 {
      group = wall.start_group()
      for cell in at..at + 2 { wall.move(cell, cell + 6, group: group) }
      bricks.push((at, group))
    }
  }

  report = wall.close()
  fallen = bricks.filter(((_, group)) => report.happened(group)).map(((at, _)) => at)
  expect bricks.size == 15 and fallen == [26, 31, 33]
}

test "a withdrawn write is left out of what's combined" {
  proposals: List<Due> = [
    due(:a, write(0, 10), :withdrawn),
    due(:a, add(1, 1), :no_item),
    due(:b, write(0, 20), :combined),
    due(:lone, write(0, 30), :combined),
  ]
  expect_round("1 .", proposals, [:b], "50 .", [0], [:combining, :combining_by_key])
}

test "a lone write that only tied with withdrawn groups is applied" {
  proposals: List<Due> = [
    due(:a, write(0, 10), :tied),
    due(:a, add(1, 1), :no_item),
    due(:b, write(0, 20), :tied),
    due(:lone, write(0, 30), :applied),
  ]
  expect_round("1 .", proposals, [], "30 .", [0], [:by_priority])
}

test "members of one group can tie, and the loop that it was part of then stands still" {
  proposals: List<Due> = [
    due(:a, move(0, 1), :withdrawn),
    due(:a, write(0, 'x'), :tied),
    due(:a, write(0, 'y'), :tied),
    due(:lone, move(1, 2), :blocked),
    due(:lone, move(2, 0), :blocked),
  ]
  expect_round("a b c", proposals, [], "a b c", [], [:by_priority])
}

test "a group can be part of a loop" {
  proposals: List<Due> = [
    due(:a, move(0, 1), :applied),
    due(:a, write(0, 'x'), :applied),
    due(:lone, move(1, 2), :applied),
    due(:lone, move(2, 0), :applied),
  ]
  expect_round("a b c", proposals, [:a], "c x b", [0, 1, 2])
}

test "a swap that two groups ask for happens if either group does" {
  proposals: List<Due> = [
    due(:a, swap(0, 1), :withdrawn),
    due(:a, swap(2, 3), :no_item),
    due(:b, swap(1, 0), :applied),
  ]
  expect_round("a b . .", proposals, [:b], "b a . .", [0, 1])
}

// That a winning clear makes room is a rule about each settling.
test "a clear that only wins once a group is withdrawn is too late for one that was blocked" {
  is_held = each(false, true)
  proposals: List<Due> = [
    due(:lone, clear(0), :applied),
    due(:a, write(0, 'y'), if is_held { :tied } else { :outranked }),
    due(:b, move(1, 0, priority: 1), if is_held { :blocked } else { :applied }),
  ]
  if is_held {
    expect_round("x m", proposals, [], ". m", [0])
  } else {
    expect_round(". m", proposals, [:b], "m .", [0, 1])
  }
}

// README.md warns of this, under "A group is for one array".
test "half of a group can happen if it's used in two arrays" {
  var money = RoundArray<u8>.filled(2, 5), goods = RoundArray<u8>.filled(2, 5)
  group = money.start_group()
  _ = goods.start_group()
  money.add(0, -9, group)
  goods.add(0, 4, group)
  expect money.close().outcomes == [:refused] and money.cells == [5, 5]
  expect goods.close().outcomes == [:applied] and goods.cells == [9, 5]
}

test "the same group in one array is withdrawn whole" {
  proposals = [due(:a, add(0, -9), :refused), due(:a, add(1, 4), :withdrawn)]
  expect_round("5 5", proposals, [], "5 5", [])
}

test "an empty group happens" {
  var array = RoundArray<u8>.of([1, none])
  empty = array.start_group()
  if each(false, true) { array.add(1, 1, array.start_group()) }
  report = array.close()
  expect report.happened(empty) and report.changed == [] and array.cells == [1, none]
}

test "a copy of an array has its open groups, and what joins one there stays there" {
  var original = RoundArray<Text>.of(["a", none, "b"])
  group = original.start_group()
  original.move(0, 1, group: group)
  var copied = copy original
  copied.move(2, 0, group: group)
  copied.move(2, 2, group: group)
  expect copied.close().outcomes == [:withdrawn, :tied, :tied] and copied.cells == ["a", none, "b"]

  report = original.close()
  expect report.outcomes == [:applied] and report.happened(group)
  expect original.cells == [none, "a", "b"]
}

fn thirty_times<T: Owned + Copy>(pair: [T]) -> List<T> { List.filled_by(60, at => pair[at % 2]) }

// Each of 30 groups moves an item, and clears the way for the next. The last one writes instead.
fn propose_clearing_relay(edit array: RoundArray<Text>) -> List<Group> {
  groups = List.filled_by(30, _ => array.start_group())
  for step, group in groups {
    array.move(2 * step, 2 * step + 1, group: group)
    if step < 29 { array.clear(2 * step + 3, group: group) } else { array.write(60, "c", 0, group) }
  }

  array.write(60, "b")
  array.write(60, "a")
  groups
}

test "a long cascade leaves no trace in what's combined, or in the next round" {
  start = thirty_times<Text?>(["m", "x"])
  var array = RoundArray<Text>.of(start + [some("old")])
  stuck = propose_clearing_relay(edit array)
  first = array.close_combining((a, b) => a + b)
  expect stuck.all(group => not first.happened(group))
  expect first.outcomes == thirty_times<Outcome>([:blocked, :withdrawn]) + [:combined, :combined]
  expect array.cells == start + [some("ab")] and first.changed == [60]

  freed = propose_clearing_relay(edit array)
  array.clear(1)
  second = array.close_combining((a, b) => a + b)
  expect freed.all(group => second.happened(group))
  expect second.changed.map(Int) == List.filled_by(61, at => at)
  expect array.cells == thirty_times<Text?>([none, "m"]) + [some("abc")]
}
