// A clear that wins makes room. Each round here is played in every order, and closed in every way.
import rounds { Outcome }

import ./helpers/examples { Due, clear, due, expect_round_of_texts, move, swap, write }

test "vehicles reach an exit that's cleared every round, and leave one at a time" {
  roads = ["van car bus .", ". van car bus", ". . van car", ". . . van", ". . . ."]
  last = each(0..4)
  var proposals: List<Due> = [due(:lone, clear(3), :applied)]
  for at in last..3 { proposals.push(due(:lone, move(at, at + 1), :applied)) }
  changed = List<Size>.filled_by(4 - last, n => last + n)
  expect_round_of_texts(roads[last], proposals, roads[last + 1], changed)
}

test "a clear of an empty cell lets a move or a swap in, whatever their priorities" {
  step = each(move(0, 1), swap(0, 1), swap(1, 0))
  proposals = [due(:lone, clear(1, priority: each(-1, 0, 9)), :applied), due(:lone, step, :applied)]
  expect_round_of_texts("a .", proposals, ". a", [0, 1])
}

test "a write that a clear outranks keeps nothing out" {
  proposals = [
    due(:lone, clear(1, priority: 5), :applied),
    due(:lone, write(1, 'x', priority: 3), :outranked),
    due(:lone, move(0, 1), :applied),
  ]
  expect_round_of_texts(each("a .", "a b"), proposals, ". a", [0, 1])
}

test "several clears win together, and outrank a lower one" {
  proposals = [
    due(:lone, clear(1, priority: 5), :applied),
    due(:lone, clear(1, priority: 5), :applied),
    due(:lone, clear(1, priority: 4), :outranked),
    due(:lone, move(0, 1, priority: each(3..=6)), :applied),
  ]
  expect_round_of_texts(each("a .", "a b"), proposals, ". a", [0, 1])
}

test "a write that ties with a clear still competes with a move for an empty cell" {
  (priority, of_writes, of_move) =
    each((0, Outcome.tied, Outcome.outranked), (5, :tied, :tied), (6, :outranked, :applied))
  proposals = [
    due(:lone, clear(1, priority: 5), of_writes),
    due(:lone, write(1, 'x', priority: 5), of_writes),
    due(:lone, move(0, 1, priority), of_move),
  ]
  if of_move is :applied {
    expect_round_of_texts("a .", proposals, ". a", [0, 1])
  } else {
    expect_round_of_texts("a .", proposals, "a .", [])
  }
}

test "a write that outranks a clear and a move gets the empty cell" {
  proposals = [
    due(:lone, clear(1, priority: 4), :outranked),
    due(:lone, write(1, 'x', priority: 5), :applied),
    due(:lone, move(0, 1), :outranked),
  ]
  expect_round_of_texts("a .", proposals, "a x", [1])
}

test "moves into a cleared cell compete only with each other" {
  proposals = [
    due(:lone, clear(1, priority: 7), :applied),
    due(:lone, move(0, 1), :tied),
    due(:lone, move(2, 1), :tied),
  ]
  expect_round_of_texts("a . b", proposals, "a . b", [])
}
