import ./helpers/rows { letters, row }

test "a chain advances if there's room at its head" {
  var array = row("abc.")
  for at in 0..3 { array.move(at, at + 1) }
  expect letters(array) == "abc."

  report = array.close()
  expect letters(array) == ".abc" and report.changed == [0, 1, 2, 3]
  expect report.outcomes == [:applied, :applied, :applied]
}

test "an item that stays holds back the whole chain behind it" {
  var array = row("abcd.")
  for at in 0..3 { array.move(at, at + 1, priority: 9) }
  report = array.close()
  expect letters(array) == "abcd." and report.changed == []
  expect report.outcomes == [:blocked, :blocked, :blocked]
}

test "the loser of a cell holds back its own chain, and not the winner's" {
  var array = row("ab.cd")
  array.move(0, 1)
  array.move(1, 2, priority: 1)
  array.move(3, 2)
  array.move(4, 3, priority: 9)
  expect array.close().outcomes == [:applied, :applied, :outranked, :blocked]
  expect letters(array) == ".abcd"
}

test "neither side wins a tie for a cell" {
  var array = row("a.b")
  array.move(0, 1)
  array.move(2, 1)
  expect array.close().outcomes == [:tied, :tied] and letters(array) == "a.b"
}

test "an item that's pulled two ways stays" {
  var array = row(".a.")
  array.move(1, 0)
  array.move(1, 2)
  expect array.close().outcomes == [:tied, :tied] and letters(array) == ".a."
}

test "the same move twice is one move" {
  var array = row("a.")
  array.move(0, 1)
  array.move(0, 1)
  expect array.close().outcomes == [:applied, :applied] and letters(array) == ".a"
}

test "a move that has lost its item doesn't compete for a cell" {
  var array = row(".a.b")
  array.move(1, 0, priority: 3)
  array.move(1, 2, priority: 2)
  array.move(3, 2, priority: 1)
  expect array.close().outcomes == [:applied, :outranked, :applied] and letters(array) == "a.b."
}

test "a blocked item doesn't fall back on another move" {
  var array = row("ab.")
  array.move(1, 0, priority: 1)
  array.move(1, 2)
  expect array.close().outcomes == [:blocked, :outranked] and letters(array) == "ab."
}

test "an item takes one step in a round" {
  var array = row("a..")
  array.move(0, 1)
  array.move(1, 2)
  expect array.close().outcomes == [:applied, :no_item] and letters(array) == ".a."
}

test "a closed loop rotates" {
  var array = row("abc")
  for at in 0..3 { array.move(at, (at + 1) % 3) }
  expect array.close().outcomes == [:applied, :applied, :applied] and letters(array) == "cab"
}

test "a chain from outside can't enter a loop or jam it, whatever its priority" {
  var array = row("abcde")
  for at in 0..3 { array.move(at, (at + 1) % 3) }
  array.move(3, 2, priority: each(-1, 0, 1))
  array.move(4, 3)
  expect array.close().outcomes == [:applied, :applied, :applied, :blocked, :blocked]
  expect letters(array) == "cabde"
}

test "a loop isn't closed if one of its items goes elsewhere" {
  var array = row("abc.")
  for at in 0..3 { array.move(at, (at + 1) % 3) }
  array.move(2, 3, priority: 1)
  expect array.close().outcomes == [:applied, :applied, :outranked, :applied]
  expect letters(array) == ".abc"
}

test "a move to its own cell holds an item in place" {
  var array = row("ab.")
  array.move(1, 1, priority: 1)
  array.move(1, 2)
  array.move(0, 1, priority: 9)
  expect array.close().outcomes == [:applied, :outranked, :blocked] and letters(array) == "ab."
}

test "a cell that gets an equal item hasn't changed" {
  var array = row("aa.")
  array.move(0, 1)
  array.move(1, 2)
  expect array.close().changed == [0, 2]
}

test "a move carries the write to its item, and the write holds if the move is blocked" {
  var array = row("a.bc")
  array.write(0, 'A')
  array.move(0, 1)
  array.write(2, 'B')
  array.move(2, 3)
  expect array.close().outcomes == [:applied, :applied, :applied, :blocked]
  expect letters(array) == ".ABc"
}

test "a cleared item makes room, and can't get away" {
  var array = row("ab.")
  array.move(0, 1)
  array.clear(1)
  array.move(1, 2, priority: 9)
  expect array.close().outcomes == [:applied, :applied, :no_item] and letters(array) == ".a."
}

test "a clear of a cell that's already empty keeps no move out" {
  var array = row("a.")
  array.move(0, 1)
  array.clear(1, priority: each(-1, 0, 1))
  array.close()
  expect letters(array) == ".a"
}

test "a write and a move compete for an empty cell" {
  (priority, after) = each((-1, ".a"), (0, "a."), (1, "ax"))
  var array = row("a.")
  array.move(0, 1)
  array.write(1, 'x', priority)
  outcomes = array.close().outcomes
  expect letters(array) == after
  expect outcomes == match priority {
    -1 => [:applied, :outranked]
    0 => [:tied, :tied]
    else => [:outranked, :applied]
  }
}
