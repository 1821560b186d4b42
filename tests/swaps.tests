import ./helpers/rows { letters, row }

test "a swap exchanges two cells" {
  (before, after) = each(("ab", "ba"), ("a.", ".a"), (".b", "b."))
  var array = row(before)
  array.swap(0, 1)
  report = array.close()
  expect letters(array) == after and report.outcomes == [:applied] and report.changed == [0, 1]
}

test "a swap of two empty cells has no item" {
  var array = row("..")
  array.swap(0, 1)
  expect array.close().outcomes == [:no_item]
}

test "two neighbors that both ask to swap do so once" {
  var array = row("ab")
  array.swap(0, 1)
  array.swap(1, 0)
  expect array.close().outcomes == [:applied, :applied] and letters(array) == "ba"
}

test "swaps that overlap are settled by priority" {
  var array = row("abc")
  array.swap(0, 1)
  array.swap(1, 2, priority: 1)
  expect array.close().outcomes == [:outranked, :applied] and letters(array) == "acb"
}

test "swaps that overlap and tie are both cancelled" {
  var array = row("abc")
  array.swap(0, 1)
  array.swap(1, 2)
  expect array.close().outcomes == [:tied, :tied] and letters(array) == "abc"
}

test "half of a swap doesn't go ahead, even into a cell that's vacated" {
  var array = row("ab.")
  array.swap(0, 1)
  array.move(1, 2, priority: 1)
  expect array.close().outcomes == [:outranked, :applied] and letters(array) == "a.b"
}

test "a swap that ties at one end and loses at the other was outranked" {
  (a, b) = each((1, 2), (2, 1))
  var array = row(".ab.")
  array.swap(a, b)
  array.move(1, 0)
  array.move(2, 3, priority: 1)
  expect array.close().outcomes == [:outranked, :tied, :applied]
}

test "a move into a swap is blocked, and doesn't stop it" {
  var array = row("abc")
  array.swap(0, 1)
  array.move(2, 1, priority: 9)
  expect array.close().outcomes == [:applied, :blocked] and letters(array) == "bac"
}

test "a chain can follow an item that swaps with an empty cell" {
  var array = row("ab.")
  array.swap(2, 1)
  array.move(0, 1)
  expect array.close().outcomes == [:applied, :applied] and letters(array) == ".ab"
}
