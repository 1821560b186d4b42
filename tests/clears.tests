// A clear that wins makes room. Each round here is played in every order, and closed in every way.
import rounds { Outcome, RoundArray }

type Proposal = write(Int, Text) | clear(Int) | move(Int, Int) | swap(Int, Int)
type Closing = by_priority | combining | combining_by_key

// A proposal, and what should become of it.
data Due { proposal: Proposal, priority: Int, outcome: Outcome }

fn due(outcome: Outcome, take proposal: Proposal, priority: Int = 0) -> Due {
  Due { proposal, priority, outcome }
}

// A dot is an empty cell.
fn cells_of(words: Str) -> List<Text?> {
  words.words().map(word => if word == "." { none } else { some("{word}") })
}

fn expect_round(before: Str, proposals: [Due], after: Str, changed: [Size]) {
  var array = RoundArray<Text>.of(cells_of(before)), left = copy proposals
  var outcomes = List<Outcome>()
  while not left.is_empty() {
    Due { proposal, priority, outcome } = left.remove(each(0..left.size))
    outcomes.push(outcome)
    match proposal {
      :write(at, item) => array.write(at, item, priority)
      :clear(at) => array.clear(at, priority)
      :move(from, to) => array.move(from, to, priority)
      :swap(a, b) => array.swap(a, b, priority)
    }
  }

  report = match each(Closing.all) {
    :by_priority => array.close()
    :combining => array.close_combining((a, b) => a + b)
    :combining_by_key => array.close_combining_by(item => item.size, (a, b) => a + b)
  }

  expect report.outcomes == outcomes
  expect array.cells == cells_of(after) and report.changed == changed
}

test "vehicles reach an exit that's cleared every round, and leave one at a time" {
  roads = ["van car bus .", ". van car bus", ". . van car", ". . . van", ". . . ."]
  last = each(0..4)
  var proposals: List<Due> = [due(:applied, :clear(3))]
  for at in last..3 { proposals.push(due(:applied, :move(at, at + 1))) }
  expect_round(roads[last], proposals, roads[last + 1], List.filled_by(4 - last, n => last + n))
}

test "a clear of an empty cell lets a move or a swap in, whatever their priorities" {
  step: Proposal = each(:move(0, 1), :swap(0, 1), :swap(1, 0))
  expect_round("a .", [due(:applied, :clear(1), each(-1, 0, 9)), due(:applied, step)], ". a", [
    0, 1,
  ])
}

test "a write that a clear outranks keeps nothing out" {
  proposals = [
    due(:applied, :clear(1), 5),
    due(:outranked, :write(1, "x"), 3),
    due(:applied, :move(0, 1)),
  ]
  expect_round(each("a .", "a b"), proposals, ". a", [0, 1])
}

test "several clears win together, and outrank a lower one" {
  proposals = [
    due(:applied, :clear(1), 5),
    due(:applied, :clear(1), 5),
    due(:outranked, :clear(1), 4),
    due(:applied, :move(0, 1), each(3..=6)),
  ]
  expect_round(each("a .", "a b"), proposals, ". a", [0, 1])
}

test "a write that ties with a clear still competes with a move for an empty cell" {
  (priority, of_writes, of_move) =
    each((0, Outcome.tied, Outcome.outranked), (5, :tied, :tied), (6, :outranked, :applied))
  proposals = [
    due(of_writes, :clear(1), 5),
    due(of_writes, :write(1, "x"), 5),
    due(of_move, :move(0, 1), priority),
  ]
  if of_move is :applied {
    expect_round("a .", proposals, ". a", [0, 1])
  } else {
    expect_round("a .", proposals, "a .", [])
  }
}

test "a write that outranks a clear and a move gets the empty cell" {
  proposals = [
    due(:outranked, :clear(1), 4),
    due(:applied, :write(1, "x"), 5),
    due(:outranked, :move(0, 1)),
  ]
  expect_round("a .", proposals, "a x", [1])
}

test "moves into a cleared cell compete only with each other" {
  proposals = [due(:applied, :clear(1), 7), due(:tied, :move(0, 1)), due(:tied, :move(2, 1))]
  expect_round("a . b", proposals, "a . b", [])
}
