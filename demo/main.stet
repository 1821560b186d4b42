// People in a corridor queue from both sides for the door in its middle. Each of them just asks to
// step toward it, and the array works out who can.
import rounds { Adds, RoundArray, Ticket }

// The older of two people goes through the door first.
data Person { name: Char, age: Int, waited: Int = 0 }

Person is Adds<Int> {
  fn plus(self, amounts: [Int]) -> Person? { Person { ..self, waited: try @waited.plus(amounts) } }
}

const door = 5

fn picture(corridor: RoundArray<Person>) -> Text {
  corridor.cells.map(cell => "{cell?.name else '.'}").join("")
}

fn play_round(edit corridor: RoundArray<Person>) {
  // Reads don't see these proposals, so it doesn't matter which way this loop runs.
  var steps = Map<Char, Ticket>()
  for at in 0..corridor.size() {
    Person { name, age, .. } = corridor.get(at) else continue
    if at == door {
      corridor.clear(at)
    } else {
      corridor.add(at, 1)
      steps[name] = corridor.move(at, at + (door - at).sign(), priority: age)
    }
  }

  report = corridor.close()
  var line = picture(corridor)
  for name, ticket in steps {
    outcome = report.outcome(ticket)
    if outcome is not :applied { line.add("  {name} {outcome}") }
  }

  if corridor.get(door) is some(next) { line.add("  {next.name} waited {next.waited}") }
  Console.print(line)
}

fn main() {
  var corridor = RoundArray<Person>.new(11)
  for (at, name, age) in [(1, 'a', 52), (3, 'b', 19), (4, 'c', 64), (6, 'd', 40), (7, 'e', 8)] {
    corridor.write(at, Person { name, age })
  }

  corridor.close()
  Console.print(picture(corridor))
  var wear = RoundArray<Int>.filled(corridor.size(), 0)
  while corridor.cells.any(cell => cell is not none) {
    for at, cell in corridor.cells {
      if cell is not none { wear.add(at, 1) }
    }

    wear.close()
    play_round(edit corridor)
  }

  Console.print("rounds stood on each cell: {wear.cells.map(cell => cell else 0)}")
}
