// People in a corridor queue from both sides for the door in its middle. Each of them just asks to
// step toward it, and the array works out who can.
import rounds { RoundArray, Ticket }

// The older of two people goes through the door first.
data Person { name: Char, age: Int }

const door = 5

fn picture(corridor: RoundArray<Person>) -> Text {
  corridor.cells.map(cell => "{cell?.name else '.'}").join("")
}

fn play_round(edit corridor: RoundArray<Person>) {
  // Reads don't see these proposals, so it doesn't matter which way this loop runs.
  var steps = Map<Char, Ticket>()
  for at in 0..corridor.size() {
    Person { name, age } = corridor.get(at) else continue
    if at == door {
      corridor.clear(at)
    } else {
      steps[name] = corridor.move(at, at + (door - at).sign(), priority: age)
    }
  }

  report = corridor.close()
  var line = picture(corridor)
  for name, ticket in steps {
    outcome = report.outcome(ticket)
    if outcome is not :applied { line.add("  {name} {outcome}") }
  }

  Console.print(line)
}

fn main() {
  var corridor = RoundArray<Person>.new(11)
  for (at, name, age) in [(1, 'a', 52), (3, 'b', 19), (4, 'c', 64), (6, 'd', 40), (7, 'e', 8)] {
    corridor.write(at, Person { name, age })
  }

  corridor.close()
  Console.print(picture(corridor))
  while corridor.cells.any(cell => cell is not none) { play_round(edit corridor) }
}
