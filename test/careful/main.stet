// Plays three rounds of every kind of proposal in groups. test/careful.sh releases it with the line
// `must only panic explicitly`. With an argument, it asks the second report about an old ticket.
import rounds { Group, RoundArray, Ticket }

fn main() {
  var array = RoundArray<Int>.of([1, 2, none, 4, 5, none])
  var oldest: Ticket? = none
  for round in 0..3 {
    var tickets = List<Ticket>(), groups = List<Group>()
    for (a, b) in [(round, round + 1), (round + 3, 5), (0, 9)] {
      if not (0 <= a < array.size() and 0 <= b < array.size()) { continue }
      (changing, moving) = (array.start_group(), array.start_group())
      tickets.push(array.write(a, 7, group: changing))
      tickets.push(array.add(a, 1, group: changing))
      tickets.push(array.clear(b, group: moving))
      tickets.push(array.move(a, b, group: moving))
      tickets.push(array.swap(a, b, group: moving))
      groups.extend([changing, moving])
    }

    report = array.close()
    outcomes = tickets.map(ticket => report.outcome(ticket))
    happened = groups.map(group => report.happened(group))
    Console.print("{outcomes} {happened} {array.cells}")
    if oldest is some(ticket) and not Env.args().is_empty() { _ = report.outcome(ticket) }
    oldest = oldest else tickets.first()
  }
}
