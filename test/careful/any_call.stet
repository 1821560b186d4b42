// A caller who has checked its positions may make any call, with any array, group, ticket or
// report. This isn't proved if some call asks its caller for more than that.
must only panic explicitly

import rounds { Group, Report, RoundArray, Ticket }

pub fn make(size: Size, cells: [Int?]) -> List<RoundArray<Int>> {
  [RoundArray.new(size), RoundArray.filled(size, 1), RoundArray.of(cells)]
}

pub fn propose(edit array: RoundArray<Int>, a: Int, b: Int, priority: Int, group: Group?) {
  if not (0 <= a < array.size() and 0 <= b < array.size()) { return }
  _ = array.start_group()
  array.write(a, array.get(b) else 0, priority, group)
  array.clear(a, priority, group)
  array.add(a, 1, group, priority)
  array.move(a, b, priority, group)
  array.swap(a, b, priority, group)
}

pub fn close(edit array: RoundArray<Int>) -> List<Report> {
  [array.close(), array.close_combining(max), array.close_combining_by(item => item, max)]
}

pub fn ask(report: Report, ticket: Ticket, group: Group) -> Bool {
  report.outcome(ticket) is :applied and report.happened(group)
}
