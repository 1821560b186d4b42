// A caller's mistake has to stop the call, since any answer to it would be a wrong one.
import rounds { RoundArray }
import sim
import tasks

fn panics(call: concurrent fn()) -> Bool {
  sim.allow_panics(1)
  tasks.isolated(call) catch _ { return true }
  false
}

test "a report only takes the tickets of its own round" {
  var array = RoundArray<Int>.new(1)
  early = array.write(0, 1)
  first = array.close()
  late = array.write(0, 2)
  second = array.close()
  expect first.outcome(early) == :applied and second.outcome(late) == :applied
  expect panics(() => { _ = first.outcome(late) })
  expect panics(() => { _ = second.outcome(early) })
}

test "every call takes the positions inside the array, and no others" {
  at = each(Int.min_value(), -1, 0, 2, 3, Int.max_value())
  call = each(0..8)
  is_refused = panics(() => {
    var array = RoundArray<Int>.filled(3, 1)
    match call {
      0 => _ = array.get(at)
      1 => array.write(at, 1)
      2 => array.clear(at)
      3 => array.add(at, 1)
      4 => array.move(at, 1)
      5 => array.move(1, at)
      6 => array.swap(at, 1)
      else => array.swap(1, at)
    }
  })

  expect is_refused == (at is not 0..=2)
}

test "a report only takes the groups of its own round" {
  var array = RoundArray<Int>.new(1)
  early = array.start_group()
  first = array.close()
  late = array.start_group()
  second = array.close()
  expect first.happened(early) and second.happened(late)
  expect panics(() => { _ = first.happened(late) })
  expect panics(() => { _ = second.happened(early) })
}

test "every proposal takes the groups of the open round, and no others" {
  is_old = each(false, true)
  call = each(0..5)
  is_refused = panics(() => {
    var array = RoundArray<Int>.filled(3, 1)
    early = array.start_group()
    array.close()
    late = array.start_group()
    group = if is_old { early } else { late }
    match call {
      0 => array.write(0, 1, group: group)
      1 => array.clear(0, group: group)
      2 => array.add(0, 1, group: group)
      3 => array.move(0, 1, group: group)
      else => array.swap(0, 1, group: group)
    }
  })

  expect is_refused == is_old
}

test "a ticket or a group from another array panics if this one has given out none" {
  call = each(0..3)
  expect panics(() => {
    var first = RoundArray<Int>.filled(1, 1), second = RoundArray<Int>.filled(1, 1)
    (ticket, group) = (first.write(0, 2), first.start_group())
    match call {
      0 => second.write(0, 2, group: group)
      1 => _ = second.close().outcome(ticket)
      else => _ = second.close().happened(group)
    }
  })
}
