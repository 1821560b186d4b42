// Checks that a long cascade of withdrawals doesn't pay for the rest of the round at every step.
import rounds { Group, Outcome, Report, RoundArray }

import ./timing { is_only_cascade_withdrawn, measure, propose_cascade }

// A round may take this many times as long as it would if all of its proposals were lone. Settling
// any of these afresh for each step takes several times as long as that.
const most_settlings = 100

// A busy machine may hold a round up for this long.
const slack = 300ms

type TooSlow { shape: Text }

TooSlow is Shown {
  fn text(self) -> Text {
    "{@shape} took as long as {most_settlings} settlings, or more"
  }
}

type Builder { array: RoundArray<u8>, uses_groups: Bool, groups: List<Group> = [] }

fn Builder.start_group(edit self) -> Group? {
  if not @uses_groups { return none }
  @groups.push(@array.start_group())
  @groups.last()
}

fn Builder.play(edit self, propose: fn(edit Builder)) -> Report {
  propose(edit self)
  @array.close()
}

// Times a round with its groups and without them. `is_right` is told which of the Builder's groups
// happened.
fn expect_few_settlings(
  shape: Str,
  cells: [u8?],
  propose: fn(edit Builder),
  is_right: fn(Report, [Bool]) -> Bool,
) {
  lone = Builder { array: RoundArray.of(cells), uses_groups: false }
  grouped = Builder { array: RoundArray.of(cells), uses_groups: true }
  once =
    measure("{shape}, without groups", lone, (edit round) => round.play(propose), (_, _) => true)
  taken = measure(
    shape,
    grouped,
    (edit round) => round.play(propose),
    (round, report) => {
      is_right(report, round.groups.map(group => report.happened(group)))
    },
  )

  if taken >= once * most_settlings + slack { fail TooSlow { shape } }
}

// Each brick is two cells wide. The odd rows are shifted by one, and their end cells stay.
fn drop_wall(edit round: Builder, side: Int) {
  for row in 0..side {
    for column in row % 2..side - 1 by 2 {
      group = round.start_group()
      at = row * side + column
      for cell in at..at + 2 { round.array.move(cell, cell + side, group: group) }
    }
  }
}

fn measure_wall() {
  expect_few_settlings(
    "a falling wall of 1,000 by 1,000",
    List<u8?>.filled(1_000_000, 1) + List<u8?>.filled(1000, none),
    (edit round) => drop_wall(edit round, 1000),
    (_, happened) => happened.size == 499_500 and happened.count(did => did) == 124_750,
  )
}

fn measure_transfers() {
  expect_few_settlings(
    "a cascade of 2,000 transfers, beside a million additions",
    List<u8?>.filled(1_002_001, 0),
    (edit round) => {
      propose_cascade(edit round.array, 2000, round.uses_groups)
      for at in 2001..1_002_001 { round.array.add(at, 1) }
    },
    (report, _) => is_only_cascade_withdrawn(report, 2000)
      and report.changed.map(Int) == List.filled_by(1_000_000, n => 2001 + n),
  )
}

// How a step of a cascade makes way for the next.
type Handover = credit | write | clear | vacate

// What else the round has. No step can affect any of it.
type Beside = additions | writes | loop_of_moves | groups | failed_groups | belt

const steps = 4000
const others = 200_000

// Each step has four cells: a purse, a mover, a blocker and a gap. It needs the step before it to
// fill its purse or to take its blocker away, and nothing does that for the first.
fn propose_step(edit round: Builder, handover: Handover, step: Int) {
  group = round.start_group()
  (here, next) = (4 * step, 4 * step + 4)
  match handover {
    :credit | :write => round.array.add(here, -3, group)
    :clear | :vacate => round.array.move(here + 1, here + 2, group: group)
  }

  match handover {
    :credit => round.array.add(next, 3, group)
    :write => round.array.write(next, 3, group: group)
    :clear => round.array.clear(next + 2, group: group)
    :vacate => round.array.move(next + 2, next + 3, group: group)
  }
}

fn propose_beside(edit round: Builder, beside: Beside) {
  first = 4 * steps + 4
  for number in 0..others {
    (at, next) = (first + number, first + (number + 1) % others)
    match beside {
      :additions => round.array.add(at, 1)
      :writes => round.array.write(at, 1)
      :loop_of_moves => round.array.move(at, next)
      :groups => round.array.move(at, next, group: round.start_group())
      :failed_groups => round.array.add(first, -1000, round.start_group())

      // This loop goes through every purse. What a purse holds can't affect a move.
      :belt => round.array.move(stop_of_belt(number), stop_of_belt((number + 1) % others))
    }
  }
}

fn stop_of_belt(number: Int) -> Int {
  if number <= steps { 4 * number } else { 4 * steps + 4 + number }
}

fn measure_cascade(handover: Handover, beside: Beside) {
  cells = List.filled_by(4 * steps + 4 + others, at => {
    if at % 4 == 3 and at < 4 * steps + 4 { none } else { some(u8(0)) }
  })

  expect_few_settlings(
    "a cascade by {handover}, beside {beside}",
    cells,
    (edit round) => {
      for step in 0..steps { propose_step(edit round, handover, step) }
      propose_beside(edit round, beside)
    },
    (report, happened) => not happened[..steps].has(true)
      and report.outcomes[2 * steps..].all(outcome => {
        outcome == if beside is :failed_groups { Outcome.refused } else { :applied }
      }),
  )
}

fn main() {
  for handover in Handover.all {
    for beside in Beside.all { measure_cascade(handover, beside) }
  }

  measure_wall()
  measure_transfers()
}
