// Checks that a long cascade of withdrawals doesn't pay for the rest of the round at every step.
import rounds { Group, Outcome, Report, RoundArray }

// A round may take this many times as long as it would if all of its proposals were lone. Settling
// any of these afresh for each step takes several times as long as that.
const most_settlings = 100

type Problem = wrong_result(Text) | too_slow(Text)

Problem is Shown {
  fn text(self) -> Text {
    match self {
      :wrong_result(shape) => "wrong result for {shape}"
      :too_slow(shape) => "{shape} took as long as {most_settlings} settlings, or more"
    }
  }
}

type Builder { array: RoundArray<u8>, uses_groups: Bool, groups: List<Group> = [] }

fn Builder.start_group(edit self) -> Group? {
  if not @uses_groups { return none }
  @groups.push(@array.start_group())
  @groups.last()
}

fn measure(
  shape: Str,
  cells: [u8?],
  propose: fn(edit Builder),
  is_right: fn(Report, [Bool]) -> Bool,
) {
  var lone = Builder { array: RoundArray.of(cells), uses_groups: false }
  var grouped = Builder { array: RoundArray.of(cells), uses_groups: true }
  start = Clock.monotonic()
  propose(edit lone)
  lone.array.close()
  middle = Clock.monotonic()
  propose(edit grouped)
  report = grouped.array.close()
  (once, taken) = (middle - start, Clock.monotonic() - middle)
  Console.print("{shape}: {taken.ms()} ms, or {once.ms()} ms without groups")
  if not is_right(report, grouped.groups.map(group => report.happened(group))) {
    fail Problem.wrong_result(shape)
  }

  if taken >= once * most_settlings { fail Problem.too_slow(shape) }
}

// Each brick is two cells wide. The odd rows are shifted by one, and their end cells stay.
fn drop_wall(edit round: Builder, side: Int) {
  for row in 0..side {
    for column in row % 2..side - 1 by 2 {
      group = round.start_group()
      at = row * side + column
      for cell in at..at + 2 { round.array.move(cell, cell + side, group: group) }
    }
  }
}

fn measure_wall() {
  measure(
    "a falling wall of 1,000 by 1,000",
    List<u8?>.filled(1_000_000, 1) + List<u8?>.filled(1000, none),
    (edit round) => drop_wall(edit round, 1000),
    (_, happened) => happened.size == 499_500 and happened.count(did => did) == 124_750,
  )
}

fn transfer(edit round: Builder, from: Int, to: Int) {
  group = round.start_group()
  round.array.add(from, -3, group)
  round.array.add(to, 3, group)
}

fn measure_transfers() {
  measure(
    "a cascade of 2,000 transfers, beside a million additions",
    List<u8?>.filled(1_002_001, 0),
    (edit round) => {
      for at in 0..2000 { transfer(edit round, at, at + 1) }
      for at in 2001..1_002_001 { round.array.add(at, 1) }
    },
    (report, _) => report.outcomes[..4000].chunks(2)
        .all(pair => { pair == [Outcome.refused, :withdrawn] })
      and report.outcomes[4000..].all(outcome => outcome is :applied)
      and report.changed.map(Int) == List.filled_by(1_000_000, n => 2001 + n),
  )
}

fn main() {
  measure_wall()
  measure_transfers()
}
