// What large.stet and cascades.stet share.
import rounds { Outcome, Report, RoundArray }

type WrongResult { shape: Text }

WrongResult is Shown {
  fn text(self) -> Text { "wrong result for {@shape}" }
}

// Prints and returns how long `play` takes, and fails if what it leaves isn't right.
pub fn measure<State: Owned>(
  shape: Str,
  take state: State,
  play: fn(edit State) -> Report,
  is_right: fn(State, Report) -> Bool,
) -> ignorable Duration {
  start = Clock.monotonic()
  report = play(edit state)
  taken = Clock.monotonic() - start
  Console.print("{shape}: {taken.ms()} ms")
  if not is_right(state, report) { fail WrongResult { shape } }
  taken
}

pub fn propose_transfer(edit array: RoundArray<u8>, from: Int, to: Int, uses_groups: Bool = true) {
  group = if uses_groups { some(array.start_group()) } else { none }
  array.add(from, -1, group)
  array.add(to, 1, group)
}

// Each transfer passes on what the one before it brings, and the first has nothing to pass on. So
// they're withdrawn one at a time, and the round takes one more settling than there are steps.
pub fn propose_cascade(edit array: RoundArray<u8>, steps: Int, uses_groups: Bool = true) {
  for at in 0..steps { propose_transfer(edit array, at, at + 1, uses_groups) }
}

pub fn is_only_cascade_withdrawn(report: Report, steps: Int) -> Bool {
  report.outcomes[..2 * steps].chunks(2).all(pair => pair == [Outcome.refused, :withdrawn])
    and report.outcomes[2 * steps..].all(outcome => outcome is :applied)
}
