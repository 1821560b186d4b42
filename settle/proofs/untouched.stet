// What a round leaves alone, by the rules in rules/round.stet.

import ../merging { Merged }
import ../outcomes { Outcome }
import ../rules/round { Round }
import ../rules/serving
import ../rules/traffic { Step }
import ./loops
import ./turns

// A cell that no proposal took effect on ends the round just as it began.
pub proof fn other_cells_are_untouched<T: Owned + Copy, Amount: Owned + Copy>(
  round: Round<T, Amount>,
  after: [T?],
  outcomes: [Outcome],
  merge: fn(edit [T]) -> Merged<T>,
  at: Size,
) {
  require round.ends_as(after, outcomes, merge), at < round.cells.size
  claim round.acts_on(at, outcomes) or identical(after[at], round.cells[at])

  if round.acts_on(at, outcomes) { return }

  // Its writes and additions left it alone.
  turns.refusals_change_nothing(
    round.written(at, merge).item,
    serving.offers_at(round.additions, at),
    round.adder,
  )
  prove identical(round.summed(at, merge), round.cells[at])

  // No move or swap took an item out of it, or brought one in.
  flow = round.traffic()
  prove every move in flow.moves {
    if flow.is_exchange(move) and flow.choice(move) is :applied { flow.outcome(move) is :applied }
  } by {
    loops.an_exchange_is_a_loop(flow, move)
  }

  prove every step: Step {
    if flow.is_taken(step) { (step.from == at) == (step.to == at) }
  }
}

pub proof fn moves_change_no_item<T: Owned + Copy, Amount: Owned + Copy>(
  round: Round<T, Amount>,
  merge: fn(edit [T]) -> Merged<T>,
) {
  require round.is_valid()
  claim if round.writes.size == 0 and round.additions.size == 0 {
    identical(round.unmoved(merge), round.cells)
  }
}
