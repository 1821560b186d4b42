// Tries the rules for groups on random rounds.
import random
import rounds { RoundArray }

import ./helpers/drawing {
  crowded_round, mostly_full, random_cells, random_plan, random_proposals, renumbered, scattered,
  shuffled_indexes, with_random_rounds,
}
import ./helpers/model { Plan, Proposal, Result }
import ./helpers/playing { all_lone, play_in_groups, played, played_in_groups }

fn with_random_plans(seed: u64, check: fn(edit random.Rng, [Int?], Plan)) {
  with_random_rounds(seed, rounds: 30, crowded_size: 40, (edit rng, cells, proposals) => {
    plan = random_plan(edit rng, proposals)
    check(edit rng, cells, plan)
  })
}

test "round after round, with groups or without, agrees with the plain model" (
  seed: u64,
  combines: Bool,
) {
  var rng = random.new(seed), array = RoundArray<Int>.of(random_cells(edit rng))
  for _ in 0..20 {
    proposals = random_proposals(edit rng, array.size())
    plan = if rng.below(4) == 0 { all_lone(proposals) } else { random_plan(edit rng, proposals) }
    expected = model.settled_in_groups(array.cells, plan, combines)
    expect play_in_groups(edit array, plan, combines) == expected
  }
}

test "crowded rounds with groups agree with the plain model" (seed: u64, combines: Bool) {
  var rng = random.new(seed)
  cells = mostly_full(edit rng, 9 + rng.below(30))
  proposals = crowded_round(edit rng, cells.size)
  plan = random_plan(edit rng, proposals)
  expect played_in_groups(cells, plan, combines) == model.settled_in_groups(cells, plan, combines)
}

fn Plan.propose(edit self, at: Int, amount: Int, owner: Int?) {
  @proposals.push(Proposal { at, action: :add(amount), priority: 0 })
  @owners.push(owner)
}

// Adds a cascade of transfers through new cells, which can't go any lower. Some of the plan's
// groups rely on its later steps, and so are only withdrawn after many settlings.
fn light_fuse(edit rng: random.Rng, edit cells: List<Int?>, edit plan: Plan) {
  (start, steps) = (cells.size, 24)
  cells.grow_by(steps + 1, Int.min_value())
  for group in 0..plan.groups {
    if rng.below(2) == 0 { plan.propose(start + steps - rng.below(8), -1, group) }
  }

  for step in 0..steps {
    plan.propose(start + step, -1, plan.groups + step)
    plan.propose(start + step + 1, 1000, plan.groups + step)
  }

  plan.groups += steps
}

// The rest of the round decides whether a step is small enough to be settled apart from it. Its
// additions of 0 change nothing, so the model is spared them.
test "long cascades agree with the plain model, whatever is beside them" (
  seed: u64,
  combines: Bool,
) {
  with_random_rounds(seed, rounds: 10, crowded_size: 12, (edit rng, drawn_cells, proposals) => {
    var cells = copy drawn_cells, plan = random_plan(edit rng, proposals)

    // Groups last longer if the proposals that would lose at once are lone.
    if rng.below(4) > 0 {
      for index, outcome in model.settled(cells, proposals, combines).outcomes {
        if outcome is not (:applied | :combined) { plan.owners[index] = none }
      }
    }

    light_fuse(edit rng, edit cells, edit plan)
    cells.push(0)
    expected = model.settled_in_groups(cells, plan, combines)
    count = plan.proposals.size
    for _ in 0..count * [0, 2, 20, 20][rng.below(4)] { plan.propose(cells.size - 1, 0, none) }
    (result, happened) = played_in_groups(cells, plan, combines)
    expect (Result { ..result, outcomes: result.outcomes[..count] }, happened) == expected
  })
}

test "a group happens wholly, or not at all because a member failed" (seed: u64, combines: Bool) {
  with_random_plans(seed, (edit _, cells, plan) => {
    (result, happened) = played_in_groups(cells, plan, combines)
    for group, did_happen in happened {
      outcomes = plan.indexes(owner => owner == group).map(index => result.outcomes[index])
      expect outcomes.all(outcome => (outcome is :applied | :combined) == did_happen)
      expect did_happen or outcomes.any(outcome => outcome is not :withdrawn)
    }
  })
}

test "withdrawn groups leave no trace" (seed: u64, combines: Bool) {
  with_random_plans(seed, (edit _, cells, plan) => {
    (result, happened) = played_in_groups(cells, plan, combines)
    left = plan.indexes(owner => owner is not some(group) or happened[group])
    expect played(cells, left.map(index => plan.proposals[index]), combines)
      == Result { ..result, outcomes: left.map(index => result.outcomes[index]) }
  })
}

test "no order of proposals, groups or cells gives an advantage" (seed: u64, combines: Bool) {
  with_random_plans(seed, (edit rng, cells, plan) => {
    order = shuffled_indexes(edit rng, plan.proposals.size)
    numbers = shuffled_indexes(edit rng, plan.groups)
    places = shuffled_indexes(edit rng, cells.size)
    shuffled = Plan {
      proposals: order.map(index => renumbered(plan.proposals[index], places)),
      owners: order.map(index => plan.owners[index].map(owner => numbers[owner])),
      groups: plan.groups,
    }

    (first, first_happened) = played_in_groups(cells, plan, combines)
    (second, second_happened) = played_in_groups(scattered(cells, places), shuffled, combines)
    expect second.outcomes == order.map(index => first.outcomes[index])
    expect places.map(place => second.cells[place]) == first.cells
    expect second.changed == first.changed.map(at => places[at]).sorted()
    expect numbers.map(number => second_happened[number]) == first_happened
  })
}

test "a lone clear that outranks every write makes room in every settling" (
  seed: u64,
  combines: Bool,
) {
  with_random_plans(seed, (edit rng, cells, plan) => {
    at = rng.below(cells.size)
    var cleared = copy plan, start = copy cells
    for edit proposal in cleared.proposals { proposal.priority = proposal.priority.clamp(-1, 1) }
    cleared.proposals.push(Proposal { at, action: :clear, priority: 2 })
    cleared.owners.push(none)
    start[at] = 99
    (from_full, happened) = played_in_groups(start, cleared, combines)
    start[at] = none
    (from_empty, also_happened) = played_in_groups(start, cleared, combines)
    expect from_empty.cells == from_full.cells and from_empty.outcomes == from_full.outcomes
    expect also_happened == happened
  })
}

// Debits and credits are both refused here, since the amounts are near a byte's limits.
test "transfers in groups never make or lose anything" (seed: u64, is_ranked: Bool) {
  var rng = random.new(seed)
  var array = RoundArray<u8>.of(List.filled_by(12, at => u8.of(at * 25)))
  total = array.cells.sum(cell => Int(cell else 0))
  for _ in 0..30 {
    for _ in 0..rng.below(16) {
      (transfer, amount) = (array.start_group(), rng.below(150))
      for change in [-amount, amount] {
        array.add(rng.below(12), change, transfer, if is_ranked { rng.below(9) } else { 0 })
      }
    }

    array.move(rng.below(12), rng.below(12))
    array.close()
    expect array.cells.sum(cell => Int(cell else 0)) == total
  }
}
