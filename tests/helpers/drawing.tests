// Draws random cells, proposals, groups and orders.
import random

import ./model { Action, Plan, Proposal }

// Gives `check` this many rounds. The first is crowded, and has `crowded_size` cells, and the
// others are small.
pub fn with_random_rounds(
  seed: u64,
  rounds: Int,
  crowded_size: Int,
  check: fn(edit random.Rng, [Int?], [Proposal]),
) {
  var rng = random.new(seed)
  for round in 0..rounds {
    cells = if round == 0 { mostly_full(edit rng, crowded_size) } else { random_cells(edit rng) }
    proposals = if round == 0 {
      crowded_round(edit rng, cells.size)
    } else {
      random_proposals(edit rng, cells.size)
    }

    check(edit rng, cells, proposals)
  }
}

// Small rounds.

pub fn random_cells(edit rng: random.Rng) -> List<Int?> {
  List.filled_by(1 + rng.below(8), at => if rng.below(4) == 0 { none } else { some(at) })
}

// Few values and priorities make ties common. Some rounds are mostly moves, to get long chains.
pub fn random_proposals(edit rng: random.Rng, size: Int) -> List<Proposal> {
  kinds = [8, 8, 30][rng.below(3)]
  proposals = List.filled_by(rng.below(2 * size + 3), _ => {
    action: Action = match rng.below(kinds) {
      0 | 1 => :write(rng.below(3))
      2 => :clear
      3 => :add(rng.below(3))
      4 | 8 | 9 => :swap(rng.below(size))
      else => :move(rng.below(size))
    }

    Proposal { at: rng.below(size), action, priority: rng.below(3) - 1 }
  })

  proposals + heavy_additions(edit rng, size, [-1, 0, 1, 2])
}

// In a third of the rounds, two cells get amounts so large that an Int often can't take them.
fn heavy_additions(edit rng: random.Rng, size: Int, priorities: [Int]) -> List<Proposal> {
  if rng.below(3) > 0 { return [] }
  hubs = [rng.below(size), rng.below(size)]
  List.filled_by(rng.below(12), _ => Proposal {
    at: hubs[rng.below(2)],
    action: :add((rng.below(8) - 4) * (1 << 61)),
    priority: priorities[rng.below(priorities.size)],
  })
}

// Crowded rounds.

pub fn mostly_full(edit rng: random.Rng, size: Int) -> List<Int?> {
  odds = [4, size][rng.below(2)]
  List.filled_by(size, at => if rng.below(odds) == 0 { none } else { some(at) })
}

// The moves follow a shuffle of the cells, which has long rings. The rest break some of those into
// chains, and half of them fall on two cells.
pub fn crowded_round(edit rng: random.Rng, size: Int) -> List<Proposal> {
  priorities = random_priorities(edit rng)
  var proposals = List<Proposal>()
  for at, to in shuffled_indexes(edit rng, size) {
    proposals.push(Proposal { at, action: :move(to), priority: priorities[rng.below(4)] })
  }

  hubs = [rng.below(size), rng.below(size)]
  kinds = [2, 4, 8][rng.below(3)]
  for _ in 0..rng.below([4, size, 4 * size][rng.below(3)]) {
    places = hubs.map(hub => if rng.below(2) == 0 { hub } else { rng.below(size) })
    action: Action = match rng.below(kinds) {
      0 => :write(rng.below(50))
      1 | 2 => :add(rng.below(50))
      4 => :clear
      5 => :swap(places[1])
      else => :move(places[1])
    }

    proposals.push(Proposal { at: places[0], action, priority: priorities[rng.below(4)] })
  }

  proposals + heavy_additions(edit rng, size, priorities)
}

// Two neighbors from anywhere in Int's range, and two others, so that both ties and near misses
// are common.
fn random_priorities(edit rng: random.Rng) -> List<Int> {
  near = (1 << rng.below(63)) * [-1, 1][rng.below(2)]
  [near, near + 1, -near, [Int.min_value(), 0, Int.max_value()][rng.below(3)]]
}

// Groups and orders.

// Small groups often last until a later settling, and some get no members at all.
pub fn random_plan(edit rng: random.Rng, proposals: [Proposal]) -> Plan {
  groups = 1 + rng.below(proposals.size + 1)
  odds = [2, 4, 20][rng.below(3)]
  owners = proposals.map(_ => if rng.below(odds) == 0 { none } else { some(rng.below(groups)) })
  Plan { proposals, owners, groups }
}

pub fn shuffled_indexes(edit rng: random.Rng, size: Int) -> List<Int> {
  var indexes = List.filled_by(size, index => index)
  rng.shuffle(edit indexes)
  indexes
}

pub fn renumbered(proposal: Proposal, places: [Int]) -> Proposal {
  Proposal {
    at: places[proposal.at],
    action: match proposal.action {
      :move(to) => :move(places[to])
      :swap(other) => :swap(places[other])
      else => proposal.action
    },
    priority: proposal.priority,
  }
}

// Puts each cell at its place, to go with proposals that are renumbered by the same places.
pub fn scattered(cells: [Int?], places: [Int]) -> List<Int?> {
  var moved = copy cells
  for at, cell in cells { moved[places[at]] = cell }
  moved
}
