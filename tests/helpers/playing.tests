// Plays the model's proposals on a real array.
import random
import rounds { Adds, Group, Report, RoundArray, Ticket }

import ./drawing { shuffled_indexes }
import ./model { Plan, Proposal, Result }

// Makes the call that a proposal stands for. Not every item can be added to, so `add` does that.
fn propose_by<T: Owned + Copy + Equal, Amount: Owned + Copy>(
  edit array: RoundArray<T, Amount>,
  proposal: Proposal,
  group: Group?,
  item: fn(Int) -> T,
  add: fn(edit RoundArray<T, Amount>, Int) -> Ticket,
) -> Ticket {
  Proposal { at, action, priority } = proposal
  match action {
    :write(number) => array.write(at, item(number), priority, group)
    :clear => array.clear(at, priority, group)
    :add(number) => add(edit array, number)
    :move(to) => array.move(at, to, priority, group)
    :swap(other) => array.swap(at, other, priority, group)
  }
}

// `item` and `amount` say what the proposal's number stands for.
pub fn propose<T: Owned + Copy + Equal + Adds<Amount>, Amount: Owned + Copy + Ordered>(
  edit array: RoundArray<T, Amount>,
  proposal: Proposal,
  group: Group?,
  item: fn(Int) -> T,
  amount: fn(Int) -> Amount,
) -> ignorable Ticket {
  propose_by(edit array, proposal, group, item, (edit same, number) => {
    same.add(proposal.at, amount(number), group, proposal.priority)
  })
}

pub fn text_of(number: Int) -> Text { "{number}" }

// A text can't be added to, so an addition stands for a write.
pub fn propose_text(
  edit array: RoundArray<Text>,
  proposal: Proposal,
  group: Group?,
) -> ignorable Ticket {
  propose_by(edit array, proposal, group, text_of, (edit same, number) => {
    same.write(proposal.at, text_of(number), proposal.priority, group)
  })
}

// Returns an array that has these lone proposals, and is ready to be closed.
pub fn proposed<T: Owned + Copy + Equal + Adds<Amount>, Amount: Owned + Copy + Ordered>(
  cells: [Int?],
  proposals: [Proposal],
  item: fn(Int) -> T,
  amount: fn(Int) -> Amount,
) -> RoundArray<T, Amount> {
  var array = RoundArray<T, Amount>.of(cells.map(cell => cell.map(item)))
  for proposal in proposals { propose(edit array, proposal, none, item, amount) }
  array
}

// Plays a round in two orders. `play_one` returns its report, and what to compare of its cells.
pub fn expect_same_when_shuffled<Cells: Owned + Equal>(
  edit rng: random.Rng,
  cells: [Int?],
  proposals: [Proposal],
  play_one: fn([Int?], [Proposal]) -> (Report, Cells),
) {
  order = shuffled_indexes(edit rng, proposals.size)
  (first, first_cells) = play_one(cells, proposals)
  (second, second_cells) = play_one(cells, order.map(index => proposals[index]))
  expect second_cells == first_cells and second.changed == first.changed
  expect second.outcomes == order.map(index => first.outcomes[index])
}

// Rounds of Ints, with their results in the model's form.

// Returns the round's result, and whether each group happened.
pub fn play_in_groups(
  edit array: RoundArray<Int>,
  plan: Plan,
  combines: Bool,
) -> (Result, List<Bool>) {
  before = copy array.cells
  groups = List.filled_by(plan.groups, _ => array.start_group())
  tickets = List.filled_by(plan.proposals.size, index => {
    group = plan.owners[index].map(owner => groups[owner])
    propose(edit array, plan.proposals[index], group, item => item, amount => amount)
  })

  expect array.cells == before
  report = if combines { array.close_combining(model.mix) } else { array.close() }
  expect tickets.map(ticket => report.outcome(ticket)) == report.outcomes
  result = Result {
    cells: array.cells,
    changed: report.changed.map(Int),
    outcomes: report.outcomes,
  }

  (result, groups.map(group => report.happened(group)))
}

pub fn played_in_groups(cells: [Int?], plan: Plan, combines: Bool) -> (Result, List<Bool>) {
  var array = RoundArray<Int>.of(cells)
  play_in_groups(edit array, plan, combines)
}

pub fn all_lone(proposals: [Proposal]) -> Plan {
  Plan { proposals, owners: List.filled(proposals.size, none), groups: 0 }
}

pub fn play(edit array: RoundArray<Int>, proposals: [Proposal], combines: Bool) -> Result {
  play_in_groups(edit array, all_lone(proposals), combines).0
}

pub fn played(cells: [Int?], proposals: [Proposal], combines: Bool) -> Result {
  played_in_groups(cells, all_lone(proposals), combines).0
}
