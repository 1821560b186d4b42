// A slow, plain version of the rules, which judges one proposal at a time by looking at all of the
// others. It calls nothing of the package's.
import rounds { Outcome }

pub type Action = write(Int) | clear | add(Int) | move(Int) | swap(Int)
pub data Proposal { at: Int, action: Action, priority: Int }
pub data Result { cells: List<Int?>, changed: List<Int>, outcomes: List<Outcome> }

// This is neither commutative nor associative, so any difference in order shows.
pub fn mix(a: Int, b: Int) -> Int { (a * 3 + b) % 1009 }

// One item's part in a move or a swap.
data Step { from: Int, to: Int, priority: Int }

data World { cells: List<Int?>, proposals: List<Proposal>, combines: Bool, chosen: List<Step> = [] }

pub fn settled(cells: [Int?], proposals: [Proposal], combines: Bool) -> Result {
  var world = World { cells, proposals, combines }
  world.chosen = world.chosen_steps()
  var after = List.filled_by(cells.size, at => world.item_to_carry(at))
  taken = world.chosen.filter(step => world.step_outcome(step) is :applied)
  for step in taken { after[step.from] = none }
  for step in taken { after[step.to] = world.item_to_carry(step.from) }

  var changed = List<Int>()
  for at in 0..cells.size {
    if after[at] != cells[at] { changed.push(at) }
  }

  Result { cells: after, changed, outcomes: proposals.map(each_one => world.outcome(each_one)) }
}

fn World.outcome(self, proposal: Proposal) -> Outcome {
  match proposal.action {
    :write(_) | :clear => @write_outcome(proposal)
    :add(_) => @addition_outcome(proposal)
    :move(_) | :swap(_) => {
      departure = @departure_outcome(proposal)
      if departure is :applied { @step_outcome(@steps(proposal)[0]) } else { departure }
    }
  }
}

// Writes and additions.

fn World.top_writes(self, at: Int) -> List<Proposal> {
  writes = @proposals.filter(other => other.at == at and other.action is :write(_) | :clear)
  writes.filter(write => writes.all(other => other.priority <= write.priority))
}

// Its priority is higher than that of every write to its cell, or the cell has no write.
fn World.has_winning_clear(self, at: Int) -> Bool {
  writes = @proposals.filter(other => other.at == at and other.action is :write(_))
  @proposals.any(clear => {
    clear.at == at
      and clear.action is :clear
      and writes.all(write => write.priority < clear.priority)
  })
}

fn World.do_writes_meet_moves(self, at: Int) -> Bool {
  @cells[at] is none and not @has_winning_clear(at)
}

fn World.write_outcome(self, write: Proposal) -> Outcome {
  top = @top_writes(write.at)
  if not top.has(write) { return :outranked }
  if @do_writes_meet_moves(write.at) {
    entering = @chosen.filter(step => step.to == write.at)
    if entering.any(step => step.priority > write.priority) { return :outranked }
    if entering.any(step => step.priority == write.priority) { return :tied }
  }

  @outcome_among(top)
}

fn World.outcome_among(self, top: [Proposal]) -> Outcome {
  if @combines and top.size > 1 and top.all(write => write.action is :write(_)) { return :combined }
  if top.all(write => write == top[0]) { :applied } else { :tied }
}

// What a cell would hold after its writes, if no move competed with them.
fn World.after_writes(self, at: Int) -> Int? {
  top = @top_writes(at)
  if top.is_empty() or @outcome_among(top) is :tied { return @cells[at] }
  values = top.filter_map(write => if write.action is :write(v) { some(v) } else { none }).sorted()
  var value = try values.first()
  if @combines {
    for next in values[1..] { value = mix(value, next) }
  }

  value
}

fn World.written(self, at: Int) -> Int? {
  is_beaten = @top_writes(at).any(write => @write_outcome(write) is :outranked | :tied)
  if is_beaten { @cells[at] } else { @after_writes(at) }
}

fn World.total_added(self, at: Int, is_counted: fn(Int) -> Bool) -> i128 {
  @proposals.sum(other => match other.action {
    :add(amount) if other.at == at and is_counted(other.priority) => i128(amount)
    else => 0
  })
}

// Returns the item after its writes and additions, and the priorities that it refused.
fn World.served(self, at: Int) -> (Int, List<Int>)? {
  var item = try @written(at), refused = List<Int>()
  if Int.of(item + @total_added(at, _ => true)) is some(sum) { return (sum, refused) }

  var waiting = @proposals.map(other => other.priority)
  while waiting.max() is some(highest) {
    match Int.of(item + @total_added(at, priority => priority == highest)) {
      some(sum) => item = sum
      none => refused.push(highest)
    }

    waiting.retain(priority => priority < highest)
  }

  (item, refused)
}

fn World.addition_outcome(self, addition: Proposal) -> Outcome {
  (_, refused) = @served(addition.at) else return :no_item
  if refused.has(addition.priority) { :refused } else { :applied }
}

fn World.item_to_carry(self, at: Int) -> Int? { @served(at).map(((item, _)) => item) }

// Moves and swaps.

fn World.is_occupied(self, at: Int) -> Bool {
  @cells[at] is not none and @after_writes(at) is not none
}

fn World.steps(self, proposal: Proposal) -> List<Step> {
  Proposal { at, action, priority } = proposal
  steps: List<Step> = match action {
    :move(to) => [Step { from: at, to, priority }]
    :swap(to) => [Step { from: at, to, priority }, Step { from: to, to: at, priority }]
    else => []
  }

  steps.filter(step => @is_occupied(step.from))
}

fn World.departure_outcome(self, proposal: Proposal) -> Outcome {
  own = @steps(proposal)
  if own.is_empty() { return :no_item }

  var is_tied = false
  for step in own {
    for rival in @proposals.flat_map(other => @steps(other)) {
      if rival.from != step.from { continue }
      if rival.priority > step.priority { return :outranked }
      if rival.priority == step.priority and rival.to != step.to { is_tied = true }
    }
  }

  if is_tied { :tied } else { :applied }
}

fn World.chosen_steps(self) -> List<Step> {
  @proposals
    .filter(each_one => @departure_outcome(each_one) is :applied)
    .flat_map(each_one => @steps(each_one))
}

fn World.step_outcome(self, step: Step) -> Outcome {
  if is_in_loop(step.from, @chosen) { return :applied }
  if is_in_loop(step.to, @chosen) { return :blocked }

  var rivals = @chosen
    .filter(other => other.to == step.to and other.from != step.from)
    .map(other => other.priority)
  if @do_writes_meet_moves(step.to) { rivals += @top_writes(step.to).map(write => write.priority) }
  if rivals.any(priority => priority > step.priority) { return :outranked }
  if rivals.has(step.priority) { return :tied }

  if not @is_occupied(step.to) { return :applied }
  ahead = @chosen.first_where(other => other.from == step.to) else return :blocked
  if @step_outcome(ahead) is :applied { :applied } else { :blocked }
}

fn is_in_loop(start: Int, steps: [Step]) -> Bool {
  var at = start
  for _ in steps {
    at = steps.first_where(step => step.from == at)?.to else return false
    if at == start { return true }
  }

  false
}

// Groups.

// `owners` has each proposal's group, or none if it's lone.
pub data Plan { proposals: List<Proposal>, owners: List<Int?>, groups: Int }

pub fn Plan.indexes(self, is_wanted: fn(Int?) -> Bool) -> List<Int> {
  List.filled_by(@owners.size, index => index).filter(index => is_wanted(@owners[index]))
}

// Returns the round's result, and whether each group happened.
pub fn settled_in_groups(cells: [Int?], plan: Plan, combines: Bool) -> (Result, List<Bool>) {
  var withdrawn = Set<Int>(), outcomes = List.filled(plan.proposals.size, Outcome.withdrawn)
  loop {
    left = plan.indexes(owner => owner is not some(group) or not withdrawn.has(group))
    result = settled(cells, left.map(index => plan.proposals[index]), combines)
    var has_failure = false
    for place, index in left {
      if plan.owners[index] is some(group)
          and result.outcomes[place] is not (:applied | :combined) {
        outcomes[index] = result.outcomes[place]
        withdrawn.add(group)
        has_failure = true
      }
    }

    if has_failure { continue }
    for place, index in left { outcomes[index] = result.outcomes[place] }
    happened = List.filled_by(plan.groups, group => not withdrawn.has(group))
    return (Result { ..result, outcomes }, happened)
  }
}
