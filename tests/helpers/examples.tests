// Checks a round that's written out by hand, with what should come of it. Each is played in every
// order of its proposals and of starting its groups, and is closed in every way that it's meant
// for.
import rounds { Group, Outcome, RoundArray, Ticket }

import ./model { Proposal }
import ./playing { propose, propose_text, text_of }

pub fn write(at: Int, item: Int, priority: Int = 0) -> Proposal {
  Proposal { at, action: :write(item), priority }
}

pub fn clear(at: Int, priority: Int = 0) -> Proposal { Proposal { at, action: :clear, priority } }

pub fn add(at: Int, amount: Int, priority: Int = 0) -> Proposal {
  Proposal { at, action: :add(amount), priority }
}

pub fn move(from: Int, to: Int, priority: Int = 0) -> Proposal {
  Proposal { at: from, action: :move(to), priority }
}

pub fn swap(at: Int, other: Int, priority: Int = 0) -> Proposal {
  Proposal { at, action: :swap(other), priority }
}

// One of three groups, or none.
pub type Owner = a | b | c | lone

// A proposal, and what should become of it.
pub data Due { owner: Owner, proposal: Proposal, outcome: Outcome }

pub fn due(owner: Owner, proposal: Proposal, outcome: Outcome) -> Due {
  Due { owner, proposal, outcome }
}

pub type Closing = by_priority | combining | combining_by_key

// The items are bytes, and combining sums them.
pub fn expect_round(
  before: Str,
  proposals: [Due],
  happened: [Owner],
  after: Str,
  changed: [Size],
  closings: [Closing] = Closing.all,
) {
  expect_example(
    Example { before, proposals, happened, after, changed, closings },
    item: byte_of,
    make: (edit array, proposal, group) => propose(edit array, proposal, group, byte_of, n => n),
    key: byte => -Int(byte),
    combine: (x, y) => x + y,
  )
}

// The items are texts, and combining joins them. The proposals are lone.
pub fn expect_round_of_texts(before: Str, proposals: [Due], after: Str, changed: [Size]) {
  expect_example(
    Example { before, proposals, happened: [], after, changed, closings: Closing.all },
    item: text_of,
    make: propose_text,
    key: text => text.size,
    combine: (x, y) => x + y,
  )
}

data Example {
  before: Text,
  proposals: List<Due>,
  happened: List<Owner>,
  after: Text,
  changed: List<Size>,
  closings: List<Closing>,
}

fn expect_example<T: Owned + Copy + Ordered>(
  example: Example,
  item: fn(Int) -> T,
  make: fn(edit RoundArray<T>, Proposal, Group?) -> Ticket,
  key: pure fn(T) -> Int,
  combine: pure fn(T, T) -> T,
) {
  Example { before, proposals, happened, after, changed, closings } = example
  var array = RoundArray<T>.of(cells_of(before, item)), groups = Map<Owner, Group>()
  owners = Owner.all.filter(owner => owner is not :lone and proposals.any(p => p.owner == owner))
  for owner in in_each_order(owners) { groups[owner] = array.start_group() }

  ordered = in_each_order(proposals)
  tickets = ordered.map(one => make(edit array, one.proposal, groups.get(one.owner)))
  expect array.cells == cells_of(before, item)
  for closing in closings {
    var closed = copy array
    report = match closing {
      :by_priority => closed.close()
      :combining => closed.close_combining(combine)
      :combining_by_key => closed.close_combining_by(key, combine)
    }

    expect report.outcomes == ordered.map(one => one.outcome)
    expect tickets.map(ticket => report.outcome(ticket)) == report.outcomes
    expect closed.cells == cells_of(after, item) and report.changed == changed
    for owner, group in groups { expect report.happened(group) == happened.has(owner) }
  }
}

// A dot is an empty cell. Any other word is a number, or stands for the code of its first letter.
fn cells_of<T: Owned>(words: Str, item: fn(Int) -> T) -> List<T?> {
  words.words().map(word => if word == "." { none } else { some(item(word.to_int() else word[0])) })
}

fn byte_of(number: Int) -> u8 { u8(number) }

pub fn in_each_order<T: Owned>(take left: List<T>) -> List<T> {
  var picked = List<T>()
  while not left.is_empty() { picked.push(left.remove(each(0..left.size))) }
  picked
}
