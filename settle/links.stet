// Finds the proposals that can affect each other.
//
// Each cell has two topics: its traffic, which is who comes and goes, and its item's value. A
// proposal links the one or two topics that it bears on, and its outcome only depends on the
// proposals that some path of links leads to.

part proofs/links

import ./ordered_set { OrderedSet }
import ./proposals { Addition, Move, Proposals, Write }
import ./rules/lists
import ./rules/round { Round }

pub data Link { first: Int, second: Int }

pub fn traffic_at(at: Size) -> Int { 2 * at }
pub fn value_at(at: Size) -> Int { 2 * at + 1 }

// The moves don't care which item a cell holds, but only whether it has one.
pub fn of_write<T: Owned>(write: Write<T>, cell: T?) -> Link {
  replaces = write.value is not none and cell is not none
  Link {
    first: value_at(write.at),
    second: if replaces { value_at(write.at) } else { traffic_at(write.at) },
  }
}

pub fn of_move(move: Move) -> Link {
  Link { first: traffic_at(move.from), second: traffic_at(move.to) }
}

pub fn of_addition<Amount: Owned>(addition: Addition<Amount>) -> Link {
  Link { first: value_at(addition.at), second: value_at(addition.at) }
}

pub type Links {
  // Each proposal's link, by its number, until it's removed.
  pub readonly all: List<Link?>,
  // The proposals that bear on each topic. A search drops any removed ones that it meets.
  by_topic: List<List<Size>>,
  // The topics and the proposals that the latest search reached.
  pub readonly topics: OrderedSet,
  found: OrderedSet,
}
  claim @topics.limit() == @by_topic.size and @found.limit() == @all.size
  claim is_index_of(@by_topic, @all)

internal fn Links.of<T: Owned + Copy, Amount: Owned + Copy>(
  cells: [T?],
  proposals: Proposals<T, Amount>,
  count: Size,
) -> Links {
  proved require proposals.on(cells, count).is_valid()
  claim never panics
  claim are_links_of(result.all, proposals.on(cells, count))
  claim every number, entry in result.all {
    entry is none or proposals.on(cells, count).has_number(number)
  }

  all = by_number(cells, proposals, count)
  var by_topic = List.filled(2 * cells.size, List<Size>())
  for number, entry in all {
    link = entry else continue
    by_topic[link.first].push(number)
    if link.second != link.first { by_topic[link.second].push(number) }
  }

  Links { all, by_topic, topics: OrderedSet.new(2 * cells.size), found: OrderedSet.new(count) }
}

fn by_number<T: Owned + Copy, Amount: Owned + Copy>(
  cells: [T?],
  proposals: Proposals<T, Amount>,
  count: Size,
) -> List<Link?> {
  proved require proposals.on(cells, count).is_valid()
  spec round = proposals.on(cells, count)
  claim never panics
  claim are_links_of(result, round)
  claim every number, entry in result {
    if entry is some(link) { round.has_number(number) and link.is_below(2 * cells.size) }
  }

  var all = List<Link?>.filled(count, none)
  for write in proposals.writes { all[write.number] = of_write(write, cells[write.at]) }
  for move in proposals.moves { all[move.number] = of_move(move) }
  for addition in proposals.additions { all[addition.number] = of_addition(addition) }
  all
}

// Takes some proposals out, and returns those that this can affect, in ascending order. It gives up
// on finding them once it has met more topics or proposals than the limit.
internal fn Links.remove(edit self, numbers: [Size], limit: Size) -> List<Size>? {
  proved require every number in numbers { number < @all.size }
  claim never panics
  claim terminates
  claim @all.size == old @all.size and every number, entry in @all {
    entry == if numbers.has(number) { none } else { (old @all)[number] }
  }

  claim if result is some(affected) {
    lists.is_ascending(affected, number => number)
      and (every number in affected { @all.get(number) is some(some(_)) })
      and are_closed(old @all, @topics.members, numbers, affected)
  }

  @topics.clear()
  for done, number in numbers {
    invariant @all.size == old @all.size and every other, entry in @all {
      entry == if numbers[..done].has(other) { none } else { (old @all)[other] }
    }

    invariant every index in 0..done { is_inside((old @all)[numbers[index]], @topics.members) }

    if @all[number].take() is some(link) { reach(edit @topics, link) }
  }

  if not @spread(limit) { return none }
  var affected = copy @found.members
  affected.sort_by_int(number => number)
  affected
}

// Follows the links from the topics that have been reached. Returns false if it passes the limit.
fn Links.spread(edit self, limit: Size) -> Bool {
  claim never panics
  claim terminates
  claim @all == old @all and (old @topics.members).is_prefix_of(@topics.members)
  claim every number in @found.members {
    @all.get(number) is some(some(link)) and is_inside(link, @topics.members)
  }

  claim if result { are_found(@all, @topics.members, @found.members) }

  @found.clear()
  var done = 0
  while @topics.members.get(done) is some(topic) {
    decreases limit + 1 - done
    invariant @topics.limit() == @by_topic.size and @found.limit() == @all.size
    invariant is_index_of(@by_topic, @all)
    invariant 0 <= done <= @topics.members.size
      and (old @topics.members).is_prefix_of(@topics.members)
    invariant every number in @found.members {
      @all.get(number) is some(some(link)) and is_inside(link, @topics.members)
    }

    invariant are_found(@all, @topics.members[..done], @found.members)

    if @topics.members.size > limit { return false }
    spec known = @topics.members
    spec seen = @found.members
    for visited, number in @by_topic[topic] {
      invariant @topics.limit() == @by_topic.size and @found.limit() == @all.size
      invariant known.is_prefix_of(@topics.members) and seen.is_prefix_of(@found.members)
      invariant every other in @found.members {
        @all.get(other) is some(some(link)) and is_inside(link, @topics.members)
      }

      invariant every index in 0..visited {
        @all[@by_topic[topic][index]] is none or @found.members.has(@by_topic[topic][index])
      }

      if @found.members.size > limit { return false }
      if @all[number] is some(link) {
        @found.add(number)
        reach(edit @topics, link)
      }
    }

    @by_topic[topic].retain(number => @all[number] is not none)
    done += 1
  }

  true
}

fn reach(edit topics: OrderedSet, link: Link) {
  proved require link.is_below(topics.limit())
  claim never panics
  claim topics.limit() == (old topics).limit()
  claim (old topics.members).is_prefix_of(topics.members) and is_inside(link, topics.members)

  topics.add(link.first)
  topics.add(link.second)
}
