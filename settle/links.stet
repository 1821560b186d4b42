// Finds the proposals that can affect each other.
//
// Each cell has two topics: its traffic, which is who comes and goes, and its item's value. A
// proposal links the one or two topics that it bears on, and its outcome only depends on the
// proposals that some path of links leads to.

import ./additions { Addition }
import ./moves { Move }
import ./round { Proposals }
import ./rules { Round }
import ./sites { Sites }
import ./writes { Write }

pub data Link { first: Int, second: Int }

pub fn traffic_at(at: Size) -> Int { 2 * at }
pub fn value_at(at: Size) -> Int { 2 * at + 1 }

// The moves don't care which item a cell holds, but only whether it has one.
pub fn of_write<T: Owned>(write: Write<T>, cell: T?) -> Link {
  replaces = write.value is not none and cell is not none
  Link {
    first: value_at(write.at),
    second: if replaces { value_at(write.at) } else { traffic_at(write.at) },
  }
}

pub fn of_move(move: Move) -> Link {
  Link { first: traffic_at(move.from), second: traffic_at(move.to) }
}

pub fn of_addition<Amount: Owned>(addition: Addition<Amount>) -> Link {
  Link { first: value_at(addition.at), second: value_at(addition.at) }
}

pub type Links {
  // Each proposal's link, by its number, until it's removed.
  links: List<Link?>,
  // The proposals that bear on each topic. A search drops any removed ones that it meets.
  by_topic: List<List<Size>>,
  // The topics and the proposals that the latest search reached. A Sites serves as a set that keeps
  // its order, and is cleared at no cost.
  topics: Sites,
  found: Sites,
}

pub fn Links.of<T: Owned + Copy, Amount: Owned + Copy>(
  cells: [T?],
  proposals: Proposals<T, Amount>,
  count: Size,
) -> Links {
  var links = List<Link?>.filled(count, none)
  for write in proposals.writes { links[write.number] = of_write(write, cells[write.at]) }
  for move in proposals.moves { links[move.number] = of_move(move) }
  for addition in proposals.additions { links[addition.number] = of_addition(addition) }

  var by_topic = List.filled(2 * cells.size, List<Size>())
  for number, entry in links {
    link = entry else continue
    by_topic[link.first].push(number)
    if link.second != link.first { by_topic[link.second].push(number) }
  }

  Links { links, by_topic, topics: Sites.new(2 * cells.size), found: Sites.new(count) }
}

// Takes some proposals out, and returns those that this can affect, in ascending order. It gives up
// on finding them if it would have to look at more topics or proposals than the limit.
pub fn Links.remove(edit self, numbers: [Size], limit: Size) -> List<Size>? {
  @topics.clear()
  @found.clear()
  for number in numbers {
    if @links[number].take() is some(link) { reach(edit @topics, link) }
  }

  var done = 0
  while @topics.positions.get(done) is some(topic) {
    if @topics.positions.size > limit { return none }
    for number in @by_topic[topic] {
      if @found.positions.size > limit { return none }
      if @links[number] is some(link) {
        _ = @found.at(number)
        reach(edit @topics, link)
      }
    }

    @by_topic[topic].retain(number => @links[number] is not none)
    done += 1
  }

  var affected = copy @found.positions
  affected.sort_by_int(number => number)
  affected
}

fn reach(edit topics: Sites, link: Link) {
  _ = topics.at(link.first)
  _ = topics.at(link.second)
}

// The list has the link of each of the round's proposals, at its number.
pub spec fn are_links_of<T: Owned + Copy, Amount: Owned + Copy>(
  links: [Link?],
  round: Round<T, Amount>,
) -> Bool {
  links.size == round.count
    and (every write in round.writes {
      links.get(write.number) == some(some(of_write(write, round.cell(write.at))))
    })
    and (every move in round.moves { links.get(move.number) == some(some(of_move(move))) })
    and every addition in round.additions {
      links.get(addition.number) == some(some(of_addition(addition)))
    }
}

// No link leaves these topics, and the links among them are just those of these two sets of
// proposals.
pub spec fn are_closed(links: [Link?], topics: [Size], removed: [Size], affected: [Size]) -> Bool {
  every number, entry in links {
    if entry is some(link) {
      is_among(topics, link.first) == is_among(topics, link.second)
        and is_among(topics, link.first) == (removed.has(number) or affected.has(number))
    }
  }
}

pub spec fn is_among(topics: [Size], topic: Int) -> Bool {
  any other in topics { other == topic }
}
