// Terms for what the index holds, and for what a search has found.
part of links

spec fn Link.is_below(self, count: Int) -> Bool { 0 <= @first < count and 0 <= @second < count }

// Each link is listed under both of its topics.
spec fn is_index_of(by_topic: [List<Size>], all: [Link?]) -> Bool {
  (every numbers in by_topic {
    every number in numbers { number < all.size }
  })
    and every number, entry in all {
      if entry is some(link) {
        link.is_below(by_topic.size)
          and by_topic[link.first].has(number)
          and by_topic[link.second].has(number)
      }
    }
}

spec fn is_inside(entry: Link?, topics: [Size]) -> Bool {
  entry is not some(link) or (is_among(topics, link.first) and is_among(topics, link.second))
}

// Each proposal that bears on one of these topics has been found.
spec fn are_found(all: [Link?], topics: [Size], found: [Size]) -> Bool {
  every number, entry in all {
    if entry is some(link) and (is_among(topics, link.first) or is_among(topics, link.second)) {
      found.has(number)
    }
  }
}

// The list has the link of each of the round's proposals, at its number.
pub spec fn are_links_of<T: Owned + Copy, Amount: Owned + Copy>(
  links: [Link?],
  round: Round<T, Amount>,
) -> Bool {
  links.size == round.count
    and (every write in round.writes {
      links.get(write.number) == some(some(of_write(write, round.cell(write.at))))
    })
    and (every move in round.moves { links.get(move.number) == some(some(of_move(move))) })
    and every addition in round.additions {
      links.get(addition.number) == some(some(of_addition(addition)))
    }
}

// No link leaves these topics, and the links among them are just those of these two sets of
// proposals.
pub spec fn are_closed(links: [Link?], topics: [Size], removed: [Size], affected: [Size]) -> Bool {
  opaque
  links.size <= 1 << 48 and every number, entry in links {
    if entry is some(link) {
      is_among(topics, link.first) == is_among(topics, link.second)
        and is_among(topics, link.first) == (removed.has(number) or affected.has(number))
    }
  }
}

pub spec fn is_among(topics: [Size], topic: Int) -> Bool {
  any other in topics { other == topic }
}
