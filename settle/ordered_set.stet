// A set of numbers below some limit, which keeps them in the order that they were added. Clearing
// it costs nothing, however large the limit is.

pub type OrderedSet {
  pub readonly members: List<Size> = [],
  // The place in `members` of each number below the limit. An entry only counts if `members` agrees
  // with it, so old entries never need clearing.
  pub readonly places: List<Size>,
}
  // No number is in it twice.
  claim every place, member in @members { member < @places.size and @places[member] == place }

pub fn OrderedSet.new(limit: Size) -> OrderedSet { OrderedSet { places: List.filled(limit, 0) } }

pub fn OrderedSet.limit(self) -> Size { @places.size }

// Adds a number unless it's already a member, and returns its place either way.
pub fn OrderedSet.add(edit self, number: Size) -> ignorable Size {
  claim @members.get(result) == number and (old @members).is_prefix_of(@members)

  known = @places[number]
  if known < @members.size and @members[known] == number { return known }
  @places[number] = @members.size
  @members.push(number)
  @members.size - 1
}

pub fn OrderedSet.clear(edit self) { @members.clear() }
