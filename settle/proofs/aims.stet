// Why the aims reach just the cells that the rules say were acted on.
part of aims

pub spec fn are_in_bounds(aims: [Aim], count: Int, size: Int) -> Bool {
  every aim in aims {
    aim.number < count and aim.first < size and aim.second < size
  }
}

pub spec fn reaches(aims: [Aim], outcomes: [Outcome], at: Int) -> Bool {
  any aim in aims {
    (aim.first == at or aim.second == at) and took_effect(outcomes, aim.number)
  }
}

pub proof fn reaching_is_acting<T: Owned + Copy, Amount: Owned + Copy>(
  proposals: Proposals<T, Amount>,
  cells: [T?],
  outcomes: [Outcome],
) {
  require proposals.on(cells, outcomes.size).is_valid()
  claim are_in_bounds(of(proposals), outcomes.size, cells.size)
  claim every at in 0..cells.size {
    reaches(of(proposals), outcomes, at) == proposals.on(cells, outcomes.size).acts_on(at, outcomes)
  }
}
