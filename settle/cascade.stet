// Follows a cascade of withdrawals by settling only the proposals that each step can affect. It
// works out outcomes and not cells, so the whole round is settled once more when it's over.

import ./groups { Groups }
import ./links { Links }
import ./merging { Merged }
import ./outcomes { Outcome }
import ./parts { Parts }
import ./round { Proposals }

// A part of the round costs more for each proposal than the whole does, so a step that reaches more
// than one in this many is left to a whole settling.
const largest_share = 8

pub type Cascade<T: Owned + Copy, Amount: Owned + Copy> {
  parts: Parts<T, Amount>,
  links: Links,
  // The numbers of each group's members.
  by_group: List<List<Size>>,
}

internal fn Cascade.new(
  groups: Groups,
  cells: [T?],
  proposals: Proposals<T, Amount>,
  count: Size,
) -> Cascade<T, Amount> {
  var by_group = List.filled(groups.count, List<Size>())
  for number, member in groups.members {
    if member is some(group) { by_group[group].push(number) }
  }

  Cascade {
    parts: Parts.new(cells, proposals, count),
    links: Links.of(cells, proposals, count),
    by_group,
  }
}

// Goes from one settling to a later one, until no group fails or the next step is too large.
// `standing` has the groups that took part in the settling, and `left` has those that survived it.
internal fn Cascade.follow(
  edit self,
  groups: Groups,
  merge: fn(edit [T]) -> Merged<T>,
  edit standing: [Bool],
  edit left: [Bool],
  edit outcomes: [Outcome],
) {
  var failed = List<Size>()
  for group, stands in standing {
    if stands != left[group] { failed.push(group) }
  }

  while not failed.is_empty() {
    members = failed.flat_map(group => @by_group[group])
    affected = @links.remove(members, outcomes.size / largest_share) else return
    for group in failed { standing[group] = false }
    for number in members {
      if outcomes[number] is :applied | :combined { outcomes[number] = :withdrawn }
    }

    @parts.settle(affected, merge, edit outcomes)
    failed = strike_failed(groups, affected, outcomes, edit left)
  }
}

// Takes out of `left` each group that one of these proposals fails, and returns those groups.
fn strike_failed(
  groups: Groups,
  numbers: [Size],
  outcomes: [Outcome],
  edit left: [Bool],
) -> List<Size> {
  var failed = List<Size>()
  for number in numbers {
    if outcomes[number] is not (:applied | :combined)
        and groups.members.get(number) is some(some(group))
        and left[group] {
      left[group] = false
      failed.push(group)
    }
  }

  failed
}
