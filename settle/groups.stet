// Makes each group of proposals happen wholly or not at all, by settling the round afresh until no
// group fails. The stages that settle it know nothing of groups.

import ./merging { Merged }
import ./outcomes { Outcome }
import ./round { Proposals }

pub type Groups {
  // How many have been started.
  pub readonly count: Size = 0,
  // The group of each proposal, by its number. This stops at the last one that's in a group, so a
  // round without groups pays nothing for it.
  members: List<Size?> = [],
}

pub fn Groups.new() -> Groups { Groups {} }

// Returns the new group's number.
pub fn Groups.start(edit self) -> Size {
  @count += 1
  @count - 1
}

// Puts the latest proposal in a group.
pub fn Groups.join(edit self, number: Size, group: Size) {
  @members.grow_to(number, none)
  @members.push(group)
}

// Returns whether each group happened.
internal fn Groups.settle<T: Owned + Copy, Amount: Owned + Copy>(
  self,
  edit cells: List<T?>,
  take proposals: Proposals<T, Amount>,
  merge: fn(edit [T]) -> Merged<T>,
  edit outcomes: [Outcome],
) -> List<Bool> {
  var standing = List.filled(@count, true)

  // If no group can fail, there's no need to keep the cells and the proposals for another settling.
  if @members.is_empty() {
    round.settle(edit cells, proposals, merge, edit outcomes)
    return standing
  }

  loop {
    var settled = copy cells
    round.settle(edit settled, proposals, merge, edit outcomes)
    left = @survivors(outcomes)
    if left == standing {
      cells = settled
      return standing
    }

    standing = left
    @withdraw(standing, edit proposals, edit outcomes)
  }
}

// Says for each group whether all of its members took effect. One that was withdrawn earlier still
// has the outcome that it failed with, so it never comes back.
fn Groups.survivors(self, outcomes: [Outcome]) -> List<Bool> {
  var survives = List.filled(@count, true)
  for number, member in @members {
    if member is some(group) and outcomes[number] is not (:applied | :combined) {
      survives[group] = false
    }
  }

  survives
}

// Takes out the members of each group that isn't standing. Those that failed keep their outcomes.
fn Groups.withdraw<T: Owned + Copy, Amount: Owned + Copy>(
  self,
  standing: [Bool],
  edit proposals: Proposals<T, Amount>,
  edit outcomes: [Outcome],
) {
  proposals.writes.retain(write => @is_left(write.number, standing))
  proposals.moves.retain(move => @is_left(move.number, standing))
  proposals.additions.retain(addition => @is_left(addition.number, standing))
  for number in 0..@members.size {
    if not @is_left(number, standing) and outcomes[number] is :applied | :combined {
      outcomes[number] = :withdrawn
    }
  }
}

fn Groups.is_left(self, number: Size, standing: [Bool]) -> Bool {
  if @members.get(number) is some(some(group)) { standing[group] } else { true }
}
