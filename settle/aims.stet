// Finds the cells that some proposal took effect on. Only those can have changed, and comparing
// items isn't enough to tell, since one with a NaN in it differs even from itself.

part proofs/aims

import ./outcomes { Outcome }
import ./proposals { Proposals }
import ./rules/round { took_effect }

// The cells that a proposal would alter. Only a move or a swap has two.
pub data Aim { number: Size, first: Size, second: Size }

// A move to its own cell alters nothing, so it's left out.
pub fn of<T: Owned + Copy, Amount: Owned + Copy>(proposals: Proposals<T, Amount>) -> List<Aim> {
  proposals.writes.map(write => Aim { number: write.number, first: write.at, second: write.at })
    + proposals.additions.map(addition => Aim {
      number: addition.number,
      first: addition.at,
      second: addition.at,
    })
    + proposals.moves
      .filter(move => move.from != move.to)
      .map(move => Aim { number: move.number, first: move.from, second: move.to })
}

// Says for each cell whether a proposal took effect on it.
internal fn reached(aims: [Aim], outcomes: [Outcome], size: Size) -> List<Bool> {
  proved require are_in_bounds(aims, outcomes.size, size)
  claim never panics
  claim result.size == size and every at, mark in result { mark == reaches(aims, outcomes, at) }

  var is_reached = List.filled(size, false)
  for aim in aims {
    if outcomes[aim.number].took_effect() {
      is_reached[aim.first] = true
      is_reached[aim.second] = true
    }
  }

  is_reached
}
