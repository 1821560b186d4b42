// Numbers the cells that a round's proposals name, from 0 up. The round is then settled on a short
// list of just those cells, so its cost doesn't depend on the size of the array.

import ./ordered_set { OrderedSet }
import ./proofs/renumbering { Numbering }
import ./rules/round { is_exact_change }

// The members are the positions that have been named, and a position's place among them is its
// site.
pub type Sites { pub readonly named: OrderedSet }

pub spec fn Sites.numbering(self) -> Numbering {
  Numbering { positions: @named.members, sites: @named.places }
}

pub fn Sites.new(array_size: Size) -> Sites { Sites { named: OrderedSet.new(array_size) } }

pub fn Sites.count(self) -> Size { @named.members.size }
pub fn Sites.array_size(self) -> Size { @named.limit() }

// Returns the site at a position, which is a new one if no proposal has named that position yet.
pub fn Sites.at(edit self, position: Size) -> Size {
  claim @named.members.get(result) == position and (old @named.members).is_prefix_of(@named.members)

  @named.add(position)
}

pub fn Sites.clear(edit self) { @named.clear() }

// Copies out what each site holds.
pub fn Sites.gather<T: Owned + Copy>(self, cells: [T?]) -> List<T?> {
  require cells.size == @array_size()

  @named.members.map(position => cells[position])
}

// Puts back what each site holds now, and returns the positions that changed, in ascending order.
// It only looks for those among the sites that may differ.
internal fn Sites.scatter<T: Owned + Equal>(
  self,
  take settled: List<T?>,
  may_differ: [Bool],
  edit cells: [T?],
) -> List<Size> {
  require settled.size == @count() and cells.size == @array_size()
  spec positions = @named.members
  spec sites = @named.places
  proved require may_differ.size == settled.size and every site, position in positions {
    may_differ[site] or identical(settled[site], cells[position])
  }

  spec gathered = positions.map(position => (old cells)[position])
  claim if is_permutation(old settled, gathered) { is_permutation(cells, old cells) }
  claim is_exact_change(old cells, cells, result)
  claim every at in result { positions.get(sites[at]) == at and may_differ[sites[at]] }

  claim every site, position in positions { identical(cells[position], (old settled)[site]) }
  claim every at, cell in cells { positions.has(at) or identical(cell, (old cells)[at]) }

  var changed = List<Size>()
  for site, cell in take settled {
    invariant every later in site..positions.size {
      identical(cells[positions[later]], gathered[later])
    }

    invariant every value: T? {
      cells.count_of(value) + gathered[..site].count_of(value)
        == (old cells).count_of(value) + (old settled)[..site].count_of(value)
    }

    invariant every at in changed {
      at < cells.size and sites[at] < site and cells[at] != (old cells)[at]
    }

    invariant every at in changed { positions[sites[at]] == at and may_differ[sites[at]] }
    invariant every at, now in cells {
      changed.has(at) or now == (old cells)[at] or identical(now, (old cells)[at])
    }

    invariant every j in 0..changed.size {
      every i in 0..j { changed[i] != changed[j] }
    }

    position = @named.members[site]
    if may_differ[site] and cell != cells[position] { changed.push(position) }
    cells[position] = cell
  }

  changed.sort_by_int(position => position)
  changed
}
