// Numbers the cells that a round's proposals name, from 0 up. The round is then settled on a short
// list of just those cells, so its cost doesn't depend on the size of the array.

import ./renumbering { Numbering }

pub type Sites {
  // The position in the array of each site.
  pub readonly positions: List<Size> = [],
  // The site at each position. An entry only counts if `positions` agrees with it, so the entries
  // that earlier rounds left never need clearing.
  pub readonly numbers: List<Size>,
}
  // No position has two sites.
  claim every site, position in @positions {
    position < @numbers.size and @numbers[position] == site
  }

pub spec fn Sites.numbering(self) -> Numbering {
  Numbering { positions: @positions, sites: @numbers }
}

pub fn Sites.new(array_size: Size) -> Sites { Sites { numbers: List.filled(array_size, 0) } }

// Returns the site at a position, which is a new one if no proposal has named that position yet.
pub fn Sites.at(edit self, position: Size) -> Size {
  claim @positions.get(result) == position and (old @positions).is_prefix_of(@positions)

  known = @numbers[position]
  if known < @positions.size and @positions[known] == position { return known }
  @numbers[position] = @positions.size
  @positions.push(position)
  @positions.size - 1
}

pub fn Sites.clear(edit self) { @positions.clear() }

// Copies out what each site holds.
pub fn Sites.gather<T: Owned + Copy>(self, cells: [T?]) -> List<T?> {
  require cells.size == @numbers.size

  @positions.map(position => cells[position])
}

// Puts back what each site holds now, and returns the positions that changed, in ascending order.
// It only looks for those among the sites that may differ.
internal fn Sites.scatter<T: Owned + Equal>(
  self,
  take settled: List<T?>,
  may_differ: [Bool],
  edit cells: [T?],
) -> List<Size> {
  require settled.size == @positions.size and cells.size == @numbers.size
  proved require may_differ.size == settled.size and every site, position in @positions {
    may_differ[site] or identical(settled[site], cells[position])
  }

  spec named = @positions.map(position => (old cells)[position])
  claim if is_permutation(old settled, named) { is_permutation(cells, old cells) }
  claim is_exact_change(old cells, cells, result)
  claim every at in result {
    @positions.get(@numbers[at]) == at and may_differ[@numbers[at]]
  }

  claim every site, position in @positions { identical(cells[position], (old settled)[site]) }
  claim every at, cell in cells { @positions.has(at) or identical(cell, (old cells)[at]) }

  var changed = List<Size>()
  for site, cell in take settled {
    invariant every later in site..@positions.size {
      identical(cells[@positions[later]], named[later])
    }

    invariant every value: T? {
      cells.count_of(value) + named[..site].count_of(value)
        == (old cells).count_of(value) + (old settled)[..site].count_of(value)
    }

    invariant every at in changed {
      at < cells.size and @numbers[at] < site and cells[at] != (old cells)[at]
    }

    invariant every at in changed { @positions[@numbers[at]] == at and may_differ[@numbers[at]] }
    invariant every at, now in cells {
      changed.has(at) or now == (old cells)[at] or identical(now, (old cells)[at])
    }

    invariant every j in 0..changed.size {
      every i in 0..j { changed[i] != changed[j] }
    }

    position = @positions[site]
    if may_differ[site] and cell != cells[position] { changed.push(position) }
    cells[position] = cell
  }

  changed.sort_by_int(position => position)
  changed
}

// The list has each position whose cell differs, in ascending order, and no others.
pub spec fn is_exact_change<T: Exact + Equal>(before: [T?], after: [T?], changed: [Size]) -> Bool {
  after.size == before.size
    and (every at in changed { at < before.size and after[at] != before[at] })
    and (every at, cell in after {
      changed.has(at) or cell == before[at] or identical(cell, before[at])
    })
    and every i in 1..changed.size { changed[i - 1] < changed[i] }
}
