// Numbers the cells that a round's proposals name, from 0 up. The round is then settled on a short
// list of just those cells, so its cost doesn't depend on the size of the array.

pub type Sites {
  // The position in the array of each site.
  pub readonly positions: List<Size> = [],
  // The site at each position. An entry only counts if `positions` agrees with it, so the entries
  // that earlier rounds left never need clearing.
  numbers: List<Size>,
}

pub fn Sites.new(array_size: Size) -> Sites { Sites { numbers: List.filled(array_size, 0) } }

// Returns the site at a position, which is a new one if no proposal has named that position yet.
pub fn Sites.at(edit self, position: Size) -> Size {
  known = @numbers[position]
  if known < @positions.size and @positions[known] == position { return known }
  @numbers[position] = @positions.size
  @positions.push(position)
  @positions.size - 1
}

pub fn Sites.clear(edit self) { @positions.clear() }

// Copies out what each site holds.
pub fn Sites.gather<T: Owned + Copy>(self, cells: [T?]) -> List<T?> {
  @positions.map(position => cells[position])
}

// Puts back what each site holds now, and returns the positions that changed, in ascending order.
pub fn Sites.scatter<T: Owned + Equal>(
  self,
  take settled: List<T?>,
  edit cells: [T?],
) -> List<Size> {
  var changed = List<Size>()
  for site, cell in take settled {
    position = @positions[site]
    if cell != cells[position] { changed.push(position) }
    cells[position] = cell
  }

  changed.sort_by_int(position => position)
  changed
}
