// This file is only here for the proofs, and the package's users can't import it.
import ./rounds { Report, RoundArray }

// Generic code is proved for the types that it's called with, so these use every kind of proposal
// and every way to close, on items that are plain, that own memory and that may be NaN.
pub fn use_with_ints(edit array: RoundArray<Int>, at: Int) -> Report {
  array.add(at, 1)
  use_all(edit array, at, 1)
}

pub fn use_with_floats(edit array: RoundArray<F64, F64>, at: Int) -> Report {
  array.add(at, 1.0)
  use_all(edit array, at, 1.0)
}

pub fn use_with_texts(edit array: RoundArray<Text>, at: Int) -> Report {
  use_all(edit array, at, "a")
}

fn use_all<T: Owned + Copy + Ordered, Amount: Owned + Copy>(
  edit array: RoundArray<T, Amount>,
  at: Int,
  item: T,
) -> Report {
  array.write(at, array.get(at) else item)
  array.clear(at)
  array.close_combining((a, _) => a)
  array.move(0, at)
  array.swap(0, at)
  array.close()
}
