// Writes an array as a row of letters, with a dot for each empty cell.
import rounds { RoundArray }

pub fn row(letters: Str) -> RoundArray<Char> {
  RoundArray.of(letters.char_list().map(letter => if letter == '.' { none } else { some(letter) }))
}

pub fn letters(array: RoundArray<Char>) -> Text {
  array.cells.map(cell => "{cell else '.'}").join("")
}
