import rounds { Adds, RoundArray }

test "every addition counts" {
  var array = RoundArray<Int>.filled(2, 10)
  for amount in [3, 3, -1] { array.add(0, amount) }
  array.add(1, 4)
  array.add(1, -4)
  expect array.get(0) == 10

  report = array.close()
  expect array.cells == [15, 10] and report.changed == [0]
  expect report.outcomes.all(outcome => outcome is :applied)
}

test "an addition comes after a write, and goes where its item does" {
  var array = RoundArray<Int>.of([1, 2, none, none])
  array.add(0, 100)
  array.write(0, 5)
  array.move(0, 1)
  array.move(1, 2)
  array.add(3, 1)
  array.write(3, 7)
  array.close()
  expect array.cells == [none, 105, 2, 8]
}

test "an addition needs an item, and doesn't go to one that arrives" {
  var array = RoundArray<Int>.of([1, none, 2])
  array.add(1, 10)
  array.move(0, 1)
  array.add(2, 10)
  array.clear(2)
  expect array.close().outcomes == [:no_item, :applied, :no_item, :applied]
  expect array.cells == [none, 1, none]
}

test "only the whole total has to fit" {
  var array = RoundArray<Int>.filled(2, Int.max_value())
  for amount in [Int.max_value(), Int.min_value(), Int.min_value()] { array.add(0, amount) }
  array.add(1, 2)
  array.add(1, -1)
  expect array.close().outcomes == [:applied, :applied, :applied, :refused, :refused]
  expect array.cells == [-2, Int.max_value()]
}

// The item can take `most` but no more, and can lose `least` but no more.
fn has_room<T: Owned + Copy + Equal + Adds<Int>>(item: T, least: Int, most: Int) -> Bool {
  var array = RoundArray<T>.filled(4, item)
  for at, amount in [least, least, most, most] { array.add(at, amount) }
  array.add(0, -1)
  array.add(3, 1)
  report = array.close()
  report.outcomes[..4] == [:refused, :applied, :applied, :refused] and report.changed == [1, 2]
}

// These are all of the language's integer types, and Size.
test "each integer type keeps to its own range" {
  expect has_room(i8(1), -129, 126) and has_room(u8(1), -1, 254)
  expect has_room(i16(1), -32_769, 32_766) and has_room(u16(1), -1, 65_534)
  expect has_room(i32(0), -(1 << 31), (1 << 31) - 1) and has_room(u32(1), -1, (1 << 32) - 2)
  expect has_room(u64(1) << 63, Int.min_value(), Int.max_value())
  expect has_room(Int(0), Int.min_value(), Int.max_value())
  expect has_room<Size>(1, -1, (1 << 56) - 1)
  expect has_room_at_one_end(i128.max_value() - 5, 5, 1)
  expect has_room_at_one_end(i128.min_value() + 5, -5, -1)
}

// No one amount can cross the range of an i128.
fn has_room_at_one_end(item: i128, room: Int, beyond: Int) -> Bool {
  var array = RoundArray<i128>.filled(2, item)
  for at in 0..2 { array.add(at, room) }
  array.add(1, beyond)
  array.close().outcomes == [:applied, :refused, :refused] and array.cells == [item + room, item]
}

test "a Size or an i128 can be added to" {
  var counts = RoundArray<Size>.filled(1, 5), totals = RoundArray<i128>.filled(1, 5)
  counts.add(0, -2)
  totals.add(0, -7)
  expect counts.close().outcomes == [:applied] and counts.get(0) == 3
  expect totals.close().outcomes == [:applied] and totals.get(0) == -2
}

test "floats are added with the same rounding in any order" {
  var wide = RoundArray<F64, F64>.filled(1, 0.5), narrow = RoundArray<F32, F32>.filled(1, 0.5)
  for amount in each([1e17, 1.0, -1e17], [1e17, -1e17, 1.0], [1.0, 1e17, -1e17]) {
    wide.add(0, amount)
    narrow.add(0, F32(amount))
  }

  expect wide.close().outcomes == [:applied, :applied, :applied] and wide.get(0) == 1.5
  expect narrow.close().outcomes == [:applied, :applied, :applied] and narrow.get(0) == 1.5
}

test "a NaN is refused, along with the amounts beside it" {
  var array = RoundArray<F64, F64>.filled(1, 0.5)
  array.add(0, 1.0)
  array.add(0, 0.0 / 0.0)
  expect array.close().outcomes == [:refused, :refused] and array.get(0) == 0.5
}

data Sheep { name: Text, grass: Int }

Sheep is Adds<Int> {
  fn plus(self, amounts: [Int]) -> Sheep? {
    grass = @grass + amounts.sum()
    if grass < 0 { none } else { Sheep { ..self, grass } }
  }
}

test "a type of the user's own says how amounts are added to it" {
  var array = RoundArray<Sheep>.filled(2, Sheep { name: "Dolly", grass: 1 })
  array.add(0, 2)
  array.add(1, -2)
  expect array.close().outcomes == [:applied, :refused]
  expect array.get(0)?.grass == 3 and array.get(1)?.grass == 1
}
