// Values that are `==` count as one, even if they can be told apart. The order of the proposals may
// decide which of them is kept, but nothing else.
import rounds { Adds, Report, RoundArray }

import ./helpers/drawing { with_random_rounds }
import ./helpers/model { Proposal }
import ./helpers/playing { expect_same_when_shuffled, proposed }

test "writes of 0.0 and -0.0 agree" {
  var array = RoundArray<F64>.filled(1, 5.0)
  for value in each([0.0, -0.0], [-0.0, 0.0]) { array.write(0, value) }
  report = array.close()
  expect report.outcomes == [:applied, :applied] and array.get(0) == 0.0 and report.changed == [0]
}

test "writes of a Set that was filled in different orders agree" {
  var array = RoundArray<Set<Int>>.new(1)
  for members in each([[1, 2], [2, 1]], [[2, 1], [1, 2]]) { array.write(0, Set.of(members)) }
  expect array.close().outcomes == [:applied, :applied]
  expect array.get(0) == Set.of([1, 2]) and array.get(0) == Set.of([2, 1])
}

// Plays many small rounds and a crowded one, each in two orders.
fn expect_equal_in_any_order<T: Owned + Equal>(
  seed: u64,
  play: fn([Int?], [Proposal]) -> (Report, List<T?>),
) {
  with_random_rounds(seed, rounds: 20, crowded_size: 100, (edit rng, cells, proposals) => {
    expect_same_when_shuffled(edit rng, cells, proposals, play)
  })
}

// A coarse key is shared by some values that differ, so those are tied.
type Closing = by_priority | combining | by_key | by_coarse_key

fn float(number: Int) -> F64 { [0.0, -0.0, 1.5, 0.0, -0.0, -1.5][number.floor_mod(6)] }

// This depends on the order of its arguments, and its zeros depend on their signs.
fn mix(a: F64, b: F64) -> F64 { a / 3.0 + b }

test "a round with both zeros ends equal in any order" (seed: u64, closing: Closing) {
  expect_equal_in_any_order(seed, (cells, proposals) => {
    var array = proposed(cells, proposals, float, float)
    report = match closing {
      :by_priority => array.close()
      :combining => array.close_combining(mix)
      :by_key => array.close_combining_by(x => (0.0 * x, -x), mix)
      :by_coarse_key => array.close_combining_by(x => x * x, mix)
    }

    (report, array.cells)
  })
}

data Bag { members: Set<Int> }

// An amount joins the Set, and the order in which that was filled is kept.
Bag is Adds<Int> {
  fn plus(self, amounts: [Int]) -> Bag? {
    if @members.size > 3 { none } else { Bag { members: @members.union(Set.of(amounts)) } }
  }
}

fn bag(number: Int) -> Bag {
  fillings: List<List<Int>> = [[1, 2], [2, 1], [1, 3], [3, 1], [1, 2, 3], [3, 1, 2]]
  Bag { members: Set.of(fillings[number % 6]) }
}

// This depends on the order of its arguments, and keeps the order of the first one's members.
fn pour(a: Bag, b: Bag) -> Bag {
  Bag { members: Set.of(a.members.keys() + b.members.map(member => member + 1)) }
}

// Sets have no `<`, so they can't be combined without a key.
test "a round with equal Sets that were filled differently ends equal in any order" (
  seed: u64,
  closing: Closing,
) {
  expect_equal_in_any_order(seed, (cells, proposals) => {
    var array = proposed(cells, proposals, bag, number => number % 4)
    report = match closing {
      :by_priority => array.close()
      :combining | :by_key => array.close_combining_by(item => item.members.keys().sorted(), pour)
      :by_coarse_key => array.close_combining_by(item => item.members.size, pour)
    }

    (report, array.cells)
  })
}
