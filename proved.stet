// This file is only here for the proofs, and the package's users can't import it.
import ./rounds { Group, Report, RoundArray }
import ./settle/contest { Contest }

pub type Step = move(Int, Int, Int) | swap(Int, Int, Int) | start_group | close

// However many rounds of moves and swaps are played, the array has the items that it began with.
// Each of them is in the last group that its round has started, if there is one.
pub fn play(cells: [Text?], steps: [Step]) -> RoundArray<Text> {
  claim is_permutation(result.cells, cells)

  var array = RoundArray<Text>.of(cells), group: Group? = none
  for step in steps {
    invariant array.has_only_moves() and is_permutation(array.cells, cells)

    match step {
      :move(from, to, priority) => array.move(from, to, priority, group)
      :swap(a, b, priority) => array.swap(a, b, priority, group)
      :start_group => group = array.start_group()
      :close => {
        array.close()
        group = none
      }
    }
  }

  array
}

pub data Bid { priority: Int, choice: Size }

// A bid's outcome depends only on which other bids there are, and not on their order or on which
// choice is the lower position.
pub fn hold_contest(bids: [Bid]) -> Contest {
  claim every bid in bids {
    result.outcome(bid.priority, bid.choice)
      == if bids.any(other => other.priority > bid.priority) {
        :outranked
      } else if bids.any(other => other.priority == bid.priority and other.choice != bid.choice) {
        :tied
      } else {
        :applied
      }
  }

  var contest = Contest.open
  for count, bid in bids {
    invariant match contest {
      :open => count == 0
      :won(top, choice) => (any i in 0..count { bids[i].priority == top }) and every i in 0..count {
        bids[i].priority < top or bids[i] == Bid { priority: top, choice }
      }
      :tied(top) => (every i in 0..count { bids[i].priority <= top }) and any i in 0..count {
        any j in 0..count {
          bids[i].priority == top and bids[j].priority == top and bids[i].choice != bids[j].choice
        }
      }
    }

    contest.bid(bid.priority, bid.choice)
  }

  contest
}

// Generic code is proved for the types that it's called with, so these use every kind of proposal
// and every way to close, on items that are plain, that own memory and that may be NaN.
pub fn use_with_ints(edit array: RoundArray<Int>, at: Int) -> Report {
  array.add(at, 1)
  use_all(edit array, at, 1)
}

pub fn use_with_floats(edit array: RoundArray<F64, F64>, at: Int) -> Report {
  array.add(at, 1.0)
  use_all(edit array, at, 1.0)
}

pub fn use_with_texts(edit array: RoundArray<Text>, at: Int) -> Report {
  use_all(edit array, at, "a")
}

fn use_all<T: Owned + Copy + Ordered, Amount: Owned + Copy>(
  edit array: RoundArray<T, Amount>,
  at: Int,
  item: T,
) -> Report {
  array.write(at, array.get(at) else item)
  array.clear(at)
  array.close_combining((a, _) => a)
  array.move(0, at)
  array.swap(0, at, group: array.start_group())
  array.close()
}
