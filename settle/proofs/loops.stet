// What follows from the rules in rules/traffic.stet, mostly about closed loops.

import ../chains
import ../proposals { Move }
import ../rules/lists { is_marked }
import ../rules/traffic { Step, Traffic, back, forth }

// `targets` has each step that passes the test, and no others.
pub spec fn lists_just(targets: [Size?], passes: fn(Step) -> Bool) -> Bool {
  (every step: Step {
    if passes(step) { step.from < targets.size and targets[step.from] == step.to }
  })
    and every from, target in targets {
      if target is some(to) {
        any step: Step { passes(step) and step.from == from and step.to == to }
      }
    }
}

pub proof fn an_item_chooses_one_step(traffic: Traffic) {
  require traffic.is_in_bounds()
  claim every step: Step {
    if traffic.is_chosen(step) { traffic.has_item(step.from) and step.to < traffic.cells.size }
  }

  claim every step: Step {
    every other: Step {
      if traffic.is_chosen(step) and traffic.is_chosen(other) and step.from == other.from {
        step == other
      }
    }
  }
}

spec fn are_chosen(traffic: Traffic, targets: [Size?]) -> Bool {
  targets.size == traffic.cells.size and lists_just(targets, step => traffic.is_chosen(step))
}

// The loops that `find_loops` marks are the ones in the rules, and they all rotate.
pub proof fn found_loops_rotate(traffic: Traffic, targets: [Size?], in_loop: [Bool]) {
  require traffic.is_in_bounds(),
    are_chosen(traffic, targets),
    chains.are_all_loops(targets, in_loop)
  claim every at, is_in in in_loop { is_in == traffic.is_in_loop(at) }
  claim traffic.do_loops_rotate()

  prove every marks: List<Bool> {
    if traffic.are_loops(marks) { chains.are_loops(targets, marks) }
  }

  prove traffic.are_loops(in_loop)
  prove every step: Step {
    if traffic.is_chosen(step) and is_marked(in_loop, step.from) {
      is_marked(in_loop, step.to) and traffic.has_won(step)
    }
  } by {
    chains.loops_are_closed(targets, in_loop)
    an_item_chooses_one_step(traffic)
    prove every rival: Step {
      if traffic.is_arriving(rival) and rival.to == step.to { rival == step }
    }
  }

  prove traffic.can_all_go(in_loop)
}

// A swap that wins both of its items is a loop of two.
pub proof fn an_exchange_is_a_loop(traffic: Traffic, move: Move) {
  require traffic.is_in_bounds(), traffic.is_chosen(forth(move)), traffic.is_chosen(back(move))
  claim traffic.is_in_loop(move.from) and traffic.is_in_loop(move.to)

  an_item_chooses_one_step(traffic)
  marks = range_list(0, traffic.cells.size).map(at => at == move.from or at == move.to)
  prove traffic.are_loops(marks)
  prove is_marked(marks, move.from) and is_marked(marks, move.to)
}

// Each cell of a loop has an item that goes on to the next.
pub proof fn a_loop_has_no_gap(traffic: Traffic, at: Size) {
  require traffic.is_in_bounds(), not traffic.has_item(at)
  claim not traffic.is_in_loop(at)

  an_item_chooses_one_step(traffic)
  cells = range_list(0, traffic.cells.size)
  targets = cells.map(from => chosen_target(traffic, from))
  prove are_chosen(traffic, targets)
  prove every marks: List<Bool> {
    if traffic.are_loops(marks) { not is_marked(marks, at) }
  } by {
    fitted = cells.map(cell => is_marked(marks, cell))
    chains.loops_are_closed(targets, fitted)
  }
}

spec fn chosen_target(traffic: Traffic, from: Int) -> Size? {
  opaque

  claim every step: Step {
    if traffic.is_chosen(step) and step.from == from { result is not none }
  }

  claim if result is some(to) {
    any step: Step {
      traffic.is_chosen(step) and step.from == from and step.to == to
    }
  }

  if traffic.moves.first_where(move => move.from == from and traffic.is_chosen(forth(move)))
      is some(found) {
    return found.to
  }

  traffic.moves.first_where(move => move.to == from and traffic.is_chosen(back(move)))?.from
}
