// Why a tally of states gives the same odds as trying every night.
part of odds

// Whether the focus leaves the chance of this goal as it is.
spec fn Focus.keeps(self, goal: Int) -> Bool { goal == 0 or @low < goal <= @high }

// The number of whole nights that go through one of these states and meet the goal. It's the same
// after every quarter hour, which is the heart of the proof.
spec fn prospects(counts: [MapEntry<State, Nat>], shift: Shift, offset: Int, goal: Int) -> Int {
  counts.sum(count => count.value.value() * ways_to_rest(shift, offset, count.key.progress(), goal))
}

// How many of those nights have these calls next.
spec fn prospects_with(
  counts: [MapEntry<State, Nat>],
  shift: Shift,
  offset: Int,
  calls: Calls,
  goal: Int,
) -> Int {
  counts.sum(
    count => count.value.value() * ways_with(shift, offset, count.key.progress(), calls, goal)
  )
}

spec fn ways_with(shift: Shift, offset: Int, so_far: Progress, calls: Calls, goal: Int) -> Int {
  forecast = shift.night.quarters.get(offset) else return 0
  weight(forecast, calls)
    * ways_to_rest(shift, offset + 1, after_quarter(shift, offset, so_far, calls), goal)
}

spec fn ways_that_met(counts: [MapEntry<State, Nat>], goal: Int) -> Int {
  counts.sum(count => if count.key.longest >= goal { count.value.value() } else { 0 })
}

spec fn splits_by_calls(
  counts: [MapEntry<State, Nat>],
  shift: Shift,
  offset: Int,
  goal: Int,
) -> Bool {
  prospects(counts, shift, offset, goal)
    == prospects_with(counts, shift, offset, Calls { urgent: false, routine: false }, goal)
      + prospects_with(counts, shift, offset, Calls { urgent: false, routine: true }, goal)
      + prospects_with(counts, shift, offset, Calls { urgent: true, routine: false }, goal)
      + prospects_with(counts, shift, offset, Calls { urgent: true, routine: true }, goal)
}

proof fn prospects_split(counts: [MapEntry<State, Nat>], shift: Shift, offset: Int, goal: Int) {
  require 0 <= offset < shift.night.quarters.size
  claim splits_by_calls(counts, shift, offset, goal)

  if counts.size > 0 {
    prospects_split(counts[..counts.size - 1], shift, offset, goal)
  }
}

proof fn prospects_after_adding(
  counts: [MapEntry<State, Nat>],
  state: State,
  added: Nat,
  total: Nat,
) {
  require total.value()
    == added.value() + if map_get(counts, state) is some(earlier) { earlier.value() } else { 0 }
  claim every shift: Shift, offset: Int, goal: Int {
    prospects(map_with_entry(counts, state, total), shift, offset, goal)
      == prospects(counts, shift, offset, goal)
        + added.value() * ways_to_rest(shift, offset, state.progress(), goal)
  } by {
    map_sum_with(
      counts,
      state,
      total,
      count => count.value.value() * ways_to_rest(shift, offset, count.key.progress(), goal),
    )
  }
}

proof fn prospects_at_morning(counts: [MapEntry<State, Nat>], shift: Shift, goal: Int) {
  claim prospects(counts, shift, shift.night.quarters.size, goal) == ways_that_met(counts, goal)
}

// A goal that has been met stays met, in every way that the night can go on.
proof fn goal_is_met(shift: Shift, offset: Int, so_far: Progress, goal: Int) {
  require so_far.longest >= goal
  claim ways_to_rest(shift, offset, so_far, goal) == ways_in_all(shift, offset)
  decreases shift.night.quarters.size - offset

  if 0 <= offset < shift.night.quarters.size {
    prove every calls: Calls {
      ways_to_rest(shift, offset + 1, after_quarter(shift, offset, so_far, calls), goal)
        == ways_in_all(shift, offset + 1)
    } by {
      goal_is_met(shift, offset + 1, after_quarter(shift, offset, so_far, calls), goal)
    }
  }
}

spec fn best_to_come(so_far: Progress, quarters_left: Int) -> Int {
  so_far.current + quarters_left - so_far.awake_for.ceil_div(minutes_per_quarter)
}

proof fn goal_is_out_of_reach(shift: Shift, offset: Int, so_far: Progress, goal: Int) {
  require so_far.held >= 0 and so_far.current >= 0 and so_far.awake_for >= 0
  require so_far.longest < goal and best_to_come(so_far, shift.night.quarters.size - offset) < goal
  claim ways_to_rest(shift, offset, so_far, goal) == 0
  decreases shift.night.quarters.size - offset

  if 0 <= offset < shift.night.quarters.size {
    prove every calls: Calls {
      ways_to_rest(shift, offset + 1, after_quarter(shift, offset, so_far, calls), goal) == 0
    } by {
      goal_is_out_of_reach(shift, offset + 1, after_quarter(shift, offset, so_far, calls), goal)
    }
  }
}

// Of the longest rest so far, all that matters is whether it meets the goal.
proof fn shortfall_is_irrelevant(
  shift: Shift,
  offset: Int,
  one: Progress,
  other: Progress,
  goal: Int,
) {
  require other == Progress { ..one, longest: other.longest }
  require (one.longest >= goal) == (other.longest >= goal)
  claim ways_to_rest(shift, offset, one, goal) == ways_to_rest(shift, offset, other, goal)
  decreases shift.night.quarters.size - offset

  if 0 <= offset < shift.night.quarters.size {
    prove every calls: Calls {
      ways_to_rest(shift, offset + 1, after_quarter(shift, offset, one, calls), goal)
        == ways_to_rest(shift, offset + 1, after_quarter(shift, offset, other, calls), goal)
    } by {
      shortfall_is_irrelevant(
        shift,
        offset + 1,
        after_quarter(shift, offset, one, calls),
        after_quarter(shift, offset, other, calls),
        goal,
      )
    }
  }
}

proof fn simplifying_is_harmless(
  shift: Shift,
  offset: Int,
  state: State,
  simple: State,
  focus: Focus,
  goal: Int,
) {
  require 0 <= offset <= shift.night.quarters.size and focus.keeps(goal)
  require simple == focus.simplify(state, shift.night.quarters.size - offset)
  claim ways_to_rest(shift, offset, simple.progress(), goal)
    == ways_to_rest(shift, offset, state.progress(), goal)

  if state.longest >= goal {
    goal_is_met(shift, offset, state.progress(), goal)
  } else if simple == State { ..state, longest: simple.longest } {
    shortfall_is_irrelevant(shift, offset, state.progress(), simple.progress(), goal)
  } else {
    goal_is_out_of_reach(shift, offset, state.progress(), goal)
    goal_is_out_of_reach(shift, offset, simple.progress(), goal)
  }
}
