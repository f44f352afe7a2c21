// Works out a physician's exact odds. A night of n quarter hours can go 4^n ways, but most of them
// lead to the same few states, so this keeps a count for each state.
part proofs/odds

import big { Nat }
import ./chance { Chance }
import ./clock { minutes_per_quarter }
import ./definition {
  Progress, after_quarter, bedtime, is_exact, ways_in_all, ways_to_rest, weight,
}
import ./night { Forecast }
import ./shift { Shift, State }
import ./switchboard { Calls }

// The chances that the longest rest has a certain length, and that it has that length or more.
pub data RestOdds { exactly: Chance, at_least: Chance }

// The odds for each length of longest rest, from no quarter hours to the whole night.
pub fn longest_rests(shift: Shift) -> List<RestOdds> {
  claim result.size == shift.night.quarters.size + 1
  claim every length, rest in result { is_exact(rest.at_least, shift, length) }
  claim every length, rest in result {
    rest.exactly.ways.value()
      == ways_to_rest(shift, 0, bedtime(), length) - ways_to_rest(shift, 0, bedtime(), length + 1)
  }

  // The chances total exactly one.
  claim every rest in result { rest.exactly.out_of.value() == ways_in_all(shift, 0) }
  claim result.sum(rest => rest.exactly.ways.value()) == ways_in_all(shift, 0)

  size = shift.night.quarters.size
  morning = follow_night(shift, Focus { low: 0, high: size + 1 })
  proof goal_is_met(shift, 0, bedtime(), 0)
  proof goal_is_out_of_reach(shift, 0, bedtime(), size + 1)

  var rests = List<RestOdds>()
  for length in 0..size + 1 {
    invariant rests.size == length
    invariant rests.sum(rest => rest.exactly.ways.value())
        + ways_to_rest(shift, 0, bedtime(), length)
      == ways_in_all(shift, 0)

    at_least = morning.chance_of_at_least(length)
    longer = morning.chance_of_at_least(length + 1)
    ways = at_least.ways.checked_sub(longer.ways) else panic("a longer rest is never likelier")
    rests.push(RestOdds { exactly: Chance { ..at_least, ways }, at_least })
  }

  rests
}

// The chance of an unbroken rest of at least `goal` quarter hours.
pub fn chance_of_rest(shift: Shift, goal: Size) -> Chance {
  require goal > 0
  claim is_exact(result, shift, goal)

  follow_night(shift, Focus { low: goal - 1, high: goal }).chance_of_at_least(goal)
}

// The lengths of longest rest that have to be told apart. A shorter one is counted as `low`, and a
// longer one as `high`. The narrower this is, the fewer states there are to follow.
data Focus { low: Size, high: Size } where low <= high

// Forgets whatever can no longer affect the answer, so that more nights share a state.
fn Focus.simplify(self, state: State, quarters_left: Size) -> State {
  longest = state.longest.clamp(@low, @high)
  best_to_come = state.current + quarters_left - state.awake_for.ceil_div(minutes_per_quarter)
  if longest < @high and best_to_come > longest { return State { ..state, longest } }

  // The answer is settled, so the physician may as well stay up until morning.
  State { awake_for: quarters_left * minutes_per_quarter, longest }
}

// Of the `out_of` equally likely ways that the night may have gone so far, how many reach each
// state.
type Tally { ways: Map<State, Nat>, out_of: Nat }

fn follow_night(shift: Shift, focus: Focus) -> Tally {
  claim result.out_of.value() == ways_in_all(shift, 0)
  claim every goal: Int {
    if focus.keeps(goal) {
      ways_that_met(result.ways.entry_list(), goal) == ways_to_rest(shift, 0, bedtime(), goal)
    }
  }

  var tally = Tally { ways: Map(), out_of: Nat.from_u64(1) }
  add_ways(edit tally.ways, State {}, Nat.from_u64(1))
  for offset in 0..shift.night.quarters.size {
    invariant tally.out_of.value() * ways_in_all(shift, offset) == ways_in_all(shift, 0)
    invariant every goal: Int {
      if focus.keeps(goal) {
        prospects(tally.ways.entry_list(), shift, offset, goal)
          == ways_to_rest(shift, 0, bedtime(), goal)
      }
    }

    tally = tally.after_quarter(shift, offset, focus)
  }

  prove every goal: Int {
    prospects(tally.ways.entry_list(), shift, shift.night.quarters.size, goal)
      == ways_that_met(tally.ways.entry_list(), goal)
  } by {
    prospects_at_morning(tally.ways.entry_list(), shift, goal)
  }

  tally
}

fn Tally.after_quarter(self, shift: Shift, offset: Size, focus: Focus) -> Tally {
  require offset < shift.night.quarters.size
  claim result.out_of.value() * ways_in_all(shift, offset + 1)
    == @out_of.value() * ways_in_all(shift, offset)
  claim every goal: Int {
    if focus.keeps(goal) {
      prospects(result.ways.entry_list(), shift, offset + 1, goal)
        == prospects(@ways.entry_list(), shift, offset, goal)
    }
  }

  forecast = shift.night.quarters[offset]
  var ways = Map<State, Nat>()
  for urgent in [false, true] {
    for routine in [false, true] {
      @add_outcomes(edit ways, shift, offset, focus, Calls { urgent, routine })
    }
  }

  prove every goal: Int { splits_by_calls(@ways.entry_list(), shift, offset, goal) } by {
    prospects_split(@ways.entry_list(), shift, offset, goal)
  }

  Tally { ways, out_of: @out_of.mul(forecast.urgent.out_of.mul(forecast.routine.out_of)) }
}

// Adds the states that these calls lead to.
fn Tally.add_outcomes(
  self,
  edit ways: Map<State, Nat>,
  shift: Shift,
  offset: Size,
  focus: Focus,
  calls: Calls,
) {
  require offset < shift.night.quarters.size
  claim every goal: Int {
    if focus.keeps(goal) {
      prospects(ways.entry_list(), shift, offset + 1, goal)
        == prospects((old ways).entry_list(), shift, offset + 1, goal)
          + prospects_with(@ways.entry_list(), shift, offset, calls, goal)
    }
  }

  forecast = shift.night.quarters[offset]
  factor = forecast.urgent.ways_that(calls.urgent).mul(forecast.routine.ways_that(calls.routine))
  if factor.is_zero() { return }

  quarters_left = shift.night.quarters.size - offset - 1
  for index in 0..@ways.size {
    invariant every goal: Int {
      if focus.keeps(goal) {
        prospects(ways.entry_list(), shift, offset + 1, goal)
          == prospects((old ways).entry_list(), shift, offset + 1, goal)
            + prospects_with(@ways.entry_list()[..index], shift, offset, calls, goal)
      }
    }

    stepped = shift.step(offset, @ways.key_at(index), calls)
    next = focus.simplify(stepped, quarters_left)
    prove every goal: Int {
      if focus.keeps(goal) {
        ways_to_rest(shift, offset + 1, next.progress(), goal)
          == ways_to_rest(shift, offset + 1, stepped.progress(), goal)
      }
    } by {
      simplifying_is_harmless(shift, offset + 1, stepped, next, focus, goal)
    }

    add_ways(edit ways, next, @ways.value_at(index).mul(factor))
  }
}

fn add_ways(edit ways: Map<State, Nat>, state: State, take count: Nat) {
  claim every shift: Shift, offset: Int, goal: Int {
    prospects(ways.entry_list(), shift, offset, goal)
      == prospects((old ways).entry_list(), shift, offset, goal)
        + count.value() * ways_to_rest(shift, offset, state.progress(), goal)
  }

  spec before = ways.entry_list()
  if edit ways.get(state) is some(total) {
    total = total.add(count)
    proof prospects_after_adding(before, state, count, total)
  } else {
    ways[state] = count
  }
}

fn Tally.chance_of_at_least(self, goal: Size) -> Chance {
  claim result.ways.value() == ways_that_met(@ways.entry_list(), goal) and result.out_of == @out_of

  var ways = Nat.zero()
  for state, count in @ways {
    if state.longest >= goal { ways = ways.add(count) }
  }

  Chance { ways, out_of: @out_of }
}
