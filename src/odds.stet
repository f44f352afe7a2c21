// Works out a physician's exact odds. A night of n quarter hours can go 4^n ways, but most of them
// lead to the same few states, so this keeps a count for each state.
import big { Nat }
import ./chance { Chance }
import ./clock { minutes_per_quarter }
import ./night { Forecast }
import ./shift { Shift, State }
import ./switchboard { Calls }

// The chances that the longest rest has a certain length, and that it has that length or more.
pub data RestOdds { exactly: Chance, at_least: Chance }

// The odds for each length of longest rest, from no quarter hours to the whole night.
pub fn longest_rests(shift: Shift) -> List<RestOdds> {
  size = shift.night.quarters.size
  morning = follow_night(shift, Focus { low: 0, high: size })
  List.filled_by(size + 1, length => RestOdds {
    exactly: morning.chance_between(length, length),
    at_least: morning.chance_between(length, size),
  })
}

// The chance of an unbroken rest of at least `goal` quarter hours.
pub fn chance_of_rest(shift: Shift, goal: Size) -> Chance {
  require goal > 0

  follow_night(shift, Focus { low: goal - 1, high: goal }).chance_between(goal, goal)
}

// The lengths of longest rest that have to be told apart. A shorter one is counted as `low`, and a
// longer one as `high`. The narrower this is, the fewer states there are to follow.
data Focus { low: Size, high: Size } where low <= high

// Forgets whatever can no longer affect the answer, so that more nights share a state.
fn Focus.simplify(self, state: State, quarters_left: Size) -> State {
  longest = state.longest.clamp(@low, @high)
  best_to_come = state.current + quarters_left - state.awake_for.ceil_div(minutes_per_quarter)
  if longest < @high and best_to_come > longest { return State { ..state, longest } }

  // The answer is settled, so the physician may as well stay up until morning.
  State { awake_for: quarters_left * minutes_per_quarter, longest }
}

// Of the `out_of` equally likely ways that the night may have gone so far, how many reach each
// state.
type Tally { ways: Map<State, Nat>, out_of: Nat }

fn follow_night(shift: Shift, focus: Focus) -> Tally {
  var tally = Tally { ways: Map.of_pairs([(State {}, Nat.from_u64(1))]), out_of: Nat.from_u64(1) }
  for offset in 0..shift.night.quarters.size { tally = tally.after_quarter(shift, offset, focus) }
  tally
}

fn Tally.after_quarter(self, shift: Shift, offset: Size, focus: Focus) -> Tally {
  forecast = shift.night.quarters[offset]
  quarters_left = shift.night.quarters.size - offset - 1
  var ways = Map<State, Nat>()
  for calls in possible_calls {
    weight = ways_to_get(calls, forecast)
    if weight.is_zero() { continue }
    for state, count in @ways {
      next = focus.simplify(shift.step(offset, state, calls), quarters_left)
      edit total = ways.get_or_insert(next, Nat.zero())
      total = total.add(count.mul(weight))
    }
  }

  Tally { ways, out_of: @out_of.mul(forecast.urgent.out_of.mul(forecast.routine.out_of)) }
}

const possible_calls = [
  Calls { urgent: false, routine: false },
  Calls { urgent: false, routine: true },
  Calls { urgent: true, routine: false },
  Calls { urgent: true, routine: true },
]

fn ways_to_get(calls: Calls, forecast: Forecast) -> Nat {
  forecast.urgent.ways_that(calls.urgent).mul(forecast.routine.ways_that(calls.routine))
}

// The chance that the longest rest is from `shortest` to `longest` quarter hours.
fn Tally.chance_between(self, shortest: Size, longest: Size) -> Chance {
  var ways = Nat.zero()
  for state, count in @ways {
    if shortest <= state.longest <= longest { ways = ways.add(count) }
  }

  Chance { ways, out_of: @out_of }
}
