// Works out a physician's exact odds. A night of n quarter hours can go 4^n ways, but most of them
// lead to the same few states, so this keeps a count for each state.
import big { Nat }
import ./chance { Chance }
import ./night { Forecast }
import ./shift { Shift, State }
import ./switchboard { Calls }

// The chances that the longest rest has a certain length, and that it has that length or more.
pub data RestOdds { exactly: Chance, at_least: Chance }

// The odds for each length of longest rest, from no quarter hours to the whole night.
pub fn longest_rests(shift: Shift) -> List<RestOdds> {
  size = shift.night.quarters.size
  morning = follow_night(shift)
  List.filled_by(size + 1, length => RestOdds {
    exactly: morning.chance_between(length, length),
    at_least: morning.chance_between(length, size),
  })
}

// The chance of an unbroken rest of at least `goal` quarter hours.
pub fn chance_of_rest(shift: Shift, goal: Size) -> Chance {
  follow_night(shift).chance_between(goal, shift.night.quarters.size)
}

// Of the `out_of` equally likely ways that the night may have gone so far, how many reach each
// state.
type Tally { ways: Map<State, Nat>, out_of: Nat }

fn follow_night(shift: Shift) -> Tally {
  var tally = Tally { ways: Map.of_pairs([(State {}, Nat.from_u64(1))]), out_of: Nat.from_u64(1) }
  for offset in 0..shift.night.quarters.size { tally = tally.after_quarter(shift, offset) }
  tally
}

fn Tally.after_quarter(self, shift: Shift, offset: Size) -> Tally {
  forecast = shift.night.quarters[offset]
  var ways = Map<State, Nat>()
  for calls in possible_calls {
    weight = ways_to_get(calls, forecast)
    if weight.is_zero() { continue }
    for state, count in @ways {
      edit total = ways.get_or_insert(shift.step(offset, state, calls), Nat.zero())
      total = total.add(count.mul(weight))
    }
  }

  Tally { ways, out_of: @out_of.mul(forecast.urgent.out_of.mul(forecast.routine.out_of)) }
}

const possible_calls = [
  Calls { urgent: false, routine: false },
  Calls { urgent: false, routine: true },
  Calls { urgent: true, routine: false },
  Calls { urgent: true, routine: true },
]

fn ways_to_get(calls: Calls, forecast: Forecast) -> Nat {
  forecast.urgent.ways_that(calls.urgent).mul(forecast.routine.ways_that(calls.routine))
}

// The chance that the longest rest is from `shortest` to `longest` quarter hours.
fn Tally.chance_between(self, shortest: Size, longest: Size) -> Chance {
  var ways = Nat.zero()
  for state, count in @ways {
    if shortest <= state.longest <= longest { ways = ways.add(count) }
  }

  Chance { ways, out_of: @out_of }
}
