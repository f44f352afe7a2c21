// Works out how long a plan holds routine calls, on average, and how many it leaves at the end.
import big { Nat }
import ./clock { Minutes, minutes_per_quarter }
import ./definition {
  calls_in_all, calls_left_at_end, minutes_held, routine_cases, ways_left_at_end, ways_with_routine,
}
import ./figure { Figure }
import ./fraction { Fraction, quotient }
import ./night { Night }
import ./switchboard { Plan, longest_wait }

// Of all the equally likely ways that a night's routine calls can fall, how many have a call in
// each quarter hour. These are the routine chances, over a common denominator.
pub fn weights(night: Night) -> List<Nat> {
  claim are_weights_of(result, night)

  common = common_denominator(night)
  night.quarters.map(quarter => {
    quarter.routine.ways.mul(quotient(common, quarter.routine.out_of))
  })
}

fn common_denominator(night: Night) -> Nat {
  claim result.value() == routine_cases(night.quarters)

  var common = Nat.from_u64(1)
  for quarter in night.quarters { common = common.mul(quarter.routine.out_of) }
  common
}

pub spec fn are_weights_of(weights: [Nat], night: Night) -> Bool {
  weights.size == night.quarters.size
    and every offset, weight in weights { weight.value() == ways_with_routine(night, offset) }
}

// Over all of those ways, the routine calls that come in and the minutes for which they're held.
// All of a night's plans have the same `calls`, so their averages compare as their `minutes` do.
pub data Hold { minutes: Nat, calls: Nat }

pub spec fn Hold.is_exact_for(self, night: Night, plan: Plan) -> Bool {
  @minutes.value() == minutes_held(night, plan) and @calls.value() == calls_in_all(night)
}

pub fn under(plan: Plan, night: Night) -> Hold {
  claim result.is_exact_for(night, plan)

  average(weights(night), plan)
}

// The same, for a caller with many plans, who works out the night's weights once.
pub fn average(weights: [Nat], plan: Plan) -> Hold {
  require weights.size == plan.routings.size
  claim every night: Night {
    if are_weights_of(weights, night) { result.is_exact_for(night, plan) }
  }

  var minutes = Nat.zero(), calls = Nat.zero()
  for offset, weight in weights {
    invariant minutes.value()
      == range_list(0, offset).sum(at => weights[at].value() * longest_wait(plan.routings, at))
    invariant calls.value() == range_list(0, offset).sum(at => weights[at].value())

    minutes = minutes.add(weight.mul(Nat.from_u64(u64(plan.wait(offset)))))
    calls = calls.add(weight)
  }

  Hold { minutes, calls }
}

pub fn Hold.is_at_most(self, average: Minutes) -> Bool {
  claim result == (@minutes.value() <= average * @calls.value())

  @minutes.compare(@calls.mul(Nat.from_u64(u64(average)))) <= 0
}

// Returns -1, 0 or 1, as this is shorter than the other, as long or longer. The other has to be for
// the same night.
pub fn Hold.compare(self, other: Hold) -> Int { @minutes.compare(other.minutes) }

pub fn Hold.is_shorter_than(self, other: Hold) -> Bool { @compare(other) < 0 }

// The average. Where no routine call is possible, no minutes are held, and it's zero.
pub fn Hold.figure(self) -> Figure {
  denominator = if @calls.is_zero() { Nat.from_u64(1) } else { @calls }
  Figure { value: Fraction { numerator: @minutes, denominator }, unit: :minutes }
}

// The number of routine calls that can be expected to be held until the night's end.
pub fn calls_left(plan: Plan, night: Night) -> Figure {
  require plan.routings.size == night.quarters.size
  claim result.value.numerator.value() == calls_left_at_end(night, plan)
  claim result.value.denominator.value() == routine_cases(night.quarters)

  var calls = Nat.zero()
  for offset, weight in weights(night) {
    // The calls counted so far are those that the definition leaves from the earlier quarter hours.
    invariant calls.value() == range_list(0, offset).sum(at => ways_left_at_end(night, plan, at))

    if plan.wait(offset) == (night.quarters.size - offset) * minutes_per_quarter {
      calls = calls.add(weight)
    }
  }

  Figure {
    value: Fraction { numerator: calls, denominator: common_denominator(night) },
    unit: :calls,
  }
}
