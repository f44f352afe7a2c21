// Defines the figures that the program has to find, by trying every way that a night can go. Only
// claims use this. It calls none of the code that it's the measure of.
part harms

import ./chance { Chance }
import ./night { Forecast, Night }
import ./quiet { QuietHours }
import ./shift { Shift }
import ./switchboard { Calls, Plan, keeps_limit, keeps_quiet, longest_wait }

// The fields mean what a `shift.State`'s do, but have no upper bounds.
pub spec data Progress { held: Int, awake_for: Int, current: Int, longest: Int }

pub spec fn bedtime() -> Progress { Progress { held: 0, awake_for: 0, current: 0, longest: 0 } }

// The minutes of work that a physician is given at the start of a quarter hour.
spec fn new_work(shift: Shift, offset: Int, held: Int, calls: Calls) -> Int {
  routine_calls = match shift.plan.routings.get(offset) {
    some(:put_through) => held + if calls.routine { 1 } else { 0 }
    some(:round) => held
    some(:hold) | none => 0
  }

  urgent_work = if calls.urgent { shift.handling.urgent } else { 0 }
  work = urgent_work + routine_calls * shift.handling.routine
  match shift.duty {
    :all_night => work
    :until(handover) if offset < handover => work
    :until(handover) if offset == handover => shift.handling.briefing
    :from(handover) if offset == handover => shift.handling.briefing + work
    :from(handover) if offset > handover => work
    else => 0
  }
}

// Where a physician stands at the end of the quarter hour that starts at this offset.
pub spec fn after_quarter(shift: Shift, offset: Int, before: Progress, calls: Calls) -> Progress {
  arrived = if calls.routine { 1 } else { 0 }
  held = match shift.plan.routings.get(offset) {
    some(:hold) => before.held + arrived
    some(:round) => arrived
    some(:put_through) | none => 0
  }

  work = new_work(shift, offset, before.held, calls)
  if work == 0 and before.awake_for <= 0 {
    current = before.current + 1
    return Progress { held, awake_for: 0, current, longest: max(before.longest, current) }
  }

  unfinished = max(before.awake_for - shift.handling.settle, 0)
  asleep_in = if work == 0 { before.awake_for } else { unfinished + work + shift.handling.settle }
  Progress { held, awake_for: max(asleep_in - 15, 0), current: 0, longest: before.longest }
}

spec fn cases(chance: Chance, happens: Bool) -> Int {
  if happens { chance.ways.value() } else { chance.out_of.value() - chance.ways.value() }
}

// The two kinds of call are independent.
pub spec fn weight(forecast: Forecast, calls: Calls) -> Int {
  cases(forecast.urgent, calls.urgent) * cases(forecast.routine, calls.routine)
}

// The number of equally likely ways that the night can go from this offset on.
pub spec fn ways_in_all(shift: Shift, offset: Int) -> Int {
  decreases shift.night.quarters.size - offset

  forecast = shift.night.quarters.get(offset) else return 1
  forecast.urgent.out_of.value() * forecast.routine.out_of.value() * ways_in_all(shift, offset + 1)
}

// How many of those end with a longest rest of at least `goal` quarter hours.
pub spec fn ways_to_rest(shift: Shift, offset: Int, so_far: Progress, goal: Int) -> Int {
  decreases shift.night.quarters.size - offset

  forecast = shift.night.quarters.get(offset) else return if so_far.longest >= goal { 1 } else { 0 }
  after_neither = after_quarter(shift, offset, so_far, neither)
  after_routine = after_quarter(shift, offset, so_far, only_routine)
  after_urgent = after_quarter(shift, offset, so_far, only_urgent)
  after_both = after_quarter(shift, offset, so_far, both)
  weight(forecast, neither) * ways_to_rest(shift, offset + 1, after_neither, goal)
    + weight(forecast, only_routine) * ways_to_rest(shift, offset + 1, after_routine, goal)
    + weight(forecast, only_urgent) * ways_to_rest(shift, offset + 1, after_urgent, goal)
    + weight(forecast, both) * ways_to_rest(shift, offset + 1, after_both, goal)
}

const neither = Calls { urgent: false, routine: false }
const only_routine = Calls { urgent: false, routine: true }
const only_urgent = Calls { urgent: true, routine: false }
const both = Calls { urgent: true, routine: true }

// Whether this is the physician's true chance of a rest of at least `goal` quarter hours.
pub spec fn is_exact(chance: Chance, shift: Shift, goal: Int) -> Bool {
  chance.ways.value() == ways_to_rest(shift, 0, bedtime(), goal)
    and chance.out_of.value() == ways_in_all(shift, 0)
}

// The ways that the physician who has fewer of them can rest, if they split this shift.
pub spec fn ways_for_worse_off(whole: Shift, handover: Size, goal: Int) -> Int {
  min(
    ways_to_rest(Shift { ..whole, duty: :until(handover) }, 0, bedtime(), goal),
    ways_to_rest(Shift { ..whole, duty: :from(handover) }, 0, bedtime(), goal),
  )
}

pub spec fn ways_for_better_off(whole: Shift, handover: Size, goal: Int) -> Int {
  max(
    ways_to_rest(Shift { ..whole, duty: :until(handover) }, 0, bedtime(), goal),
    ways_to_rest(Shift { ..whole, duty: :from(handover) }, 0, bedtime(), goal),
  )
}

// The number of equally likely ways that routine calls can fall in these quarter hours.
pub spec fn routine_cases(quarters: [Forecast]) -> Int {
  claim result > 0

  last = quarters.last() else return 1
  routine_cases(quarters[..quarters.size - 1]) * last.routine.out_of.value()
}

// How many of the night's ways have a routine call in the quarter hour at this offset.
pub spec fn ways_with_routine(night: Night, offset: Int) -> Int {
  claim result >= 0

  forecast = night.quarters.get(offset) else return 0
  forecast.routine.ways.value() * (routine_cases(night.quarters) / forecast.routine.out_of.value())
}

// The average hold is the minutes for which routine calls are held, over all of those ways, divided
// by the number of those calls.
pub spec fn minutes_held(night: Night, plan: Plan) -> Int {
  range_list(0, night.quarters.size)
    .sum(offset => ways_with_routine(night, offset) * longest_wait(plan.routings, offset))
}

pub spec fn calls_in_all(night: Night) -> Int {
  range_list(0, night.quarters.size).sum(offset => ways_with_routine(night, offset))
}

// Whether a routine call in this quarter hour is held, and nothing releases it before the end.
spec fn is_left_at_end(plan: Plan, offset: Int) -> Bool {
  plan.routings.get(offset) != :put_through
    and every later in offset + 1..plan.routings.size { plan.routings.get(later) == :hold }
}

pub spec fn ways_left_at_end(night: Night, plan: Plan, offset: Int) -> Int {
  if is_left_at_end(plan, offset) { ways_with_routine(night, offset) } else { 0 }
}

// The calls to expect at the end are these, divided by the ways that routine calls can fall.
pub spec fn calls_left_at_end(night: Night, plan: Plan) -> Int {
  range_list(0, night.quarters.size).sum(offset => ways_left_at_end(night, plan, offset))
}
