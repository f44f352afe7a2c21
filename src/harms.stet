// What must never happen to a caller or a physician, in any night that's played out by the
// definition. These would notice a slip that the code and the definition had in common.
part of definition

// Where things stand after these calls, one item for each quarter hour from the start of the night.
spec fn after_calls(shift: Shift, calls: [Calls]) -> Progress {
  claim result.held >= 0

  latest = calls.last() else return bedtime()
  after_quarter(shift, calls.size - 1, after_calls(shift, calls[..calls.size - 1]), latest)
}

// No routine call is still held when its time is up. The switchboard never has more of them than
// came in within the limit.
pub proof fn no_call_is_overdue(shift: Shift, calls: [Calls]) {
  require calls.size <= shift.night.quarters.size
  claim after_calls(shift, calls).held
    <= routine_calls(calls[max(calls.size - shift.plan.limit / 15, 0)..])

  only_later_calls_are_held(shift, calls, max(calls.size - shift.plan.limit / 15, 0))
}

// Whatever the plan, and however the night has gone, the physician on duty never sleeps through an
// urgent call, and has all of its work from the quarter hour when it comes in.
pub proof fn urgent_call_wakes(shift: Shift, offset: Int, before: Progress, calls: Calls) {
  require calls.urgent and shift.duty.covers(offset) and before.held >= 0
  claim after_quarter(shift, offset, before, calls).current == 0
  claim after_quarter(shift, offset, before, calls).awake_for
    >= shift.handling.urgent + shift.handling.settle - 15
}

// Inside the quiet hours, nothing but an urgent call or the handover wakes a sleeping physician,
// however many routine calls are waiting. Those all stay at the switchboard.
pub proof fn quiet_hours_are_slept_through(
  shift: Shift,
  hours: QuietHours,
  offset: Size,
  before: Progress,
  calls: Calls,
) {
  require keeps_quiet(shift.plan.routings, hours)
  require hours.from < offset < hours.until <= shift.night.quarters.size
  claim after_quarter(shift, offset, before, calls).held
    == before.held + if calls.routine { 1 } else { 0 }
  claim if before.awake_for == 0
      and not calls.urgent
      and shift.duty != :until(offset)
      and shift.duty != :from(offset) {
    after_quarter(shift, offset, before, calls).current == before.current + 1
  }
}

// Between them, two physicians are given just the work that one would be, and their briefing.
pub proof fn no_work_is_lost(whole: Shift, handover: Size, offset: Int, held: Int, calls: Calls) {
  require whole.duty == :all_night
  claim new_work(Shift { ..whole, duty: :until(handover) }, offset, held, calls)
      + new_work(Shift { ..whole, duty: :from(handover) }, offset, held, calls)
    == new_work(whole, offset, held, calls)
      + if offset == handover { 2 * whole.handling.briefing } else { 0 }
}

// Over any night, every call costs one of the physicians its whole handling time, unless it's still
// held.
pub proof fn every_call_is_worked(whole: Shift, handover: Size, calls: [Calls]) {
  require calls.size <= whole.night.quarters.size
  claim work_given(Shift { ..whole, duty: :until(handover) }, calls)
      + work_given(Shift { ..whole, duty: :from(handover) }, calls)
    == calls.count(came => came.urgent) * whole.handling.urgent
      + (routine_calls(calls) - after_calls(whole, calls).held) * whole.handling.routine
      + if handover < calls.size { 2 * whole.handling.briefing } else { 0 }
  claim after_calls(Shift { ..whole, duty: :until(handover) }, calls).held
    == after_calls(Shift { ..whole, duty: :from(handover) }, calls).held
    == after_calls(whole, calls).held

  if calls.size > 0 {
    every_call_is_worked(whole, handover, calls[..calls.size - 1])
  }
}

// Nobody is credited with sleep that they had no time for. The work that a physician has finished
// and their longest rest fit in the night so far.
pub proof fn work_is_not_slept_through(shift: Shift, calls: [Calls]) {
  claim work_given(shift, calls)
      - max(after_calls(shift, calls).awake_for - shift.handling.settle, 0)
      + after_calls(shift, calls).longest * 15
    <= calls.size * 15
  claim 0 <= after_calls(shift, calls).current <= after_calls(shift, calls).longest

  if calls.size > 0 { work_is_not_slept_through(shift, calls[..calls.size - 1]) }
}

// The minutes of work that a physician has been given after these calls.
spec fn work_given(shift: Shift, calls: [Calls]) -> Int {
  latest = calls.last() else return 0
  earlier = calls[..calls.size - 1]
  work_given(shift, earlier)
    + new_work(shift, earlier.size, after_calls(shift, earlier).held, latest)
}

spec fn routine_calls(calls: [Calls]) -> Int { calls.count(came => came.routine) }

proof fn only_later_calls_are_held(shift: Shift, calls: [Calls], from: Int) {
  require 0 <= from <= calls.size <= shift.plan.routings.size
  require from == 0
    or shift.plan.routings[from - 1] == :put_through
    or switchboard.next_release(shift.plan.routings, from) < calls.size
  claim after_calls(shift, calls).held <= routine_calls(calls[from..])

  last = calls.size - 1
  if from <= last and shift.plan.routings[last] == :hold {
    only_later_calls_are_held(shift, calls[..last], from)
  }
}

// However a night goes, the calls that count as left at its end are just those that the switchboard
// still has, so none is hidden from the next shift.
pub proof fn calls_left_are_those_still_held(shift: Shift, calls: [Calls]) {
  require calls.size == shift.night.quarters.size
  claim after_calls(shift, calls).held == left_at_end(shift.plan, calls)

  held_calls_are_left(shift, calls)
}

spec fn left_at_end(plan: Plan, calls: [Calls]) -> Int {
  latest = calls.last() else return 0
  left_at_end(plan, calls[..calls.size - 1])
    + if latest.routine and is_left_at_end(plan, calls.size - 1) { 1 } else { 0 }
}

// Whatever is held at some time is left at the end, unless there's a release still to come.
proof fn held_calls_are_left(shift: Shift, calls: [Calls]) {
  require calls.size <= shift.plan.routings.size
  claim left_at_end(shift.plan, calls)
    == if every later in calls.size..shift.plan.routings.size {
      shift.plan.routings[later] == :hold
    } {
      after_calls(shift, calls).held
    } else {
      0
    }

  if calls.size > 0 { held_calls_are_left(shift, calls[..calls.size - 1]) }
}

// No plan or physician is favored by how the ways are counted. All of a night's chances are out of
// the same number, so the one with more ways is the greater.
pub proof fn chances_are_counted_alike(one: Shift, other: Shift, offset: Int) {
  require one.night == other.night
  claim ways_in_all(one, offset) == ways_in_all(other, offset)
}

// No plan's average hold exceeds a limit that it keeps.
pub proof fn average_hold_keeps_limit(night: Night, plan: Plan, limit: Int) {
  require plan.routings.size == night.quarters.size and keeps_limit(plan.routings, limit)
  claim minutes_held(night, plan) <= limit * calls_in_all(night)

  early_holds_keep_limit(night, plan, limit, night.quarters.size)
}

// No quarter hour's callers count for more or less in the average than their chance of calling.
pub proof fn callers_count_by_their_chance(night: Night, offset: Size) {
  require offset < night.quarters.size
  claim ways_with_routine(night, offset) * night.quarters[offset].routine.out_of.value()
    == night.quarters[offset].routine.ways.value() * routine_cases(night.quarters)

  cases_divide_evenly(night.quarters, offset)
}

proof fn cases_divide_evenly(quarters: [Forecast], offset: Int) {
  require 0 <= offset < quarters.size
  claim routine_cases(quarters)
    == routine_cases(quarters.without(offset)) * quarters[offset].routine.out_of.value()

  if offset < quarters.size - 1 { cases_divide_evenly(quarters[..quarters.size - 1], offset) }
}

proof fn early_holds_keep_limit(night: Night, plan: Plan, limit: Int, until: Int) {
  require 0 <= until <= plan.routings.size and keeps_limit(plan.routings, limit)
  claim range_list(0, until)
      .sum(offset => ways_with_routine(night, offset) * longest_wait(plan.routings, offset))
    <= limit * range_list(0, until).sum(offset => ways_with_routine(night, offset))

  if until > 0 {
    early_holds_keep_limit(night, plan, limit, until - 1)
    prove longest_wait(plan.routings, until - 1) <= limit
  }
}
