// What must never happen to a caller, in any night that's played out by the definition. These
// would notice a slip that the code and the definition had in common.
part of definition

// Where things stand after these calls, one item for each quarter hour from the start of the night.
spec fn after_calls(shift: Shift, calls: [Calls]) -> Progress {
  claim result.held >= 0

  latest = calls.last() else return bedtime()
  after_quarter(shift, calls.size - 1, after_calls(shift, calls[..calls.size - 1]), latest)
}

// No routine call is still held when its time is up. The switchboard never has more of them than
// came in within the limit.
pub proof fn no_call_is_overdue(shift: Shift, calls: [Calls]) {
  require calls.size <= shift.night.quarters.size
  claim after_calls(shift, calls).held
    <= routine_calls(calls[max(calls.size - shift.plan.limit / 15, 0)..])

  only_later_calls_are_held(shift, calls, max(calls.size - shift.plan.limit / 15, 0))
}

// Whatever the plan, and however the night has gone, the physician on duty never sleeps through an
// urgent call, and has all of its work from the quarter hour when it comes in.
pub proof fn urgent_call_wakes(shift: Shift, offset: Int, before: Progress, calls: Calls) {
  require calls.urgent and shift.duty.covers(offset) and before.held >= 0
  claim after_quarter(shift, offset, before, calls).current == 0
  claim after_quarter(shift, offset, before, calls).awake_for
    >= shift.handling.urgent + shift.handling.settle - 15
}

// Between them, two physicians are given just the work that one would be, and their briefing.
pub proof fn no_work_is_lost(whole: Shift, handover: Size, offset: Int, held: Int, calls: Calls) {
  require whole.duty == :all_night
  claim new_work(Shift { ..whole, duty: :until(handover) }, offset, held, calls)
      + new_work(Shift { ..whole, duty: :from(handover) }, offset, held, calls)
    == new_work(whole, offset, held, calls)
      + if offset == handover { 2 * whole.handling.handover } else { 0 }
}

spec fn routine_calls(calls: [Calls]) -> Int { calls.count(came => came.routine) }

proof fn only_later_calls_are_held(shift: Shift, calls: [Calls], from: Int) {
  require 0 <= from <= calls.size <= shift.plan.routings.size
  require from == 0
    or shift.plan.routings[from - 1] == :put_through
    or switchboard.next_release(shift.plan.routings, from) < calls.size
  claim after_calls(shift, calls).held <= routine_calls(calls[from..])

  last = calls.size - 1
  if from <= last and shift.plan.routings[last] == :hold {
    only_later_calls_are_held(shift, calls[..last], from)
  }
}
