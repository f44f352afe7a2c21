// Decides when each call is put through to the physician on duty.
import ./clock { Minutes, minutes_per_day, minutes_per_quarter, quarters_per_day }
import ./quiet { QuietHours, fits_limit }

// The calls that come in during one quarter hour.
pub data Calls { urgent: Bool, routine: Bool }

// What the switchboard does with routine calls in one quarter hour. A round is at the very start of
// its quarter hour, so a call that comes in during that one has missed it.
pub type Routing = put_through | hold | round

// How many calls of each kind are put through in a quarter hour, and how many are held after it.
pub data Dispatch { urgent: Size, routine: Size, held: Size }

pub fn dispatch(held: Size, calls: Calls, routing: Routing) -> Dispatch {
  // An urgent call is never delayed, whatever the plan.
  claim result.urgent == if calls.urgent { 1 } else { 0 }

  // No routine call is lost or made up.
  claim result.routine + result.held == held + if calls.routine { 1 } else { 0 }

  // A round leaves no earlier call behind, and without rounds nothing is held.
  claim if routing == :round { result.routine == held }
  claim if routing == :put_through { result.held == 0 }

  urgent = if calls.urgent { 1 } else { 0 }
  routine = if calls.routine { 1 } else { 0 }
  match routing {
    :put_through => Dispatch { urgent, routine: held + routine, held: 0 }
    :hold => Dispatch { urgent, routine: 0, held: held + routine }
    :round => Dispatch { urgent, routine: held, held: routine }
  }
}

// The routing for each quarter hour of a night. Calls that are still held when the night ends are
// put through then.
pub type Plan { pub readonly routings: List<Routing>, pub readonly limit: Minutes }
  claim keeps_limit(@routings, @limit)

// Whether no routine call can wait beyond the limit.
pub spec fn keeps_limit(routings: [Routing], limit: Int) -> Bool {
  every offset in 0..routings.size { longest_wait(routings, offset) <= limit }
}

// Whether routine calls are held at every time inside the quiet hours.
pub spec fn keeps_quiet(routings: [Routing], quiet: QuietHours?) -> Bool {
  hours = quiet else return true
  every offset, routing in routings {
    if hours.from < offset < hours.until { routing == :hold }
  }
}

// The minutes that a routine call waits, if it comes at the very start of this quarter hour.
pub spec fn longest_wait(routings: [Routing], offset: Int) -> Int {
  if routings.get(offset) == :put_through { return 0 }
  (next_release(routings, offset + 1) - offset) * minutes_per_quarter
}

// The first offset, from this one on, at which held calls are put through.
pub spec fn next_release(routings: [Routing], offset: Int) -> Int {
  claim result >= offset and routings.get(result) != :hold
  decreases routings.size - offset

  if routings.get(offset) == :hold { next_release(routings, offset + 1) } else { offset }
}

pub proof fn release_is_no_later(routings: [Routing], offset: Int, release: Int) {
  require offset <= release and routings.get(release) != :hold
  claim next_release(routings, offset) <= release
  decreases release - offset

  if offset < release { release_is_no_later(routings, offset + 1, release) }
}

// The minutes for which a routine call is held, if it comes in during this quarter hour.
pub fn Plan.wait(self, offset: Size) -> Int {
  require offset < @routings.size
  claim result == longest_wait(@routings, offset)

  if @routings[offset] == :put_through { return 0 }
  var until = offset + 1
  while until < @routings.size and @routings[until] == :hold { until += 1 }
  (until - offset) * minutes_per_quarter
}

// Puts routine calls through as they come, but holds them from the start of any quiet hours.
pub fn Plan.without_rounds(quarters: Size, limit: Minutes, quiet: QuietHours? = none) -> Plan {
  proved require fits_limit(quiet, limit)
  claim result.limit == limit and result.routings.size == quarters
  claim every offset, routing in result.routings {
    routing
      == if quiet is some(hours) and hours.from <= offset < hours.until {
        :hold
      } else {
        :put_through
      }
  }

  routings = List.filled_by(quarters, offset => {
    is_held = quiet is some(hours) and hours.from <= offset < hours.until
    if is_held { Routing.hold } else { Routing.put_through }
  })

  Plan { routings, limit }
}

// Under this plan, no routine call wakes anyone.
pub fn Plan.holding_all_night(quarters: Size) -> Plan {
  require quarters <= quarters_per_day

  Plan { routings: List.filled(quarters, Routing.hold), limit: minutes_per_day }
}

// A stretch with no round, between two offsets, that's longer than the limit.
pub data LongWait { from: Size, until: Size }

// Holds routine calls for rounds at these offsets, which may be in any order.
pub fn Plan.with_rounds(quarters: Size, rounds: [Size], limit: Minutes) -> Plan {
  claim if succeeds { result.limit == limit and result.routings.size == quarters }
  claim if succeeds {
    every offset, routing in result.routings {
      routing == if rounds.has(offset) { :round } else { :hold }
    }
  }

  // They're only refused if a call could wait too long.
  claim succeeds == keeps_limit(
    range_list(0, quarters)
      .map(offset => if rounds.has(offset) { Routing.round } else { Routing.hold }),
    limit,
  )

  routings = List.filled_by(quarters, offset => {
    if rounds.has(offset) { Routing.round } else { Routing.hold }
  })

  for from in 0..quarters {
    var until = from + 1
    while until < quarters and routings[until] == :hold { until += 1 }
    if (until - from) * minutes_per_quarter > limit { fail LongWait { from, until } }
  }

  Plan { routings, limit }
}
