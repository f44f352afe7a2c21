// Defines what a command line asks to have compared. Only claims use this. It calls none of
// the code that it's the measure of.
import ./clock { Time }
import ./night { Night }
import ./options { Options, QuarterHours, Schedule, Search }
import ./shift { Handling }
import ./switchboard { Routing, keeps_limit, longest_wait }

pub spec fn handling(options: Options) -> Handling {
  Handling {
    urgent: options.urgent,
    routine: options.routine,
    settle: options.settle,
    handover: options.briefing,
  }
}

pub spec fn for_handover(options: Options, night: Night, offset: Int) -> Bool {
  0 < offset < night.quarters.size
    and (options.handovers.is_empty()
      or any times in options.handovers { includes(times.list, night, offset) })
}

pub spec fn for_schedule(options: Options, schedule: Schedule) -> Bool {
  match schedule {
    :as_they_come => true
    :rounds_at(times) => options.rounds.has(times)
    :rounds_every(interval) => if has_default_rounds(options) {
      interval <= options.limit < interval + 15
    } else {
      options.every.has(interval)
    }
  }
}

spec fn has_default_rounds(options: Options) -> Bool {
  options.every.is_empty() and options.rounds.is_empty() and options.search is none
}

// What a schedule has the switchboard do in each quarter hour of the night.
pub spec fn routings(schedule: Schedule, night: Night) -> [Routing] {
  range_list(0, night.quarters.size).map(offset => routing(schedule, night, offset))
}

spec fn routing(schedule: Schedule, night: Night, offset: Int) -> Routing {
  match schedule {
    :as_they_come => :put_through
    :rounds_every(interval) => if offset % (interval / 15) == 0 { :round } else { :hold }
    :rounds_at(times) => if includes(times.list, night, offset) { :round } else { :hold }
  }
}

// Whether every plan that's asked for is within the limit, and has its rounds in the night.
pub spec fn schedules_suit(options: Options, night: Night) -> Bool {
  every schedule: Schedule {
    if for_schedule(options, schedule) { schedule_suits(schedule, night, options.limit) }
  }
}

pub spec fn schedule_suits(schedule: Schedule, night: Night, limit: Int) -> Bool {
  if schedule is :rounds_at(times) and not times.list.all(time => is_in_night(time, night)) {
    return false
  }

  keeps_limit(routings(schedule, night), limit)
}

pub spec fn handovers_suit(options: Options, night: Night) -> Bool {
  every times in options.handovers {
    every time in times.list { splits_night(time, night) }
  }
}

pub spec fn for_search(options: Options, night: Night, search: Search?) -> Bool {
  Search { rules, max_average } = search else return options.search is none
  options.search == rules.most_rounds
    and options.limit == rules.limit
    and options.max_average == max_average
    and rules.quarters == night.quarters.size
    and every offset: Size { rules.keep.has(offset) == for_keep(options, night, offset) }
}

spec fn for_keep(options: Options, night: Night, offset: Int) -> Bool {
  0 < offset < night.quarters.size
    and any times in options.keep { includes(times.list, night, offset) }
}

pub spec fn keep_suits(options: Options, night: Night) -> Bool {
  every times in options.keep {
    every time in times.list { splits_night(time, night) }
  }
}

pub spec fn includes(times: [Time], night: Night, offset: Int) -> Bool {
  any time in times { night.is_at(offset, time) }
}

spec fn is_in_night(time: Time, night: Night) -> Bool {
  any offset in 0..=night.quarters.size { night.is_at(offset, time) }
}

// Whether this time starts one of the night's quarter hours, other than the first.
pub spec fn splits_night(time: Time, night: Night) -> Bool {
  any offset in 1..night.quarters.size { night.is_at(offset, time) }
}

pub proof fn interval_is_longest_wait(interval: QuarterHours, night: Night) {
  claim keeps_limit(routings(:rounds_every(interval), night), interval)

  plan = routings(:rounds_every(interval), night)
  step = interval / 15
  prove every offset in 0..plan.size { longest_wait(plan, offset) <= interval } by {
    next_round = (offset / step + 1) * step
    switchboard.release_is_no_later(plan, offset + 1, next_round)
  }
}
