// Defines what a command line asks to have compared. Only claims use this. It calls none of
// the code that it's the measure of.
import ./clock { QuarterHours, Time }
import ./night { Night }
import ./options { Options }
import ./question { Question, Schedule, Search }
import ./quiet { QuietHours }
import ./shift { Handling }
import ./switchboard { Routing, keeps_limit, longest_wait }

pub spec fn for_question(options: Options, night: Night, question: Question) -> Bool {
  has_the_lengths = question.handling == handling(options) and question.goal * 15 == options.goal

  // There are quiet hours just if they were asked for, and they're at the times that were given.
  has_the_quiet_hours = question.quiet == quiet_hours(options, night)
    and if options.quiet is some(span) {
      question.quiet is some(hours)
        and night.is_at(hours.from, span.from)
        and night.is_at(hours.until, span.to)
    }

  // The handovers are just those that were asked for, which by default is every quarter hour.
  has_the_handovers = every offset: Size {
    question.handovers.has(offset) == for_handover(options, night, offset)
  }

  // The plans are just those that were asked for, and each does what its name says.
  has_the_plans = every schedule: Schedule {
    question.plans.any(named => named.name == schedule) == for_schedule(options, schedule)
  }

  plans_fit_names = every named in question.plans {
    named.plan.routings == routings(named.name, night, question.quiet)
  }

  question.night == night
    and has_the_lengths
    and has_the_quiet_hours
    and has_the_handovers
    and has_the_plans
    and plans_fit_names
    and for_search(options, night, question.search)
}

pub spec fn suits_night(options: Options, night: Night) -> Bool {
  quiet_suits(options, night)
    and schedules_suit(options, night)
    and handovers_suit(options, night)
    and keep_suits(options, night)
}

// Whether the options leave all the rounds and handovers to the defaults, or to a search.
pub spec fn gives_no_times(options: Options) -> Bool {
  options.every.is_empty()
    and options.rounds.is_empty()
    and options.handovers.is_empty()
    and options.keep.is_empty()
    and options.quiet is none
}

spec fn handling(options: Options) -> Handling {
  Handling {
    urgent: options.urgent,
    routine: options.routine,
    settle: options.settle,
    briefing: options.briefing,
  }
}

// This is none if there's no --quiet, or its times don't suit the night.
pub spec fn quiet_hours(options: Options, night: Night) -> QuietHours? {
  span = try options.quiet
  from = minutes_until(span.from, night)
  to = if span.to == night.start { 24 * 60 } else { minutes_until(span.to, night) }
  if from % 15 != 0 or to % 15 != 0 or not (from < to <= night.quarters.size * 15) { return none }
  QuietHours { from: from / 15, until: to / 15 }
}

// From the night's start until the clock first shows this time.
spec fn minutes_until(time: Time, night: Night) -> Int {
  (time.since_midnight - night.start.since_midnight).floor_mod(24 * 60)
}

pub proof fn offset_counts_quarters(time: Time, night: Night) {
  claim if night.offset_of(time) is some(offset) {
    minutes_until(time, night) == offset * 15
  } else {
    minutes_until(time, night) % 15 != 0 or minutes_until(time, night) > night.quarters.size * 15
  }

  prove if minutes_until(time, night) % 15 == 0 {
    night.is_at(minutes_until(time, night) / 15, time)
  }
}

pub spec fn quiet_suits(options: Options, night: Night) -> Bool {
  hours = quiet_hours(options, night) else return options.quiet is none
  (hours.until - hours.from) * 15 <= options.limit
}

spec fn is_inside(offset: Int, quiet: QuietHours?) -> Bool {
  quiet is some(hours) and hours.from < offset < hours.until
}

pub spec fn is_quiet_at(time: Time, night: Night, quiet: QuietHours?) -> Bool {
  any offset in 0..night.quarters.size { night.is_at(offset, time) and is_inside(offset, quiet) }
}

pub spec fn for_handover(options: Options, night: Night, offset: Int) -> Bool {
  0 < offset < night.quarters.size
    and (options.handovers.is_empty()
      or any times in options.handovers { includes(times.list, night, offset) })
}

pub spec fn for_schedule(options: Options, schedule: Schedule) -> Bool {
  match schedule {
    :as_they_come => true
    :rounds_at(times) => options.rounds.has(times)
    :rounds_every(interval) => if has_default_rounds(options) {
      interval <= options.limit < interval + 15
    } else {
      options.every.has(interval)
    }
  }
}

spec fn has_default_rounds(options: Options) -> Bool {
  options.every.is_empty()
    and options.rounds.is_empty()
    and options.search is none
    and options.quiet is none
}

// What a schedule has the switchboard do in each quarter hour of the night.
pub spec fn routings(schedule: Schedule, night: Night, quiet: QuietHours?) -> [Routing] {
  range_list(0, night.quarters.size).map(offset => routing(schedule, night, quiet, offset))
}

spec fn routing(schedule: Schedule, night: Night, quiet: QuietHours?, offset: Int) -> Routing {
  match schedule {
    :as_they_come => if quiet?.from == offset or is_inside(offset, quiet) {
      :hold
    } else {
      :put_through
    }
    :rounds_every(interval) => if has_round_every(interval, offset, quiet) { :round } else { :hold }
    :rounds_at(times) => if includes(times.list, night, offset) { :round } else { :hold }
  }
}

pub spec fn has_round_every(interval: QuarterHours, offset: Int, quiet: QuietHours?) -> Bool {
  step = interval / 15
  keeps_its_time = offset % step == 0 and not is_inside(offset, quiet)
  was_put_off = quiet?.until == offset
    and any due in 0..offset { due % step == 0 and is_inside(due, quiet) }
  keeps_its_time or was_put_off
}

// Whether every plan that's asked for is within the limit, and has its rounds in the night but not
// inside the quiet hours.
spec fn schedules_suit(options: Options, night: Night) -> Bool {
  every schedule: Schedule {
    if for_schedule(options, schedule) {
      schedule_suits(schedule, night, options.limit, quiet_hours(options, night))
    }
  }
}

pub spec fn schedule_suits(
  schedule: Schedule,
  night: Night,
  limit: Int,
  quiet: QuietHours?,
) -> Bool {
  if schedule is :rounds_at(times)
      and times.list.any(time => not is_in_night(time, night) or is_quiet_at(time, night, quiet)) {
    return false
  }

  keeps_limit(routings(schedule, night, quiet), limit)
}

pub spec fn handovers_suit(options: Options, night: Night) -> Bool {
  every times in options.handovers {
    every time in times.list { splits_night(time, night) }
  }
}

// Whether there's a search just if one was asked for, with the rules that were given.
pub spec fn for_search(options: Options, night: Night, search: Search?) -> Bool {
  Search { rules, max_average } = search else return options.search is none
  options.search == rules.most_rounds
    and options.limit == rules.limit
    and options.max_average == max_average
    and rules.quiet == quiet_hours(options, night)
    and rules.quarters == night.quarters.size
    and every offset: Size { rules.keep.has(offset) == for_keep(options, night, offset) }
}

spec fn for_keep(options: Options, night: Night, offset: Int) -> Bool {
  0 < offset < night.quarters.size
    and any times in options.keep { includes(times.list, night, offset) }
}

pub spec fn keep_suits(options: Options, night: Night) -> Bool {
  every times in options.keep {
    every time in times.list {
      splits_night(time, night) and not is_quiet_at(time, night, quiet_hours(options, night))
    }
  }
}

pub spec fn includes(times: [Time], night: Night, offset: Int) -> Bool {
  any time in times { night.is_at(offset, time) }
}

spec fn is_in_night(time: Time, night: Night) -> Bool {
  any offset in 0..=night.quarters.size { night.is_at(offset, time) }
}

// Whether this time starts one of the night's quarter hours, other than the first.
pub spec fn splits_night(time: Time, night: Night) -> Bool {
  any offset in 1..night.quarters.size { night.is_at(offset, time) }
}

pub proof fn intervals_keep_limit(night: Night, limit: Int) {
  claim every interval: QuarterHours {
    if interval <= limit {
      keeps_limit(routings(:rounds_every(interval), night, none), limit)
    }
  } by {
    interval_is_longest_wait(interval, night)
  }
}

proof fn interval_is_longest_wait(interval: QuarterHours, night: Night) {
  claim keeps_limit(routings(:rounds_every(interval), night, none), interval)

  plan = routings(:rounds_every(interval), night, none)
  step = interval / 15
  prove every offset in 0..plan.size { longest_wait(plan, offset) <= interval } by {
    next_round = (offset / step + 1) * step
    switchboard.release_is_no_later(plan, offset + 1, next_round)
  }
}
