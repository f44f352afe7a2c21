// Checks the options against the night, and turns them into the question to be answered.
import ./asked
import ./candidates { Rules }
import ./clock { Minutes, QuarterHours, Time, duration, minutes_per_quarter }
import ./night { Night }
import ./options { InvalidOption, Options }
import ./question { NamedPlan, Question, Schedule, Search }
import ./quiet { QuietHours, fits_limit, is_inside, put_off }
import ./shift { Handling }
import ./switchboard { Plan, keeps_quiet }

pub fn question_about(options: Options, night: Night) -> Question {
  claim if succeeds { asked.for_question(options, night, result) }
  claim if succeeds { result.keeps_limit(options.limit) and result.keeps_quiet() }

  // Options are only refused for a reason, and the defaults never are.
  claim succeeds == asked.suits_night(options, night)
  claim if asked.gives_no_times(options) { succeeds }

  proof asked.intervals_keep_limit(night, options.limit)
  quiet = quiet_hours(options, night)
  Question {
    night,
    handling: Handling {
      urgent: options.urgent,
      routine: options.routine,
      settle: options.settle,
      briefing: options.briefing,
    },
    goal: options.goal / minutes_per_quarter,
    quiet,
    plans: list_schedules(options)
      .map(name => NamedPlan { name, plan: plan_for(name, night, options.limit, quiet) }),
    handovers: handover_offsets(options, night),
    search: search_in(options, night, quiet),
  }
}

fn quiet_hours(options: Options, night: Night) -> QuietHours? {
  claim succeeds == asked.quiet_suits(options, night)
  claim if succeeds { result == asked.quiet_hours(options, night) }

  span = try options.quiet
  proof asked.offset_counts_quarters(span.from, night)
  from = find_offset("--quiet", night, span.from)

  // A whole day ends at the time when it starts, and here that time means its end.
  until = if span.to == night.end() {
    night.quarters.size
  } else {
    find_offset("--quiet", night, span.to)
  }

  if from >= until {
    fail InvalidOption {
      message: "--quiet: {span.from} must come before {span.to} in the night from {night.start} to {night.end()}",
    }
  }

  hours = QuietHours { from, until }
  if not fits_limit(hours, options.limit) {
    fail InvalidOption {
      message: "no plan keeps --limit {options.limit}, since --quiet {span} may hold a call for"
        + " {(until - from) * minutes_per_quarter} minutes",
    }
  }

  hours
}

// The first is always to have no rounds, which the others are compared with.
fn list_schedules(options: Options) -> List<Schedule> {
  claim every schedule: Schedule {
    result.has(schedule) == asked.for_schedule(options, schedule)
  }

  var schedules: List<Schedule> = [:as_they_come]
  for interval in intervals(options) { schedules.push(:rounds_every(interval)) }
  for times in options.rounds { schedules.push(:rounds_at(times)) }
  schedules
}

fn intervals(options: Options) -> List<QuarterHours> {
  if not options.every.is_empty() or not options.rounds.is_empty() { return options.every }
  if options.search is not none or options.quiet is not none { return [] }
  widest = options.limit - options.limit % minutes_per_quarter
  if widest == 0 { [] } else { [widest] }
}

fn plan_for(schedule: Schedule, night: Night, limit: Minutes, quiet: QuietHours?) -> Plan {
  proved require fits_limit(quiet, limit) and not is_inside(night.quarters.size, quiet)
  claim succeeds == asked.schedule_suits(schedule, night, limit, quiet)
  claim if succeeds {
    result.limit == limit and result.routings == asked.routings(schedule, night, quiet)
  }

  claim if succeeds { keeps_quiet(result.routings, quiet) }

  size = night.quarters.size
  var rounds = List<Size>()
  match schedule {
    :as_they_come => return Plan.without_rounds(size, limit, quiet)
    :rounds_every(interval) => {
      for offset in 0..size by interval / minutes_per_quarter {
        rounds.push(put_off(offset, quiet))
      }
    }
    :rounds_at(times) =>
      rounds = times.list.map(time => round_offset("--rounds", night, time, quiet))
  }

  prove if schedule is :rounds_every(interval) {
    every offset in 0..size {
      rounds.has(offset) == asked.has_round_every(interval, offset, quiet)
    }
  }

  prove if schedule is :rounds_at(times) {
    every offset in 0..size {
      rounds.has(offset) == asked.includes(times.list, night, offset)
    }
  }

  Plan.with_rounds(size, rounds, limit) catch wait {
    stretch = "from {night.time_at(wait.from)} to {night.time_at(wait.until)}"
    cause = if quiet is none { "" } else { "with --quiet, " }
    fail InvalidOption {
      message: "{cause}routine calls {schedule} could wait {stretch}, but the limit is {duration(limit)}",
    }
  }
}

fn handover_offsets(options: Options, night: Night) -> List<Size> {
  claim succeeds == asked.handovers_suit(options, night)
  claim if succeeds {
    every offset: Size {
      result.has(offset) == asked.for_handover(options, night, offset)
    }
  }

  size = night.quarters.size
  if options.handovers.is_empty() { return List.filled_by(size - 1, index => index + 1) }

  var offsets = List<Size>()
  times = options.handovers.flat_map(given => given.list)
  for position, time in times {
    invariant every offset: Size {
      offsets.has(offset)
        == (0 < offset < size and asked.includes(times[..position], night, offset))
    }

    invariant every earlier in times[..position] { asked.splits_night(earlier, night) }

    offset = find_offset("--handovers", night, time)
    if offset == 0 or offset == size {
      fail InvalidOption {
        message: "--handovers: {time} would leave one physician the whole night",
      }
    }

    offsets.push_unique(offset)
  }

  offsets.sorted()
}

fn search_in(options: Options, night: Night, quiet: QuietHours?) -> Search? {
  proved require asked.quiet_suits(options, night) and quiet == asked.quiet_hours(options, night)
  claim succeeds == asked.keep_suits(options, night)
  claim if succeeds { asked.for_search(options, night, result) }

  most_rounds = try options.search
  keep = options.keep.flat_map(given => given.list).map(time => kept_offset(night, time, quiet))
  Search {
    rules: Rules { quarters: night.quarters.size, limit: options.limit, most_rounds, keep, quiet },
    max_average: options.max_average,
  }
}

fn kept_offset(night: Night, time: Time, quiet: QuietHours?) -> Size {
  proved require not is_inside(night.quarters.size, quiet)
  claim succeeds == (asked.splits_night(time, night) and not asked.is_quiet_at(time, night, quiet))
  claim if succeeds {
    every offset: Size {
      (result == offset) == (0 < offset < night.quarters.size and night.is_at(offset, time))
    }
  }

  offset = round_offset("--keep", night, time, quiet)
  if offset == 0 or offset == night.quarters.size {
    fail InvalidOption {
      message: "--keep: {time} must be after the night's start and before its end",
    }
  }

  offset
}

fn round_offset(option: Str, night: Night, time: Time, quiet: QuietHours?) -> Size {
  offset = find_offset(option, night, time)
  if is_inside(offset, quiet) {
    fail InvalidOption { message: "{option}: {time} is inside the hours given by --quiet" }
  }

  offset
}

fn find_offset(option: Str, night: Night, time: Time) -> Size {
  night.offset_of(time) else fail InvalidOption {
    message: "{option}: {time} isn't a quarter hour of the night from {night.start} to {night.end()}",
  }
}
