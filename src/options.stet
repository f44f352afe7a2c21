// The command line, and the question that it asks about a night.
import cli
import ./asked
import ./candidates { RoundCount, Rules }
import ./clock { Minutes, Time, duration, minutes_per_day, minutes_per_quarter }
import ./night { Night }
import ./quiet { QuietHours, fits_limit, is_inside, put_off }
import ./shift { CallMinutes, Handling, Shift }
import ./switchboard { Plan, keeps_limit, keeps_quiet }

// Gives the exact chance that on-call physicians get an unbroken stretch of sleep.
// FILE is a CSV with the columns time, urgent and routine: a row for each quarter hour of the
// night, with the chance of each kind of call, such as 23:15,4%,10%. Use - for standard input.
pub data Options {
  file: cli.FileOrDash,
  urgent: CallMinutes,        // how long an urgent call takes
  routine: CallMinutes,       // how long a routine call takes
  settle: Minutes,            // how long it takes to fall asleep again
  limit: Minutes,             // the longest that a routine call may wait
  goal: QuarterHours = 240,   // the unbroken sleep to aim for
  every: List<QuarterHours>,  // compare rounds this far apart (by default, the limit)
  rounds: List<Times>,        // compare rounds at these times, such as 01:00,03:00,05:00
  handovers: List<Times>,     // compare just these handover times (by default, all)
  briefing: Minutes = 0,      // how long both physicians are up for the handover
  quiet: Span?,               // let only urgent calls through then, such as 00:30-04:30
  search: RoundCount?,        // find the best times for up to this many rounds
  keep: List<Times>,          // search only plans that include these rounds
  max_average: Minutes?,      // the longest average hold that a winner may have
  exact: Bool,                // print each chance and hold as a fraction, with no rounding
}
  where search is not none or keep.is_empty(), "--keep only applies with --search",
    search is not none or max_average is none, "--max-average only applies with --search"

pub Options is cli.Cli {
  file as "FILE",
  urgent as "--urgent MINUTES",
  routine as "--routine MINUTES",
  settle as "--settle MINUTES",
  limit as "--limit MINUTES",
  goal as "--goal MINUTES",
  every as "--every MINUTES",
  rounds as "--rounds TIMES",
  handovers as "--handovers TIMES",
  briefing as "--briefing MINUTES",
  quiet as "--quiet FROM-TO",
  search as "--search COUNT",
  keep as "--keep TIMES",
  max_average as "--max-average MINUTES"
}

// In minutes.
pub type QuarterHours = Int
  where minutes_per_quarter <= it <= minutes_per_day,
    it % minutes_per_quarter == 0, "must be whole quarter hours: 15, 30, 45 and so on"

pub data Times { list: List<Time> } where not list.is_empty()

pub Times is Shown {
  fn text(self) -> Text { @list.map(time => "{time}").join(",") }
}

pub Times is FromText {
  misfit = "must be times on the 24-hour clock with commas between them, such as 01:00,03:30"

  fn read(text: Str) -> Times? {
    var list = List<Time>()
    for part in text.split(',') { list.push(try Time.read(part.trim())) }
    Times { list }
  }
}

pub data Span { from: Time, to: Time }

pub Span is Shown {
  fn text(self) -> Text { "{@from}-{@to}" }
}

pub Span is FromText {
  misfit = "must be two times on the 24-hour clock with a dash between them, such as 00:30-04:30"

  fn read(text: Str) -> Span? {
    (from, some(to)) = text.cut('-') else return none
    Span { from: try Time.read(from.trim()), to: try Time.read(to.trim()) }
  }
}

// A way to treat routine calls, as the scheduler would put it.
pub type Schedule = as_they_come | rounds_every(QuarterHours) | rounds_at(Times)

pub Schedule is Shown {
  fn text(self) -> Text {
    match self {
      :as_they_come => "as they come"
      :rounds_every(interval) => "in rounds every {duration(interval)}"
      :rounds_at(times) => "in rounds at {times}"
    }
  }
}

pub data NamedPlan { name: Schedule, plan: Plan }

// Which plans to look through for the best round times, and which of them may win.
pub data Search { rules: Rules, max_average: Minutes? }

// What to compare. `goal` is in quarter hours, and `handovers` are offsets, in order.
pub data Question {
  night: Night,
  handling: Handling,
  goal: Size,
  quiet: QuietHours?,
  plans: List<NamedPlan>,
  handovers: List<Size>,
  search: Search?,
}
  where every named in plans { named.plan.routings.size == night.quarters.size },
    search is not some(wanted) or wanted.rules.quarters == night.quarters.size

// Whether the quiet hours bind every plan that's compared, and any search.
pub spec fn Question.keeps_quiet(self) -> Bool {
  (@search is not some(wanted) or wanted.rules.quiet == @quiet)
    and every named in @plans { keeps_quiet(named.plan.routings, @quiet) }
}

// The night as one physician would have it under this plan.
pub fn Question.shift(self, plan: Plan) -> Shift {
  // The claims about the advice call this, so they wouldn't notice a slip in it.
  claim result.night == @night and result.plan == plan and result.handling == @handling

  Shift { night: @night, plan, handling: @handling, duty: :all_night }
}

// An option that doesn't suit the night, or the limit.
pub data InvalidOption { message: Text }

pub fn Options.question(self, night: Night) -> Question {
  claim if succeeds {
    result.night == night and result.handling == asked.handling(self) and result.goal * 15 == @goal
  }

  // There are quiet hours just if they were asked for, and they're at the times that were given.
  claim if succeeds { result.quiet == asked.quiet_hours(self, night) }
  claim if succeeds and @quiet is some(span) {
    result.quiet is some(hours)
      and night.is_at(hours.from, span.from)
      and night.is_at(hours.until, span.to)
  }

  // The handovers are just those that were asked for, which by default is every quarter hour.
  claim if succeeds {
    every offset: Size {
      result.handovers.has(offset) == asked.for_handover(self, night, offset)
    }
  }

  // The plans are just those that were asked for, and each does what its name says.
  claim if succeeds {
    every schedule: Schedule {
      result.plans.any(named => named.name == schedule) == asked.for_schedule(self, schedule)
    }
  }

  claim if succeeds {
    every named in result.plans {
      named.plan.routings == asked.routings(named.name, night, result.quiet)
    }
  }

  // Under none of them can a routine call wait beyond --limit.
  claim if succeeds {
    every named in result.plans { keeps_limit(named.plan.routings, @limit) }
  }

  // Nor can one be put through inside the quiet hours.
  claim if succeeds { result.keeps_quiet() }

  // There's a search just if one was asked for, and it has the rules that were given.
  claim if succeeds { asked.for_search(self, night, result.search) }

  // Options are only refused for a reason, and the defaults never are.
  claim succeeds
    == (asked.quiet_suits(self, night)
      and asked.schedules_suit(self, night)
      and asked.handovers_suit(self, night)
      and asked.keep_suits(self, night))
  claim if @every.is_empty()
      and @rounds.is_empty()
      and @handovers.is_empty()
      and @keep.is_empty()
      and @quiet is none {
    succeeds
  }

  prove every interval: QuarterHours {
    if interval <= @limit {
      keeps_limit(asked.routings(:rounds_every(interval), night, none), @limit)
    }
  } by {
    asked.interval_is_longest_wait(interval, night)
  }

  quiet = @quiet_hours(night)
  Question {
    night,
    handling: Handling { urgent: @urgent, routine: @routine, settle: @settle, briefing: @briefing },
    goal: @goal / minutes_per_quarter,
    quiet,
    plans: @schedules().map(name => NamedPlan { name, plan: name.plan(night, @limit, quiet) }),
    handovers: @handover_offsets(night),
    search: @search_in(night, quiet),
  }
}

fn Options.quiet_hours(self, night: Night) -> QuietHours? {
  claim succeeds == asked.quiet_suits(self, night)
  claim if succeeds { result == asked.quiet_hours(self, night) }

  span = try @quiet
  proof asked.offset_counts_quarters(span.from, night)
  from = find_offset("--quiet", night, span.from)

  // A whole day ends at the time when it starts, and here that time means its end.
  until = if span.to == night.end() {
    night.quarters.size
  } else {
    find_offset("--quiet", night, span.to)
  }

  if from >= until {
    fail InvalidOption {
      message: "--quiet: {span.from} must come before {span.to} in the night from {night.start} to {night.end()}",
    }
  }

  hours = QuietHours { from, until }
  if not fits_limit(hours, @limit) {
    fail InvalidOption {
      message: "no plan keeps --limit {@limit}, since --quiet {span} may hold a call for"
        + " {(until - from) * minutes_per_quarter} minutes",
    }
  }

  hours
}

// The first is always to have no rounds, which the others are compared with.
fn Options.schedules(self) -> List<Schedule> {
  claim every schedule: Schedule { result.has(schedule) == asked.for_schedule(self, schedule) }

  var schedules: List<Schedule> = [:as_they_come]
  for interval in @intervals() { schedules.push(:rounds_every(interval)) }
  for times in @rounds { schedules.push(:rounds_at(times)) }
  schedules
}

fn Options.intervals(self) -> List<QuarterHours> {
  if not @every.is_empty() or not @rounds.is_empty() { return @every }
  if @search is not none or @quiet is not none { return [] }
  widest = @limit - @limit % minutes_per_quarter
  if widest == 0 { [] } else { [widest] }
}

fn Schedule.plan(self, night: Night, limit: Minutes, quiet: QuietHours?) -> Plan {
  proved require fits_limit(quiet, limit) and not is_inside(night.quarters.size, quiet)
  claim succeeds == asked.schedule_suits(self, night, limit, quiet)
  claim if succeeds {
    result.limit == limit and result.routings == asked.routings(self, night, quiet)
  }

  claim if succeeds { keeps_quiet(result.routings, quiet) }

  size = night.quarters.size
  var rounds = List<Size>()
  match self {
    :as_they_come => return Plan.without_rounds(size, limit, quiet)
    :rounds_every(interval) => {
      for offset in 0..size by interval / minutes_per_quarter {
        rounds.push(put_off(offset, quiet))
      }
    }
    :rounds_at(times) =>
      rounds = times.list.map(time => round_offset("--rounds", night, time, quiet))
  }

  prove if self is :rounds_every(interval) {
    every offset in 0..size {
      rounds.has(offset) == asked.has_round_every(interval, offset, quiet)
    }
  }

  prove if self is :rounds_at(times) {
    every offset in 0..size {
      rounds.has(offset) == asked.includes(times.list, night, offset)
    }
  }

  Plan.with_rounds(size, rounds, limit) catch wait {
    stretch = "from {night.time_at(wait.from)} to {night.time_at(wait.until)}"
    cause = if quiet is none { "" } else { "with --quiet, " }
    fail InvalidOption {
      message: "{cause}routine calls {self} could wait {stretch}, but the limit is {duration(limit)}",
    }
  }
}

fn Options.handover_offsets(self, night: Night) -> List<Size> {
  claim succeeds == asked.handovers_suit(self, night)
  claim if succeeds {
    every offset: Size {
      result.has(offset) == asked.for_handover(self, night, offset)
    }
  }

  size = night.quarters.size
  if @handovers.is_empty() { return List.filled_by(size - 1, index => index + 1) }

  var offsets = List<Size>()
  times = @handovers.flat_map(given => given.list)
  for position, time in times {
    invariant every offset: Size {
      offsets.has(offset)
        == (0 < offset < size and asked.includes(times[..position], night, offset))
    }

    invariant every earlier in times[..position] { asked.splits_night(earlier, night) }

    offset = find_offset("--handovers", night, time)
    if offset == 0 or offset == size {
      fail InvalidOption {
        message: "--handovers: {time} would leave one physician the whole night",
      }
    }

    offsets.push_unique(offset)
  }

  offsets.sorted()
}

fn Options.search_in(self, night: Night, quiet: QuietHours?) -> Search? {
  proved require asked.quiet_suits(self, night) and quiet == asked.quiet_hours(self, night)
  claim succeeds == asked.keep_suits(self, night)
  claim if succeeds { asked.for_search(self, night, result) }

  most_rounds = try @search
  keep = @keep.flat_map(given => given.list).map(time => kept_offset(night, time, quiet))
  Search {
    rules: Rules { quarters: night.quarters.size, limit: @limit, most_rounds, keep, quiet },
    max_average: @max_average,
  }
}

fn kept_offset(night: Night, time: Time, quiet: QuietHours?) -> Size {
  proved require not is_inside(night.quarters.size, quiet)
  claim succeeds == (asked.splits_night(time, night) and not asked.is_quiet_at(time, night, quiet))
  claim if succeeds {
    every offset: Size {
      (result == offset) == (0 < offset < night.quarters.size and night.is_at(offset, time))
    }
  }

  offset = round_offset("--keep", night, time, quiet)
  if offset == 0 or offset == night.quarters.size {
    fail InvalidOption {
      message: "--keep: {time} must be after the night's start and before its end",
    }
  }

  offset
}

fn round_offset(option: Str, night: Night, time: Time, quiet: QuietHours?) -> Size {
  offset = find_offset(option, night, time)
  if is_inside(offset, quiet) {
    fail InvalidOption { message: "{option}: {time} is inside the hours given by --quiet" }
  }

  offset
}

fn find_offset(option: Str, night: Night, time: Time) -> Size {
  night.offset_of(time) else fail InvalidOption {
    message: "{option}: {time} isn't a quarter hour of the night from {night.start} to {night.end()}",
  }
}
