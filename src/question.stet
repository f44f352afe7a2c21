// What the scheduler wants compared, in the terms that the search, the advice and the report use.
import ./candidates { Rules }
import ./clock { Minutes, QuarterHours, Times, duration }
import ./night { Night }
import ./quiet { QuietHours }
import ./shift { Handling, Shift }
import ./switchboard { Plan, keeps_limit, keeps_quiet }

// A way to treat routine calls, as the scheduler would put it.
pub type Schedule = as_they_come | rounds_every(QuarterHours) | rounds_at(Times)

pub Schedule is Shown {
  fn text(self) -> Text {
    match self {
      :as_they_come => "as they come"
      :rounds_every(interval) => "in rounds every {duration(interval)}"
      :rounds_at(times) => "in rounds at {times}"
    }
  }
}

pub data NamedPlan { name: Schedule, plan: Plan }

// Which plans to look through for the best round times, and which of them may win.
pub data Search { rules: Rules, max_average: Minutes? }

// What to compare. `goal` is in quarter hours, and `handovers` are offsets, in order.
pub data Question {
  night: Night,
  handling: Handling,
  goal: Size,
  quiet: QuietHours?,
  plans: List<NamedPlan>,
  handovers: List<Size>,
  search: Search?,
}
  where every named in plans { named.plan.routings.size == night.quarters.size },
    search is not some(wanted) or wanted.rules.quarters == night.quarters.size

// Whether no routine call can wait beyond this limit, under any of the plans.
pub spec fn Question.keeps_limit(self, limit: Int) -> Bool {
  every named in @plans { keeps_limit(named.plan.routings, limit) }
}

// Whether the quiet hours bind every plan that's compared, and any search.
pub spec fn Question.keeps_quiet(self) -> Bool {
  (@search is not some(wanted) or wanted.rules.quiet == @quiet)
    and every named in @plans { keeps_quiet(named.plan.routings, @quiet) }
}

// The night as one physician would have it under this plan.
pub fn Question.shift(self, plan: Plan) -> Shift {
  // The claims about the advice call this, so they wouldn't notice a slip in it.
  claim result.night == @night and result.plan == plan and result.handling == @handling

  Shift { night: @night, plan, handling: @handling, duty: :all_night }
}
