// Declares the command line. std/cli parses it, and writes --help from the comments on Options.
import cli
import ./candidates { RoundCount }
import ./clock { Minutes, QuarterHours, Time, Times }
import ./shift { CallMinutes }

// Gives the exact chance that on-call physicians get an unbroken stretch of sleep.
// FILE is a CSV with the columns time, urgent and routine: a row for each quarter hour of the
// night, with the chance of each kind of call, such as 23:15,4%,10%. Use - for standard input.
pub data Options {
  file: cli.FileOrDash,
  urgent: CallMinutes,        // how long an urgent call takes
  routine: CallMinutes,       // how long a routine call takes
  settle: Minutes,            // how long it takes to fall asleep again
  limit: Minutes,             // the longest that a routine call may wait
  goal: QuarterHours = 240,   // the unbroken sleep to aim for
  every: List<QuarterHours>,  // compare rounds this far apart (by default, the limit)
  rounds: List<Times>,        // compare rounds at these times, such as 01:00,03:00,05:00
  handovers: List<Times>,     // compare just these handover times (by default, all)
  briefing: Minutes = 0,      // how long both physicians are up for the handover
  quiet: Span?,               // let only urgent calls through then, such as 00:30-04:30
  search: RoundCount?,        // find the best times for up to this many rounds
  keep: List<Times>,          // search only plans that include these rounds
  max_average: Minutes?,      // the longest average hold that a winner may have
  exact: Bool,                // print each chance and hold as a fraction, with no rounding
}
  where search is not none or keep.is_empty(), "--keep only applies with --search",
    search is not none or max_average is none, "--max-average only applies with --search"

pub Options is cli.Cli {
  file as "FILE",
  urgent as "--urgent MINUTES",
  routine as "--routine MINUTES",
  settle as "--settle MINUTES",
  limit as "--limit MINUTES",
  goal as "--goal MINUTES",
  every as "--every MINUTES",
  rounds as "--rounds TIMES",
  handovers as "--handovers TIMES",
  briefing as "--briefing MINUTES",
  quiet as "--quiet FROM-TO",
  search as "--search COUNT",
  keep as "--keep TIMES",
  max_average as "--max-average MINUTES"
}

pub data Span { from: Time, to: Time }

pub Span is Shown {
  fn text(self) -> Text { "{@from}-{@to}" }
}

pub Span is FromText {
  misfit = "must be two times on the 24-hour clock with a dash between them, such as 00:30-04:30"

  fn read(text: Str) -> Span? {
    (from, some(to)) = text.cut('-') else return none
    Span { from: try Time.read(from.trim()), to: try Time.read(to.trim()) }
  }
}

// An option that doesn't suit the night, or the limit.
pub data InvalidOption { message: Text }
