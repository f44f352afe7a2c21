// These tests run the real main on a simulated machine.
import random
import server/scenarios { CommandResult, run_command, start_command }
import ./helpers { at, night_csv, repeated }
import ./model { Quarter, Thirds, Ward }
import ./model_command { Request }

// Two hours from 23:00, in which any call costs just its own quarter hour.
const short_night = "night.csv --urgent 5 --routine 1 --settle 5 --goal 75"

fn with_tool(scene: fn()) {
  forecast = night_csv(["1/2,1", "0,0", "0,1/2", "0,1", "1/4,0", "0,1", "0,0", "0,0"])
  gap = forecast.replace("23:30,0,1/2\n", "")
  files = [("night.csv", forecast.bytes), ("gap.csv", gap.bytes)]
  scenarios.run(main, autostart: false, files: files, scene)
}

fn refusal(exit_code: u8, message: Str) -> CommandResult {
  CommandResult { exit_code, stderr: "unbroken: {message}\n" }
}

test "the report compares the plans, and gives the details of the fairest" with scenarios {
  expected = """
    Chance of 1h15 of unbroken sleep between 23:00 and 01:00

    Routine calls       No handover  Fairest handover  First physician  Second physician  Average hold  Calls left at end
    as they come              0.00%             23:45          100.00%             0.00%       0.0 min                0.0
    in rounds every 2h       75.00%             00:00          100.00%            75.00%      81.4 min                3.5

    Fairest: hand over at 00:00, with routine calls in rounds every 2h.
    The worse-off physician's chance is 75.00%.

    Chance of 1h15 by handover time, with routine calls in rounds every 2h

    Handover  First physician  Second physician
    23:15             100.00%            75.00%
    23:30             100.00%            75.00%
    23:45             100.00%            75.00%
    00:00             100.00%            75.00%  <- fairest
    00:15              75.00%           100.00%
    00:30              75.00%           100.00%
    00:45              75.00%           100.00%

    Chance of each longest rest, in whole quarter hours, with the handover at 00:00

    Longest rest  First physician  or longer  Second physician  or longer
    1h                      0.00%    100.00%            25.00%    100.00%
    1h45                   50.00%    100.00%             0.00%     75.00%
    2h                     50.00%     50.00%            75.00%     75.00%

    """

  with_tool(() => {
    expect run_command("{short_night} --limit 120") == CommandResult { stdout: expected }
  })
}

fn cells(line: Str) -> List<Text> {
  line.split_text("  ").filter(cell => not cell.is_blank()).map(cell => "{cell.trim()}")
}

// The cells of one of the report's three tables, without its header.
fn table_rows(report: Str, table: Size) -> List<List<Text>> {
  report.split_text("\n\n").list()[[1, 4, 6][table]].lines()[1..].map(line => cells(line))
}

fn expect_same_as_model(request: Request) {
  arguments = request.arguments()
  result = run_command(arguments, input: request.forecast())

  // The arguments are on both sides so that a failure shows them.
  if request.refusal() is some(message) {
    expect (arguments, result) == (arguments, refusal(2, message))
  } else if request.has_no_plan() {
    expect (arguments, result.exit_code, result.stdout) == (arguments, 2, "")
    expect result.stderr.starts_with("unbroken: no plan ")
  } else {
    expect (arguments, result.exit_code, result.stderr) == (arguments, 0, "")
    expect (arguments, result.stdout.lines().map(line => cells(line)))
      == (arguments, request.report())
  }
}

test "every line of the report matches a list of every possible night" (seed: u64) with scenarios {
  set_time_limit(120s)
  var rng = random.new(seed)
  with_tool(() => {
    for _ in 0..4 { expect_same_as_model(model_command.draw(edit rng)) }
  })
}

test "the report matches that list when something takes hours" (seed: u64) with scenarios {
  set_time_limit(120s)
  var rng = random.new(seed)
  request = model_command.draw(edit rng)
  minutes = 1 + rng.below([240, 1440][rng.below(2)])
  with_tool(() => {
    for ward in [
      Ward { ..request.ward, urgent_minutes: minutes },
      Ward { ..request.ward, routine_minutes: minutes },
      Ward { ..request.ward, settle_minutes: minutes },
      Ward { ..request.ward, handover_minutes: minutes },
    ] {
      expect_same_as_model(Request { ..request, ward })
    }
  })
}

test "a search matches that list, made for every set of rounds" (seed: u64) with scenarios {
  set_time_limit(120s)
  var rng = random.new(seed)
  with_tool(() => {
    for _ in 0..4 { expect_same_as_model(model_command.draw_search(edit rng)) }
  })
}

test "reports and searches with quiet hours match that list" (seed: u64) with scenarios {
  set_time_limit(120s)
  var rng = random.new(seed)
  with_tool(() => {
    for _ in 0..2 {
      for request in [model_command.draw(edit rng), model_command.draw_search(edit rng)] {
        expect_same_as_model(model_command.with_quiet_hours(edit rng, request))
      }
    }
  })
}

fn ward_of(size: Size, chances_at: fn(Int) -> (Thirds, Thirds)) -> Ward {
  Ward {
    quarters: List.filled_by(size, offset => {
      (urgent, routine) = chances_at(offset)
      Quarter { urgent, routine, has_round: false }
    }),
    holds_calls: false,
    urgent_minutes: 11,
    routine_minutes: 4,
    settle_minutes: 3,
    handover_minutes: 0,
  }
}

test "the report matches that list when every call is in doubt" with scenarios {
  set_time_limit(120s)
  ward = ward_of(6, _ => (1, 2))
  request = Request { start: 5, ward, goal: 3, limit: 45, every: [2], rounds: [[3]] }
  with_tool(() => expect_same_as_model(Request { ..request, is_exact: each(false, true) }))
}

// As they come, a call in every quarter hour leaves no rest at all, and any rounds prevent that.
// Its chance is drawn to fall on either side of 1/10,000.
test "the row that's nearly as fair matches that list" (seed: u64) with scenarios {
  set_time_limit(120s)
  var rng = random.new(seed)
  size = 9 + rng.below(3)
  ward = ward_of(size, _ => (0, [1, 1, 1, 1, 1, 2][rng.below(6)]))
  request = Request {
    start: 0,
    ward: Ward { ..ward, handover_minutes: 1 },
    goal: 1,
    limit: 180,
    every: List.filled_by(2, _ => 1 + rng.below(4)),
    handovers: [[size - 1]],
  }

  with_tool(() => expect_same_as_model(request))
}

test "the report matches that list for a whole day, which ends when it starts" with scenarios {
  set_time_limit(120s)
  ward = ward_of(
    96,
    offset => (if offset % 30 == 7 { 1 } else { 0 }, if offset % 9 == 4 { 3 } else { 0 }),
  )
  request = Request { start: 7 * 60, ward, goal: 50, limit: 1425, every: [95], rounds: [[40, 96]] }
  with_tool(() => expect_same_as_model(request))
}

test "a whole day's quiet hours may begin at its start, and last until its end" with scenarios {
  set_time_limit(120s)
  day = ward_of(
    96,
    offset => (if offset == 50 { 1 } else { 0 }, if offset % 19 == 0 { 3 } else { 0 }),
  )
  request = Request {
    start: 7 * 60,
    ward: Ward { ..day, quiet: each((0, 96), (0, 30), (70, 96)) },
    goal: 50,
    limit: 1440,
    every: [12],
    rounds: [[96]],
    handovers: [[20, 48, 80]],
  }

  with_tool(() => expect_same_as_model(request))
}

test "a round in the night's last quarter hour wakes the physician" with scenarios {
  with_tool(() => {
    options = "- --urgent 5 --routine 5 --settle 5 --goal 45 --limit 30 {each("", "--every 30")}"
    output = run_command(options, input: night_csv(["0,1/4", "0,0", "0,0"])).stdout
    expect table_rows(output, 0)[1][..2] == ["in rounds every 30m", "75.00%"]
  })
}

fn plans_compared(options: Str) -> List<Text> {
  table_rows(run_command("{short_night} {options}").stdout, 0).map(row => row[0])
}

test "rounds are as far apart as the limit allows, unless they're given" with scenarios {
  with_tool(() => {
    expect plans_compared("--limit 14") == ["as they come"]
    expect plans_compared("--limit 50") == ["as they come", "in rounds every 45m"]
    expect plans_compared("--limit 90 --rounds 0:00,23:15 --every 30 --every 75")
      == ["as they come", "in rounds every 30m", "in rounds every 1h15", "in rounds at 00:00,23:15"]
  })
}

test "only the handovers that were asked for are compared" with scenarios {
  with_tool(() => {
    output = run_command("{short_night} --limit 0 --handovers 00:30,23:15 --handovers 00:30").stdout
    expect output.contains("hand over at 00:30")
    expect table_rows(output, 1).map(row => row[0]) == ["23:15", "00:30"]
  })
}

test "a list of times may have spaces after its commas" with scenarios {
  with_tool(() => {
    expect plans_compared("--limit 60 --rounds '23:30, 0:15'")
      == ["as they come", "in rounds at 23:30,00:15"]
  })
}

test "the forecast can come from standard input" with scenarios {
  with_tool(() => {
    options = "- --urgent 30 --routine 5 --settle 15 --limit 60"
    output = run_command(options, input: night_csv(repeated(16, "0,0"))).stdout
    expect output.contains("The worse-off physician's chance is 100.00%.")
  })
}

test "every length of time may be a whole day" with scenarios {
  with_tool(() => {
    options = "- --urgent 1440 --routine 1440 --settle 1440 --briefing 1440 --limit 1440"
    forecast = night_csv(repeated(96, "1,1"))
    output = run_command("{options} --goal 1440 --handovers 11:00", input: forecast).stdout
    expect output.contains("The worse-off physician's chance is 0.00%.")
    expect table_rows(output, 2) == [
      ["0m", "100.00%", "100.00%", "0.00%", "100.00%"],
      ["12h", "0.00%", "0.00%", "100.00%", "100.00%"],
    ]
  })
}

test "rounds that would break the limit are refused" with scenarios {
  with_tool(() => {
    expect run_command("{short_night} --limit 59 --every 60") == refusal(
      2,
      "routine calls in rounds every 1h could wait from 23:00 to 00:00, but the limit is 59m",
    )
    expect run_command("{short_night} --limit 60 --rounds 23:45") == refusal(
      2,
      "routine calls in rounds at 23:45 could wait from 23:45 to 01:00, but the limit is 1h",
    )
  })
}

test "a time that doesn't suit the night is refused" with scenarios {
  with_tool(() => {
    option = each("--rounds", "--handovers", "--keep")
    search = if option == "--keep" { "--search 1" } else { "" }
    for time in ["23:10", "01:15"] {
      expect run_command("{short_night} --limit 120 {search} {option} {time}")
        == refusal(2, "{option}: {time} isn't a quarter hour of the night from 23:00 to 01:00")
    }

    for time in ["23:00", "01:00"] {
      expect run_command("{short_night} --limit 0 --handovers {time}")
        == refusal(2, "--handovers: {time} would leave one physician the whole night")
      expect run_command("{short_night} --limit 120 --search 2 --keep 00:00,{time}")
        == refusal(2, "--keep: {time} must be after the night's start and before its end")
    }
  })
}

test "a search that has no plan, or too many, is refused with the reason" with scenarios {
  with_tool(() => {
    expect run_command("{short_night} --limit 14 --search 95")
      == refusal(2, "no plan keeps --limit 14, since any round may hold a call for 15 minutes")
    expect run_command("{short_night} --limit 44 --search 2")
      == refusal(2, "no plan fits --search 2, since it takes 3 rounds to keep --limit 44")

    expect run_command("{short_night} --limit 60 --search 1 --keep 23:30") == refusal(
      2,
      "no plan fits --search 1, since it takes 2 rounds to keep --limit 60 and include the times"
        + " in --keep",
    )
    expect run_command("{short_night} --limit 120 --search 1 --max-average 14")
      == refusal(2, "no plan of the 7 searched keeps --max-average 14")

    options = "- --urgent 5 --routine 5 --settle 5 --limit 1440 --search 3"
    expect run_command(options, input: night_csv(repeated(96, "1/2,1/2"))) == refusal(
      2,
      "too many plans to search, over 20,000: try a smaller --search or a shorter --limit,"
        + " or fix some rounds with --keep",
    )
  })
}

test "quiet hours leave out the default rounds, and are named in the first line" with scenarios {
  with_tool(() => {
    expect plans_compared("--limit 60 --quiet 23:30-00:15") == ["as they come"]
    expect run_command("{short_night} --limit 120 --quiet '23:00 - 1:00'").stdout.lines()[0]
      == "Chance of 1h15 of unbroken sleep between 23:00 and 01:00, with quiet hours from 23:00 to 01:00"
  })
}

test "quiet hours that don't suit the night are refused" with scenarios {
  with_tool(() => {
    for (span, time) in [
      ("23:10-00:00", "23:10"),
      ("22:45-00:00", "22:45"),
      ("00:00-01:15", "01:15"),
    ] {
      expect run_command("{short_night} --limit 120 --quiet {span}")
        == refusal(2, "--quiet: {time} isn't a quarter hour of the night from 23:00 to 01:00")
    }

    for (from, to) in [
      ("00:15", "23:30"),
      ("00:00", "00:00"),
      ("23:00", "23:00"),
      ("01:00", "01:00"),
      ("01:00", "23:00"),
    ] {
      expect run_command("{short_night} --limit 120 --quiet {from}-{to}")
        == refusal(2, "--quiet: {from} must come before {to} in the night from 23:00 to 01:00")
    }
  })
}

test "a round that's given inside the quiet hours is refused" with scenarios {
  with_tool(() => {
    option = each("--rounds", "--keep")
    options = "{short_night} --limit 120 --quiet 23:30-00:15 --search 3 {option}"
    expect run_command("{options} 23:30,00:15").exit_code == 0
    for time in ["23:45", "00:00"] {
      expect run_command("{options} 23:30,{time}")
        == refusal(2, "{option}: {time} is inside the hours given by --quiet")
    }
  })
}

test "quiet hours can't hold a call beyond the limit" with scenarios {
  with_tool(() => {
    options = "{short_night} --quiet 23:30-00:15"
    expect run_command("{options} --limit 45").exit_code == 0
    expect run_command("{options} --limit 44 {each("", "--every 15", "--search 7")}") == refusal(
      2,
      "no plan keeps --limit 44, since --quiet 23:30-00:15 may hold a call for 45 minutes",
    )
    expect run_command("{options} --limit 74 --every 45") == refusal(
      2,
      "with --quiet, routine calls in rounds every 45m could wait from 23:00 to 00:15, but the"
        + " limit is 1h14",
    )
  })
}

test "a search that the quiet hours leave no plan is refused" with scenarios {
  with_tool(() => {
    expect run_command("{short_night} --limit 120 --search 2 --quiet 23:00-01:00")
      == refusal(2, "no plan fits --quiet, since it leaves no time in the night for a round")
    expect run_command("{short_night} --limit 60 --search 1 --quiet 23:45-00:15") == refusal(
      2,
      "no plan fits --search 1, since it takes 2 rounds to keep --limit 60, with none inside --quiet",
    )
  })
}

test "a missing or malformed option is refused" with scenarios {
  with_tool(() => {
    for (options, complaint) in [
      ("", "--limit"),
      ("--limit 1441", "--limit"),
      ("--limit 60 --limit 90", "--limit"),
      ("--limit 60 --every 0", "--every"),
      ("--limit 60 --search 0", "--search"),
      ("--limit 60 --search 96", "--search"),
      ("--limit 60 --search 2 --max-average 1441", "--max-average"),
      ("--limit 60 --keep 00:00", "--keep only applies with --search"),
      ("--limit 60 --max-average 0", "--max-average only applies with --search"),
      ("--limit 60 --every 20", "whole quarter hours"),
      ("--limit 60 --rounds 00:00,", "commas between them"),
      ("--limit 60 --quiet", "--quiet"),
      ("--limit 60 --quiet 00:00", "--quiet"),
      ("--limit 60 --quiet 00:00-", "--quiet"),
      ("--limit 60 --quiet=-00:30", "--quiet"),
      ("--limit 60 --quiet 00:00-00:15-00:30", "--quiet"),
      ("--limit 60 --quiet 00:00-00:15 --quiet 00:00-00:15", "--quiet"),
    ] {
      result = run_command("{short_night} {options}")
      expect result.exit_code == 2 and result.stdout == ""
      expect result.stderr.lines()[0].contains(complaint)
    }
  })
}

test "a bad or missing file is refused" with scenarios {
  with_tool(() => {
    options = "--urgent 5 --routine 5 --settle 5 --limit 60"
    expect run_command("gap.csv {options}")
      == refusal(1, "gap.csv: expected a row for 23:30, but found 23:45")
    expect run_command("x {options}") == refusal(2, "\"x\": no such file or folder")
  })
}

test "a reader that goes away ends the tool with 141" with scenarios {
  with_tool(() => {
    process = start_command("{short_night} --limit 60")
    process.close_output()
    expect process.wait_for_exit(1m) == 141
  })
}

const readme: [u8] = embed "../README.md"
const example_night: [u8] = embed "../examples/ward.csv"

test "the README's example prints what it shows" with scenarios {
  set_time_limit(120s)
  options =
    "--urgent 30 --routine 5 --settle 15 --limit 180 --every 60 --every 120 --rounds 01:00,04:00"
  with_tool(() => {
    report = run_command("- {options}", input: example_night.utf8_lossy()).stdout
    for line in report.lines()[..10] { expect readme.contains("{line}\n") }
  })
}

test "the README's search prints what it shows" with scenarios {
  set_time_limit(120s)
  options = "--urgent 30 --routine 5 --settle 15 --limit 180 --goal 300 --search 3"
  with_tool(() => {
    report = run_command("- {options}", input: example_night.utf8_lossy()).stdout
    for line in report.lines()[..13] { expect readme.contains("{line}\n") }
  })
}

test "the README's quiet hours print what it shows" with scenarios {
  set_time_limit(120s)
  options = "--urgent 30 --routine 5 --settle 15 --limit 360 --every 60 --quiet 00:30-04:30"
  with_tool(() => {
    report = run_command("- {options}", input: example_night.utf8_lossy()).stdout
    for line in report.lines()[..5] { expect readme.contains("{line}\n") }
  })
}

fn expect_report(options: Str, forecast: Str, expected: Str) {
  with_tool(() => {
    expect run_command("- {options}", input: forecast) == CommandResult { stdout: expected }
  })
}

const two_hours = """
  time,urgent,routine
  23:15,10%,50%
  23:30,0%,40%
  23:45,0%,0%
  00:00,0%,10%
  00:15,10%,0%
  00:30,0%,20%
  00:45,0%,0%
  01:00,0%,50%

  """

test "a hold lasts until the round, and is weighted by the routine chances" with scenarios {
  forecast = """
    time,urgent,routine
    02:00,0%,75%
    02:15,10%,0%
    02:30,0%,25%
    02:45,0%,0%

    """

  expected = """
    Chance of 30m of unbroken sleep between 02:00 and 03:00

    Routine calls             No handover  Fairest handover  First physician  Second physician  Average hold  Calls left at end
    as they come                   80.63%             02:30          100.00%           100.00%       0.0 min                0.0
    in rounds every 30m            92.50%             02:30          100.00%           100.00%      30.0 min                0.3
    in rounds at 02:15,02:45       75.00%             02:30           92.50%           100.00%      15.0 min                0.0

    Fairest: hand over at 02:30, with routine calls as they come.
    The worse-off physician's chance is 100.00%.

    Chance of 30m by handover time, with routine calls as they come

    Handover  First physician  Second physician
    02:15             100.00%            97.50%
    02:30             100.00%           100.00%  <- fairest
    02:45              80.63%           100.00%

    Chance of each longest rest, in whole quarter hours, with the handover at 02:30

    Longest rest  First physician  or longer  Second physician  or longer
    30m                    10.00%    100.00%            25.00%    100.00%
    45m                    67.50%     90.00%             0.00%     75.00%
    1h                     22.50%     22.50%            75.00%     75.00%

    """

  options =
    "--urgent 10 --routine 5 --settle 5 --limit 60 --goal 30 --every 30" + " --rounds 02:15,02:45"
  expect_report(options, forecast, expected)
}

test "two physicians and one may have different winners" with scenarios {
  expected = """
    Chance of 1h15 of unbroken sleep between 23:15 and 01:15

    Routine calls             No handover  Fairest handover  First physician  Second physician  Average hold  Calls left at end
    as they come                   66.91%             00:15           90.00%            90.00%       0.0 min                0.0
    in rounds at 23:30,00:30       67.23%             00:15          100.00%            90.00%      30.0 min                0.7
    in rounds at 23:45,00:30       67.23%             00:15           80.00%            90.00%      23.8 min                0.7

    Plans searched: 13
    Best found for two physicians: in rounds at 23:30,00:30
    Best found for one physician: in rounds at 23:45,00:30

    Fairest: hand over at 00:15, with routine calls in rounds at 23:30,00:30.
    The worse-off physician's chance is 90.00%.

    Chance of 1h15 by handover time, with routine calls in rounds at 23:30,00:30

    Handover  First physician  Second physician
    23:30             100.00%            69.30%
    23:45             100.00%            90.00%
    00:00             100.00%            90.00%
    00:15             100.00%            90.00%  <- fairest
    00:30              90.00%           100.00%
    00:45              67.23%           100.00%
    01:00              67.23%           100.00%

    Chance of each longest rest, in whole quarter hours, with the handover at 00:15

    Longest rest  First physician  or longer  Second physician  or longer
    1h                      0.00%    100.00%            10.00%    100.00%
    1h15                    5.00%    100.00%            41.40%     90.00%
    1h30                   50.00%     95.00%             0.00%     48.60%
    2h                     45.00%     45.00%            48.60%     48.60%

    """

  options = "--urgent 20 --routine 5 --settle 10 --limit 60 --goal 75 --search 2"
  expect_report(options, two_hours, expected)
}

test "a tie goes to the shorter hold, and a double winner has one row" with scenarios {
  forecast = """
    time,urgent,routine
    01:00,0%,100%
    01:15,0%,0%
    01:30,0%,0%
    01:45,0%,0%
    02:00,0%,0%
    02:15,0%,0%
    02:30,0%,100%
    02:45,0%,0%

    """

  expected = """
    Chance of 45m of unbroken sleep between 01:00 and 03:00

    Routine calls             No handover  Fairest handover  First physician  Second physician  Average hold  Calls left at end
    as they come                  100.00%             02:00          100.00%           100.00%       0.0 min                0.0
    in rounds every 1h30          100.00%             02:00          100.00%           100.00%      60.0 min                1.0
    in rounds at 01:15,02:45      100.00%             02:00          100.00%           100.00%      15.0 min                0.0

    Plans searched: 61
    Best found for two physicians: in rounds at 01:15,02:45
    Best found for one physician: in rounds at 01:15,02:45

    Fairest: hand over at 02:00, with routine calls as they come.
    The worse-off physician's chance is 100.00%.

    Chance of 45m by handover time, with routine calls as they come

    Handover  First physician  Second physician
    02:00             100.00%           100.00%  <- fairest

    Chance of each longest rest, in whole quarter hours, with the handover at 02:00

    Longest rest  First physician  or longer  Second physician  or longer
    1h30                    0.00%    100.00%           100.00%    100.00%
    1h45                  100.00%    100.00%             0.00%      0.00%

    """

  options = "--urgent 20 --routine 5 --settle 5 --limit 90 --goal 45 --every 90 --handovers 02:00"
    + " --search 3"
  expect_report(options, forecast, expected)
}

test "a search keeps --keep and --max-average, with exact figures" with scenarios {
  expected = """
    Chance of 1h of unbroken sleep between 23:15 and 01:15

    Routine calls                   No handover  Fairest handover  First physician  Second physician  Average hold  Calls left at end
    as they come                    39789/50000             00:45      35721/50000                 1         0 min                  0
    in rounds at 23:30,23:45,00:15   8613/10000             23:45                1            81/100    315/17 min               7/10

    Plans searched: 22
    Best found for two physicians: in rounds at 23:30,23:45,00:15
    Best found for one physician: in rounds at 23:30,23:45,00:15

    Fairest: hand over at 23:45, with routine calls in rounds at 23:30,23:45,00:15.
    The worse-off physician's chance is 81/100.

    Chance of 1h by handover time, with routine calls in rounds at 23:30,23:45,00:15

    Handover  First physician  Second physician
    23:45                   1            81/100  <- fairest
    00:15              27/100                 1
    00:45            513/1000                 1

    Chance of each longest rest, in whole quarter hours, with the handover at 23:45

    Longest rest  First physician  or longer  Second physician  or longer
    30m                         0          1              1/10          1
    45m                         0          1             9/100       9/10
    1h                          0          1            81/250     81/100
    1h15                        1          1           243/500    243/500

    """

  options = "--urgent 20 --routine 5 --settle 10 --limit 75 --goal 60 --briefing 5"
    + " --handovers 23:45,00:15,00:45 --search 3 --keep 00:15 --max-average 25 --exact"
  expect_report(options, two_hours, expected)
}

test "three rounds are found for the README's night, and a winner's row isn't repeated"
    with scenarios {
  set_time_limit(120s)
  expected = """
    Chance of 5h of unbroken sleep between 23:00 and 07:00

    Routine calls                   No handover  Fairest handover  First physician  Second physician  Average hold  Calls left at end
    as they come                         10.55%             02:45           60.92%            59.58%       0.0 min                0.0
    in rounds at 00:30,01:30,04:00       27.50%             02:30           88.08%            88.58%      70.0 min                2.4
    in rounds at 00:30,01:00,04:00       25.60%             02:30           89.22%            88.58%      75.5 min                2.4

    Plans searched: 844
    Best found for two physicians: in rounds at 00:30,01:00,04:00
    Best found for one physician: in rounds at 00:30,01:30,04:00

    Fairest: hand over at 02:30, with routine calls in rounds at 00:30,01:00,04:00.
    The worse-off physician's chance is 88.58%.

    Chance of 5h by handover time, with routine calls in rounds at 00:30,01:00,04:00

    Handover  First physician  Second physician
    02:15              91.04%            86.81%
    02:30              89.22%            88.58%  <- fairest
    02:45              87.43%            90.39%

    Chance of each longest rest, in whole quarter hours, with the handover at 02:30

    Longest rest  First physician  or longer  Second physician  or longer
    0m                     <0.01%    100.00%             0.00%    100.00%
    15m                    <0.01%    >99.99%             0.00%    100.00%
    30m                    <0.01%    >99.99%             0.00%    100.00%
    45m                    <0.01%    >99.99%             0.00%    100.00%
    1h                     <0.01%    >99.99%             0.00%    100.00%
    1h15                   <0.01%    >99.99%             0.00%    100.00%
    1h30                   <0.01%    >99.99%             0.00%    100.00%
    1h45                   <0.01%    >99.99%             0.00%    100.00%
    2h                     <0.01%    >99.99%             0.00%    100.00%
    2h15                   <0.01%    >99.99%             0.00%    100.00%
    2h30                   <0.01%    >99.99%             0.00%    100.00%
    2h45                   <0.01%    >99.99%             0.00%    100.00%
    3h                     <0.01%    >99.99%             0.00%    100.00%
    3h15                   <0.01%    >99.99%             0.00%    100.00%
    3h30                   <0.01%    >99.99%             1.64%    100.00%
    3h45                    0.06%    >99.99%             2.32%     98.36%
    4h                      2.03%     99.93%             1.92%     96.04%
    4h15                    2.94%     97.90%             1.88%     94.12%
    4h30                    2.92%     94.96%             1.84%     92.24%
    4h45                    2.82%     92.04%             1.81%     90.39%
    5h                      3.72%     89.22%            60.64%     88.58%
    5h15                    3.65%     85.50%             0.56%     27.95%
    5h30                   25.38%     81.85%             0.82%     27.39%
    5h45                    3.69%     56.47%             0.80%     26.57%
    6h                     39.93%     52.78%             0.77%     25.77%
    6h15                    0.64%     12.85%             0.75%     25.00%
    6h30                    0.61%     12.21%             0.97%     24.25%
    6h45                    0.59%     11.60%             0.93%     23.28%
    7h                      0.62%     11.01%             1.12%     22.35%
    7h15                    0.62%     10.39%             1.06%     21.23%
    7h30                    0.00%      9.76%             1.21%     20.17%
    7h45                    0.00%      9.76%             1.14%     18.96%
    8h                      9.76%      9.76%            17.82%     17.82%

    """

  options = "--urgent 30 --routine 5 --settle 15 --limit 180 --goal 300"
    + " --rounds 00:30,01:30,04:00 --handovers 02:15,02:30,02:45 --search 3"
  expect_report(options, example_night.utf8_lossy(), expected)
}

test "searches that can't be made are refused, with no report" with scenarios {
  ward = example_night.utf8_lossy()
  with_tool(() => {
    for (forecast, options, complaint) in [
      (ward[..], "--urgent 30 --settle 15 --limit 120 --search 3 --keep 00:00", "no plan"),
      (ward[..], "--urgent 30 --settle 15 --limit 180 --search 95", "too many"),
      (two_hours, "--urgent 20 --settle 10 --limit 60 --keep 00:15", "--search"),
    ] {
      result = run_command("- --routine 5 {options}", input: forecast)
      expect result.exit_code == 2 and result.stdout == "" and result.stderr.contains(complaint)
    }
  })
}

test "calls that come in the quiet hours are held until they end" with scenarios {
  expected = """
    Chance of 1h of unbroken sleep between 23:15 and 01:15, with quiet hours from 23:30 to 00:45

    Routine calls  No handover  Fairest handover  First physician  Second physician  Average hold  Calls left at end
    as they come        91.94%             00:15          100.00%           100.00%      22.1 min                0.0

    Fairest: hand over at 00:15, with routine calls as they come.
    The worse-off physician's chance is 100.00%.

    Chance of 1h by handover time, with routine calls as they come

    Handover  First physician  Second physician
    23:30             100.00%           100.00%
    23:45             100.00%           100.00%
    00:00             100.00%           100.00%
    00:15             100.00%           100.00%  <- fairest
    00:30              94.50%           100.00%
    00:45              94.50%           100.00%
    01:00              91.94%           100.00%

    Chance of each longest rest, in whole quarter hours, with the handover at 00:15

    Longest rest  First physician  or longer  Second physician  or longer
    1h                      0.00%    100.00%            10.00%    100.00%
    1h15                    5.00%    100.00%             0.00%     90.00%
    1h30                    5.00%     95.00%            51.12%     90.00%
    1h45                   45.00%     90.00%            19.44%     38.88%
    2h                     45.00%     45.00%            19.44%     19.44%

    """

  options = "--urgent 20 --routine 5 --settle 10 --limit 120 --goal 60 --quiet 23:30-00:45"
  expect_report(options, two_hours, expected)
}

test "rounds inside the quiet hours are put off, and make one round" with scenarios {
  forecast = """
    time,urgent,routine
    01:00,0%,50%
    01:15,10%,50%
    01:30,0%,50%
    01:45,0%,0%
    02:00,0%,50%
    02:15,0%,0%
    02:30,0%,50%
    02:45,0%,0%

    """

  expected = """
    Chance of 45m of unbroken sleep between 01:00 and 03:00, with quiet hours from 01:30 to 02:15

    Routine calls             No handover  Fairest handover  First physician  Second physician  Average hold  Calls left at end
    as they come                    37/40             01:45                1                 1        12 min                  0
    in rounds every 15m             47/80             01:45                1                 1        21 min                  0
    in rounds every 30m            67/160             01:45                1                 1        27 min                1/2
    in rounds at 01:30,02:15       67/160             01:45                1                 1        27 min                1/2

    Fairest: hand over at 01:45, with routine calls as they come.
    The worse-off physician's chance is 1.

    Chance of 45m by handover time, with routine calls as they come

    Handover  First physician  Second physician
    01:45                   1                 1  <- fairest
    02:15                9/10                 1

    Chance of each longest rest, in whole quarter hours, with the handover at 01:45

    Longest rest  First physician  or longer  Second physician  or longer
    45m                         0          1               7/8          1
    1h                          1          1               1/8        1/8

    """

  options = "--urgent 20 --routine 5 --settle 5 --limit 120 --goal 45 --briefing 5 --every 15"
    + " --every 30 --rounds 01:30,02:15 --handovers 01:45,02:15 --quiet 01:30-02:15 --exact"
  expect_report(options, forecast, expected)
}

test "a search counts only the plans with no round inside the quiet hours" with scenarios {
  expected = """
    Chance of 1h of unbroken sleep between 23:15 and 01:15, with quiet hours from 00:00 to 00:45

    Routine calls             No handover  Fairest handover  First physician  Second physician  Average hold  Calls left at end
    as they come                   90.94%             00:15          100.00%           100.00%       4.4 min                0.0
    in rounds at 23:45,00:45       75.06%             00:15          100.00%           100.00%      21.2 min                0.5
    in rounds at 00:45             99.00%             00:15          100.00%           100.00%      52.9 min                0.5

    Plans searched: 13
    Best found for two physicians: in rounds at 23:45,00:45
    Best found for one physician: in rounds at 00:45

    Fairest: hand over at 00:15, with routine calls as they come.
    The worse-off physician's chance is 100.00%.

    Chance of 1h by handover time, with routine calls as they come

    Handover  First physician  Second physician
    00:00             100.00%           100.00%
    00:15             100.00%           100.00%  <- fairest

    Chance of each longest rest, in whole quarter hours, with the handover at 00:15

    Longest rest  First physician  or longer  Second physician  or longer
    1h                      0.00%    100.00%            10.00%    100.00%
    1h15                    7.00%    100.00%             0.00%     90.00%
    1h30                   39.00%     93.00%            25.20%     90.00%
    1h45                   27.00%     54.00%            32.40%     64.80%
    2h                     27.00%     27.00%            32.40%     32.40%

    """

  options = "--urgent 20 --routine 5 --settle 10 --limit 90 --goal 60 --handovers 00:00,00:15"
    + " --search 2 --quiet 00:00-00:45"
  expect_report(options, two_hours, expected)
}

test "the README's night can have four quiet hours" with scenarios {
  set_time_limit(120s)
  expected = """
    Chance of 4h of unbroken sleep between 23:00 and 07:00, with quiet hours from 00:30 to 04:30

    Routine calls       No handover  Fairest handover  First physician  Second physician  Average hold  Calls left at end
    as they come             54.74%             02:45           97.94%            98.00%      43.7 min                0.0
    in rounds every 1h       61.22%             02:45           97.94%            98.00%      83.6 min                1.1

    Fairest: hand over at 02:45, with routine calls in rounds every 1h.
    The worse-off physician's chance is 97.94%.
    Nearly as fair, with a shorter hold: hand over at 02:45, with routine calls as they come.

    Chance of 4h by handover time, with routine calls in rounds every 1h

    Handover  First physician  Second physician
    02:30              99.94%            96.04%
    02:45              97.94%            98.00%  <- fairest
    03:00              95.98%           100.00%

    Chance of each longest rest, in whole quarter hours, with the handover at 02:45

    Longest rest  First physician  or longer  Second physician  or longer
    0m                     <0.01%    100.00%             0.00%    100.00%
    15m                    <0.01%    >99.99%             0.00%    100.00%
    30m                    <0.01%    >99.99%             0.00%    100.00%
    45m                    <0.01%    >99.99%             0.00%    100.00%
    1h                     <0.01%    >99.99%             0.00%    100.00%
    1h15                   <0.01%    >99.99%             0.00%    100.00%
    1h30                   <0.01%    >99.99%             0.00%    100.00%
    1h45                   <0.01%    >99.99%             0.00%    100.00%
    2h                     <0.01%    >99.99%             0.00%    100.00%
    2h15                   <0.01%    >99.99%             0.00%    100.00%
    2h30                   <0.01%    >99.99%             0.00%    100.00%
    2h45                   <0.01%    >99.99%             0.00%    100.00%
    3h                     <0.01%    >99.99%             0.00%    100.00%
    3h15                   <0.01%    >99.99%             0.00%    100.00%
    3h30                    0.04%    >99.99%             0.00%    100.00%
    3h45                    2.02%     99.96%             2.00%    100.00%
    4h                      1.99%     97.94%             1.96%     98.00%
    4h15                    2.88%     95.95%             1.92%     96.04%
    4h30                    2.80%     93.07%             1.88%     94.12%
    4h45                    2.74%     90.27%             1.84%     92.24%
    5h                      2.69%     87.53%             1.81%     90.39%
    5h15                    3.40%     84.85%             1.77%     88.58%
    5h30                    3.49%     81.45%            75.76%     86.81%
    5h45                    3.20%     77.96%             0.33%     11.06%
    6h                      5.82%     74.76%             2.85%     10.72%
    6h15                    3.62%     68.94%             0.24%      7.87%
    6h30                   42.75%     65.32%             0.31%      7.64%
    6h45                    1.14%     22.57%             0.29%      7.33%
    7h                      1.21%     21.43%             4.16%      7.04%
    7h15                    1.21%     20.22%             0.14%      2.87%
    7h30                    0.00%     19.00%             0.16%      2.73%
    7h45                    0.00%     19.00%             0.15%      2.57%
    8h                     19.00%     19.00%             2.41%      2.41%

    """

  options = "--urgent 30 --routine 5 --settle 15 --limit 360 --every 60"
    + " --handovers 02:30,02:45,03:00 --quiet 00:30-04:30"
  expect_report(options, example_night.utf8_lossy(), expected)
}

test "quiet hours can last until a whole day's end" with scenarios {
  var forecast = "time,urgent,routine\n"
  for offset in 0..96 {
    time = "{at("08:00").plus_quarters(offset)}"
    chances = match time {
      "10:00" | "06:00" => "0%,50%"
      "23:00" => "10%,0%"
      "07:00" => "0%,25%"
      else => "0%,0%"
    }

    forecast.add("{time},{chances}\n")
  }

  expected = """
    Chance of 12h of unbroken sleep between 08:00 and 08:00, with quiet hours from 05:00 to 08:00

    Routine calls       No handover  Fairest handover  First physician  Second physician  Average hold  Calls left at end
    as they come            100.00%             20:00          100.00%           100.00%      60.0 min                0.8
    in rounds every 2h       95.00%             20:00          100.00%           100.00%     108.0 min                0.8

    Fairest: hand over at 20:00, with routine calls as they come.
    The worse-off physician's chance is 100.00%.

    Chance of 12h by handover time, with routine calls as they come

    Handover  First physician  Second physician
    20:00             100.00%           100.00%  <- fairest

    Chance of each longest rest, in whole quarter hours, with the handover at 20:00

    Longest rest  First physician  or longer  Second physician  or longer
    15h                     0.00%    100.00%            10.00%    100.00%
    21h45                  50.00%    100.00%             0.00%     90.00%
    24h                    50.00%     50.00%            90.00%     90.00%

    """

  options = "--urgent 20 --routine 5 --settle 10 --limit 480 --goal 720 --every 120"
    + " --handovers 20:00 --quiet 05:00-08:00"
  expect_report(options, forecast, expected)
}

test "times that clash with the quiet hours are refused, with no report" with scenarios {
  with_tool(() => {
    for options in [
      "--rounds 23:30,00:15,00:45 --quiet 23:30-00:45",
      "--search 2 --keep 00:30 --quiet 23:30-00:45",
      "--quiet 00:45-23:30",
    ] {
      command = "- --urgent 20 --routine 5 --settle 10 --limit 120 {options}"
      result = run_command(command, input: two_hours)
      expect result.exit_code == 2 and result.stdout == "" and result.stderr.contains("--quiet")
    }
  })
}

test "rows with the same two chances go to the shorter hold" with scenarios {
  set_time_limit(120s)
  options = "- --urgent 30 --routine 5 --settle 15 --limit 180 --goal 300 --search 3"
    + " --max-average 70 --rounds 01:00,04:00"
  with_tool(() => {
    expect run_command(options, input: example_night.utf8_lossy()).stdout
        .lines()
        .first_where(line => line.starts_with("Fairest:"))
      == "Fairest: hand over at 02:30, with routine calls in rounds at 01:00,04:00,05:45."
  })
}

test "a search's winner is fairest if it ties with given rounds and holds calls for less"
    with scenarios {
  set_time_limit(120s)
  expected = """
    Chance of 5h of unbroken sleep between 23:00 and 07:00

    Routine calls                   No handover  Fairest handover  First physician  Second physician  Average hold  Calls left at end
    as they come                         10.55%             02:45           60.92%            59.58%       0.0 min                0.0
    in rounds at 01:00,04:00             24.55%             02:30           88.82%            88.58%      83.1 min                2.4
    in rounds at 01:00,04:00,05:45       14.53%             02:30           88.82%            88.58%      68.0 min                1.4
    in rounds at 00:15,01:30,04:00       27.31%             02:30           87.75%            88.58%      68.6 min                2.4

    Plans searched: 844
    Best found for two physicians: in rounds at 01:00,04:00,05:45
    Best found for one physician: in rounds at 00:15,01:30,04:00

    Fairest: hand over at 02:30, with routine calls in rounds at 01:00,04:00,05:45.
    The worse-off physician's chance is 88.58%.

    Chance of 5h by handover time, with routine calls in rounds at 01:00,04:00,05:45

    Handover  First physician  Second physician
    02:15              90.63%            86.81%
    02:30              88.82%            88.58%  <- fairest
    02:45              87.04%            90.39%

    Chance of each longest rest, in whole quarter hours, with the handover at 02:30

    Longest rest  First physician  or longer  Second physician  or longer
    0m                     <0.01%    100.00%             0.00%    100.00%
    15m                    <0.01%    >99.99%             0.00%    100.00%
    30m                    <0.01%    >99.99%             0.00%    100.00%
    45m                    <0.01%    >99.99%             0.00%    100.00%
    1h                     <0.01%    >99.99%             0.00%    100.00%
    1h15                   <0.01%    >99.99%             0.00%    100.00%
    1h30                   <0.01%    >99.99%             0.00%    100.00%
    1h45                   <0.01%    >99.99%             0.00%    100.00%
    2h                     <0.01%    >99.99%             0.00%    100.00%
    2h15                   <0.01%    >99.99%             0.00%    100.00%
    2h30                   <0.01%    >99.99%             0.00%    100.00%
    2h45                   <0.01%    >99.99%             0.00%    100.00%
    3h                     <0.01%    >99.99%             0.00%    100.00%
    3h15                   <0.01%    >99.99%             0.00%    100.00%
    3h30                   <0.01%    >99.99%             1.88%    100.00%
    3h45                    0.07%    >99.99%             2.08%     98.12%
    4h                      2.04%     99.93%             1.92%     96.04%
    4h15                    2.96%     97.89%             1.88%     94.12%
    4h30                    3.01%     94.93%             1.84%     92.24%
    4h45                    3.09%     91.92%             1.81%     90.39%
    5h                      5.24%     88.82%            60.64%     88.58%
    5h15                    7.17%     83.58%             0.56%     27.95%
    5h30                   62.31%     76.41%             0.82%     27.39%
    5h45                    0.57%     14.10%             0.80%     26.57%
    6h                      0.68%     13.53%             0.77%     25.77%
    6h15                    0.64%     12.85%             0.75%     25.00%
    6h30                    0.61%     12.21%             0.97%     24.25%
    6h45                    0.59%     11.60%            15.73%     23.28%
    7h                      0.62%     11.01%             0.38%      7.55%
    7h15                    0.62%     10.39%             0.36%      7.17%
    7h30                    0.00%      9.76%             0.41%      6.81%
    7h45                    0.00%      9.76%             0.38%      6.40%
    8h                      9.76%      9.76%             6.02%      6.02%

    """

  options = "--urgent 30 --routine 5 --settle 15 --limit 180 --goal 300 --search 3"
    + " --max-average 70 --rounds 01:00,04:00 --handovers 02:15,02:30,02:45"
  expect_report(options, example_night.utf8_lossy(), expected)
}

test "a gain too small to print still wins, and the row without it is pointed out" with scenarios {
  set_time_limit(120s)
  expected = """
    Chance of 3h of unbroken sleep between 23:00 and 07:00

    Routine calls       No handover  Fairest handover  First physician  Second physician  Average hold  Calls left at end
    as they come             48.17%             02:00          >99.99%           100.00%       0.0 min                0.0
    in rounds every 3h       71.08%             02:00          >99.99%           100.00%      87.8 min                1.9

    Fairest: hand over at 02:00, with routine calls in rounds every 3h.
    The worse-off physician's chance is >99.99%.
    Nearly as fair, with a shorter hold: hand over at 02:00, with routine calls as they come.

    Chance of 3h by handover time, with routine calls in rounds every 3h

    Handover  First physician  Second physician
    23:15             100.00%            73.57%
    23:30             100.00%            76.23%
    23:45             100.00%            78.57%
    00:00             100.00%            81.03%
    00:15             100.00%            83.64%
    00:30             100.00%            86.39%
    00:45             100.00%            88.69%
    01:00             100.00%            91.08%
    01:15             100.00%            93.60%
    01:30             >99.99%            95.55%
    01:45             >99.99%            97.73%
    02:00             >99.99%           100.00%  <- fairest
    02:15             >99.99%           100.00%
    02:30             >99.99%           100.00%
    02:45             >99.99%           100.00%
    03:00             >99.99%           100.00%
    03:15             >99.99%           100.00%
    03:30              99.98%           100.00%
    03:45              99.17%           100.00%
    04:00              98.39%           100.00%
    04:15              97.63%           100.00%
    04:30              96.89%           100.00%
    04:45              95.81%           100.00%
    05:00              94.77%           100.00%
    05:15              71.65%           100.00%
    05:30              71.35%           100.00%
    05:45              71.23%           100.00%
    06:00              71.18%           100.00%
    06:15              71.14%           100.00%
    06:30              71.11%           100.00%
    06:45              71.09%           100.00%

    Chance of each longest rest, in whole quarter hours, with the handover at 02:00

    Longest rest  First physician  or longer  Second physician  or longer
    1h45                   <0.01%    100.00%             0.00%    100.00%
    2h                     <0.01%    >99.99%             0.00%    100.00%
    2h15                   <0.01%    >99.99%             0.00%    100.00%
    2h30                   <0.01%    >99.99%             0.00%    100.00%
    2h45                   <0.01%    >99.99%             0.00%    100.00%
    3h                     <0.01%    >99.99%            68.13%    100.00%
    3h15                   <0.01%    >99.99%             1.39%     31.87%
    3h30                   <0.01%    >99.99%             1.51%     30.49%
    3h45                   <0.01%    >99.99%             1.59%     28.98%
    4h                     <0.01%    >99.99%             1.90%     27.39%
    4h15                    0.09%    >99.99%             3.05%     25.49%
    4h30                    3.00%     99.90%            12.91%     22.43%
    4h45                    2.94%     96.90%             0.19%      9.53%
    5h                      2.86%     93.97%             0.19%      9.34%
    5h15                    3.65%     91.11%             0.18%      9.15%
    5h30                    3.53%     87.46%             0.27%      8.97%
    5h45                    3.40%     83.92%             0.26%      8.70%
    6h                      4.03%     80.52%             5.86%      8.44%
    6h15                    3.83%     76.50%             0.08%      2.57%
    6h30                    3.64%     72.67%             0.10%      2.50%
    6h45                    3.49%     69.02%             0.10%      2.40%
    7h                      3.71%     65.53%             0.12%      2.30%
    7h15                    3.71%     61.82%             0.11%      2.19%
    7h30                    0.00%     58.11%             0.12%      2.08%
    7h45                    0.00%     58.11%             0.12%      1.95%
    8h                     58.11%     58.11%             1.84%      1.84%

    """

  options = "--urgent 30 --routine 5 --settle 15 --limit 180 --goal 180"
  expect_report(options, example_night.utf8_lossy(), expected)
}

test "of the rows that are nearly as fair, the one with the shortest hold is named" with scenarios {
  forecast = """
    time,urgent,routine
    01:00,0%,0%
    01:15,0%,0.003%
    01:30,0%,0.005%
    01:45,0%,50%
    02:00,0%,0%
    02:15,0%,0%
    02:30,0%,0%
    02:45,0%,25%

    """

  expected = """
    Chance of 1h of unbroken sleep between 01:00 and 03:00

    Routine calls        No handover  Fairest handover  First physician  Second physician  Average hold  Calls left at end
    as they come              50.00%             02:00           50.00%           100.00%       0.0 min                0.0
    in rounds every 30m      >99.99%             02:00          >99.99%           100.00%      15.0 min                0.3
    in rounds every 1h       100.00%             02:00          100.00%           100.00%      15.0 min                0.3
    in rounds every 15m       99.99%             02:00           99.99%           100.00%      15.0 min                0.3

    Fairest: hand over at 02:00, with routine calls in rounds every 1h.
    The worse-off physician's chance is 100.00%.
    Nearly as fair, with a shorter hold: hand over at 02:00, with routine calls in rounds every 15m.

    Chance of 1h by handover time, with routine calls in rounds every 1h

    Handover  First physician  Second physician
    02:00             100.00%           100.00%  <- fairest

    Chance of each longest rest, in whole quarter hours, with the handover at 02:00

    Longest rest  First physician  or longer  Second physician  or longer
    1h                      0.00%    100.00%            50.00%    100.00%
    2h                    100.00%    100.00%            50.00%     50.00%

    """

  options = "--urgent 20 --routine 25 --settle 10 --limit 120 --goal 60 --every 30 --every 60"
    + " --every 15 --handovers 02:00"
  expect_report(options, forecast, expected)
}

test "a row that's just 1/10,000 worse isn't nearly as fair" with scenarios {
  forecast = """
    time,urgent,routine
    01:00,0%,0%
    01:15,0%,0%
    01:30,0%,0%
    01:45,0%,0.01%
    02:00,0%,0%
    02:15,0%,0%
    02:30,0%,0%
    02:45,0%,0%

    """

  expected = """
    Chance of 1h of unbroken sleep between 01:00 and 03:00

    Routine calls       No handover  Fairest handover  First physician  Second physician  Average hold  Calls left at end
    as they come             99.99%             02:00           99.99%           100.00%       0.0 min                0.0
    in rounds every 1h      100.00%             02:00          100.00%           100.00%      15.0 min                0.0

    Fairest: hand over at 02:00, with routine calls in rounds every 1h.
    The worse-off physician's chance is 100.00%.

    Chance of 1h by handover time, with routine calls in rounds every 1h

    Handover  First physician  Second physician
    02:00             100.00%           100.00%  <- fairest

    Chance of each longest rest, in whole quarter hours, with the handover at 02:00

    Longest rest  First physician  or longer  Second physician  or longer
    1h                      0.00%    100.00%             0.01%    100.00%
    2h                    100.00%    100.00%            99.99%     99.99%

    """

  options =
    "--urgent 20 --routine 25 --settle 10 --limit 120 --goal 60 --every 60" + " --handovers 02:00"
  expect_report(options, forecast, expected)
}

test "a row that's much worse for the better-off physician isn't nearly as fair" with scenarios {
  forecast = """
    time,urgent,routine
    01:00,0%,0%
    01:15,0%,0%
    01:30,0%,20%
    01:45,50%,0%
    02:00,0%,0%
    02:15,0%,0%
    02:30,0%,0%
    02:45,0%,0%

    """

  expected = """
    Chance of 1h of unbroken sleep between 01:00 and 03:00

    Routine calls       No handover  Fairest handover  First physician  Second physician  Average hold  Calls left at end
    as they come             40.00%             01:45           80.00%            50.00%       0.0 min                0.0
    in rounds every 1h       50.00%             01:45          100.00%            50.00%      30.0 min                0.0

    Fairest: hand over at 01:45, with routine calls in rounds every 1h.
    The worse-off physician's chance is 50.00%.

    Chance of 1h by handover time, with routine calls in rounds every 1h

    Handover  First physician  Second physician
    01:45             100.00%            50.00%  <- fairest

    Chance of each longest rest, in whole quarter hours, with the handover at 01:45

    Longest rest  First physician  or longer  Second physician  or longer
    45m                     0.00%    100.00%            50.00%    100.00%
    1h                      0.00%    100.00%            10.00%     50.00%
    2h                    100.00%    100.00%            40.00%     40.00%

    """

  options =
    "--urgent 20 --routine 25 --settle 10 --limit 120 --goal 60 --every 60" + " --handovers 01:45"
  expect_report(options, forecast, expected)
}

test "a single early round shows the calls that it leaves" with scenarios {
  set_time_limit(120s)
  expected = """
    Chance of 4h of unbroken sleep between 23:00 and 07:00

    Routine calls       No handover  Fairest handover  First physician  Second physician  Average hold  Calls left at end
    as they come             24.37%             02:45           97.61%            90.16%       0.0 min                0.0
    in rounds at 03:00       55.77%             02:45           97.94%            98.00%     122.9 min                2.7
    in rounds at 23:15       86.36%             02:45           97.94%            98.00%     210.8 min                4.7

    Plans searched: 31
    Best found for two physicians: in rounds at 03:00
    Best found for one physician: in rounds at 23:15

    Fairest: hand over at 02:45, with routine calls in rounds at 03:00.
    The worse-off physician's chance is 97.94%.

    Chance of 4h by handover time, with routine calls in rounds at 03:00

    Handover  First physician  Second physician
    02:30              99.94%            96.04%
    02:45              97.94%            98.00%  <- fairest
    03:00              95.98%           100.00%

    Chance of each longest rest, in whole quarter hours, with the handover at 02:45

    Longest rest  First physician  or longer  Second physician  or longer
    15m                    <0.01%    100.00%             0.00%    100.00%
    30m                    <0.01%    >99.99%             0.00%    100.00%
    45m                    <0.01%    >99.99%             0.00%    100.00%
    1h                     <0.01%    >99.99%             0.00%    100.00%
    1h15                   <0.01%    >99.99%             0.00%    100.00%
    1h30                   <0.01%    >99.99%             0.00%    100.00%
    1h45                   <0.01%    >99.99%             0.00%    100.00%
    2h                     <0.01%    >99.99%             0.00%    100.00%
    2h15                   <0.01%    >99.99%             0.00%    100.00%
    2h30                   <0.01%    >99.99%             0.00%    100.00%
    2h45                   <0.01%    >99.99%             0.00%    100.00%
    3h                     <0.01%    >99.99%             0.00%    100.00%
    3h15                   <0.01%    >99.99%             0.00%    100.00%
    3h30                    0.04%    >99.99%             0.00%    100.00%
    3h45                    2.02%     99.96%             2.00%    100.00%
    4h                      1.99%     97.94%            90.37%     98.00%
    4h15                    2.88%     95.95%             0.15%      7.63%
    4h30                    2.79%     93.07%             0.15%      7.47%
    4h45                    2.74%     90.27%             0.15%      7.33%
    5h                      2.66%     87.54%             0.14%      7.18%
    5h15                    3.40%     84.87%             0.14%      7.04%
    5h30                    3.29%     81.47%             0.21%      6.89%
    5h45                    3.17%     78.18%             0.20%      6.69%
    6h                      3.75%     75.01%             0.19%      6.49%
    6h15                    3.57%     71.26%             0.19%      6.29%
    6h30                    3.39%     67.70%             0.24%      6.10%
    6h45                    3.25%     64.30%             0.23%      5.86%
    7h                      3.46%     61.05%             0.28%      5.63%
    7h15                    3.46%     57.59%             0.27%      5.34%
    7h30                    0.00%     54.14%             0.30%      5.08%
    7h45                    0.00%     54.14%             0.29%      4.77%
    8h                     54.14%     54.14%             4.49%      4.49%

    """

  options =
    "--urgent 30 --routine 5 --settle 15 --limit 480 --search 1" + " --handovers 02:30,02:45,03:00"
  expect_report(options, example_night.utf8_lossy(), expected)
}

test "calls count as left if quiet hours or a round hold them until the end" with scenarios {
  forecast = """
    time,urgent,routine
    01:00,0%,50%
    01:15,10%,0%
    01:30,0%,20%
    01:45,0%,0%
    02:00,0%,10%
    02:15,0%,40%
    02:30,0%,0%
    02:45,10%,25%

    """

  expected = """
    Chance of 1h of unbroken sleep between 01:00 and 03:00, with quiet hours from 02:15 to 03:00

    Routine calls             No handover  Fairest handover  First physician  Second physician  Average hold  Calls left at end
    as they come                1881/2500             02:00              4/5                 1        15 min              13/20
    in rounds every 45m               2/5             02:00              2/5                 1   1065/29 min                3/4
    in rounds at 01:15,03:00      181/200             02:00            19/20                 1   1065/29 min              19/20

    Fairest: hand over at 02:00, with routine calls in rounds at 01:15,03:00.
    The worse-off physician's chance is 19/20.

    Chance of 1h by handover time, with routine calls in rounds at 01:15,03:00

    Handover  First physician  Second physician
    01:45               19/20                 1
    02:00               19/20                 1  <- fairest

    Chance of each longest rest, in whole quarter hours, with the handover at 02:00

    Longest rest  First physician  or longer  Second physician  or longer
    45m                      1/20          1                 0          1
    1h                       9/20      19/20                 0          1
    1h15                     1/20        1/2                 0          1
    1h45                        0       9/20              1/10          1
    2h                       9/20       9/20              9/10       9/10

    """

  options = "--urgent 20 --routine 25 --settle 10 --limit 120 --goal 60 --every 45"
    + " --rounds 01:15,03:00 --quiet 02:15-03:00 --handovers 01:45,02:00 --exact"
  expect_report(options, forecast, expected)
}

test "a search in which many handovers tie finds the shortest hold" with scenarios {
  set_time_limit(120s)
  forecast = """
    time,urgent,routine
    19:00,4%,15%
    19:15,4%,15%
    19:30,4%,15%
    19:45,4%,15%
    20:00,4%,15%
    20:15,4%,15%
    20:30,4%,15%
    20:45,4%,15%
    21:00,4%,15%
    21:15,4%,15%
    21:30,4%,15%
    21:45,4%,15%
    22:00,4%,15%
    22:15,4%,15%
    22:30,4%,15%
    22:45,4%,15%

    """

  expected = """
    Chance of 1h of unbroken sleep between 19:00 and 23:00

    Routine calls                   No handover  Fairest handover  First physician  Second physician  Average hold  Calls left at end
    as they come                         95.59%             21:00          100.00%           100.00%       0.0 min                0.0
    in rounds at 20:00,21:00,22:00       97.23%             21:00          100.00%           100.00%      37.5 min                0.6
    in rounds at 20:00,21:15             99.78%             21:00          100.00%           100.00%      49.7 min                1.1

    Plans searched: 358
    Best found for two physicians: in rounds at 20:00,21:00,22:00
    Best found for one physician: in rounds at 20:00,21:15

    Fairest: hand over at 21:00, with routine calls as they come.
    The worse-off physician's chance is 100.00%.

    Chance of 1h by handover time, with routine calls as they come

    Handover  First physician  Second physician
    19:15             100.00%            95.91%
    19:30             100.00%            96.62%
    19:45             100.00%            97.91%
    20:00             100.00%           100.00%
    20:15             100.00%           100.00%
    20:30             100.00%           100.00%
    20:45             100.00%           100.00%
    21:00             100.00%           100.00%  <- fairest
    21:15             100.00%           100.00%
    21:30             100.00%           100.00%
    21:45             100.00%           100.00%
    22:00              99.46%           100.00%
    22:15              97.59%           100.00%
    22:30              96.45%           100.00%
    22:45              95.83%           100.00%

    Chance of each longest rest, in whole quarter hours, with the handover at 21:00

    Longest rest  First physician  or longer  Second physician  or longer
    1h45                    4.00%    100.00%             0.00%    100.00%
    2h                     17.66%     96.00%            18.40%    100.00%
    2h15                   14.41%     78.34%            15.01%     81.60%
    2h30                   11.76%     63.92%            12.25%     66.59%
    2h45                    9.60%     52.16%            10.00%     54.33%
    3h                      7.83%     42.56%             8.16%     44.34%
    3h15                    6.39%     34.73%             6.66%     36.18%
    3h30                    5.21%     28.34%             5.43%     29.52%
    3h45                    3.47%     23.13%             4.43%     24.09%
    4h                     19.66%     19.66%            19.66%     19.66%

    """

  options = "--urgent 11 --routine 3 --settle 7 --limit 120 --goal 60 --search 3"
  expect_report(options, forecast, expected)
}
