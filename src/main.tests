// These tests run the real main on a simulated machine.
import random
import server/scenarios { CommandResult, run_command, start_command }
import ./helpers { night_csv, repeated }
import ./model { Quarter, Thirds, Ward }
import ./model_command { Request }

// Two hours from 23:00, in which any call costs just its own quarter hour.
const short_night = "night.csv --urgent 5 --routine 1 --settle 5 --goal 75"

fn with_tool(scene: fn()) {
  forecast = night_csv(["1/2,1", "0,0", "0,1/2", "0,1", "1/4,0", "0,1", "0,0", "0,0"])
  gap = forecast.replace("23:30,0,1/2\n", "")
  files = [("night.csv", forecast.bytes), ("gap.csv", gap.bytes)]
  scenarios.run(main, autostart: false, files: files, scene)
}

fn refusal(exit_code: u8, message: Str) -> CommandResult {
  CommandResult { exit_code, stderr: "unbroken: {message}\n" }
}

test "the report compares the plans, and gives the details of the fairest" with scenarios {
  with_tool(() => {
    expect run_command("{short_night} --limit 120")
      == CommandResult { stdout: expected_report("fairest_in_detail") }
  })
}

fn cells(line: Str) -> List<Text> {
  line.split_text("  ").filter(cell => not cell.is_blank()).map(cell => "{cell.trim()}")
}

// The cells of one of the report's three tables, without its header.
fn table_rows(report: Str, table: Size) -> List<List<Text>> {
  report.split_text("\n\n").list()[[1, 4, 6][table]].lines()[1..].map(line => cells(line))
}

fn expect_same_as_model(request: Request) {
  arguments = request.arguments()
  result = run_command(arguments, input: request.forecast())

  // The arguments are on both sides so that a failure shows them.
  if request.refusal() is some(message) {
    expect (arguments, result) == (arguments, refusal(2, message))
  } else if request.has_no_plan() {
    expect (arguments, result.exit_code, result.stdout) == (arguments, 2, "")
    expect result.stderr.starts_with("unbroken: no plan ")
  } else {
    expect (arguments, result.exit_code, result.stderr) == (arguments, 0, "")
    expect (arguments, result.stdout.lines().map(line => cells(line)))
      == (arguments, request.report())
  }
}

test "every line of the report matches a list of every possible night" (seed: u64) with scenarios {
  set_time_limit(120s)
  var rng = random.new(seed)
  with_tool(() => {
    for _ in 0..4 { expect_same_as_model(model_command.draw(edit rng)) }
  })
}

test "the report matches that list when something takes hours" (seed: u64) with scenarios {
  set_time_limit(120s)
  var rng = random.new(seed)
  request = model_command.draw(edit rng)
  minutes = 1 + rng.below([240, 1440][rng.below(2)])
  with_tool(() => {
    for ward in [
      Ward { ..request.ward, urgent_minutes: minutes },
      Ward { ..request.ward, routine_minutes: minutes },
      Ward { ..request.ward, settle_minutes: minutes },
      Ward { ..request.ward, handover_minutes: minutes },
    ] {
      expect_same_as_model(Request { ..request, ward })
    }
  })
}

test "a search matches that list, made for every set of rounds" (seed: u64) with scenarios {
  set_time_limit(120s)
  var rng = random.new(seed)
  with_tool(() => {
    for _ in 0..4 { expect_same_as_model(model_command.draw_search(edit rng)) }
  })
}

test "reports and searches with quiet hours match that list" (seed: u64) with scenarios {
  set_time_limit(120s)
  var rng = random.new(seed)
  with_tool(() => {
    for _ in 0..2 {
      for request in [model_command.draw(edit rng), model_command.draw_search(edit rng)] {
        expect_same_as_model(model_command.with_quiet_hours(edit rng, request))
      }
    }
  })
}

fn ward_of(size: Size, chances_at: fn(Int) -> (Thirds, Thirds)) -> Ward {
  Ward {
    quarters: List.filled_by(size, offset => {
      (urgent, routine) = chances_at(offset)
      Quarter { urgent, routine, has_round: false }
    }),
    holds_calls: false,
    urgent_minutes: 11,
    routine_minutes: 4,
    settle_minutes: 3,
    handover_minutes: 0,
  }
}

test "the report matches that list when every call is in doubt" with scenarios {
  set_time_limit(120s)
  ward = ward_of(6, _ => (1, 2))
  request = Request { start: 5, ward, goal: 3, limit: 45, every: [2], rounds: [[3]] }
  with_tool(() => expect_same_as_model(Request { ..request, is_exact: each(false, true) }))
}

// As they come, a call in every quarter hour leaves no rest at all, and any rounds prevent that.
// Its chance is drawn to fall on either side of 1/10,000.
test "the row that's nearly as fair matches that list" (seed: u64) with scenarios {
  set_time_limit(120s)
  var rng = random.new(seed)
  size = 9 + rng.below(3)
  ward = ward_of(size, _ => (0, [1, 1, 1, 1, 1, 2][rng.below(6)]))
  request = Request {
    start: 0,
    ward: Ward { ..ward, handover_minutes: 1 },
    goal: 1,
    limit: 180,
    every: List.filled_by(2, _ => 1 + rng.below(4)),
    handovers: [[size - 1]],
  }

  with_tool(() => expect_same_as_model(request))
}

test "the report matches that list for a whole day, which ends when it starts" with scenarios {
  set_time_limit(120s)
  ward = ward_of(
    96,
    offset => (if offset % 30 == 7 { 1 } else { 0 }, if offset % 9 == 4 { 3 } else { 0 }),
  )
  request = Request { start: 7 * 60, ward, goal: 50, limit: 1425, every: [95], rounds: [[40, 96]] }
  with_tool(() => expect_same_as_model(request))
}

test "a whole day's quiet hours may begin at its start, and last until its end" with scenarios {
  set_time_limit(120s)
  day = ward_of(
    96,
    offset => (if offset == 50 { 1 } else { 0 }, if offset % 19 == 0 { 3 } else { 0 }),
  )
  request = Request {
    start: 7 * 60,
    ward: Ward { ..day, quiet: each((0, 96), (0, 30), (70, 96)) },
    goal: 50,
    limit: 1440,
    every: [12],
    rounds: [[96]],
    handovers: [[20, 48, 80]],
  }

  with_tool(() => expect_same_as_model(request))
}

test "a round in the night's last quarter hour wakes the physician" with scenarios {
  with_tool(() => {
    options = "- --urgent 5 --routine 5 --settle 5 --goal 45 --limit 30 {each("", "--every 30")}"
    output = run_command(options, input: night_csv(["0,1/4", "0,0", "0,0"])).stdout
    expect table_rows(output, 0)[1][..2] == ["in rounds every 30m", "75.00%"]
  })
}

fn plans_compared(options: Str) -> List<Text> {
  table_rows(run_command("{short_night} {options}").stdout, 0).map(row => row[0])
}

test "rounds are as far apart as the limit allows, unless they're given" with scenarios {
  with_tool(() => {
    expect plans_compared("--limit 14") == ["as they come"]
    expect plans_compared("--limit 50") == ["as they come", "in rounds every 45m"]
    expect plans_compared("--limit 90 --rounds 0:00,23:15 --every 30 --every 75")
      == ["as they come", "in rounds every 30m", "in rounds every 1h15", "in rounds at 00:00,23:15"]
  })
}

test "only the handovers that were asked for are compared" with scenarios {
  with_tool(() => {
    output = run_command("{short_night} --limit 0 --handovers 00:30,23:15 --handovers 00:30").stdout
    expect output.contains("hand over at 00:30")
    expect table_rows(output, 1).map(row => row[0]) == ["23:15", "00:30"]
  })
}

test "a list of times may have spaces after its commas" with scenarios {
  with_tool(() => {
    expect plans_compared("--limit 60 --rounds '23:30, 0:15'")
      == ["as they come", "in rounds at 23:30,00:15"]
  })
}

test "the forecast can come from standard input" with scenarios {
  with_tool(() => {
    options = "- --urgent 30 --routine 5 --settle 15 --limit 60"
    output = run_command(options, input: night_csv(repeated(16, "0,0"))).stdout
    expect output.contains("The worse-off physician's chance is 100.00%.")
  })
}

test "every length of time may be a whole day" with scenarios {
  with_tool(() => {
    options = "- --urgent 1440 --routine 1440 --settle 1440 --briefing 1440 --limit 1440"
    forecast = night_csv(repeated(96, "1,1"))
    output = run_command("{options} --goal 1440 --handovers 11:00", input: forecast).stdout
    expect output.contains("The worse-off physician's chance is 0.00%.")
    expect table_rows(output, 2) == [
      ["0m", "100.00%", "100.00%", "0.00%", "100.00%"],
      ["12h", "0.00%", "0.00%", "100.00%", "100.00%"],
    ]
  })
}

test "rounds that would break the limit are refused" with scenarios {
  with_tool(() => {
    expect run_command("{short_night} --limit 59 --every 60") == refusal(
      2,
      "routine calls in rounds every 1h could wait from 23:00 to 00:00, but the limit is 59m",
    )
    expect run_command("{short_night} --limit 60 --rounds 23:45") == refusal(
      2,
      "routine calls in rounds at 23:45 could wait from 23:45 to 01:00, but the limit is 1h",
    )
  })
}

test "a time that doesn't suit the night is refused" with scenarios {
  with_tool(() => {
    option = each("--rounds", "--handovers", "--keep")
    search = if option == "--keep" { "--search 1" } else { "" }
    for time in ["23:10", "01:15"] {
      expect run_command("{short_night} --limit 120 {search} {option} {time}")
        == refusal(2, "{option}: {time} isn't a quarter hour of the night from 23:00 to 01:00")
    }

    for time in ["23:00", "01:00"] {
      expect run_command("{short_night} --limit 0 --handovers {time}")
        == refusal(2, "--handovers: {time} would leave one physician the whole night")
      expect run_command("{short_night} --limit 120 --search 2 --keep 00:00,{time}")
        == refusal(2, "--keep: {time} must be after the night's start and before its end")
    }
  })
}

test "a search that has no plan, or too many, is refused with the reason" with scenarios {
  with_tool(() => {
    expect run_command("{short_night} --limit 14 --search 95")
      == refusal(2, "no plan keeps --limit 14, since any round may hold a call for 15 minutes")
    expect run_command("{short_night} --limit 44 --search 2")
      == refusal(2, "no plan fits --search 2, since it takes 3 rounds to keep --limit 44")

    expect run_command("{short_night} --limit 60 --search 1 --keep 23:30") == refusal(
      2,
      "no plan fits --search 1, since it takes 2 rounds to keep --limit 60 and include the times"
        + " in --keep",
    )
    expect run_command("{short_night} --limit 120 --search 1 --max-average 14")
      == refusal(2, "no plan of the 7 searched keeps --max-average 14")

    options = "- --urgent 5 --routine 5 --settle 5 --limit 1440 --search 3"
    expect run_command(options, input: night_csv(repeated(96, "1/2,1/2"))) == refusal(
      2,
      "too many plans to search, over 20,000: try a smaller --search or a shorter --limit,"
        + " or fix some rounds with --keep",
    )
  })
}

test "quiet hours leave out the default rounds, and are named in the first line" with scenarios {
  with_tool(() => {
    expect plans_compared("--limit 60 --quiet 23:30-00:15") == ["as they come"]
    expect run_command("{short_night} --limit 120 --quiet '23:00 - 1:00'").stdout.lines()[0]
      == "Chance of 1h15 of unbroken sleep between 23:00 and 01:00, with quiet hours from 23:00 to 01:00"
  })
}

test "quiet hours that don't suit the night are refused" with scenarios {
  with_tool(() => {
    for (span, time) in [
      ("23:10-00:00", "23:10"),
      ("22:45-00:00", "22:45"),
      ("00:00-01:15", "01:15"),
    ] {
      expect run_command("{short_night} --limit 120 --quiet {span}")
        == refusal(2, "--quiet: {time} isn't a quarter hour of the night from 23:00 to 01:00")
    }

    for (from, to) in [
      ("00:15", "23:30"),
      ("00:00", "00:00"),
      ("23:00", "23:00"),
      ("01:00", "01:00"),
      ("01:00", "23:00"),
    ] {
      expect run_command("{short_night} --limit 120 --quiet {from}-{to}")
        == refusal(2, "--quiet: {from} must come before {to} in the night from 23:00 to 01:00")
    }
  })
}

test "a round that's given inside the quiet hours is refused" with scenarios {
  with_tool(() => {
    option = each("--rounds", "--keep")
    options = "{short_night} --limit 120 --quiet 23:30-00:15 --search 3 {option}"
    expect run_command("{options} 23:30,00:15").exit_code == 0
    for time in ["23:45", "00:00"] {
      expect run_command("{options} 23:30,{time}")
        == refusal(2, "{option}: {time} is inside the hours given by --quiet")
    }
  })
}

test "quiet hours can't hold a call beyond the limit" with scenarios {
  with_tool(() => {
    options = "{short_night} --quiet 23:30-00:15"
    expect run_command("{options} --limit 45").exit_code == 0
    expect run_command("{options} --limit 44 {each("", "--every 15", "--search 7")}") == refusal(
      2,
      "no plan keeps --limit 44, since --quiet 23:30-00:15 may hold a call for 45 minutes",
    )
    expect run_command("{options} --limit 74 --every 45") == refusal(
      2,
      "with --quiet, routine calls in rounds every 45m could wait from 23:00 to 00:15, but the"
        + " limit is 1h14",
    )
  })
}

test "a search that the quiet hours leave no plan is refused" with scenarios {
  with_tool(() => {
    expect run_command("{short_night} --limit 120 --search 2 --quiet 23:00-01:00")
      == refusal(2, "no plan fits --quiet, since it leaves no time in the night for a round")
    expect run_command("{short_night} --limit 60 --search 1 --quiet 23:45-00:15") == refusal(
      2,
      "no plan fits --search 1, since it takes 2 rounds to keep --limit 60, with none inside --quiet",
    )
  })
}

test "a missing or malformed option is refused" with scenarios {
  with_tool(() => {
    for (options, complaint) in [
      ("", "--limit"),
      ("--limit 1441", "--limit"),
      ("--limit 60 --limit 90", "--limit"),
      ("--limit 60 --every 0", "--every"),
      ("--limit 60 --search 0", "--search"),
      ("--limit 60 --search 96", "--search"),
      ("--limit 60 --search 2 --max-average 1441", "--max-average"),
      ("--limit 60 --keep 00:00", "--keep only applies with --search"),
      ("--limit 60 --max-average 0", "--max-average only applies with --search"),
      ("--limit 60 --every 20", "whole quarter hours"),
      ("--limit 60 --rounds 00:00,", "commas between them"),
      ("--limit 60 --quiet", "--quiet"),
      ("--limit 60 --quiet 00:00", "--quiet"),
      ("--limit 60 --quiet 00:00-", "--quiet"),
      ("--limit 60 --quiet=-00:30", "--quiet"),
      ("--limit 60 --quiet 00:00-00:15-00:30", "--quiet"),
      ("--limit 60 --quiet 00:00-00:15 --quiet 00:00-00:15", "--quiet"),
    ] {
      result = run_command("{short_night} {options}")
      expect result.exit_code == 2 and result.stdout == ""
      expect result.stderr.lines()[0].contains(complaint)
    }
  })
}

test "a bad or missing file is refused" with scenarios {
  with_tool(() => {
    options = "--urgent 5 --routine 5 --settle 5 --limit 60"
    expect run_command("gap.csv {options}")
      == refusal(1, "gap.csv: expected a row for 23:30, but found 23:45")
    expect run_command("x {options}") == refusal(2, "\"x\": no such file or folder")
  })
}

test "a reader that goes away ends the tool with 141" with scenarios {
  with_tool(() => {
    process = start_command("{short_night} --limit 60")
    process.close_output()
    expect process.wait_for_exit(1m) == 141
  })
}

const readme: [u8] = embed "../README.md"
const example_night: [u8] = embed "../examples/ward.csv"

test "the README's example prints what it shows" with scenarios {
  set_time_limit(120s)
  options =
    "--urgent 30 --routine 5 --settle 15 --limit 180 --every 60 --every 120 --rounds 01:00,04:00"
  with_tool(() => {
    report = run_command("- {options}", input: example_night.utf8_lossy()).stdout
    for line in report.lines()[..10] { expect readme.contains("{line}\n") }
  })
}

test "the README's search prints what it shows" with scenarios {
  set_time_limit(120s)
  options = "--urgent 30 --routine 5 --settle 15 --limit 180 --goal 300 --search 3"
  with_tool(() => {
    report = run_command("- {options}", input: example_night.utf8_lossy()).stdout
    for line in report.lines()[..13] { expect readme.contains("{line}\n") }
  })
}

test "the README's quiet hours print what it shows" with scenarios {
  set_time_limit(120s)
  options = "--urgent 30 --routine 5 --settle 15 --limit 360 --every 60 --quiet 00:30-04:30"
  with_tool(() => {
    report = run_command("- {options}", input: example_night.utf8_lossy()).stdout
    for line in report.lines()[..5] { expect readme.contains("{line}\n") }
  })
}

const reports = embed "command/reports/"

fn expected_report(name: Str) -> Text {
  (_, bytes) =
    reports.first_where(((file, _)) => file == "{name}.txt") else panic("reports/ has {name}.txt")
  bytes.utf8_lossy()
}

// Expects the command to print just what's in reports/NAME.txt.
fn expect_report(options: Str, forecast: Str, name: Str) {
  with_tool(() => {
    expect run_command("- {options}", input: forecast)
      == CommandResult { stdout: expected_report(name) }
  })
}

fn two_hours() -> Text {
  night_csv(["10%,50%", "0,40%", "0,0", "0,10%", "10%,0", "0,20%", "0,0", "0,50%"], start: "23:15")
}

test "a hold lasts until the round, and is weighted by the routine chances" with scenarios {
  forecast = night_csv(["0,75%", "10%,0", "0,25%", "0,0"], start: "02:00")
  options =
    "--urgent 10 --routine 5 --settle 5 --limit 60 --goal 30 --every 30 --rounds 02:15,02:45"
  expect_report(options, forecast, "average_hold")
}

test "two physicians and one may have different winners" with scenarios {
  options = "--urgent 20 --routine 5 --settle 10 --limit 60 --goal 75 --search 2"
  expect_report(options, two_hours(), "different_winners")
}

test "a tie goes to the shorter hold, and a double winner has one row" with scenarios {
  forecast =
    night_csv(["0,100%", "0,0", "0,0", "0,0", "0,0", "0,0", "0,100%", "0,0"], start: "01:00")
  options = "--urgent 20 --routine 5 --settle 5 --limit 90 --goal 45 --every 90 --handovers 02:00"
    + " --search 3"
  expect_report(options, forecast, "double_winner")
}

test "a search keeps --keep and --max-average, with exact figures" with scenarios {
  options = "--urgent 20 --routine 5 --settle 10 --limit 75 --goal 60 --briefing 5"
    + " --handovers 23:45,00:15,00:45 --search 3 --keep 00:15 --max-average 25 --exact"
  expect_report(options, two_hours(), "keep_and_max_average")
}

test "three rounds are found for the README's night, and a winner's row isn't repeated"
    with scenarios {
  set_time_limit(120s)
  options = "--urgent 30 --routine 5 --settle 15 --limit 180 --goal 300"
    + " --rounds 00:30,01:30,04:00 --handovers 02:15,02:30,02:45 --search 3"
  expect_report(options, example_night.utf8_lossy(), "ward_three_rounds")
}

test "calls that come in the quiet hours are held until they end" with scenarios {
  options = "--urgent 20 --routine 5 --settle 10 --limit 120 --goal 60 --quiet 23:30-00:45"
  expect_report(options, two_hours(), "quiet_as_they_come")
}

test "rounds inside the quiet hours are put off, and make one round" with scenarios {
  forecast =
    night_csv(["0,50%", "10%,50%", "0,50%", "0,0", "0,50%", "0,0", "0,50%", "0,0"], start: "01:00")
  options = "--urgent 20 --routine 5 --settle 5 --limit 120 --goal 45 --briefing 5 --every 15"
    + " --every 30 --rounds 01:30,02:15 --handovers 01:45,02:15 --quiet 01:30-02:15 --exact"
  expect_report(options, forecast, "quiet_rounds_put_off")
}

test "a search counts only the plans with no round inside the quiet hours" with scenarios {
  options = "--urgent 20 --routine 5 --settle 10 --limit 90 --goal 60 --handovers 00:00,00:15"
    + " --search 2 --quiet 00:00-00:45"
  expect_report(options, two_hours(), "quiet_search")
}

test "the README's night can have four quiet hours" with scenarios {
  set_time_limit(120s)
  options = "--urgent 30 --routine 5 --settle 15 --limit 360 --every 60"
    + " --handovers 02:30,02:45,03:00 --quiet 00:30-04:30"
  expect_report(options, example_night.utf8_lossy(), "ward_quiet_hours")
}

test "quiet hours can last until a whole day's end" with scenarios {
  var chances = repeated(96, "0,0")
  chances[8] = "0,50%"   // 10:00
  chances[60] = "10%,0"  // 23:00
  chances[88] = "0,50%"  // 06:00
  chances[92] = "0,25%"  // 07:00

  options = "--urgent 20 --routine 5 --settle 10 --limit 480 --goal 720 --every 120"
    + " --handovers 20:00 --quiet 05:00-08:00"
  expect_report(options, night_csv(chances, start: "08:00"), "quiet_until_days_end")
}

test "rows with the same two chances go to the shorter hold" with scenarios {
  set_time_limit(120s)
  options = "- --urgent 30 --routine 5 --settle 15 --limit 180 --goal 300 --search 3"
    + " --max-average 70 --rounds 01:00,04:00"
  with_tool(() => {
    expect run_command(options, input: example_night.utf8_lossy()).stdout
        .lines()
        .first_where(line => line.starts_with("Fairest:"))
      == "Fairest: hand over at 02:30, with routine calls in rounds at 01:00,04:00,05:45."
  })
}

test "a search's winner is fairest if it ties with given rounds and holds calls for less"
    with scenarios {
  set_time_limit(120s)
  options = "--urgent 30 --routine 5 --settle 15 --limit 180 --goal 300 --search 3"
    + " --max-average 70 --rounds 01:00,04:00 --handovers 02:15,02:30,02:45"
  expect_report(options, example_night.utf8_lossy(), "ward_tie_with_winner")
}

test "a gain too small to print still wins, and the row without it is pointed out" with scenarios {
  set_time_limit(120s)
  options = "--urgent 30 --routine 5 --settle 15 --limit 180 --goal 180"
  expect_report(options, example_night.utf8_lossy(), "ward_tiny_gain")
}

test "of the rows that are nearly as fair, the one with the shortest hold is named" with scenarios {
  forecast = night_csv(
    ["0,0", "0,0.003%", "0,0.005%", "0,50%", "0,0", "0,0", "0,0", "0,25%"],
    start: "01:00",
  )
  options = "--urgent 20 --routine 25 --settle 10 --limit 120 --goal 60 --every 30 --every 60"
    + " --every 15 --handovers 02:00"
  expect_report(options, forecast, "nearly_fair_shortest_hold")
}

test "a row that's just 1/10,000 worse isn't nearly as fair" with scenarios {
  forecast = night_csv(["0,0", "0,0", "0,0", "0,0.01%", "0,0", "0,0", "0,0", "0,0"], start: "01:00")
  options =
    "--urgent 20 --routine 25 --settle 10 --limit 120 --goal 60 --every 60 --handovers 02:00"
  expect_report(options, forecast, "nearly_fair_just_missed")
}

test "a row that's much worse for the better-off physician isn't nearly as fair" with scenarios {
  forecast = night_csv(["0,0", "0,0", "0,20%", "50%,0", "0,0", "0,0", "0,0", "0,0"], start: "01:00")
  options =
    "--urgent 20 --routine 25 --settle 10 --limit 120 --goal 60 --every 60 --handovers 01:45"
  expect_report(options, forecast, "nearly_fair_better_off_loses")
}

test "a single early round shows the calls that it leaves" with scenarios {
  set_time_limit(120s)
  options =
    "--urgent 30 --routine 5 --settle 15 --limit 480 --search 1 --handovers 02:30,02:45,03:00"
  expect_report(options, example_night.utf8_lossy(), "ward_one_early_round")
}

test "calls count as left if quiet hours or a round hold them until the end" with scenarios {
  forecast = night_csv(
    ["0,50%", "10%,0", "0,20%", "0,0", "0,10%", "0,40%", "0,0", "10%,25%"],
    start: "01:00",
  )
  options = "--urgent 20 --routine 25 --settle 10 --limit 120 --goal 60 --every 45"
    + " --rounds 01:15,03:00 --quiet 02:15-03:00 --handovers 01:45,02:00 --exact"
  expect_report(options, forecast, "calls_left_at_end")
}

test "a search in which many handovers tie finds the shortest hold" with scenarios {
  set_time_limit(120s)
  forecast = night_csv(repeated(16, "4%,15%"), start: "19:00")
  options = "--urgent 11 --routine 3 --settle 7 --limit 120 --goal 60 --search 3"
  expect_report(options, forecast, "many_handovers_tie")
}
