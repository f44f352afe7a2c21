// Which plans and handovers the report compares, and the figures in their rows.
import server/scenarios { CommandResult, run_command }
import ../helpers { night_csv, repeated }
import ./harness {
  example_night, expect_report, expected_report, plans_compared, short_night, table_rows, with_tool,
}

test "the report compares the plans, and gives the details of the fairest" with scenarios {
  with_tool(() => {
    expect run_command("{short_night} --limit 120")
      == CommandResult { stdout: expected_report("fairest_in_detail") }
  })
}

test "rounds are as far apart as the limit allows, unless they're given" with scenarios {
  with_tool(() => {
    expect plans_compared("--limit 14") == ["as they come"]
    expect plans_compared("--limit 50") == ["as they come", "in rounds every 45m"]
    expect plans_compared("--limit 90 --rounds 0:00,23:15 --every 30 --every 75")
      == ["as they come", "in rounds every 30m", "in rounds every 1h15", "in rounds at 00:00,23:15"]
  })
}

test "a list of times may have spaces after its commas" with scenarios {
  with_tool(() => {
    expect plans_compared("--limit 60 --rounds '23:30, 0:15'")
      == ["as they come", "in rounds at 23:30,00:15"]
  })
}

test "only the handovers that were asked for are compared" with scenarios {
  with_tool(() => {
    output = run_command("{short_night} --limit 0 --handovers 00:30,23:15 --handovers 00:30").stdout
    expect output.contains("hand over at 00:30")
    expect table_rows(output, 1).map(row => row[0]) == ["23:15", "00:30"]
  })
}

test "a round in the night's last quarter hour wakes the physician" with scenarios {
  with_tool(() => {
    options = "- --urgent 5 --routine 5 --settle 5 --goal 45 --limit 30 {each("", "--every 30")}"
    output = run_command(options, input: night_csv(["0,1/4", "0,0", "0,0"])).stdout
    expect table_rows(output, 0)[1][..2] == ["in rounds every 30m", "75.00%"]
  })
}

test "every length of time may be a whole day" with scenarios {
  with_tool(() => {
    options = "- --urgent 1440 --routine 1440 --settle 1440 --briefing 1440 --limit 1440"
    forecast = night_csv(repeated(96, "1,1"))
    output = run_command("{options} --goal 1440 --handovers 11:00", input: forecast).stdout
    expect output.contains("The worse-off physician's chance is 0.00%.")
    expect table_rows(output, 2) == [
      ["0m", "100.00%", "100.00%", "0.00%", "100.00%"],
      ["12h", "0.00%", "0.00%", "100.00%", "100.00%"],
    ]
  })
}

test "a night may start at any minute, and a goal that's longer than it is never met"
    with scenarios {
  forecast = night_csv(["10%,50%", "0,0", "0,20%", "0,0", "10%,0"], start: "23:10")
  options = "--urgent 10 --routine 5 --settle 5 --limit 14 --goal 90"
  expect_report(options, forecast, "goal_longer_than_night")
}

test "a hold lasts until the round, and is weighted by the routine chances" with scenarios {
  forecast = night_csv(["0,75%", "10%,0", "0,25%", "0,0"], start: "02:00")
  options =
    "--urgent 10 --routine 5 --settle 5 --limit 60 --goal 30 --every 30 --rounds 02:15,02:45"
  expect_report(options, forecast, "average_hold")
}

test "a single early round shows the calls that it leaves" with scenarios {
  set_time_limit(120s)
  options =
    "--urgent 30 --routine 5 --settle 15 --limit 480 --search 1 --handovers 02:30,02:45,03:00"
  expect_report(options, example_night(), "ward_one_early_round")
}

test "calls count as left if quiet hours or a round hold them until the end" with scenarios {
  forecast = night_csv(
    ["0,50%", "10%,0", "0,20%", "0,0", "0,10%", "0,40%", "0,0", "10%,25%"],
    start: "01:00",
  )
  options = "--urgent 20 --routine 25 --settle 10 --limit 120 --goal 60 --every 45"
    + " --rounds 01:15,03:00 --quiet 02:15-03:00 --handovers 01:45,02:00 --exact"
  expect_report(options, forecast, "calls_left_at_end")
}
