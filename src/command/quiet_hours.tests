// What --quiet does to each kind of plan.
import server/scenarios { run_command }
import ../helpers { night_csv, repeated }
import ./harness { example_night, expect_report, plans_compared, short_night, two_hours, with_tool }

test "quiet hours leave out the default rounds, and are named in the first line" with scenarios {
  with_tool(() => {
    expect plans_compared("--limit 60 --quiet 23:30-00:15") == ["as they come"]
    expect run_command("{short_night} --limit 120 --quiet '23:00 - 1:00'").stdout.lines()[0]
      == "Chance of 1h15 of unbroken sleep between 23:00 and 01:00, with quiet hours from 23:00 to 01:00"
  })
}

test "calls that come in the quiet hours are held until they end" with scenarios {
  options = "--urgent 20 --routine 5 --settle 10 --limit 120 --goal 60 --quiet 23:30-00:45"
  expect_report(options, two_hours(), "quiet_as_they_come")
}

test "rounds inside the quiet hours are put off, and make one round" with scenarios {
  forecast =
    night_csv(["0,50%", "10%,50%", "0,50%", "0,0", "0,50%", "0,0", "0,50%", "0,0"], start: "01:00")
  options = "--urgent 20 --routine 5 --settle 5 --limit 120 --goal 45 --briefing 5 --every 15"
    + " --every 30 --rounds 01:30,02:15 --handovers 01:45,02:15 --quiet 01:30-02:15 --exact"
  expect_report(options, forecast, "quiet_rounds_put_off")
}

test "a search counts only the plans with no round inside the quiet hours" with scenarios {
  options = "--urgent 20 --routine 5 --settle 10 --limit 90 --goal 60 --handovers 00:00,00:15"
    + " --search 2 --quiet 00:00-00:45"
  expect_report(options, two_hours(), "quiet_search")
}

test "the README's night can have four quiet hours" with scenarios {
  set_time_limit(120s)
  options = "--urgent 30 --routine 5 --settle 15 --limit 360 --every 60"
    + " --handovers 02:30,02:45,03:00 --quiet 00:30-04:30"
  expect_report(options, example_night(), "ward_quiet_hours")
}

test "quiet hours can last until a whole day's end" with scenarios {
  var chances = repeated(96, "0,0")
  chances[8] = "0,50%"   // 10:00
  chances[60] = "10%,0"  // 23:00
  chances[88] = "0,50%"  // 06:00
  chances[92] = "0,25%"  // 07:00

  options = "--urgent 20 --routine 5 --settle 10 --limit 480 --goal 720 --every 120"
    + " --handovers 20:00 --quiet 05:00-08:00"
  expect_report(options, night_csv(chances, start: "08:00"), "quiet_until_days_end")
}
