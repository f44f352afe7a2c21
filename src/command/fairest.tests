// Which rows the report names as "Fairest:" and as "Nearly as fair".
import server/scenarios { run_command }
import ../helpers { night_csv }
import ./harness { example_night, expect_report, ninety_minutes, with_tool }

test "rows with the same two chances go to the shorter hold" with scenarios {
  set_time_limit(120s)
  options = "- --urgent 30 --routine 5 --settle 15 --limit 180 --goal 300 --search 3"
    + " --max-average 70 --rounds 01:00,04:00"
  with_tool(() => {
    expect run_command(options, input: example_night()).stdout
        .lines()
        .first_where(line => line.starts_with("Fairest:"))
      == "Fairest: hand over at 02:30, with routine calls in rounds at 01:00,04:00,05:45."
  })
}

test "two rows tie if they have the same two chances, whichever physician has which"
    with scenarios {
  options = "--urgent 10 --routine 5 --settle 5 --limit 90 --goal 60 --every 45 --every 15"
  expect_report(options, ninety_minutes(), "chances_swapped")
}

test "a search's winner is fairest if it ties with given rounds and holds calls for less"
    with scenarios {
  set_time_limit(120s)
  options = "--urgent 30 --routine 5 --settle 15 --limit 180 --goal 300 --search 3"
    + " --max-average 70 --rounds 01:00,04:00 --handovers 02:15,02:30,02:45"
  expect_report(options, example_night(), "ward_tie_with_winner")
}

test "a gain too small to print still wins, and the row without it is pointed out" with scenarios {
  set_time_limit(120s)
  options = "--urgent 30 --routine 5 --settle 15 --limit 180 --goal 180"
  expect_report(options, example_night(), "ward_tiny_gain")
}

test "of the rows that are nearly as fair, the one with the shortest hold is named" with scenarios {
  forecast = night_csv(
    ["0,0", "0,0.003%", "0,0.005%", "0,50%", "0,0", "0,0", "0,0", "0,25%"],
    start: "01:00",
  )
  options = "--urgent 20 --routine 25 --settle 10 --limit 120 --goal 60 --every 30 --every 60"
    + " --every 15 --handovers 02:00"
  expect_report(options, forecast, "nearly_fair_shortest_hold")
}

test "a row that's just 1/10,000 worse isn't nearly as fair" with scenarios {
  forecast = night_csv(["0,0", "0,0", "0,0", "0,0.01%", "0,0", "0,0", "0,0", "0,0"], start: "01:00")
  options =
    "--urgent 20 --routine 25 --settle 10 --limit 120 --goal 60 --every 60 --handovers 02:00"
  expect_report(options, forecast, "nearly_fair_just_missed")
}

test "a row that's much worse for the better-off physician isn't nearly as fair" with scenarios {
  forecast = night_csv(["0,0", "0,0", "0,20%", "50%,0", "0,0", "0,0", "0,0", "0,0"], start: "01:00")
  options =
    "--urgent 20 --routine 25 --settle 10 --limit 120 --goal 60 --every 60 --handovers 01:45"
  expect_report(options, forecast, "nearly_fair_better_off_loses")
}
