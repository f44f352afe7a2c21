// What --search finds. Searches with --quiet are in quiet_hours.tests.
import server/scenarios
import ../helpers { night_csv, repeated }
import ./harness { example_night, expect_report, ninety_minutes, two_hours }

test "two physicians and one may have different winners" with scenarios {
  options = "--urgent 20 --routine 5 --settle 10 --limit 60 --goal 75 --search 2"
  expect_report(options, two_hours(), "different_winners")
}

test "a search's tie goes to the shorter hold, and a double winner has one row" with scenarios {
  forecast =
    night_csv(["0,100%", "0,0", "0,0", "0,0", "0,0", "0,0", "0,100%", "0,0"], start: "01:00")
  options = "--urgent 20 --routine 5 --settle 5 --limit 90 --goal 45 --every 90 --handovers 02:00"
    + " --search 3"
  expect_report(options, forecast, "double_winner")
}

test "a search in which many handovers tie finds the shortest hold" with scenarios {
  set_time_limit(120s)
  forecast = night_csv(repeated(16, "4%,15%"), start: "19:00")
  options = "--urgent 11 --routine 3 --settle 7 --limit 120 --goal 60 --search 3"
  expect_report(options, forecast, "many_handovers_tie")
}

test "where no routine call is possible, the fewest and earliest rounds win" with scenarios {
  forecast = night_csv(["10%,0", "0,0", "50%,0", "0,0", "0,0", "20%,0"], start: "01:00")
  options = "--urgent 10 --routine 5 --settle 5 --limit 60 --goal 45 --search 3 --exact"
  expect_report(options, forecast, "search_without_routine_calls")
}

test "a search keeps --keep and --max-average, with exact figures" with scenarios {
  options = "--urgent 20 --routine 5 --settle 10 --limit 75 --goal 60 --briefing 5"
    + " --handovers 23:45,00:15,00:45 --search 3 --keep 00:15 --max-average 25 --exact"
  expect_report(options, two_hours(), "keep_and_max_average")
}

test "three rounds are found for the README's night, and a winner's row isn't repeated"
    with scenarios {
  set_time_limit(120s)
  options = "--urgent 30 --routine 5 --settle 15 --limit 180 --goal 300"
    + " --rounds 00:30,01:30,04:00 --handovers 02:15,02:30,02:45 --search 3"
  expect_report(options, example_night(), "ward_three_rounds")
}

test "a winner gets its own row if its rounds were given in another order" with scenarios {
  options = "--urgent 10 --routine 5 --settle 5 --limit 45 --goal 60 --rounds 02:00,01:30"
    + " --search 2 --keep 01:30,02:00"
  expect_report(options, ninety_minutes(), "rounds_in_another_order")
}
