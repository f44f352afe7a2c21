// Each file, option, search and set of quiet hours that's refused, with its message and exit code.
import server/scenarios { run_command }
import ../helpers { night_csv, repeated }
import ./harness { ninety_minutes, refusal, short_night, with_tool }

test "a bad or missing file is refused" with scenarios {
  with_tool(() => {
    options = "--urgent 5 --routine 5 --settle 5 --limit 60"
    expect run_command("gap.csv {options}")
      == refusal(1, "gap.csv: expected a row for 23:30, but found 23:45")
    expect run_command("x {options}") == refusal(2, "\"x\": no such file or folder")
  })
}

test "a missing or malformed option is refused" with scenarios {
  with_tool(() => {
    for (options, complaint) in [
      ("", "--limit"),
      ("--limit 1441", "--limit"),
      ("--limit 60 --limit 90", "--limit"),
      ("--limit 60 --every 0", "--every"),
      ("--limit 60 --search 0", "--search"),
      ("--limit 60 --search 96", "--search"),
      ("--limit 60 --search 2 --max-average 1441", "--max-average"),
      ("--limit 60 --keep 00:00", "--keep only applies with --search"),
      ("--limit 60 --max-average 0", "--max-average only applies with --search"),
      ("--limit 60 --every 20", "whole quarter hours"),
      ("--limit 60 --rounds 00:00,", "commas between them"),
      ("--limit 60 --quiet", "--quiet"),
      ("--limit 60 --quiet 00:00", "--quiet"),
      ("--limit 60 --quiet 00:00-", "--quiet"),
      ("--limit 60 --quiet=-00:30", "--quiet"),
      ("--limit 60 --quiet 00:00-00:15-00:30", "--quiet"),
      ("--limit 60 --quiet 00:00-00:15 --quiet 00:00-00:15", "--quiet"),
    ] {
      result = run_command("{short_night} {options}")
      expect result.exit_code == 2 and result.stdout == ""
      expect result.stderr.lines()[0].contains(complaint)
    }
  })
}

test "a time that doesn't suit the night is refused" with scenarios {
  with_tool(() => {
    option = each("--rounds", "--handovers", "--keep")
    search = if option == "--keep" { "--search 1" } else { "" }
    for time in ["23:10", "01:15"] {
      expect run_command("{short_night} --limit 120 {search} {option} {time}")
        == refusal(2, "{option}: {time} isn't a quarter hour of the night from 23:00 to 01:00")
    }

    for time in ["23:00", "01:00"] {
      expect run_command("{short_night} --limit 0 --handovers {time}")
        == refusal(2, "--handovers: {time} would leave one physician the whole night")
      expect run_command("{short_night} --limit 120 --search 2 --keep 00:00,{time}")
        == refusal(2, "--keep: {time} must be after the night's start and before its end")
    }
  })
}

test "rounds that would break the limit are refused" with scenarios {
  with_tool(() => {
    expect run_command("{short_night} --limit 59 --every 60") == refusal(
      2,
      "routine calls in rounds every 1h could wait from 23:00 to 00:00, but the limit is 59m",
    )
    expect run_command("{short_night} --limit 60 --rounds 23:45") == refusal(
      2,
      "routine calls in rounds at 23:45 could wait from 23:45 to 01:00, but the limit is 1h",
    )
  })
}

test "a search that has no plan, or too many, is refused with the reason" with scenarios {
  with_tool(() => {
    expect run_command("{short_night} --limit 14 --search 95")
      == refusal(2, "no plan keeps --limit 14, since any round may hold a call for 15 minutes")
    expect run_command("{short_night} --limit 44 --search 2")
      == refusal(2, "no plan fits --search 2, since it takes 3 rounds to keep --limit 44")

    expect run_command("{short_night} --limit 60 --search 1 --keep 23:30") == refusal(
      2,
      "no plan fits --search 1, since it takes 2 rounds to keep --limit 60 and include the times"
        + " in --keep",
    )
    expect run_command("{short_night} --limit 120 --search 1 --max-average 14")
      == refusal(2, "no plan of the 7 searched keeps --max-average 14")

    options = "- --urgent 5 --routine 5 --settle 5 --limit 1440 --search 3"
    expect run_command(options, input: night_csv(repeated(96, "1/2,1/2"))) == refusal(
      2,
      "too many plans to search, over 20,000: try a smaller --search or a shorter --limit,"
        + " or fix some rounds with --keep",
    )
  })
}

test "quiet hours that don't suit the night are refused" with scenarios {
  with_tool(() => {
    for (span, time) in [
      ("23:10-00:00", "23:10"),
      ("22:45-00:00", "22:45"),
      ("00:00-01:15", "01:15"),
    ] {
      expect run_command("{short_night} --limit 120 --quiet {span}")
        == refusal(2, "--quiet: {time} isn't a quarter hour of the night from 23:00 to 01:00")
    }

    for (from, to) in [
      ("00:15", "23:30"),
      ("00:00", "00:00"),
      ("23:00", "23:00"),
      ("01:00", "01:00"),
      ("01:00", "23:00"),
    ] {
      expect run_command("{short_night} --limit 120 --quiet {from}-{to}")
        == refusal(2, "--quiet: {from} must come before {to} in the night from 23:00 to 01:00")
    }
  })
}

test "a round that's given inside the quiet hours is refused" with scenarios {
  with_tool(() => {
    option = each("--rounds", "--keep")
    options = "{short_night} --limit 120 --quiet 23:30-00:15 --search 3 {option}"
    expect run_command("{options} 23:30,00:15").exit_code == 0
    for time in ["23:45", "00:00"] {
      expect run_command("{options} 23:30,{time}")
        == refusal(2, "{option}: {time} is inside the hours given by --quiet")
    }
  })
}

test "quiet hours can't hold a call beyond the limit" with scenarios {
  with_tool(() => {
    options = "{short_night} --quiet 23:30-00:15"
    expect run_command("{options} --limit 45").exit_code == 0
    expect run_command("{options} --limit 44 {each("", "--every 15", "--search 7")}") == refusal(
      2,
      "no plan keeps --limit 44, since --quiet 23:30-00:15 may hold a call for 45 minutes",
    )
    expect run_command("{options} --limit 74 --every 45") == refusal(
      2,
      "with --quiet, routine calls in rounds every 45m could wait from 23:00 to 00:15, but the"
        + " limit is 1h14",
    )
  })
}

test "a search that the quiet hours leave no plan is refused" with scenarios {
  with_tool(() => {
    expect run_command("{short_night} --limit 120 --search 2 --quiet 23:00-01:00")
      == refusal(2, "no plan fits --quiet, since it leaves no time in the night for a round")
    expect run_command("{short_night} --limit 60 --search 1 --quiet 23:45-00:15") == refusal(
      2,
      "no plan fits --search 1, since it takes 2 rounds to keep --limit 60, with none inside --quiet",
    )
  })
}

test "a missing row, a long last stretch and long quiet hours are each named in the refusal"
    with scenarios {
  with_tool(() => {
    options = "- --urgent 10 --routine 5 --settle 5"
    with_gap = ninety_minutes().replace("01:30,50%,50%\n", "")
    expect run_command("{options} --limit 90", input: with_gap)
      == refusal(1, "-: expected a row for 01:30, but found 01:45")
    expect run_command("{options} --limit 59 --rounds 01:30", input: ninety_minutes()) == refusal(
      2,
      "routine calls in rounds at 01:30 could wait from 01:30 to 02:30, but the limit is 59m",
    )
    expect run_command("{options} --limit 44 --quiet 01:15-02:00", input: ninety_minutes())
      == refusal(
        2,
        "no plan keeps --limit 44, since --quiet 01:15-02:00 may hold a call for 45 minutes",
      )
  })
}
