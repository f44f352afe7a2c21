// These tests run the real main on a simulated machine.
import server/scenarios { CommandResult, run_command, start_command }
import ./helpers { night_csv, repeated }

// Two hours from 23:00, in which any call costs just its own quarter hour.
const short_night = "night.csv --urgent 5 --routine 1 --settle 5 --goal 60"

fn with_tool(scene: fn()) {
  forecast = night_csv(["1/2,1", "0,0", "0,1/2", "0,1", "1/4,0", "0,1", "0,0", "0,0"])
  gap = forecast.replace("23:30,0,1/2\n", "")
  files = [("night.csv", forecast.bytes), ("gap.csv", gap.bytes)]
  scenarios.run(main, autostart: false, files: files, scene)
}

fn refusal(exit_code: u8, message: Str) -> CommandResult {
  CommandResult { exit_code, stderr: "unbroken: {message}\n" }
}

// The names in the first table of the report.
fn plans_compared(options: Str) -> List<Text> {
  table = run_command("{short_night} {options}").stdout.split_text("\n\n").list()[1]
  table.lines()[1..].map(line => "{line.cut_text("  ").0}")
}

test "the report compares the plans, and names the fairest" with scenarios {
  expected = """
    Chance of 1h of unbroken sleep between 23:00 and 01:00

    Routine calls       No handover  Fairest handover  First physician  Second physician
    as they come              0.00%             00:00          100.00%           100.00%
    in rounds every 2h       87.50%             00:00          100.00%           100.00%

    Fairest: hand over at 00:00, with routine calls as they come.
    The worse-off physician's chance is 100.00%.

    """

  with_tool(() => {
    expect run_command("{short_night} --limit 120") == CommandResult { stdout: expected }
  })
}

test "rounds are as far apart as the limit allows, unless they're given" with scenarios {
  with_tool(() => {
    expect plans_compared("--limit 14") == ["as they come"]
    expect plans_compared("--limit 50") == ["as they come", "in rounds every 45m"]
    expect plans_compared("--limit 90 --rounds 0:00,23:15 --every 30 --every 75")
      == ["as they come", "in rounds every 30m", "in rounds every 1h15", "in rounds at 00:00,23:15"]
  })
}

test "only the handovers that were asked for are compared" with scenarios {
  with_tool(() => {
    output = run_command("{short_night} --limit 0 --handovers 00:30,23:15 --handovers 00:30").stdout
    expect output.contains("hand over at 00:30")
  })
}

test "the forecast can come from standard input" with scenarios {
  with_tool(() => {
    options = "- --urgent 30 --routine 5 --settle 15 --limit 60"
    output = run_command(options, input: night_csv(repeated(16, "0,0"))).stdout
    expect output.contains("The worse-off physician's chance is 100.00%.")
  })
}

test "rounds that would break the limit are refused" with scenarios {
  with_tool(() => {
    expect run_command("{short_night} --limit 59 --every 60") == refusal(
      2,
      "routine calls in rounds every 1h could wait from 23:00 to 00:00, but the limit is 59m",
    )
    expect run_command("{short_night} --limit 60 --rounds 23:45") == refusal(
      2,
      "routine calls in rounds at 23:45 could wait from 23:45 to 01:00, but the limit is 1h",
    )
  })
}

test "a time that doesn't suit the night is refused" with scenarios {
  with_tool(() => {
    option = each("--rounds", "--handovers")
    for time in ["23:10", "01:15"] {
      expect run_command("{short_night} --limit 120 {option} {time}")
        == refusal(2, "{option}: {time} isn't a quarter hour of the night from 23:00 to 01:00")
    }

    for time in ["23:00", "01:00"] {
      expect run_command("{short_night} --limit 0 --handovers {time}")
        == refusal(2, "--handovers: {time} would leave one physician the whole night")
    }
  })
}

test "a missing or malformed option is refused" with scenarios {
  with_tool(() => {
    for (options, complaint) in [
      ("", "--limit"),
      ("--limit 1441", "--limit"),
      ("--limit 60 --limit 90", "--limit"),
      ("--limit 60 --every 0", "--every"),
      ("--limit 60 --every 20", "whole quarter hours"),
      ("--limit 60 --rounds 00:00,", "commas between them"),
    ] {
      result = run_command("{short_night} {options}")
      expect result.exit_code == 2 and result.stdout == ""
      expect result.stderr.lines()[0].contains(complaint)
    }
  })
}

test "a bad or missing file is refused" with scenarios {
  with_tool(() => {
    options = "--urgent 5 --routine 5 --settle 5 --limit 60"
    expect run_command("gap.csv {options}")
      == refusal(1, "gap.csv: expected a row for 23:30, but found 23:45")
    expect run_command("x {options}") == refusal(2, "\"x\": no such file or folder")
  })
}

test "a reader that goes away ends the tool with 141" with scenarios {
  with_tool(() => {
    process = start_command("{short_night} --limit 60")
    process.close_output()
    expect process.wait_for_exit(1m) == 141
  })
}
