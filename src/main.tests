// How main reads its input and ends. The rest of the command's tests are in command/, by subject.
import server/scenarios { run_command, start_command }
import ./command/harness { expect_report, short_night, with_tool }
import ./helpers { night_csv, repeated }

// Runs the scene on a simulated machine that has these files. Only this module can name main.
pub fn install_tool(files: [(Str, [u8])], scene: fn()) {
  scenarios.run(main, autostart: false, files: files, scene)
}

test "the forecast can come from standard input" with scenarios {
  with_tool(() => {
    options = "- --urgent 30 --routine 5 --settle 15 --limit 60"
    output = run_command(options, input: night_csv(repeated(16, "0,0"))).stdout
    expect output.contains("The worse-off physician's chance is 100.00%.")
  })
}

test "a spreadsheet's export is read, however it spells its times and chances" with scenarios {
  exported = "\u{feff}routine,note,time,urgent\r\n1/4,ward A,0:45,0.1\r\n.5,,1:00:00,0\r\n"
    + "0,,1:15,12.5%\r\n20%,,1:30,0\r\n1,,1:45,1/20\r\n"
  options = "--urgent 10 --routine 5 --settle 5 --limit 50 --goal 30 --briefing 5"
  expect_report(options, exported, "spreadsheet_export")
}

test "a reader that goes away ends the tool with 141" with scenarios {
  with_tool(() => {
    process = start_command("{short_night} --limit 60")
    process.close_output()
    expect process.wait_for_exit(1m) == 141
  })
}
