// Checks that README.md's examples run as shown.
import server/scenarios { run_command }
import ./harness { example_night, with_tool }

const readme: [u8] = embed "../../README.md"

test "the README's example prints what it shows" with scenarios {
  set_time_limit(120s)
  options =
    "--urgent 30 --routine 5 --settle 15 --limit 180 --every 60 --every 120 --rounds 01:00,04:00"
  with_tool(() => {
    report = run_command("- {options}", input: example_night()).stdout
    for line in report.lines()[..10] { expect readme.contains("{line}\n") }
  })
}

test "the README's search prints what it shows" with scenarios {
  set_time_limit(120s)
  options = "--urgent 30 --routine 5 --settle 15 --limit 180 --goal 300 --search 3"
  with_tool(() => {
    report = run_command("- {options}", input: example_night()).stdout
    for line in report.lines()[..13] { expect readme.contains("{line}\n") }
  })
}

test "the README's quiet hours print what it shows" with scenarios {
  set_time_limit(120s)
  options = "--urgent 30 --routine 5 --settle 15 --limit 360 --every 60 --quiet 00:30-04:30"
  with_tool(() => {
    report = run_command("- {options}", input: example_night()).stdout
    for line in report.lines()[..5] { expect readme.contains("{line}\n") }
  })
}
