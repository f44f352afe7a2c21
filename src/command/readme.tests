// Checks that README.md's examples run as shown.
import server/scenarios { run_command }
import ./harness { example_night, with_tool }

const readme: [u8] = embed "../../README.md"

// What's inside each of the README's fenced blocks that starts with this text, after that text.
fn blocks(start: Str) -> List<Text> {
  readme.utf8_lossy().split_text("```").filter_map(block => "{try block.strip_prefix(start)}")
}

test "the README shows the start of the example night's file" {
  [shown] = blocks("csv\n") else panic("the README shows one file")
  expect example_night().starts_with(shown)
}

test "each of the README's commands prints what's shown after it" with scenarios {
  set_time_limit(120s)
  (commands, outputs) = (blocks("sh\ntmp/unbroken examples/ward.csv "), blocks("text\n"))

  // The main example, the cautious figures, the search and the quiet hours, and none is cut short.
  expect commands.size == 4 and outputs.map(shown => shown.lines().size) == [10, 5, 13, 9]

  example = each(0..4)
  options = commands[example].replace("\\\n", "")
  shown = outputs[example].lines()
  with_tool(() => {
    report = run_command("- {options.trim()}", input: example_night()).stdout
    expect report.lines().first_items(shown.size) == shown
  })
}
