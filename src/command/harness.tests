// Runs the real main on a simulated machine, for the tests in this folder, and reads its reports.
import server/scenarios { CommandResult, run_command }
import ../helpers { night_csv }
import ../main { install_tool }

// Two hours from 23:00, in which any call costs just its own quarter hour.
pub const short_night = "night.csv --urgent 5 --routine 1 --settle 5 --goal 75"

pub fn with_tool(scene: fn()) {
  forecast = night_csv(["1/2,1", "0,0", "0,1/2", "0,1", "1/4,0", "0,1", "0,0", "0,0"])
  gap = forecast.replace("23:30,0,1/2\n", "")
  files = [("night.csv", forecast.bytes), ("gap.csv", gap.bytes)]
  install_tool(files, scene)
}

pub fn two_hours() -> Text {
  night_csv(["10%,50%", "0,40%", "0,0", "0,10%", "10%,0", "0,20%", "0,0", "0,50%"], start: "23:15")
}

pub fn ninety_minutes() -> Text {
  night_csv(["0,0", "50%,20%", "50%,50%", "0,50%", "0,0", "20%,50%"], start: "01:00")
}

const ward_csv: [u8] = embed "../../examples/ward.csv"

pub fn example_night() -> Text { ward_csv.utf8_lossy() }

pub fn refusal(exit_code: u8, message: Str) -> CommandResult {
  CommandResult { exit_code, stderr: "unbroken: {message}\n" }
}

const reports = embed "reports/"

pub fn expected_report(name: Str) -> Text {
  (_, bytes) =
    reports.first_where(((file, _)) => file == "{name}.txt") else panic("reports/ has {name}.txt")
  bytes.utf8_lossy()
}

// Expects the command to print just what's in reports/NAME.txt.
pub fn expect_report(options: Str, forecast: Str, name: Str) {
  with_tool(() => {
    expect run_command("- {options}", input: forecast)
      == CommandResult { stdout: expected_report(name) }
  })
}

pub fn cells(line: Str) -> List<Text> {
  line.split_text("  ").filter(cell => not cell.is_blank()).map(cell => "{cell.trim()}")
}

// The cells of one of the report's three tables, without its header.
pub fn table_rows(report: Str, table: Size) -> List<List<Text>> {
  report.split_text("\n\n").list()[[1, 4, 6][table]].lines()[1..].map(line => cells(line))
}

pub fn plans_compared(options: Str) -> List<Text> {
  table_rows(run_command("{short_night} {options}").stdout, 0).map(row => row[0])
}
