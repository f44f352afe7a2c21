// Reads the command line and the night's forecast, and prints the report.
import cli
import io
import system
import ./answer
import ./interpret
import ./night
import ./options { InvalidOption, Options }
import ./report

fn report_for(options: Options) -> Text {
  // The report is about the night that was read, with the options just as they were given.
  claim before answer.work_out(question) {
    any interpret.question_about(given, forecast) returned interpreted {
      interpreted == question and given == options and night.parse returned forecast
    }
  }

  claim before report.write(answered, _) { answer.work_out returned answered }

  bytes = io.reader_or_stdin(options.file.path()).read_all()
  text = bytes.utf8() else fail night.InvalidNight { message: "it isn't UTF-8 text" }
  question = interpret.question_about(options, night.parse(text))
  report.write(answer.work_out(question), if options.exact { :exact } else { :rounded })
}

fn report_error(exit_code: u8, message: Str) -> u8 {
  io.report(exit_code, "unbroken: {system.unquoted_line(message)}")
}

// All output goes through here, so that losing it always has the same exit code.
fn print_output(text: Str) -> u8 {
  io.with_stdout(print => print(text)) catch e {
    return report_error(3, "the output is incomplete: {e.text()}")
  }

  0
}

fn main() -> u8 {
  claim before report_for(given) { cli.read<Options>(_, _, _, _, _) returned given }

  options = cli.read<Options>("unbroken", reject_repeats: true, prints_help: false) catch e {
    if e.reason is :help { return print_output(e.help.map(line => "{line}\n").join("")) }
    return cli.report(e)
  }

  text = report_for(options) catch e {
    return match e {
      night.InvalidNight(invalid) => report_error(1, "{options.file.text()}: {invalid.message}")
      InvalidOption(invalid) => report_error(2, invalid.message)
      io.Error(reason) => report_error(2, "{reason}")
    }
  }

  print_output(text)
}
