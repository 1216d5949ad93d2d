// looptune FILE
//
// Reads a recorded step test, and fits a process model to it.
import cli
import csv
import io
import system
import ./recording
import ./response

// Recommends PID settings from a recorded step test.
data Options {
  file: cli.FileOrDash,  // CSV with the columns time (s), valve (%) and temperature
}

Options is cli.Cli { file as "FILE" }

const no_answer: u8 = 1
const bad_input: u8 = 2

fn run(options: Options) {
  bytes = io.reader_or_stdin(options.file.path()).read_all()
  text = bytes.utf8_lossy()  // Only the ignored columns can hold more than ASCII.
  process = response.identify(recording.parse(text)).process
  Console.print("gain {process.gain}, lag {process.lag} s, delay {process.delay} samples")
}

fn report_error(exit_code: u8, message: Str) -> u8 {
  io.report(exit_code, "looptune: {system.unquoted_line(message)}")
}

fn main() -> u8 {
  options = cli.read<Options>("looptune") catch e { return cli.report(e) }
  run(options) catch e {
    return match e {
      io.Error(error) => report_error(bad_input, "{error}")
      csv.ParseError(error) => report_error(bad_input, "{error}")
      recording.FormatError(error) => report_error(bad_input, error.message())
      response.Unclear(reason) => report_error(no_answer, "no clear response: {reason.message}")
    }
  }

  0
}
