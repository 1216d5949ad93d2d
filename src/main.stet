// looptune FILE
//
// Fits a process model to a recorded step test, and recommends PID settings for it.
import cli
import csv
import io
import system
import ./plan
import ./recording
import ./report
import ./response
import ./tuning

// Recommends PID settings from a recorded step test.
data Options {
  file: cli.FileOrDash,  // CSV with the columns time (s), valve (%) and temperature
}

Options is cli.Cli { file as "FILE" }

const no_answer: u8 = 1
const bad_input: u8 = 2

type NothingPassed {}

const nothing_passed = "no setting passed on the model and all of its variants"

fn run(options: Options) {
  bytes = io.reader_or_stdin(options.file.path()).read_all()
  text = bytes.utf8_lossy()  // Only the ignored columns can hold more than ASCII.
  found = response.identify(recording.parse(text))
  conditions = plan.Conditions {
    overshoot_limit: 10.0,
    band: 5.0,
    low: 0.0,
    high: 100.0,
    stiction: 0.5,
    step: none,
    noise: none,
  }

  processes = plan.variants(found.process, 20.0)
  trial = plan.trial(found, conditions, processes)
  advice = tuning.advise(processes, trial, plan.grid(found.process)) else {
    io.write_stdout(report.summary(processes, trial))
    fail NothingPassed {}
  }

  io.write_stdout(report.format(processes, trial, advice))
}

fn report_error(exit_code: u8, message: Str) -> u8 {
  io.report(exit_code, "looptune: {system.unquoted_line(message)}")
}

fn main() -> u8 {
  options = cli.read<Options>("looptune") catch e { return cli.report(e) }
  run(options) catch e {
    return match e {
      io.Error(error) => report_error(bad_input, "{error}")
      csv.ParseError(error) => report_error(bad_input, "{error}")
      recording.FormatError(error) => report_error(bad_input, error.message())
      plan.Conflict(conflict) => report_error(bad_input, conflict.message())
      NothingPassed(_) => report_error(no_answer, nothing_passed)
      response.Unclear(reason) => report_error(no_answer, "no clear response: {reason.message}")
    }
  }

  0
}
