// What the tests in src/command/ share. They run the real main on a simulated machine.
import server/scenarios { CommandResult, run_command, write_file }
import ./command/expected { Report, Summary }
import ./recording { Recording }
import ./samples { StepTest, to_csv, to_places }

// A nudge at 40 s, on a process with a gain of 1.6 degrees/%, a lag of 40 s and a delay of 12 s.
pub const heater = StepTest { gain: 1.6, lag: 20.0, delay: 6.0, size: 160, interval: 2.0 }

pub const plain_nudge = StepTest { ..heater, moves: [(20, 15.0)] }

pub fn with_tool(scene: fn()) { scenarios.run(main, autostart: false, scene) }

// Runs on the recording as a logger with this many decimal places would write it.
pub fn run_on(options: Str, recording: Recording, places: Int = 4) -> CommandResult {
  write_file("test.csv", to_csv(to_places(recording, places)))
  run_command("{options} test.csv")
}

pub fn success(report: Report) -> CommandResult {
  CommandResult { exit_code: 0, stdout: report.text() }
}

pub fn refusal(exit_code: u8, message: Str) -> CommandResult {
  CommandResult { exit_code, stderr: "looptune: {message}\n" }
}

// The recording was fitted, but gets no settings.
pub fn refusal_after(summary: Summary, stderr: Str) -> CommandResult {
  CommandResult { exit_code: 1, stdout: summary.text(), stderr }
}

// Returns the words of the first line that has `label` in it, or of a line further down.
pub fn words_at(report: Str, label: Str, lines_down: Size = 0) -> List<Text> {
  lines = report.lines()
  at = lines.find_where(line => line.contains(label)) else panic("no {label} in {report}")
  lines[at + lines_down].words().map(word => "{word}")
}

pub fn number(word: Str) -> F64 {
  word.trim_chars(ascii_set("(%/h")).to_float() else panic("{word}?")
}
