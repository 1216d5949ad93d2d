// looptune [OPTIONS] FILE
//
// Fits a process model to a recorded step test, and recommends PID settings for it.
import cli
import csv
import io
import system
import ./control
import ./decimals { Decimals }
import ./grid
import ./plan
import ./process { Process }
import ./recording { Percent, max_degrees }
import ./report
import ./response
import ./setpoint
import ./tuning
import ./variants

type Band = F64 where 0.0 < it < 100.0, "has to be between 0 and 100"
type Noise = F64 where 0.0 <= it <= max_degrees, "has to be from 0 to 1000000"
type Wear = F64 where it >= 0.0, "has to be 0 or more"
type FilterTime = F64 where 0.0 <= it <= 1e6, "has to be from 0 to 1000000"

type Step = F64
  where 1e-6 <= it <= max_degrees or -max_degrees <= it <= -1e-6,
    "has to be from 0.000001 to 1000000, up or down"

// Recommends PID settings from a recorded step test.
data Options {
  file: cli.FileOrDash,       // CSV with the columns time (s), valve (%) and temperature
  overshoot: Percent = 10.0,  // the overshoot limit, as a share of the setpoint change
  band: Band = 5.0,           // how close counts as settled, as a share of the setpoint change
  margin: Percent = 20.0,     // how much slower and stronger the variants are
  stiction: Percent = 0.5,    // how far the output has to move before the valve does
  low: Percent = 0.0,         // the controller's lowest output
  high: Percent = 100.0,      // the controller's highest output
  step: Step?,                // the setpoint change, if not the nudge's or that of 25 stictions
  noise: Noise?,              // the sensor's standard deviation, if not the recording's
  wear: Wear = 100.0,         // the most that the valve may travel in an hour, after the deadline
  filter: FilterTime?,        // the only filter time to try, in place of four, or 0 for no filter
  decimals: Decimals?,        // round the settings to N decimals, from 0 to 6, before they're tried
} where low < high, "--min-output has to be below --max-output"

Options is cli.Cli {
  file as "FILE",
  overshoot as "--overshoot PERCENT",
  band as "--band PERCENT",
  margin as "--margin PERCENT",
  stiction as "--stiction PERCENT",
  low as "--min-output PERCENT",
  high as "--max-output PERCENT",
  step as "--step DEGREES",
  noise as "--noise DEGREES",
  wear as "--max-wear PERCENT",
  filter as "--filter SECONDS",
  decimals as "--decimals N"
}

// Settings are only reported for a clear response. They're sound on that response's model and its
// variants, in the trial that the command line asked for.
claim before report.format(processes, trial, advice, _) {
  tuning.is_sound(advice, processes, trial) and follows_command_line(processes, trial)
}

// However long a valve has been stuck, it may yet slip. So settings are only reported if that
// couldn't break the overshoot limit, on the model or any variant.
claim before report.format(processes, trial, _, _) {
  plan.slips_within(processes, trial, trial.overshoot_limit)
}

// A valve that rests at a limit holds the temperature whatever the controller does. So settings are
// only reported for a setpoint that leaves it room.
claim before report.format(_, trial, _, _) {
  any response.identify(_) returned found { plan.leaves_room(trial, found) }
}

// They're written with the decimals that were asked for, and then none turns the controller off.
claim before report.format(_, _, advice, decimals) {
  (any cli.read<Options>(_, _, _, _, _) returned options { decimals == options.decimals })
    and if decimals is not none {
      every one in advice.recommendations {
        one.setting.gain > 0.0 and one.setting.integral_time > 0.0
      }
    }
}

// The whole grid is swept in that trial, so nothing else can be the reason that no setting passed.
claim before tuning.advise(processes, trial, settings) {
  follows_command_line(processes, trial) and any cli.read<Options>(_, _, _, _, _) returned options {
    identical(settings, grid.settings_for(processes[0], options.filter, options.decimals)[..])
  }
}

// All that's printed is such a report, or just its summary, or the help.
claim before io.write_stdout(bytes) {
  (any report.format(_, _, _, _) returned text { bytes == text.bytes })
    or (any report.summary(_, _) returned text { bytes == text.bytes })
}

claim before io.write_stdout(_) { response.identify returned _ }
claim never uses Stdout except [io.write_stdout, cli.read, cli.report]

spec fn follows_command_line(processes: [Process], trial: control.Trial) -> Bool {
  any cli.read<Options>(_, _, _, _, _) returned options {
    follows_options(trial, options) and any response.identify(_) returned found {
      response.is_clear(found.evidence)
        and variants.covers_margin(processes, found.process, options.margin)
    }
  }
}

spec fn follows_options(trial: control.Trial, options: Options) -> Bool {
  identical(trial.overshoot_limit, options.overshoot)
    and identical(trial.wear_limit, options.wear)
    and identical(trial.band, options.band)
    and identical(trial.valve.low, options.low)
    and identical(trial.valve.high, options.high)
    and identical(trial.valve.stiction, options.stiction)
    and if options.step is some(step) { identical(trial.step, step) }
}

const no_answer: u8 = 1
const bad_input: u8 = 2

fn read_recording(file: cli.FileOrDash) -> recording.Recording {
  bytes = io.reader_or_stdin(file.path()).read_all()
  if bytes.utf8() is some(text) { return recording.parse(text) }
  recording.parse(bytes.utf8_lossy())  // Only the ignored columns can hold more than ASCII.
}

// The file and its samples are gone once this returns, which leaves their memory to the trial.
fn read_response(file: cli.FileOrDash) -> response.Response {
  response.identify(read_recording(file))
}

fn run(options: Options) {
  claim if succeeds {
    any report.format(_, _, _, _) returned text { io.printed() == text.bytes }
  }

  claim if fails tuning.Refusal(refusal) { tuning.advise failed refusal }
  claim if fails plan.SlipsTooFar(_) {
    any plan.trial(_, _, processes) returned trial {
      not plan.slips_within(processes, trial, trial.overshoot_limit)
    }
  }

  found = read_response(options.file)
  conditions = plan.Conditions {
    overshoot_limit: options.overshoot,
    wear_limit: options.wear,
    band: options.band,
    low: options.low,
    high: options.high,
    stiction: options.stiction,
    step: options.step,
    noise: options.noise,
  }

  processes = variants.of(found.process, options.margin)
  trial = plan.trial(found, conditions, processes)
  advice = {
    plan.check_slip(processes, trial)
    settings = grid.settings_for(found.process, options.filter, options.decimals)
    tuning.advise(processes, trial, settings)
  } catch refusal {
    io.write_stdout(report.summary(processes, trial))
    fail refusal
  }

  io.write_stdout(report.format(processes, trial, advice, options.decimals))
}

fn report_error(exit_code: u8, message: Str) -> u8 {
  io.report(exit_code, "looptune: {system.unquoted_line(message)}")
}

fn main() -> u8 {
  options = cli.read<Options>("looptune") catch e { return cli.report(e) }
  run(options) catch e {
    return match e {
      io.Error(error) => report_error(bad_input, "{error}")
      csv.ParseError(error) => report_error(bad_input, "{error}")
      recording.FormatError(error) => report_error(bad_input, error.message())
      setpoint.Conflict(conflict) => report_error(bad_input, conflict.message())
      plan.SlipsTooFar(slip) => report_error(no_answer, slip.message())
      tuning.Refusal(refusal) => report_error(no_answer, refusal.message())
      response.Unclear(reason) => report_error(no_answer, "no clear response: {reason.message}")
    }
  }

  0
}
