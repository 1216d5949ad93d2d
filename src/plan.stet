// Plans the trial that every setting is put through.
import random
import ./control { Trial, Valve }
import ./numbers { rms }
import ./process { Process }
import ./recording { Percent }
import ./response { Response }
import ./setpoint { Conflict, Leeway }

const noise_seed = 1

// What the user knows or wants, and the recording can't say.
pub data Conditions {
  overshoot_limit: Percent,
  wear_limit: F64,
  band: Percent,
  low: Percent,
  high: Percent,
  stiction: Percent,
  step: F64?,   // By default, the nudge's or that of 25 stictions, cut to the valve's room.
  noise: F64?,  // By default, the recording's.
}

// The trial is the one that the user asked for, and runs for as long again after its deadline.
pub spec fn is_as_asked(trial: Trial, conditions: Conditions) -> Bool {
  identical(trial.overshoot_limit, conditions.overshoot_limit)
    and identical(trial.wear_limit, conditions.wear_limit)
    and identical(trial.band, conditions.band)
    and identical(trial.valve.low, conditions.low)
    and identical(trial.valve.high, conditions.high)
    and identical(trial.valve.stiction, conditions.stiction)
    and identical(trial.step, conditions.step else trial.step)
    and trial.deadline >= 100
    and trial.noise.size == 2 * trial.deadline
}

// On the fitted model, the setpoint needs at most nine tenths of the valve's room on its side, give
// or take a billionth of a percent for the floats' rounding.
pub spec fn leaves_room(trial: Trial, response: Response) -> Bool {
  below = trial.valve.low - response.nudge.start
  above = trial.valve.high - response.nudge.start
  0.9 * below - 1e-9 <= trial.step / response.process.gain <= 0.9 * above + 1e-9
}

// Every setting and variant meets the same noise, so that they're compared fairly.
pub fn trial(response: Response, conditions: Conditions, processes: [Process]) -> Trial {
  claim if succeeds { is_as_asked(result, conditions) }
  claim if succeeds { identical(result.valve.start, response.nudge.start) }
  claim if succeeds { leaves_room(result, response) }

  Conditions { overshoot_limit, wear_limit, band, low, high, stiction, .. } = conditions
  start = response.nudge.start
  if not (low <= start <= high) { fail Conflict.start_outside_limits(start) }

  valve = Valve { start, low, high, stiction }
  leeway = Leeway { valve, gain: response.process.gain, band }
  step = setpoint.choose_step(leeway, conditions.step, response.nudge.move)
  deadline = processes.map(settling_deadline).max() else panic("the fitted process is tested")

  // A loop that settles at the very end of a run may just be passing through the band.
  var noise = white_noise(2 * deadline, conditions.noise else response.noise)
  noise_level = rms(noise)
  for edit error in noise { error /= step }
  Trial { valve, step, noise, noise_level, band, deadline, overshoot_limit, wear_limit }
}

// A short run's draws can be a tenth quieter than they should be, so they're scaled to the level.
fn white_noise(samples: Size, level: F64) -> List<F64> {
  var rng = random.new(noise_seed)
  var draws = List.filled_by(samples, _ => rng.normal())
  scale = level / rms(draws)
  for edit draw in draws { draw *= scale }
  draws
}

// Long enough for a gentle setting to settle.
fn settling_deadline(process: Process) -> Size {
  lags = (6.0 * process.lag_in_samples()).ceil().to_int(0, 1 << 48)
    else panic("a fitted lag is at most ten recordings long")
  max(lags + 12 * (process.delay + 1), 100)
}

// On every process, one slip of the valve moves the temperature by at most this percent of the
// step.
pub spec fn slips_within(processes: [Process], trial: Trial, percent: F64) -> Bool {
  every process in processes {
    100.0 * (process.gain * trial.valve.stiction / trial.step).abs() <= percent
  }
}

// How far the valve's smallest move takes the temperature, in percent of the step.
pub fn largest_slip(processes: [Process], trial: Trial) -> F64 {
  processes.map(process => 100.0 * (process.gain * trial.valve.stiction / trial.step).abs()).max()
    else panic("the fitted process is tested")
}

pub type SlipsTooFar {}

pub fn SlipsTooFar.message(self) -> Text {
  "one slip of the valve could break the overshoot limit. "
    + "A larger --step or --overshoot, or a smaller --stiction, is needed"
}

pub fn check_slip(processes: [Process], trial: Trial) {
  claim succeeds == slips_within(processes, trial, trial.overshoot_limit)

  if not (largest_slip(processes, trial) <= trial.overshoot_limit) { fail SlipsTooFar {} }
}
