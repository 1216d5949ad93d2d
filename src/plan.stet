// Plans the trial that every setting is put through.
import random
import ./control { Trial, Valve }
import ./numbers { rms, significant, truncated }
import ./process { Process }
import ./recording { Percent }
import ./response { Response }

const noise_seed = 1
const least_move = 25.0  // in stictions, so that one slip is a small share of the setpoint change
const usable_room = 0.9  // A valve that rests at a limit would hide an unstable setting.

// What the user knows or wants, and the recording can't say.
pub data Conditions {
  overshoot_limit: Percent,
  wear_limit: F64,
  band: Percent,
  low: Percent,
  high: Percent,
  stiction: Percent,
  step: F64?,   // By default, `default_step`.
  noise: F64?,  // By default, the recording's.
}

pub type Conflict =
  | start_outside_limits(F64)
  | out_of_reach(needed: F64)
  | step_too_large(largest: F64)

pub fn Conflict.message(self) -> Text {
  match self {
    :start_outside_limits(start) => "the valve starts at {start}%, outside the output limits"
    :out_of_reach(needed) =>
      "the setpoint needs the valve at {needed.to_fixed(1)}%, outside the output limits"
    :step_too_large(largest) => "--step needs over nine tenths of the valve's room. "
      + "The largest change allowed is {largest} degrees"
  }
}

// The trial is the one that the user asked for, and runs for as long again after its deadline.
pub spec fn is_as_asked(trial: Trial, conditions: Conditions) -> Bool {
  identical(trial.overshoot_limit, conditions.overshoot_limit)
    and identical(trial.wear_limit, conditions.wear_limit)
    and identical(trial.band, conditions.band)
    and identical(trial.valve.low, conditions.low)
    and identical(trial.valve.high, conditions.high)
    and identical(trial.valve.stiction, conditions.stiction)
    and identical(trial.step, conditions.step else trial.step)
    and trial.deadline >= 100
    and trial.noise.size == 2 * trial.deadline
}

// On the fitted model, the setpoint needs at most nine tenths of the valve's room on its side, give
// or take a billionth of a percent for the floats' rounding.
pub spec fn leaves_room(trial: Trial, response: Response) -> Bool {
  below = trial.valve.low - response.nudge.start
  above = trial.valve.high - response.nudge.start
  0.9 * below - 1e-9 <= trial.step / response.process.gain <= 0.9 * above + 1e-9
}

// Every setting and variant meets the same noise, so that they're compared fairly.
pub fn trial(response: Response, conditions: Conditions, processes: [Process]) -> Trial {
  claim if succeeds { is_as_asked(result, conditions) }
  claim if succeeds { identical(result.valve.start, response.nudge.start) }
  claim if succeeds { leaves_room(result, response) }

  Conditions { overshoot_limit, wear_limit, band, low, high, stiction, .. } = conditions
  start = response.nudge.start
  if not (low <= start <= high) { fail Conflict.start_outside_limits(start) }

  wanted = conditions.step else default_step(response, conditions)
  step = conditions.step else cut_to_room(wanted, response, conditions)
  if not is_in_reach(wanted, response, conditions) or step == 0.0 {
    fail Conflict.out_of_reach(start + wanted / response.process.gain)
  }

  if not has_room(step, response, conditions) {
    fail Conflict.step_too_large(largest_step(step, response, conditions))
  }

  deadline = processes.map(settling_deadline).max() else panic("the fitted process is tested")

  // A loop that settles at the very end of a run may just be passing through the band.
  var noise = white_noise(2 * deadline, conditions.noise else response.noise)
  noise_level = rms(noise)
  for edit error in noise { error /= step }
  Trial {
    valve: Valve { start, low, high, stiction },
    step,
    noise,
    noise_level,
    band,
    deadline,
    overshoot_limit,
    wear_limit,
  }
}

// What the nudge gives, or what the least move gives if that's larger and in reach.
fn default_step(response: Response, conditions: Conditions) -> F64 {
  (gain, nudge) = (response.process.gain, response.nudge.move)
  move = max(nudge.abs(), least_move * conditions.stiction).copysign(nudge)
  step = significant(gain * move, 3)
  if is_in_reach(step, response, conditions) { step } else { significant(gain * nudge, 3) }
}

// Whether the temperature can get into the band around the setpoint, with the valve at a limit.
fn is_in_reach(step: F64, response: Response, conditions: Conditions) -> Bool {
  move = step / response.process.gain
  conditions.low <= response.nudge.start + move * (1.0 - conditions.band / 100.0) <= conditions.high
}

// As floats, exactly nine tenths may come to a little more.
fn has_room(step: F64, response: Response, conditions: Conditions) -> Bool {
  move = step / response.process.gain
  move >= usable_room * (conditions.low - response.nudge.start) - 1e-9
    and move <= usable_room * (conditions.high - response.nudge.start) + 1e-9
}

// The largest change that has room, the same way as `step`, and without the floats' stray digits.
fn largest_step(step: F64, response: Response, conditions: Conditions) -> F64 {
  gain = response.process.gain
  limit = if step / gain > 0.0 { conditions.high } else { conditions.low }
  significant(usable_room * (limit - response.nudge.start).round_to(12) * gain, 12)
}

fn cut_to_room(step: F64, response: Response, conditions: Conditions) -> F64 {
  if has_room(step, response, conditions) { return step }
  truncated(largest_step(step, response, conditions), 3)
}

// On every process, one slip of the valve moves the temperature by at most this percent of the
// step.
pub spec fn slips_within(processes: [Process], trial: Trial, percent: F64) -> Bool {
  every process in processes {
    100.0 * (process.gain * trial.valve.stiction / trial.step).abs() <= percent
  }
}

// How far the valve's smallest move takes the temperature, in percent of the step.
pub fn largest_slip(processes: [Process], trial: Trial) -> F64 {
  processes.map(process => 100.0 * (process.gain * trial.valve.stiction / trial.step).abs()).max()
    else panic("the fitted process is tested")
}

// A short run's draws can be a tenth quieter than they should be, so they're scaled to the level.
fn white_noise(samples: Size, level: F64) -> List<F64> {
  var rng = random.new(noise_seed)
  var draws = List.filled_by(samples, _ => rng.normal())
  scale = level / rms(draws)
  for edit draw in draws { draw *= scale }
  draws
}

// Long enough for a gentle setting to settle.
fn settling_deadline(process: Process) -> Size {
  lags = (6.0 * process.lag_in_samples()).ceil().to_int(0, 1 << 48)
    else panic("a fitted lag is at most ten recordings long")
  max(lags + 12 * (process.delay + 1), 100)
}
