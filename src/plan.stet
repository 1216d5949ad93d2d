// Decides what to test: which variants of the process, which settings, and for how long.
import random
import ./control { Setting, Trial, Valve }
import ./decimals { Decimals, rounded, rounded_above_zero }
import ./numbers { geometric, rms, significant, truncated }
import ./process { Process }
import ./recording { Percent }
import ./response { Response }

const gain_count = 48
const integral_count = 24
const derivative_shares = [0.0, 0.05, 0.1, 0.15, 0.2, 0.3, 0.4, 0.5]  // of the delay
const filter_shares = [0.0, 0.1, 0.25, 0.5]                           // of the delay
const noise_seed = 1
const least_move = 25.0  // in stictions, so that one slip is a small share of the setpoint change
const usable_room = 0.9  // A valve that rests at a limit would hide an unstable setting.

// What the user knows or wants, and the recording can't say.
pub data Conditions {
  overshoot_limit: Percent,
  wear_limit: F64,
  band: Percent,
  low: Percent,
  high: Percent,
  stiction: Percent,
  step: F64?,   // By default, `default_step`.
  noise: F64?,  // By default, the recording's.
}

pub type Conflict =
  | start_outside_limits(F64)
  | out_of_reach(needed: F64)
  | step_too_large(largest: F64)

pub fn Conflict.message(self) -> Text {
  match self {
    :start_outside_limits(start) => "the valve starts at {start}%, outside the output limits"
    :out_of_reach(needed) =>
      "the setpoint needs the valve at {needed.to_fixed(1)}%, outside the output limits"
    :step_too_large(largest) => "--step needs over nine tenths of the valve's room. "
      + "The largest change allowed is {largest} degrees"
  }
}

// The fitted process comes first, and every mix of a larger gain, lag and delay is there. The last
// has all three.
pub spec fn covers_margin(processes: [Process], fitted: Process, margin: F64) -> Bool {
  processes.size > 0
    and identical(processes[0], fitted)
    and is_variant(processes[processes.size - 1], fitted, margin, harshest)
    and every mix: Mix { has_variant(processes, fitted, margin, mix) }
}

data Mix { is_stronger: Bool, is_slower: Bool, is_later: Bool }

const harshest = Mix { is_stronger: true, is_slower: true, is_later: true }

spec fn has_variant(processes: [Process], fitted: Process, margin: F64, mix: Mix) -> Bool {
  any process in processes { is_variant(process, fitted, margin, mix) }
}

spec fn is_variant(process: Process, fitted: Process, margin: F64, mix: Mix) -> Bool {
  factor = 1.0 + margin / 100.0
  is_same(process.gain, if mix.is_stronger { fitted.gain * factor } else { fitted.gain })
    and is_same(process.lag, if mix.is_slower { fitted.lag * factor } else { fitted.lag })
    and is_same(process.interval, fitted.interval)
    and if mix.is_later {
      is_later_by(process.delay, fitted.delay, margin)
    } else {
      process.delay == fitted.delay
    }
}

// This holds for two NaNs too, so the claims need no exception for them.
spec fn is_same(a: F64, b: F64) -> Bool { a == b or identical(a, b) }

// It's longer by at least the margin, and any margin at all adds a sample.
spec fn is_later_by(longer: Size, delay: Size, margin: F64) -> Bool {
  F64(longer - delay) >= F64(delay) * margin / 100.0 and (longer > delay) == (margin > 0.0)
}

// Returns the fitted process, and then every combination of a larger gain, lag and delay.
pub fn variants(fitted: Process, margin: Percent) -> List<Process> {
  claim covers_margin(result, fitted, margin)

  // None of them is an easier test than the model: not weaker, quicker or sooner.
  claim every process in result {
    not (process.gain.abs() < fitted.gain.abs() or process.lag.abs() < fitted.lag.abs())
      and process.delay >= fitted.delay
  }

  factor = 1.0 + margin / 100.0
  (gain, lag) = (fitted.gain * factor, fitted.lag * factor)
  delay = longer_delay(fitted.delay, margin)
  proof never_shrinks(fitted.gain, factor)
  proof never_shrinks(fitted.lag, factor)

  var processes: List<Process> = [fitted]
  if delay != fitted.delay {
    processes += processes.map(process => Process { ..process, delay })
  }

  prove every mix: Mix {
    mix.is_stronger or mix.is_slower or has_variant(processes, fitted, margin, mix)
  }

  spec quick = processes
  if lag != fitted.lag {
    processes += processes.map(process => Process { ..process, lag })
  }

  prove every mix: Mix {
    mix.is_stronger or has_variant(processes, fitted, margin, mix)
  } by {
    prove has_variant(quick, fitted, margin, Mix { ..mix, is_stronger: false, is_slower: false })
  }

  spec weak = processes
  if gain != fitted.gain {
    processes += processes.map(process => Process { ..process, gain })
  }

  prove every mix: Mix { has_variant(processes, fitted, margin, mix) } by {
    prove has_variant(weak, fitted, margin, Mix { ..mix, is_stronger: false })
  }

  processes
}

proof fn never_shrinks(x: F64, factor: F64) {
  require 1.0 <= factor <= 2.0
  claim not ((x * factor).abs() < x.abs())
}

fn longer_delay(delay: Size, margin: Percent) -> Size {
  claim result >= delay and is_later_by(result, delay, margin)

  extra =
    (F64(delay) * margin / 100.0).ceil().to_int(0, delay) else panic("the margin is at most 100%")

  // A delay that was fitted as 0 may really be up to half a sample.
  delay + if margin > 0.0 { max(extra, 1) } else { 0 }
}

// Returns the settings to try, already rounded to the digits that the report shows. They reach from
// far below the usual tuning rules to about where the loop becomes unstable. A given filter
// time is the only one that's tried, and is only rounded if `decimals` is given.
pub fn grid(fitted: Process, filter: F64? = none, decimals: Decimals? = none) -> List<Setting> {
  claim if filter is some(given) {
    every setting in result {
      identical(setting.filter_time, if decimals is some(n) { rounded(given, n) } else { given })
    }
  }

  claim if decimals is not none {
    every setting in result { setting.gain > 0.0 and setting.integral_time > 0.0 }
  }

  delay = F64(fitted.delay + 1) * fitted.interval  // Sampling is a delay too.
  lag = fitted.lag
  var gains = geometric(0.1, 0.6 + 1.2 * lag / delay, gain_count)
    .map(loop_gain => significant(loop_gain / fitted.gain.abs(), 3))
  var integral_times = geometric(max(delay / 4.0, lag / 50.0), 2.0 * (lag + delay), integral_count)
    .map(time => significant(time, 3))
  var derivative_times = derivative_shares.map(share => significant(share * delay, 3))
  var filter_times: List<F64> = match filter {
    some(given) => [given]
    none => filter_shares.map(share => significant(share * delay, 3))
  }

  if decimals is some(n) {
    gains = distinct(gains.map(gain => rounded_above_zero(gain, n)))
    integral_times = distinct(integral_times.map(time => rounded_above_zero(time, n)))
    derivative_times = distinct(derivative_times.map(time => rounded(time, n)))
    filter_times = distinct(filter_times.map(time => rounded(time, n)))
  }

  every_mix(gains, integral_times, derivative_times, filter_times)
}

// Neighbors tend to fail together, which lets a whole block of lanes stop early.
fn every_mix(
  gains: [F64],
  integral_times: [F64],
  derivative_times: [F64],
  filter_times: [F64],
) -> List<Setting> {
  claim every setting in result {
    is_in(setting.gain, gains)
      and is_in(setting.integral_time, integral_times)
      and is_in(setting.filter_time, filter_times)
  }

  var settings = List<Setting>()
  settings.reserve(gains.size * integral_times.size * derivative_times.size * filter_times.size)
  for gain in gains {
    for integral_time in integral_times {
      for derivative_time in derivative_times {
        for filter_time in filter_times {
          settings.push(Setting { gain, integral_time, derivative_time, filter_time })
        }
      }
    }
  }

  settings
}

spec fn is_in(x: F64, xs: [F64]) -> Bool {
  any other in xs { identical(other, x) }
}

// Rounding can make neighbors the same, and there's no use in trying or counting a setting twice.
fn distinct(take ascending: List<F64>) -> List<F64> {
  claim every x in result { is_in(x, old ascending) }

  ascending.dedup()
  ascending
}

// The trial is the one that the user asked for, and runs for as long again after its deadline.
pub spec fn is_as_asked(trial: Trial, conditions: Conditions) -> Bool {
  identical(trial.overshoot_limit, conditions.overshoot_limit)
    and identical(trial.wear_limit, conditions.wear_limit)
    and identical(trial.band, conditions.band)
    and identical(trial.valve.low, conditions.low)
    and identical(trial.valve.high, conditions.high)
    and identical(trial.valve.stiction, conditions.stiction)
    and identical(trial.step, conditions.step else trial.step)
    and trial.deadline >= 100
    and trial.noise.size == 2 * trial.deadline
}

// On the fitted model, the setpoint needs at most nine tenths of the valve's room on its side, give
// or take a billionth of a percent for the floats' rounding.
pub spec fn leaves_room(trial: Trial, response: Response) -> Bool {
  below = trial.valve.low - response.nudge.start
  above = trial.valve.high - response.nudge.start
  0.9 * below - 1e-9 <= trial.step / response.process.gain <= 0.9 * above + 1e-9
}

// Every setting and variant meets the same noise, so that they're compared fairly.
pub fn trial(response: Response, conditions: Conditions, processes: [Process]) -> Trial {
  claim if succeeds { is_as_asked(result, conditions) }
  claim if succeeds { identical(result.valve.start, response.nudge.start) }
  claim if succeeds { leaves_room(result, response) }

  Conditions { overshoot_limit, wear_limit, band, low, high, stiction, .. } = conditions
  start = response.nudge.start
  if not (low <= start <= high) { fail Conflict.start_outside_limits(start) }

  wanted = conditions.step else default_step(response, conditions)
  step = conditions.step else cut_to_room(wanted, response, conditions)
  if not is_in_reach(wanted, response, conditions) or step == 0.0 {
    fail Conflict.out_of_reach(start + wanted / response.process.gain)
  }

  if not has_room(step, response, conditions) {
    fail Conflict.step_too_large(largest_step(step, response, conditions))
  }

  deadline = processes.map(settling_deadline).max() else panic("the fitted process is tested")

  // A loop that settles at the very end of a run may just be passing through the band.
  var noise = white_noise(2 * deadline, conditions.noise else response.noise)
  noise_level = rms(noise)
  for edit error in noise { error /= step }
  Trial {
    valve: Valve { start, low, high, stiction },
    step,
    noise,
    noise_level,
    band,
    deadline,
    overshoot_limit,
    wear_limit,
  }
}

// What the nudge gives, or what the least move gives if that's larger and in reach.
fn default_step(response: Response, conditions: Conditions) -> F64 {
  (gain, nudge) = (response.process.gain, response.nudge.move)
  move = max(nudge.abs(), least_move * conditions.stiction).copysign(nudge)
  step = significant(gain * move, 3)
  if is_in_reach(step, response, conditions) { step } else { significant(gain * nudge, 3) }
}

// Whether the temperature can get into the band around the setpoint, with the valve at a limit.
fn is_in_reach(step: F64, response: Response, conditions: Conditions) -> Bool {
  move = step / response.process.gain
  conditions.low <= response.nudge.start + move * (1.0 - conditions.band / 100.0) <= conditions.high
}

// As floats, exactly nine tenths may come to a little more.
fn has_room(step: F64, response: Response, conditions: Conditions) -> Bool {
  move = step / response.process.gain
  move >= usable_room * (conditions.low - response.nudge.start) - 1e-9
    and move <= usable_room * (conditions.high - response.nudge.start) + 1e-9
}

// The largest change that has room, the same way as `step`, and without the floats' stray digits.
fn largest_step(step: F64, response: Response, conditions: Conditions) -> F64 {
  gain = response.process.gain
  limit = if step / gain > 0.0 { conditions.high } else { conditions.low }
  significant(usable_room * (limit - response.nudge.start).round_to(12) * gain, 12)
}

fn cut_to_room(step: F64, response: Response, conditions: Conditions) -> F64 {
  if has_room(step, response, conditions) { return step }
  truncated(largest_step(step, response, conditions), 3)
}

// On every process, one slip of the valve moves the temperature by at most this percent of the
// step.
pub spec fn slips_within(processes: [Process], trial: Trial, percent: F64) -> Bool {
  every process in processes {
    100.0 * (process.gain * trial.valve.stiction / trial.step).abs() <= percent
  }
}

// How far the valve's smallest move takes the temperature, in percent of the step.
pub fn largest_slip(processes: [Process], trial: Trial) -> F64 {
  processes.map(process => 100.0 * (process.gain * trial.valve.stiction / trial.step).abs()).max()
    else panic("the fitted process is tested")
}

// A short run's draws can be a tenth quieter than they should be, so they're scaled to the level.
fn white_noise(samples: Size, level: F64) -> List<F64> {
  var rng = random.new(noise_seed)
  var draws = List.filled_by(samples, _ => rng.normal())
  scale = level / rms(draws)
  for edit draw in draws { draw *= scale }
  draws
}

// Long enough for a gentle setting to settle.
fn settling_deadline(process: Process) -> Size {
  lags = (6.0 * process.lag_in_samples()).ceil().to_int(0, 1 << 48)
    else panic("a fitted lag is at most ten recordings long")
  max(lags + 12 * (process.delay + 1), 100)
}
