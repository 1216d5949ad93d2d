// The loop as a textbook writes it, in degrees and seconds, with the whole history kept. It calls
// none of the program's code, and its arithmetic is arranged differently.
import random
import ./control { Outcome, Setting, Trial, Valve }
import ./process { Process }
import ./samples { uniform }

pub fn simulate(process: Process, trial: Trial, setting: Setting) -> Outcome {
  dt = process.interval
  valve = trial.valve
  gain = if process.gain > 0.0 { setting.gain } else { -setting.gain }
  decay = (-dt / process.lag).exp()
  filter = setting.derivative_time / 10.0

  var temperatures: List<F64> = [0.0], positions = List.filled(process.delay + 1, valve.start)
  var error_sum = 0.0, slope = 0.0, last_reading = 0.0
  for k, noise in trial.noise {
    sensor = temperatures[k] + noise * trial.step
    reading = (setting.filter_time * last_reading + dt * sensor) / (setting.filter_time + dt)
    error = trial.step - reading
    slope = (filter * slope + reading - last_reading) / (filter + dt)
    last_reading = reading
    reset = (error_sum + error * dt) / setting.integral_time
    wanted = valve.start + gain * (error + reset - setting.derivative_time * slope)
    if valve.low <= wanted <= valve.high { error_sum += error * dt }

    output = wanted.clamp(valve.low, valve.high)
    before = positions[positions.size - 1]
    positions.push(if (output - before).abs() > valve.stiction { output } else { before })
    heading = process.gain * (positions[k + 1] - valve.start)
    temperatures.push(decay * temperatures[k] + (1.0 - decay) * heading)
  }

  misses = temperatures[..trial.noise.size].map(degrees => 100.0 * (degrees / trial.step - 1.0))
  moves = List.filled_by(positions.size - 1, k => (positions[k + 1] - positions[k]).abs())
  late = moves.last_items(trial.noise.size - trial.deadline)
  Outcome {
    overshoot: max(misses.max() else 0.0, 0.0),
    settling: (misses.find_last_where(miss => miss.abs() > trial.band) else -1) + 1,
    travel: moves.sum(),
    wear: 3600.0 / dt * late.sum() / F64(late.size),
  }
}

// A loop that heats or cools, steps up or down, and may hit its limits.
pub fn any_loop(edit rng: random.Rng) -> (Process, Trial) {
  interval = uniform(edit rng, 0.1, 5.0)
  process = Process {
    gain: any_sign(edit rng) * uniform(edit rng, 0.2, 5.0),
    lag: interval * uniform(edit rng, 0.3, 20.0),
    delay: rng.below(8),
    interval,
  }

  step = any_sign(edit rng) * process.gain * uniform(edit rng, 3.0, 20.0)
  noise = if rng.chance(0.2) { 0.0 } else { uniform(edit rng, 0.0, 0.02) }
  valve = Valve {
    start: 50.0,
    low: uniform(edit rng, 0.0, 35.0),
    high: uniform(edit rng, 65.0, 100.0),
    stiction: if rng.chance(0.2) { 0.0 } else { uniform(edit rng, 0.0, 0.6) },
  }

  trial = Trial {
    valve,
    step,
    noise: List.filled_by(150 + rng.below(150), _ => noise * rng.normal()),
    noise_level: noise * step.abs(),
    band: uniform(edit rng, 2.0, 10.0),
    deadline: 50 + rng.below(100),
    overshoot_limit: uniform(edit rng, 0.0, 30.0),
    wear_limit: F64.infinity(),
  }

  (process, trial)
}

// A setting that's from a tenth of a usual one's gain to `boldness` times it.
pub fn any_setting(edit rng: random.Rng, process: Process, boldness: F64) -> Setting {
  delay = F64(process.delay + 1) * process.interval
  usual = 0.5 * (process.lag + delay / 2.0) / delay / process.gain.abs()
  Setting {
    gain: usual * uniform(edit rng, 0.1, boldness),
    integral_time: (process.lag + delay / 2.0) * uniform(edit rng, 0.7, 1.5),
    derivative_time: if rng.chance(0.3) {
      0.0
    } else {
      min(delay, process.lag) * uniform(edit rng, 0.0, 0.3)
    },
    filter_time: any_filter_time(edit rng, process),
  }
}

// Many have no filter, and some have a longer one than any in the grid.
fn any_filter_time(edit rng: random.Rng, process: Process) -> F64 {
  delay = F64(process.delay + 1) * process.interval
  if rng.chance(0.4) { 0.0 } else { delay * any_scale(edit rng, 0.02, 2.0) }
}

// A finely sampled loop, in which one slip of the valve is about as large as the tolerance.
pub fn any_shaken_loop(edit rng: random.Rng, lag: F64) -> (Process, Trial) {
  process = Process {
    gain: any_sign(edit rng) * uniform(edit rng, 0.5, 3.0),
    lag,
    delay: rng.below(10),
    interval: 1.0,
  }

  step = process.gain * 5.0 * any_sign(edit rng)
  deadline = (4.0 * lag).to_int() else panic("it's small")
  level = uniform(edit rng, 0.005, 0.03)
  trial = Trial {
    valve: Valve { start: 40.0, low: 0.0, high: 100.0, stiction: uniform(edit rng, 0.1, 0.6) },
    step,
    noise: List.filled_by(8 * deadline, _ => level * rng.normal()),
    noise_level: level * step.abs(),
    band: uniform(edit rng, 3.0, 10.0),
    deadline,
    overshoot_limit: uniform(edit rng, 3.0, 15.0),
    wear_limit: F64.infinity(),
  }

  (process, trial)
}

pub fn any_shaken_setting(edit rng: random.Rng, process: Process) -> Setting {
  Setting {
    gain: uniform(edit rng, 1.0, 6.0) / process.gain.abs(),
    integral_time: process.lag * uniform(edit rng, 0.6, 1.2),
    derivative_time: if rng.chance(0.5) { 0.0 } else { 0.5 },
    filter_time: any_filter_time(edit rng, process),
  }
}

// A shaken loop as a real recording gives it. The delay is up to a third of the lag, the valve
// starts anywhere and moves by any amount, and a limit may be close to where it starts or settles.
pub fn any_plant_loop(edit rng: random.Rng, lag: F64, deadlines: Size) -> (Process, Trial) {
  interval = any_scale(edit rng, 0.05, 5.0)
  delay = uniform(edit rng, 0.0, lag / 3.0).to_int() else panic("it's small")
  gain = any_sign(edit rng) * any_scale(edit rng, 0.1, 30.0)
  move = any_sign(edit rng) * any_scale(edit rng, 0.5, 30.0)
  start = uniform(edit rng, max(-move, 0.0), min(100.0 - move, 100.0))
  valve = Valve {
    start,
    low: max(min(start, start + move - move.abs() * any_scale(edit rng, 0.2, 20.0)), 0.0),
    high: min(max(start, start + move + move.abs() * any_scale(edit rng, 0.2, 20.0)), 100.0),
    stiction: move.abs() * any_scale(edit rng, 0.01, 0.15),
  }

  deadline = (3.0 * lag).to_int_clamped(0, 1 << 20) + 6 * delay
  level = any_scale(edit rng, 0.002, 0.03)
  trial = Trial {
    valve,
    step: gain * move,
    noise: List.filled_by(deadlines * deadline, _ => level * rng.normal()),
    noise_level: level * (gain * move).abs(),
    band: uniform(edit rng, 3.0, 20.0),
    deadline,
    overshoot_limit: uniform(edit rng, 3.0, 25.0),
    wear_limit: F64.infinity(),
  }

  (Process { gain, lag: lag * interval, delay, interval }, trial)
}

// Its derivative time is up to half of the delay, as in the grid.
pub fn any_plant_setting(edit rng: random.Rng, process: Process) -> Setting {
  delay = F64(process.delay + 1) * process.interval
  Setting {
    gain: min(0.6 * process.lag / delay, 8.0) * uniform(edit rng, 0.3, 1.0) / process.gain.abs(),
    integral_time: process.lag * uniform(edit rng, 0.6, 1.2),
    derivative_time: if rng.chance(0.2) { 0.0 } else { delay * uniform(edit rng, 0.0, 0.5) },
    filter_time: any_filter_time(edit rng, process),
  }
}

// Each power of ten is as likely as the next.
pub fn any_scale(edit rng: random.Rng, low: F64, high: F64) -> F64 {
  uniform(edit rng, low.ln(), high.ln()).exp()
}

pub fn any_sign(edit rng: random.Rng) -> F64 {
  if rng.chance(0.5) { 1.0 } else { -1.0 }
}
