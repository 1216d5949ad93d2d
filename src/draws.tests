// Random numbers, step tests, loops and settings, for the tests that take a seed.
import random
import ./control { Setting, Trial, Valve }
import ./process { Process }
import ./samples { StepTest }

pub fn uniform(edit rng: random.Rng, low: F64, high: F64) -> F64 {
  low + (high - low) * rng.float()
}

// Each power of ten is as likely as the next.
pub fn any_scale(edit rng: random.Rng, low: F64, high: F64) -> F64 {
  uniform(edit rng, low.ln(), high.ln()).exp()
}

pub fn any_sign(edit rng: random.Rng) -> F64 {
  if rng.chance(0.5) { 1.0 } else { -1.0 }
}

pub fn whole(x: F64) -> Size { x.to_int(0, 1 << 20) else panic("it's a count of samples") }

// One nudge, with at least 30 samples before it, and five lags after the delay.
pub fn any_step_test(edit rng: random.Rng) -> StepTest {
  (lag, moved_at) = (any_scale(edit rng, 10.0, 150.0), 30 + rng.below(200))
  delay = uniform(edit rng, 0.0, lag)
  StepTest {
    gain: any_sign(edit rng) * uniform(edit rng, 1.0, 3.0),
    lag,
    delay,
    size: moved_at + whole(delay + lag * uniform(edit rng, 5.0, 8.0)),
    moves: [(moved_at, 10.0)],
    seed: rng.below(1000),
  }
}

// The valve goes anywhere for up to three samples, whether before the nudge or after it.
pub fn with_brief_move(edit rng: random.Rng, plain: StepTest) -> StepTest {
  (at, change) = (5 + rng.below(plain.size - 5), uniform(edit rng, -40.0, 50.0).round())
  StepTest { ..plain, moves: plain.moves + [(at, change), (at + 1 + rng.below(3), -change)] }
}

// Many have no filter, and some have a longer one than any in the grid.
fn any_filter_time(edit rng: random.Rng, process: Process) -> F64 {
  delay = F64(process.delay + 1) * process.interval
  if rng.chance(0.4) { 0.0 } else { delay * any_scale(edit rng, 0.02, 2.0) }
}

// A loop that heats or cools, steps up or down, and may hit its limits.
pub fn any_loop(edit rng: random.Rng) -> (Process, Trial) {
  interval = uniform(edit rng, 0.1, 5.0)
  process = Process {
    gain: any_sign(edit rng) * uniform(edit rng, 0.2, 5.0),
    lag: interval * uniform(edit rng, 0.3, 20.0),
    delay: rng.below(8),
    interval,
  }

  step = any_sign(edit rng) * process.gain * uniform(edit rng, 3.0, 20.0)
  noise = if rng.chance(0.2) { 0.0 } else { uniform(edit rng, 0.0, 0.02) }
  valve = Valve {
    start: 50.0,
    low: uniform(edit rng, 0.0, 35.0),
    high: uniform(edit rng, 65.0, 100.0),
    stiction: if rng.chance(0.2) { 0.0 } else { uniform(edit rng, 0.0, 0.6) },
  }

  trial = Trial {
    valve,
    step,
    noise: List.filled_by(150 + rng.below(150), _ => noise * rng.normal()),
    noise_level: noise * step.abs(),
    band: uniform(edit rng, 2.0, 10.0),
    deadline: 50 + rng.below(100),
    overshoot_limit: uniform(edit rng, 0.0, 30.0),
    wear_limit: F64.infinity(),
  }

  (process, trial)
}

// A setting that's from a tenth of a usual one's gain to `boldness` times it.
pub fn any_setting(edit rng: random.Rng, process: Process, boldness: F64) -> Setting {
  delay = F64(process.delay + 1) * process.interval
  usual = 0.5 * (process.lag + delay / 2.0) / delay / process.gain.abs()
  Setting {
    gain: usual * uniform(edit rng, 0.1, boldness),
    integral_time: (process.lag + delay / 2.0) * uniform(edit rng, 0.7, 1.5),
    derivative_time: if rng.chance(0.3) {
      0.0
    } else {
      min(delay, process.lag) * uniform(edit rng, 0.0, 0.3)
    },
    filter_time: any_filter_time(edit rng, process),
  }
}

// A finely sampled loop, in which one slip of the valve is about as large as the tolerance.
pub fn any_shaken_loop(edit rng: random.Rng, lag: F64) -> (Process, Trial) {
  process = Process {
    gain: any_sign(edit rng) * uniform(edit rng, 0.5, 3.0),
    lag,
    delay: rng.below(10),
    interval: 1.0,
  }

  step = process.gain * 5.0 * any_sign(edit rng)
  deadline = (4.0 * lag).to_int() else panic("it's small")
  level = uniform(edit rng, 0.005, 0.03)
  trial = Trial {
    valve: Valve { start: 40.0, low: 0.0, high: 100.0, stiction: uniform(edit rng, 0.1, 0.6) },
    step,
    noise: List.filled_by(8 * deadline, _ => level * rng.normal()),
    noise_level: level * step.abs(),
    band: uniform(edit rng, 3.0, 10.0),
    deadline,
    overshoot_limit: uniform(edit rng, 3.0, 15.0),
    wear_limit: F64.infinity(),
  }

  (process, trial)
}

pub fn any_shaken_setting(edit rng: random.Rng, process: Process) -> Setting {
  Setting {
    gain: uniform(edit rng, 1.0, 6.0) / process.gain.abs(),
    integral_time: process.lag * uniform(edit rng, 0.6, 1.2),
    derivative_time: if rng.chance(0.5) { 0.0 } else { 0.5 },
    filter_time: any_filter_time(edit rng, process),
  }
}

// A shaken loop as a real recording gives it. The delay is up to a third of the lag, the valve
// starts anywhere and moves by any amount, and a limit may be close to where it starts or settles.
pub fn any_plant_loop(edit rng: random.Rng, lag: F64, deadlines: Size) -> (Process, Trial) {
  interval = any_scale(edit rng, 0.05, 5.0)
  delay = uniform(edit rng, 0.0, lag / 3.0).to_int() else panic("it's small")
  gain = any_sign(edit rng) * any_scale(edit rng, 0.1, 30.0)
  move = any_sign(edit rng) * any_scale(edit rng, 0.5, 30.0)
  start = uniform(edit rng, max(-move, 0.0), min(100.0 - move, 100.0))
  valve = Valve {
    start,
    low: max(min(start, start + move - move.abs() * any_scale(edit rng, 0.2, 20.0)), 0.0),
    high: min(max(start, start + move + move.abs() * any_scale(edit rng, 0.2, 20.0)), 100.0),
    stiction: move.abs() * any_scale(edit rng, 0.01, 0.15),
  }

  deadline = (3.0 * lag).to_int_clamped(0, 1 << 20) + 6 * delay
  level = any_scale(edit rng, 0.002, 0.03)
  trial = Trial {
    valve,
    step: gain * move,
    noise: List.filled_by(deadlines * deadline, _ => level * rng.normal()),
    noise_level: level * (gain * move).abs(),
    band: uniform(edit rng, 3.0, 20.0),
    deadline,
    overshoot_limit: uniform(edit rng, 3.0, 25.0),
    wear_limit: F64.infinity(),
  }

  (Process { gain, lag: lag * interval, delay, interval }, trial)
}

// Its derivative time is up to half of the delay, as in the grid.
pub fn any_plant_setting(edit rng: random.Rng, process: Process) -> Setting {
  delay = F64(process.delay + 1) * process.interval
  Setting {
    gain: min(0.6 * process.lag / delay, 8.0) * uniform(edit rng, 0.3, 1.0) / process.gain.abs(),
    integral_time: process.lag * uniform(edit rng, 0.6, 1.2),
    derivative_time: if rng.chance(0.2) { 0.0 } else { delay * uniform(edit rng, 0.0, 0.5) },
    filter_time: any_filter_time(edit rng, process),
  }
}
