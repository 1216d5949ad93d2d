import random
import ./block { Block }
import ./control { Controller, Trial, Valve, approach }
import ./process { Process }
import ./samples { uniform }
import ./textbook

// Returns the first sample at which the setting is said to be safe.
fn safe_from(process: Process, trial: Trial, setting: Setting) -> Size? {
  course = Course(process, trial)
  outlook = Outlook([course], [setting])
  prospect = try outlook.prospects(course, [setting])[0]
  var block = Block(course, [setting])
  for periods in 1..trial.noise.size.ceil_div(outlook.period) {
    block.run(course, periods * outlook.period)
    if block.score(course, 0) is none { break }
    if outlook.is_safe(course, prospect, periods, block.snapshots(course)[0]) {
      return periods * outlook.period
    }
  }

  none
}

test "a loop that's said to be safe never leaves the tolerance again" (seed: Int) {
  var rng = random.new(seed)
  (process, trial) = textbook.any_shaken_loop(edit rng, uniform(edit rng, 100.0, 300.0))
  setting = textbook.any_shaken_setting(edit rng, process)

  // A slip in the bounds would show at the narrowest tolerance that they accept.
  var narrowed = Trial { ..trial, band: 30.0, overshoot_limit: 30.0 }
  while safe_from(process, narrowed, setting) is some(sample) {
    expect control.simulate(process, narrowed, setting).settling <= sample
    narrowed.band *= 0.75
  }
}

// Follows the plain loop, and tries each link in the argument at every sample from `first` on.
fn expect_bounds_hold(process: Process, trial: Trial, setting: Setting, first: Size) {
  course = Course(process, trial)
  outlook = Outlook([course], [setting])
  (terms, valve) = (course.terms(setting), trial.valve)
  bounds = outlook.candidate(course, 0, terms) else panic("it was said to be safe")

  var controller = Controller.at_rest(valve), progress = List.filled(process.delay + 1, 0.0)
  var filtered = 0.0, slow = 0.0, offset = 0.0
  var miss = 0.0, pace = 0.0, drift = 0.0, bias = 0.0, room = 100.0
  for sample, noise in trial.noise {
    (now, heading, slow_before) = (progress[sample], progress[progress.size - 1], slow)
    wanted = controller.wanted(terms, now + noise)
    controller = controller.after(terms, valve, now + noise)
    next = approach(heading, controller.position, valve.start, course.rate, course.reach)
    progress.push(next)
    slow =
      controller.integral + terms.proportional * (1.0 - now) - terms.derivative * (now - filtered)
    filtered += terms.smoothing * (now - filtered)
    if sample < first { continue }

    offset += outlook.averaging * (controller.position - slow - offset)
    miss = max(miss, (1.0 - now).abs())
    pace = max(pace, (next - heading).abs())
    bias = max(bias, (course.reach * offset).abs())
    room = min(room, min(wanted - valve.low, valve.high - wanted))
    if sample > first {
      drift = max(drift, (course.reach * (slow - slow_before)).abs())
    }
  }

  expect 100.0 * miss <= min(trial.band, trial.overshoot_limit)
  expect pace <= bounds.motion.pace
  expect drift <= bounds.motion.drift
  expect bias <= bounds.bias
  expect room > 0.0
}

type Narrowing = band | overshoot | limits

// Narrows the band, the overshoot limit or the output limits for as long as the loop is said to be
// safe, and tries the bounds there. Returns whether it ever was.
fn expect_safe_at_the_edge(
  process: Process,
  drawn: Trial,
  setting: Setting,
  narrowing: Narrowing,
) -> Bool {
  settled = drawn.valve.start + drawn.step / process.gain
  var trial = Trial { ..drawn, band: 15.0, overshoot_limit: 15.0 }, edge: (Trial, Size)? = none
  for _ in 0..20 {
    first = safe_from(process, trial, setting) else break
    edge = (trial, first)
    Valve { start, low, high, .. } = trial.valve
    match narrowing {
      :band => trial.band *= 0.7
      :overshoot => trial.overshoot_limit *= 0.7
      :limits => trial.valve = Valve {
        ..trial.valve,
        low: min(start, (low + settled) / 2.0),
        high: max(start, (high + settled) / 2.0),
      }
    }
  }

  (narrowest, sample) = edge else return false
  expect_bounds_hold(process, narrowest, setting, sample)
  true
}

test "every bound holds in a safe loop, whatever its delay, valve and limits" (
  seed: Int,
  narrowing: Narrowing,
) {
  set_time_limit(120s)
  var rng = random.new(seed)
  lag = textbook.any_scale(edit rng, 200.0, 3000.0)
  (process, trial) = textbook.any_plant_loop(edit rng, lag, 3)
  _ = expect_safe_at_the_edge(
    process,
    trial,
    textbook.any_plant_setting(edit rng, process),
    narrowing,
  )
}

test "some of those have narrow limits, and a derivative time of hundreds of samples" {
  set_time_limit(120s)
  narrowing = each(Narrowing.all)
  var rng = random.new(1), safe = 0
  for _ in 0..1000 {
    (process, trial) = textbook.any_plant_loop(edit rng, 3000.0, 3)
    setting = textbook.any_plant_setting(edit rng, process)
    if setting.derivative_time < 200.0 * process.interval { continue }
    if trial.valve.high - trial.valve.low > 20.0 { continue }
    if expect_safe_at_the_edge(process, trial, setting, narrowing) { safe += 1 }
    if safe == 3 { break }
  }

  expect safe == 3
}

const oven = Process { gain: 1.0, lag: 1200.0, delay: 10, interval: 1.0 }
const steady = Setting { gain: 2.0, integral_time: 1200.0, derivative_time: 3.0 }

// One slip of the valve is twice the tolerance, so only the shaking keeps the loop within it.
fn oven_trial() -> Trial {
  var rng = random.new(1)
  Trial {
    valve: Valve { start: 40.0, low: 0.0, high: 100.0, stiction: 0.5 },
    step: 5.0,
    noise: List.filled_by(24000, _ => 0.02 * rng.normal()),
    noise_level: 0.1,
    band: 5.0,
    deadline: 6000,
    overshoot_limit: 10.0,
  }
}

test "a well shaken loop is safe by its deadline" {
  expect safe_from(oven, oven_trial(), steady) is some(sample) and sample <= 6144
}

test "a loop isn't safe if the sensor is going to read wrong" {
  var trial = oven_trial()
  fault = each(-0.07, 0.07)
  for edit error in trial.noise[18000..] { error += fault }
  expect not trial.accepts(control.simulate(oven, trial, steady))
  expect safe_from(oven, trial, steady) is none
}

test "nor if the shaking is going to stop" {
  var trial = oven_trial()
  trial.valve.stiction = 1.0
  trial.noise[12000..].fill(0.0)
  expect not trial.accepts(control.simulate(oven, trial, steady))
  expect safe_from(oven, trial, steady) is none
}

test "nor if the shaking could take the output to a limit" {
  var trial = oven_trial()
  trial.valve.high = 47.0
  expect safe_from(oven, trial, steady) is none
}
