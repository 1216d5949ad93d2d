import random
import ./block { Block }
import ./control { Trial, Valve }
import ./process { Process }
import ./samples { uniform }
import ./textbook

// Returns the first sample at which the setting is said to be safe.
fn safe_from(process: Process, trial: Trial, setting: Setting) -> Size? {
  course = Course(process, trial)
  outlook = Outlook([course], [setting])
  prospect = try outlook.prospects(course, [setting])[0]
  var block = Block(course, [setting])
  for periods in 1..trial.noise.size.ceil_div(outlook.period) {
    block.run(course, periods * outlook.period)
    if block.score(course, 0) is none { break }
    if outlook.is_safe(course, prospect, periods, block.snapshots(course)[0]) {
      return periods * outlook.period
    }
  }

  none
}

test "a loop that's said to be safe never leaves the tolerance again" (seed: Int) {
  var rng = random.new(seed)
  (process, trial) = textbook.any_shaken_loop(edit rng, uniform(edit rng, 100.0, 300.0))
  setting = textbook.any_shaken_setting(edit rng, process)

  // A slip in the bounds would show at the narrowest tolerance that they accept.
  var narrowed = Trial { ..trial, band: 30.0, overshoot_limit: 30.0 }
  while safe_from(process, narrowed, setting) is some(sample) {
    expect control.simulate(process, narrowed, setting).settling <= sample
    narrowed.band *= 0.75
  }
}

const oven = Process { gain: 1.0, lag: 1200.0, delay: 10, interval: 1.0 }
const steady = Setting { gain: 2.0, integral_time: 1200.0, derivative_time: 3.0 }

// One slip of the valve is twice the tolerance, so only the shaking keeps the loop within it.
fn oven_trial() -> Trial {
  var rng = random.new(1)
  Trial {
    valve: Valve { start: 40.0, low: 0.0, high: 100.0, stiction: 0.5 },
    step: 5.0,
    noise: List.filled_by(24000, _ => 0.02 * rng.normal()),
    noise_level: 0.1,
    band: 5.0,
    deadline: 6000,
    overshoot_limit: 10.0,
  }
}

test "a well shaken loop is safe by its deadline" {
  expect safe_from(oven, oven_trial(), steady) is some(sample) and sample <= 6144
}

test "a loop isn't safe if the sensor is going to read wrong" {
  var trial = oven_trial()
  fault = each(-0.07, 0.07)
  for edit error in trial.noise[18000..] { error += fault }
  expect not trial.accepts(control.simulate(oven, trial, steady))
  expect safe_from(oven, trial, steady) is none
}

test "nor if the shaking is going to stop" {
  var trial = oven_trial()
  trial.valve.stiction = 1.0
  trial.noise[12000..].fill(0.0)
  expect not trial.accepts(control.simulate(oven, trial, steady))
  expect safe_from(oven, trial, steady) is none
}

test "nor if the shaking could take the output to a limit" {
  var trial = oven_trial()
  trial.valve.high = 47.0
  expect safe_from(oven, trial, steady) is none
}
