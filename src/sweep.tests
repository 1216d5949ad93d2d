import random
import ./draws { any_loop, any_scale, any_setting, uniform }
import ./samples { quiet_trial, usual_valve }
import ./variants

// Runs every setting to the end on every process, one at a time.
fn plain_survivors(processes: [Process], trial: Trial, settings: [Setting]) -> List<Contender> {
  settings.filter_map(setting => {
    outcomes = processes.map(process => control.simulate(process, trial, setting))
    if not outcomes.all(outcome => trial.accepts(outcome)) { return none }
    Contender {
      setting,
      worst: Score {
        settling: try outcomes.map(outcome => outcome.settling).max(),
        travel: try outcomes.map(outcome => outcome.travel).max(),
        wear: try outcomes.map(outcome => outcome.wear).max(),
      },
    }
  })
}

fn expect_plain(processes: [Process], trial: Trial, settings: [Setting]) {
  expect survivors(processes, trial, settings) == plain_survivors(processes, trial, settings)
}

// Bold settings are unstable, so whole blocks of them stop early.
test "every lane matches the plain simulation to the bit" (seed: Int, is_bold: Bool) {
  var rng = random.new(seed)
  (process, trial) = any_loop(edit rng)
  settings = List.filled_by(rng.below(3 * lanes), _ => {
    any_setting(edit rng, process, if is_bold { 30.0 } else { 2.0 })
  })

  expect_plain([process], trial, settings)
}

// A slower loop, whose run has many stretches and laps of the ring.
fn any_long_loop(edit rng: random.Rng) -> (Process, Trial) {
  (short, trial) = any_loop(edit rng)
  delay = rng.choice([0, 1, 3, 4, 30, 126, 127, 128, 260]) else panic("it isn't empty")
  lag = uniform(edit rng, 2.0, 150.0)
  deadline = 6 * (lag.to_int() else panic("it's small")) + 8 * delay + 100
  level = trial.noise[0] * uniform(edit rng, 0.0, 1.0)
  noise = List.filled_by(deadline + 300 + rng.below(500), _ => level * rng.normal())
  (Process { ..short, lag: lag * short.interval, delay }, Trial { ..trial, noise, deadline })
}

fn any_settings(edit rng: random.Rng, process: Process) -> List<Setting> {
  List.filled_by(1 + rng.below(lanes + 4), _ => any_setting(edit rng, process, 1.2))
}

test "long runs match the plain simulation to the bit" (seed: Int) {
  var rng = random.new(seed)
  (process, trial) = any_long_loop(edit rng)
  settings = any_settings(edit rng, process)
  expect_plain([process], trial, settings)
}

test "runs that only reach a limit after they've settled match the plain simulation" (seed: Int) {
  var rng = random.new(seed)
  var (process, trial) = any_long_loop(edit rng)
  settled = trial.valve.start + trial.step / process.gain
  room = uniform(edit rng, 0.5, 8.0)
  trial.valve = control.Valve {
    ..trial.valve,
    low: min(trial.valve.start, settled - room),
    high: max(trial.valve.start, settled + room),
  }

  // The sensor reads wrong for a while.
  fault = uniform(edit rng, -0.1, 0.1)
  for edit error in trial.noise[trial.deadline..][..rng.below(300)] { error += fault }
  settings = any_settings(edit rng, process)
  expect_plain([process], trial, settings)
}

// Its reading is still far behind when the temperature looks clear of the limits.
test "runs with a very long filter match the plain simulation" (seed: Int) {
  var rng = random.new(seed)
  var (process, trial) = any_long_loop(edit rng)
  (trial.band, trial.overshoot_limit) = (95.0, 1000.0)
  setting = Setting {
    ..any_setting(edit rng, process, 0.5),
    filter_time: process.lag * any_scale(edit rng, 0.3, 100.0),
  }

  expect_plain([process], trial, [setting])
}

// These two are outside the conditions of the lanes' proofs.
test "runs in which the valve barely has to move match the plain simulation" (seed: Int) {
  var rng = random.new(seed)
  var (process, trial) = any_long_loop(edit rng)
  scale = any_scale(edit rng, 1e-15, 1e-3)
  trial.step *= scale
  trial.valve.stiction *= scale
  expect_plain([process], trial, any_settings(edit rng, process))
}

test "runs in which the noise dwarfs the setpoint change match the plain simulation" (seed: Int) {
  var rng = random.new(seed)
  var (process, trial) = any_long_loop(edit rng)
  loudness = any_scale(edit rng, 100.0, 1e13)
  from = rng.below(trial.noise.size)
  to = min(from + (1 << rng.below(10)), trial.noise.size)
  for edit error in trial.noise[from..to] { error = loudness * rng.normal() }

  expect_plain([process], trial, any_settings(edit rng, process))
}

// A limit or a band that's only just broken is broken between the samples that a rough range sees.
test "a single sample over the limit or outside the band is noticed" (seed: Int) {
  var rng = random.new(seed)
  (process, loose) = any_long_loop(edit rng)
  setting = any_setting(edit rng, process, 1.5)
  overshoot = control.simulate(process, loose, setting).overshoot
  for edge in [overshoot, overshoot * (1.0 - 1e-9)] {
    for trial in [Trial { ..loose, overshoot_limit: edge }, Trial { ..loose, band: edge }] {
      expect_plain([process], trial, [setting])
    }
  }
}

const oven = Process { gain: 2.0, lag: 10.0, delay: 2, interval: 1.0 }
const steady = Setting { gain: 0.5, integral_time: 10.0, derivative_time: 0.5, filter_time: 0.0 }
const unstable = Setting { ..steady, gain: 50.0 }

fn score_of(outcome: control.Outcome) -> Score {
  Score { settling: outcome.settling, travel: outcome.travel, wear: outcome.wear }
}

fn oven_trial() -> Trial {
  quiet_trial(step: 20.0, deadline: 100, valve: control.Valve { ..usual_valve, stiction: 0.1 })
}

test "one good setting among unstable ones runs to the end, in any lane" {
  at = each(0..lanes + 3)
  settings = List.filled_by(lanes + 3, k => if k == at { steady } else { unstable })
  outcome = control.simulate(oven, oven_trial(), steady)
  expect survivors([oven], oven_trial(), settings)
    == [Contender { setting: steady, worst: score_of(outcome) }]
}

test "the deadline and the overshoot limit are exact" {
  brisk = Setting { ..steady, gain: 1.3 }
  outcome = control.simulate(oven, oven_trial(), brisk)
  passed = [Contender { setting: brisk, worst: score_of(outcome) }]
  on_time = Trial { ..oven_trial(), deadline: outcome.settling }
  wear = control.simulate(oven, on_time, brisk).wear  // It's counted from the deadline.
  expect survivors([oven], on_time, [brisk])
    == [Contender { setting: brisk, worst: Score { ..score_of(outcome), wear } }]
  expect survivors([oven], Trial { ..oven_trial(), deadline: outcome.settling - 1 }, [brisk]) == []

  at_limit = Trial { ..oven_trial(), overshoot_limit: outcome.overshoot }
  expect survivors([oven], at_limit, [brisk]) == passed
  just_under = Trial { ..at_limit, overshoot_limit: outcome.overshoot.nextafter(-1.0) }
  expect survivors([oven], just_under, [brisk]) == []
}

test "wear is counted from the deadline, wherever that is in a stretch" {
  var rng = random.new(1)
  trial = Trial {
    ..oven_trial(),
    valve: control.Valve { ..oven_trial().valve, stiction: 0.0 },
    noise: List.filled_by(400, _ => 0.01 * rng.normal()),
    band: 100.0,
    deadline: each(0, 1, 127, 128, 129, 255, 256, 257, 384, 385, 399),
  }

  outcome = control.simulate(oven, trial, steady)
  expect outcome.wear > 0.0
  expect survivors([oven], trial, [steady])
    == [Contender { setting: steady, worst: score_of(outcome) }]
}

test "only the settings that pass on every variant are left, however many there are" (seed: Int) {
  var rng = random.new(seed)
  (process, trial) = any_loop(edit rng)
  processes = variants.of(process, 20.0)
  settings = any_settings(edit rng, process)
  expect_plain(processes[..1 + rng.below(8)], trial, settings)
}

test "a slow loop whose noise shakes the valve matches the plain simulation" (seed: Int) {
  var rng = random.new(seed)
  (process, trial) = draws.any_shaken_loop(edit rng, 1000.0)
  settings = List.filled_by(6, _ => draws.any_shaken_setting(edit rng, process))
  expect_plain(variants.of(process, 20.0)[6..], trial, settings)
}

test "a slow loop with a long delay and narrow limits matches the plain simulation" (seed: Int) {
  set_time_limit(120s)
  var rng = random.new(seed)
  (process, trial) = draws.any_plant_loop(edit rng, 1000.0, 8)
  settings = List.filled_by(6, _ => draws.any_plant_setting(edit rng, process))
  expect_plain(variants.of(process, 20.0)[6..], trial, settings)
}
