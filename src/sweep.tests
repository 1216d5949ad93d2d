import random
import ./textbook

fn plain_screen(process: Process, trial: Trial, settings: [Setting]) -> List<Outcome?> {
  settings.map(setting => {
    outcome = control.simulate(process, trial, setting)
    if trial.accepts(outcome) { outcome } else { none }
  })
}

// Bold settings are unstable, so whole blocks of them stop early.
test "every lane matches the plain simulation to the bit" (seed: Int, is_bold: Bool) {
  var rng = random.new(seed)
  (process, trial) = textbook.any_loop(edit rng)
  settings = List.filled_by(rng.below(3 * lanes), _ => {
    textbook.any_setting(edit rng, process, if is_bold { 30.0 } else { 2.0 })
  })

  expect screen(process, trial, settings) == plain_screen(process, trial, settings)
}

const oven = Process { gain: 2.0, lag: 10.0, delay: 2, interval: 1.0 }
const steady = Setting { gain: 0.5, integral_time: 10.0, derivative_time: 0.5 }
const unstable = Setting { ..steady, gain: 50.0 }

fn oven_trial() -> Trial {
  valve = control.Valve { start: 40.0, low: 0.0, high: 100.0, stiction: 0.1 }
  Trial {
    valve,
    step: 20.0,
    noise: List.filled(200, 0.0),
    band: 5.0,
    deadline: 100,
    overshoot_limit: 10.0,
  }
}

test "one good setting among unstable ones runs to the end, in any lane" {
  at = each(0..lanes + 3)
  settings = List.filled_by(lanes + 3, k => if k == at { steady } else { unstable })
  outcomes = screen(oven, oven_trial(), settings)
  expect outcomes[at] == control.simulate(oven, oven_trial(), steady)
  expect outcomes.count(outcome => outcome is not none) == 1
}

test "the deadline and the overshoot limit are exact" {
  brisk = Setting { ..steady, gain: 1.3 }
  outcome = control.simulate(oven, oven_trial(), brisk)
  expect screen(oven, Trial { ..oven_trial(), deadline: outcome.settling }, [brisk])[0] is not none
  expect screen(oven, Trial { ..oven_trial(), deadline: outcome.settling - 1 }, [brisk])[0] is none

  at_limit = Trial { ..oven_trial(), overshoot_limit: outcome.overshoot }
  expect screen(oven, at_limit, [brisk])[0] == outcome
  just_under = Trial { ..at_limit, overshoot_limit: outcome.overshoot.nextafter(-1.0) }
  expect screen(oven, just_under, [brisk])[0] is none
}
