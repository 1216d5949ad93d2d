import random
import ./draws { any_loop, any_setting }
import ./samples { quiet_trial }
import ./textbook

// The temperature follows the valve within one sample.
const instant = Process { gain: 1.0, lag: 0.001, delay: 0, interval: 1.0 }
const free_valve = Valve { start: 50.0, low: 0.0, high: 100.0, stiction: 0.0 }

// On `instant`, each sample makes up half of the error.
const halving = Setting {
  gain: 0.5e-9,
  integral_time: 1e-9,
  derivative_time: 0.0,
  filter_time: 0.0,
}

fn short_trial(valve: Valve) -> Trial { quiet_trial(step: 8.0, deadline: 20, valve: valve) }

test "settling is the first sample from which the temperature stays in the band" {
  // The errors are 100, 50, 25, 12.5, 6.25 and 3.125%.
  outcome = simulate(instant, short_trial(free_valve), halving)
  expect outcome.settling == 5 and outcome.overshoot == 0.0
  expect outcome.travel.is_near(8.0, 1e-6)
}

test "overshoot is a share of the step, up or down" {
  // The temperature goes to 150, 75, 112.5, 93.75 and 103.125%.
  trial = Trial { ..short_trial(free_valve), step: each(8.0, -8.0) }
  outcome = simulate(instant, trial, Setting { ..halving, gain: 1.5e-9 })
  expect outcome.settling == 5 and outcome.overshoot.is_near(50.0, 1e-5)
  expect not trial.accepts(outcome)
}

test "the valve stops at its limit, even if the setpoint is never reached" {
  trial = short_trial(Valve { ..free_valve, high: 55.0 })
  outcome = simulate(instant, trial, halving)
  expect outcome == Outcome { overshoot: 0.0, settling: 40, travel: 5.0, wear: 0.0 }
  expect not trial.accepts(outcome)
}

test "a sticky valve waits, and then jumps too far" {
  // The output goes to 54, 58 and 62, and only the last is enough to move the valve.
  trial = Trial {
    ..short_trial(Valve { ..free_valve, stiction: 9.0 }),
    noise: List.filled(4, 0.0),
    deadline: 2,
  }

  outcome = simulate(instant, trial, halving)
  expect outcome.travel.is_near(12.0, 1e-6) and outcome.overshoot.is_near(50.0, 1e-5)
}

test "noise moves the valve, but isn't counted as overshoot" {
  trial = Trial { ..short_trial(free_valve), noise: List.filled(40, 0.5), noise_level: 4.0 }
  outcome = simulate(instant, trial, halving)
  expect outcome.overshoot == 0.0 and outcome.travel.is_near(4.0, 1e-6)
}

test "wear is the travel from the deadline's sample on, for each hour" {
  // The valve moves by 4, 2, 1 and 0.5%, at four samples that are a quarter of an hour apart.
  (deadline, wear) = each((0, 7.5), (1, 3.5 / 0.75), (2, 3.0), (3, 2.0))
  trial = Trial { ..short_trial(free_valve), noise: List.filled(4, 0.0), deadline }
  slow = Setting { ..halving, integral_time: 900e-9 }
  expect simulate(Process { ..instant, interval: 900.0 }, trial, slow).wear.is_near(wear, 1e-6)
}

test "the controller sees the filtered reading, but the overshoot is the temperature's" {
  // The reading goes to 0, 12.5 and 32.8125%, and so the temperature to 50, 93.75 and 127.34375%.
  trial = Trial { ..short_trial(free_valve), noise: List.filled(4, 0.0), deadline: 2 }
  outcome = simulate(instant, trial, Setting { ..halving, filter_time: 3.0 })
  expect outcome.overshoot.is_near(27.34375, 1e-5)
}

test "with a filter time of 0, the reading is the sensor's to the bit" (was: F64, measured: F64) {
  expect filter(was, measured, halving.terms(instant, 8.0).reading_uptake).bits() == measured.bits()
}

test "a run matches the textbook's" (seed: Int) {
  var rng = random.new(seed)
  (process, trial) = any_loop(edit rng)
  setting = any_setting(edit rng, process, 2.0)
  outcome = simulate(process, trial, setting)
  expected = textbook.simulate(process, trial, setting)
  expect outcome.settling == expected.settling
  expect outcome.overshoot.is_near(expected.overshoot, 1e-6)
  expect outcome.travel.is_near(expected.travel, 1e-6)
  expect outcome.wear.is_near(expected.wear, 1e-5)
}
