import random
import ./draws { any_scale, any_sign, uniform }
import ./nudge { Nudge }
import ./numbers { significant, truncated }
import ./samples { StepTest, oven, usual }
import ./variants

fn trial_under(conditions: Conditions) -> Trial {
  found = response.identify(StepTest { noise: 0.05 }.record())
  trial(found, conditions, variants.of(found.process, 20.0))
}

// In degrees.
fn spread(trial: Trial) -> F64 {
  (trial.noise.sum(x => x * x) / F64(trial.noise.size)).sqrt() * trial.step.abs()
}

test "the step and the noise come from the recording, unless they're given" {
  recorded = trial_under(usual)
  measured = response.identify(StepTest { noise: 0.05 }.record()).noise
  expect recorded.step == 18.8 and spread(recorded).is_near(measured, 1e-9)
  expect recorded.valve == Valve { start: 40.0, low: 0.0, high: 100.0, stiction: 0.5 }
  expect trial_under(Conditions { ..usual, stiction: 0.4 }).step == 15.0

  given = trial_under(Conditions { ..usual, step: -4.0, noise: 1.0 })
  expect given.step == -4.0 and spread(given).is_near(1.0, 1e-9)
  expect given.noise_level.is_near(1.0, 1e-9)
}

test "the start and the setpoint have to be within the output limits" {
  expect trial_under(Conditions { ..usual, low: 40.0, high: 50.0 }) succeeds
  expect trial_under(Conditions { ..usual, low: 41.0 }) fails Conflict.start_outside_limits(_)
  expect trial_under(Conditions { ..usual, high: 49.0 }) fails Conflict.out_of_reach(_)
  expect trial_under(Conditions { ..usual, step: -70.0 }) fails Conflict.out_of_reach(_)
}

test "the run is twice its deadline, even if one slip of the valve could break the overshoot limit" {
  // On the stronger variants, a slip of 1% is 12% of the step.
  overshoot_limit = each(11.0, 13.0)
  planned = trial_under(Conditions { ..usual, stiction: 1.0, step: 15.0, overshoot_limit })
  expect planned.noise.size == 2 * planned.deadline
}

// A heater or a cooler, with a nudge of any size either way.
fn any_response(edit rng: random.Rng) -> Response {
  Response {
    ..response.identify(StepTest { lag: 2.0, size: 50 }.record()),
    process: Process { ..oven, gain: any_sign(edit rng) * any_scale(edit rng, 0.01, 100.0) },
    nudge: Nudge {
      start: uniform(edit rng, 30.0, 70.0),
      move: any_sign(edit rng) * any_scale(edit rng, 0.01, 25.0),
      moved_at: 20,
    },
  }
}

test "however small the nudge, a valve with room is tried where a slip stays in the band" (
  seed: Int,
) {
  var rng = random.new(seed)
  found = any_response(edit rng)
  processes = variants.of(found.process, 20.0)
  stiction = uniform(edit rng, 0.0, 1.0)
  planned = trial(found, Conditions { ..usual, stiction }, processes)
  expect processes.all(process => process.gain.abs() * stiction < 0.05 * planned.step.abs())
}

test "the step is the first that's in reach, of the larger move's and the nudge's, cut to fit" (
  seed: Int,
) {
  var rng = random.new(seed)
  found = any_response(edit rng)
  conditions = Conditions {
    ..usual,
    stiction: any_scale(edit rng, 0.01, 3.0),
    band: uniform(edit rng, 1.0, 30.0),
    low: found.nudge.start - uniform(edit rng, 0.0, 30.0),
    high: found.nudge.start + uniform(edit rng, 0.0, 30.0),
  }

  sticky = found.nudge.move.sign() * 25.0 * conditions.stiction
  for move in [
    if sticky.abs() > found.nudge.move.abs() { sticky } else { found.nudge.move },
    found.nudge.move,
  ] {
    step = significant(found.process.gain * move, 3)
    given = trial(found, Conditions { ..conditions, step }, [found.process]) catch conflict {
      :step_too_large(largest) = conflict else continue
      trial(found, Conditions { ..conditions, step: truncated(largest, 3) }, [found.process])
    }

    expect trial(found, conditions, [found.process]) == given
    return
  }

  expect trial(found, conditions, [found.process]) fails Conflict.out_of_reach(_)
}

// The rule is worked out in whole units of 0.00001 degrees, where nine tenths is exact.
test "a change may need nine tenths of the valve's room, and is cut or refused beyond that" (
  seed: Int,
) {
  var rng = random.new(seed)
  (thousandths, start) = (1 + rng.below(9999), 1 + rng.below(999))  // The valve is in tenths.
  (low, high) = (rng.below(start), start + 1 + rng.below(1000 - start))
  limit = if rng.chance(0.5) { low } else { high }
  gain = any_sign(edit rng) * F64(thousandths) / 1000.0
  found = Response {
    ..any_response(edit rng),
    process: Process { ..oven, gain },
    nudge: Nudge {
      start: F64(start) / 10.0,
      move: F64(limit - start) / 10.0 * uniform(edit rng, 0.91, 1.0),
      moved_at: 20,
    },
  }

  limits = Conditions { ..usual, low: F64(low) / 10.0, high: F64(high) / 10.0, stiction: 0.0 }
  way = (gain * found.nudge.move).sign()
  most = 9 * thousandths * (limit - start).abs()
  (largest, too_large) = (way * F64(most) / 1e5, way * F64(most + 1) / 1e5)
  expect trial(found, Conditions { ..limits, step: largest }, [found.process]).step == largest

  var message = ""
  _ = trial(found, Conditions { ..limits, step: too_large }, [found.process]) catch conflict {
    message = conflict.message()
  }

  expect message.starts_with("--step") and message.ends_with(" {largest} degrees")

  last_digit = Int(10).pow(max("{most}".size - 3, 0))
  expect trial(found, limits, [found.process]).step == way * F64(most - most % last_digit) / 1e5
}

test "a change that's out of reach is refused as that, and isn't cut" {
  expect trial_under(Conditions { ..usual, high: 49.5 }).step == 12.8
  expect trial_under(Conditions { ..usual, high: 49.4 }) fails Conflict.out_of_reach(_)
  expect trial_under(Conditions { ..usual, step: 94.0 }) fails Conflict.step_too_large(_)
  expect trial_under(Conditions { ..usual, step: 95.0 }) fails Conflict.out_of_reach(_)
}

test "with no room at all, there's no change to cut to, however wide the band" {
  band = each(5.0, 99.99999999999999)
  expect trial_under(Conditions { ..usual, high: 40.0, band }) fails Conflict.out_of_reach(_)
}
