import random
import ./draws { any_loop, any_scale, any_setting }
import ./grid
import ./plan
import ./response
import ./samples { StepTest, usual }
import ./textbook
import ./variants

// A setting's worst settling time, travel and wear by the textbook, or none if it overshoots or is
// late on any process.
fn textbook_worst(processes: [Process], trial: Trial, setting: Setting) -> (Int, F64, F64)? {
  var settling = 0, travel = 0.0, wear = 0.0
  for process in processes {
    outcome = textbook.simulate(process, trial, setting)
    if outcome.overshoot > trial.overshoot_limit or outcome.settling > trial.deadline {
      return none
    }

    settling = max(settling, outcome.settling)
    travel = max(travel, outcome.travel)
    wear = max(wear, outcome.wear)
  }

  (settling, travel, wear)
}

test "the advice is what trying every setting by the textbook gives" (seed: Int) {
  var rng = random.new(seed)
  var (fitted, trial) = any_loop(edit rng)
  if rng.chance(0.7) { trial.wear_limit = any_scale(edit rng, 1.0, 3000.0) }
  processes = variants.of(fitted, 20.0)
  settings = List.filled_by(40, _ => any_setting(edit rng, fitted, 1.5))
  but_for_wear = settings.filter_map(setting => textbook_worst(processes, trial, setting))
  passing = but_for_wear.filter(worst => worst.2 <= trial.wear_limit)
  advice = advise(processes, trial, settings) catch refusal {
    expect passing.is_empty()
    match but_for_wear.map(worst => worst.2).min() {
      none => expect refusal == :nothing_passed
      some(wear) => expect refusal is :too_much_wear(least) and least.is_near(wear, 1e-5)
    }

    return
  }

  expect advice.passed == passing.size
  expect advice.recommendations.map(each_one => each_one.style) == [:gentle, :balanced, :fast]

  quickest = F64(passing.map(worst => worst.0).min() else panic("some passed"))
  by_hand = F64(fitted.delay) - fitted.lag / fitted.interval * (trial.band / 100.0).ln()
  slowest = max(2.5 * quickest, 1.5 * by_hand)
  allowances = [slowest, (slowest * 1.1 * quickest).sqrt(), 1.1 * quickest]
  var last_travel = 0.0
  for i, recommendation in advice.recommendations {
    (settling, travel, wear) = textbook_worst(processes, trial, recommendation.setting)
      else panic("a recommended setting fails by the textbook")
    expect F64(settling) <= allowances[i] and wear <= trial.wear_limit
    expect passing.all(other => F64(other.0) > allowances[i] or other.1 >= travel - 1e-6)
    expect travel >= last_travel - 1e-6
    last_travel = travel
    for k, process in processes {
      expect recommendation.outcomes[k].settling
        == textbook.simulate(process, trial, recommendation.setting).settling
    }
  }
}

fn set_up(step_test: StepTest, stiction: F64, step: F64?) -> (List<Process>, Trial) {
  found = response.identify(step_test.record())
  processes = variants.of(found.process, 20.0)
  conditions = plan.Conditions { ..usual, stiction, step }
  (processes, plan.trial(found, conditions, processes))
}

// Noise of this level in degrees that isn't the trial's, for this many times its deadline.
fn other_noise(trial: Trial, level: F64, deadlines: Size) -> List<F64> {
  var rng = random.new(99)
  List.filled_by(deadlines * trial.deadline, _ => level * rng.normal() / trial.step)
}

// The harm would be a setting that only passed by luck, or because the run ended.
fn expect_safe_for_longer(processes: [Process], trial: Trial, advice: Advice, noise: [F64]) {
  longer = Trial { ..trial, noise }
  for recommendation in advice.recommendations {
    for process in processes {
      expect textbook.simulate(process, longer, recommendation.setting).overshoot <= 10.0
    }
  }
}

test "the full grid gives three different settings, which hold up for longer and in other noise" {
  set_time_limit(120s)
  (lag, delay) = each((1.0, 0.0), (20.0, 5.0), (60.0, 1.0), (3.0, 15.0))
  (processes, trial) = set_up(StepTest { lag, delay, noise: 0.05, size: 300 }, 0.5, 15.0)
  advice = advise(processes, trial, grid.settings_for(processes[0]))
  [gentle, balanced, fast] = advice.recommendations else panic("there are three styles")
  expect gentle.outcomes[0].settling > balanced.outcomes[0].settling > fast.outcomes[0].settling
  expect_safe_for_longer(processes, trial, advice, other_noise(trial, 0.05, 40))
}

test "the settings for a small nudge stay within the limit when they're left running" {
  set_time_limit(120s)
  (lag, delay) = each((1.0, 0.0), (20.0, 6.0), (60.0, 1.0), (3.0, 15.0))
  noise = each(0.0, 0.05)
  nudged = StepTest { lag, delay, noise, size: 300, moves: [(20, 3.0)] }
  (processes, trial) = set_up(nudged, 0.5, none)
  advice = advise(processes, trial, grid.settings_for(processes[0]))
  expect_safe_for_longer(processes, trial, advice, trial.noise + other_noise(trial, noise, 62))
}

test "a setting that only overshoots on a variant isn't recommended" {
  (processes, trial) = set_up(StepTest {}, 0.0, none)
  brisk = Setting { gain: 1.3, integral_time: 20.0, derivative_time: 0.0, filter_time: 0.0 }
  expect advise(processes[..1], trial, [brisk]) succeeds
  expect advise(processes, trial, [brisk]) fails Refusal.nothing_passed
  expect advise(processes, trial, []) fails Refusal.nothing_passed
}

test "the wear limit is exact, and holds on every variant" {
  (processes, trial) = set_up(StepTest { noise: 0.05 }, 0.0, none)
  steady = Setting { gain: 0.5, integral_time: 20.0, derivative_time: 0.0, filter_time: 0.0 }
  wear = worst(processes.map(process => simulate(process, trial, steady))).wear
  expect advise(processes, Trial { ..trial, wear_limit: wear }, [steady]) succeeds

  just_under = Trial { ..trial, wear_limit: wear.nextafter(0.0) }
  expect advise(processes[..1], just_under, [steady]) succeeds
  expect advise(processes, just_under, [steady]) fails Refusal.too_much_wear(least)
    and least == wear
}

fn scoring(settling: Size, travel: F64, filter_time: F64 = 0.0) -> Contender {
  Contender {
    setting: Setting { gain: 1.0, integral_time: 1.0, derivative_time: 0.0, filter_time },
    worst: Score { settling, travel, wear: 0.0 },
  }
}

test "with equal filters, a tie in travel goes to the first to settle, then the first in the grid" {
  contenders = [scoring(51, 1.0), scoring(50, 2.0), scoring(40, 2.0), scoring(40, 2.0)]
  expect find_leader(contenders, 51.0) == 0
  expect find_leader(contenders, 50.0) == 2
  expect find_leader(contenders, 39.0) is none
}

test "a tie in both travel and settling goes to the shorter filter" {
  contenders = [
    scoring(40, 2.0, 3.0),
    scoring(41, 2.0, 0.0),
    scoring(40, 2.0, 1.0),
    scoring(40, 2.1, 0.0),
  ]
  expect find_leader(contenders, 50.0) == 2
}
