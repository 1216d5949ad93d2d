// Sweeps the settings over every variant, and picks a gentle, a balanced and a fast one.
import parallel
import ./block { Score }
import ./control { Outcome, Setting, Trial, simulate, worst }
import ./numbers { rounded_up }
import ./process { Process }
import ./sweep { Contender, survivors }

pub type Style = gentle | balanced | fast

// `outcomes` has one for each process, in the order that they were given.
pub data Recommendation { style: Style, setting: Setting, outcomes: List<Outcome> }

// `passed` counts the settings that passed on every process.
pub data Advice { tried: Size, passed: Size, recommendations: List<Recommendation> }

// `least` is the least worst wear, of the settings that passed everything else.
pub type Refusal = nothing_passed | too_much_wear(least: F64)

pub fn Refusal.message(self) -> Text {
  match self {
    :nothing_passed =>
      "no setting passed. A larger --step, --band or --overshoot may let some through"
    :too_much_wear(least) => "no setting is within the wear limit. "
      + "The least wear is {rounded_up(least)}%/h, so a larger --max-wear is needed"
  }
}

// There's one recommendation of each style, each is confirmed, and their worst travel is in order.
pub spec fn is_sound(advice: Advice, processes: [Process], trial: Trial) -> Bool {
  [gentle, balanced, fast] = advice.recommendations else return false
  (gentle.style, balanced.style, fast.style) == (Style.gentle, Style.balanced, Style.fast)
    and (every one in advice.recommendations { is_confirmed(one, processes, trial) })
    and travels_no_further(gentle, balanced)
    and travels_no_further(balanced, fast)
}

// The outcomes are the plain simulation's, and every one is within the limits and the deadline.
pub spec fn is_confirmed(
  recommendation: Recommendation,
  processes: [Process],
  trial: Trial,
) -> Bool {
  recommendation.outcomes.size == processes.size and every i, outcome in recommendation.outcomes {
    identical(outcome, simulate(processes[i], trial, recommendation.setting))
      and outcome.overshoot <= trial.overshoot_limit
      and outcome.settling <= trial.deadline
      and outcome.wear <= trial.wear_limit
  }
}

// However far the gentler one moves the valve, the faster one moves it as far on some process.
spec fn travels_no_further(gentler: Recommendation, faster: Recommendation) -> Bool {
  any furthest in faster.outcomes {
    every outcome in gentler.outcomes { outcome.travel <= furthest.travel }
  }
}

// Fails if no setting passes on every process. The first process is the fitted one.
pub fn advise(processes: [Process], trial: Trial, settings: [Setting]) -> Advice {
  require processes.size > 0
  claim if succeeds { is_sound(result, processes, trial) }
  claim if succeeds {
    every one in result.recommendations { sweep.is_one_of(one.setting, settings) }
  }

  claim (fails Refusal.nothing_passed) == survivors(processes, trial, settings).is_empty()

  // Nobody is told that no setting passed, if one does.
  claim every setting in settings {
    if every process in processes { sweep.is_good(setting, process, trial) } {
      never fails Refusal.nothing_passed
    }
  }

  // Nor that the wear limit is too low, if such a setting is within it.
  claim every setting in settings {
    if every process in processes { sweep.is_sparing(setting, process, trial) } { succeeds }
  }

  var contenders = survivors(processes, trial, settings)
  least_wear = contenders.map(one => one.worst.wear).min() else fail Refusal.nothing_passed
  contenders.retain(one => trial.allows_wear(one.worst.wear))
  quickest =
    contenders.map(one => one.worst.settling).min() else fail Refusal.too_much_wear(least_wear)
  allowed = allowances(quickest, open_loop_settling(processes[0], trial.band))

  fast = least_travel(contenders, allowed.fast)
  balanced = least_travel(contenders, allowed.balanced)
  gentle = least_travel(contenders, allowed.gentle)

  // In this order, each style could have had the one chosen before it, so it travels no further.
  prove not (fast.worst.travel < balanced.worst.travel
    or balanced.worst.travel < gentle.worst.travel)

  recommendations: List<Recommendation> = [
    confirm(:gentle, gentle, processes, trial),
    confirm(:balanced, balanced, processes, trial),
    confirm(:fast, fast, processes, trial),
  ]

  Advice { tried: settings.size, passed: contenders.size, recommendations }
}

// About how many samples the process takes if the valve is put in the right place and left there.
fn open_loop_settling(process: Process, band: F64) -> F64 {
  F64(process.delay) + process.lag_in_samples() * (100.0 / band).ln()
}

// How many samples each style may take to settle.
type Allowances { gentle: F64, balanced: F64, fast: F64 }

fn allowances(quickest: Size, open_loop: F64) -> Allowances {
  claim not (result.balanced < result.fast or result.gentle < result.balanced)

  fast = 1.1 * F64(quickest)
  gentle = max(2.5 * F64(quickest), 1.5 * open_loop)

  // The mean is between the two anyway, unless the product overflows.
  Allowances { gentle, balanced: min(max((fast * gentle).sqrt(), fast), gentle), fast }
}

fn least_travel(contenders: [Contender], allowed: F64) -> Contender {
  claim settles_within(result, allowed)
  claim any contender in contenders { identical(contender, result) }
  claim every other in contenders {
    if settles_within(other, allowed) { not (other.worst.travel < result.worst.travel) }
  }

  leader = find_leader(contenders, allowed) else panic("the quickest is always allowed")
  contenders[leader]
}

fn settles_within(contender: Contender, allowed: F64) -> Bool {
  F64(contender.worst.settling) <= allowed
}

// The least travel comes first, then the earliest to settle, and then the shortest filter.
fn rank(contender: Contender) -> (F64, Size, F64) {
  (contender.worst.travel, contender.worst.settling, contender.setting.filter_time)
}

fn find_leader(contenders: [Contender], allowed: F64) -> Size? {
  claim (result is not none) == any other in contenders { settles_within(other, allowed) }
  claim if result is some(at) { leads(contenders, at, allowed) }

  var leader: Size? = none
  for i, contender in contenders {
    invariant (leader is not none)
      == any other in contenders[..i] { settles_within(other, allowed) }
    invariant if leader is some(at) { leads(contenders[..i], at, allowed) }

    if not settles_within(contender, allowed) { continue }
    if leader is none or rank(contender) < rank(contenders[leader else i]) { leader = i }
  }

  leader
}

spec fn leads(contenders: [Contender], at: Size, allowed: F64) -> Bool {
  at < contenders.size and settles_within(contenders[at], allowed) and every other in contenders {
    not (settles_within(other, allowed) and other.worst.travel < contenders[at].worst.travel)
  }
}

// The sweep only proposes. What the user sees comes from running the plain simulation again, and
// has to be just what the setting was chosen for.
fn confirm(style: Style, chosen: Contender, processes: [Process], trial: Trial) -> Recommendation {
  claim result.style == style and is_confirmed(result, processes, trial)
  claim identical(result.setting, chosen.setting)
  claim every outcome in result.outcomes { outcome.travel <= chosen.worst.travel }
  claim any outcome in result.outcomes { outcome.travel == chosen.worst.travel }

  outcomes = parallel.map(processes, process => simulate(process, trial, chosen.setting))
  Outcome { settling, travel, wear, .. } = worst(outcomes)
  is_as_swept = Score { settling, travel, wear } == chosen.worst
  if not (is_as_swept
      and outcomes.all(outcome => trial.accepts(outcome) and trial.allows_wear(outcome.wear))) {
    panic("the sweep and the plain simulation disagree")
  }

  Recommendation { style, setting: chosen.setting, outcomes }
}
