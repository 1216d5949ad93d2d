// Sweeps the settings over every variant, and picks a gentle, a balanced and a fast one.
import parallel
import ./control { Outcome, Setting, Trial, simulate }
import ./process { Process }
import ./rows { lanes }
import ./sweep { Contender, survivors }

pub type Style = gentle | balanced | fast

// `outcomes` has one for each process, in the order that they were given.
pub data Recommendation { style: Style, setting: Setting, outcomes: List<Outcome> }

// `passed` counts the settings that the trial accepted on every process.
pub data Advice { tried: Size, passed: Size, recommendations: List<Recommendation> }

// Returns none if no setting passes on every process. The first process is the fitted one.
pub fn advise(processes: [Process], trial: Trial, settings: [Setting]) -> Advice? {
  require processes.size > 0
  claim if result is some(advice) {
    every recommendation in advice.recommendations {
      is_confirmed(recommendation, processes, trial)
    }
  }

  var contenders = survivors(processes, trial, settings)
  quickest = try contenders.map(contender => contender.worst.settling).min()
  var recommendations = List<Recommendation>()
  for style in Style.all {
    allowed = allowance(style, quickest, open_loop_settling(processes[0], trial.band))
    chosen = least_travel(edit contenders, allowed, processes, trial)
    recommendations.push(confirm(style, chosen, processes, trial))
  }

  Advice { tried: settings.size, passed: contenders.size, recommendations }
}

// About how many samples the process takes if the valve is put in the right place and left there.
fn open_loop_settling(process: Process, band: F64) -> F64 {
  F64(process.delay) + process.lag_in_samples() * (100.0 / band).ln()
}

// How many samples a style may take to settle.
fn allowance(style: Style, quickest: Size, open_loop: F64) -> F64 {
  fast = 1.1 * F64(quickest)
  gentle = max(2.5 * F64(quickest), 1.5 * open_loop)
  match style {
    :gentle => gentle
    :balanced => (fast * gentle).sqrt()
    :fast => fast
  }
}

// Of those that tie, this takes the one that settles first.
//
// A run that ended early has more travel to come, so it only has to be finished if it's in the
// lead.
fn least_travel(
  edit contenders: [Contender],
  allowed: F64,
  processes: [Process],
  trial: Trial,
) -> Setting {
  loop {
    ranked = List
      .filled_by(contenders.size, i => i)
      .filter(i => F64(contenders[i].worst.settling) <= allowed)
      .sorted_by(i => (contenders[i].worst.travel, contenders[i].worst.settling))
    leader = ranked.first() else panic("the quickest is always allowed")
    if contenders[leader].worst.is_whole { return contenders[leader].setting }

    unfinished = ranked.filter(i => not contenders[i].worst.is_whole)
    next = unfinished.first_items(lanes)
    finished = sweep.run_whole(processes, trial, next.map(i => contenders[i].setting))
    for at, i in next { contenders[i] = finished[at] }
  }
}

// The outcomes are the plain simulation's, and every one is within the overshoot limit.
pub spec fn is_confirmed(
  recommendation: Recommendation,
  processes: [Process],
  trial: Trial,
) -> Bool {
  recommendation.outcomes.size == processes.size and every i, outcome in recommendation.outcomes {
    identical(outcome, simulate(processes[i], trial, recommendation.setting))
      and outcome.overshoot <= trial.overshoot_limit
  }
}

// The sweep only proposes. What the user sees comes from running the plain simulation again.
fn confirm(style: Style, setting: Setting, processes: [Process], trial: Trial) -> Recommendation {
  claim is_confirmed(result, processes, trial)

  outcomes = parallel.map(processes, process => simulate(process, trial, setting))
  if not outcomes.all(outcome => trial.accepts(outcome)) {
    panic("the sweep and the plain simulation disagree")
  }

  Recommendation { style, setting, outcomes }
}
