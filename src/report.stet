// Words the results, with everything that a reader needs to enter a setting in a controller.
import unicode
import ./control { Outcome, Trial, worst }
import ./numbers { significant }
import ./plan
import ./process { Process }
import ./tuning { Advice, Recommendation }

// The first process is the fitted one, and the last is its harshest variant.
pub fn format(processes: [Process], trial: Trial, advice: Advice) -> Text {
  require processes.size > 0

  fitted = processes[0]
  sections: List<Text> = [
    summary(processes, trial),
    "{advice.passed.with_commas()} of {advice.tried.with_commas()} settings passed. "
      + "These are in the ISA standard form.\n{action(fitted)}\n",
    settings_table(advice.recommendations),
    outcomes_table(advice.recommendations, fitted.interval, trial.overshoot_limit),
  ]

  sections.join("\n") + repeats(advice.recommendations)
}

// What was fitted and what was asked of it. This is worth showing even if no setting passes.
pub fn summary(processes: [Process], trial: Trial) -> Text {
  require processes.size > 0

  fitted = processes[0]
  valve = trial.valve
  variants = if processes.size == 1 {
    "none"
  } else {
    "{processes.size - 1}, up to {describe(processes[processes.size - 1])}"
  }

  """
    Model     {describe(fitted)}
    Variants  {variants}
    Trial     a setpoint change of {trial.step} degrees, for {trial.noise.size} samples of {fitted.interval} s
    Sensor    noise of {tidy(trial.noise_level)} degrees
    Valve     starts at {valve.start}%, limits {valve.low}% to {valve.high}%, stiction {valve.stiction}%
    To pass   overshoot by at most {trial.overshoot_limit}%, and stay within {trial.band}% from sample {trial.deadline}
    {slip_warning(processes, trial)}
    """
}

// Then the settings that pass are mostly ones that amplify the noise, and so shake the valve loose.
fn slip_warning(processes: [Process], trial: Trial) -> Text {
  slip = plan.largest_slip(processes, trial.valve.stiction, trial.step)
  if slip <= trial.overshoot_limit { return "" }

  """
    Warning   One slip of the valve can move the temperature by {slip.to_fixed(1)}% of the change, which is
              over the limit. A setting may pass only by keeping the valve moving, so check its travel.

    """
}

fn describe(process: Process) -> Text {
  "gain {tidy(process.gain)} degrees/%, lag {tidy(process.lag)} s, "
    + "delay {duration(process.delay, process.interval)}"
}

fn action(process: Process) -> Text {
  if process.gain > 0.0 {
    "Use reverse action: the valve opens when the temperature is too low."
  } else {
    "Use direct action: the valve opens when the temperature is too high."
  }
}

// The settings are printed in full, because they're exactly the ones that were tested.
fn settings_table(recommendations: [Recommendation]) -> Text {
  var rows: List<List<Text>> = [["", "gain (%/degree)", "integral time (s)", "derivative time (s)"]]
  for recommendation in recommendations {
    control.Setting { gain, integral_time, derivative_time } = recommendation.setting
    rows.push([recommendation.style.name, "{gain}", "{integral_time}", "{derivative_time}"])
  }

  unicode.format_table(rows, [:left, :right, :right, :right])
}

fn outcomes_table(recommendations: [Recommendation], interval: F64, limit: F64) -> Text {
  var rows: List<List<Text>> = [["", "", "overshoot", "settling time", "valve travel"]]
  for recommendation in recommendations {
    outcomes = recommendation.outcomes
    on_model = outcomes.first() else panic("the fitted process is tested")
    rows.push([recommendation.style.name, "on the model"] + cells(on_model, interval, limit))
    if outcomes.size > 1 {
      rows.push(["", "at worst"] + cells(worst(outcomes), interval, limit))
    }
  }

  unicode.format_table(rows, [:left, :left, :right, :right, :right])
}

fn cells(outcome: Outcome, interval: F64, limit: F64) -> List<Text> {
  [
    overshoot_cell(outcome.overshoot, limit),
    duration(outcome.settling, interval),
    "{outcome.travel.to_fixed(1)}%",
  ]
}

// Rounding mustn't make an overshoot that's within the limit look as if it's over.
fn overshoot_cell(overshoot: F64, limit: F64) -> Text {
  if overshoot <= limit < overshoot.round_to(1) { "{limit}%" } else { "{overshoot.to_fixed(1)}%" }
}

expect overshoot_cell(7.24, 7.26) == "7.2%"
expect overshoot_cell(7.255, 7.26) == "7.26%"
expect overshoot_cell(7.28, 7.26) == "7.3%"

fn repeats(recommendations: [Recommendation]) -> Text {
  var notes = ""
  for i in 1..recommendations.size {
    if recommendations[i].setting == recommendations[i - 1].setting {
      gentler = recommendations[i - 1].style.name
      faster = recommendations[i].style.name
      notes.add("The {gentler} and {faster} settings are the same: going slower saves no travel.\n")
    }
  }

  if notes.is_empty() { "" } else { "\n{notes}" }
}

fn duration(samples: Size, interval: F64) -> Text {
  "{tidy(F64(samples) * interval)} s ({samples.with_noun("sample", "samples")})"
}

// Hides the last digits of a product, such as the 0.30000000000000004 that 3 × 0.1 gives.
fn tidy(x: F64) -> F64 {
  if x.is_finite() { significant(x, 12) } else { x }
}
