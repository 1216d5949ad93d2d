// Words the results, with everything that a reader needs to enter a setting in a controller.
import unicode
import ./control { Outcome, Setting, Trial, worst }
import ./decimals { Decimals, has_decimals, padded }
import ./numbers { significant }
import ./plan
import ./process { Process }
import ./tuning { Advice, Recommendation }

// The first process is the fitted one, and the last is its harshest variant.
pub fn format(processes: [Process], trial: Trial, advice: Advice, decimals: Decimals?) -> Text {
  require processes.size > 0
  claim result.starts_with(summary(processes, trial))
  claim result.contains(settings_table(advice.recommendations, decimals))
  claim result.contains(outcomes_table(advice.recommendations, processes[0].interval, trial))

  fitted = processes[0]
  sections: List<Text> = [
    summary(processes, trial),
    "{advice.passed.with_commas()} of {advice.tried.with_commas()} settings passed. "
      + "These are in the ISA standard form.\n{action(fitted)}\n",
    settings_table(advice.recommendations, decimals),
    outcomes_table(advice.recommendations, fitted.interval, trial),
  ]

  notes = repeats(advice.recommendations)
  proof has_third(sections[0], sections[1], sections[2], sections[3], notes)
  sections.join("\n") + notes
}

proof fn has_third(a: [u8], b: [u8], c: [u8], d: [u8], rest: [u8]) {
  claim (a + "\n" + b + "\n" + c + "\n" + d + rest).contains(c)
}

// What was fitted and what was asked of it. This is worth showing even if no setting passes.
pub fn summary(processes: [Process], trial: Trial) -> Text {
  require processes.size > 0
  tested claim result.contains("Trial     a setpoint change of {trial.step} degrees")
  claim result.ends_with(slip_warning(processes, trial))

  fitted = processes[0]
  valve = trial.valve
  variants = if processes.size == 1 {
    "none"
  } else {
    "{processes.size - 1}, up to {describe(processes[processes.size - 1])}"
  }

  """
    Model     {describe(fitted)}
    Variants  {variants}
    Trial     a setpoint change of {trial.step} degrees, for {trial.noise.size} samples of {fitted.interval} s
    Sensor    noise of {tidy(trial.noise_level)} degrees
    Valve     starts at {valve.start}%, limits {valve.low}% to {valve.high}%, stiction {valve.stiction}%
    To pass   overshoot by at most {trial.overshoot_limit}%, and stay within {trial.band}% from sample {trial.deadline}
    Wear      at most {trial.wear_limit}%/h of valve travel, from sample {trial.deadline}
    {slip_warning(processes, trial)}
    """
}

// A valve that's stuck when the trial ends can slip later.
fn slip_warning(processes: [Process], trial: Trial) -> Text {
  claim result.is_empty() == plan.slips_within(processes, trial, trial.band)

  slip = plan.largest_slip(processes, trial)
  if slip <= trial.band { return "" }

  """
    Warning   One slip of the valve can move the temperature by {slip.to_fixed(1)}% of the change, which is
              wider than the band. The temperature may leave the band again after the trial.

    """
}

fn describe(process: Process) -> Text {
  "gain {tidy(process.gain)} degrees/%, lag {tidy(process.lag)} s, "
    + "delay {duration(process.delay, process.interval)}"
}

fn action(process: Process) -> Text {
  if process.gain > 0.0 {
    "Use reverse action: the valve opens when the temperature is too low."
  } else {
    "Use direct action: the valve opens when the temperature is too high."
  }
}

const setting_headings: List<Text> = [
  "",
  "gain (%/degree)",
  "integral time (s)",
  "derivative time (s)",
  "filter time (s)",
]

const outcome_headings: List<Text> = [
  "", "", "overshoot", "settling time", "valve travel", "valve wear",
]

// The settings are printed in full, because they're exactly the ones that were tested.
fn settings_table(recommendations: [Recommendation], decimals: Decimals? = none) -> Text {
  claim any unicode.format_table(rows, _) returned table {
    result == table and shows_settings(rows, recommendations, decimals)
  }

  var rows: List<List<Text>> = [setting_headings]
  for i, recommendation in recommendations {
    invariant shows_settings(rows, recommendations[..i], decimals)

    Setting { gain, integral_time, derivative_time, filter_time } = recommendation.setting
    rows.push([
      recommendation.style.name,
      setting_cell(gain, decimals),
      setting_cell(integral_time, decimals),
      setting_cell(derivative_time, decimals),
      setting_cell(filter_time, decimals),
    ])
  }

  unicode.format_table(rows, [:left, :right, :right, :right, :right])
}

fn setting_cell(x: F64, decimals: Decimals?) -> Text {
  claim shows_number(result, x, decimals)

  if decimals is some(n) { padded(x, n) } else { "{x}" }
}

spec fn shows_number(cell: Str, x: F64, decimals: Decimals?) -> Bool {
  if decimals is some(n) { has_decimals(cell, n) and cell.to_float() == x } else { cell == "{x}" }
}

spec fn shows_settings(
  rows: [List<Text>],
  recommendations: [Recommendation],
  decimals: Decimals?,
) -> Bool {
  rows.size == 1 + recommendations.size
    and rows[0] == setting_headings
    and every i, one in recommendations {
      rows[1 + i] is [style, gain, integral_time, derivative_time, filter_time]
        and style == one.style.name
        and shows_number(gain, one.setting.gain, decimals)
        and shows_number(integral_time, one.setting.integral_time, decimals)
        and shows_number(derivative_time, one.setting.derivative_time, decimals)
        and shows_number(filter_time, one.setting.filter_time, decimals)
    }
}

fn outcomes_table(recommendations: [Recommendation], interval: F64, trial: Trial) -> Text {
  claim any unicode.format_table(rows, _) returned table {
    result == table
      and rows
        == [outcome_headings] + recommendations.flat_map(one => outcome_rows(one, interval, trial))
  }

  var rows: List<List<Text>> = [outcome_headings]
  rows += recommendations.flat_map(one => outcome_rows(one, interval, trial))
  unicode.format_table(rows, [:left, :left, :right, :right, :right, :right])
}

// A row for the fitted process, and one for the worst of them all if it has any variants.
fn outcome_rows(recommendation: Recommendation, interval: F64, trial: Trial) -> List<List<Text>> {
  spec all = recommendation.outcomes
  claim all.size > 0 and result.size == min(all.size, 2)
  claim shows_outcome(result[0], all[0], trial)
    and result[0][0] == recommendation.style.name
    and result[0][1] == "on the model"
  claim if all.size > 1 {
    shows_outcome(result[1], worst(all), trial) and result[1][1] == "at worst"
  }

  outcomes = recommendation.outcomes
  on_model = outcomes.first() else panic("the fitted process is tested")
  var rows = List<List<Text>>()
  rows.push([recommendation.style.name, "on the model"] + cells(on_model, interval, trial))
  if outcomes.size > 1 {
    rows.push(["", "at worst"] + cells(worst(outcomes), interval, trial))
  }

  rows
}

spec fn shows_outcome(row: [Text], outcome: Outcome, trial: Trial) -> Bool {
  row is [_, _, overshoot, settling, travel, wear]
    and shows_limited(overshoot, outcome.overshoot, trial.overshoot_limit, "%")
    and shows_samples(settling, outcome.settling)
    and travel == "{outcome.travel.to_fixed(1)}%"
    and shows_limited(wear, outcome.wear, trial.wear_limit, "%/h")
}

// It's rounded to 0.1, unless that would take it over the limit, which is then shown in its place.
spec fn shows_limited(cell: Str, measure: F64, limit: F64, unit: Str) -> Bool {
  if measure <= limit {
    if measure.round_to(1) > limit {
      cell == "{limit}{unit}"
    } else {
      cell == "{measure.to_fixed(1)}{unit}"
    }
  }
}

spec fn shows_samples(cell: Str, samples: Size) -> Bool {
  cell.ends_with(
    "(" + decimal_with_commas(samples) + if samples == 1 { " sample)" } else { " samples)" }
  )
}

fn cells(outcome: Outcome, interval: F64, trial: Trial) -> List<Text> {
  [
    limited_cell(outcome.overshoot, trial.overshoot_limit, "%"),
    duration(outcome.settling, interval),
    "{outcome.travel.to_fixed(1)}%",
    limited_cell(outcome.wear, trial.wear_limit, "%/h"),
  ]
}

// Rounding mustn't make a measure that's within its limit look as if it's over.
fn limited_cell(measure: F64, limit: F64, unit: Str) -> Text {
  claim shows_limited(result, measure, limit, unit)

  if measure <= limit < measure.round_to(1) {
    "{limit}{unit}"
  } else {
    "{measure.to_fixed(1)}{unit}"
  }
}

expect limited_cell(7.24, 7.26, "%") == "7.2%"
expect limited_cell(7.255, 7.26, "%") == "7.26%"
expect limited_cell(7.28, 7.26, "%") == "7.3%"

fn repeats(recommendations: [Recommendation]) -> Text {
  var notes = ""
  for i in 1..recommendations.size {
    if recommendations[i].setting == recommendations[i - 1].setting {
      gentler = recommendations[i - 1].style.name
      faster = recommendations[i].style.name
      notes.add("The {gentler} and {faster} settings are the same: going slower saves no travel.\n")
    }
  }

  if notes.is_empty() { "" } else { "\n{notes}" }
}

fn duration(samples: Size, interval: F64) -> Text {
  claim shows_samples(result, samples)

  "{tidy(F64(samples) * interval)} s ({samples.with_noun("sample", "samples")})"
}

// Hides the last digits of a product, such as the 0.30000000000000004 that 3 × 0.1 gives.
fn tidy(x: F64) -> F64 {
  if x.is_finite() { significant(x, 12) } else { x }
}
