// What a report says, and that its figures are the textbook's.
import server/scenarios { run_command }
import ../control { Outcome, Setting, Trial, Valve }
import ../main { number, plain_nudge, refusal_after, run_on, with_tool, words_at }
import ../process { Process }
import ../samples { StepTest, quiet_trial, to_csv }
import ../textbook
import ./expected

const nothing_passed_error =
  "looptune: no setting passed. A larger --step, --band or --overshoot may let some through\n"

fn eight_variants(gains: [F64], lags: [F64], delays: [Size], interval: F64) -> List<Process> {
  List.filled_by(8, i => {
    Process { gain: gains[i / 4], lag: lags[i / 2 % 2], delay: delays[i % 2], interval }
  })
}

fn expect_row(words: [Text], outcomes: [Outcome], interval: F64) {
  [overshoot, seconds, _, samples, _, travel, wear] =
    words.last_items(7) else panic("a row is short")
  expect number(overshoot).is_near(outcomes.map(one => one.overshoot).max() else 0.0, 0.051)
  expect number(samples) == F64(outcomes.map(one => one.settling).max() else 0)
  expect number(seconds) == number(samples) * interval
  expect number(travel).is_near(outcomes.map(one => one.travel).max() else 0.0, 0.051)
  expect number(wear).is_near(outcomes.map(one => one.wear).max() else 0.0, 0.051)
}

// Does what a doubter would: reads each setting off the report, and simulates it by the textbook.
fn expect_report_holds(report: Str, processes: [Process], trial: Trial) {
  for i in 0..3 {
    [_, gain, integral_time, derivative_time, filter_time] =
      words_at(report, "integral time", 1 + i) else panic("a setting has four numbers")
    setting = Setting {
      gain: number(gain),
      integral_time: number(integral_time),
      derivative_time: number(derivative_time),
      filter_time: number(filter_time),
    }

    outcomes = processes.map(process => textbook.simulate(process, trial, setting))
    expect outcomes.all(outcome => outcome.overshoot <= trial.overshoot_limit)
    expect outcomes.all(outcome => outcome.wear <= trial.wear_limit)

    interval = processes[0].interval
    expect_row(words_at(report, "valve wear", 1 + 2 * i), outcomes[..1], interval)
    expect_row(words_at(report, "valve wear", 2 + 2 * i), outcomes, interval)
  }
}

test "the report's numbers are those of the textbook's simulation" with scenarios {
  set_time_limit(120s)
  with_tool(() => {
    result = run_command("-", input: to_csv(StepTest { interval: 2.0 }.record()))
    expect result.exit_code == 0 and result.stderr == ""
    expect result.stdout.starts_with("""
      Model     gain 1.5 degrees/%, lag 40 s, delay 10 s (5 samples)
      Variants  7, up to gain 1.8 degrees/%, lag 48 s, delay 12 s (6 samples)
      Trial     a setpoint change of 18.8 degrees, for 456 samples of 2 s
      """)
    expect result.stdout.contains("Use reverse action")

    trial = quiet_trial(step: 18.8, deadline: 228)
    expect_report_holds(result.stdout, eight_variants([1.5, 1.8], [40.0, 48.0], [5, 6], 2.0), trial)
  })
}

test "every option reaches the simulation" with scenarios {
  set_time_limit(120s)
  with_tool(() => {
    options = "--overshoot 3 --band 2 --margin 50 --stiction 0.1 --step -9 --noise 0"
      + " --min-output 32 --max-output 70 --filter 0.87654 --max-wear 30"
    recording = StepTest { lag: 8.0, delay: 2.0, moves: [(20, -10.0)] }.record()
    result = run_command("{options} -", input: to_csv(recording))
    expect result.stdout.contains("overshoot by at most 3%, and stay within 2% from sample 120")
    expect result.stdout.count(" 0.87654\n") == 3

    trial = Trial {
      ..quiet_trial(step: -9.0, deadline: 120),
      valve: Valve { start: 40.0, low: 32.0, high: 70.0, stiction: 0.1 },
      band: 2.0,
      overshoot_limit: 3.0,
      wear_limit: 30.0,
    }

    expect_report_holds(result.stdout, eight_variants([1.5, 2.25], [8.0, 12.0], [2, 3], 1.0), trial)
  })
}

// Rounding a gain of about 0.4 to 1, or an integral time of 2.3 s to 2, makes quite another loop.
test "the results are those of the rounded settings that are shown, and within the limits"
    with scenarios {
  set_time_limit(120s)
  with_tool(() => {
    (decimals, filter) = (each(0, 1, 2), each("", "--filter 0.145"))
    recording = StepTest { lag: 8.0, delay: 1.0, interval: 0.25 }.record()
    options = "--noise 0 --margin 50 --overshoot 8 --max-wear 1000"
    result = run_on("--decimals {decimals} {filter} {options}", recording)
    expect result.exit_code == 0

    trial = Trial {
      ..quiet_trial(step: 18.8, deadline: 108),
      overshoot_limit: 8.0,
      wear_limit: 1000.0,
    }

    expect_report_holds(result.stdout, eight_variants([1.5, 2.25], [2.0, 3.0], [1, 2], 0.25), trial)
    for row in 1..=3 {
      cells = words_at(result.stdout, "integral time", row)[1..]
      expect cells.all(cell => cell == number(cell).to_fixed(decimals))
      expect number(cells[0]) > 0.0 and number(cells[1]) > 0.0
      if filter != "" { expect cells[3] == ["0", "0.1", "0.15"][decimals] }
    }
  })
}

test "with no margin, only the model is tested" with scenarios {
  with_tool(() => {
    report = run_command("--margin 0 -", input: to_csv(StepTest { lag: 4.0 }.record())).stdout
    expect report.contains("Variants  none\n") and report.count("on the model") == 3
    expect not report.contains("at worst")
  })
}

test "styles that come out the same are pointed out" with scenarios {
  with_tool(() => {
    input = to_csv(StepTest { lag: 4.0 }.record())
    expect run_command("--margin 0 --band 99.99 -", input: input).stdout
      .contains("The gentle and balanced settings are the same")
    expect not run_command("--margin 0 -", input: input).stdout.contains("are the same")
  })
}

test "a valve that cools needs direct action" with scenarios {
  set_time_limit(120s)
  with_tool(() => {
    result = run_command("-", input: to_csv(StepTest { gain: -2.0, lag: 4.0, delay: 1.0 }.record()))
    expect result.stdout.contains("Use direct action")
  })
}

test "if no setting passes, the model is shown and the exit code is 1" with scenarios {
  with_tool(() => {
    result = run_command("--noise 1000 -", input: to_csv(StepTest { lag: 4.0 }.record()))
    expect result.exit_code == 1 and result.stderr.starts_with("looptune: no setting passed")
    expect result.stdout.starts_with("Model") and not result.stdout.contains("gentle")
  })
}

test "noise that drowns every setting gets just the summary" with scenarios {
  with_tool(() => {
    expect run_on("--noise 1000", plain_nudge.record())
      == refusal_after(expected.drowned_summary, nothing_passed_error)
  })
}
