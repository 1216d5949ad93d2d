// These tests run the real main on a simulated machine.
import server/scenarios { CommandResult, run_command, write_file }
import ./command/expected { Report, Summary }
import ./control { Outcome, Setting, Trial, Valve }
import ./process { Process }
import ./recording { Recording }
import ./samples { StepTest, logged, one_lag, to_csv, two_lags }
import ./textbook

fn with_tool(scene: fn()) { scenarios.run(main, autostart: false, scene) }

fn refusal(exit_code: u8, message: Str) -> CommandResult {
  CommandResult { exit_code, stderr: "looptune: {message}\n" }
}

fn success(report: Report) -> CommandResult {
  CommandResult { exit_code: 0, stdout: report.text() }
}

// The recording was fitted, but gets no settings.
fn refusal_after(summary: Summary, stderr: Str) -> CommandResult {
  CommandResult { exit_code: 1, stdout: summary.text(), stderr }
}

// Returns the words of the first line that has `label` in it, or of a line further down.
fn words_at(report: Str, label: Str, lines_down: Size = 0) -> List<Text> {
  lines = report.lines()
  at = lines.find_where(line => line.contains(label)) else panic("no {label} in {report}")
  lines[at + lines_down].words().map(word => "{word}")
}

fn number(word: Str) -> F64 {
  word.trim_chars(ascii_set("(%/h")).to_float() else panic("{word}?")
}

// Does what a doubter would: reads each setting off the report, and simulates it by the textbook.
fn expect_report_holds(report: Str, processes: [Process], trial: Trial) {
  for i in 0..3 {
    [_, gain, integral_time, derivative_time, filter_time] =
      words_at(report, "integral time", 1 + i) else panic("a setting has four numbers")
    setting = Setting {
      gain: number(gain),
      integral_time: number(integral_time),
      derivative_time: number(derivative_time),
      filter_time: number(filter_time),
    }

    outcomes = processes.map(process => textbook.simulate(process, trial, setting))
    expect outcomes.all(outcome => outcome.overshoot <= trial.overshoot_limit)
    expect outcomes.all(outcome => outcome.wear <= trial.wear_limit)

    interval = processes[0].interval
    expect_row(words_at(report, "valve wear", 1 + 2 * i), outcomes[..1], interval)
    expect_row(words_at(report, "valve wear", 2 + 2 * i), outcomes, interval)
  }
}

fn expect_row(words: [Text], outcomes: [Outcome], interval: F64) {
  [overshoot, seconds, _, samples, _, travel, wear] =
    words.last_items(7) else panic("a row is short")
  expect number(overshoot).is_near(outcomes.map(one => one.overshoot).max() else 0.0, 0.051)
  expect number(samples) == F64(outcomes.map(one => one.settling).max() else 0)
  expect number(seconds) == number(samples) * interval
  expect number(travel).is_near(outcomes.map(one => one.travel).max() else 0.0, 0.051)
  expect number(wear).is_near(outcomes.map(one => one.wear).max() else 0.0, 0.051)
}

fn eight_variants(gains: [F64], lags: [F64], delays: [Size], interval: F64) -> List<Process> {
  List.filled_by(8, i => {
    Process { gain: gains[i / 4], lag: lags[i / 2 % 2], delay: delays[i % 2], interval }
  })
}

test "the report's numbers are those of the textbook's simulation" with scenarios {
  set_time_limit(120s)
  with_tool(() => {
    result = run_command("-", input: to_csv(StepTest { interval: 2.0 }.record()))
    expect result.exit_code == 0 and result.stderr == ""
    expect result.stdout.starts_with("""
      Model     gain 1.5 degrees/%, lag 40 s, delay 10 s (5 samples)
      Variants  7, up to gain 1.8 degrees/%, lag 48 s, delay 12 s (6 samples)
      Trial     a setpoint change of 18.8 degrees, for 456 samples of 2 s
      """)
    expect result.stdout.contains("Use reverse action")

    trial = Trial {
      valve: Valve { start: 40.0, low: 0.0, high: 100.0, stiction: 0.5 },
      step: 18.8,
      noise: List.filled(456, 0.0),
      noise_level: 0.0,
      band: 5.0,
      deadline: 228,
      overshoot_limit: 10.0,
      wear_limit: 100.0,
    }

    expect_report_holds(result.stdout, eight_variants([1.5, 1.8], [40.0, 48.0], [5, 6], 2.0), trial)
  })
}

test "every option reaches the simulation" with scenarios {
  set_time_limit(120s)
  with_tool(() => {
    options = "--overshoot 3 --band 2 --margin 50 --stiction 0.1 --step -9 --noise 0"
      + " --min-output 32 --max-output 70 --filter 0.87654 --max-wear 30"
    recording = StepTest { lag: 8.0, delay: 2.0, moves: [(20, -10.0)] }.record()
    result = run_command("{options} -", input: to_csv(recording))
    expect result.stdout.contains("overshoot by at most 3%, and stay within 2% from sample 120")
    expect result.stdout.count(" 0.87654\n") == 3

    trial = Trial {
      valve: Valve { start: 40.0, low: 32.0, high: 70.0, stiction: 0.1 },
      step: -9.0,
      noise: List.filled(240, 0.0),
      noise_level: 0.0,
      band: 2.0,
      deadline: 120,
      overshoot_limit: 3.0,
      wear_limit: 30.0,
    }

    expect_report_holds(result.stdout, eight_variants([1.5, 2.25], [8.0, 12.0], [2, 3], 1.0), trial)
  })
}

test "the noise is the recording's, unless it's given" with scenarios {
  set_time_limit(120s)
  with_tool(() => {
    input = to_csv(StepTest { lag: 4.0, delay: 1.0, noise: 0.1 }.record())
    expect number(words_at(run_command("-", input: input).stdout, "Sensor")[3]).is_near(0.1, 0.02)
    expect run_command("--noise 0.03 -", input: input).stdout.contains("noise of 0.03 degrees")
  })
}

test "with no margin, only the model is tested" with scenarios {
  with_tool(() => {
    report = run_command("--margin 0 -", input: to_csv(StepTest { lag: 4.0 }.record())).stdout
    expect report.contains("Variants  none\n") and report.count("on the model") == 3
    expect not report.contains("at worst")
  })
}

test "styles that come out the same are pointed out" with scenarios {
  with_tool(() => {
    input = to_csv(StepTest { lag: 4.0 }.record())
    expect run_command("--margin 0 --band 99.99 -", input: input).stdout
      .contains("The gentle and balanced settings are the same")
    expect not run_command("--margin 0 -", input: input).stdout.contains("are the same")
  })
}

// On the model, a slip of 0.5% moves the temperature by 1 degree.
test "the warning is for a slip that's wider than the band, and the refusal for one over the limit"
    with scenarios {
  with_tool(() => {
    (band, limit) = (each(12.49, 12.5), each(12.49, 12.5))
    options = "--margin 0 --step 8 --band {band} --overshoot {limit}"
    result = run_on(options, StepTest { gain: 2.0, lag: 4.0 }.record())
    expect result.stdout.contains(
      "One slip of the valve can move the temperature by 12.5% of the change"
    ) == (band < 12.5)
    expect result.stdout.contains("gentle") == (limit == 12.5)
    expect (result.exit_code, result.stderr) == if limit < 12.5 { (1, slip_error) } else { (0, "") }
  })
}

test "a setting doesn't pass by leaving the valve stuck until the run ends" with scenarios {
  with_tool(() => {
    recording = StepTest { lag: 30.0, delay: 30.0, size: 300 }.record()
    result = run_on("--stiction 1 --step 15 --noise 0.05", recording)
    expect result.exit_code == 1 and result.stderr == slip_error
    expect result.stdout.starts_with("Model") and not result.stdout.contains("gentle")
  })
}

test "if no setting passes, the model is shown and the exit code is 1" with scenarios {
  with_tool(() => {
    result = run_command("--noise 1000 -", input: to_csv(StepTest { lag: 4.0 }.record()))
    expect result.exit_code == 1 and result.stderr.starts_with("looptune: no setting passed")
    expect result.stdout.starts_with("Model") and not result.stdout.contains("gentle")
  })
}

test "an option that's out of range exits with 2" with scenarios {
  with_tool(() => {
    option = each(
      "--overshoot -1",
      "--band 0",
      "--band 100",
      "--margin 101",
      "--stiction -0.1",
      "--step 0",
      "--step nan",
      "--noise -1",
      "--noise inf",
      "--max-wear -1",
      "--max-wear nan",
      "--filter -1",
      "--filter 1000000.1",
      "--filter nan",
      "--decimals -1",
      "--decimals 7",
      "--decimals 1.5",
      "--decimals two",
      "--max-output 101",
      "--min-output 100",
    )

    result = run_command("{option} -", input: to_csv(StepTest {}.record()))
    expect result.exit_code == 2 and result.stdout == ""
    expect result.stderr.starts_with("looptune: {option.cut(' ').0}")
  })
}

test "output limits that don't suit the recording exit with 2" with scenarios {
  with_tool(() => {
    input = to_csv(StepTest {}.record())
    expect run_command("--min-output 45 -", input: input)
      == refusal(2, "the valve starts at 40%, outside the output limits")
    expect run_command("--max-output 45 -", input: input)
      == refusal(2, "the setpoint needs the valve at 50.0%, outside the output limits")
  })
}

test "a valve that cools needs direct action" with scenarios {
  set_time_limit(120s)
  with_tool(() => {
    result = run_command("-", input: to_csv(StepTest { gain: -2.0, lag: 4.0, delay: 1.0 }.record()))
    expect result.stdout.contains("Use direct action")
  })
}

test "a recording with no clear response exits with 1, and prints no settings" with scenarios {
  with_tool(() => {
    expect run_command("-", input: to_csv(StepTest { moves: [] }.record()))
      == refusal(1, "no clear response: the valve never moves")
  })
}

test "input that can't be read exits with 2" with scenarios {
  with_tool(() => {
    expect run_command("x") == refusal(2, "\"x\": no such file or folder")
    expect run_command("-", input: "") == refusal(2, "the first line has no column named time")
    expect run_command("-", input: "time,valve,temperature\n0,140,20\n")
      == refusal(2, "line 2: the valve has to be a percentage from 0 to 100")
    expect run_command("-", input: "time,valve,temperature\n0,40\n").exit_code == 2
  })
}

test "an ignored column doesn't have to be UTF-8" with scenarios {
  with_tool(() => {
    write_file("in", concat(["time,valve,temperature,unit\n0,40,20,", [u8(0xb0)], "C\n1,40,20,\n"]))
    expect run_command("in") == refusal(1, "no clear response: the valve never moves")
  })
}

// A nudge at 40 s, on a process with a gain of 1.6 degrees/%, a lag of 40 s and a delay of 12 s.
const heater = StepTest { gain: 1.6, lag: 20.0, delay: 6.0, size: 160, interval: 2.0 }

const before_dropout = """
  60.0 60.0 60.0 60.0 60.0 60.0 60.0 60.0 60.0 60.0 60.0 60.0 60.0 60.0 60.0 60.1 60.0 60.0 60.0
  60.0 60.0 60.0 60.0 59.9 60.0 60.0 60.0 60.8 61.5 62.2 62.9 63.5 64.2 64.7 65.3 65.8 66.3 66.7
  67.3 67.6 68.0 68.4 68.8 69.1 69.5 69.8 70.1 70.4 70.7 70.9 71.2 71.5 71.6 71.9 72.1 72.2 72.4
  72.6 72.8 72.9 73.0 73.3 73.3 73.5 73.6 73.7 73.9 73.9 74.0 74.1 74.2 74.3 74.4 74.5 74.6 74.6
  74.7 74.7 74.8 74.8 74.9 75.0 75.1 75.1 75.1 75.2 75.2 75.2 75.3 75.3 75.3 75.4 75.4 75.5 75.5
  75.5 75.5 75.5 75.6 75.6 75.6 75.6 75.7 75.7 75.7 75.7 75.7 75.7 75.7 75.7
  """

test "a coarse sensor that drops out gets no settings" with scenarios {
  with_tool(() => {
    temperature = before_dropout.words().map(number) + List.filled(50, -200.0)
    expect run_command("-", input: to_csv(Recording { ..heater.record(), temperature })) == refusal(
      1,
      "no clear response: the temperature jumps in one sample, so check the sensor or record faster",
    )
  })
}

// Runs on the recording as a logger with this many decimal places would write it.
fn run_on(options: Str, take recording: Recording, places: Int = 4) -> CommandResult {
  for edit degrees in recording.temperature { degrees = degrees.round_to(places) }
  write_file("test.csv", to_csv(recording))
  run_command("{options} test.csv")
}

const small_nudge = StepTest { ..heater, moves: [(20, 3.0)] }

test "a small nudge is tried as a move of 25 stictions" with scenarios {
  with_tool(() => {
    expect run_on("--noise 0.02", small_nudge.record()) == success(expected.small_nudge_report)
  })
}

test "so is a small nudge that closes a cooler's valve" with scenarios {
  with_tool(() => {
    cooler = StepTest { ..heater, gain: -1.6, start: 60.0, moves: [(20, -5.0)] }
    expect run_on("--noise 0.02", cooler.record()) == success(expected.small_cooler_report)
  })
}

const slip_error = "looptune: one slip of the valve could break the overshoot limit. "
  + "A larger --step or --overshoot, or a smaller --stiction, is needed\n"

test "nothing is recommended if one slip could break the limit" with scenarios {
  with_tool(() => {
    expect run_on("--noise 0 --step 4.8", small_nudge.record())
      == refusal_after(expected.small_step_summary, slip_error)
  })
}

test "with no room for the larger move, the nudge's own is tried, and a wide slip gets a warning"
    with scenarios {
  with_tool(() => {
    nearly_open = StepTest { ..heater, start: 90.0, moves: [(20, 8.0)] }
    expect run_on("--noise 0.02", nearly_open.record()) == success(expected.nearly_open_report)
  })
}

const plain_nudge = StepTest { ..heater, moves: [(20, 15.0)] }

test "a brief larger move gives the report of a plain nudge" with scenarios {
  with_tool(() => {
    mistyped = StepTest { ..heater, moves: [(20, 30.0), (23, -15.0)] }
    shut = StepTest { ..heater, moves: [(20, 15.0), (157, -55.0)] }
    expect run_on("--noise 0.02", each(plain_nudge, mistyped, shut).record())
      == success(expected.plain_report)
  })
}

test "a flicker in the first valve readings gives the report of a plain nudge" with scenarios {
  with_tool(() => {
    var recording = plain_nudge.record()
    (recording.valve[0], recording.valve[1]) = (39.5, 40.5)
    expect run_on("--noise 0.02", recording) == success(expected.plain_report)
  })
}

test "with no filter, the wear limit leaves slower settings" with scenarios {
  with_tool(() => {
    expect run_on("--noise 0.3 --filter 0", plain_nudge.record())
      == success(expected.unfiltered_report)
  })
}

test "with no filter and a limit that nothing reaches, fast shakes the valve" with scenarios {
  with_tool(() => {
    expect run_on("--noise 0.3 --filter 0 --max-wear 1000000", plain_nudge.record())
      == success(expected.unlimited_report)
  })
}

test "a given filter time is tried and shown in full" with scenarios {
  with_tool(() => {
    cooler = StepTest { ..heater, gain: -1.6, start: 60.0, moves: [(20, -5.0)] }
    expect run_on("--noise 0.2 --filter 7.125 --max-wear 20 --margin 0", cooler.record())
      == success(expected.fixed_filter_report)
  })
}

test "a wear limit below 0 exits with 2" with scenarios {
  with_tool(() => {
    result = run_on("--max-wear=-1", plain_nudge.record())
    expect result.exit_code == 2 and result.stdout == "" and result.stderr.contains("--max-wear")
  })
}

test "the least wear that a refusal names is just enough to get settings" with scenarios {
  with_tool(() => {
    options = "--noise 0.3 --stiction 0 --filter {each(0, 5)}"
    recording = StepTest { lag: 4.0 }.record()
    refused = run_on("{options} --max-wear 0", recording)
    expect refused.exit_code == 1 and not refused.stdout.contains("gentle")

    least = number(words_at(refused.stderr, "least wear")[12].trim_suffix(","))
    expect run_on("{options} --max-wear {least}", recording).exit_code == 0
    expect run_on("{options} --max-wear {least - 0.1}", recording).stderr == refused.stderr
  })
}

test "a noisy sensor gets filtered settings, within the default wear limit" with scenarios {
  with_tool(() => {
    expect run_on("--noise 0.3", plain_nudge.record()) == success(expected.filtered_report)
  })
}

test "a wear limit of 0 leaves the settings that hold the valve still" with scenarios {
  with_tool(() => {
    expect run_on("--noise 0.1 --max-wear 0 --margin 0", plain_nudge.record())
      == success(expected.still_valve_report)
  })
}

test "wear that would round to more than the limit is shown as the limit" with scenarios {
  with_tool(() => {
    expect run_on("--noise 0.1 --max-wear 3.59", plain_nudge.record())
      == success(expected.at_the_limit_report)
  })
}

const wear_error = "looptune: no setting is within the wear limit. "
  + "The least wear is 7.0%/h, so a larger --max-wear is needed\n"

test "if only wear stops every setting, the summary and the least wear are shown" with scenarios {
  with_tool(() => {
    expect run_on("--noise 0.3 --stiction 0 --max-wear 1", plain_nudge.record())
      == refusal_after(expected.worn_summary, wear_error)
  })
}

test "decimals that are enough for every setting only add zeros" with scenarios {
  with_tool(() => {
    expect run_on("--decimals 4 --noise 0.3", plain_nudge.record())
      == success(expected.four_decimals_report)
  })
}

test "a given filter time gets zeros too" with scenarios {
  with_tool(() => {
    expect run_on("--decimals 6 --noise 0.2 --filter 7.125 --margin 0", plain_nudge.record())
      == success(expected.six_decimals_report)
  })
}

test "a cooler's settings with two decimals" with scenarios {
  with_tool(() => {
    recording = StepTest { ..plain_nudge, gain: -0.08, interval: 20.0 }.record()
    expect run_on("--decimals 2 --noise 0.01", recording, places: 5)
      == success(expected.two_decimals_report)
  })
}

test "a derivative time and a filter time may be 0.0" with scenarios {
  with_tool(() => {
    recording = StepTest { ..plain_nudge, gain: 0.01, interval: 10.0 }.record()
    expect run_on("--decimals 1 --noise 0.001 --filter 0", recording, places: 6)
      == success(expected.one_decimal_report)
  })
}

test "with 0 decimals there's no point, and no comma" with scenarios {
  with_tool(() => {
    recording = StepTest { ..plain_nudge, gain: 0.001, interval: 60.0 }.record()
    expect run_on("--decimals 0 --noise 0.0001", recording, places: 7)
      == success(expected.no_decimals_report)
  })
}

test "the summary and the least wear keep their digits, whatever the decimals" with scenarios {
  with_tool(() => {
    expect run_on("--decimals 4 --noise 0.3 --stiction 0 --max-wear 1", plain_nudge.record())
      == refusal_after(expected.worn_summary, wear_error)
  })
}

// Rounding a gain of about 0.4 to 1, or an integral time of 2.3 s to 2, makes quite another loop.
test "the results are those of the rounded settings that are shown, and within the limits"
    with scenarios {
  set_time_limit(120s)
  with_tool(() => {
    (decimals, filter) = (each(0, 1, 2), each("", "--filter 0.145"))
    recording = StepTest { lag: 8.0, delay: 1.0, interval: 0.25 }.record()
    options = "--noise 0 --margin 50 --overshoot 8 --max-wear 1000"
    result = run_on("--decimals {decimals} {filter} {options}", recording)
    expect result.exit_code == 0

    trial = Trial {
      valve: Valve { start: 40.0, low: 0.0, high: 100.0, stiction: 0.5 },
      step: 18.8,
      noise: List.filled(216, 0.0),
      noise_level: 0.0,
      band: 5.0,
      deadline: 108,
      overshoot_limit: 8.0,
      wear_limit: 1000.0,
    }

    expect_report_holds(result.stdout, eight_variants([1.5, 2.25], [2.0, 3.0], [1, 2], 0.25), trial)
    for row in 1..=3 {
      cells = words_at(result.stdout, "integral time", row)[1..]
      expect cells.all(cell => cell == number(cell).to_fixed(decimals))
      expect number(cells[0]) > 0.0 and number(cells[1]) > 0.0
      if filter != "" { expect cells[3] == ["0", "0.1", "0.15"][decimals] }
    }
  })
}

test "if the smallest gain that the controller takes is too much, no setting passes"
    with scenarios {
  with_tool(() => {
    strong = StepTest { gain: 30.0, lag: 4.0 }.record()
    refused = run_on("--decimals 1 --margin 0", strong)
    expect refused.exit_code == 1 and refused.stderr.starts_with("looptune: no setting passed")
    expect refused.stdout.starts_with("Model") and not refused.stdout.contains("gentle")
    expect run_on("--decimals 2 --margin 0", strong).exit_code == 0
  })
}

const not_level =
  "no clear response: the temperature hadn't leveled off, so hold the valve and record for longer"

test "an oven whose walls are still warming gets no settings" with scenarios {
  with_tool(() => {
    oven = logged(-50, 600, t => 10.0 * one_lag(t - 20.0, 60.0) + 30.0 * one_lag(t - 20.0, 1000.0))
    expect run_on("", oven) == refusal(1, not_level)
  })
}

test "nor does a quick rise that's followed by an endless climb" with scenarios {
  with_tool(() => {
    lag = each(5.0, 60.0)
    endless = logged(-50, 600, t => 10.0 * one_lag(t - 20.0, lag) + max(t - 20.0, 0.0) / 40.0)
    expect run_on("", endless) == refusal(1, not_level)
  })
}

test "two lags in series that were recorded until level get settings, after an hour at rest"
    with scenarios {
  set_time_limit(120s)
  with_tool(() => {
    expect run_on("", logged(-3600, 700, t => 15.0 * two_lags(t - 10.0, 100.0, 40.0)))
      == success(expected.two_lags_report)
  })
}

const shutting = StepTest { ..heater, delay: 30.0, size: 200, start: 22.0, moves: [(20, -22.0)] }

// As it's logged, from 90 degrees.
fn shut_valve() -> Recording {
  var recording = shutting.record()
  for edit degrees in recording.temperature { degrees += 30.0 }
  recording
}

test "after a nudge that shuts the valve, the change is cut to nine tenths of its room"
    with scenarios {
  with_tool(() => {
    expect run_on("--noise 0.02 --margin 0", shut_valve()) == success(expected.shut_valve_report)
  })
}

test "a --step may need exactly nine tenths of the valve's room, and no more" with scenarios {
  with_tool(() => {
    expect run_on("--noise 0.02 --margin 0 --step=-31.7", shut_valve()) == refusal(
      2,
      "--step needs over nine tenths of the valve's room. The largest change allowed is -31.68 degrees",
    )
    expect run_on("--noise 0.02 --margin 0 --step=-31.68", shut_valve())
      == success(expected.full_room_report)
  })
}

test "a move of 25 stictions that only reaches the band is cut too, so that settings can pass"
    with scenarios {
  with_tool(() => {
    result = run_on("--stiction 0.8", StepTest { ..heater, gain: 2.0, start: 81.0 }.record())
    expect result.exit_code == 0 and result.stdout.contains("a setpoint change of 34.2 degrees")
  })
}

const wanders = "no clear response: the temperature wanders in a way that the valve doesn't explain"

test "an hour at rest doesn't hide a temperature that's still climbing, or falling back"
    with scenarios {
  with_tool(() => {
    climbing = logged(-3600, 300, t => 10.0 * one_lag(t, 5.0) + max(t, 0.0) / 60.0)
    expect run_on("", climbing) == refusal(1, not_level)
    falling_back = logged(-3600, 300, t => 10.0 * (max(t, 0.0) / 120.0).sin())
    expect run_on("", falling_back) == refusal(1, wanders)
  })
}

test "time at rest afterward doesn't hide a swing far past the final value" with scenarios {
  with_tool(() => {
    swinging = logged(-100, 1900, time => {
      t = max(time - 10.0, 0.0)
      15.0 - 15.0 * (-t / 100.0).exp() * (t / 25.0).cos()
    })

    expect run_on("", swinging) == refusal(1, wanders)
  })
}

test "after a tiny trim, a test that has barely begun gets no settings" with scenarios {
  with_tool(() => {
    var recording =
      logged(-3600, 30, t => 0.15 * one_lag(t + 3500.0, 340.0) + 14.85 * two_lags(t, 300.0, 40.0))
    recording.valve[100..3600].fill(40.1)
    expect run_on("", recording) == refusal(
      1,
      "no clear response: the temperature doesn't follow the valve by enough to stand out from the noise",
    )
  })
}

test "a unit beside each value gets the usual report, for one lag that's 89% complete"
    with scenarios {
  set_time_limit(120s)
  with_tool(() => {
    recording = logged(-50, 230, t => 15.0 * one_lag(t - 10.0, 100.0))
    var input = "time,valve,unit,temperature,unit\n"
    for k, degrees in recording.temperature {
      input.add("{k},{recording.valve[k]},%,{degrees},C\n")
    }

    expect run_command("-", input: input) == success(expected.barely_level_report)
  })
}

test "ignored columns may have Latin-1 names that only differ in an accent" with scenarios {
  with_tool(() => {
    names = concat(["time,valve,temperature,cot", [u8(0xe9)], ",cot", [u8(0xe8)]])
    write_file("in", concat([names, "\n0,40,20,,\n1,40,20,,\n"]))
    expect run_command("in") == refusal(1, "no clear response: the valve never moves")
  })
}

test "only the nudge has to level off, and not a larger move after it" with scenarios {
  with_tool(() => {
    unfinished = StepTest { ..heater, size: 240, moves: [(20, 2.0), (220, 8.0)] }
    expect run_on("--noise 0.02", unfinished.record()) == success(expected.small_nudge_report)
  })
}

test "a move of 25 stictions that would pass the valve's limit is cut to fit" with scenarios {
  with_tool(() => {
    nearly_open = StepTest { ..heater, gain: 2.0, start: 81.0, moves: [(20, 11.0)] }
    expect run_on("--noise 0.02 --stiction 0.8 --margin 0", nearly_open.record())
      == success(expected.cut_move_report)
  })
}

test "a valve that starts at its limit is refused, however wide the band" with scenarios {
  with_tool(() => {
    expect run_on("--max-output 40 --band 99.99999999999999", plain_nudge.record())
      == refusal(2, "the setpoint needs the valve at 55.0%, outside the output limits")
  })
}

const nothing_passed_error =
  "looptune: no setting passed. A larger --step, --band or --overshoot may let some through\n"

test "noise that drowns every setting gets just the summary" with scenarios {
  with_tool(() => {
    expect run_on("--noise 1000", plain_nudge.record())
      == refusal_after(expected.drowned_summary, nothing_passed_error)
  })
}

test "settings that round to the same are counted once, with the columns in any order and case"
    with scenarios {
  with_tool(() => {
    recording = plain_nudge.record()
    var input = "Temperature,VALVE,Time\n"
    for k, degrees in recording.temperature {
      input.add("{degrees.to_fixed(4)},{recording.valve[k]},{2 * k}\n")
    }

    expect run_command("--decimals 1 --noise 0.1 -", input: input)
      == success(expected.merged_grid_report)
  })
}

test "a temperature that rises before the valve moves gets no settings" with scenarios {
  with_tool(() => {
    early = StepTest { ..heater, delay: -4.0, size: 200, moves: [(60, 15.0)] }
    expect run_on("", early.record()) == refusal(
      1,
      "no clear response: the temperature was already moving, so let it settle before moving the valve",
    )
  })
}

const before_sticking = """
  60.04 60.25 60.11 60.11 60.06 60.04 60.07 60.00 59.93 59.91 59.89 60.03 60.07 60.18 60.06 60.04
  60.08 60.01 59.82 60.12 59.96 60.03 59.98 60.31 60.13 60.05 59.89 61.27 62.20 63.47 64.21 65.31
  66.33 67.01 67.94 68.73 69.55 70.11 70.91 71.70 71.94 72.59 73.28 73.69 74.11 74.88 75.28 75.73
  76.14 76.49 76.70 76.89 77.52 77.68 78.10 78.42 78.53 78.88 79.35 79.48 79.46 79.82 80.05 80.30
  80.50 80.59 80.74 81.01 80.93 81.34 81.39 81.43 81.55 81.75 81.68 81.70 82.08 82.29 82.21 82.32
  82.40 82.37 82.59 82.71 82.69 82.85 82.71 82.90 82.85 82.93 83.06 83.09 83.21 83.23 83.08 83.38
  83.12 83.31 83.38 83.37 83.46 83.44 83.36 83.57 83.51 83.44 83.57 83.58 83.64 83.56
  """

test "a noisy sensor that sticks gets no settings" with scenarios {
  with_tool(() => {
    temperature = before_sticking.words().map(number) + List.filled(50, 83.56)
    expect run_on("", Recording { ..plain_nudge.record(), temperature }) == refusal(
      1,
      "no clear response: the readings stop changing, so the sensor may be stuck or out of its range",
    )
  })
}
