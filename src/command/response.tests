// Which recordings have a clear response, and the reason that each of the others is given.
import server/scenarios { run_command }
import ../main { heater, number, plain_nudge, refusal, run_on, success, with_tool }
import ../recording { Recording }
import ../samples { StepTest, logged, one_lag, to_csv, two_lags }
import ./expected

const not_level =
  "no clear response: the temperature hadn't leveled off, so hold the valve and record for longer"

const wanders = "no clear response: the temperature wanders in a way that the valve doesn't explain"

const before_dropout = """
  60.0 60.0 60.0 60.0 60.0 60.0 60.0 60.0 60.0 60.0 60.0 60.0 60.0 60.0 60.0 60.1 60.0 60.0 60.0
  60.0 60.0 60.0 60.0 59.9 60.0 60.0 60.0 60.8 61.5 62.2 62.9 63.5 64.2 64.7 65.3 65.8 66.3 66.7
  67.3 67.6 68.0 68.4 68.8 69.1 69.5 69.8 70.1 70.4 70.7 70.9 71.2 71.5 71.6 71.9 72.1 72.2 72.4
  72.6 72.8 72.9 73.0 73.3 73.3 73.5 73.6 73.7 73.9 73.9 74.0 74.1 74.2 74.3 74.4 74.5 74.6 74.6
  74.7 74.7 74.8 74.8 74.9 75.0 75.1 75.1 75.1 75.2 75.2 75.2 75.3 75.3 75.3 75.4 75.4 75.5 75.5
  75.5 75.5 75.5 75.6 75.6 75.6 75.6 75.7 75.7 75.7 75.7 75.7 75.7 75.7 75.7
  """

const before_sticking = """
  60.04 60.25 60.11 60.11 60.06 60.04 60.07 60.00 59.93 59.91 59.89 60.03 60.07 60.18 60.06 60.04
  60.08 60.01 59.82 60.12 59.96 60.03 59.98 60.31 60.13 60.05 59.89 61.27 62.20 63.47 64.21 65.31
  66.33 67.01 67.94 68.73 69.55 70.11 70.91 71.70 71.94 72.59 73.28 73.69 74.11 74.88 75.28 75.73
  76.14 76.49 76.70 76.89 77.52 77.68 78.10 78.42 78.53 78.88 79.35 79.48 79.46 79.82 80.05 80.30
  80.50 80.59 80.74 81.01 80.93 81.34 81.39 81.43 81.55 81.75 81.68 81.70 82.08 82.29 82.21 82.32
  82.40 82.37 82.59 82.71 82.69 82.85 82.71 82.90 82.85 82.93 83.06 83.09 83.21 83.23 83.08 83.38
  83.12 83.31 83.38 83.37 83.46 83.44 83.36 83.57 83.51 83.44 83.57 83.58 83.64 83.56
  """

// The nudge.

test "a recording with no clear response exits with 1, and prints no settings" with scenarios {
  with_tool(() => {
    expect run_command("-", input: to_csv(StepTest { moves: [] }.record()))
      == refusal(1, "no clear response: the valve never moves")
  })
}

test "a brief larger move gives the report of a plain nudge" with scenarios {
  with_tool(() => {
    mistyped = StepTest { ..heater, moves: [(20, 30.0), (23, -15.0)] }
    shut = StepTest { ..heater, moves: [(20, 15.0), (157, -55.0)] }
    expect run_on("--noise 0.02", each(plain_nudge, mistyped, shut).record())
      == success(expected.plain_report)
  })
}

test "a flicker in the first valve readings gives the report of a plain nudge" with scenarios {
  with_tool(() => {
    var recording = plain_nudge.record()
    (recording.valve[0], recording.valve[1]) = (39.5, 40.5)
    expect run_on("--noise 0.02", recording) == success(expected.plain_report)
  })
}

test "only the nudge has to level off, and not a larger move after it" with scenarios {
  with_tool(() => {
    unfinished = StepTest { ..heater, size: 240, moves: [(20, 2.0), (220, 8.0)] }
    expect run_on("--noise 0.02", unfinished.record()) == success(expected.small_nudge_report)
  })
}

test "after a tiny trim, a test that has barely begun gets no settings" with scenarios {
  with_tool(() => {
    var recording =
      logged(-3600, 30, t => 0.15 * one_lag(t + 3500.0, 340.0) + 14.85 * two_lags(t, 300.0, 40.0))
    recording.valve[100..3600].fill(40.1)
    expect run_on("", recording) == refusal(
      1,
      "no clear response: the temperature doesn't follow the valve by enough to stand out from the noise",
    )
  })
}

// Leveling off, and time at rest.

test "an oven whose walls are still warming gets no settings" with scenarios {
  with_tool(() => {
    oven = logged(-50, 600, t => 10.0 * one_lag(t - 20.0, 60.0) + 30.0 * one_lag(t - 20.0, 1000.0))
    expect run_on("", oven) == refusal(1, not_level)
  })
}

test "a quick rise that's followed by an endless climb gets no settings" with scenarios {
  with_tool(() => {
    lag = each(5.0, 60.0)
    endless = logged(-50, 600, t => 10.0 * one_lag(t - 20.0, lag) + max(t - 20.0, 0.0) / 40.0)
    expect run_on("", endless) == refusal(1, not_level)
  })
}

test "two lags in series that were recorded until level get settings, after an hour at rest"
    with scenarios {
  set_time_limit(120s)
  with_tool(() => {
    expect run_on("", logged(-3600, 700, t => 15.0 * two_lags(t - 10.0, 100.0, 40.0)))
      == success(expected.two_lags_report)
  })
}

test "an hour at rest doesn't hide a temperature that's still climbing, or falling back"
    with scenarios {
  with_tool(() => {
    climbing = logged(-3600, 300, t => 10.0 * one_lag(t, 5.0) + max(t, 0.0) / 60.0)
    expect run_on("", climbing) == refusal(1, not_level)
    falling_back = logged(-3600, 300, t => 10.0 * (max(t, 0.0) / 120.0).sin())
    expect run_on("", falling_back) == refusal(1, wanders)
  })
}

test "time at rest afterward doesn't hide a swing far past the final value" with scenarios {
  with_tool(() => {
    swinging = logged(-100, 1900, time => {
      t = max(time - 10.0, 0.0)
      15.0 - 15.0 * (-t / 100.0).exp() * (t / 25.0).cos()
    })

    expect run_on("", swinging) == refusal(1, wanders)
  })
}

test "a temperature that rises before the valve moves gets no settings" with scenarios {
  with_tool(() => {
    early = StepTest { ..heater, delay: -4.0, size: 200, moves: [(60, 15.0)] }
    expect run_on("", early.record()) == refusal(
      1,
      "no clear response: the temperature was already moving, so let it settle before moving the valve",
    )
  })
}

// A sensor that fails.

test "a coarse sensor that drops out gets no settings" with scenarios {
  with_tool(() => {
    temperature = before_dropout.words().map(number) + List.filled(50, -200.0)
    expect run_command("-", input: to_csv(Recording { ..heater.record(), temperature })) == refusal(
      1,
      "no clear response: the temperature jumps in one sample, so check the sensor or record faster",
    )
  })
}

test "a noisy sensor that sticks gets no settings" with scenarios {
  with_tool(() => {
    temperature = before_sticking.words().map(number) + List.filled(50, 83.56)
    expect run_on("", Recording { ..plain_nudge.record(), temperature }) == refusal(
      1,
      "no clear response: the readings stop changing, so the sensor may be stuck or out of its range",
    )
  })
}
