// The setpoint change: its default, the valve's room for it, and how it compares with one slip.
import server/scenarios { run_command }
import ../main { heater, plain_nudge, refusal, refusal_after, run_on, success, with_tool }
import ../recording { Recording }
import ../samples { StepTest, to_csv }
import ./expected

const small_nudge = StepTest { ..heater, moves: [(20, 3.0)] }

const slip_error = "looptune: one slip of the valve could break the overshoot limit. "
  + "A larger --step or --overshoot, or a smaller --stiction, is needed\n"

const shutting = StepTest { ..heater, delay: 30.0, size: 200, start: 22.0, moves: [(20, -22.0)] }

// As it's logged, from 90 degrees.
fn shut_valve() -> Recording {
  var recording = shutting.record()
  for edit degrees in recording.temperature { degrees += 30.0 }
  recording
}

// The default change.

test "a small nudge is tried as a move of 25 stictions" with scenarios {
  with_tool(() => {
    expect run_on("--noise 0.02", small_nudge.record()) == success(expected.small_nudge_report)
  })
}

test "a small nudge that closes a cooler's valve is tried as a move of 25 stictions"
    with scenarios {
  with_tool(() => {
    cooler = StepTest { ..heater, gain: -1.6, start: 60.0, moves: [(20, -5.0)] }
    expect run_on("--noise 0.02", cooler.record()) == success(expected.small_cooler_report)
  })
}

test "with no room for the larger move, the nudge's own is tried, and a wide slip gets a warning"
    with scenarios {
  with_tool(() => {
    nearly_open = StepTest { ..heater, start: 90.0, moves: [(20, 8.0)] }
    expect run_on("--noise 0.02", nearly_open.record()) == success(expected.nearly_open_report)
  })
}

// The valve's room.

test "output limits that don't suit the recording exit with 2" with scenarios {
  with_tool(() => {
    input = to_csv(StepTest {}.record())
    expect run_command("--min-output 45 -", input: input)
      == refusal(2, "the valve starts at 40%, outside the output limits")
    expect run_command("--max-output 45 -", input: input)
      == refusal(2, "the setpoint needs the valve at 50.0%, outside the output limits")
  })
}

test "a valve that starts at its limit is refused, however wide the band" with scenarios {
  with_tool(() => {
    expect run_on("--max-output 40 --band 99.99999999999999", plain_nudge.record())
      == refusal(2, "the setpoint needs the valve at 55.0%, outside the output limits")
  })
}

test "after a nudge that shuts the valve, the change is cut to nine tenths of its room"
    with scenarios {
  with_tool(() => {
    expect run_on("--noise 0.02 --margin 0", shut_valve()) == success(expected.shut_valve_report)
  })
}

test "a --step may need exactly nine tenths of the valve's room, and no more" with scenarios {
  with_tool(() => {
    expect run_on("--noise 0.02 --margin 0 --step=-31.7", shut_valve()) == refusal(
      2,
      "--step needs over nine tenths of the valve's room. The largest change allowed is -31.68 degrees",
    )
    expect run_on("--noise 0.02 --margin 0 --step=-31.68", shut_valve())
      == success(expected.full_room_report)
  })
}

test "a move of 25 stictions that only reaches the band is cut too, so that settings can pass"
    with scenarios {
  with_tool(() => {
    result = run_on("--stiction 0.8", StepTest { ..heater, gain: 2.0, start: 81.0 }.record())
    expect result.exit_code == 0 and result.stdout.contains("a setpoint change of 34.2 degrees")
  })
}

test "a move of 25 stictions that would pass the valve's limit is cut to fit" with scenarios {
  with_tool(() => {
    nearly_open = StepTest { ..heater, gain: 2.0, start: 81.0, moves: [(20, 11.0)] }
    expect run_on("--noise 0.02 --stiction 0.8 --margin 0", nearly_open.record())
      == success(expected.cut_move_report)
  })
}

// One slip.

// On the model, a slip of 0.5% moves the temperature by 1 degree.
test "the warning is for a slip that's wider than the band, and the refusal for one over the limit"
    with scenarios {
  with_tool(() => {
    (band, limit) = (each(12.49, 12.5), each(12.49, 12.5))
    options = "--margin 0 --step 8 --band {band} --overshoot {limit}"
    result = run_on(options, StepTest { gain: 2.0, lag: 4.0 }.record())
    expect result.stdout.contains(
      "One slip of the valve can move the temperature by 12.5% of the change"
    ) == (band < 12.5)
    expect result.stdout.contains("gentle") == (limit == 12.5)
    expect (result.exit_code, result.stderr) == if limit < 12.5 { (1, slip_error) } else { (0, "") }
  })
}

test "nothing is recommended if one slip could break the limit" with scenarios {
  with_tool(() => {
    expect run_on("--noise 0 --step 4.8", small_nudge.record())
      == refusal_after(expected.small_step_summary, slip_error)
  })
}

test "a setting doesn't pass by leaving the valve stuck until the run ends" with scenarios {
  with_tool(() => {
    recording = StepTest { lag: 30.0, delay: 30.0, size: 300 }.record()
    result = run_on("--stiction 1 --step 15 --noise 0.05", recording)
    expect result.exit_code == 1 and result.stderr == slip_error
    expect result.stdout.starts_with("Model") and not result.stdout.contains("gentle")
  })
}
