// Settings for a controller that takes a fixed count of decimals.
import server/scenarios { run_command }
import ../main { plain_nudge, run_on, success, with_tool }
import ../samples { StepTest }
import ./expected

test "decimals that are enough for every setting only add zeros" with scenarios {
  with_tool(() => {
    expect run_on("--decimals 4 --noise 0.3", plain_nudge.record())
      == success(expected.four_decimals_report)
  })
}

test "a given filter time gets zeros too" with scenarios {
  with_tool(() => {
    expect run_on("--decimals 6 --noise 0.2 --filter 7.125 --margin 0", plain_nudge.record())
      == success(expected.six_decimals_report)
  })
}

test "a cooler's settings with two decimals" with scenarios {
  with_tool(() => {
    recording = StepTest { ..plain_nudge, gain: -0.08, interval: 20.0 }.record()
    expect run_on("--decimals 2 --noise 0.01", recording, places: 5)
      == success(expected.two_decimals_report)
  })
}

test "a derivative time and a filter time may be 0.0" with scenarios {
  with_tool(() => {
    recording = StepTest { ..plain_nudge, gain: 0.01, interval: 10.0 }.record()
    expect run_on("--decimals 1 --noise 0.001 --filter 0", recording, places: 6)
      == success(expected.one_decimal_report)
  })
}

test "with 0 decimals there's no point, and no comma" with scenarios {
  with_tool(() => {
    recording = StepTest { ..plain_nudge, gain: 0.001, interval: 60.0 }.record()
    expect run_on("--decimals 0 --noise 0.0001", recording, places: 7)
      == success(expected.no_decimals_report)
  })
}

test "settings that round to the same are counted once, with the columns in any order and case"
    with scenarios {
  with_tool(() => {
    recording = plain_nudge.record()
    var input = "Temperature,VALVE,Time\n"
    for k, degrees in recording.temperature {
      input.add("{degrees.to_fixed(4)},{recording.valve[k]},{2 * k}\n")
    }

    expect run_command("--decimals 1 --noise 0.1 -", input: input)
      == success(expected.merged_grid_report)
  })
}

test "if the smallest gain that the controller takes is too much, no setting passes"
    with scenarios {
  with_tool(() => {
    strong = StepTest { gain: 30.0, lag: 4.0 }.record()
    refused = run_on("--decimals 1 --margin 0", strong)
    expect refused.exit_code == 1 and refused.stderr.starts_with("looptune: no setting passed")
    expect refused.stdout.starts_with("Model") and not refused.stdout.contains("gentle")
    expect run_on("--decimals 2 --margin 0", strong).exit_code == 0
  })
}
