// The wear limit, and the filter that helps a setting to keep it.
import server/scenarios
import ../main { heater, number, plain_nudge, refusal_after, run_on, success, with_tool, words_at }
import ../samples { StepTest }
import ./expected

const wear_error = "looptune: no setting is within the wear limit. "
  + "The least wear is 7.0%/h, so a larger --max-wear is needed\n"

test "a noisy sensor gets filtered settings, within the default wear limit" with scenarios {
  with_tool(() => {
    expect run_on("--noise 0.3", plain_nudge.record()) == success(expected.filtered_report)
  })
}

test "with no filter, the wear limit leaves slower settings" with scenarios {
  with_tool(() => {
    expect run_on("--noise 0.3 --filter 0", plain_nudge.record())
      == success(expected.unfiltered_report)
  })
}

test "with no filter and a limit that nothing reaches, fast shakes the valve" with scenarios {
  with_tool(() => {
    expect run_on("--noise 0.3 --filter 0 --max-wear 1000000", plain_nudge.record())
      == success(expected.unlimited_report)
  })
}

test "a given filter time is tried and shown in full" with scenarios {
  with_tool(() => {
    cooler = StepTest { ..heater, gain: -1.6, start: 60.0, moves: [(20, -5.0)] }
    expect run_on("--noise 0.2 --filter 7.125 --max-wear 20 --margin 0", cooler.record())
      == success(expected.fixed_filter_report)
  })
}

test "a wear limit of 0 leaves the settings that hold the valve still" with scenarios {
  with_tool(() => {
    expect run_on("--noise 0.1 --max-wear 0 --margin 0", plain_nudge.record())
      == success(expected.still_valve_report)
  })
}

test "wear that would round to more than the limit is shown as the limit" with scenarios {
  with_tool(() => {
    expect run_on("--noise 0.1 --max-wear 3.59", plain_nudge.record())
      == success(expected.at_the_limit_report)
  })
}

test "if only wear stops every setting, the summary and the least wear are shown" with scenarios {
  with_tool(() => {
    expect run_on("--noise 0.3 --stiction 0 --max-wear 1", plain_nudge.record())
      == refusal_after(expected.worn_summary, wear_error)
  })
}

test "the summary and the least wear keep their digits, whatever the decimals" with scenarios {
  with_tool(() => {
    expect run_on("--decimals 4 --noise 0.3 --stiction 0 --max-wear 1", plain_nudge.record())
      == refusal_after(expected.worn_summary, wear_error)
  })
}

test "the least wear that a refusal names is just enough to get settings" with scenarios {
  with_tool(() => {
    options = "--noise 0.3 --stiction 0 --filter {each(0, 5)}"
    recording = StepTest { lag: 4.0 }.record()
    refused = run_on("{options} --max-wear 0", recording)
    expect refused.exit_code == 1 and not refused.stdout.contains("gentle")

    least = number(words_at(refused.stderr, "least wear")[12].trim_suffix(","))
    expect run_on("{options} --max-wear {least}", recording).exit_code == 0
    expect run_on("{options} --max-wear {least - 0.1}", recording).stderr == refused.stderr
  })
}
