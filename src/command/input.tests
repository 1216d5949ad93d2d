// Reading the file and the options.
import server/scenarios { run_command, write_file }
import ../main { number, plain_nudge, refusal, run_on, success, with_tool, words_at }
import ../samples { StepTest, logged, one_lag, to_csv }
import ./expected

test "input that can't be read exits with 2" with scenarios {
  with_tool(() => {
    expect run_command("x") == refusal(2, "\"x\": no such file or folder")
    expect run_command("-", input: "") == refusal(2, "the first line has no column named time")
    expect run_command("-", input: "time,valve,temperature\n0,140,20\n")
      == refusal(2, "line 2: the valve has to be a percentage from 0 to 100")
    expect run_command("-", input: "time,valve,temperature\n0,40\n").exit_code == 2
  })
}

test "an ignored column doesn't have to be UTF-8" with scenarios {
  with_tool(() => {
    write_file("in", concat(["time,valve,temperature,unit\n0,40,20,", [u8(0xb0)], "C\n1,40,20,\n"]))
    expect run_command("in") == refusal(1, "no clear response: the valve never moves")
  })
}

test "ignored columns may have Latin-1 names that only differ in an accent" with scenarios {
  with_tool(() => {
    names = concat(["time,valve,temperature,cot", [u8(0xe9)], ",cot", [u8(0xe8)]])
    write_file("in", concat([names, "\n0,40,20,,\n1,40,20,,\n"]))
    expect run_command("in") == refusal(1, "no clear response: the valve never moves")
  })
}

test "a unit beside each value gets the usual report, for one lag that's 89% complete"
    with scenarios {
  set_time_limit(120s)
  with_tool(() => {
    recording = logged(-50, 230, t => 15.0 * one_lag(t - 10.0, 100.0))
    var input = "time,valve,unit,temperature,unit\n"
    for k, degrees in recording.temperature {
      input.add("{k},{recording.valve[k]},%,{degrees},C\n")
    }

    expect run_command("-", input: input) == success(expected.barely_level_report)
  })
}

test "an option that's out of range exits with 2" with scenarios {
  with_tool(() => {
    option = each(
      "--overshoot -1",
      "--band 0",
      "--band 100",
      "--margin 101",
      "--stiction -0.1",
      "--step 0",
      "--step nan",
      "--noise -1",
      "--noise inf",
      "--max-wear -1",
      "--max-wear nan",
      "--filter -1",
      "--filter 1000000.1",
      "--filter nan",
      "--decimals -1",
      "--decimals 7",
      "--decimals 1.5",
      "--decimals two",
      "--max-output 101",
      "--min-output 100",
    )

    result = run_command("{option} -", input: to_csv(StepTest {}.record()))
    expect result.exit_code == 2 and result.stdout == ""
    expect result.stderr.starts_with("looptune: {option.cut(' ').0}")
  })
}

test "a wear limit below 0 exits with 2" with scenarios {
  with_tool(() => {
    result = run_on("--max-wear=-1", plain_nudge.record())
    expect result.exit_code == 2 and result.stdout == "" and result.stderr.contains("--max-wear")
  })
}

test "the noise is the recording's, unless it's given" with scenarios {
  set_time_limit(120s)
  with_tool(() => {
    input = to_csv(StepTest { lag: 4.0, delay: 1.0, noise: 0.1 }.record())
    expect number(words_at(run_command("-", input: input).stdout, "Sensor")[3]).is_near(0.1, 0.02)
    expect run_command("--noise 0.03 -", input: input).stdout.contains("noise of 0.03 degrees")
  })
}
