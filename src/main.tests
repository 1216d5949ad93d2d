// These tests run the real main on a simulated machine.
import server/scenarios { CommandResult, run_command }
import ./samples { StepTest, to_csv }

fn with_tool(scene: fn()) { scenarios.run(main, autostart: false, scene) }

fn refusal(exit_code: u8, message: Str) -> CommandResult {
  CommandResult { exit_code, stderr: "looptune: {message}\n" }
}

test "a recording is fitted" with scenarios {
  with_tool(() => {
    expect run_command("-", input: to_csv(StepTest {}.record()))
      == CommandResult { stdout: "gain 1.5, lag 20 s, delay 5 samples\n" }
  })
}

test "a recording with no clear response exits with 1, and prints no settings" with scenarios {
  with_tool(() => {
    expect run_command("-", input: to_csv(StepTest { moves: [] }.record()))
      == refusal(1, "no clear response: the valve never moves")
  })
}

test "input that can't be read exits with 2" with scenarios {
  with_tool(() => {
    expect run_command("x") == refusal(2, "\"x\": no such file or folder")
    expect run_command("-", input: "") == refusal(2, "the first line has no column named time")
    expect run_command("-", input: "time,valve,temperature\n0,140,20\n")
      == refusal(2, "line 2: the valve has to be a percentage from 0 to 100")
    expect run_command("-", input: "time,valve,temperature\n0,40\n").exit_code == 2
  })
}
