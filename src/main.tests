// These tests run the real main on a simulated machine.
import server/scenarios { CommandResult, run_command }

fn with_tool(scene: fn()) { scenarios.run(main, autostart: false, scene) }

fn refusal(exit_code: u8, message: Str) -> CommandResult {
  CommandResult { exit_code, stderr: "sensor-shift: {message}\n" }
}

test "a set with a missing, repeated or unknown shift is refused" with scenarios {
  with_tool(() => {
    three = "--shot 0,0 a --shot 1,0 b --shot 1,1 d"
    expect run_command(three) == refusal(2, "shift 0,1 is missing")
    expect run_command("{three} --shot 1,0 c") == refusal(2, "shift 1,0 is repeated")
    expect run_command("{three} --shot 0,2 c")
      == refusal(2, "\"0,2\" isn't a shift: use 0,0 or 1,0 or 0,1 or 1,1")
    expect run_command("{three} --shot 0,1 c").exit_code == 0
  })
}
