// These tests run the real main on a simulated machine.
import server/scenarios { CommandResult, run_command }

const cube: Str = embed "../dice/cube.die"

fn with_tool(scene: fn()) {
  scenarios.run(main, autostart: false, files: [("cube.die", cube)], scene)
}

fn refusal(exit_code: u8, message: Str) -> CommandResult {
  CommandResult { exit_code, stderr: "odds: {message}\n" }
}

test "a die is read from a file or from standard input" with scenarios {
  with_tool(() => {
    expect run_command("cube.die") == CommandResult { stdout: "8 corners, 6 faces\n" }
    expect run_command("-", input: cube) == run_command("cube.die")
  })
}

test "a file that's missing or has a mistake is refused" with scenarios {
  with_tool(() => {
    expect run_command("x") == refusal(2, "\"x\": no such file or folder")
    expect run_command("-", input: "A 0 0 0\nA 1 1 1")
      == refusal(1, "line 2: an earlier corner has the same name")
    expect run_command("-", input: cube + "X 8 8 8")
      == refusal(1, "corner X is inside the die, which has to be convex")
  })
}
