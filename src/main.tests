// These tests run the real main on a simulated machine.
import server/scenarios { CommandResult, run_command }

const cube: Str = embed "../dice/cube.die"

fn with_tool(scene: fn()) {
  scenarios.run(main, autostart: false, files: [("cube.die", cube)], scene)
}

fn refusal(exit_code: u8, message: Str) -> CommandResult {
  CommandResult { exit_code, stderr: "odds: {message}\n" }
}

test "a die is read from a file or from standard input" with scenarios {
  with_tool(() => {
    from_file = run_command("cube.die -n 50")
    expect from_file.exit_code == 0 and from_file.stderr == ""
    expect from_file.stdout.starts_with("A die with 8 corners and 6 faces\n")
    expect from_file.stdout.contains("\n50 throws, with bounce 0.4, friction 0.4 and seed 1\n")
    expect run_command("- -n 50", input: cube) == from_file
  })
}

test "a file that's missing or has a mistake is refused" with scenarios {
  with_tool(() => {
    expect run_command("x") == refusal(2, "\"x\": no such file or folder")
    expect run_command("-", input: "A 0 0 0\nA 1 1 1")
      == refusal(1, "line 2: an earlier corner has the same name")
    expect run_command("-", input: cube + "X 8 8 8")
      == refusal(1, "corner X is inside the die, which has to be convex")
  })
}

// Returns the first column of the table: a count for each face, and then the unsettled throws.
fn counts(arguments: Str) -> List<Int> {
  report = run_command(arguments).stdout
  report.lines()
    .filter(line => line.contains("%  "))
    .filter_map(line => { (try line.words().first()).replace(",", "").to_int() })
}

test "each setting changes the counts, which still add up to the throws" with scenarios {
  setting = each("--seed -2", "--bounce 0.8", "--friction 1.5", "--max-steps 400")
  with_tool(() => {
    changed = counts("cube.die -n 100 {setting}")
    expect changed.size == 7 and changed.sum() == 100
    expect changed != counts("cube.die -n 100")
  })
}

test "--plain prints the same report" with scenarios {
  with_tool(() => {
    expect run_command("cube.die -n 100 --plain") == run_command("cube.die -n 100")
  })
}

test "a throw that runs out of steps is counted as unsettled" with scenarios {
  with_tool(() => {
    expect counts("cube.die -n 9 --max-steps 1") == [0, 0, 0, 0, 0, 0, 9]
  })
}

test "a setting that's out of range is refused" with scenarios {
  setting = each("--bounce 1.1", "--bounce nan", "--friction -1", "--throws 0", "--max-steps 0")
  with_tool(() => {
    refused = run_command("cube.die {setting}")
    expect refused.exit_code == 2 and refused.stdout == ""
    expect refused.stderr.starts_with("odds: {setting.cut(' ').0}")
  })
}
