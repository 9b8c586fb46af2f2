// These tests run the real main on a simulated machine.
import server/scenarios { CommandResult, run_command, write_file }
import ./samples { Awkward, Sample, leaning_block }

const cube: Str = embed "../dice/cube.die"

fn with_tool(scene: fn()) {
  scenarios.run(main, autostart: false, files: [("cube.die", cube)], scene)
}

fn refusal(exit_code: u8, message: Str) -> CommandResult {
  CommandResult { exit_code, stderr: "odds: {message}\n" }
}

test "a die is read from a file or from standard input" with scenarios {
  with_tool(() => {
    from_file = run_command("cube.die -n 50")
    expect from_file.exit_code == 0 and from_file.stderr == ""
    expect from_file.stdout.starts_with("A die with 8 corners and 6 faces\n")
    expect from_file.stdout.contains("\n50 throws, with bounce 0.4, friction 0.4 and seed 1\n")
    expect run_command("- -n 50", input: cube) == from_file
  })
}

test "a file that's missing or has a mistake is refused" with scenarios {
  with_tool(() => {
    expect run_command("x") == refusal(2, "\"x\": no such file or folder")
    expect run_command("-", input: "A 0 0 0\nA 1 1 1")
      == refusal(1, "line 2: an earlier corner has the same name")
    expect run_command("-", input: cube + "X 8 8 8")
      == refusal(1, "corner X is inside the die, which has to be convex")
  })
}

test "a die that's too thin, or only slightly dented, is refused" with scenarios {
  with_tool(() => {
    expect run_command("-", input: "A 0 0 0\nB 100 0 0\nC 0 100 0\nD 0 0 0.4\n")
      == refusal(1, "the die is flat: it has to be at least 1/200 as thick as it is long")
    expect run_command("-", input: cube + "X 8 8 0.1")
      == refusal(1, "corner X is inside the die, which has to be convex")
  })
}

test "a cube with one high corner has six faces, in a file from a Windows editor" with scenarios {
  die = "# One corner is a little high.\r\n\r\nA 0 0 0\r\nB 16 0 0\r\nC 16 16 0\r\nD 0 16 0\r\n"
    + "E 0 0 16\r\nF 16 0 16\r\nG 16 16 16.05  # here\r\nH 0 16 16\r\n"
  with_tool(() => {
    expect run_command("- -n 600", input: die).stdout == """
      A die with 8 corners and 6 faces
      Volume: 4100
      Center of mass: 8.00, 8.00, 8.01
      Principal moments of inertia, per unit of mass: 42.65, 42.71, 42.72

      600 throws, with bounce 0.4, friction 0.4 and seed 1

      Throws   Share  Std. error      95% interval  Face down
         109  18.17%       1.57%  15.29% to 21.45%  A B C D
          94  15.67%       1.48%  12.98% to 18.79%  A B E F
         117  19.50%       1.62%  16.53% to 22.86%  A D E H
          88  14.67%       1.44%  12.06% to 17.72%  B C F G
         106  17.67%       1.56%  14.82% to 20.92%  C D G H
          86  14.33%       1.43%  11.76% to 17.36%  E F G H
           0   0.00%       0.00%   0.00% to  0.64%  (unsettled)

      Real materials may behave differently. These are the odds of a rigid die of even density, with
      sharp corners, on a simulated table. The errors above are only those of sampling, and leave out
      the model's own, so roll a prototype before you pay for a mold.

      """
  })
}

// Returns the first column of the table: a count for each face, and then the unsettled throws.
fn counts(arguments: Str) -> List<Int> {
  report = run_command(arguments).stdout
  report.lines()
    .filter(line => line.contains("%  "))
    .filter_map(line => { (try line.words().first()).replace(",", "").to_int() })
}

test "each setting changes the counts, which still add up to the throws" with scenarios {
  setting = each("--seed -2", "--bounce 0.8", "--friction 1.5", "--max-steps 400", "--fine")
  with_tool(() => {
    changed = counts("cube.die -n 100 {setting}")
    expect changed.size == 7 and changed.sum() == 100
    expect changed != counts("cube.die -n 100")
  })
}

test "--plain prints the same report" with scenarios {
  options = each("-n 100", "-n 20 --fine")
  with_tool(() => {
    expect run_command("cube.die {options} --plain") == run_command("cube.die {options}")
  })
}

test "--help describes --fine" with scenarios {
  with_tool(() => {
    expect run_command("--help").stdout
      .lines()
      .any(line => line.contains("--fine") and line.contains("shortest time steps"))
  })
}

test "a throw that runs out of steps is counted as unsettled" with scenarios {
  with_tool(() => {
    expect counts("cube.die -n 9 --max-steps 1") == [0, 0, 0, 0, 0, 0, 9]
  })
}

test "a setting that's out of range is refused" with scenarios {
  setting = each("--bounce 1.1", "--bounce nan", "--friction -1", "--throws 0", "--max-steps 0")
  with_tool(() => {
    refused = run_command("cube.die {setting}")
    expect refused.exit_code == 2 and refused.stdout == ""
    expect refused.stderr.starts_with("odds: {setting.cut(' ').0}")
  })
}

// Returns the last column of a report's table, for a run in which no throw has settled.
fn labels(report: Str) -> Text {
  rows = report.lines()
    .filter(line => line.starts_with("     0    0.00%       0.00%    0.00% to 16.11%  "))
  rows.map(row => row.cut_text("16.11%  ").1 else panic("the row has no label")).join(", ")
}

fn unsettled_report(die: Str, options: Str = "--max-steps 32") -> Text {
  report = run_command("- -n 20 {options}", input: die).stdout
  expect report.contains("\n    20  100.00%       0.00%  83.89% to 100.00%  (unsettled)\n")
  expect report.contains("a face that barely stands") == report.contains("(barely stands)")
  report
}

test "a face only tips over if the die can't stand on it, even if it's bent" with scenarios {
  with_tool(() => {
    expect labels(unsettled_report(Awkward.shard.file()))
      == "A B C, A B E, A C D (tips over), A D G, A E G, B C F, B E F, C D G (tips over), "
        + "C F G (tips over), E F G (tips over)"
    expect labels(unsettled_report(Awkward.chip.file(), "--friction 0 --max-steps 6400"))
      == "A B C, A B D, A C F (tips over), A D G, A F G, B C G, B D E (tips over), "
        + "B E G (tips over), C F G (tips over), D E G (tips over)"
    expect labels(unsettled_report(Awkward.blade.file(), "--max-steps 32 --plain"))
      == "A B C, A B G H, A C F (tips over), A D F (tips over), A D H (tips over), "
        + "B C E (tips over), B E G (tips over), C E I (tips over), C F I (tips over), "
        + "D F J (tips over), D H J (tips over), E G K (tips over), E I K (tips over), "
        + "F I J (tips over), G H K (tips over), H J K (tips over), I J K"
  })
}

test "a slender die with a short ridge stands on the sides beside it" with scenarios {
  with_tool(() => {
    expect labels(unsettled_report(Awkward.roof.file()))
      == "A B C D, A C E (tips over), A D E (tips over), B C F (tips over), B D F (tips over), "
        + "C E F, D E F"
  })
}

test "a block stands on its ends, then barely stands, then tips over as it leans" with scenarios {
  (lean, mark) = each((9.9, ""), (9.96, " (barely stands)"), (10.1, " (tips over)"))
  with_tool(() => {
    expect labels(unsettled_report(leaning_block(lean)))
      == "A B C D{mark}, A B E F, A D E H, B C F G, C D G H, E F G H{mark}"
  })
}

test "the report says that unsettled throws may be on a face that barely stands" with scenarios {
  with_tool(() => {
    expect unsettled_report(Awkward.gem.file()) == """
      A die with 12 corners and 19 faces
      Volume: 3308
      Center of mass: -0.22, -1.59, 0.77
      Principal moments of inertia, per unit of mass: 29.50, 43.23, 50.11

      20 throws, with bounce 0.4, friction 0.4 and seed 1

      Throws    Share  Std. error       95% interval  Face down
           0    0.00%       0.00%    0.00% to 16.11%  A B D L
           0    0.00%       0.00%    0.00% to 16.11%  A B I (tips over)
           0    0.00%       0.00%    0.00% to 16.11%  A E H
           0    0.00%       0.00%    0.00% to 16.11%  A E I
           0    0.00%       0.00%    0.00% to 16.11%  A H L
           0    0.00%       0.00%    0.00% to 16.11%  B D K (tips over)
           0    0.00%       0.00%    0.00% to 16.11%  B I K
           0    0.00%       0.00%    0.00% to 16.11%  C E I
           0    0.00%       0.00%    0.00% to 16.11%  C E J
           0    0.00%       0.00%    0.00% to 16.11%  C I K
           0    0.00%       0.00%    0.00% to 16.11%  C J K
           0    0.00%       0.00%    0.00% to 16.11%  D G J (tips over)
           0    0.00%       0.00%    0.00% to 16.11%  D G L (tips over)
           0    0.00%       0.00%    0.00% to 16.11%  D J K (tips over)
           0    0.00%       0.00%    0.00% to 16.11%  E F H (tips over)
           0    0.00%       0.00%    0.00% to 16.11%  E F J
           0    0.00%       0.00%    0.00% to 16.11%  F G H
           0    0.00%       0.00%    0.00% to 16.11%  F G J
           0    0.00%       0.00%    0.00% to 16.11%  G H L (barely stands)
          20  100.00%       0.00%  83.89% to 100.00%  (unsettled)

      Some throws didn't come to rest in time, so the faces' shares may be too low. Try more friction,
      less bounce or a higher --max-steps.
      They may also be lying on a face that barely stands, where more steps won't help.

      Real materials may behave differently. These are the odds of a rigid die of even density, with
      sharp corners, on a simulated table. The errors above are only those of sampling, and leave out
      the model's own, so roll a prototype before you pay for a mold.

      """
  })
}

// Runs the tool on a sample die and a game.
fn play(die: Sample, game: Str, options: Str = "") -> CommandResult {
  write_file("odds.game", game)
  run_command("- --game odds.game {options}", input: die.file())
}

test "a game's mistake or left-out faces are named, and there's no report" with scenarios {
  with_tool(() => {
    expect play(:wedge, "result hit 1: A B C D\nresult miss 1: B C E F, A B E, C D F\n")
      == refusal(1, "the game leaves out 1 face: A D E F")
    expect play(:wedge, "result hit 1: A B C D\nresult miss 1: B C E F, A B E\n")
      == refusal(1, "the game leaves out 2 faces: A D E F, C D F")
    expect play(:wedge, "result hit 1: A B C D\n\nresult miss 1: B C E F, D C A\nreroll: *\n")
      == refusal(1, "line 3 of the game: a face is listed twice: A B C D")
    expect play(:wedge, "result hit 0: *")
      == refusal(1, "the game needs a result whose weight is above 0")
    expect run_command("cube.die --game x") == refusal(2, "\"x\": no such file or folder")
  })
}

test "a game can name a flat face that's one degree from the next" with scenarios {
  with_tool(() => {
    write_file("drafted.die", samples.drafted)
    write_file("odds.game", "result a 1: A B D E\nresult b 1: A C D F\nreroll: *\n")
    played = run_command("drafted.die --game odds.game -n 1")
    expect played.exit_code == 0 and not played.stdout.contains("(tips over)")

    // Three of its corners mean the same face.
    write_file("odds.game", "result a 1: A B D E\nresult b 1: A B D\nreroll: *\n")
    refused = run_command("drafted.die --game odds.game")
    expect refused.exit_code == 1 and refused.stdout == ""
    expect refused.stderr.starts_with("odds: line 2 of the game: a face is listed twice: A B D E")
  })
}

test "an option for the table is refused if the game has one, even at its default" with scenarios {
  option = each("--bounce 0.4", "--friction 0.4")
  with_tool(() => {
    expect play(:cube, "result any 1: *\ntable felt 0.2 0.6\n", option)
      == refusal(2, "--bounce and --friction can't be used if the game has a table")
  })
}

// Returns the line about the run, the faces and any advice, from a report with no game.
fn faces_without_game(options: Str) -> Text {
  sections = run_command("cube.die {options}").stdout.split_text("\n\n").list()
  sections[1..sections.size - 1].join("\n\n")
}

test "each table has the faces of a run without the game, and of the plain version" with scenarios {
  options = each("-n 60 --seed 5", "-n 60 --max-steps 700", "-n 10 --fine")
  bounce = "0.50000002980232238769531250001"  // This rounds another way if it's first made an F64.
  game = "table z 0.7 0.2\nresult hit 1: A B C\nreroll: *\ntable a {bounce} 1"
  with_tool(() => {
    played = play(:cube, game, options)
    [_, first, second] = played.stdout.split_text("\n\nTable ").list() else panic("two tables")
    expect first.starts_with("z: " + faces_without_game("{options} --bounce 0.7 --friction 0.2"))
    expect second.starts_with(
      "a: " + faces_without_game("{options} --bounce {bounce} --friction 1")
    )
    expect play(:cube, game, "{options} --plain") == played
  })
}

test "a game with no table is played on the options' table" with scenarios {
  options = each("-n 30", "-n 30 --bounce 0.1", "-n 30 --friction 2")
  with_tool(() => {
    expect play(:cube, "result any 1: *", options).stdout
      .contains("\n\n{faces_without_game(options)}\n\n")
  })
}

test "--up-to prints the report of a run of the total that it ended on" with scenarios {
  set_time_limit(120s)
  (odds, options, total, verdict) = each(
    ("result any 1: *\ntolerance 50", "-n 21 --up-to 9223372036854775807", 21, "meets"),
    ("result any 1: *\ntolerance 50", "-n 20 --up-to 9223372036854775807", 40, "meets"),
    ("result any 1: *\ntolerance 15", "-n 5 --up-to 1000", 160, "meets"),
    ("result any 1: *\ntolerance 15", "-n 5 --up-to 70", 70, "meets"),
    ("result any 1: *\ntolerance 15", "-n 5 --up-to 41", 41, "can't tell"),
    ("result any 1: *\ntolerance 15", "-n 5 --up-to 5", 5, "can't tell"),
    ("result any 1: *\nresult none 1: A B C", "-n 5 --up-to 60", 60, "can't tell"),
    ("result any 1: *\nresult none 1: A B C", "-n 250 --up-to 5000", 1000, "misses"),
    ("result any 1: A B C\nreroll: *", "-n 1 --up-to 3", 3, "can't tell"),
  )
  game = "{odds}\ntable felt 0.2 0.6\ntable glass 0.5 0.3"
  with_tool(() => {
    played = play(:cube, game, "{options} {each("", "--plain")}")
    expect played.exit_code == 0 and played.stdout.contains("\nVerdict: {verdict}")
    expect played == play(:cube, game, "-n {total}")
  })
}

test "--up-to has to be a whole number that's no less than --throws" with scenarios {
  too_low = "can't be less than --throws"
  (options, reason) = each(
    ("--up-to 9999", too_low),
    ("--up-to 19 -n 20", too_low),
    ("-n 20000 --up-to 19999", too_low),
    ("-n 1 --up-to 0", too_low),
    ("--up-to -20000", too_low),
    ("--up-to 20000.5", "has to be an integer"),
    ("--up-to 1e6", "has to be an integer"),
    ("--up-to 9223372036854775808", "is out of range"),
  )
  with_tool(() => {
    expect play(
      :cube,
      "result low 1: A B C, A B F, A D H\nresult high 1: *\ntolerance 7\n",
      options,
    ) == refusal(2, "--up-to {reason} (see --help)")
  })
}

test "--up-to needs a game, and one with no mistake" with scenarios {
  with_tool(() => {
    expect run_command("cube.die --up-to {each(20_000, 5)}")
      == refusal(2, "--up-to can't be used without --game (see --help)")
    expect play(:wedge, "result hit 1: A B C A\nresult miss 1: *\n", "--up-to 20000")
      == refusal(1, "line 1 of the game: a face has to be three or more different corners: A B C A")
  })
}
