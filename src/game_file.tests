import random
import ./samples { Sample, body_from, solid_of }

// The wedge's faces are A B C D, A B E, A D E F, B C E F and C D F.
fn game_of(text: Str, die: Str = Sample.wedge.file()) -> Game {
  solid = solid_of(die)
  parse(text, solid, body_from(solid).stances)
}

fn refusal(text: Str, die: Str = Sample.wedge.file()) -> BadGame? {
  _ = game_of(text, die) catch BadGame(reason) { return reason }
  none
}

test "each face gets the meaning of the line that lists it, and `*` takes the rest" {
  game = game_of("reroll: *\nresult hit 2: A B C D\nresult miss 1000000: E C B, A B E")
  expect game.results
    == [Result { name: "hit", weight: 2 }, Result { name: "miss", weight: 1_000_000 }]
  expect game.meanings == [:result(0), :result(1), :reroll, :result(1), :reroll]
}

test "comments, blank lines, spacing and a Windows editor's marks make no difference" {
  expect game_of(
    "\u{feff}# A game: *\r\n\r\n\tresult 1_a 2 :A\tB C ,A B E # , C D F\r\nreroll:* \r\n"
  ) == game_of("result 1_a 2: A B C, A B E\nreroll: *")
}

test "`*` may mean no faces" {
  game = game_of("result any 1: *\nreroll: A B C, A B E, A D E, B C E, C D F")
  expect game.meanings.all(meaning => meaning is :reroll)
}

test "a mistake is reported with its line" {
  (line, mistake, face) = each(
    ("Result b 1: A B E", Mistake.unknown_line, ""),
    (": A B E", Mistake.unknown_line, ""),
    ("result b 1 A B E", Mistake.bad_result, ""),
    ("result b: A B E", Mistake.bad_result, ""),
    ("reroll A B E", Mistake.bad_reroll, ""),
    ("reroll 1: A B E", Mistake.bad_reroll, ""),
    ("result b-2 1: A B E", Mistake.bad_name, ""),
    ("result b -1: A B E", Mistake.bad_weight, ""),
    ("result b 1.5: A B E", Mistake.bad_weight, ""),
    ("result b 1000001: A B E", Mistake.bad_weight, ""),
    ("result a 1: A B E", Mistake.repeated_result, ""),
    ("reroll: A B E", Mistake.repeated_reroll, ""),
    ("result b 1: *", Mistake.repeated_star, ""),
    ("result b 1: A B E, *", Mistake.star_not_alone, ""),
    ("result b 1:", Mistake.bad_face, ""),
    ("result b 1: A B E,", Mistake.bad_face, ""),
    ("result b 1: A B", Mistake.bad_face, "A B"),
    ("result b 1: A B E A", Mistake.bad_face, "A B E A"),
    ("result b 1: A B F", Mistake.no_such_face, "A B F"),
    ("result b 1: A B X", Mistake.no_such_face, "A B X"),
    ("result b 1: D C A", Mistake.repeated_face, "A B C D"),
    ("result b 1: A B E, E B A", Mistake.repeated_face, "A B E"),
  )
  expect refusal("result a 1: A B C\nreroll: *\n\n{line}\n")
    == :bad_line(4, Problem { mistake, face })
}

test "tables keep the file's order, and may have a result's name" {
  game = game_of("table z 1 0\nresult a 1: *\ntolerance 100\ntable a 0 3e38  # glue")
  expect game.tolerance == 100.0
  expect game.tables == [
    NamedTable { name: "z", table: Table { bounce: 1.0, friction: 0.0 } },
    NamedTable { name: "a", table: Table { bounce: 0.0, friction: 3e38 } },
  ]
}

test "by default there are no tables, and the tolerance is two points" {
  game = game_of("result a 1: *")
  expect game.tables.is_empty() and game.tolerance == 2.0
}

test "a mistake in a table or the tolerance is reported with its line" {
  (lines, mistake) = each(
    ("\ntable felt 0.2", Mistake.bad_table),
    ("\ntable felt: 0.2 0.6", Mistake.bad_table),
    ("\ntable felt 0.2 0.6: *", Mistake.bad_table),
    ("\ntable félt 0.2 0.6", Mistake.bad_name),
    ("\ntable felt 1.01 0.6", Mistake.bad_bounce),
    ("\ntable felt -0.1 0.6", Mistake.bad_bounce),
    ("\ntable felt nan 0.6", Mistake.bad_bounce),
    ("\ntable felt 0.2 -1", Mistake.bad_friction),
    ("\ntable felt 0.2 1e39", Mistake.bad_friction),
    ("table felt 0.2 0.6\ntable felt 0.2 0.6", Mistake.repeated_table),
    ("\ntolerance", Mistake.bad_tolerance),
    ("\ntolerance 0", Mistake.bad_tolerance),
    ("\ntolerance 100.01", Mistake.bad_tolerance),
    ("\ntolerance 3%", Mistake.bad_tolerance),
    ("tolerance 2\ntolerance 2", Mistake.repeated_tolerance),
  )
  expect refusal("{lines}\nresult a 1: *") == :bad_line(2, Problem { mistake })
}

test "two faces with the same name can only be listed by `*`" {
  expect refusal("result a 1: A B C D", samples.twisted_wafer)
    == :bad_line(1, Problem { mistake: :several_faces, face: "A B C D" })
  expect game_of("result a 1: *", samples.twisted_wafer).meanings == [:result(0), :result(0)]
}

test "some result has to have a weight" {
  expect refusal(each("", "reroll: *", "result a 0: *")) == :no_weight
}

test "only a face that tips over may be left out" {
  sides = "result side 1: A B E, A D E, B C F, C D G"
  expect game_of(sides, samples.leaning_block(10.1)).meanings
    == [:left_out, :result(0), :result(0), :result(0), :result(0), :left_out]
  expect refusal(sides, samples.leaning_block(each(9.9, 9.96))) == :left_out(["A B C D", "E F G H"])
}

type Line = Size where it <= 3

test "the faces that are written are read back, in any order" (lines: [Line; 15], seed: Int) {
  crystal = Sample.crystal.solid()
  var rng = random.new(seed), lists = List.filled(4, List<Text>())
  for face, line in lines {
    var corners = crystal.faces[face].corners.map(corner => crystal.names[corner])
    rng.shuffle(edit corners)
    lists[line].push(corners.first_items(rng.between(3, 4)).join(" "))
  }

  var text: List<Text> = ["result r0 1: *"]
  for line in 1..=3 {
    head = if line == 3 { "reroll" } else { "result r{line} 1" }
    if not lists[line].is_empty() { text.push("{head}: {lists[line].join(", ")}") }
  }

  rng.shuffle(edit text)
  game = game_of(text.join("\n"), Sample.crystal.file())
  for face, line in lines {
    if line == 3 {
      expect game.meanings[face] is :reroll
    } else {
      expect game.meanings[face] is :result(index) and game.results[index].name == "r{line}"
    }
  }
}
