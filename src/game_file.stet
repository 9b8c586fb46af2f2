// Reads the game format, which has lines such as `result hit 2: A B C D` and `reroll: *`.
import ./game { Game, Meaning, NamedTable, Result, Tolerance, Weight }
import ./model { Bounce, Friction, Table }
import ./pose { Stance }
import ./shape_file
import ./solid { Solid }

const default_tolerance = 2.0

pub table Mistake    | message: Str {
  unknown_line       | "a line has to start with `result`, `reroll`, `table` or `tolerance`"
  bad_result         | "expected a name, a weight and faces, as in `result hit 2: A B C, A B E`"
  bad_reroll         | "expected a colon and faces, as in `reroll: A B C, A B E`"
  bad_table          | "expected a name, a bounce and a friction, as in `table felt 0.2 0.6`"
  bad_tolerance      | "expected a number above 0 and up to 100, as in `tolerance 2.5`"
  bad_name           | "a name can only have the letters A to Z, digits and underscores"
  bad_weight         | "a weight has to be a whole number from 0 to 1000000"
  bad_bounce         | "the bounce has to be a number from 0 to 1"
  bad_friction       | "the friction has to be a number, 0 or more"
  repeated_result    | "an earlier result has the same name"
  repeated_reroll    | "there can only be one `reroll` line"
  repeated_table     | "an earlier table has the same name"
  repeated_tolerance | "there can only be one `tolerance` line"
  repeated_star      | "an earlier line has `*` too"
  star_not_alone     | "`*` has to be alone after the colon"
  bad_face           | "a face has to be three or more different corners"
  no_such_face       | "no face has all of the corners"
  several_faces      | "more than one face has the corners"
  repeated_face      | "a face is listed twice"
}

// A mistake, and the face that it's about, if any.
pub data Problem { mistake: Mistake, face: Text = "" }

pub type BadGame = bad_line(Int, Problem) | no_weight | left_out(List<Text>)

pub BadGame is Shown {
  fn text(self) -> Text {
    match self {
      :bad_line(number, problem) => {
        face = if problem.face.is_empty() { "" } else { ": {problem.face}" }
        "line {number} of the game: {problem.mistake.message}{face}"
      }
      :no_weight => "the game needs a result whose weight is above 0"
      :left_out(faces) =>
        "the game leaves out {faces.size.with_noun("face", "faces")}: {faces.join(", ")}"
    }
  }
}

// Takes the die, and the stance of each of its faces.
pub fn parse(text: Str, solid: Solid, stances: [Stance]) -> Game {
  require stances.size == solid.faces.size

  var draft = Draft { listed: List<Meaning?>.filled(solid.faces.size, none) }
  for (number, line) in shape_file.numbered_lines(text) {
    draft.add_line(line, solid) catch problem { fail BadGame.bad_line(number, problem) }
  }

  game = Game {
    results: draft.results,
    meanings: draft.listed.map(meaning => meaning else draft.star else :left_out),
    tables: draft.tables.map((name, table) => NamedTable { name, table }),
    tolerance: draft.tolerance else default_tolerance,
  }

  if game.total_weight() == 0 { fail BadGame.no_weight }

  var left_out = List<Text>()
  for index, face in solid.faces {
    if game.meanings[index] is :left_out and stances[index] is not :tips_over {
      left_out.push(solid.face_name(face))
    }
  }

  if not left_out.is_empty() { fail BadGame.left_out(left_out) }
  game
}

// What the lines have said so far.
type Draft {
  listed: List<Meaning?>,  // for each face
  star: Meaning? = none,   // for the faces that no line lists
  results: List<Result> = [],
  has_reroll: Bool = false,
  tables: Map<Text, Table> = Map(),
  tolerance: Tolerance? = none,
}

fn Draft.add_line(edit self, line: Str, solid: Solid) {
  (head, faces) = line.cut(':')
  match (head.words().list(), faces) {
    (["result", name, weight], some(list)) => @add_faces(list, @add_result(name, weight), solid)
    (["reroll"], some(list)) => @add_faces(list, @add_reroll(), solid)
    (["table", name, bounce, friction], none) => @add_table(name, bounce, friction)
    (["tolerance", points], none) => @set_tolerance(points)
    (["result", ..], _) => fail Problem { mistake: :bad_result }
    (["reroll", ..], _) => fail Problem { mistake: :bad_reroll }
    (["table", ..], _) => fail Problem { mistake: :bad_table }
    (["tolerance", ..], _) => fail Problem { mistake: :bad_tolerance }
    else => fail Problem { mistake: :unknown_line }
  }
}

fn Draft.add_result(edit self, name: Str, weight_word: Str) -> Meaning {
  if not shape_file.is_name(name) { fail Problem { mistake: :bad_name } }
  if @results.any(earlier => earlier.name == name) { fail Problem { mistake: :repeated_result } }
  weight = parse_weight(weight_word) else fail Problem { mistake: :bad_weight }
  @results.push(Result { name, weight })
  :result(@results.size - 1)
}

fn Draft.add_reroll(edit self) -> Meaning {
  if @has_reroll { fail Problem { mistake: :repeated_reroll } }
  @has_reroll = true
  :reroll
}

fn Draft.add_table(edit self, name: Str, bounce_word: Str, friction_word: Str) {
  if not shape_file.is_name(name) { fail Problem { mistake: :bad_name } }
  if @tables.has(name) { fail Problem { mistake: :repeated_table } }
  bounce = parse_bounce(bounce_word) else fail Problem { mistake: :bad_bounce }
  friction = parse_friction(friction_word) else fail Problem { mistake: :bad_friction }
  @tables[name] = Table { bounce, friction }
}

fn Draft.set_tolerance(edit self, word: Str) {
  if @tolerance is not none { fail Problem { mistake: :repeated_tolerance } }
  points = parse_tolerance(word) else fail Problem { mistake: :bad_tolerance }
  @tolerance = points
}

fn Draft.add_faces(edit self, list: Str, meaning: Meaning, solid: Solid) {
  if list.trim() == "*" {
    if @star is not none { fail Problem { mistake: :repeated_star } }
    @star = meaning
    return
  }

  if list.has('*') { fail Problem { mistake: :star_not_alone } }
  for corners in list.split(',') {
    face = find_face(corners.words().list(), solid)
    if @listed[face] is not none {
      fail Problem { mistake: :repeated_face, face: solid.face_name(solid.faces[face]) }
    }

    @listed[face] = meaning
  }
}

fn find_face(corners: [Str], solid: Solid) -> Size {
  face = corners.join(" ")
  if corners.size < 3 or Set.of(corners).size < corners.size {
    fail Problem { mistake: :bad_face, face }
  }

  match solid.faces_meant_by(corners) {
    [only] => only
    [] => fail Problem { mistake: :no_such_face, face }
    else => fail Problem { mistake: :several_faces, face }
  }
}

fn parse_weight(word: Str) -> Weight? { Weight.of(try word.to_int()) }
fn parse_tolerance(word: Str) -> Tolerance? { Tolerance.of(try word.to_float()) }

// These round straight to an F32, as the options do, or a table's counts could differ from theirs.
fn parse_bounce(word: Str) -> Bounce? { Bounce.of(try word.to_f32()) }
fn parse_friction(word: Str) -> Friction? { Friction.of(try word.to_f32()) }
