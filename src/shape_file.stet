// Reads the shape format, which has a line such as `A 0 12.5 -3` for each corner of the die.
must only panic explicitly

import vectors { Vec3, vec3 }

// Inertia grows as the fifth power of a length, and this keeps it well inside a float's range.
const max_coordinate = 1e30

pub data Corner { name: Text, position: Vec3<F64> }

pub table Mistake | message: Str {
  wrong_fields    | "expected a corner's name and its three coordinates, as in `A 0 12.5 -3`"
  bad_name        | "a corner's name can only have the letters A to Z, digits and underscores"
  bad_coordinate  | "a coordinate has to be a number from -1e30 to 1e30"
  repeated_name   | "an earlier corner has the same name"
}

pub data BadLine { number: Int, mistake: Mistake }

BadLine is Shown {
  fn text(self) -> Text { "line {@number}: {@mistake.message}" }
}

pub fn parse(text: Str) -> List<Corner> {
  var corners = List<Corner>(), names = Set<Text>()
  for (number, content) in numbered_lines(text) {
    corner = parse_corner(content) catch mistake { fail BadLine { number, mistake } }
    if names.has(corner.name) { fail BadLine { number, mistake: :repeated_name } }
    names.add(corner.name)
    corners.push(corner)
  }

  corners
}

// Leaves out comments and blank lines. A game's file has the same rules for these, and for names.
pub fn numbered_lines(text: Str) -> List<(Int, Str)> {
  var lines = List<(Int, Str)>()
  for index, line in text.trim_prefix("\u{feff}").lines() {
    (content, _comment) = line.cut('#')
    if not content.is_blank() { lines.push((index + 1, content)) }
  }

  lines
}

pub fn is_name(word: Str) -> Bool {
  word.bytes.all(c => c.is_letter() or c.is_digit() or c == '_')
}

fn parse_corner(line: Str) -> Corner {
  [name, x, y, z] = line.words().list() else fail Mistake.wrong_fields
  if not is_name(name) { fail Mistake.bad_name }
  Corner { name, position: vec3(parse_coordinate(x), parse_coordinate(y), parse_coordinate(z)) }
}

fn parse_coordinate(word: Str) -> F64 {
  number = word.to_float() else fail Mistake.bad_coordinate
  if number.abs() <= max_coordinate { number } else { fail Mistake.bad_coordinate }
}
