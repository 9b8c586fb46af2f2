test "comments, blank lines, tabs and a Windows editor's marks are skipped" {
  expect parse("\u{feff}# A die\r\n\r\nA 0 12.5 -3  # the tip\r\n\ttop_2\t1e1 0 0") == [
    Corner { name: "A", position: vec3(0.0, 12.5, -3.0) },
    Corner { name: "top_2", position: vec3(10.0, 0.0, 0.0) },
  ]
}

test "a mistake is reported with its line" {
  (line, mistake) = each(
    ("B 1 2", Mistake.wrong_fields),
    ("B 1 2 3 4", Mistake.wrong_fields),
    ("1.5 2 3 4", Mistake.bad_name),
    ("B 1,5 2 3", Mistake.bad_coordinate),
    ("B 1 nan 3", Mistake.bad_coordinate),
    ("B 1 2 inf", Mistake.bad_coordinate),
    ("B -1e31 2 3", Mistake.bad_coordinate),
    ("A 1 2 3", Mistake.repeated_name),
  )
  expected = BadLine { number: 3, mistake }
  _ = parse("A 0 0 0\n\n{line}\n") catch found {
    expect found == expected
    return
  }

  panic("the line was accepted")
}

test "the corners that are written are read back" (points: List<(i16, i16, i16)>) {
  var text = "", expected = List<Corner>()
  for index, (x, y, z) in points {
    position = vec3(F64(x), F64(y), F64(z)) / 10
    text.add("c{index} {position.x} {position.y} {position.z}\n")
    expected.push(Corner { name: "c{index}", position })
  }

  expect parse(text) == expected
}
