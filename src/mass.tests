import extra/space { Quat }
import ./samples { Sample, solid_of }
import ./shape_file { Corner }

type Side = Int where 1 <= it <= 40

fn is_close(a: Vec3<F64>, b: Vec3<F64>) -> Bool { (a - b).length() < 1e-8 }

fn ascending(v: Vec3<F64>) -> Vec3<F64> {
  sorted = [v.x, v.y, v.z].sorted_by(part => part)
  vec3(sorted[0], sorted[1], sorted[2])
}

test "a box has the textbook's inertia, wherever it is and however it's turned" (
  sides: (Side, Side, Side),
  turn: (i8, i8, i8),
  place: (i8, i8, i8),
) {
  (a, b, c) = (F64(sides.0), F64(sides.1), F64(sides.2))
  rotation = Quat.from_rotation_vector(vec3(F64(turn.0), F64(turn.1), F64(turn.2)))
  center = vec3(F64(place.0), F64(place.1), F64(place.2))
  corners = List.filled_by(8, i => {
    offset = (vec3(F64(i % 2), F64(i / 2 % 2), F64(i / 4)) - 0.5) * vec3(a, b, c)
    Corner { name: "c{i}", position: center + rotation.rotate(offset) }
  })

  mass = Mass.of(Solid.new(corners))
  expected = vec3(b * b + c * c, a * a + c * c, a * a + b * b) / 12
  expect (mass.volume - a * b * c).abs() < 1e-8
  expect is_close(mass.center, center)
  expect is_close(ascending(mass.moments), ascending(expected))
  expect is_close(mass.axes.x.cross(mass.axes.y), mass.axes.z)

  // The moment about the box's own first axis follows from the principal ones.
  axis = mass.along_axes(rotation.rotate(vec3(1.0, 0.0, 0.0)))
  expect (axis.dot(mass.moments * axis) - expected.x).abs() < 1e-8
}

test "a wedge's center is a third of the way from its thick end" {
  mass = Mass.of(Sample.wedge.solid())
  expect (mass.volume - 24.0 * 16.0 * 14.0 / 2.0).abs() < 1e-8
  expect is_close(mass.center, vec3(8.0, 8.0, 14.0 / 3.0))
}

test "a pyramid's center is a quarter of the way up, and isn't the average of its corners" {
  mass = Mass.of(solid_of("A -1 -1 0\nB 1 -1 0\nC 1 1 0\nD -1 1 0\nE 0 0 4"))
  sideways = 4.0 / 20.0 + 3.0 * 16.0 / 80.0
  expect is_close(mass.center, vec3(0.0, 0.0, 1.0))
  expect is_close(ascending(mass.moments), vec3(4.0 / 10.0, sideways, sideways))
}
