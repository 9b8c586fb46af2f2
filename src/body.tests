import ./samples { Proportions, Sample, body_from, body_of, lying_on }
import ./shape_file { Corner }

test "a die that lies still on a face rests there" {
  solid = each(Sample.barrel, Sample.cube, Sample.d12, Sample.wedge).solid()
  die = body_from(solid)
  for face in 0..die.stances.size { expect die.resting_face(lying_on(solid, face)) == face }
}

test "a leaning block doesn't rest on either end" {
  solid = Sample.leaning.solid()
  die = body_from(solid)
  for index, face in solid.faces {
    is_end = solid.face_name(face) is "A B C D" | "E F G H"
    expect die.resting_face(lying_on(solid, index)) == if is_end { none } else { index }
  }
}

test "a cube isn't at rest in the air, on an edge, or with the energy to tip over" {
  cube = Sample.cube.solid()
  die = body_from(cube)
  flat = lying_on(cube, 0)
  edge_height = F32(2.0 / 3.0).sqrt()
  on_edge = (flat.up + lying_on(cube, 1).up).normalize_or_zero()
  tipping_speed = (2.0 * (edge_height - flat.height)).sqrt()
  sideways = lying_on(cube, 1).up

  expect die.resting_face(Motion { ..flat, height: 3.0 }) is none
  expect die.resting_face(Motion { ..flat, height: edge_height, up: on_edge }) is none
  expect die.resting_face(Motion { ..flat, velocity: sideways * tipping_speed }) is none
  expect die.resting_face(Motion { ..flat, spin: sideways * 1.5 }) is none
  expect die.resting_face(Motion { ..flat, velocity: sideways * (tipping_speed / 2.0) }) == 0
}

test "the file's unit of length makes no difference" {
  unit = each("e-29", "e0", "e29")
  die = body_of("A 0 0 0\nB 1{unit} 0 0\nC 0 2{unit} 0\nD 0 0 3{unit}")
  expected = body_of("A 0 0 0\nB 1 0 0\nC 0 2 0\nD 0 0 3")
  expect (die.inertia - expected.inertia).length() < 1e-6
  for index, corner in die.corners { expect (corner - expected.corners[index]).length() < 1e-6 }
}

// Corners near a coarse grid give slivers, and faces that are only just flat or only just bent.
type Cell = Int where 0 <= it <= 2
type Nudge = Int where -3 <= it <= 3

test "any shape is either refused or has its center inside every face" (
  points: List<(Cell, Cell, Cell, Nudge)>,
) {
  corners = List.filled_by(min(points.size, 30), index => {
    (x, y, z, nudge) = points[index]
    position = vec3(F64(x), F64(y), F64(z)) + vec3(0.001, -0.0007, 0.0004) * F64(nudge)
    Corner { name: "c{index}", position }
  })

  solid = Solid.new(corners) catch _ { return }
  mass = Mass.of(solid)
  for face in samples.face_averages(solid) {
    expect face.normal.dot(face.center - mass.center) > 0.0
  }

  die = Body.new(solid, mass)
  expect die.time_step > 0.0
  expect die.stances.has(:stands)
}

test "a thin die with a shallow ridge below its center has a face to rest on" {
  die = body_of("A 2 2 2\nB 2.002 1.9986 1.0008\nC 2.002 1.9986 0.0008\nD 0 1 1\nE 2 2 1\nF 1 1 1")
  expect die.stances.has(:stands)
}

// The airborne and the lying racks both rely on this.
test "a die's farthest corner is 1 from its center" (seed: Int, proportions: Proportions) {
  lengths = samples.drawn_body(seed, proportions).corners.map(corner => corner.length())
  expect lengths.max() is some(farthest) and farthest.is_near(1.0, 1e-6)
}

test "fine steps are those that a die gets anyway if it's balanced finely enough" {
  solid = samples.solid_of(each(samples.leaning_block(9.99), samples.frustum(3, 0.0, 2900.0)))
  expect body_from(solid, :fine) == body_from(solid)
}

test "fine steps are never longer, and change nothing else about a die" (seed: Int) {
  solid = samples.random_solid(seed) else return
  (usual, fine) = (body_from(solid), body_from(solid, :fine))
  expect usual.time_step / 8.0 <= fine.time_step <= usual.time_step
  expect Body { ..fine, time_step: usual.time_step } == usual
}
