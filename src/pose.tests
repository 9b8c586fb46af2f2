import random
import ./mass { Mass }
import ./samples { Sample, solid_of }

fn stance_on(die: Str, name: Str) -> Stance {
  solid = solid_of(die)
  center = Mass.of(solid).center
  face = solid.faces.first_where(face => solid.face_name(face) == name) else panic("no such face")
  stance(find_all(solid.points.map(point => point - center), face.triangles))
}

test "a block barely stands from a quarter of a degree short of its balance" {
  // The center is 8 high, and half of what the lean lacks of 10 from the edge.
  (degrees, expected) = each(
    (0.251, Stance.stands),
    (0.249, Stance.barely_stands),
    (0.001, Stance.barely_stands),
    (-0.001, Stance.tips_over),
  )
  lean = (10.0 - 16.0 * F64.to_radians(degrees).tan()).to_fixed(4).to_float() else panic("a number")
  expect stance_on(samples.leaning_block(lean), "A B C D") == expected
}

test "rocking over a ridge in the middle of a face isn't tipping off it" {
  corners = each(
    "G 16 16 16",
    "G 16 16 16.00001",
    "G 16 16 16.05",
    "G 16 16 15.85",
    "G 16 16 16\nX 8 8 16",
    "G 16 16 16\nX 8 0 16",
    "G 16 16 16.05\nX 8 8 16.03",
  )
  die = Sample.cube.file().replace("G 16 16 16", corners)
  solid = solid_of(die)
  for face in solid.faces { expect stance_on(die, solid.face_name(face)) == :stands }
}

test "rocking over a ridge that parts two faces is tipping off" {
  // The ridge from F to X is 0.215 degrees away.
  die = Sample.cube.file().replace("G 16 16 16", "G 16 16 15.85") + "X 8 8 16.03"
  expect stance_on(die, "E F H X") == :barely_stands
}

test "a ridge is as good as the face's edge if the die rolls on from it" {
  // X and Y make a ridge across the base, and B and C are raised beyond it, by half a degree.
  block = "A 0 0 0\nX 9.97 0 0\nY 9.97 12 0\nD 0 12 0\nB 10 0 0.0003\nC 10 12 0.0003\n"
  top = "E 9.92 0 16\nF 19.92 0 16\nG 19.92 12 16\nH 9.92 12 16"
  expect stance_on(block + top, "A X Y D B C") == :barely_stands
  expect stance_on(samples.leaning_block(9.92), "A B C D") == :stands
}

test "a side is still firm if a tiny tip, on which the die barely stands, is joined to it" {
  nail = """
    A 0.5 0 0
    B -0.25 0.433 0
    C -0.25 -0.433 0
    D 0.05 0 100
    E -0.025 0.0433 100
    F -0.025 -0.0433 100
    """
  expect stance_on(nail, "A B D E F") == :stands
}

// On a needle, triangles that are many degrees apart can be flat enough to make one face.
test "a face that's firm on one of its triangles barely stands if it does so on another" {
  needle = """
    A -63.983 -0.357 0.583
    B 90.303 -0.25 0.25
    C 33.43 0.312 -0.833
    D -10.297 0.511 0.692
    E 32.36 0.591 0.463
    F -79.841 -0.432 -0.012
    G 75.792 0.217 0.576
    H -40.439 -0.013 -0.911
    I -93.093 -0.059 -0.354
    J 5.881 0.169 -0.967
    K -39.131 -0.597 -0.391
    L -94.736 -0.202 -0.151
    M -42.019 -0.514 0.554
    N 49.322 0.386 0.68
    O 91.458 0.039 0.399
    P 46.733 0.166 0.85
    Q 39.441 0.433 -0.69
    R -87.574 0.332 0.137
    """
  expect samples.body_of(needle).stances.has(:barely_stands)
}

test "no side tips over if the die stands on the narrow end of each" {
  expect not samples.body_of(samples.frustum(4, 0.06, 0.7)).stances.has(:tips_over)
}

test "a thin die stands on the faces beside a corner that's a hair inside an edge" {
  wafer = "A 10 0 0\nB 0 10 0\nC -10 0 0\nD 0 -10 0\nE 0 0 0.13\nF 0 0 -0.13\nX 0 2 0.10399"
  expect samples.body_of(wafer).stances == List.filled(8, Stance.stands)
}

test "a corner that adds nothing to a die doesn't change how it can lie" (seed: Int) {
  var rng = random.new(seed)

  // Any lower, and the sides would be within a degree, where they may be joined in several ways.
  die = samples.frustum(rng.between(3, 8), 0.0, 0.22 * F64(1e4).pow(rng.float().powi(3)))
  solid = solid_of(die)

  // It's on an edge, or just inside.
  edge = rng.choice(solid.triangles) else panic("no triangles")
  on_edge = solid.points[edge.a].mix(solid.points[edge.b], rng.float())
  spare = on_edge.mix(Mass.of(solid).center, F64(0.1).pow(3.0 + 13.0 * rng.float().powi(2)))

  expected = samples.body_of(die)
  found = samples.body_of(die + "X {spare.x} {spare.y} {spare.z}")
  expect found.stances == expected.stances
  for footing in found.footings {
    same = expected.footings.first_where(other => other.face == footing.face) else panic("no pose")
    expect (footing.lift - same.lift).abs() < same.lift / 1000.0
  }
}
