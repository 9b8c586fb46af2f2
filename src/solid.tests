import random { Rng }
import vectors { vec3 }
import ./samples { Sample, any_size, solid_of }

fn face_names(solid: Solid) -> List<Text> { solid.faces.map(face => solid.face_name(face)) }

test "a wedge has five faces" {
  wedge = Sample.wedge.solid()
  expect face_names(wedge) == ["A B C D", "A B E", "A D E F", "B C E F", "C D F"]
  base = samples.face_averages(wedge)[0]
  expect base.normal == vec3(0.0, 0.0, -1.0)
  expect base.center == vec3(12.0, 8.0, 0.0)
}

test "a dodecahedron with rounded coordinates has twelve pentagons" {
  expect Sample.d12.solid().faces.map(face => face.corners.size) == List.filled(12, 5)
}

test "each sample obeys Euler's formula" {
  solid = each(Sample.all).solid()
  edges = solid.faces.sum(face => hull.outline(face.triangles).size) / 2
  expect solid.points.size - edges + solid.faces.size == 2
}

test "a corner that's repeated, or is on an edge or a face, adds no face" {
  extra = each("X 0 0 0", "X 8 0 0", "X 8 -0.001 -0.001", "X 8 8 0", "X 8 8 0.01", "X 8 8 -0.004")
  expect solid_of(Sample.cube.file() + extra).faces.size == 6
  expect solid_of(extra + "\n" + Sample.cube.file()).faces.size == 6
}

test "a sliver between corners that are nearly in line faces outward" {
  solid = solid_of("""
    A 2.003 1.9979 2.0012
    B 1 1 0
    C 2.002 1.9986 2.0008
    D 0.001 1.9993 2.0004
    E 2.001 1.9993 2.0004
    F 2 2 2
    G 0.001 -0.0007 0.0004
    """)
  for face in samples.face_averages(solid) {
    for point in solid.points { expect face.normal.dot(point - face.center) < 0.01 }
  }
}

test "a face that's slightly bent is still one face" {
  bent = Sample.cube.file().replace("G 16 16 16", each("G 16 16 16.05", "G 16 16 15.85"))
  expect face_names(solid_of(bent)) == face_names(Sample.cube.solid())
}

test "a face keeps a narrow strip that lies in the plane of the next" {
  names = face_names(solid_of(samples.frustum(4, 0.06, 0.7)))
  for side in ["a0 a1 b0 b1", "a0 a3 b0 b3", "a1 a2 b1 b2", "a2 a3 b2 b3"] {
    expect names.any(name => side.words().all(corner => name.contains(corner)))
  }
}

test "a flat face is never divided between two faces" (seed: Int) {
  var rng = random.new(seed)
  sides = rng.between(3, 40)
  solid = solid_of(
    samples.frustum(sides, any_size(edit rng, 0.01, 10.0), any_size(edit rng, 0.5, 1000.0))
  )
  for face in solid.faces {
    for other in solid.faces {
      if other == face { continue }
      for normal in normals(solid, face) {
        expect normals(solid, other).all(theirs => (normal - theirs).length() > 1e-6)
      }
    }
  }
}

// Makes a barrel from rings of corners, whose sides turn by `degrees` at each ring.
fn barrel(edit rng: Rng, sides: Int, bands: Int, degrees: F64) -> List<Corner> {
  var radius = 10.0, z = 0.0, rings = samples.polygon("r0_", sides, radius, z)
  for band in 0..bands {
    slope = F64.to_radians(degrees * (F64(band) - F64(bands - 1) / 2.0))
    height = 3.0 + 5.0 * rng.float()
    radius -= height * slope.tan() / F64.to_radians(180.0 / F64(sides)).cos()
    z += height
    rings += samples.polygon("r{band + 1}_", sides, radius, z)
  }

  shape_file.parse(rings)
}

// Turns a die any way at all, and rounds its coordinates as a file would.
fn turned_and_rounded(edit rng: Rng, corners: [Corner], decimals: Int) -> Solid {
  x = vec3(rng.normal(), rng.normal(), rng.normal()).normalize_or_zero()
  y = x.cross(vec3(rng.normal(), rng.normal(), rng.normal())).normalize_or_zero()
  lines = corners.map(corner => {
    coordinates = [x, y, x.cross(y)].map(axis => axis.dot(corner.position).to_fixed(decimals))
    "{corner.name} {coordinates.join(" ")}"
  })

  solid_of(lines.join("\n"))
}

// Takes the corners of a face that was flat until they were rounded.
fn expect_whole(solid: Solid, flat: [Int]) {
  holders = solid.faces.filter(face => {
    face.triangles.any(triangle => triangle.corners().all(corner => flat.has(corner)))
  })

  expect holders.size == 1 and flat.all(corner => holders[0].corners.has(corner))
}

// Any limit on an angle is likely to be a round number, so some faces are made exactly that far
// apart, whether or not they're neighbors.
test "a flat face stays whole at any angle to the others, however it's turned and rounded" (
  seed: Int,
) {
  var rng = random.new(seed)
  (sides, bands) = (rng.between(3, 8), rng.between(2, 6))
  round_angle = F64(rng.between(1, 3)) / F64(rng.between(1, 4))
  degrees = if rng.chance(0.8) { round_angle } else { any_size(edit rng, 0.1, 5.0) }
  corners = barrel(edit rng, sides, bands, degrees)
  decimals = rng.between(4, 12)
  solid = turned_and_rounded(edit rng, corners, decimals)

  for end in [0, bands] {
    expect_whole(solid, List.filled_by(sides, side => end * sides + side))
  }

  for ring in 0..bands * sides by sides {
    for side in 0..sides {
      (first, next) = (ring + side, ring + (side + 1) % sides)
      expect_whole(solid, [first, next, first + sides, next + sides])
    }
  }
}

test "each side of a cylinder stays whole, even if they're one degree apart" {
  set_time_limit(120s)
  var rng = random.new(1)
  solid = turned_and_rounded(edit rng, shape_file.parse(samples.frustum(360, 10.0, 12.0)), 12)
  for side in 0..360 {
    next = (side + 1) % 360
    expect_whole(solid, [side, next, side + 360, next + 360])
  }
}

// Either answer would keep the rules, but a game names a die's faces, so they mustn't change.
test "two faces that are one degree apart to the last bit stay as they've been reported" {
  names = face_names(solid_of("""
    A -9.175294897 1.974234027 -3.452008626
    B 2.688121481 -9.433665866 1.944209668
    C 0.077800112 -8.795104829 9.481083121
    D -10.572272698 -6.393701524 9.726175496
    E -1.249032609 -8.399768689 13.233845340
    F -12.802703980 -5.596619938 16.314782554
    G 2.891332623 -0.100366505 21.284586816
    """))
  expect names.has("C D E") and names.has("D E F")
}

fn normals(solid: Solid, face: Face) -> List<Vec3<F64>> {
  face.triangles.filter_map(triangle => {
    a = solid.points[triangle.a]
    (solid.points[triangle.b] - a).cross(solid.points[triangle.c] - a).normalize()
  })
}

test "a roller keeps all its sides, and a small flat top stays a face of its own" {
  expect solid_of(samples.frustum(60, 10.0, 120.0)).faces.size == 62
  expect solid_of(samples.frustum(100, 10.0, 42.0)).faces.size == 102
  expect face_names(solid_of(samples.frustum(4, 0.06, 0.7))).has("b0 b1 b2 b3")
}

test "a die with equal sides has a face for each, and for each end" (seed: Int) {
  var rng = random.new(seed)
  sides = rng.between(3, 120)
  side_per_radius = 2.0 * F64.to_radians(180.0 / F64(sides)).sin()

  // Every edge is at least 1/500 of the die's length, and bends by more than a degree.
  height = any_size(edit rng, F64(sides) / 20.0, min(1000.0, 5000.0 * side_per_radius))
  min_top = max(height, 20.0) / 500.0 / side_per_radius
  top = if rng.chance(0.5) { 10.0 } else { any_size(edit rng, min_top, 10.0) }

  var expected = List.filled_by(2, end => List.filled_by(sides, index => end * sides + index))
  for side in 0..sides {
    next = (side + 1) % sides
    expected.push([side, next, sides + side, sides + next].sorted())
  }

  found = solid_of(samples.frustum(sides, top, height)).faces.map(face => face.corners)
  expect found == expected.sorted()
}

test "a low point on a face splits it" {
  expect solid_of(Sample.cube.file() + "X 8 8 -0.1").faces.size == 9
}

test "a shape that isn't a convex solid is refused" {
  expect solid_of("") fails NotSolid.too_few_corners
  expect solid_of("A 0 0 0\nB 1 0 0\nC 0 1 0") fails NotSolid.too_few_corners
  expect solid_of("A 1 1 1\nB 1 1 1\nC 1 1 1\nD 1 1 1") fails NotSolid.too_small
  expect solid_of("A 0 0 0\nB 1 1 1\nC 2 2 2\nD 3 3 3") fails NotSolid.too_thin
  expect solid_of("A 0 0 0\nB 1 0 0\nC 0 1 0\nD 1 1 0") fails NotSolid.too_thin
  expect solid_of("A 0 0 0\nB 1 0 0\nC 0 1 0\nD 0 0 0.004") fails NotSolid.too_thin
  expect solid_of("A 1 0 0\nB 0 1 0\nC 0 0 1\nD 0.3 0.3 0.4") fails NotSolid.too_thin
  expect solid_of(Sample.cube.file() + "X 8 8 0.1") fails NotSolid.dented("X")
}

fn meant(solid: Solid, corners: Str) -> List<Text> {
  solid.faces_meant_by(corners.words().list()).map(index => solid.face_name(solid.faces[index]))
}

test "corners in any order mean the face that has them all" {
  wedge = solid_of(Sample.wedge.file() + "spare 12 8 0\n")
  expect meant(wedge, "D B C A") == ["A B C D"]
  expect meant(wedge, "E C B") == ["B C E F"]
  expect meant(wedge, each("A B F", "A B C D E", "A B c", "A B spare")).is_empty()
}

test "a face with exactly the corners comes before a larger one" {
  chip = solid_of("A 70 70 0.6\nB 30 50 0\nC 30 70 0\nD 0 60 0.6\nE 10 20 0")
  expect meant(chip, "B C E") == ["B C E"]
  expect meant(chip, "A C E") == ["A B C E"]
}

test "corners can mean several faces of a slightly bent die" {
  chip = solid_of("A 60 80 0\nB 80 80 0\nC 60 0 0.3\nD 50 90 0.6\nE 30 80 0.3")
  expect meant(chip, "A B E") == ["A B C E", "A B D E"]
  expect meant(solid_of(samples.twisted_wafer), "A B C D") == ["A B C D", "A B C D"]
}
