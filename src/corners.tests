import random
import vectors { vec3 }
import ./samples { Sample }

type CornerCount = Int where 4 <= it <= 50

// Coarse coordinates give many ties.
fn coarse_vector(edit rng: random.Rng) -> Vector {
  vec3(F32(rng.between(-2, 2)), F32(rng.between(-2, 2)), F32(rng.between(-2, 2)))
}

test "each lane gets the first of its lowest corners" (seed: Int, count: CornerCount) {
  var rng = random.new(seed)
  points = List.filled_by(count, _ => coarse_vector(edit rng))
  var up = Row3.of(points[0])
  for lane in 0..rows.width { up.set(lane, coarse_vector(edit rng)) }

  (corner, offset) = Corners.of(Body { ..Sample.cube.body(), corners: points }).lowest(up)
  for lane in 0..rows.width {
    expect corner.get(lane) == points.min_by(point => point.dot(up.get(lane)))
    expect offset.lanes[lane] == corner.get(lane).dot(up.get(lane))
  }
}
