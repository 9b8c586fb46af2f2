import random
import vectors { vec3 }
import ./samples { Sample }

type CornerCount = Int where 4 <= it <= 50

// Coarse coordinates give many ties.
fn coarse_vector(edit rng: random.Rng) -> Vector {
  vec3(F32(rng.between(-2, 2)), F32(rng.between(-2, 2)), F32(rng.between(-2, 2)))
}

test "each lane gets the first of its lowest corners" (seed: Int, count: CornerCount) {
  var rng = random.new(seed)
  points = List.filled_by(count, _ => coarse_vector(edit rng))
  var up = Row3.of(points[0])
  for lane in 0..rows.width { up.set(lane, coarse_vector(edit rng)) }

  (corner, offset) = Corners.of(Body { ..Sample.cube.body(), corners: points }).lowest(up)
  for lane in 0..rows.width {
    expect corner.get(lane) == points.min_by(point => point.dot(up.get(lane)))
    expect offset.lanes[lane] == corner.get(lane).dot(up.get(lane))
  }
}

test "no corner but the three lowest is below the offset that comes with them" (
  seed: Int,
  count: CornerCount,
) {
  var rng = random.new(seed)
  points = List.filled_by(count, _ => coarse_vector(edit rng))
  up = coarse_vector(edit rng) + vec3<F32>(0.0, 0.01, 0.1) * F32(rng.below(2))
  (a, b, c, others) =
    Corners.of(Body { ..Sample.cube.body(), corners: points }).three_lowest(Row3.of(up))

  low = points.filter(point => point.dot(up) < others.lanes[0] - 0.001)
  expect [a, b, c].map(corner => corner.get(0)) == List.filled(3 - low.size, points[0]) + low
  expect others.lanes[0].is_near(points.map(point => point.dot(up)).sorted_by(x => x)[3], 0.001)
}
