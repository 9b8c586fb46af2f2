// With so few values, many points are repeated, or share a line or a plane. Floats hold every
// product of them exactly, and any span of them divides the grid.
type Small = Int where 0 <= it <= 2

fn height(a: Vec3<F64>, b: Vec3<F64>, c: Vec3<F64>, point: Vec3<F64>) -> F64 {
  (b - a).cross(c - a).dot(point - a)
}

fn is_flat(points: [Vec3<F64>]) -> Bool {
  points.all(b => points.all(c => points.all(d => height(points[0], b, c, d) == 0.0)))
}

test "a hull is closed, and has every point inside it" (cells: List<(Small, Small, Small)>) {
  points = cells.first_items(30).map(((x, y, z)) => vec3(F64(x), F64(y), F64(z)))
  triangles = Hull.of(points)?.triangles else {
    expect is_flat(points)
    return
  }

  edges = triangles.flat_map(triangle => triangle.edges().map(edge => edge))
  expect triangles.size >= 4
  for (from, to) in edges { expect edges.count(edge => edge == (to, from)) == 1 }
  for Triangle { a, b, c } in triangles {
    heights = points.map(point => height(points[a], points[b], points[c], point))
    expect heights.max() == 0.0
    expect heights.any(each_height => each_height < 0.0)
  }
}

test "a cube has twelve triangles, at any size" {
  side = each(1e-300, 16.0, 1e30)
  points = List.filled_by(8, i => vec3(F64(i % 2), F64(i / 2 % 2), F64(i / 4)) * side)
  expect Hull.of(points)?.triangles.size == 12
}

test "two triangles that share an edge have an outline of four" {
  patch = [Triangle { a: 0, b: 1, c: 2 }, Triangle { a: 0, b: 2, c: 3 }]
  expect outline(patch) == [(0, 1), (1, 2), (2, 3), (3, 0)]
}
