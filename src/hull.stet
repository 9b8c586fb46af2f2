// Wraps a set of points in triangles, to make their convex hull.
//
// The points are rounded to a grid, so that which side of a triangle a point lies on is decided
// exactly. Dice have many corners in one plane, where floats could give contradictory answers.
import vectors { Vec3, vec3 }
import extra/space { Bounds }

// Indexes of points, which run counterclockwise when they're seen from outside.
pub data Triangle { a: Int, b: Int, c: Int }

pub fn Triangle.corners(self) -> [Int; 3] { [@a, @b, @c] }
pub fn Triangle.edges(self) -> [(Int, Int); 3] { [(@a, @b), (@b, @c), (@c, @a)] }

// Rounding may dent the hull by a cell, which has to be far less than it takes to tip the thinnest
// die. On a grid of this size, a product of three differences, taken six times, fits in an i128.
const grid_size = 1 << 40

type GridCoordinate = Int where 0 <= it <= grid_size
data GridPoint { x: GridCoordinate, y: GridCoordinate, z: GridCoordinate }

pub type Hull {
  pub readonly triangles: List<Triangle>,
  grid: List<GridPoint>,
  span: F64,  // the length of the grid's side
}

// Returns none if the points all lie in one plane.
pub fn Hull.of(points: [Vec3<F64>]) -> Hull? {
  bounds = Bounds.from_points(points)
  span = bounds.size().max_abs_component()
  if points.is_empty() or span == 0.0 { return none }

  grid = points.map(point => round_to_grid((point - bounds.low) / span))
  var triangles = try first_tetrahedron(grid)
  for index, point in grid {
    facing = triangles.filter(triangle => side(grid, triangle, point) > 0)
    triangles.retain(triangle => side(grid, triangle, point) <= 0)
    for (a, b) in outline(facing) { triangles.push(Triangle { a, b, c: index }) }
  }

  Hull { triangles, grid, span }
}

// Points out of the hull, and is as long as the triangle's area. It comes from the grid, because a
// sliver's points may face any way, or none, before they're rounded.
pub fn Hull.area_vector(self, triangle: Triangle) -> Vec3<F64> {
  (x, y, z) = cross_sides(@grid[triangle.a], @grid[triangle.b], @grid[triangle.c])
  cell = @span / F64(grid_size)
  vec3(F64(x), F64(y), F64(z)) * (cell * cell / 2.0)
}

pub fn Hull.normal(self, triangle: Triangle) -> Vec3<F64> {
  @area_vector(triangle).normalize() else panic("a hull's triangle has an area")
}

// Returns the edges that run around a patch of triangles.
pub fn outline(patch: [Triangle]) -> List<(Int, Int)> {
  var edges = Set<(Int, Int)>()
  for triangle in patch { edges.extend(triangle.edges()) }
  edges.keys().filter(((from, to)) => not edges.has((to, from)))
}

fn round_to_grid(share: Vec3<F64>) -> GridPoint {
  GridPoint { x: to_grid(share.x), y: to_grid(share.y), z: to_grid(share.z) }
}

fn to_grid(share: F64) -> GridCoordinate {
  (share * F64(grid_size)).round().to_int(0, grid_size) else panic("a point is out of its bounds")
}

fn first_tetrahedron(grid: [GridPoint]) -> List<Triangle>? {
  a = 0
  b = try grid.find_where(point => point != grid[a])
  c = try grid.find_where(point => cross_sides(grid[a], grid[b], point) != (0, 0, 0))
  d = try grid.find_where(point => side(grid, Triangle { a, b, c }, point) != 0)
  is_above = side(grid, Triangle { a, b, c }, grid[d]) > 0
  base = if is_above { Triangle { a, b: c, c: b } } else { Triangle { a, b, c } }

  var triangles: List<Triangle> = [base]
  for (from, to) in base.edges() { triangles.push(Triangle { a: to, b: from, c: d }) }
  triangles
}

// The result is positive if the point is outside the triangle's plane, and 0 if it's in it.
fn side(grid: [GridPoint], triangle: Triangle, point: GridPoint) -> i128 {
  origin = grid[triangle.a]
  (x, y, z) = cross_sides(origin, grid[triangle.b], grid[triangle.c])
  x * (point.x - origin.x) + y * (point.y - origin.y) + z * (point.z - origin.z)
}

fn cross_sides(a: GridPoint, b: GridPoint, c: GridPoint) -> (i128, i128, i128) {
  (ux, uy, uz) = (i128(b.x - a.x), i128(b.y - a.y), i128(b.z - a.z))
  (vx, vy, vz) = (i128(c.x - a.x), i128(c.y - a.y), i128(c.z - a.z))
  (uy * vz - uz * vy, uz * vx - ux * vz, ux * vy - uy * vx)
}
