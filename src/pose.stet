// Finds the ways that a die can lie on each face, and how easily it's tipped off.
//
// A face may be slightly bent, so this goes by the triangles that it's made of. Corners are given
// from the center of mass, which is always at least as high as the surface below it is far.
import vectors { Vec3 }
import extra/space/shapes
import ./hull { Triangle }

// A way for a die to lie still, to which it returns after a small enough nudge.
pub data Pose {
  down: Vec3<F64>,      // has a length of 1
  height: F64,          // of the center
  tipping_height: F64,  // how high the center has to rise for the die to leave the face
  area: F64,            // of the triangle that it lies on
}

pub fn Pose.lift(self) -> F64 { @tipping_height - @height }

pub type Stance = stands | barely_stands | tips_over

// A die barely stands if a tilt of fewer degrees than this would tip it off.
const min_tilt = 0.25

// A pose with less than this share of another's area is on a tiny bevel or tip that was joined to
// the face, and says nothing of how firmly the die lies on the face itself.
const min_area_share = 0.01

// Distances that differ by less than this are the same, but for rounding.
const rounding = 1e-12

// Takes a face's poses, and leaves out those on a tiny bevel or tip.
pub fn broad(poses: [Pose]) -> List<Pose> {
  widest = poses.max_by(pose => pose.area) else return []
  poses.filter(pose => pose.area >= min_area_share * widest.area)
}

pub fn stance(poses: [Pose]) -> Stance {
  if poses.is_empty() { return :tips_over }

  is_barely =
    broad(poses).any(pose => pose.height > pose.tipping_height * min_tilt.to_radians().cos())
  if is_barely { :barely_stands } else { :stands }
}

// A die can lie on a point of its surface that's nearer to its center than all the points around.
pub fn find_all(corners: [Vec3<F64>], face: [Triangle]) -> List<Pose> {
  origin = Vec3.zero<F64>()
  face.filter_map(triangle => {
    foot = nearest_point(corners, triangle, origin)
    slopes_away = face.any(other => {
      (nearest_point(corners, other, foot) - foot).length() < rounding
        and nearest_point(corners, other, origin).length() < foot.length() - rounding
    })

    if slopes_away { return none }

    // The hull is rounded to a grid, so a corner may be a hair lower than the foot.
    down = foot / foot.length()
    height = corners.map(corner => corner.dot(down)).max() else panic("a solid has corners")
    (a, b, c) = (corners[triangle.a], corners[triangle.b], corners[triangle.c])
    area = (b - a).cross(c - a).length() / 2.0
    pose = Pose { down, height, area, tipping_height: tipping_height(corners, face, triangle) }
    if height < pose.tipping_height - rounding { pose } else { none }
  })
}

// Spreads out from a triangle, always over the lowest edge, until that leads off the face.
fn tipping_height(corners: [Vec3<F64>], face: [Triangle], start: Triangle) -> F64 {
  var reached: List<Triangle> = [start], highest = 0.0
  loop {
    edges = hull.outline(reached)
    (from, to) = edges.min_by(edge => height_on(corners, edge)) else panic("a face has edges")
    highest = max(highest, height_on(corners, (from, to)))
    reached.push(face.first_where(triangle => triangle.edges().has((to, from))) else return highest)
  }
}

// Above an edge, the center is as high as the edge is far from it.
fn height_on(corners: [Vec3<F64>], edge: (Int, Int)) -> F64 {
  shapes.closest_point_on_segment(Vec3.zero(), corners[edge.0], corners[edge.1]).length()
}

fn nearest_point(corners: [Vec3<F64>], triangle: Triangle, to: Vec3<F64>) -> Vec3<F64> {
  shapes.closest_point_on_triangle(
    to,
    corners[triangle.a],
    corners[triangle.b],
    corners[triangle.c],
  )
}
