// Works out a convex solid's faces from its corners.
import vectors { Vec3 }
import extra/space { Bounds }
import ./hull { Hull, Triangle }
import ./shape_file { Corner }

// Coordinates are typed with few digits, so a corner counts as part of a face if it's this close to
// its plane. Both of these are shares of the die's length.
const flatness_tolerance = 0.001
const min_thickness = 0.005

pub data Face {
  corners: List<Int>,  // indexes of the solid's points, in the order of the shape file
  edges: List<(Int, Int)>,
  normal: Vec3<F64>,  // points out of the solid, and has a length of 1
  center: Vec3<F64>,
}

pub type Solid {
  pub readonly names: List<Text>,
  pub readonly points: List<Vec3<F64>>,
  pub readonly triangles: List<Triangle>,
  pub readonly faces: List<Face>,
  pub readonly length: F64,  // the longest side of the box around it
}

pub type NotSolid = too_few_corners | too_small | too_thin | dented(Text)

pub NotSolid is Shown {
  fn text(self) -> Text {
    match self {
      :too_few_corners => "a die needs at least four corners"
      :too_small => "the corners are all within 1e-30 of each other"
      :too_thin => "the die is flat: it has to be at least 1/200 as thick as it is long"
      :dented(name) => "corner {name} is inside the die, which has to be convex"
    }
  }
}

pub fn Solid.new(corners: [Corner]) -> Solid {
  if corners.size < 4 { fail NotSolid.too_few_corners }
  points = corners.map(corner => corner.position)
  length = Bounds.from_points(points).size().max_abs_component()
  if length < 1e-30 { fail NotSolid.too_small }  // Its inertia would be too small for a float.

  surface = Hull.of(points) else fail NotSolid.too_thin
  faces = find_faces(points, surface, length)
  on_surface = Set.of(faces.flat_map(face => face.corners))
  for index, corner in corners {
    if not on_surface.has(index) { fail NotSolid.dented(corner.name) }
  }

  names = corners.map(corner => corner.name)
  Solid { names, points, triangles: surface.triangles, faces, length }
}

pub fn Solid.face_name(self, face: Face) -> Text {
  face.corners.map(index => @names[index]).join(" ")
}

// Joins the triangles that share a plane. Each face starts from the largest triangle that's left,
// since rounded coordinates tilt its plane the least.
fn find_faces(points: [Vec3<F64>], surface: Hull, length: F64) -> List<Face> {
  var remaining = surface.triangles.sorted_by(triangle => surface.area_vector(triangle).length())
  var faces = List<Face>()
  while remaining.last() is some(largest) {
    outward = surface.area_vector(largest).normalize() else panic("a triangle has an area")
    depths = points.map(point => outward.dot(points[largest.a] - point))
    if depths.all(depth => depth < min_thickness * length) { fail NotSolid.too_thin }

    is_in_plane = depths.map(depth => depth.abs() <= flatness_tolerance * length)
    patch = remaining.filter(triangle => has_only(triangle, is_in_plane))
    remaining.retain(triangle => not has_only(triangle, is_in_plane))
    faces.push(face_of(points, surface, patch, is_in_plane))
  }

  faces.sort_by(face => face.corners[..])
  faces
}

fn has_only(triangle: Triangle, is_in_plane: [Bool]) -> Bool {
  is_in_plane[triangle.a] and is_in_plane[triangle.b] and is_in_plane[triangle.c]
}

fn face_of(points: [Vec3<F64>], surface: Hull, patch: [Triangle], is_in_plane: [Bool]) -> Face {
  var corners = List<Int>()
  for index, is_on_face in is_in_plane {
    if is_on_face { corners.push(index) }
  }

  var outward = Vec3.zero<F64>(), weighted_center = Vec3.zero<F64>(), area = 0.0
  for triangle in patch {
    part = surface.area_vector(triangle)
    middle = (points[triangle.a] + points[triangle.b] + points[triangle.c]) / 3
    outward += part
    weighted_center += middle * part.length()
    area += part.length()
  }

  normal = outward.normalize() else fail NotSolid.too_thin
  Face { corners, edges: hull.outline(patch), normal, center: weighted_center / area }
}
