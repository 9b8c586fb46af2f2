// Works out a convex solid's faces from its corners.
import vectors { Vec3 }
import extra/space { Bounds }
import ./hull { Hull, Triangle }
import ./shape_file { Corner }

// Coordinates are typed with few digits, so a corner counts as part of a face if it's this close to
// its plane. Both of these are shares of the die's length.
const flatness_tolerance = 0.001
const min_thickness = 0.005

// A face that's bent by less than this many degrees is still one face. Otherwise a slightly wrong
// corner would split it by a ridge, on which the die could balance without resting on either half.
const max_bend = 1.0

pub data Face {
  corners: List<Int>,         // indexes of the solid's points, in the order of the shape file
  triangles: List<Triangle>,  // which may not be quite in one plane
  normal: Vec3<F64>,          // points out of the solid, and has a length of 1
  center: Vec3<F64>,
}

pub type Solid {
  pub readonly names: List<Text>,
  pub readonly points: List<Vec3<F64>>,
  pub readonly triangles: List<Triangle>,
  pub readonly faces: List<Face>,
  pub readonly length: F64,  // the longest side of the box around it
}

pub type NotSolid = too_few_corners | too_small | too_thin | dented(Text)

pub NotSolid is Shown {
  fn text(self) -> Text {
    match self {
      :too_few_corners => "a die needs at least four corners"
      :too_small => "the corners are all within 1e-30 of each other"
      :too_thin => "the die is flat: it has to be at least 1/200 as thick as it is long"
      :dented(name) => "corner {name} is inside the die, which has to be convex"
    }
  }
}

pub fn Solid.new(corners: [Corner]) -> Solid {
  if corners.size < 4 { fail NotSolid.too_few_corners }
  points = corners.map(corner => corner.position)
  length = Bounds.from_points(points).size().max_abs_component()
  if length < 1e-30 { fail NotSolid.too_small }  // Its inertia would be too small for a float.

  surface = Hull.of(points) else fail NotSolid.too_thin
  faces = find_faces(points, surface, length)
  for corner in corners {
    is_inside = surface.triangles.all(triangle => {
      surface.normal(triangle).dot(points[triangle.a] - corner.position)
        > flatness_tolerance * length
    })

    if is_inside { fail NotSolid.dented(corner.name) }
  }

  names = corners.map(corner => corner.name)
  Solid { names, points, triangles: surface.triangles, faces, length }
}

pub fn Solid.face_name(self, face: Face) -> Text {
  face.corners.map(index => @names[index]).join(" ")
}

// Joins the triangles that share a plane. Each face starts from the largest triangle that's left,
// since rounded coordinates tilt its plane the least.
fn find_faces(points: [Vec3<F64>], surface: Hull, length: F64) -> List<Face> {
  var remaining = surface.triangles.sorted_by(triangle => surface.area_vector(triangle).length())
  var faces = List<Face>()
  min_cosine = max_bend.to_radians().cos()
  while remaining.last() is some(largest) {
    outward = surface.normal(largest)
    depths = points.map(point => outward.dot(points[largest.a] - point))
    if depths.all(depth => depth < min_thickness * length) { fail NotSolid.too_thin }

    is_in_plane = depths.map(depth => depth.abs() <= flatness_tolerance * length)
    var patch = List<Triangle>(), others = List<Triangle>()
    for triangle in remaining {
      is_part = triangle.corners().all(corner => is_in_plane[corner])
        or surface.normal(triangle).dot(outward) > min_cosine
      if is_part { patch.push(triangle) } else { others.push(triangle) }
    }

    faces.push(face_of(points, surface, patch))
    remaining = others
  }

  faces.sort_by(face => face.corners[..])
  faces
}

fn face_of(points: [Vec3<F64>], surface: Hull, patch: [Triangle]) -> Face {
  var corners = Set<Int>()
  var outward = Vec3.zero<F64>(), weighted_center = Vec3.zero<F64>(), area = 0.0
  for triangle in patch {
    part = surface.area_vector(triangle)
    middle = (points[triangle.a] + points[triangle.b] + points[triangle.c]) / 3
    corners.extend(triangle.corners())
    outward += part
    weighted_center += middle * part.length()
    area += part.length()
  }

  normal = outward.normalize() else fail NotSolid.too_thin
  Face {
    corners: corners.keys().sorted(),
    triangles: patch,
    normal,
    center: weighted_center / area,
  }
}
