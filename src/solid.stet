// Makes a convex solid from a shape's corners, or says why they don't make one.
import vectors { Vec3 }
import extra/space { Bounds }
import ./faces { Face, Plane }
import ./hull { Hull, Triangle }
import ./shape_file { Corner }

// As a share of the die's length.
const min_thickness = 0.005

pub type Solid {
  pub readonly names: List<Text>,
  pub readonly points: List<Vec3<F64>>,
  pub readonly triangles: List<Triangle>,
  pub readonly faces: List<Face>,
  pub readonly length: F64,  // the longest side of the box around it
}

pub type NotSolid = too_few_corners | too_small | too_thin | dented(Text)

pub NotSolid is Shown {
  fn text(self) -> Text {
    match self {
      :too_few_corners => "a die needs at least four corners"
      :too_small => "the corners are all within 1e-30 of each other"
      :too_thin => "the die is flat: it has to be at least 1/200 as thick as it is long"
      :dented(name) => "corner {name} is inside the die, which has to be convex"
    }
  }
}

pub fn Solid.new(corners: [Corner]) -> Solid {
  if corners.size < 4 { fail NotSolid.too_few_corners }
  points = corners.map(corner => corner.position)
  length = Bounds.from_points(points).size().max_abs_component()
  if length < 1e-30 { fail NotSolid.too_small }  // Its inertia would be too small for a float.

  surface = Hull.of(points) else fail NotSolid.too_thin
  found = faces.find_all(points, surface, length)
  if found.any(face => is_too_thin_on(face, points, length)) { fail NotSolid.too_thin }

  planes = surface.triangles.map(triangle => Plane.of(points, surface, triangle))
  for corner in corners {
    if is_inside(corner.position, planes, length) { fail NotSolid.dented(corner.name) }
  }

  names = corners.map(corner => corner.name)
  Solid { names, points, triangles: surface.triangles, faces: found, length }
}

// A die's thickness is how high it is as it lies on a face.
fn is_too_thin_on(face: Face, points: [Vec3<F64>], length: F64) -> Bool {
  points.all(point => face.plane.depth(point) < min_thickness * length)
}

fn is_inside(point: Vec3<F64>, planes: [Plane], length: F64) -> Bool {
  planes.all(plane => plane.depth(point) > faces.flatness_tolerance * length)
}

pub fn Solid.face_name(self, face: Face) -> Text {
  face.corners.map(index => @names[index]).join(" ")
}

// Finds the faces that some different corners could mean: those with exactly these corners, or else
// those that have them all. Slightly bent faces can share three corners or more.
pub fn Solid.faces_meant_by(self, names: [Str]) -> List<Size> {
  var corners = List<Int>()
  for name in names {
    corners.push(@names.find_where(known => known == name) else return [])
  }

  var exact = List<Size>(), larger = List<Size>()
  for index, face in @faces {
    if not corners.all(corner => face.corners.has(corner)) { continue }
    if face.corners.size == corners.size { exact.push(index) } else { larger.push(index) }
  }

  if exact.is_empty() { larger } else { exact }
}
