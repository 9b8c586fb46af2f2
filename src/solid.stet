// Works out a convex solid's faces from its corners.
import vectors { Vec3 }
import extra/space { Bounds }
import ./hull { Hull, Triangle }
import ./shape_file { Corner }

// Coordinates are typed with few digits, so a corner counts as part of a face if it's this close to
// its plane. Both of these are shares of the die's length.
const flatness_tolerance = 0.001
const min_thickness = 0.005

// A face that's bent by less than this many degrees is still one face. Otherwise a slightly wrong
// corner would split it by a ridge, on which the die could balance without resting on either half.
const max_bend = 1.0

// A narrow face may bend by more and still be flat enough, but so may several sides of a roller.
// The difference is that a face's own edges are at least this many times as sharp as its bend.
const min_edge_contrast = 3.0

// A corner that's nearly on an edge, or nearly repeated, makes slivers up to this wide, as a share
// of the die's length. They may face any way.
const max_sliver_width = 1.5 * flatness_tolerance

pub data Face {
  corners: List<Int>,         // indexes of the solid's points, in the order of the shape file
  triangles: List<Triangle>,  // which may not be quite in one plane
  normal: Vec3<F64>,          // points out of the solid, and has a length of 1
  center: Vec3<F64>,
}

pub type Solid {
  pub readonly names: List<Text>,
  pub readonly points: List<Vec3<F64>>,
  pub readonly triangles: List<Triangle>,
  pub readonly faces: List<Face>,
  pub readonly length: F64,  // the longest side of the box around it
}

pub type NotSolid = too_few_corners | too_small | too_thin | dented(Text)

pub NotSolid is Shown {
  fn text(self) -> Text {
    match self {
      :too_few_corners => "a die needs at least four corners"
      :too_small => "the corners are all within 1e-30 of each other"
      :too_thin => "the die is flat: it has to be at least 1/200 as thick as it is long"
      :dented(name) => "corner {name} is inside the die, which has to be convex"
    }
  }
}

pub fn Solid.new(corners: [Corner]) -> Solid {
  if corners.size < 4 { fail NotSolid.too_few_corners }
  points = corners.map(corner => corner.position)
  length = Bounds.from_points(points).size().max_abs_component()
  if length < 1e-30 { fail NotSolid.too_small }  // Its inertia would be too small for a float.

  surface = Hull.of(points) else fail NotSolid.too_thin
  faces = find_faces(points, surface, length)
  planes = surface.triangles.map(triangle => (surface.normal(triangle), points[triangle.a]))
  for corner in corners {
    is_inside = planes.all(((outward, origin)) => {
      outward.dot(origin - corner.position) > flatness_tolerance * length
    })

    if is_inside { fail NotSolid.dented(corner.name) }
  }

  names = corners.map(corner => corner.name)
  Solid { names, points, triangles: surface.triangles, faces, length }
}

pub fn Solid.face_name(self, face: Face) -> Text {
  face.corners.map(index => @names[index]).join(" ")
}

// Finds the faces that some different corners could mean: those with exactly these corners, or else
// those that have them all. Slightly bent faces can share three corners or more.
pub fn Solid.faces_meant_by(self, names: [Str]) -> List<Size> {
  var corners = List<Int>()
  for name in names {
    corners.push(@names.find_where(known => known == name) else return [])
  }

  var exact = List<Size>(), larger = List<Size>()
  for index, face in @faces {
    if not corners.all(corner => face.corners.has(corner)) { continue }
    if face.corners.size == corners.size { exact.push(index) } else { larger.push(index) }
  }

  if exact.is_empty() { larger } else { exact }
}

// Flat faces that face the same way, to within `max_bend` of their largest triangle. Rounded
// coordinates tilt that one's plane the least.
data Facet { largest: Triangle, outward: Vec3<F64>, triangles: List<Triangle>, is_sliver: Bool }

// The facet with the largest triangle comes first.
fn find_facets(points: [Vec3<F64>], surface: Hull, length: F64) -> List<Facet> {
  var remaining = with_flat_normals(surface), facets = List<Facet>()
  min_cosine = max_bend.to_radians().cos()
  while remaining.last() is some((largest, outward)) {
    alike = take_where(edit remaining, ((_, normal)) => normal.dot(outward) > min_cosine)
    triangles = alike.map(((triangle, _)) => triangle)
    is_sliver = triangles.all(triangle => width(points, triangle) <= max_sliver_width * length)
    facets.push(Facet { largest, outward, triangles, is_sliver })
  }

  facets
}

// Lists the triangles from the smallest up, and gives all those of a flat face the normal of its
// largest. Their own differ by rounding, so any limit on an angle could fall between them.
fn with_flat_normals(surface: Hull) -> List<(Triangle, Vec3<F64>)> {
  by_area = surface.triangles.sorted_by(triangle => surface.area_vector(triangle).length())
  normals = by_area.map(triangle => surface.normal(triangle))
  var flat_normals = List<Vec3<F64>?>.filled(normals.size, none)
  for largest, outward in reverse normals {
    if flat_normals[largest] is not none { continue }

    angles = normals.map(normal => (normal - outward).length())  // The chord is near enough.
    bend = flat_bend(angles)
    for index, angle in angles {
      if angle <= bend { flat_normals[index] = flat_normals[index] else outward }
    }
  }

  List.filled_by(by_area.size, index => {
    (by_area[index], flat_normals[index] else panic("a triangle is in its own flat face"))
  })
}

// Takes the angles from one triangle to all of them, and returns the widest that's still in its
// flat face. That goes by a gap, where the next is much wider, since a fixed limit could cut one.
fn flat_bend(angles: [F64]) -> F64 {
  limit = max_bend.to_radians()
  near = angles.filter(angle => angle < min_edge_contrast * limit).sorted()
  for index, angle in reverse near {
    next = near.get(index + 1) else F64.infinity()
    if angle < limit and next >= min_edge_contrast * angle { return angle }
  }

  0.0
}

// Measures a triangle across its longest side.
fn width(points: [Vec3<F64>], triangle: Triangle) -> F64 {
  (a, b, c) = (points[triangle.a], points[triangle.b], points[triangle.c])
  (b - a).cross(c - a).length() / max((b - a).length(), max((c - b).length(), (a - c).length()))
}

// Joins the facets that share a plane. They're joined whole, since a narrow strip of one face can
// lie in the plane of the next.
fn find_faces(points: [Vec3<F64>], surface: Hull, length: F64) -> List<Face> {
  facets = find_facets(points, surface, length)
  var remaining = copy facets, faces = List<Face>()
  while not remaining.is_empty() {
    first = remaining.remove(0)
    depths = points.map(point => first.outward.dot(points[first.largest.a] - point))
    if depths.all(depth => depth < min_thickness * length) { fail NotSolid.too_thin }

    is_in_plane = depths.map(depth => depth.abs() <= flatness_tolerance * length)
    is_one_face = has_clear_edges(first, facets, is_in_plane)
    joined = take_where(edit remaining, facet => {
      (is_one_face or facet.is_sliver) and facet.has_only(is_in_plane)
    })

    patch = first.triangles + joined.flat_map(facet => facet.triangles)
    faces.push(face_of(points, surface, patch))
  }

  faces.sort_by(face => face.corners[..])
  faces
}

// Tells whether the facets in the first's plane turn away from it by much less than the rest do.
fn has_clear_edges(first: Facet, facets: [Facet], is_in_plane: [Bool]) -> Bool {
  var bend = 0.0, bluntest_edge = F64.infinity()
  for facet in facets {
    if facet.is_sliver or facet.largest == first.largest { continue }

    angle = (facet.outward - first.outward).length()  // The chord is near enough.
    if facet.has_only(is_in_plane) {
      bend = max(bend, angle)
    } else {
      bluntest_edge = min(bluntest_edge, angle)
    }
  }

  bluntest_edge >= min_edge_contrast * bend
}

// Takes a yes or a no for each of the solid's points.
fn Facet.has_only(self, is_chosen: [Bool]) -> Bool {
  @triangles.all(triangle => triangle.corners().all(corner => is_chosen[corner]))
}

fn take_where<T>(edit items: List<T>, is_wanted: fn(T) -> Bool) -> List<T> {
  var taken = List<T>()
  all = replace(edit items, [])
  for item in take all {
    if is_wanted(item) { taken.push(item) } else { items.push(item) }
  }

  taken
}

fn face_of(points: [Vec3<F64>], surface: Hull, patch: [Triangle]) -> Face {
  var corners = Set<Int>()
  var outward = Vec3.zero<F64>(), weighted_center = Vec3.zero<F64>(), area = 0.0
  for triangle in patch {
    part = surface.area_vector(triangle)
    middle = (points[triangle.a] + points[triangle.b] + points[triangle.c]) / 3
    corners.extend(triangle.corners())
    outward += part
    weighted_center += middle * part.length()
    area += part.length()
  }

  normal = outward.normalize() else fail NotSolid.too_thin
  Face {
    corners: corners.keys().sorted(),
    triangles: patch,
    normal,
    center: weighted_center / area,
  }
}
