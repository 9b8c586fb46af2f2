// Joins a hull's triangles into the faces that a player would see, in three stages.
//
// 1. A flat face is the triangles that were in one plane until their coordinates were rounded.
// 2. A facet is the flat faces that face the same way, to within `max_bend`.
// 3. A face is the facets whose corners are in one plane, to within `flatness_tolerance`. It's what
//    a throw is counted for.
//
// Each stage only joins whole patches from the one before, so a flat face is never divided.
import vectors { Vec3 }
import ./hull { Hull, Triangle }

// Coordinates are typed with few digits, so a corner counts as being in a plane if it's this close
// to it, as a share of the die's length.
pub const flatness_tolerance = 0.001

// A corner that's nearly on an edge, or nearly repeated, makes slivers up to this wide, as a share
// of the die's length. They may face any way.
const max_sliver_width = 1.5 * flatness_tolerance

// A face that's bent by less than this is still one face. Otherwise a slightly wrong corner would
// split it by a ridge, on which the die could balance without resting on either half.
const max_bend = F64.to_radians(1.0)
const max_bend_cosine = max_bend.cos()

// Any fixed limit on an angle could fall between two triangles of a flat face. So a flat face ends
// at a gap instead, where the next triangle's angle is at least this many times as wide.
const min_flat_gap = 3.0

// A narrow face may bend by more than `max_bend` and still be in one plane, but so may several
// sides of a roller. The difference is that a face's own edges are at least this many times as
// sharp as its bend.
const min_edge_contrast = 3.0

pub data Face {
  corners: List<Int>,         // indexes of the solid's points, in the order of the shape file
  triangles: List<Triangle>,  // which may not be quite in one plane
  plane: Plane,               // that of its largest triangle
}

// The normal points out of the solid, and has a length of 1.
pub data Plane { normal: Vec3<F64>, origin: Vec3<F64> }

pub fn Plane.of(points: [Vec3<F64>], surface: Hull, triangle: Triangle) -> Plane {
  Plane { normal: surface.normal(triangle), origin: points[triangle.a] }
}

// How far a point is behind the plane, on the solid's side.
pub fn Plane.depth(self, point: Vec3<F64>) -> F64 { @normal.dot(@origin - point) }

// In radians. This is really the chord between the normals, which is near enough.
fn Plane.angle_to(self, other: Plane) -> F64 { (other.normal - @normal).length() }

// This can't use `angle_to`, which rounds differently. Molds often put faces exactly one degree
// apart, and some of those dice would get other faces.
fn Plane.is_within_max_bend(self, other: Plane) -> Bool {
  other.normal.dot(@normal) > max_bend_cosine
}

// Returns the faces in the order of their corners.
pub fn find_all(points: [Vec3<F64>], surface: Hull, length: F64) -> List<Face> {
  by_area = surface.triangles.sorted_by(triangle => surface.area_vector(triangle).length())
  triangles = by_area.reversed().map(triangle => {
    Patch { triangles: [triangle], plane: Plane.of(points, surface, triangle) }
  })

  facets = join_into_facets(join_into_flat_faces(triangles))
  join_into_faces(facets, points, length).map(face_of).sorted_by(face => face.corners[..])
}

// Some triangles, with the plane of the largest, which rounded coordinates tilt the least. Each
// stage takes and returns its patches in the order of those triangles, from the largest down.
data Patch { triangles: List<Triangle>, plane: Plane }

// Lets each patch in turn `grow` by taking in later ones, unless it has been taken in itself.
fn join(patches: [Patch], grow: fn(edit Patch, edit List<Patch>)) -> List<Patch> {
  var remaining = patches.reversed(), joined = List<Patch>()
  loop {
    var patch = remaining.pop() else return joined
    grow(edit patch, edit remaining)
    joined.push(patch)
  }
}

// Moves the patches that `belongs` picks out of `others`, and into this one.
fn Patch.take_in(edit self, edit others: List<Patch>, belongs: fn(Patch) -> Bool) {
  others.retain(other => {
    if not belongs(other) { return true }
    @triangles.extend(other.triangles)
    false
  })
}

fn join_into_flat_faces(triangles: [Patch]) -> List<Patch> {
  join(triangles, (edit flat_face, edit others) => {
    plane = flat_face.plane
    bend = flat_bend(plane, triangles)
    flat_face.take_in(edit others, other => plane.angle_to(other.plane) <= bend)
  })
}

// Returns the widest angle from a triangle's plane to another that's still in its flat face.
fn flat_bend(plane: Plane, triangles: [Patch]) -> F64 {
  var near = List<F64>()
  for other in triangles {
    angle = plane.angle_to(other.plane)
    if angle < min_flat_gap * max_bend { near.push(angle) }
  }

  near.sort()
  for index, angle in reverse near {
    next = near.get(index + 1) else F64.infinity()
    if angle < max_bend and next >= min_flat_gap * angle { return angle }
  }

  0.0
}

fn join_into_facets(flat_faces: [Patch]) -> List<Patch> {
  join(flat_faces, (edit facet, edit others) => {
    plane = facet.plane
    facet.take_in(edit others, other => plane.is_within_max_bend(other.plane))
  })
}

// Facets are joined whole, since a narrow strip of one face can lie in the plane of the next.
fn join_into_faces(facets: [Patch], points: [Vec3<F64>], length: F64) -> List<Patch> {
  broad = facets.filter(facet => not facet.is_sliver(points, length))
  join(facets, (edit face, edit others) => {
    is_in_plane = points.map(point => face.plane.depth(point).abs() <= flatness_tolerance * length)
    is_one_face = has_clear_edges(face.plane, broad, is_in_plane)
    face.take_in(edit others, other => {
      other.has_only(is_in_plane) and (is_one_face or other.is_sliver(points, length))
    })
  })
}

// Tells whether the facets that are in a plane turn away from it by much less than the rest do.
fn has_clear_edges(plane: Plane, facets: [Patch], is_in_plane: [Bool]) -> Bool {
  var bend = 0.0, bluntest_edge = F64.infinity()
  for facet in facets {
    if facet.plane == plane { continue }  // It's the plane's own facet, which may bend out of it.

    angle = plane.angle_to(facet.plane)
    if facet.has_only(is_in_plane) {
      bend = max(bend, angle)
    } else {
      bluntest_edge = min(bluntest_edge, angle)
    }
  }

  bluntest_edge >= min_edge_contrast * bend
}

// Takes a yes or a no for each of the solid's points.
fn Patch.has_only(self, is_chosen: [Bool]) -> Bool {
  @triangles.all(triangle => triangle.corners().all(corner => is_chosen[corner]))
}

fn Patch.is_sliver(self, points: [Vec3<F64>], length: F64) -> Bool {
  @triangles.all(triangle => width(points, triangle) <= max_sliver_width * length)
}

// Measures a triangle across its longest side.
fn width(points: [Vec3<F64>], triangle: Triangle) -> F64 {
  (a, b, c) = (points[triangle.a], points[triangle.b], points[triangle.c])
  (b - a).cross(c - a).length() / max((b - a).length(), max((c - b).length(), (a - c).length()))
}

fn face_of(patch: Patch) -> Face {
  var corners = Set<Int>()
  for triangle in patch.triangles { corners.extend(triangle.corners()) }
  Face { corners: corners.keys().sorted(), triangles: patch.triangles, plane: patch.plane }
}
