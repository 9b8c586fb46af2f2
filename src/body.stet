// A die as the simulation sees it, and the test for coming to rest.
//
// Vectors are given along the die's principal axes, from its center of mass. The units make its
// mass, gravity and the distance to its farthest corner all 1. For a die that's 20 mm across, the
// unit of time is then 32 ms, and the unit of speed is 0.31 m/s.
import vectors { Vec3, vec3 }
import extra/space/shapes
import ./mass { Mass }
import ./solid { Face, Solid }

pub type Vector = Vec3<F32>

// The table is endless and the same everywhere, so where the die is over it, and which way it
// points, make no difference.
pub data Motion {
  height: F32,  // of the center of mass
  up: Vector,
  velocity: Vector,
  spin: Vector,
}

pub data Body {
  corners: List<Vector>,
  inertia: Vector,
  inverse_inertia: Vector,
  time_step: F32,
  footings: List<Footing>,  // one for each of the solid's faces
}

pub data Footing {
  // The face's normal, divided by its distance from the center. A ray from the center leaves
  // through the face whose pole has the largest dot product with it.
  pole: Vector,

  // With less energy than this, the die can't tip off the face. It's none if it can't stand there.
  rest_energy: F32?,
}

pub fn Body.new(solid: Solid, mass: Mass) -> Body {
  points = solid.points.map(point => mass.along_axes(point - mass.center))
  radius = points.map(point => point.length()).max() else panic("a solid has corners")
  inertia = mass.moments / (radius * radius)
  corners = points.map(point => point / radius)
  poles = solid.faces.map(face => {
    mass.along_axes(face.normal) * (radius / face.normal.dot(face.center - mass.center))
  })

  Body {
    corners: corners.map(corner => corner.to_f32()),
    inertia: inertia.to_f32(),
    inverse_inertia: (vec3(1.0, 1.0, 1.0) / inertia).to_f32(),

    // A slender die can spin faster, and needs shorter steps to turn by as little in each.
    time_step: F32(min(inertia.x, min(inertia.y, inertia.z)).sqrt() / 16.0),
    footings: List.filled_by(poles.size, index => Footing {
      pole: poles[index].to_f32(),
      rest_energy: rest_energy(corners, solid.faces[index], poles, index),
    }),
  }
}

// To tip over an edge, the die has to lift its center above it, so at least as high as the edge is
// far from the center. Only half of that lift is allowed, to leave room for the steps' errors.
fn rest_energy(corners: [Vec3<F64>], face: Face, poles: [Vec3<F64>], index: Int) -> F32? {
  pole = poles[index]
  is_center_over_face = poles.all(other => other.dot(pole) <= pole.dot(pole))
  if not is_center_over_face { return none }

  distances = face.edges.map(((from, to)) => {
    shapes.closest_point_on_segment(Vec3.zero(), corners[from], corners[to]).length()
  })

  tipping_height = distances.min() else panic("a face has edges")
  resting_height = 1.0 / pole.length()
  F32((resting_height + tipping_height) / 2.0)
}

pub fn Body.energy(self, motion: Motion) -> F32 {
  motion.height + (motion.velocity.length_squared() + motion.spin.dot(@inertia * motion.spin)) / 2.0
}

// Returns the face that's directly below the center of mass.
pub fn Body.face_below(self, up: Vector) -> Size {
  claim result < @footings.size

  @footings.find_min_by(footing => footing.pole.dot(up)) else panic("a solid has faces")
}

// A die has come to rest once it lacks the energy to leave the face that's below it. It may still
// rock or slide a little, but the table only takes energy away, so that can't change the result.
pub fn Body.resting_face(self, motion: Motion) -> Size? {
  claim if result is some(face) { face < @footings.size }

  energy = @energy(motion)
  if energy > 1.0 { return none }  // This saves the search, since no edge is farther than 1.

  face = @face_below(motion.up)
  limit = try @footings[face].rest_energy
  if energy < limit { face } else { none }
}
