// A die as the simulation sees it, and the test for coming to rest.
//
// Vectors are given along the die's principal axes, from its center of mass. The units make its
// mass, gravity and the distance to its farthest corner all 1. For a die that's 20 mm across, the
// unit of time is then 32 ms, and the unit of speed is 0.31 m/s.
import vectors { Vec3, vec3 }
import extra/space/shapes
import ./mass { Mass }
import ./solid { Face, Solid }

pub type Vector = Vec3<F32>

// The table is endless and the same everywhere, so where the die is over it, and which way it
// points, make no difference.
pub data Motion {
  height: F32,  // of the center of mass
  up: Vector,
  velocity: Vector,  // the average over the next time step, so half a step of gravity is in it
  spin: Vector,
}

pub data Body {
  corners: List<Vector>,
  inertia: Vector,
  inverse_inertia: Vector,
  time_step: F32,
  footings: List<Footing>,  // one for each of the solid's faces
}

pub data Footing {
  // The face's normal, divided by its distance from the center. A ray from the center leaves
  // through the face whose pole has the largest dot product with it.
  pole: Vector,

  // With less energy than this, the die can't tip off the face. It's none if the die can't stand
  // there, or is too finely balanced to tell.
  rest_energy: F32?,
}

pub fn Body.new(solid: Solid, mass: Mass) -> Body {
  points = solid.points.map(point => mass.along_axes(point - mass.center))
  radius = points.map(point => point.length()).max() else panic("a solid has corners")
  inertia = mass.moments / (radius * radius)
  corners = points.map(point => point / radius)
  poles = solid.faces.map(face => {
    mass.along_axes(face.normal) * (radius / face.normal.dot(face.center - mass.center))
  })

  lifts = List.filled_by(poles.size, i => tipping_lift(corners, solid.faces[i], poles[i], poles))
  time_step = choose_time_step(inertia, lifts)

  Body {
    corners: corners.map(corner => corner.to_f32()),
    inertia: inertia.to_f32(),
    inverse_inertia: (vec3(1.0, 1.0, 1.0) / inertia).to_f32(),
    time_step: F32(time_step),
    footings: List.filled_by(poles.size, i => Footing {
      pole: poles[i].to_f32(),
      rest_energy: rest_energy(1.0 / poles[i].length(), lifts[i], time_step),
    }),
  }
}

// Returns how far a die that lies on this face has to lift its center to tip over an edge, or none
// if it falls over by itself. Above an edge, the center is as high as the edge is far from it.
fn tipping_lift(corners: [Vec3<F64>], face: Face, pole: Vec3<F64>, poles: [Vec3<F64>]) -> F64? {
  is_center_over_face = poles.all(other => other.dot(pole) <= pole.dot(pole))
  if not is_center_over_face { return none }

  distances = face.edges.map(((from, to)) => {
    shapes.closest_point_on_segment(Vec3.zero(), corners[from], corners[to]).length()
  })

  (distances.min() else panic("a face has edges")) - 1.0 / pole.length()
}

// A slender die can spin faster, and needs shorter steps to turn by as little in each. A finely
// balanced face needs them too, or their errors would tip the die off it.
fn choose_time_step(inertia: Vec3<F64>, lifts: [F64?]) -> F64 {
  longest = min(inertia.x, min(inertia.y, inertia.z)).sqrt() / 16.0
  var time_step = longest
  for face_lift in lifts {
    if face_lift is some(lift) and lift > 0.0 { time_step = min(time_step, lift.sqrt()) }
  }

  max(time_step, longest / 8.0)
}

// The margin allows for errors that grow with the die's speed, and for those of a lying die.
fn rest_energy(resting_height: F64, face_lift: F64?, time_step: F64) -> F32? {
  lift = try face_lift
  margin = max(lift / 2.0, time_step * time_step / 4.0)
  if margin < lift { F32(resting_height + lift - margin) } else { none }
}

// The velocity belongs to the middle of the next time step, so the height is taken there too.
pub fn Body.energy(self, motion: Motion) -> F32 {
  height = motion.height + motion.velocity.dot(motion.up) * @time_step / 2.0
  height + (motion.velocity.length_squared() + motion.spin.dot(@inertia * motion.spin)) / 2.0
}

// Returns the face that's directly below the center of mass.
pub fn Body.face_below(self, up: Vector) -> Size {
  claim result < @footings.size

  @footings.find_min_by(footing => footing.pole.dot(up)) else panic("a solid has faces")
}

// A die has come to rest once it lacks the energy to leave the face that's below it. It may still
// rock or slide a little, but the table only takes energy away, so that can't change the result.
pub fn Body.resting_face(self, motion: Motion) -> Size? {
  claim if result is some(face) { face < @footings.size }

  energy = @energy(motion)
  if energy > 1.0 { return none }  // This saves the search, since no edge is farther than 1.

  face = @face_below(motion.up)
  limit = try @footings[face].rest_energy
  if energy < limit { face } else { none }
}
