// A die as the simulation sees it, and the test for coming to rest.
//
// Vectors are given along the die's principal axes, from its center of mass. The units make its
// mass, gravity and the distance to its farthest corner all 1. For a die that's 20 mm across, the
// unit of time is then 32 ms, and the unit of speed is 0.31 m/s.
import vectors { Vec3, vec3 }
import ./mass { Mass }
import ./pose { Pose, Stance }
import ./solid { Solid }

pub type Vector = Vec3<F32>

// The table is endless and the same everywhere, so where the die is over it, and which way it
// points, make no difference.
pub data Motion {
  height: F32,  // of the center of mass
  up: Vector,
  velocity: Vector,  // the average over the next time step, so half a step of gravity is in it
  spin: Vector,
}

pub data Body {
  corners: List<Vector>,
  inertia: Vector,
  inverse_inertia: Vector,
  time_step: F32,
  stances: List<Stance>,  // one for each of the solid's faces
  footings: List<Footing>,
} where @footings.all(footing => footing.face < @stances.size)

// A pose that a die can come to rest in.
pub data Footing {
  face: Size,
  down: Vector,
  height: F32,  // of the center
  lift: F32,    // how much higher the center has to go for the die to tip off the face
}

pub fn Body.new(solid: Solid, mass: Mass) -> Body {
  points = solid.points.map(point => mass.along_axes(point - mass.center))
  radius = points.map(point => point.length()).max() else panic("a solid has corners")
  inertia = mass.moments / (radius * radius)
  corners = points.map(point => point / radius)
  poses = solid.faces.map(face => pose.find_all(corners, face.triangles))
  var footings = List<Footing>()
  for face, on_face in poses {
    for found in on_face { footings.push(Footing.of(face, found)) }
  }

  Body {
    corners: corners.map(corner => corner.to_f32()),
    inertia: inertia.to_f32(),
    inverse_inertia: (vec3(1.0, 1.0, 1.0) / inertia).to_f32(),
    time_step: F32(choose_time_step(inertia, footings)),
    stances: poses.map(on_face => pose.stance(on_face)),
    footings,
  }
}

fn Footing.of(face: Size, found: Pose) -> Footing {
  lift = found.tipping_height - found.height
  Footing { face, down: found.down.to_f32(), height: F32(found.height), lift: F32(lift) }
}

// A slender die can spin faster, and needs shorter steps to turn by as little in each. A finely
// balanced face needs them too, or their errors would tip the die off it.
fn choose_time_step(inertia: Vec3<F64>, footings: [Footing]) -> F64 {
  longest = min(inertia.x, min(inertia.y, inertia.z)).sqrt() / 16.0
  var time_step = longest
  for footing in footings { time_step = min(time_step, F64(footing.lift).sqrt()) }
  max(time_step, longest / 8.0)
}

// The velocity belongs to the middle of the next time step, so the height is taken there too.
pub fn Body.energy(self, motion: Motion) -> F32 {
  height = motion.height + motion.velocity.dot(motion.up) * @time_step / 2.0
  height + (motion.velocity.length_squared() + motion.spin.dot(@inertia * motion.spin)) / 2.0
}

// Tells whether a die has less than `spare` energy above this pose's, and is tilted so little that
// it's on this side of any edge that would take as much to cross.
fn Footing.is_near(self, up: Vector, energy: F32, spare: F32) -> Bool {
  limit = @height + spare
  energy < limit and @height < -up.dot(@down) * limit
}

// A die has come to rest once it lacks the energy to leave the face that's below it. It may still
// rock or slide a little, but the table only takes energy away, so that can't change the result.
pub fn Body.resting_face(self, motion: Motion) -> Size? {
  claim if result is some(face) { face < @stances.size }

  energy = @energy(motion)
  if energy > 1.0 { return none }  // This saves the search, since no edge is farther than 1.

  // The margin allows for errors that grow with the die's speed, and for those of a lying die.
  @footings.first_where(footing => {
    margin = max(footing.lift / 2.0, @time_step * @time_step / 4.0)
    margin < footing.lift and footing.is_near(motion.up, energy, footing.lift - margin)
  })?.face
}
