// A die as the simulation sees it, and the test for coming to rest.
//
// Vectors are given along the die's principal axes, from its center of mass. The units make its
// mass, gravity and the distance to its farthest corner all 1. For a die that's 20 mm across, the
// unit of time is then 32 ms, and the unit of speed is 0.31 m/s.
import vectors { Vec3, vec3 }
import ./mass { Mass }
import ./pose { Pose, Stance }
import ./solid { Solid }

pub type Vector = Vec3<F32>

// The table is endless and the same everywhere, so where the die is over it, and which way it
// points, make no difference.
pub data Motion {
  height: F32,  // of the center of mass
  up: Vector,
  velocity: Vector,  // the average over the next time step, so half a step of gravity is in it
  spin: Vector,
}

// The spin, without its turn about the vertical.
pub fn Motion.rocking(self) -> Vector { @spin - @up * @spin.dot(@up) }

pub data Body {
  corners: List<Vector>,
  inertia: Vector,
  inverse_inertia: Vector,
  time_step: F32,
  slow_step: F32,         // the time step once the die is nearly still
  stances: List<Stance>,  // one for each of the solid's faces
  footings: List<Footing>,
} where @footings.all(footing => footing.face < @stances.size)

// A pose that a die can come to rest in.
pub data Footing {
  face: Size,
  down: Vector,
  height: F32,  // of the center
  lift: F32,    // how much higher the center has to go for the die to tip off the face
}

// A lift that's a smaller share of the height than this is lost in rounding, so a die can't be seen
// to rest there. It's a tilt of 0.06 degrees, well within those at which a face barely stands.
const min_lift = 4.0 * F32.epsilon()

// A slender die can rock for a long time, and doesn't need its short steps once it's nearly still.
// The thinnest that's accepted takes about six of these to start toppling.
const min_slow_step = 0.005

// With shorter steps than this, a throw could use up the default --max-steps before it slid to a
// stop. Only the slenderest spikes would ask for them.
const min_time_step = 1.5e-4

// Whether a die gets the time steps that its faces call for, or the shortest that any faces could.
pub type Steps = usual | fine

pub fn Body.new(solid: Solid, mass: Mass, steps: Steps = :usual) -> Body {
  points = solid.points.map(point => mass.along_axes(point - mass.center))
  radius = points.map(point => point.length()).max() else panic("a solid has corners")
  inertia = mass.moments / (radius * radius)
  corners = points.map(point => point / radius)
  poses = solid.faces.map(face => pose.find_all(corners, face.triangles))
  var footings = List<Footing>()
  for face, on_face in poses {
    for found in on_face { footings.push(Footing.of(face, found)) }
  }

  longest = longest_step(inertia)
  time_step = match steps {
    :usual => choose_time_step(longest, poses.flat_map(on_face => pose.broad(on_face)))
    :fine => shortest_step(longest)
  }

  Body {
    corners: corners.map(corner => corner.to_f32()),
    inertia: inertia.to_f32(),
    inverse_inertia: (vec3(1.0, 1.0, 1.0) / inertia).to_f32(),
    time_step: F32(time_step),
    slow_step: F32(max(longest, min_slow_step)),
    stances: poses.map(on_face => pose.stance(on_face)),
    footings: footings.filter(footing => footing.lift > min_lift * footing.height),
  }
}

fn Footing.of(face: Size, found: Pose) -> Footing {
  Footing { face, down: found.down.to_f32(), height: F32(found.height), lift: F32(found.lift()) }
}

// A slender die can spin faster, and needs shorter steps to turn by as little in each.
fn longest_step(inertia: Vec3<F64>) -> F64 {
  min(inertia.x, min(inertia.y, inertia.z)).sqrt() / 16.0
}

fn shortest_step(longest: F64) -> F64 { max(longest / 8.0, min_time_step) }

// A finely balanced face needs shorter steps too, or their errors would tip the die off it.
fn choose_time_step(longest: F64, poses: [Pose]) -> F64 {
  var time_step = longest
  for found in poses { time_step = min(time_step, found.lift().sqrt()) }
  max(time_step, shortest_step(longest))
}

pub fn Body.kinetic_energy(self, velocity: Vector, spin: Vector) -> F32 {
  (velocity.length_squared() + spin.dot(@inertia * spin)) / 2.0
}

// The velocity belongs to the middle of the next time step, so the height is taken there too.
pub fn Body.energy(self, motion: Motion) -> F32 {
  height = motion.height + motion.velocity.dot(motion.up) * @time_step / 2.0
  height + @kinetic_energy(motion.velocity, motion.spin)
}

// Tumbling leaves a lying die with errors in its energy that are well below this.
pub fn Body.tremor(self) -> F32 { 8.0 * @slow_step * @slow_step }

// Tells whether a die has less than `spare` energy above this pose's, and is tilted so little that
// it's on this side of any edge that would take as much to cross.
fn Footing.is_near(self, up: Vector, energy: F32, spare: F32) -> Bool {
  limit = @height + spare
  energy < limit and @height < -up.dot(@down) * limit
}

// A die has come to rest once it lacks the energy to leave the face that's below it. It may still
// rock or slide a little, but the table only takes energy away, so that can't change the result.
// Half of the lift is kept as a margin, which has to cover the `error` in the energy.
fn Body.face_that_holds(self, up: Vector, energy: F32, error: F32) -> Size? {
  if energy > 1.0 { return none }  // This saves the search, since no edge is farther than 1.

  @footings.first_where(footing => {
    footing.is_near(up, energy, footing.lift / 2.0) and error < footing.lift / 2.0
  })?.face
}

// The test for rest, for a die that's tumbling.
pub fn Body.resting_face(self, motion: Motion) -> Size? {
  claim if result is some(face) { face < @stances.size }

  @face_that_holds(motion.up, @energy(motion), @tremor())
}

// The test for rest, for a die that the settling module holds up, and so has no tremor. It takes
// the center's height at whichever is higher, the start of the next step or its middle.
pub fn Body.settled_face(self, motion: Motion) -> Size? {
  claim if result is some(face) { face < @stances.size }

  height = motion.height + max(motion.velocity.dot(motion.up), 0.0) * @slow_step / 2.0
  @face_that_holds(motion.up, height + @kinetic_energy(motion.velocity, motion.spin), 0.0)
}

// Tells whether a die is so nearly lying still that tumbling's tremor could hide what it does next.
// It may be turning on the spot, which a slender die can keep up for too many of its short steps.
pub fn Body.is_nearly_still(self, motion: Motion) -> Bool {
  energy = @energy(Motion { ..motion, spin: motion.rocking() })
  energy <= 1.0 + @tremor()
    and @footings.any(footing => footing.is_near(motion.up, energy, @tremor()))
}
