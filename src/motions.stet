// The motion of a die in each vector lane. Each function here rounds exactly as its namesake does
// in the body or the plain module, and those explain them.
import ./body { Body, Motion }
import ./corners { Corners }
import ./rows { Lane, Mask, Row, Row3 }

pub data Motions { height: Row, up: Row3, velocity: Row3, spin: Row3 }

pub fn Motions.of(motion: Motion) -> Motions {
  Motions {
    height: Row.of(motion.height),
    up: Row3.of(motion.up),
    velocity: Row3.of(motion.velocity),
    spin: Row3.of(motion.spin),
  }
}

pub fn Motions.get(self, lane: Lane) -> Motion {
  Motion {
    height: @height.lanes[lane],
    up: @up.get(lane),
    velocity: @velocity.get(lane),
    spin: @spin.get(lane),
  }
}

pub fn Motions.set(edit self, lane: Lane, motion: Motion) {
  @height.lanes[lane] = motion.height
  @up.set(lane, motion.up)
  @velocity.set(lane, motion.velocity)
  @spin.set(lane, motion.spin)
}

// The center's upward speed.
pub inline fn Motions.rise(self) -> Row { @velocity.dot(@up) }

// Estimates the upward direction after a time step.
pub inline fn Motions.next_up(self, step: F32) -> Row3 {
  @up.add_scaled(@up.cross(@spin), Row.of(step))
}

// Returns the corner that the next time step would take lowest, and its height after that step.
pub inline fn Motions.lowest_corner(self, corners: Corners, step: F32, rise: Row) -> (Row3, Row) {
  (corner, offset) = corners.lowest(@next_up(step))
  (corner, rise.mul_add(Row.of(step), @height) + offset)
}

pub inline fn kinetic_energy(body: Body, velocity: Row3, spin: Row3) -> Row {
  claim every lane in 0..rows.width {
    identical(result.lanes[lane], body.kinetic_energy(velocity.get(lane), spin.get(lane)))
  }

  (velocity.unfused_dot(velocity) + spin.unfused_dot(Row3.of(body.inertia) * spin)) * 0.5
}

// Moves the dice for one time step, apart from those that are held.
pub inline fn Motions.fly(edit self, body: Body, step: F32, rise: Row, is_held: Mask) {
  time_step = Row.of(step)
  half_step = Row.of(step / 2.0)
  momentum = Row3.of(body.inertia) * @spin
  midway_momentum = momentum.add_scaled(momentum.cross(@spin), half_step)
  half_turn = (Row3.of(body.inverse_inertia) * midway_momentum).scale(half_step)
  scale = Row.of(2.0) / (half_turn.dot(half_turn) + 1.0)
  @height.put(is_held.choose(@height, rise.mul_add(time_step, @height)))

  spin = Row3.of(body.inverse_inertia) * rotate(momentum, half_turn, scale)
  @spin.put(is_held.choose3(@spin, spin))

  // Halving is exact, so fusing it doesn't change the rounding.
  turned_up = rotate(@up, half_turn, scale)
  up = turned_up.scale(turned_up.dot(turned_up).mul_add(Row.of(-0.5), Row.of(1.5)))
  @up.put(is_held.choose3(@up, up))

  velocity = rotate(@velocity, half_turn, scale).add_scaled(@up, -time_step)
  @velocity.put(is_held.choose3(@velocity, velocity))
}

inline fn rotate(v: Row3, half_turn: Row3, scale: Row) -> Row3 {
  sideways = v.cross(half_turn)
  v.add_scaled(sideways + sideways.cross(half_turn), scale)
}
