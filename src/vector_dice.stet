// Tumbles a die in each vector lane.
//
// A lane has to match the plain module bit for bit, since the last digit of one bounce can decide
// a throw. So this does the same operations in the same order, and that module explains them.
// Where it branches, this works out both sides, and a mask chooses between them for each lane.
import ./body { Body, Motion }
import ./model { Table }
import ./rows { Lane, Mask, Row, Row3 }

pub type Dice {
  motions: Motions,
  impulses: Row,  // how many each die has taken since it last moved
}

data Motions { height: Row, up: Row3, velocity: Row3, spin: Row3 }

pub fn Dice.filled(motion: Motion) -> Dice {
  motions = Motions {
    height: Row.of(motion.height),
    up: Row3.of(motion.up),
    velocity: Row3.of(motion.velocity),
    spin: Row3.of(motion.spin),
  }

  Dice { motions, impulses: Row.of(0.0) }
}

// Replaces a lane's die with a new one.
pub fn Dice.start(edit self, lane: Lane, motion: Motion) {
  @motions.height.lanes[lane] = motion.height
  @motions.up.set(lane, motion.up)
  @motions.velocity.set(lane, motion.velocity)
  @motions.spin.set(lane, motion.spin)
  @impulses.lanes[lane] = 0.0
}

pub fn Dice.motion(self, lane: Lane) -> Motion {
  Motion {
    height: @motions.height.lanes[lane],
    up: @motions.up.get(lane),
    velocity: @motions.velocity.get(lane),
    spin: @motions.spin.get(lane),
  }
}

// Runs one round. In each tick, the dice that touch the table take an impulse and the others move,
// so no lane waits while another works through its contacts.
pub simd fn Dice.tumble(edit self, body: Body, table: Table) {
  var motions = @motions, impulses = @impulses
  for _ in 0..model.ticks_per_round {
    (corner, is_touching) = lowest_corner(motions, body)
    is_struck = is_touching.both(impulses.is_below(Row.of(F32(model.max_impulses))))
    (pushed, push) = push_up(motions, body, table.bounce, corner)
    struck = rub(pushed, body, push * table.friction, corner)
    motions = choose(is_struck, struck, fly(motions, body))
    impulses = is_struck.choose(impulses + 1.0, Row.of(0.0))
  }

  self = Dice { motions, impulses }
}

// Picks out the dice that may be at rest or nearly still, which spares the others those two tests.
// It's Footing.is_near with the spin left out and energy to spare, so it needn't match in rounding.
pub simd fn Dice.near_rest(self, body: Body) -> Mask {
  Motions { height, up, velocity, .. } = @motions
  energy = height + (velocity.dot(up) * body.time_step + velocity.dot(velocity)) * 0.5
  var is_near = Mask.empty()
  for footing in body.footings {
    limit = footing.height + footing.lift / 2.0 + 2.0 * body.tremor()
    is_level = Row3.of(footing.down).dot(up).is_below(Row.of(-footing.height / limit))
    is_near = is_near.either(is_level.both(energy.is_below(Row.of(limit))))
  }

  is_near
}

inline fn choose(mask: Mask, yes: Motions, no: Motions) -> Motions {
  Motions {
    height: mask.choose(yes.height, no.height),
    up: mask.choose3(yes.up, no.up),
    velocity: mask.choose3(yes.velocity, no.velocity),
    spin: mask.choose3(yes.spin, no.spin),
  }
}

// Returns the corner that the next time step would take lowest, and where that's into the table.
inline fn lowest_corner(motions: Motions, body: Body) -> (Row3, Mask) {
  time_step = Row.of(body.time_step)
  next_up = motions.up.add_scaled(motions.up.cross(motions.spin), time_step)
  var lowest = Row3 { x: Row.of(0.0), y: Row.of(0.0), z: Row.of(0.0) }
  var lowest_offset = Row.of(F32.infinity())
  for corner in body.corners {
    offset = Row3.of(corner).dot(next_up)
    lowest = offset.is_below(lowest_offset).choose3(Row3.of(corner), lowest)
    lowest_offset = offset.min(lowest_offset)
  }

  next_height = motions.velocity.dot(motions.up).mul_add(time_step, motions.height)
  (lowest, (next_height + lowest_offset).is_below(Row.of(-model.contact_slack(body))))
}

// Returns the motions after the table's upward impulse, and the size of that impulse.
inline fn push_up(motions: Motions, body: Body, bounce: F32, corner: Row3) -> (Motions, Row) {
  Motions { height, up, velocity, spin } = motions
  lever = corner.cross(up)
  turn = Row3.of(body.inverse_inertia) * lever
  falling = -(velocity.dot(up) + lever.dot(spin))
  gap = height + corner.dot(up)
  clearance = gap.at_least_zero()

  half_step = Row.of(body.time_step / 2.0)
  rebound = (falling - half_step) * bounce - half_step
  landing = clearance * (-1.0 / body.time_step)
  rising = Row.of(model.min_bounce_speed).is_below(falling).choose(rebound, landing)
  push = (rising + falling).at_least_zero() / (lever.dot(turn) + 1.0)
  pushed = Motions {
    height: height + (clearance - gap),
    up,
    velocity: velocity.add_scaled(up, push),
    spin: spin.add_scaled(turn, push),
  }

  (pushed, push)
}

inline fn rub(motions: Motions, body: Body, grip: Row, corner: Row3) -> Motions {
  Motions { height, up, velocity, spin } = motions
  corner_velocity = velocity + spin.cross(corner)
  slip = corner_velocity.add_scaled(up, -corner_velocity.dot(up))
  slip_squared = slip.dot(slip)
  is_sliding = Row.of(model.min_slip_squared).is_below(slip_squared)

  lever = corner.cross(slip)
  turn = Row3.of(body.inverse_inertia) * lever
  stopping = slip_squared / (slip_squared + lever.dot(turn))
  share = (grip / slip_squared.sqrt()).min(stopping)
  Motions {
    height,
    up,
    velocity: is_sliding.choose3(velocity.add_scaled(slip, -share), velocity),
    spin: is_sliding.choose3(spin.add_scaled(turn, -share), spin),
  }
}

inline fn fly(motions: Motions, body: Body) -> Motions {
  time_step = Row.of(body.time_step)
  half_step = Row.of(body.time_step / 2.0)
  inverse_inertia = Row3.of(body.inverse_inertia)
  momentum = Row3.of(body.inertia) * motions.spin
  midway_momentum = momentum.add_scaled(momentum.cross(motions.spin), half_step)
  half_turn = (inverse_inertia * midway_momentum).scale(half_step)
  scale = Row.of(2.0) / (half_turn.dot(half_turn) + 1.0)

  turned_up = rotate(motions.up, half_turn, scale)
  up = turned_up.scale(1.5 - turned_up.dot(turned_up) * 0.5)
  Motions {
    height: motions.velocity.dot(motions.up).mul_add(time_step, motions.height),
    up,
    velocity: rotate(motions.velocity, half_turn, scale).add_scaled(up, -time_step),
    spin: inverse_inertia * rotate(momentum, half_turn, scale),
  }
}

inline fn rotate(v: Row3, half_turn: Row3, scale: Row) -> Row3 {
  sideways = v.cross(half_turn)
  v.add_scaled(sideways + sideways.cross(half_turn), scale)
}
