// Rolls one die at a time. With the settling and lingering modules, this defines the contact model.
import vectors { vec3 }
import ./body { Body, Motion, Vector }
import ./lingering
import ./model { Experiment, Outcome, Table }
import ./settling { Support }

// Returns the outcomes of `count` throws, starting with the one numbered `first`.
pub fn roll(experiment: Experiment, first: Int, count: Size) -> List<Outcome> {
  List.filled_by(count, index => roll_one(experiment, first + index))
}

pub fn roll_one(experiment: Experiment, throw: Int) -> Outcome {
  roll_from(experiment, model.launch(experiment.seed, throw))
}

// Follows a die from a given start, until it's at rest or its rounds run out.
pub fn roll_from(experiment: Experiment, motion: Motion) -> Outcome {
  var die = Die { motion }
  for rounds_used in 0..experiment.max_rounds {
    if lingering.ends_spell(rounds_used) {
      die.motion = lingering.hurry(die.motion, experiment.body)
    }

    if die.run_round(experiment.body, experiment.table) is some(face) { return :face(face) }
  }

  :unsettled
}

pub data Die {
  motion: Motion,
  impulses: Int = 0,         // how many it has taken since it last moved
  support: Support? = none,  // for as long as it's nearly still
}

// Returns the face that the die has come to rest on, if any.
pub fn Die.run_round(edit self, body: Body, table: Table) -> Size? {
  if not body.is_nearly_still(@motion) {
    @support = none
    @tumble(body, table)
    return body.resting_face(@motion)
  }

  var support = @support.take() else Support.start(edit @motion, body, table)
  face = support.settle(edit @motion, body, table)
  self = Die { motion: @motion, support }
  face
}

// Runs one round of ticks.
pub fn Die.tumble(edit self, body: Body, table: Table) {
  for _ in 0..model.ticks_per_round { @tick(body, table) }
}

fn Die.tick(edit self, body: Body, table: Table) {
  if @impulses < model.max_impulses
      and touching_corner(@motion, body, body.time_step, model.contact_slack(body))
        is some(corner) {
    push = push_up(edit @motion, body, table.bounce, corner)
    rub(edit @motion, body, table.friction * push, corner)
    @impulses += 1
  } else {
    fly(edit @motion, body, body.time_step)
    @impulses = 0
  }
}

// Returns the corner that the next time step would take deepest into the table, if that's by more
// than the slack.
pub fn touching_corner(motion: Motion, body: Body, time_step: F32, slack: F32) -> Vector? {
  next_up = add_scaled(motion.up, cross(motion.up, motion.spin), time_step)
  var lowest = vec3<F32>(0.0, 0.0, 0.0), lowest_offset = F32.infinity()
  for corner in body.corners {
    offset = dot(corner, next_up)
    if offset < lowest_offset { (lowest, lowest_offset) = (corner, offset) }
  }

  next_height = dot(motion.velocity, motion.up).mul_add(time_step, motion.height)
  if next_height + lowest_offset < -slack { lowest } else { none }
}

// Applies the table's upward impulse to a corner, and returns its size. A fast corner bounces, and
// a slow one keeps just the speed that brings it down onto the table.
fn push_up(edit motion: Motion, body: Body, bounce: F32, corner: Vector) -> F32 {
  lever = cross(corner, motion.up)
  turn = body.inverse_inertia * lever
  falling = -(dot(motion.velocity, motion.up) + dot(lever, motion.spin))
  gap = motion.height + dot(corner, motion.up)
  clearance = at_least_zero(gap)

  // Both speeds are half a step of gravity ahead. Without allowing for that, a bounce gains energy.
  half_step = body.time_step / 2.0
  rebound = (falling - half_step) * bounce - half_step
  landing = clearance * (-1.0 / body.time_step)
  rising = if model.min_bounce_speed < falling { rebound } else { landing }
  push = at_least_zero(rising + falling) / (dot(lever, turn) + 1.0)

  motion.velocity = add_scaled(motion.velocity, motion.up, push)
  motion.spin = add_scaled(motion.spin, turn, push)
  motion.height += clearance - gap  // This lifts a corner that has sunk into the table.
  push
}

// Applies Coulomb friction: the impulse that stops the corner's slide, but no more than `grip`.
fn rub(edit motion: Motion, body: Body, grip: F32, corner: Vector) {
  corner_velocity = motion.velocity + cross(motion.spin, corner)
  slip = add_scaled(corner_velocity, motion.up, -dot(corner_velocity, motion.up))
  slip_squared = dot(slip, slip)
  if not (model.min_slip_squared < slip_squared) { return }

  lever = cross(corner, slip)
  turn = body.inverse_inertia * lever
  stopping = slip_squared / (slip_squared + dot(lever, turn))
  sliding = grip / slip_squared.sqrt()
  share = if sliding < stopping { sliding } else { stopping }
  motion.velocity = add_scaled(motion.velocity, slip, -share)
  motion.spin = add_scaled(motion.spin, turn, -share)
}

// Moves the die for one time step. Seen from the die, it's the world that turns, and with it the
// upward direction, the velocity and the angular momentum.
pub fn fly(edit motion: Motion, body: Body, time_step: F32) {
  half_step = time_step / 2.0
  momentum = body.inertia * motion.spin
  midway_momentum = add_scaled(momentum, cross(momentum, motion.spin), half_step)
  half_turn = body.inverse_inertia * midway_momentum * half_step
  scale = 2.0 / (dot(half_turn, half_turn) + 1.0)

  turned_up = rotate(motion.up, half_turn, scale)
  up = turned_up * (1.5 - dot(turned_up, turned_up) * 0.5)  // This keeps its length at 1.
  motion = Motion {
    height: dot(motion.velocity, motion.up).mul_add(time_step, motion.height),
    up,
    velocity: add_scaled(rotate(motion.velocity, half_turn, scale), up, -time_step),
    spin: body.inverse_inertia * rotate(momentum, half_turn, scale),
  }
}

// Cayley's rotation, which keeps lengths and needs no sines.
fn rotate(v: Vector, half_turn: Vector, scale: F32) -> Vector {
  sideways = cross(v, half_turn)
  add_scaled(v, sideways + cross(sideways, half_turn), scale)
}

fn at_least_zero(x: F32) -> F32 {
  if 0.0 < x { x } else { 0.0 }
}

// These three use fused multiply-adds, which round differently from the library's functions.
fn dot(a: Vector, b: Vector) -> F32 { a.x.mul_add(b.x, a.y.mul_add(b.y, a.z * b.z)) }

fn cross(a: Vector, b: Vector) -> Vector {
  vec3(
    a.y.mul_add(b.z, -(a.z * b.y)),
    a.z.mul_add(b.x, -(a.x * b.z)),
    a.x.mul_add(b.y, -(a.y * b.x)),
  )
}

fn add_scaled(a: Vector, b: Vector, scale: F32) -> Vector {
  vec3(b.x.mul_add(scale, a.x), b.y.mul_add(scale, a.y), b.z.mul_add(scale, a.z))
}
