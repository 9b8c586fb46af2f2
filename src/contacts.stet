// One contact of a settling die in each vector lane. This rounds exactly as the settling module's
// Contact does, and that module explains it.
import ./body { Body, Vector }
import ./motions { Motions }
import ./rows { Lane, LaneSet, Mask, Row, Row3 }

pub data Contacts {
  lanes: LaneSet,  // those that have this contact. The others have a push and a rub of 0.
  corner: Row3,
  push: Row,
  rub: Row3,

  // These stay the same throughout a time step, so `prepare` works them out for all its passes.
  closing_speed: Row,  // which would just bring the corner down onto the table
  mobility: Row,
  sideways_mobility: Row,
}

pub fn Contacts.unused() -> Contacts {
  zero = Row.of(0.0)
  zeros = Row3 { x: zero, y: zero, z: zero }
  Contacts {
    lanes: LaneSet.empty(),
    corner: zeros,
    push: zero,
    rub: zeros,
    closing_speed: zero,
    mobility: zero,
    sideways_mobility: zero,
  }
}

pub fn Contacts.set(edit self, lane: Lane, corner: Vector, push: F32, rub: Vector) {
  @lanes = @lanes.either(LaneSet.only(lane))
  @corner.set(lane, corner)
  @push.lanes[lane] = push
  @rub.set(lane, rub)
}

pub fn Contacts.clear(edit self, lane: Lane) {
  @lanes = @lanes.without(LaneSet.only(lane))
  @push.lanes[lane] = 0.0
  @rub.set(lane, Vector.zero())
}

// Applies the impulses of the step before.
pub simd fn Contacts.repeat(edit self, edit dice: Motions, body: Body, lanes: LaneSet) {
  is_chosen = lanes.to_mask()
  @rub.put(is_chosen.choose3(along_table(@rub, dice.up), @rub))
  strike(edit dice, body, @corner, is_chosen.or_zero3(dice.up.scale(@push) + @rub))
}

// Takes two directions along the table, at right angles.
pub simd fn Contacts.prepare(edit self, dice: Motions, body: Body, across: Row3, along: Row3) {
  @closing_speed.put((dice.height + @corner.unfused_dot(dice.up)) / Row.of(body.slow_step))
  @mobility.put(mobility(body, @corner, dice.up))
  @sideways_mobility.put(mobility(body, @corner, across) + mobility(body, @corner, along))
}

// A lane that has the later contact, `other`, has this one too.
pub simd fn Contacts.shift_push(
  edit self,
  edit other: Contacts,
  edit dice: Motions,
  body: Body,
  lanes: LaneSet,
) {
  apart = other.corner - @corner
  lever = apart.unfused_cross(dice.up)
  turn = Row3.of(body.inverse_inertia) * lever
  sinking = -lever.unfused_dot(dice.spin) - apart.unfused_dot(dice.up) / Row.of(body.slow_step)
  give = lever.unfused_dot(turn)
  is_chosen = lanes.both(other.lanes).to_mask().both(Row.of(0.0).is_below(give))
  shift = is_chosen.choose((sinking / give).min(@push).max(-other.push), Row.of(0.0))
  dice.spin.put(dice.spin + turn.scale(shift))
  @push.put(@push - shift)
  other.push.put(other.push + shift)
}

// The lanes that aren't chosen keep their impulses, and so are struck with nothing.
pub simd fn Contacts.adjust(
  edit self,
  edit dice: Motions,
  body: Body,
  friction: F32,
  lanes: LaneSet,
) {
  is_chosen = lanes.both(@lanes).to_mask()
  sinking = -velocity_at(dice, @corner).unfused_dot(dice.up) - @closing_speed
  push = is_chosen.choose((@push + sinking / @mobility).at_least_zero(), @push)
  impulse = dice.up.scale(push - @push)
  strike(edit dice, body, @corner, impulse)
  @push.put(push)

  wanted = @rub - along_table(velocity_at(dice, @corner), dice.up).divide(@sideways_mobility)
  grip = push * friction
  length = wanted.unfused_dot(wanted).sqrt()
  rub = is_chosen.choose3(grip.is_below(length).choose3(wanted.scale(grip / length), wanted), @rub)
  strike(edit dice, body, @corner, rub - @rub)
  @rub.put(rub)
}

inline fn strike(edit dice: Motions, body: Body, corner: Row3, impulse: Row3) {
  dice.spin.put(dice.spin + Row3.of(body.inverse_inertia) * corner.unfused_cross(impulse))
  dice.velocity.put(dice.velocity + impulse)
}

inline fn mobility(body: Body, corner: Row3, direction: Row3) -> Row {
  lever = corner.unfused_cross(direction)
  lever.unfused_dot(Row3.of(body.inverse_inertia) * lever) + 1.0
}

inline fn velocity_at(dice: Motions, corner: Row3) -> Row3 {
  dice.velocity + dice.spin.unfused_cross(corner)
}

inline fn along_table(v: Row3, up: Row3) -> Row3 { v - up.scale(v.unfused_dot(up)) }

// This is Vec3.unit_perpendicular, for vectors whose length is about 1.
pub inline fn unit_perpendicular(v: Row3) -> Row3 {
  Row3 { x, y, z } = normalize(v)
  one = Row.of(1.0)
  is_mostly_y = x.abs().is_below(y.abs()).without(y.abs().is_below(z.abs()))
  axis_x = is_mostly_y.choose(one, Row.of(0.0))
  axis = Row3 { x: axis_x, y: one - axis_x, z: Row.of(0.0) }
  normalize(axis - Row3 { x, y, z }.scale(is_mostly_y.choose(x, y)))
}

inline fn normalize(v: Row3) -> Row3 { v.scale(Row.of(1.0) / v.unfused_dot(v).sqrt()) }
