// Tumbles a die in each vector lane.
//
// A lane has to match the plain module bit for bit, since the last digit of one bounce can decide
// a throw. So this does the same operations, or ones that are sure to round alike, and that module
// explains them. Where it branches, this works out both sides, and a mask chooses between them for
// each lane. Only the sign of a zero may differ, and nothing depends on that.
import ./body { Body, Motion }
import ./corners { Corners }
import ./model { Table }
import ./motions { Motions }
import ./rows { Lane, LaneSet, Mask, Row, Row3 }

pub data Dice {
  motions: Motions,
  impulses: Row,      // how many each die has taken since it last moved
  unsteady: LaneSet,  // the dice that have lately moved without taking all the impulses they may

  // Each stage of a tick leaves these for the later ones.
  corner: Row3,  // the one that the next time step would take lowest
  rise: Row,     // the center's upward speed
  grip: Row,     // the most that friction can do
}

pub fn Dice.filled(motion: Motion) -> Dice {
  zero = Row.of(0.0)
  Dice {
    motions: Motions.of(motion),
    impulses: zero,
    unsteady: LaneSet.all(),
    corner: Row3.of(motion.up),
    rise: zero,
    grip: zero,
  }
}

// Replaces a lane's die with a new one.
pub fn Dice.start(edit self, lane: Lane, motion: Motion, impulses: Int) {
  @motions.set(lane, motion)
  @impulses.lanes[lane] = F32(impulses)
}

pub fn Dice.impulses_taken(self, lane: Lane) -> Int {
  @impulses.lanes[lane].to_int() else panic("a count is a whole number")
}

// A die that has been steady for this long usually stays so for another round.
const steady_ticks = 20

// Runs one round. In each tick, the dice that touch the table take an impulse and the others move,
// so no lane waits while another works through its contacts.
//
// A tick is one long chain of results, so it's cut into stages that fit in the registers, and the
// groups take turns at each. The processor can then start on one group before the last has ended.
pub fn tumble(edit groups: [Dice], body: Body, table: Table, corners: Corners) {
  for tick in 0..model.ticks_per_round {
    if tick == model.ticks_per_round - steady_ticks {
      for edit dice in groups { dice.unsteady = LaneSet.empty() }
    }

    for edit dice in groups { dice.find_contacts(body, corners) }
    for edit dice in groups { dice.push_struck(body, table) }
    for edit dice in groups { dice.rub(body) }
    for edit dice in groups { dice.fly_unstruck(body) }
  }
}

// Runs one round for dice that are airborne, which is the same as tumbling them.
pub fn fly(edit groups: [Dice], body: Body) {
  for _ in 0..model.ticks_per_round {
    for edit dice in groups { dice.fly_freely(body) }
  }

  for edit dice in groups { dice.impulses = Row.of(0.0) }
}

// No corner is farther than 1 from the center. The rest is to spare, for rounding, and it also
// gives a die too much energy to be at rest or nearly still.
const clear_height: F32 = 1.05

// Picks out the dice that are sure to stay clear of the table for the whole of the next round.
pub simd fn Dice.airborne(self, body: Body) -> LaneSet {
  momentum = Row3.of(body.inertia) * @motions.spin
  rise = @motions.rise()
  (rises, squares) = (rise.lanes, momentum.dot(momentum).lanes)
  margin = Row.from_lanes(k => air_margin(body, @motions.height.lanes[k], rises[k], squares[k]))
  Row.of(0.0).is_below(margin).to_set()
}

pub fn is_airborne(motion: Motion, body: Body) -> Bool {
  momentum = body.inertia * motion.spin
  0.0 < air_margin(body, motion.height, motion.velocity.dot(motion.up), momentum.length_squared())
}

// Returns how far a die's center is sure to stay above the height at which it could touch.
inline fn air_margin(body: Body, height: F32, rise: F32, momentum_squared: F32) -> F32 {
  time = F32(model.ticks_per_round) * body.time_step
  lowest = height + min((rise - time / 2.0) * time, 0.0)

  // Looking a step ahead stretches the corners by up to half the square of the step's turn. The
  // spin changes in flight, but its momentum doesn't.
  turn_per_momentum = body.inverse_inertia.max_abs_component() * body.time_step
  lowest - clear_height - momentum_squared * (turn_per_momentum * turn_per_momentum / 2.0)
}

// Decides which dice take an impulse in this tick, and counts it.
simd fn Dice.find_contacts(edit self, body: Body, corners: Corners) {
  rise = @motions.rise()
  (corner, next_gap) = @motions.lowest_corner(corners, body.time_step, rise)
  is_touching = next_gap.is_below(Row.of(-model.contact_slack(body)))
  may_be_struck = @impulses.is_below(Row.of(F32(model.max_impulses)))
  @unsteady = @unsteady.either(may_be_struck.to_set().without(is_touching.to_set()))
  @impulses.put(is_touching.both(may_be_struck).choose(@impulses + 1.0, Row.of(0.0)))
  @corner.put(corner)
  @rise.put(rise)
}

inline fn Dice.is_struck(self) -> Mask { Row.of(0.0).is_below(@impulses) }

simd fn Dice.push_struck(edit self, body: Body, table: Table) {
  is_struck = @is_struck()
  @push_up(body, table, is_struck)
}

pub simd fn Dice.push_all(edit self, body: Body, table: Table) {
  @push_up(body, table, Mask.full())
}

// Applies the table's upward impulse. That's 0 in the other lanes, which so get no friction either.
inline fn Dice.push_up(edit self, body: Body, table: Table, is_struck: Mask) {
  lever = @corner.cross(@motions.up)
  gap = @motions.height + @corner.dot(@motions.up)
  turn = Row3.of(body.inverse_inertia) * lever
  corner_rise = @rise + lever.dot(@motions.spin)
  mobility = lever.dot(turn) + 1.0
  clearance = gap.at_least_zero()
  @motions.height.put(is_struck.choose(@motions.height + (clearance - gap), @motions.height))

  half_step = Row.of(body.time_step / 2.0)
  rebound = (-half_step - corner_rise) * table.bounce - half_step
  landing = clearance * (-1.0 / body.time_step)
  rising = corner_rise.is_below(Row.of(-model.min_bounce_speed)).choose(rebound, landing)
  push = is_struck.choose(rising - corner_rise, Row.of(0.0)).at_least_zero() / mobility
  @motions.spin.put(@motions.spin.add_scaled(turn, push))
  @motions.velocity.put(@motions.velocity.add_scaled(@motions.up, push))
  @grip.put(push * table.friction)
}

pub simd fn Dice.rub(edit self, body: Body) {
  corner_velocity = @motions.velocity + @motions.spin.cross(@corner)
  slip = corner_velocity.add_scaled(@motions.up, -corner_velocity.dot(@motions.up))
  slip_squared = slip.dot(slip)
  speed = slip_squared.sqrt()
  lever = @corner.cross(slip)
  sliding = @grip / speed
  turn = Row3.of(body.inverse_inertia) * lever
  stopping = slip_squared / (slip_squared + lever.dot(turn))
  is_sliding = Row.of(model.min_slip_squared).is_below(slip_squared)
  share = is_sliding.choose(sliding.min(stopping), Row.of(0.0))
  @motions.spin.put(@motions.spin.add_scaled(turn, -share))
  @motions.velocity.put(@motions.velocity.add_scaled(slip, -share))
}

simd fn Dice.fly_unstruck(edit self, body: Body) {
  is_struck = @is_struck()
  @motions.fly(body, body.time_step, @rise, is_struck)
}

pub simd fn Dice.fly_freely(edit self, body: Body) {
  @motions.fly(body, body.time_step, @motions.rise(), Mask.empty())
}
