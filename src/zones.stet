// The body module's tests for rest, for every lane at once.
part proofs/zones

import ./body { Body, Footing, Motion, Vector }
import ./motions { Motions }
import ./rows { LaneSet, Mask, Row, Row3 }

// The states that Footing.is_near accepts, for some amount of energy to spare.
data Zone { down: Vector, height: F32, limit: F32 }

fn Zone.of(footing: Footing, spare: F32) -> Zone {
  Zone { down: footing.down, height: footing.height, limit: footing.height + spare }
}

spec fn Zone.has(self, up: Vector, energy: F32) -> Bool {
  energy < @limit and @height < -up.dot(@down) * @limit
}

inline fn Zone.lanes_inside(self, up: Row3, energy: Row) -> Mask {
  claim every lane in 0..rows.width { result.has(lane) == @has(up.get(lane), energy.lanes[lane]) }

  is_level = Row.of(@height).is_below(-up.unfused_dot(Row3.of(@down)) * @limit)
  is_level.both(energy.is_below(Row.of(@limit)))
}

// With the farthest corner at 1, none of these is more than 1.
fn is_to_scale(body: Body) -> Bool {
  0.0 <= body.tremor() <= 2.0
    and body.footings.all(footing => 0.0 <= footing.height <= 2.0 and 0.0 <= footing.lift <= 2.0)
}

// Each list has a zone for each footing.
pub type Zones { resting_or_still: List<Zone>, settled: List<Zone>, still: List<Zone> }

pub spec fn Zones.are_for(self, body: Body) -> Bool {
  count = body.footings.size
  is_to_scale(body)
    and @resting_or_still.size == count
    and @settled.size == count
    and @still.size == count
    and every i, footing in body.footings {
      identical(@resting_or_still[i], Zone.of(footing, max(footing.lift / 2.0, body.tremor())))
        and identical(@settled[i], Zone.of(footing, footing.lift / 2.0))
        and identical(@still[i], Zone.of(footing, body.tremor()))
    }
}

pub fn Zones.of(body: Body) -> Zones {
  require is_to_scale(body)
  claim result.are_for(body)

  Zones {
    resting_or_still: body.footings.map(footing => {
      Zone.of(footing, max(footing.lift / 2.0, body.tremor()))
    }),
    settled: body.footings.map(footing => Zone.of(footing, footing.lift / 2.0)),
    still: body.footings.map(footing => Zone.of(footing, body.tremor())),
  }
}

// Picks out the tumbling dice that may be at rest or nearly still, and very few others. It gives
// each die the lower energy and the wider zone of those two tests.
pub simd fn Zones.near_rest(self, dice: Motions, body: Body) -> LaneSet {
  proved require @are_for(body)
  claim every lane in 0..rows.width {
    if has_stopped(body, dice.get(lane)) { result.has(lane) }
  }

  lower = energy(dice, body, dice.spin).min(energy(dice, body, rocking(dice)))
  prove every lane in 0..rows.width {
    if has_stopped(body, dice.get(lane)) {
      any_has(@resting_or_still, dice.up.get(lane), lower.lanes[lane])
    }
  } by {
    stopped_is_in_a_zone(self, body, dice.get(lane))
  }

  in_any(@resting_or_still, dice.up, lower).to_set()
}

// The plain version would count this die, or start to settle it. That leaves out one that's counted
// though its rocking energy isn't a number.
spec fn has_stopped(body: Body, motion: Motion) -> Bool {
  body.is_nearly_still(motion)
    or (body.resting_face(motion) is not none and not rocking_energy(body, motion).is_nan())
}

spec fn rocking_energy(body: Body, motion: Motion) -> F32 {
  body.energy(Motion { ..motion, spin: motion.rocking() })
}

// Picks out the dice in which Body.settled_face may find a face.
pub simd fn Zones.near_settled(self, dice: Motions, body: Body) -> LaneSet {
  proved require @are_for(body)
  claim every lane in 0..rows.width {
    if body.settled_face(dice.get(lane)) is not none { result.has(lane) }
  }

  rise = dice.velocity.unfused_dot(dice.up).at_least_zero()
  height = midway(dice.height, rise, body.slow_step)
  prove every lane in 0..rows.width {
    identical(height.lanes[lane], settled_height(body, dice.get(lane)))
  }

  total = height + motions.kinetic_energy(body, dice.velocity, dice.spin)
  prove every lane in 0..rows.width {
    if body.settled_face(dice.get(lane)) is not none {
      any_has(@settled, dice.up.get(lane), total.lanes[lane])
    }
  } by {
    settled_is_in_a_zone(self, body, dice.get(lane))
  }

  in_any(@settled, dice.up, total).to_set()
}

// Picks out exactly the dice that Body.is_nearly_still accepts.
pub simd fn Zones.nearly_still(self, dice: Motions, body: Body) -> LaneSet {
  proved require @are_for(body)
  claim every lane in 0..rows.width { result.has(lane) == body.is_nearly_still(dice.get(lane)) }

  total = energy(dice, body, rocking(dice))
  prove every lane in 0..rows.width {
    body.is_nearly_still(dice.get(lane))
      == (any_has(@still, dice.up.get(lane), total.lanes[lane])
        and not (1.0 + body.tremor() < total.lanes[lane]))
  } by {
    still_is_in_a_zone(self, body, dice.get(lane))
  }

  in_any(@still, dice.up, total).without(Row.of(1.0 + body.tremor()).is_below(total)).to_set()
}

inline fn rocking(dice: Motions) -> Row3 {
  claim every lane in 0..rows.width { identical(result.get(lane), dice.get(lane).rocking()) }

  dice.spin - dice.up.scale(dice.spin.unfused_dot(dice.up))
}

inline fn energy(dice: Motions, body: Body, spin: Row3) -> Row {
  claim every lane in 0..rows.width {
    identical(result.lanes[lane], body.energy(Motion { ..dice.get(lane), spin: spin.get(lane) }))
  }

  height = midway(dice.height, dice.velocity.unfused_dot(dice.up), body.time_step)
  height + motions.kinetic_energy(body, dice.velocity, spin)
}

// The height in the middle of a time step.
inline fn midway(height: Row, rise: Row, step: F32) -> Row {
  claim every lane in 0..rows.width {
    identical(result.lanes[lane], height.lanes[lane] + rise.lanes[lane] * step / 2.0)
  }

  Row.from_lanes(lane => height.lanes[lane] + rise.lanes[lane] * step / 2.0)
}

spec fn any_has(zones: [Zone], up: Vector, energy: F32) -> Bool {
  any zone in zones { zone.has(up, energy) }
}

inline fn in_any(zones: [Zone], up: Row3, energy: Row) -> Mask {
  claim every lane in 0..rows.width {
    result.has(lane) == any_has(zones, up.get(lane), energy.lanes[lane])
  }

  var found = Row.of(0.0)
  for at, zone in zones {
    invariant every lane in 0..rows.width {
      (0.0 < found.lanes[lane]) == any i in 0..at { zones[i].has(up.get(lane), energy.lanes[lane]) }
    }

    found = zone.lanes_inside(up, energy).choose(Row.of(1.0), found)
  }

  Row.of(0.0).is_below(found)
}
