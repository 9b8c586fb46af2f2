// The body module's tests for rest, for every lane at once.
import ./body { Body, Footing, Vector }
import ./motions { Motions }
import ./rows { LaneSet, Mask, Row, Row3 }

// The states that Footing.is_near accepts, for some amount of energy to spare.
data Zone { down: Vector, height: F32, limit: F32 }

fn Zone.of(footing: Footing, spare: F32) -> Zone {
  Zone { down: footing.down, height: footing.height, limit: footing.height + spare }
}

// Each list has a zone for each footing.
pub type Zones { resting_or_still: List<Zone>, settled: List<Zone>, still: List<Zone> }

pub fn Zones.of(body: Body) -> Zones {
  Zones {
    resting_or_still: body.footings.map(footing => {
      Zone.of(footing, max(footing.lift / 2.0, body.tremor()))
    }),
    settled: body.footings.map(footing => Zone.of(footing, footing.lift / 2.0)),
    still: body.footings.map(footing => Zone.of(footing, body.tremor())),
  }
}

// Picks out the tumbling dice that may be at rest or nearly still, and very few others. It gives
// each die the lower energy and the wider zone of those two tests.
pub simd fn Zones.near_rest(self, dice: Motions, body: Body) -> LaneSet {
  lower = energy(dice, body, dice.spin).min(energy(dice, body, rocking(dice)))
  in_any(@resting_or_still, dice.up, lower).to_set()
}

// Picks out the dice in which Body.settled_face may find a face.
pub simd fn Zones.near_settled(self, dice: Motions, body: Body) -> LaneSet {
  height = dice.height + dice.velocity.unfused_dot(dice.up).at_least_zero() * body.slow_step * 0.5
  in_any(@settled, dice.up, height + motions.kinetic_energy(body, dice.velocity, dice.spin))
    .to_set()
}

// Picks out exactly the dice that Body.is_nearly_still accepts.
pub simd fn Zones.nearly_still(self, dice: Motions, body: Body) -> LaneSet {
  total = energy(dice, body, rocking(dice))
  in_any(@still, dice.up, total).without(Row.of(1.0 + body.tremor()).is_below(total)).to_set()
}

inline fn rocking(dice: Motions) -> Row3 {
  dice.spin - dice.up.scale(dice.spin.unfused_dot(dice.up))
}

inline fn energy(dice: Motions, body: Body, spin: Row3) -> Row {
  height = dice.height + dice.velocity.unfused_dot(dice.up) * body.time_step * 0.5
  height + motions.kinetic_energy(body, dice.velocity, spin)
}

inline fn in_any(zones: [Zone], up: Row3, energy: Row) -> Mask {
  var found = Row.of(0.0)
  for zone in zones {
    is_level = Row.of(zone.height).is_below(up.unfused_dot(Row3.of(zone.down)) * -zone.limit)
    found = is_level.both(energy.is_below(Row.of(zone.limit))).choose(Row.of(1.0), found)
  }

  Row.of(0.0).is_below(found)
}
