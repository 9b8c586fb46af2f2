// Why a die that passes one of the body's tests is in one of the zones.
part of zones

// More energy to spare makes a larger zone, however its limit is rounded.
proof fn zone_grows(footing: Footing, spare: F32, more: F32, up: Vector, energy: F32) {
  require 0.0 <= footing.height <= 2.0, 0.0 <= spare <= more <= 2.0
  claim if Zone.of(footing, spare).has(up, energy) { Zone.of(footing, more).has(up, energy) }

  prove 0.0 <= footing.height + spare <= footing.height + more <= 4.0
}

spec fn lower_energy(body: Body, motion: Motion) -> F32 {
  (whole, part) = (body.energy(motion), rocking_energy(body, motion))
  if whole < part { whole } else { part }
}

proof fn stopped_is_in_a_zone(zones: Zones, body: Body, motion: Motion) {
  require zones.are_for(body), has_stopped(body, motion)
  claim any_has(zones.resting_or_still, motion.up, lower_energy(body, motion))

  lower = lower_energy(body, motion)
  prove every i, footing in body.footings {
    if Zone.of(footing, footing.lift / 2.0).has(motion.up, lower)
        or Zone.of(footing, body.tremor()).has(motion.up, lower) {
      zones.resting_or_still[i].has(motion.up, lower)
    }
  } by {
    // The wider zone holds both the resting zone and the still one.
    more = max(footing.lift / 2.0, body.tremor())
    zone_grows(footing, footing.lift / 2.0, more, motion.up, lower)

    // The prover finds the still zone's half by itself, but it's half of the argument.
    zone_grows(footing, body.tremor(), more, motion.up, lower)
  }
}

spec fn settled_height(body: Body, motion: Motion) -> F32 {
  rise = motion.velocity.dot(motion.up)
  motion.height + (if 0.0 < rise { rise } else { 0.0 }) * body.slow_step / 2.0
}

spec fn settled_energy(body: Body, motion: Motion) -> F32 {
  settled_height(body, motion) + body.kinetic_energy(motion.velocity, motion.spin)
}

proof fn settled_is_in_a_zone(zones: Zones, body: Body, motion: Motion) {
  require zones.are_for(body), body.settled_face(motion) is not none
  claim any_has(zones.settled, motion.up, settled_energy(body, motion))

  prove not motion.velocity.dot(motion.up).is_nan()
}

proof fn still_is_in_a_zone(zones: Zones, body: Body, motion: Motion) {
  require zones.are_for(body)
  claim body.is_nearly_still(motion)
    == (any_has(zones.still, motion.up, rocking_energy(body, motion))
      and not (1.0 + body.tremor() < rocking_energy(body, motion)))

  prove 1.0 <= 1.0 + body.tremor()
}
