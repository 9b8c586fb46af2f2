// Hurries a throw that has outlasted its first spell of rounds, and might otherwise never end.
//
// A die can rock on a short ridge like a seesaw, losing almost nothing in each swing, and rounding
// can keep that up for ever. Its faces don't show reliably whether it will, so this goes by how
// long the throw has taken. Nothing here gives a die energy, and the usual test for rest still
// counts it.
import ./body { Body, Motion }

// A die that turns faster than this is rolling or tumbling, which ends soon enough by itself.
const max_rocking_speed: F32 = 0.5

// Returns the motion with which a die starts its next spell.
pub fn hurry(motion: Motion, body: Body) -> Motion {
  if is_rocking(motion, body) { Motion { ..motion, spin: motion.spin * 0.5 } } else { motion }
}

// A die that's mostly sliding, or turning on the spot, is left to friction.
fn is_rocking(motion: Motion, body: Body) -> Bool {
  other_speeds = motion.velocity.length() + motion.spin.dot(motion.up).abs()
  other_speeds < motion.rocking().length() < max_rocking_speed
    and body.corners.any(corner => motion.height + corner.dot(motion.up) < body.tremor())
}
