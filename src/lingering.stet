// Hurries a throw that has outlasted its first spell of rounds, and might otherwise never end.
//
// A die can rock on a short ridge like a seesaw, losing almost nothing in each swing, and rounding
// can keep that up for ever. Its faces don't show reliably whether it will, so this goes by how
// long the throw has taken. A die can also stop with its center right above an edge, where nothing
// tips it either way. Nothing here gives a die energy, and the usual test for rest still counts it.
import vectors { Vec3 }
import ./body { Body, Motion }

// A throw's rounds come in spells, and it's hurried between them. The first is long, so that most
// throws are left alone, and hurrying has little say in the odds.
const first_spell = 4096
const later_spell = 64

// A die that turns faster than this is rolling or tumbling, which ends soon enough by itself.
const max_rocking_speed: F32 = 0.5

// A die has stopped if its energy of motion is less than this share of its height.
const max_stopped_energy: F32 = 1e-6

// A corner that's this near the table is on it, but for rounding.
const max_gap = 1e-6

// In radians. A tilt lowers a die if it's over twice what the die takes to balance, so this one
// tips a die out of any pose that's too finely balanced to be counted, and not off a face that
// stands.
const tilt = 0.0025

pub inline fn ends_spell(rounds_used: Int) -> Bool {
  rounds_used >= first_spell and (rounds_used - first_spell) % later_spell == 0
}

// Returns the motion with which a die starts its next spell.
pub fn hurry(motion: Motion, body: Body) -> Motion {
  if tip_off_balance(motion, body) is some(tipped) { return tipped }
  if is_rocking(motion, body) { Motion { ..motion, spin: motion.spin * 0.5 } } else { motion }
}

// A die that's mostly sliding is left to friction, and so is one that turns while it lies flat.
// Friction doesn't slow the turn of one that wobbles or spins on a point, so that counts as
// rocking.
fn is_rocking(motion: Motion, body: Body) -> Bool {
  (rocking, turning) = (motion.rocking().length(), motion.spin.dot(motion.up).abs())
  lies_flat = body.is_nearly_still(Motion { ..motion, velocity: Vec3.zero() })
  speed = if lies_flat { rocking - turning } else { rocking + turning }
  motion.velocity.length() < speed
    and rocking < max_rocking_speed
    and body.corners.any(corner => motion.height + corner.dot(motion.up) < body.tremor())
}

// Tilts a die that has stopped over two corners that it lies on, if that takes its center lower.
fn tip_off_balance(motion: Motion, body: Body) -> Motion? {
  // A throw on a face that barely stands is better left unsettled than given to the next face.
  if body.stances.has(:barely_stands) { return none }

  energy = body.kinetic_energy(motion.velocity, motion.spin)
  if energy > max_stopped_energy * motion.height { return none }

  // The drop is too small to show in an F32.
  corners = body.corners.map(corner => corner.to_f64())
  up = try motion.up.to_f64().normalize()
  feet = corners.filter(corner => F64(motion.height) + corner.dot(up) < max_gap)
  for from in feet {
    for to in feet {
      across = (to - from).cross(up).normalize() else continue
      tilted = up * tilt.cos() + across * tilt.sin()
      height = lying_height(corners, tilted)
      if height < lying_height(corners, up) {
        return Motion { ..motion, height: F32(height), up: tilted.to_f32() }
      }
    }
  }

  none
}

fn lying_height(corners: [Vec3<F64>], up: Vec3<F64>) -> F64 {
  corners.map(corner => -corner.dot(up)).max() else panic("a solid has corners")
}
