import random
import ./plain { Die }
import ./samples { FinelyBalanced, Proportions, Sample, Tenths, table_of, usual_table }

// Unlike `==`, this tells 0 from -0.
fn bits(motion: Motion) -> List<u32> {
  parts = [motion.up, motion.velocity, motion.spin].flat_map(v => [v.x, v.y, v.z].map(x => x))
  parts.map(part => part.bits()) + [motion.height.bits()]
}

// The lanes start in different rounds, so some are in the air while others lie on the table.
test "each lane matches a plain die bit for bit, whatever the other lanes are doing" (
  sample: Sample,
  seed: Int,
  bounce: Tenths,
  friction: Tenths,
) {
  body = sample.body()
  table = table_of(bounce, friction)
  var groups = [Dice.filled(model.launch(seed, 0))]
  var expected = List.filled(rows.width, Die { motion: model.launch(seed, 0) })
  for round in 0..40 {
    restarted = round % rows.width
    if round < 24 {
      groups[0].start(restarted, model.launch(seed, round), 0)
      expected[restarted] = Die { motion: model.launch(seed, round) }
    }

    tumble(edit groups, body, table, Corners.of(body))
    for lane in 0..rows.width {
      expected[lane].tumble(body, table)
      expect bits(groups[0].motions.get(lane)) == bits(expected[lane].motion)
    }
  }
}

test "an airborne die flies just as it would tumble, and isn't near rest afterward" (
  seed: Int,
  kind: FinelyBalanced,
  bounce: Tenths,
) {
  set_time_limit(120s)
  body = kind.body(seed)
  var die = Die { motion: model.launch(seed, 0) }, flights = 0
  for _ in 0..30 {
    var groups = [Dice.filled(die.motion)]
    is_clear = is_airborne(die.motion, body) or groups[0].airborne(body).has(0)
    die.tumble(body, table_of(bounce, 2))
    if not is_clear { continue }

    flights += 1
    fly(edit groups, body)
    expect bits(groups[0].motions.get(0)) == bits(die.motion) and die.impulses == 0
    expect body.resting_face(die.motion) is none and not body.is_nearly_still(die.motion)
  }

  expect flights > 0
}

fn is_taken_for_airborne(motion: Motion, body: Body) -> Bool {
  is_airborne(motion, body) or Dice.filled(motion).airborne(body).has(0)
}

// Draws a motion that may be all but still, or have twice the energy of any throw, and lowers it as
// far as it stays airborne. Real throws seldom come so close.
fn barely_airborne(body: Body, seed: Int, throw: Int) -> Motion {
  var rng = random.stream(seed, throw + 1000), motion = model.launch(seed, throw)
  spin = if rng.chance(0.5) { motion.spin } else { body.inverse_inertia * motion.spin }
  motion.spin = spin * (40.0 * F32(rng.float()) / spin.dot(body.inertia * spin)).sqrt()
  motion.velocity += motion.up * F32(6.0 * (2.0 * rng.float() - 1.0).powi(3))
  if rng.chance(0.25) {
    (motion.velocity, motion.spin) = (motion.velocity * 1e-4, motion.spin * 1e-4)
  }

  var low: F32 = 0.0, high: F32 = 1e5
  for _ in 0..45 {
    motion.height = (low + high) / 2.0
    if is_taken_for_airborne(motion, body) { high = motion.height } else { low = motion.height }
  }

  Motion { ..motion, height: high }
}

test "a die that's only just airborne can't touch the table, whichever way its corners point" (
  seed: Int,
  proportions: Proportions,
) {
  set_time_limit(120s)
  body = samples.drawn_body(seed, proportions)
  for throw in 0..20 {
    start = barely_airborne(body, seed, throw)
    expect is_taken_for_airborne(start, body) and not body.is_nearly_still(start)

    var motion = copy start
    for _ in 0..model.ticks_per_round {
      next_up = motion.up + motion.up.cross(motion.spin) * body.time_step
      worst = Body { ..body, corners: [-next_up.normalize_or_zero()] }
      expect plain.touching_corner(motion, worst, body.time_step, 0.0) is none
      plain.fly(edit motion, body, body.time_step)
    }

    // Nor could it be at rest or nearly still, on any face.
    expect body.energy(Motion { ..motion, spin: motion.spin * 0.0 }) > 1.0 + body.tremor()

    var die = Die { motion: start, impulses: throw % (model.max_impulses + 1) }
    var groups = [Dice.filled(start)]
    groups[0].start(0, start, die.impulses)
    fly(edit groups, body)
    die.tumble(body, usual_table)
    expect groups[0].motions.get(0) == die.motion and groups[0].impulses_taken(0) == die.impulses
  }
}
