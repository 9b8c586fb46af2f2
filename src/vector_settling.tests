import random
import vectors { vec3 }
import ./samples { FinelyBalanced, Sample, Tenths, table_of, usual_table }
import ./settling { Support }

// Starts each lane's die a little off one of its footings, and stirs it by up to `speed`.
fn stirred(body: Body, seed: Int, lane: Lane, speed: F32) -> Motion {
  footing = body.footings[lane % body.footings.size]
  nudge = model.launch(seed, lane)
  up = (nudge.up * speed - footing.down).normalize_or_zero()
  Motion { height: footing.height, up, velocity: nudge.velocity * speed, spin: nudge.spin * speed }
}

fn expect_plain_steps(body: Body, seed: Int, table: Table, speed: F32) {
  corners = Corners.of(body)
  var expected = List.filled_by(rows.width, lane => stirred(body, seed, lane, speed))
  var supports = Supports.new(expected[0]), plain = List<Support>()
  for lane, edit motion in expected {
    supports.start(lane, motion, body)
    plain.push(Support.start(edit motion, body, table))
  }

  var steps = 0
  while steps < 12 * rows.width {
    final = supports.hold_up(LaneSet.all(), body, table, corners)
    for lane in copy final {
      expect supports.dice.get(lane) == expected[lane]
      plain[lane].step(edit expected[lane], body, table)
    }

    supports.step(final, body, table)
    steps += final.size()
  }
}

test "each lane takes a plain die's steps exactly" (
  seed: Int,
  kind: FinelyBalanced,
  friction: Tenths,
  speed: Tenths,
) {
  set_time_limit(120s)
  table = table_of(4, friction)
  expect_plain_steps(kind.body(seed), seed, table, F32(speed) / 100.0)
}

test "each lane takes a plain die's steps on faces with many corners" (
  seed: Int,
  sample: Sample,
  speed: Tenths,
) {
  set_time_limit(120s)
  expect_plain_steps(sample.body(), seed, usual_table, F32(speed) / 100.0)
}

test "each lane takes a plain die's steps on corners that are close together" (
  seed: Int,
  top: Tenths,
  speed: Tenths,
) {
  set_time_limit(120s)
  body = samples.body_of(samples.frustum(6, F64(top) / 50.0, 0.66))
  expect_plain_steps(body, seed, usual_table, F32(speed) / 100.0)
}

test "the lanes choose the library's perpendicular, even if two components tie" (seed: Int) {
  var rng = random.new(seed), up = Row3.of(Vector.zero())
  for lane in 0..rows.width {
    (a, b) = rng.normal32_pair()
    ties = [vec3(a, -a, b), vec3(b, a, a), vec3(a, b, a), vec3(a, a, -a), vec3(a, b, a * b)]
    up.set(lane, ties[lane % ties.size].normalize_or_zero())
  }

  across = contacts.unit_perpendicular(up)
  for lane in 0..rows.width { expect across.get(lane) == up.get(lane).unit_perpendicular() }
}
