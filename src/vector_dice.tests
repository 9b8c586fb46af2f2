import ./mass { Mass }
import ./plain { Die }
import ./samples { Build, Sample }

type Tenths = Int where 0 <= it <= 10

// Unlike `==`, this tells 0 from -0.
fn bits(motion: Motion) -> List<u32> {
  parts = [motion.up, motion.velocity, motion.spin].flat_map(v => [v.x, v.y, v.z].map(x => x))
  parts.map(part => part.bits()) + [motion.height.bits()]
}

// The lanes start in different rounds, so some are in the air while others lie on the table.
test "each lane matches a plain die bit for bit, whatever the other lanes are doing" (
  sample: Sample,
  seed: Int,
  bounce: Tenths,
  friction: Tenths,
) {
  body = sample.body()
  table = Table { bounce: F32(bounce) / 10.0, friction: F32(friction) / 5.0 }
  var groups = [Dice.filled(model.launch(seed, 0))]
  var expected = List.filled(rows.width, Die { motion: model.launch(seed, 0) })
  for round in 0..40 {
    restarted = round % rows.width
    if round < 24 {
      groups[0].start(restarted, model.launch(seed, round), 0)
      expected[restarted] = Die { motion: model.launch(seed, round) }
    }

    tumble(edit groups, body, table, Corners.of(body))
    for lane in 0..rows.width {
      expected[lane].tumble(body, table)
      expect bits(groups[0].motions.get(lane)) == bits(expected[lane].motion)
    }
  }
}

test "an airborne die flies just as it would tumble, and isn't near rest afterward" (
  seed: Int,
  build: Build,
  bounce: Tenths,
) {
  set_time_limit(120s)
  solid = samples.finely_balanced_solid(seed, build)
  body = Body.new(solid, Mass.of(solid))
  var die = Die { motion: model.launch(seed, 0) }, flights = 0
  for _ in 0..30 {
    var groups = [Dice.filled(die.motion)]
    is_clear = is_airborne(die.motion, body) or groups[0].airborne(body).has(0)
    die.tumble(body, Table { bounce: F32(bounce) / 10.0, friction: 0.4 })
    if not is_clear { continue }

    flights += 1
    fly(edit groups, body)
    expect bits(groups[0].motions.get(0)) == bits(die.motion) and die.impulses == 0
    expect body.resting_face(die.motion) is none and not body.is_nearly_still(die.motion)
  }

  expect flights > 0
}
