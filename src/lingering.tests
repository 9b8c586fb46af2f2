import ./model
import ./samples { Sample, body_from, lying_on }

test "the first spell ends after 131,072 steps, and another after every 2,048" {
  ends = List.filled_by(4300, rounds => rounds).filter(rounds => ends_spell(rounds))
  expect ends.map(rounds => rounds * model.ticks_per_round) == [131_072, 133_120, 135_168, 137_216]
}

test "a die is only slowed if it's rocking slowly on the table" {
  body = Sample.cube.body()
  lying = lying_on(Sample.cube.solid(), 0)
  across = -lying_on(Sample.cube.solid(), 1).up
  rocking = Motion { ..lying, spin: across * 0.1 }
  expect hurry(rocking, body) == Motion { ..rocking, spin: across * 0.05 }

  other = each(
    Motion { ..rocking, height: rocking.height + 0.05 },
    Motion { ..rocking, velocity: across * 0.2 },
    Motion { ..rocking, spin: rocking.spin + lying.up * 0.2 },
    Motion { ..rocking, spin: across },
  )
  expect hurry(other, body) == other
}

test "a die that turns on the spot is slowed too, if it wobbles" {
  body = Sample.cube.body()
  lying = lying_on(Sample.cube.solid(), 0)
  wobbling = Motion { ..lying, spin: lying.up + lying_on(Sample.cube.solid(), 1).up * 0.4 }
  expect hurry(wobbling, body).spin == wobbling.spin * 0.5
}

test "a die that has stopped is only tilted on a face that tips over, and never raised" (
  seed: Int,
) {
  solid = samples.whole_number_solid(seed)
  body = body_from(solid)
  for face, stance in body.stances {
    lying = lying_on(solid, face)
    hurried = hurry(lying, body)
    expect (hurried != lying) == (stance is :tips_over)
    expect hurried.height <= lying.height + 2.0 * F32.epsilon()
  }
}

test "a die is left alone in the air, and on a face that barely stands" {
  (lean, gap) = each((10.0, F32(0.01)), (9.999, F32(0.0)))
  solid = samples.solid_of(samples.leaning_block(lean))
  lying = lying_on(solid, 0)
  motion = Motion { ..lying, height: lying.height + gap }
  expect hurry(motion, body_from(solid)) == motion
}
