import ./body { Vector }
import ./samples { Sample }

test "a die is only slowed if it's rocking slowly on the table" {
  body = Sample.cube.body()
  poles = samples.poles(Sample.cube.solid())
  (up, across) = (-poles[0].normalize_or_zero(), poles[1].normalize_or_zero())
  rocking = Motion {
    height: 1.0 / poles[0].length(),
    up,
    velocity: Vector.zero(),
    spin: across * 0.1,
  }

  expect hurry(rocking, body) == Motion { ..rocking, spin: across * 0.05 }

  other = each(
    Motion { ..rocking, height: rocking.height + 0.05 },
    Motion { ..rocking, velocity: across * 0.2 },
    Motion { ..rocking, spin: rocking.spin + up * 0.2 },
    Motion { ..rocking, spin: across },
  )
  expect hurry(other, body) == other
}
