import ./mass { Mass }
import ./model { Experiment }
import ./samples { Awkward, FinelyBalanced, on_usual_table, usual_table }

fn lying_still(footing: body.Footing) -> Motion {
  Motion { height: footing.height, up: -footing.down, velocity: Vec3.zero(), spin: Vec3.zero() }
}

test "a die that's set down on a face is counted for it, and doesn't stir" (
  seed: Int,
  kind: FinelyBalanced,
) {
  set_time_limit(120s)
  die = kind.body(seed)
  for footing in die.footings {
    var motion = lying_still(footing)
    var support = Support.start(edit motion, die, usual_table)
    for _ in 0..50 { _ = support.settle(edit motion, die, usual_table) }
    expect support.settle(edit motion, die, usual_table) == footing.face
    expect motion.height - footing.height < footing.lift / 2.0
  }
}

// The block's center is 8 high and 0.05 inside the edge from B to C, which is a tilt of 0.358°.
test "a die that's tilted and let go falls back, unless it's past its balance" {
  (degrees, face_name) = each((0.1, "A B C D"), (0.34, "A B C D"), (0.38, "B C F G"))
  solid = samples.solid_of(samples.leaning_block(9.9))
  mass = Mass.of(solid)
  die = Body.new(solid, mass)
  tilt = F64.to_radians(degrees)
  up = mass.along_axes(vectors.vec3(-tilt.sin(), 0.0, tilt.cos())).to_f32()
  height = die.corners.map(corner => -corner.dot(up)).max() else panic("no corners")
  start = Motion { height, up, velocity: Vec3.zero(), spin: Vec3.zero() }
  outcome = plain.roll_from(on_usual_table(die, seed: 0, max_rounds: 1000), start)
  expect outcome is :face(face) and solid.face_name(solid.faces[face]) == face_name
}

test "a die that spins on a blunt point comes to rest, unless there's no friction" {
  friction: F32 = each(0.4, 0.0)
  solid = samples.solid_of(Awkward.lens.file())
  mass = Mass.of(solid)
  die = Body.new(solid, mass)
  up = mass.along_axes(vectors.vec3(0.0, 0.0, 1.0)).to_f32()
  start = Motion { height: -die.corners[7].dot(up), up, velocity: Vec3.zero(), spin: up }
  experiment = Experiment {
    body: die,
    table: Table { ..usual_table, friction },
    seed: 0,
    max_rounds: 3000,
  }

  expect (plain.roll_from(experiment, start) is :unsettled) == (friction == 0.0)
}

type Sides = Int where 3 <= it <= 18
type Depth = Int where 2 <= it <= 10
type Spin = Int where 1 <= it <= 30

test "any blunt top comes to rest, unless a face barely stands" (
  sides: Sides,
  depth: Depth,
  tenths: Spin,
) {
  set_time_limit(120s)
  rim = List.filled_by(sides, index => {
    angle = F64.to_radians(360.0 * F64(index) / F64(sides))
    "c{index} {100.0 * angle.cos()} {100.0 * angle.sin()} 0\n"
  })

  solid = samples.solid_of("point 0 0 -{depth}\ntop 0 0 {depth}\n" + rim.join(""))
  mass = Mass.of(solid)
  die = Body.new(solid, mass)
  if die.stances.has(:barely_stands) { return }

  up = mass.along_axes(vectors.vec3(0.001, 0.002, 1.0).normalize_or_zero()).to_f32()
  spin = up * (F32(tenths) / 10.0)
  start = Motion { height: -die.corners[0].dot(up), up, velocity: Vec3.zero(), spin }
  experiment = on_usual_table(die, seed: 0)
  expect plain.roll_from(experiment, start) is :face(_)
}

test "the table only pushes, within its friction, and never makes a settling die livelier" (
  seed: Int,
  awkward: Awkward,
) {
  die = samples.body_of(awkward.file())
  footing = die.footings.min_by(footing => footing.lift) else panic("no footings")
  launch = model.launch(seed, 0)
  var motion = Motion {
    ..lying_still(footing),
    velocity: launch.velocity * 0.01,
    spin: launch.spin * 0.02,
  }

  // A die's energy takes its height half a step ahead, so one that's rising starts with more. The
  // roof can be counted while it's still on that first hop, but the others have to have lost it.
  hop = if awkward is :roof { max(motion.velocity.dot(motion.up), 0.0) } else { 0.0 }
  start_height = motion.height + hop * die.slow_step / 2.0
  start_energy = start_height + die.kinetic_energy(motion.velocity, motion.spin)
  var support = Support.start(edit motion, die, usual_table)
  for _ in 0..30 {
    if not die.is_nearly_still(motion) { return }
    _ = support.settle(edit motion, die, usual_table)
    expect Body { ..die, time_step: die.slow_step }.energy(motion) < start_energy + 1e-5
    for contact in support.contacts {
      expect contact.push >= 0.0
        and contact.rub.length() <= usual_table.friction * contact.push * 1.0001

      corner = contact.corner
      next_gap =
        motion.height + (corner + velocity_at(motion, corner) * die.slow_step).dot(motion.up)
      if contact.push > 0.0 { expect next_gap.abs() < 1e-5 }
    }
  }
}

type Percent = Int where 5 <= it <= 80
type Hundredths = Int where 4 <= it <= 40

// The test above allows a fixed error, which is much of what it takes to tip off a narrow face.
test "a die that's tilted and let go never rocks higher, however narrow its face" (
  seed: Int,
  sides: Sides,
  top: Hundredths,
  depth: Depth,
  percent: Percent,
) {
  set_time_limit(120s)
  die = samples.body_of(samples.frustum(sides, F64(top) / 100.0, F64(depth) / 5.0))
  footing = die.footings.min_by(footing => footing.lift) else panic("no footings")
  tipping_tilt = (2.0 * footing.lift / footing.height).sqrt()
  across = model.launch(seed, 0).up.cross(footing.down).normalize_or_zero()
  up = (across * (tipping_tilt * F32(percent) / 100.0) - footing.down).normalize_or_zero()
  var motion = Motion { ..lying_still(footing), up }
  var support = Support.start(edit motion, die, usual_table)
  start_height = motion.height
  for _ in 0..1500 {
    support.step(edit motion, die, usual_table)
    expect motion.height <= start_height + footing.lift / 100.0 + F32.epsilon() * footing.height
  }
}
