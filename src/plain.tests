import random
import ./samples {
  Awkward, FinelyBalanced, Sample, Tenths, body_from, default_rounds, lying_on, on_usual_table,
  table_of, usual_table,
}

type SomeTenths = Int where 1 <= it <= 10

const still = vec3<F32>(0.0, 0.0, 0.0)

fn lowest_corner_height(motion: Motion, body: Body) -> F32 {
  motion.height + (body.corners.map(corner => corner.dot(motion.up)).min() else panic("no corners"))
}

test "in the air, a die falls freely and keeps its angular momentum" (sample: Sample, seed: Int) {
  body = sample.body()
  start = model.launch(seed, 0)
  var die = Die { motion: start }
  for _ in 0..2 { die.tumble(body, table_of(5, 5)) }

  steps = F32(2 * model.ticks_per_round)
  drop = body.time_step * body.time_step * steps * (steps - 1.0) / 2.0
  (before, after) = (body.inertia * start.spin, body.inertia * die.motion.spin)
  expect (start.height - drop - die.motion.height).abs() < 1e-3
  expect (after.length() - before.length()).abs() < 1e-4
  expect (after.dot(die.motion.up) - before.dot(start.up)).abs() < 1e-4
  expect (body.energy(die.motion) - body.energy(start)).abs() < 1e-2
}

test "a corner rises as fast as the die's velocity and spin say" (sample: Sample, seed: Int) {
  body = Body { ..sample.body(), time_step: 0.002 }
  start = model.launch(seed, 0)
  var motion = copy start
  fly(edit motion, body, body.time_step)
  for corner in body.corners {
    rise = motion.height - start.height + corner.dot(motion.up - start.up)
    expected = (start.velocity + start.spin.cross(corner)).dot(start.up)
    expect (rise / 0.002 - expected).abs() < 0.02
  }
}

test "a die that's dropped squarely on a corner rebounds by the square of the bounce" {
  bounce: Tenths = each(0, 3, 7, 10)
  table = table_of(bounce, 0)
  body = Body { ..Sample.cube.body(), time_step: 0.002 }
  var die = Die {
    motion: Motion { height: 2.0, up: -body.corners[0], velocity: still, spin: still },
  }

  while die.impulses == 0 { die.tick(body, table) }

  var peak: F32 = 0.0
  for _ in 0..800 {
    die.tick(body, table)
    peak = max(peak, die.motion.height)
  }

  expect (peak - 1.0 - table.bounce * table.bounce).abs() < 0.005
}

test "a sliding die slows by the friction times gravity" {
  table = table_of(5, each(0, 1, 2))
  body = Sample.cube.body()
  forward = -lying_on(Sample.cube.solid(), 1).up
  var die = Die { motion: Motion { ..lying_on(Sample.cube.solid(), 0), velocity: forward * 3.0 } }

  var time: F32 = 0.0
  while time < 4.0 {
    die.tick(body, table)
    if die.impulses == 0 { time += body.time_step }
  }

  expect (die.motion.velocity.length() - (3.0 - table.friction * time)).abs() < 0.03
}

test "the table only pushes a die that touches it, and never makes it livelier" (
  sample: Sample,
  seed: Int,
  bounce: Tenths,
  friction: Tenths,
) {
  body = sample.body()
  var die = Die { motion: model.launch(seed, 0) }
  for _ in 0..1000 {
    before = die.motion
    die.tick(body, table_of(bounce, friction))
    if die.impulses == 0 { continue }

    // No corner is farther than 1 from the center, so this is the farthest that one can move.
    reach = (before.velocity.length() + before.spin.length()) * body.time_step
    gap = lowest_corner_height(before, body)
    lifted = max(-gap, 0.0)
    step_error = body.time_step * body.time_step / 2.0
    expect -0.1 < gap <= reach
    expect (die.motion.velocity - before.velocity).dot(before.up) > -1e-5
    expect body.energy(die.motion) <= body.energy(before) + lifted + step_error
  }
}

test "a die goes on to lie flat on the face that it was counted for" (
  sample: Sample,
  seed: Int,
  bounce: Tenths,
  friction: SomeTenths,
) {
  body = sample.body()
  table = table_of(bounce, friction)
  outcome = roll_one(Experiment { body, table, seed, max_rounds: 400 }, 0)
  :face(face) = outcome else panic("the die didn't settle")

  var die = Die { motion: model.launch(seed, 0) }
  for _ in 0..500 { _ = die.run_round(body, table) }

  heights = body.corners.map(corner => die.motion.height + corner.dot(die.motion.up))
  for corner in sample.solid().faces[face].corners { expect heights[corner].abs() < 0.005 }
}

test "a die of any shape stays on the face that it was counted for" (
  seed: Int,
  bounce: Tenths,
  friction: Tenths,
) {
  solid = samples.random_solid(seed) else return
  body = body_from(solid)
  poles = samples.poles(solid)
  table = table_of(bounce, friction)
  var die = Die { motion: model.launch(seed, 0) }, counted: Size? = none
  for _ in 0..1000 {
    resting = die.run_round(body, table)
    counted = counted else resting
    if counted is some(face) {
      expect poles.find_min_by(pole => pole.dot(die.motion.up)) == face
    }
  }
}

test "a finely balanced die stays on the face that it was counted for, as it settles" (
  seed: Int,
  kind: FinelyBalanced,
) {
  set_time_limit(120s)
  solid = kind.solid(seed)
  body = body_from(solid)
  for throw in 0..4 {
    var die = Die { motion: model.launch(seed, throw) }
    var counted: Size? = none
    for _ in 0..default_rounds {
      counted = die.run_round(body, usual_table)
      if counted is not none { break }
    }

    face = counted else panic("the die didn't settle")
    for _ in 0..1000 { _ = die.run_round(body, usual_table) }

    heights = body.corners.map(corner => die.motion.height + corner.dot(die.motion.up))
    expect solid.faces[face].corners.count(corner => heights[corner].abs() < 1e-5) >= 3
  }
}

test "a die settles even if the ridge of a bent face is right below its center" {
  height = each("16.02", "16.05", "16.15", "16.21", "16.5")
  body = samples.body_of(Sample.cube.file().replace("G 16 16 16", "G 16 16 {height}"))
  expect not roll(on_usual_table(body, seed: 1, max_rounds: 2000), 0, 30).has(:unsettled)
}

test "a die that stops on a face that it's easily tipped off is counted" {
  body = samples.body_of(each(Awkward.blade, Awkward.chip, Awkward.shard).file())
  expect not roll(on_usual_table(body, seed: 1, max_rounds: 2000), 0, 40).has(:unsettled)
}

test "a die that rocks on a narrow face comes to rest" {
  (sides, top_radius, height) = each((4, 0.14, 1.2), (6, 0.047, 0.66))
  body = samples.body_of(samples.frustum(sides, top_radius, height))
  expect not roll(on_usual_table(body, seed: 1), 0, 30).has(:unsettled)
}

test "every throw of a finely balanced die is counted, unless a face barely stands" (
  seed: Int,
  kind: FinelyBalanced,
  bounce: Tenths,
  friction: SomeTenths,
) {
  set_time_limit(120s)
  body = kind.body(seed)
  experiment = Experiment {
    body,
    table: table_of(bounce, friction),
    seed,
    max_rounds: default_rounds,
  }

  for outcome in roll(experiment, 0, 8) {
    expect outcome is :face(face) and body.stances[face] == :stands
  }
}

test "a spike comes to rest within the default steps, even if its tip is blunted" {
  set_time_limit(120s)
  body = samples.body_of(samples.frustum(3, 0.024, 2500.0))
  expect not roll(on_usual_table(body, seed: 1), 0, 5).has(:unsettled)
}

test "any spike comes to rest within the default steps" (seed: Int) {
  set_time_limit(120s)
  var rng = random.new(seed)
  spike = samples.frustum(rng.between(3, 10), rng.float().powi(3), 100.0 + 2700.0 * rng.float())
  body = samples.body_of(spike)
  outcome = roll_one(on_usual_table(body, seed), 0)
  expect outcome is :face(_)
}

test "any die that rocks on a short keel comes to rest within the default steps" (seed: Int) {
  set_time_limit(120s)
  experiment = on_usual_table(samples.rocker(seed), seed)
  expect not roll(experiment, 0, 3).has(:unsettled)
}

test "a die that spins and wobbles on its keel comes to rest within the default steps" (seed: Int) {
  set_time_limit(120s)
  body = samples.rocker(seed)
  footing = body.footings.min_by(footing => footing.lift) else panic("no footings")
  nudge = model.launch(seed, 0)
  up = (nudge.up * 0.05 - footing.down).normalize_or_zero()
  spin = up * nudge.spin.length() + nudge.spin * 0.05
  height = body.corners.map(corner => -corner.dot(up)).max() else panic("no corners")
  experiment = on_usual_table(body, seed)
  expect roll_from(experiment, Motion { height, up, velocity: still, spin }) is :face(_)
}

test "a die doesn't stay on a face whose edge is right below its center" {
  set_time_limit(120s)
  body = samples.body_of(samples.balanced)
  expect not body.stances.has(:barely_stands)
  expect not roll(on_usual_table(body, seed: 1), 0, 60).has(:unsettled)
}

test "a die that's set down on any face ends up counted, unless one barely stands" (seed: Int) {
  set_time_limit(120s)
  solid = samples.whole_number_solid(seed)
  body = body_from(solid)
  experiment = on_usual_table(body, seed)

  // No throw is perfectly symmetrical. With no spin at all, a die could topple onto a knife edge.
  spin = model.launch(seed, 0).spin * 1e-7
  for lowest in 0..solid.faces.size {
    start = Motion { ..lying_on(solid, lowest), spin }
    expect roll_from(experiment, start) is :face(face) and body.stances[face] == :stands
  }
}

test "a die is unsettled if it slides for ever, or its time runs out" {
  cube = Experiment { body: Sample.cube.body(), table: table_of(5, 2), seed: 1, max_rounds: 100 }
  expect not roll(cube, 0, 5).has(:unsettled)
  expect roll(Experiment { ..cube, table: table_of(5, 0) }, 0, 5) == List.filled(5, :unsettled)
  expect roll(Experiment { ..cube, max_rounds: 1 }, 0, 5) == List.filled(5, :unsettled)
}
