import ./plain
import ./samples {
  Awkward, Proportions, Sample, Surface, Tenths, body_from, default_rounds, on_usual_table,
  table_of,
}

type FewThrows = Int where 0 <= it <= 70
type FewRounds = Int where 1 <= it <= 60  // Many throws take longer, so both outcomes come up.

// Returns the outcomes of `count` throws, starting with the one numbered `first`.
fn roll(experiment: Experiment, first: Int, count: Size) -> List<Outcome> {
  setup = Setup.of(experiment)
  var lanes = Lanes.new(setup)
  lanes.start(setup, first, count)
  lanes.finish_all(setup)
  finished = lanes.take_finished().sorted_by(finish => finish.number)

  // Each throw gets exactly one outcome.
  expect finished.map(finish => finish.number) == List.filled_by(count, index => first + index)
  finished.map(finish => finish.outcome)
}

test "each throw ends as it does in the plain version" (
  sample: Sample,
  seed: Int,
  bounce: Tenths,
  friction: Tenths,
  max_rounds: FewRounds,
  first: u32,
  count: FewThrows,
) {
  table = table_of(bounce, friction)
  experiment = Experiment { body: sample.body(), table, seed, max_rounds }
  expect roll(experiment, first, count) == plain.roll(experiment, first, count)
}

test "a die of any shape ends as it does in the plain version" (seed: Int) {
  set_time_limit(120s)
  solid = samples.random_solid(seed) else return
  experiment = on_usual_table(body_from(solid), seed, max_rounds: 100)
  expect roll(experiment, 0, 20) == plain.roll(experiment, 0, 20)
}

test "thin and slender dice end as they do in the plain version, on any table" (
  seed: Int,
  proportions: Proportions,
  surface: Surface,
) {
  set_time_limit(120s)
  body = samples.drawn_body(seed, proportions)
  experiment = Experiment { body, table: surface.to_table(), seed, max_rounds: 1000 }
  expect roll(experiment, 0, 8) == plain.roll(experiment, 0, 8)
}

type SomeRounds = Int where 60 <= it <= 300  // Some throws run out of these as they settle.

test "dice that have to settle before they're counted end as they do in the plain version" (
  awkward: Awkward,
  seed: Int,
  max_rounds: SomeRounds,
) {
  set_time_limit(120s)
  experiment = on_usual_table(samples.body_of(awkward.file()), seed, max_rounds)
  expect roll(experiment, 0, 20) == plain.roll(experiment, 0, 20)
}

type LateRounds = Int where -2 <= it <= 1500

// Some of these dice are tumbling at the end of a spell and some are settling. With only two, each
// tumbles alone.
test "dice that rock until they're hurried end as they do in the plain version" (
  seed: Int,
  late: LateRounds,
) {
  set_time_limit(120s)
  experiment = on_usual_table(samples.rocker(seed), seed, max_rounds: 4096 + late)
  expected = plain.roll(experiment, 0, 4)
  expect roll(experiment, 0, 4) == expected and roll(experiment, 0, 2) == expected[..2]
}

test "a rocking die is counted in the very round that the plain version counts it" {
  set_time_limit(120s)
  (width, ridge, height) = each((1.0, 0.1, 1.0), (1.9, 0.19, 1.8), (0.15, 0.01, 2.0))
  body = samples.body_of(
    "A -10 0 0\nB 10 0 0\nC 0 {width} 0\nD 0 -{width} 0\nE -{ridge} 0 {height}\nF {ridge} 0 {height}"
  )
  var too_few = 4096, enough = default_rounds
  while enough - too_few > 1 {
    max_rounds = (too_few + enough) / 2
    outcome = plain.roll_one(on_usual_table(body, seed: 1, max_rounds), 0)
    if outcome is :unsettled { too_few = max_rounds } else { enough = max_rounds }
  }

  for count in [1, 4] {
    expect roll(on_usual_table(body, seed: 1, max_rounds: too_few), 0, count)[0] is :unsettled
    expect roll(on_usual_table(body, seed: 1, max_rounds: enough), 0, count)[0] is :face(_)
  }
}

test "each throw ends as it does in the plain version when they just fill the lanes, or just fail to" {
  set_time_limit(120s)
  count = each(0, 1, rows.width - 1, rows.width, rows.width + 1, rack.capacity, 5 * rows.width + 3)
  experiment = on_usual_table(Sample.wedge.body(), seed: 1, max_rounds: 22)
  outcomes = roll(experiment, 0, count)
  expect outcomes == plain.roll(experiment, 0, count)
  if count > 1 {
    expect 0 < outcomes.count(outcome => outcome is :unsettled) < count
  }
}

test "batches that follow one another into crowded racks end as they do in the plain version" {
  set_time_limit(120s)
  (awkward, max_rounds) = each((Awkward.shard, default_rounds), (Awkward.lens, 150))
  experiment = on_usual_table(samples.body_of(awkward.file()), seed: 1, max_rounds)
  setup = Setup.of(experiment)
  var lanes = Lanes.new(setup), finished = List<Finish>(), is_settling = false, is_lying = false
  for first in 0..600 by 50 {
    lanes.start(setup, first, 50)
    finished.append(lanes.take_finished())
    is_settling = is_settling or lanes.settling.size() > 0
    is_lying = is_lying or lanes.lying.size() > 0
  }

  // The shard lies for long on its faces, while the lens spins on its point and has to settle.
  expect if awkward is :shard { is_lying } else { is_settling }
  lanes.finish_all(setup)
  finished.append(lanes.take_finished())
  expected = plain.roll(experiment, 0, 600)
  expect finished.sorted_by(finish => finish.number)
    == List.filled_by(600, number => Finish { number, outcome: expected[number] })
}
