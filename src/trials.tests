import ./game { Result }
import ./model { Outcome, Table }
import ./samples { Sample }

// Wants even odds between the wedge's base and its other faces.
fn game_within(tolerance: F64) -> Game {
  Game {
    results: [Result { name: "hit", weight: 1 }, Result { name: "miss", weight: 1 }],
    meanings: [:result(0), :result(1), :reroll, :result(1), :result(1)],
    tables: [],
    tolerance,
  }
}

// A run on each of two tables, made in one go. Some throws on the second are unsettled.
fn trials_of(throws: Int, seed: Int) -> List<Trial> {
  body = Sample.wedge.body()
  [Table { bounce: 0.0, friction: 0.6 }, Table { bounce: 0.3, friction: 0.4 }].map(table => {
    experiment = Experiment { body, table, seed, max_rounds: 30 }
    tally = throwing.count_throws(experiment, :one_at_a_time, throws, 1)
    Trial { table_name: none, experiment, tally }
  })
}

fn all_counts(trials: [Trial]) -> List<(List<Int>, Int)> {
  trials.map(trial => (trial.tally.by_face.map(count => Int(count)), trial.tally.unsettled))
}

type FewThrows = Int where 1 <= it <= 20
type MoreThrows = Int where 0 <= it <= 80
type Points = Int where 1 <= it <= 60

test "doubling agrees with starting afresh at each total" (
  seed: Int,
  first: FewThrows,
  more: MoreThrows,
  tolerance: Points,
) {
  set_time_limit(120s)
  (game, limit) = (game_within(F64(tolerance)), first + more)
  var total: Int = first
  while total != limit and verdict_on(game, trials_of(total, seed), :strict) is :cant_tell {
    total = if 2 * total > limit { limit } else { 2 * total }
  }

  var trials = trials_of(first, seed)
  double_until_clear(edit trials, game, limit, :one_at_a_time, 4)
  expect all_counts(trials) == all_counts(trials_of(total, seed))
}

test "a table that was within early is thrown on until the other is too" {
  game = game_within(40.0)
  var trials = trials_of(10, 1)
  expect trials.map(trial => verdict_on(game, [trial])) == [:meets, :cant_tell]

  double_until_clear(edit trials, game, Int.max_value(), :in_lanes, 4)
  expect verdict_on(game, trials) is :meets
  expect all_counts(trials) == all_counts(trials_of(40, 1))
}

// Making them again would give the same report, but in twice the time.
test "the earlier throws aren't made again" {
  made_up = samples.tally_of(List.filled(50, Outcome.face(2)), 5)
  var trials = trials_of(50, 1).map(trial => Trial { ..trial, tally: made_up })
  double_until_clear(edit trials, game_within(1.0), 60, each(Method.all), 4)
  expect trials.all(trial => trial.tally.throws == 60 and trial.tally.by_face[2] >= 50)
}

expect next_total(3, 7) == 6 and next_total(4, 8) == 8 and next_total(4, 7) == 7
expect next_total(Int.max_value() - 1, Int.max_value()) == Int.max_value()
