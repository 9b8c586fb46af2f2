import random
import ./game { Result }

fn game_of(weights: [Weight], tolerance: Tolerance) -> Game {
  results =
    List.filled_by(weights.size, index => Result { name: "r{index}", weight: weights[index] })
  Game { results, meanings: [], tables: [], tolerance }
}

// It has enough rerolls that a result may be too high or too low.
fn score_of(by_result: [Count], unsettled: Count = 0) -> Score {
  Score { by_result, rerolled: 1000, unsettled }
}

fn fits(game: Game, score: Score) -> List<Fit> { judge(game, score).map(finding => finding.fit) }

test "a range runs from the count's low end to the high end with the unsettled throws" {
  [broad, _, never_seen] =
    judge(game_of([5, 1, 0], 2.0), score_of([622, 76, 0], 1302)) else panic("3")
  expect broad.share == 0.311 and broad.wanted == 5.0 / 6.0
  expect broad.range.low.is_near(0.2780, 5e-5) and broad.range.high.is_near(0.9738, 5e-5)
  expect never_seen.range.low == 0.0 and never_seen.range.high.is_near(0.6852, 5e-5)
}

test "if every throw is rerolled, the range is everything" {
  expect judge(game_of([1], 2.0), score_of([0]))
    == [Finding { share: 0.0, wanted: 1.0, range: Range { low: 0.0, high: 1.0 }, fit: :unsure }]
  expect fits(game_of([1, 0], 100.0), score_of([0, 0])) == [:within, :within]
}

// The first result's range is from 42.0649% to 45.5593%, and 40% is wanted.
test "a result is judged by its whole range, before rounding" {
  (tolerance, expected) = each(
    (2.062, [Fit.too_high, :too_low]),
    (2.068, [Fit.unsure, :unsure]),
    (5.55, [Fit.unsure, :unsure]),
    (5.56, [Fit.within, :within]),
  )
  expect fits(game_of([2, 3], tolerance), score_of([3817, 4897])) == expected
}

test "it takes 1,000 throws of any outcome to be too high or too low, but not to be within" {
  game = game_of([1, 8, 1], 10.0)
  (rerolled, unsettled) = each((499, 0), (489, 10))
  few = Score { by_result: [450, 0, 50], rerolled, unsettled }
  enough = Score { ..few, rerolled: rerolled + 1 }
  expect fits(game, few) == [:unsure, :unsure, :within]
  expect fits(game, enough) == [:too_high, :too_low, :within]
  expect judge(game, few).map(found => found.range) == judge(game, enough).map(found => found.range)
}

test "a range that ends exactly the tolerance away is within it" {
  score = score_of([0, 10_000_000])
  for weight in 1..10_000 {
    tolerance = "{weight}e-2".to_float() else panic("it's a number")
    expect fits(game_of([weight, 10_000 - weight], tolerance), score) == [:within, :within]
    expect fits(game_of([weight, 10_000 - weight], tolerance - 1e-9), score) == [:unsure, :unsure]
  }
}

// Lands each unsettled throw on one of two results, as a reroll, or not at all.
fn expect_no_change(game: Game, score: Score, first: Count, second: Count, rerolled: Count) {
  landed = Score {
    by_result: [score.by_result[0] + first, score.by_result[1] + second],
    rerolled: score.rerolled + rerolled,
    unsettled: score.unsettled - first - second - rerolled,
  }

  (before, after) = (judge(game, score), judge(game, landed))
  for index, finding in before {
    (outer, inner) = (finding.range, after[index].range)
    expect outer.low <= inner.low <= inner.high <= outer.high
  }

  expect Verdict.of(before) is :cant_tell or Verdict.of(after) == Verdict.of(before)
}

test "no way of landing a few unsettled throws widens a range or changes a verdict" {
  game = game_of([1, 3], each(10.0, 50.0, 75.0))
  score = score_of([each(0, 1, 5, 40), each(0, 1, 30)], each(1, 2, 6))
  for first in 0..=score.unsettled {
    for second in 0..=score.unsettled - first {
      for rerolled in 0..=score.unsettled - first - second {
        expect_no_change(game, score, first, second, rerolled)
      }
    }
  }
}

test "landing a long run's unsettled throws never widens a range or changes a verdict" (seed: Int) {
  var rng = random.new(seed)
  game = game_of([rng.between(1, 5), rng.between(0, 5)], 0.1 + 30.0 * rng.float())
  [a, b, first, second, rerolled, left] =
    List.filled_by(6, _ => rng.below(Int(10).pow(rng.between(0, 7)))) else panic("there are six")
  expect_no_change(
    game,
    score_of([a, b], first + second + rerolled + left),
    first,
    second,
    rerolled,
  )
}

test "a die with just the wanted odds all but never misses them" {
  game = game_of([1, 5], 1e-9)
  var rng = random.new(1), misses = 0
  for _ in 0..2000 {
    hits = List.filled_by(300, _ => rng.chance(1.0 / 6.0)).count(is_hit => is_hit)
    misses += Int(Verdict.of(judge(game, score_of([hits, 300 - hits]))) is :misses)
  }

  expect misses <= 6
}

// Each result has its own chance in 1,000 of being wrongly judged, and this allows twice that.
test "a fair die with many faces all but never misses, however few its throws" {
  set_time_limit(120s)
  (faces, throws) = (each(6, 20, 120), each(1, 2, 10, 100, 1000))
  game = game_of(List.filled(faces, 1), 30.0 / F64(faces))
  var rng = random.new(1), misses = 0
  for _ in 0..200 {
    var counts = List<Count>.filled(faces, 0)
    for _ in 0..throws { counts[rng.below(faces)] += 1 }
    score = Score { by_result: counts, rerolled: 0, unsettled: 0 }
    misses += Int(Verdict.of(judge(game, score)) is :misses)
  }

  expect misses <= 200 * faces * 2 / 1000
}

test "the strict ranges are Wilson's with a z of 4.5" {
  [hit, _] = judge(game_of([2, 3], 2.0), score_of([3817, 4897]), :strict) else panic("two results")
  expect hit.range.low.is_near(0.414284, 5e-7) and hit.range.high.is_near(0.462064, 5e-7)
}
