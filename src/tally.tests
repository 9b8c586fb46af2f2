import random
import ./samples

test "each outcome is counted in its own place" {
  tally = samples.tally_of([:face(2), :unsettled, :face(0), :face(2)], 4)
  expect tally.by_face == [1, 0, 2, 0] and tally.unsettled == 1 and tally.throws == 4
}

// These are from Newcombe's comparison of intervals for a proportion (1998).
test "the intervals match published ones" {
  (count, throws, expected) = each(
    (81, 263, "0.2553 0.3662"),
    (15, 148, "0.0624 0.1605"),
    (0, 20, "0.0000 0.1611"),
    (1, 29, "0.0061 0.1718"),
  )
  found = estimate(count, throws)
  expect "{found.low.to_fixed(4)} {found.high.to_fixed(4)}" == expected
}

expect estimate(5000, 10_000).standard_error.is_near(0.005, 1e-12)

test "a share is inside its interval" (hits: u32, misses: u32) {
  if hits == 0 and misses == 0 { return }
  found = estimate(hits, Int(hits) + misses)
  expect 0.0 <= found.low <= found.share <= found.high <= 1.0
}

test "about 95 intervals in 100 hold the true share" {
  truth = each(0.02, 1.0 / 6.0, 0.5)
  var rng = random.new(1), covered = 0
  for _ in 0..1000 {
    found = estimate(List.filled_by(500, _ => rng.chance(truth)).count(is_hit => is_hit), 500)
    covered += Int(found.low <= truth <= found.high)
  }

  expect 925 <= covered <= 975
}
