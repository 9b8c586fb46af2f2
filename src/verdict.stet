// Judges a game's results against the odds that it wants.
import ./game { Game, Tolerance, Weight }
import ./score { Score }
import ./tally { Count }

// How sure a range has to be, as the number of standard errors that it reaches each way. A report's
// ranges are the usual ones, which are 99.9% sure.
pub table Confidence | z: F64 {
  usual              | 3.290527
  strict             | 4.5
}

// Wilson's range is far less sure than it says if a result is only expected once or so. So a table
// needs this many throws, of any outcome, for a result to be too high or too low.
const min_throws_to_miss = 1000

pub type Fit = within | too_high | too_low | unsure

// What the throws on one table say about one result. The floats are shares of 1.
pub data Finding { share: F64, wanted: F64, range: Range, fit: Fit }

// The shares of 1 between which a result's true share is likely to be.
pub data Range { low: F64, high: F64 }

// How many percentage points each end of a range is above the wanted share.
pub data Excess { low: F64, high: F64 }

// Returns a finding for each of the game's results.
pub fn judge(game: Game, score: Score, confidence: Confidence = :usual) -> List<Finding> {
  require game.total_weight() > 0, score.by_result.size == game.results.size

  // A few throws never condemn a die.
  claim if score.kept() + score.rerolled < 1000 {
    every finding in result { finding.fit is :within | :unsure }
  }

  total = game.total_weight()
  kept = score.kept()
  List.filled_by(game.results.size, index => {
    (count, weight) = (score.by_result[index], game.results[index].weight)
    range = Range.of(count, score.unsettled, kept, confidence.z)
    Finding {
      share: if kept == 0 { 0.0 } else { F64(count) / F64(kept) },
      wanted: F64(weight) / F64(total),
      range,
      fit: Fit.of(Excess.of(range, weight, total), game.tolerance, kept + score.rerolled),
    }
  })
}

// The ends suppose that none of the unsettled throws would land on the result, and that all would.
// Rerolling some of them instead gives a range that's inside this one.
fn Range.of(count: Count, unsettled: Count, kept: Count, z: F64) -> Range {
  if kept == 0 { return Range { low: 0.0, high: 1.0 } }
  Range {
    low: tally.estimate(count, kept, z).low,
    high: tally.estimate(count + unsettled, kept, z).high,
  }
}

fn Excess.of(range: Range, weight: Weight, total: Int) -> Excess {
  Excess {
    low: points_over(range.low, weight, total),
    high: points_over(range.high, weight, total),
  }
}

// A range often ends at just 0 or 1, which can be exactly the tolerance away. Dividing last keeps
// such a tie from being rounded apart.
fn points_over(share: F64, weight: Weight, total: Int) -> F64 {
  (share * F64(total) - F64(weight)) * 100.0 / F64(total)
}

fn Fit.of(excess: Excess, tolerance: Tolerance, throws: Count) -> Fit {
  may_miss = throws >= min_throws_to_miss
  if may_miss and excess.low > tolerance { return :too_high }
  if may_miss and excess.high < -tolerance { return :too_low }
  if -tolerance <= excess.low and excess.high <= tolerance { :within } else { :unsure }
}

// Once a result has been judged, no excess inside its own would be judged otherwise.
pub proof fn narrowing_keeps_a_fit(
  outer: Excess,
  inner: Excess,
  tolerance: Tolerance,
  throws: Count,
) {
  require outer.low <= inner.low <= inner.high <= outer.high
  claim Fit.of(outer, tolerance, throws) is :unsure
    or Fit.of(inner, tolerance, throws) == Fit.of(outer, tolerance, throws)
}

pub type Verdict = meets | misses | cant_tell

// Takes the findings on all of the tables.
pub fn Verdict.of(findings: [Finding]) -> Verdict {
  claim (result is :meets) == every finding in findings { finding.fit is :within }
  claim (result is :misses) == any finding in findings { finding.fit is :too_high | :too_low }

  if findings.any(finding => finding.fit is :too_high | :too_low) { return :misses }
  if findings.any(finding => finding.fit is :unsure) { :cant_tell } else { :meets }
}
