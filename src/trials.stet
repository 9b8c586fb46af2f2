// Judges the runs on a game's tables, and lengthens them until there's a verdict.
import ./game { Game }
import ./model { Experiment }
import ./score { Score }
import ./tally { Tally }
import ./throwing { Method }
import ./verdict { Confidence, Verdict }

// A run on one of a game's tables. The options' table has no name.
pub data Trial { table_name: Text?, experiment: Experiment, tally: Tally }

pub fn verdict_on(game: Game, trials: [Trial], confidence: Confidence = :usual) -> Verdict {
  Verdict.of(trials.flat_map(trial => verdict.judge(game, Score.of(game, trial.tally), confidence)))
}

// Each total that's tried is another chance for a range to be wrong. So a verdict only ends a run
// early if the strict ranges give it too.
fn may_stop_early(game: Game, trials: [Trial]) -> Bool {
  usual = verdict_on(game, trials)
  usual is not :cant_tell and verdict_on(game, trials, :strict) == usual
}

// Doubles the throws on all of the tables together, until the verdict is clear enough to stop on or
// they reach `limit`.
pub fn double_until_clear(
  edit trials: List<Trial>,
  game: Game,
  limit: Int,
  method: Method,
  cores: Int,
) {
  require not trials.is_empty(), 1 <= trials[0].tally.throws <= limit, cores >= 1
  proved require every trial in trials { trial.tally.is_run_of(trials[0].tally.throws) }

  // Every table gets the same total, and counts each of those throws once.
  claim trials.size == (old trials).size
  claim every trial in trials { trial.tally.is_run_of(trials[0].tally.throws) }

  // It never goes past the limit, and only ends on "can't tell" there.
  claim (old trials)[0].tally.throws <= trials[0].tally.throws <= limit
  claim trials[0].tally.throws == limit or verdict_on(game, trials) is not :cant_tell

  // A verdict that ends it early is one that the strict ranges give too.
  claim trials[0].tally.throws == limit
    or verdict_on(game, trials, :strict) == verdict_on(game, trials)

  var total = trials[0].tally.throws
  while total < limit and not may_stop_early(game, trials) {
    total = next_total(total, limit)
    for edit trial in trials {
      trial.tally = throwing.count_more(trial.experiment, method, trial.tally, total, cores)
    }
  }
}

fn next_total(total: Int, limit: Int) -> Int {
  require 1 <= total < limit
  claim result == min(2 * total, limit)

  total + min(total, limit - total)
}
