// Counts batches of throws on one core.
import ./batches { Batch, times_covered }
import ./lanes { Lanes, Setup }
import ./model { Experiment, Finish }
import ./plain
import ./tally { Tally }

// Throws wait in memory until there's a lane for them, and starting more at once is no quicker.
pub const throws_at_once = 32

// The counts of some whole batches.
pub type Counts { pub readonly batches: List<Batch>, pub readonly tally: Tally }
  // Each throw of each batch has been counted once, and nothing else has.
  claim every n: Int { @tally.times_counted(n) == times_covered(@batches, n) }

pub fn Counts.empty(experiment: Experiment) -> Counts {
  claim result.batches.is_empty()

  Counts { batches: [], tally: count(experiment, []) }
}

pub fn Counts.one_at_a_time(experiment: Experiment, batch: Batch) -> Counts {
  claim result.batches == [batch]
  claim result.tally.by_face.size == experiment.body.stances.size

  var tally = count(experiment, [])
  for number in batch.first..batch.end {
    invariant every n: Int { tally.times_counted(n) == Int(batch.first <= n < number) }

    finish = Finish { number, outcome: plain.roll_one(experiment, number) }
    tally = tally.plus(count(experiment, [finish]))
  }

  Counts { batches: [batch], tally }
}

pub fn Counts.add(edit self, other: Counts) {
  claim @batches == old @batches + other.batches

  @batches.extend(other.batches)
  @tally = @tally.plus(other.tally)
}

// One core's lanes, with the batches that they've been given. A few throws take far longer than the
// rest, so a batch leaves its unfinished throws in the lanes, where the next keeps them company.
pub type Crew { pub readonly batches: List<Batch>, lanes: Lanes, tally: Tally }
  // Each throw of each batch has either been counted or is in the lanes, and never both.
  claim every n: Int {
    @tally.times_counted(n) + @lanes.copies(n) == times_covered(@batches, n)
  }

pub fn Crew.new(setup: Setup) -> Crew {
  claim result.batches.is_empty()

  Crew { batches: [], lanes: Lanes.new(setup), tally: count(setup.experiment, []) }
}

pub fn Crew.start(edit self, setup: Setup, batch: Batch) {
  claim @batches == old @batches + [batch]

  var next = batch.first
  while next < batch.end {
    invariant batch.first <= next <= batch.end
    invariant every n: Int {
      @tally.times_counted(n) + @lanes.copies(n)
        == times_covered(@batches, n) + Int(batch.first <= n < next)
    }

    size = min(throws_at_once, batch.end - next)
    @lanes.start(setup, next, size)
    @tally = @tally.plus(count(setup.experiment, @lanes.take_finished()))
    next += size
  }

  @batches.push(batch)
}

// Waits for the throws that are still in the lanes.
pub fn Crew.finish(edit self, setup: Setup) -> Counts {
  claim result.batches == old @batches

  @lanes.finish_all(setup)
  @tally = @tally.plus(count(setup.experiment, @lanes.take_finished()))
  Counts { batches: @batches, tally: @tally }
}

fn count(experiment: Experiment, finished: [Finish]) -> Tally {
  Tally.of(finished, experiment.body.stances.size)
}
