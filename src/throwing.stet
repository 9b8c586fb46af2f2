// Makes a run's throws in batches, on all cores, and adds up their counts.
import parallel
import ./lanes
import ./model { Experiment }
import ./plain
import ./tally { Tally }

pub type Method = in_lanes | one_at_a_time

// Lanes stand idle at the end of a batch, and cores do at the end of a run. This keeps both brief.
const max_batch = 1024

// Counts the outcomes of `count` throws, starting with the one numbered `first`.
pub fn count_throws(experiment: Experiment, method: Method, first: Int, count: Int) -> Tally {
  require count >= 0
  claim result.throws == count
  claim result.by_face.size == experiment.body.stances.size

  if count <= max_batch {
    outcomes = match method {
      :in_lanes => lanes.roll(experiment, first, count)
      :one_at_a_time => plain.roll(experiment, first, count)
    }

    return Tally.of(outcomes, experiment.body.stances.size)
  }

  half = count / 2
  (earlier, later) = parallel.both_complete(
    () => count_throws(experiment, method, first, half),
    () => count_throws(experiment, method, first + half, count - half),
  )
  earlier.plus(later)
}
