// Shares out a run's throws among the cores in batches, and adds up their counts.
import parallel
import ./lanes { Lanes, Setup }
import ./model { Experiment, Finish }
import ./plain
import ./tally { Tally }

pub type Method = in_lanes | one_at_a_time

// A batch's throws wait in memory until there's a lane for them, and larger ones are no quicker.
const max_batch = 32

// A few throws take far longer than the rest. So a batch leaves its unfinished throws in the lanes,
// where the next batch keeps them company, and only the last job for each core waits for them all.
type Job = roll(Batch) | start(Box<Lanes>, Batch) | finish(Box<Lanes>)

data Batch { first: Int, count: Size }

data Done { counts: Tally, unfinished: Box<Lanes>? }

data Agenda { started: Int, unfinished: List<Box<Lanes>>, counts: Tally }

// Counts the outcomes of a run's throws, which don't depend on the number of cores.
pub fn count_throws(experiment: Experiment, method: Method, throws: Int, cores: Int) -> Tally {
  require throws >= 0, cores >= 1
  tested claim result.throws == throws
  tested claim result.by_face.size == experiment.body.stances.size

  setup = Setup.of(experiment)
  parallel.work_through(
    Agenda { started: 0, unfinished: [], counts: count(experiment, []) },
    at_once: cores,
    next: (edit agenda) => agenda.next_job(setup, method, throws),
    run: (take job) => run(job, experiment, setup),
    finish: (edit agenda, take done) => agenda.add(done),
  ).counts
}

fn Agenda.next_job(edit self, setup: Setup, method: Method, throws: Int) -> Job? {
  if @started == throws { return :finish(try @unfinished.pop()) }

  batch = Batch { first: @started, count: min(max_batch, throws - @started) }
  @started += batch.count
  match method {
    :one_at_a_time => :roll(batch)
    :in_lanes => :start(@unfinished.pop() else Box.of(Lanes.new(setup)), batch)
  }
}

fn run(take job: Job, experiment: Experiment, setup: Setup) -> Done {
  match take job {
    :roll(batch) => {
      finished = List.filled_by(batch.count, index => {
        number = batch.first + index
        Finish { number, outcome: plain.roll_one(experiment, number) }
      })

      Done { counts: count(experiment, finished), unfinished: none }
    }
    :start(busy, batch) => {
      var lanes = busy
      lanes.value.start(setup, batch.first, batch.count)
      Done { counts: count_finished(experiment, edit lanes.value), unfinished: lanes }
    }
    :finish(busy) => {
      var lanes = busy
      lanes.value.finish_all(setup)
      Done { counts: count_finished(experiment, edit lanes.value), unfinished: none }
    }
  }
}

fn Agenda.add(edit self, take done: Done) {
  Done { counts, unfinished } = take done
  @counts = @counts.plus(counts)
  if take unfinished is some(busy) { @unfinished.push(busy) }
}

fn count_finished(experiment: Experiment, edit lanes: Lanes) -> Tally {
  count(experiment, lanes.take_finished())
}

fn count(experiment: Experiment, finished: [Finish]) -> Tally {
  Tally.of(finished, experiment.body.stances.size)
}
