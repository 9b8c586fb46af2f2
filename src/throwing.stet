// Shares out a run's throws among the cores in batches, and adds up their counts.
import parallel
import ./batches { Batch, times_covered }
import ./crew { Counts, Crew }
import ./lanes { Setup }
import ./model { Experiment }
import ./tally { Tally }

pub type Method = in_lanes | one_at_a_time

// Only the last job for each crew waits for all of its throws.
type Job = roll(Batch) | start(Box<Crew>, Batch) | finish(Box<Crew>)

type Done = counted(Counts) | unfinished(Box<Crew>)

type Agenda { started: Int, unfinished: List<Box<Crew>>, counts: Counts }

// Counts the outcomes of a run's throws, which don't depend on the number of cores.
pub fn count_throws(experiment: Experiment, method: Method, throws: Int, cores: Int) -> Tally {
  require throws >= 0, cores >= 1

  // Each of the run's throws is counted exactly once, and nothing else is.
  claim every n: Int { result.times_counted(n) == Int(0 <= n < throws) }
  claim result.throws == throws
  claim result.by_face.size == experiment.body.stances.size

  // The prover can't see that `work_through` does each job once, so the answer doesn't rely on it.
  var counts = count_on_cores(experiment, method, throws, cores)
  if not is_whole_run(counts, experiment, throws) {
    counts = Counts.one_at_a_time(experiment, Batch { first: 0, end: throws })
  }

  proof tally.once_each_adds_up(counts.tally, throws)
  counts.tally
}

fn is_whole_run(counts: Counts, experiment: Experiment, throws: Int) -> Bool {
  batches.cover_run(counts.batches, throws)
    and counts.tally.by_face.size == experiment.body.stances.size
}

fn count_on_cores(experiment: Experiment, method: Method, throws: Int, cores: Int) -> Counts {
  setup = Setup.of(experiment)
  parallel.work_through(
    Agenda.new(experiment),
    at_once: cores,
    next: (edit agenda) => agenda.next_job(setup, method, throws, cores),
    run: (take job) => run(job, setup),
    finish: (edit agenda, take done) => agenda.add(done),
  ).counts
}

fn Agenda.new(experiment: Experiment) -> Agenda {
  Agenda { started: 0, unfinished: [], counts: Counts.empty(experiment) }
}

fn Agenda.next_job(edit self, setup: Setup, method: Method, throws: Int, cores: Int) -> Job? {
  if @started == throws { return :finish(try @unfinished.pop()) }

  batch = Batch { first: @started, end: @started + batch_size(throws - @started, cores) }
  @started = batch.end
  match method {
    :one_at_a_time => :roll(batch)
    :in_lanes => :start(@unfinished.pop() else Box.of(Crew.new(setup)), batch)
  }
}

// Batches start large, so that there are few to keep track of, and shrink so that the cores end
// together.
fn batch_size(throws_left: Int, cores: Int) -> Int {
  min(max(throws_left / cores / 4, crew.throws_at_once), throws_left)
}

fn run(take job: Job, setup: Setup) -> Done {
  match take job {
    :roll(batch) => :counted(Counts.one_at_a_time(setup.experiment, batch))
    :start(idle, batch) => {
      var busy = idle
      busy.value.start(setup, batch)
      :unfinished(busy)
    }
    :finish(idle) => {
      var busy = idle
      :counted(busy.value.finish(setup))
    }
  }
}

fn Agenda.add(edit self, take done: Done) {
  match take done {
    :counted(counts) => @counts.add(counts)
    :unfinished(idle) => @unfinished.push(idle)
  }
}
