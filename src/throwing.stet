// Shares out a run's throws among the cores in batches, and adds up their counts.
import parallel
import ./batches { Batch, times_covered }
import ./crew { Counts, Crew }
import ./lanes { Setup }
import ./model { Experiment }
import ./tally { Tally }

pub type Method = in_lanes | one_at_a_time

// Only the last job for each crew waits for all of its throws.
type Job = roll(Batch) | start(Box<Crew>, Batch) | finish(Box<Crew>)

type Done = counted(Counts) | unfinished(Box<Crew>)

type Agenda { started: Int, unfinished: List<Box<Crew>>, counts: Counts }

// Each of these tells how many of its batches have a throw.
spec fn Job.copies(self, number: Int) -> Int {
  match self {
    :roll(batch) => batch.copies(number)
    :start(idle, batch) => times_covered(idle.value.batches, number) + batch.copies(number)
    :finish(idle) => times_covered(idle.value.batches, number)
  }
}

spec fn Done.copies(self, number: Int) -> Int {
  match self {
    :counted(counts) => times_covered(counts.batches, number)
    :unfinished(idle) => times_covered(idle.value.batches, number)
  }
}

spec fn Agenda.copies(self, number: Int) -> Int {
  times_covered(@counts.batches, number)
    + @unfinished.sum(idle => times_covered(idle.value.batches, number))
}

// Counts the outcomes of a run's throws, which don't depend on the number of cores.
pub fn count_throws(experiment: Experiment, method: Method, throws: Int, cores: Int) -> Tally {
  require throws >= 0, cores >= 1
  claim result.is_run_of(throws) and result.by_face.size == experiment.body.stances.size

  count_more(experiment, method, Counts.empty(experiment).tally, throws, cores)
}

// Carries on from an earlier run until there are `throws` in all. It only makes the new ones.
pub fn count_more(
  experiment: Experiment,
  method: Method,
  earlier: Tally,
  throws: Int,
  cores: Int,
) -> Tally {
  require throws >= earlier.throws, cores >= 1
  require earlier.by_face.size == experiment.body.stances.size
  proved require earlier.is_run_of(earlier.throws)
  claim result.is_run_of(throws) and result.by_face.size == experiment.body.stances.size

  // The prover can't see that `work_through` does each job once, so the answer doesn't rely on it.
  rest = Batch { first: earlier.throws, end: throws }
  var counts = count_on_cores(experiment, method, rest, cores)
  if not is_whole(counts, experiment, rest) { counts = Counts.one_at_a_time(experiment, rest) }

  all = earlier.plus(counts.tally)
  proof tally.once_each_adds_up(all, throws)
  all
}

fn is_whole(counts: Counts, experiment: Experiment, whole: Batch) -> Bool {
  batches.cover(counts.batches, whole) and counts.tally.by_face.size == experiment.body.stances.size
}

fn count_on_cores(experiment: Experiment, method: Method, whole: Batch, cores: Int) -> Counts {
  setup = Setup.of(experiment)
  parallel.work_through(
    Agenda.new(experiment, whole.first),
    at_once: cores,
    next: (edit agenda) => agenda.next_job(setup, method, whole.end, cores),
    run: (take job) => run(job, setup),
    finish: (edit agenda, take done) => agenda.add(done),
  ).counts
}

fn Agenda.new(experiment: Experiment, started: Int) -> Agenda {
  claim result.started == started and every n: Int { result.copies(n) == 0 }

  Agenda { started, unfinished: [], counts: Counts.empty(experiment) }
}

fn Agenda.next_job(edit self, setup: Setup, method: Method, throws: Int, cores: Int) -> Job? {
  require @started <= throws

  // A job has what it took from the agenda, and each throw that it starts.
  claim if result is some(job) {
    every n: Int {
      @copies(n) + job.copies(n) == (old self).copies(n) + Int(old @started <= n < @started)
    }
  }

  claim if old @started < throws { old @started < @started <= throws } else { @started == throws }

  // The jobs only run out once every throw has been started, and no crew is left waiting.
  claim if result is none {
    @started == throws and @unfinished.is_empty() and identical(self, old self)
  }

  if @started == throws { return :finish(try @unfinished.pop()) }

  batch = Batch { first: @started, end: @started + batch_size(throws - @started, cores) }
  @started = batch.end
  match method {
    :one_at_a_time => :roll(batch)
    :in_lanes => :start(@unfinished.pop() else Box.of(Crew.new(setup)), batch)
  }
}

// Batches start large, so that there are few to keep track of, and shrink so that the cores end
// together.
fn batch_size(throws_left: Int, cores: Int) -> Int {
  min(max(throws_left / cores / 4, crew.throws_at_once), throws_left)
}

fn run(take job: Job, setup: Setup) -> Done {
  claim every n: Int { result.copies(n) == (old job).copies(n) }

  match take job {
    :roll(batch) => :counted(Counts.one_at_a_time(setup.experiment, batch))
    :start(idle, batch) => {
      var busy = idle
      busy.value.start(setup, batch)
      :unfinished(busy)
    }
    :finish(idle) => {
      var busy = idle
      :counted(busy.value.finish(setup))
    }
  }
}

fn Agenda.add(edit self, take done: Done) {
  claim @started == old @started
  claim every n: Int { @copies(n) == (old self).copies(n) + (old done).copies(n) }

  match take done {
    :counted(counts) => @counts.add(counts)
    :unfinished(idle) => @unfinished.push(idle)
  }
}
