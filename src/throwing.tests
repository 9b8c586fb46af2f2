import random
import ./model { Table }
import ./plain
import ./samples { Sample, on_usual_table }

fn expect_same_counts(found: Tally, expected: Tally) {
  expect (found.by_face, found.unsettled, found.throws)
    == (expected.by_face, expected.unsettled, expected.throws)
}

test "batches on several cores give the counts of one plain loop over the throws" {
  set_time_limit(120s)
  few = crew.throws_at_once
  throws = each(0, 1, few, few + 1, 2 * few + 3, 2051)
  table = Table { bounce: 0.2, friction: 0.6 }
  experiment = Experiment { body: Sample.wedge.body(), table, seed: 5, max_rounds: 20 }
  expected = samples.tally_of(plain.roll(experiment, 0, throws), 5)
  for method in Method.all {
    expect_same_counts(count_throws(experiment, method, throws, 4), expected)

    // They didn't have to be counted again.
    whole = Batch { first: 0, end: throws }
    expect is_whole(count_on_cores(experiment, method, whole, 4), experiment, whole)
  }
}

test "carrying on from an earlier run gives a plain loop's counts, and only makes the new throws" {
  (first, end) = each((0, 5), (1, 2), (7, 7), (32, 64), (45, 130))
  table = Table { bounce: 0.2, friction: 0.6 }
  experiment = Experiment { body: Sample.wedge.body(), table, seed: 5, max_rounds: 20 }
  expected = samples.tally_of(plain.roll(experiment, 0, end), 5)
  for method in Method.all {
    earlier = count_throws(experiment, method, first, 4)
    expect_same_counts(count_more(experiment, method, earlier, end, 4), expected)

    rest = Batch { first, end }
    expect is_whole(count_on_cores(experiment, method, rest, 4), experiment, rest)
  }
}

type Cores = Int where 1 <= it <= 6
type FewThrows = Int where 0 <= it <= 300

// In a test, `work_through` finishes each job before it takes the next, so this stands in for it.
test "jobs that overlap, and end in any order, give a plain loop's counts" (
  seed: Int,
  method: Method,
  throws: FewThrows,
  cores: Cores,
) {
  set_time_limit(120s)
  table = Table { bounce: 0.2, friction: 0.6 }
  experiment = Experiment { body: Sample.wedge.body(), table, seed, max_rounds: 20 }
  setup = Setup.of(experiment)
  var rng = random.new(seed), agenda = Agenda.new(experiment, 0), running = List<Job>()
  loop {
    while running.size < cores {
      running.push(agenda.next_job(setup, method, throws, cores) else break)
    }

    if running.is_empty() { break }
    agenda.add(run(running.swap_remove(rng.below(running.size)), setup))
  }

  expect is_whole(agenda.counts, experiment, Batch { first: 0, end: throws })
  expect_same_counts(agenda.counts.tally, samples.tally_of(plain.roll(experiment, 0, throws), 5))
}

test "even the longest run has few batches, and they cover it" {
  (throws, cores) = (each(2_000_000, Int.max_value()), each(1, 4, 64))
  experiment = on_usual_table(Sample.wedge.body(), seed: 1, max_rounds: 1)
  setup = Setup.of(experiment)
  var agenda = Agenda.new(experiment, 0), taken = List<Batch>()
  while agenda.next_job(setup, :one_at_a_time, throws, cores) is some(:roll(batch)) {
    taken.push(batch)
  }

  expect batches.cover(taken, Batch { first: 0, end: throws }) and taken.size < 200 * cores
}
