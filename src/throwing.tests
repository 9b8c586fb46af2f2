import ./model { Table }
import ./plain
import ./samples { Sample }

fn expect_same_counts(found: Tally, expected: Tally) {
  expect (found.by_face, found.unsettled, found.throws)
    == (expected.by_face, expected.unsettled, expected.throws)
}

test "batches on several cores give the counts of one plain loop over the throws" {
  set_time_limit(120s)
  few = crew.throws_at_once
  throws = each(0, 1, few, few + 1, 2 * few + 3, 2051)
  table = Table { bounce: 0.2, friction: 0.6 }
  experiment = Experiment { body: Sample.wedge.body(), table, seed: 5, max_rounds: 20 }
  expected = samples.tally_of(plain.roll(experiment, 0, throws), 5)
  for method in Method.all {
    expect_same_counts(count_throws(experiment, method, throws, 4), expected)

    // They didn't have to be counted again.
    expect is_whole_run(count_on_cores(experiment, method, throws, 4), experiment, throws)
  }
}
