test "batches make up a run only if each of its throws is in just one" {
  var all = List<Batch>()
  for end in 1..=4 {
    for first in 0..end { all.push(Batch { first, end }) }
  }

  for a in all {
    for b in all {
      for c in all {
        batches = [a, b, c]
        times = List.filled_by(5, n => batches.count(batch => batch.first <= n < batch.end))
        for throws in 0..=5 {
          expect cover_run(batches, throws) == (times == List.filled_by(5, n => Int(n < throws)))
        }
      }
    }
  }
}

expect cover_run([], 0) and not cover_run([], 1)
