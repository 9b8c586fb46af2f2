test "batches make up a larger one only if each of its throws is in just one" {
  var all = List<Batch>()
  for end in 1..=4 {
    for first in 0..end { all.push(Batch { first, end }) }
  }

  for a in all {
    for b in all {
      for c in all {
        batches = [a, b, c]
        times = List.filled_by(5, n => batches.count(batch => batch.first <= n < batch.end))
        for end in 0..=5 {
          for first in 0..=end {
            expect cover(batches, Batch { first, end })
              == (times == List.filled_by(5, n => Int(first <= n < end)))
          }
        }
      }
    }
  }
}

expect cover([], Batch { first: 0, end: 0 }) and not cover([], Batch { first: 0, end: 1 })
