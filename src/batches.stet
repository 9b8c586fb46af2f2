// Runs of throws, by their numbers.

pub data Batch { first: Int, end: Int } where 0 <= first <= end

pub spec fn Batch.copies(self, number: Int) -> Int { Int(@first <= number < @end) }

pub spec fn times_covered(batches: [Batch], number: Int) -> Int {
  batches.sum(batch => batch.copies(number))
}

// Tells whether some batches, in any order, make up a larger one.
pub fn cover(batches: [Batch], whole: Batch) -> Bool {
  claim if result {
    every n: Int { times_covered(batches, n) == whole.copies(n) }
  }

  in_order = batches.sorted_by(batch => (batch.first, batch.end))
  var next = whole.first
  for at, batch in in_order {
    invariant every n: Int {
      times_covered(in_order[..at], n) == Int(whole.first <= n < next)
    }

    if batch.first != next { return false }
    next = batch.end
  }

  next == whole.end
}
