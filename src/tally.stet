// Counts the outcomes of throws, and estimates shares from the counts.
import ./model { Finish, times_finished }

pub type Count = Int where it >= 0

pub type Tally {
  pub readonly by_face: List<Count>,
  pub readonly unsettled: Count,
  pub readonly throws: Count,
  pub readonly counted: ProofOnly<List<Finish>>,
}
  // Every throw is counted once, either for a face or as unsettled.
  claim @by_face.sum() + @unsettled == @throws
  // Each count is that of the throws that ended that way.
  claim @throws == @counted.size
  claim @unsettled == @counted.count(finish => finish.outcome is :unsettled)
  claim every face in 0..@by_face.size {
    @by_face[face] == @counted.count(finish => finish.outcome is :face(down) and down == face)
  }

pub spec fn Tally.times_counted(self, number: Int) -> Int { times_finished(@counted, number) }

// Each of a run's throws is counted exactly once, and nothing else is.
pub spec fn Tally.is_run_of(self, throws: Int) -> Bool {
  @throws == throws and every n: Int { @times_counted(n) == Int(0 <= n < throws) }
}

pub fn Tally.of(finished: [Finish], faces: Size) -> Tally {
  claim result.counted == finished and result.by_face.size == faces

  var by_face = List<Count>.filled(faces, 0), unsettled: Count = 0
  for finish in finished {
    match finish.outcome {
      :face(face) => by_face[face] += 1
      :unsettled => unsettled += 1
    }
  }

  Tally { by_face, unsettled, throws: finished.size, counted: proof_only(finished) }
}

pub fn Tally.plus(self, other: Tally) -> Tally {
  require @by_face.size == other.by_face.size
  claim result.counted == @counted + other.counted
  claim result.throws == @throws + other.throws and result.by_face.size == @by_face.size
  claim result.unsettled == @unsettled + other.unsettled
  claim every face in 0..@by_face.size {
    result.by_face[face] == @by_face[face] + other.by_face[face]
  }

  var by_face = copy @by_face
  for face, count in other.by_face { by_face[face] += count }

  Tally {
    by_face,
    unsettled: @unsettled + other.unsettled,
    throws: @throws + other.throws,
    counted: proof_only(@counted + other.counted),
  }
}

pub proof fn once_each_adds_up(tally: Tally, throws: Int) {
  require throws >= 0, every n: Int { tally.times_counted(n) == Int(0 <= n < throws) }
  claim tally.throws == throws

  prove every finish in tally.counted { tally.times_counted(finish.number) > 0 }
  prove every n in 0..throws + 1 { finished_below(tally.counted, n) == n } by {
    if n > 0 { one_more_number(tally.counted, n - 1) }
  }
}

spec fn finished_below(finished: [Finish], end: Int) -> Int {
  finished.count(finish => 0 <= finish.number < end)
}

proof fn one_more_number(finished: [Finish], n: Int) {
  require n >= 0
  claim finished_below(finished, n + 1) == finished_below(finished, n) + times_finished(finished, n)
}

pub data Estimate {
  share: F64,
  standard_error: F64,
  low: F64,  // the ends of the confidence interval
  high: F64,
}

// The interval is Wilson's. Unlike two standard errors each way, it doesn't claim that a face that
// never came up is impossible. The default z gives 95% confidence.
pub fn estimate(count: Count, throws: Count, z: F64 = 1.959964) -> Estimate {
  require 0 < throws, count <= throws

  n = F64(throws)
  share = F64(count) / n
  variance = share * (1.0 - share) / n
  middle = share + z * z / (2.0 * n)
  reach = z * (variance + z * z / (4.0 * n * n)).sqrt()
  Estimate {
    share,
    standard_error: variance.sqrt(),
    low: if count == 0 { 0.0 } else { (middle - reach) / (1.0 + z * z / n) },
    high: if count == throws { 1.0 } else { (middle + reach) / (1.0 + z * z / n) },
  }
}
