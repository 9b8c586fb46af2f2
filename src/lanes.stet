// Feeds throws through the vector lanes. A lane starts the next throw as soon as its own is over,
// so a die that's slow to settle doesn't hold up the others.
import ./corners { Corners }
import ./model { Experiment, Outcome }
import ./plain { Die }
import ./rows { Lane, Mask }
import ./vector_dice { Dice }

// The throw that a lane is working on.
data Seat { index: Size, rounds_left: Int }

// Returns the outcomes of `count` throws, starting with the one numbered `first`.
pub fn roll(experiment: Experiment, first: Int, count: Size) -> List<Outcome> {
  tested claim result.size == count

  var outcomes = List<Outcome?>.filled(count, none), started: Size = 0
  var seats = List<Seat?>.filled(rows.width, none)

  // A lane with no seat tumbles a leftover die, which nothing looks at.
  var dice: List<Dice> = [Dice.filled(model.launch(experiment.seed, first))]
  corners = Corners.of(experiment.body)
  while started < count or seats.any(seat => seat is not none) {
    // The loop ends with every lane empty, so by then this puts every throw among the outcomes.
    invariant is_accounted_for(outcomes, seats, started)

    for lane in 0..rows.width {
      if seats[lane] is none and started < count {
        dice[0].start(lane, model.launch(experiment.seed, first + started))
        seats[lane] = Seat { index: started, rounds_left: experiment.max_rounds }
        started += 1
      }
    }

    vector_dice.tumble(edit dice, experiment.body, experiment.table, corners)
    near_rest = dice[0].near_rest(experiment.body)
    for lane in 0..rows.width {
      invariant is_accounted_for(outcomes, seats, started)

      Seat { index, rounds_left } = seats[lane] else continue
      var left = rounds_left - 1
      if judge(experiment, edit dice[0], near_rest, lane, edit left) is some(outcome) {
        prove outcomes[index] is none  // No throw gets a second outcome.
        outcomes[index] = outcome
        seats[lane] = none
      } else {
        seats[lane] = Seat { index, rounds_left: left }
      }
    }
  }

  prove every outcome in outcomes { outcome is not none }  // No throw is left without one.
  outcomes.map(outcome => outcome else panic("every throw has an outcome"))
}

// Returns none if the throw isn't over yet.
fn judge(
  experiment: Experiment,
  edit dice: Dice,
  near_rest: Mask,
  lane: Lane,
  edit rounds_left: Int,
) -> Outcome? {
  if near_rest.has(lane) and settle(experiment, edit dice, lane, edit rounds_left) is some(face) {
    return :face(face)
  }

  if rounds_left == 0 { :unsettled } else { none }
}

// Returns the face that a lane's die has come to rest on, if any. A die that's nearly still is
// taken out of its lane for as long as it stays so, since settling is too unlike tumbling to share
// a mask.
fn settle(experiment: Experiment, edit dice: Dice, lane: Lane, edit rounds_left: Int) -> Size? {
  Experiment { body, table, .. } = experiment
  var die = Die { motion: dice.motion(lane) }
  if body.resting_face(die.motion) is some(face) { return face }
  if not body.is_nearly_still(die.motion) { return none }

  while rounds_left > 0 and body.is_nearly_still(die.motion) {
    rounds_left -= 1
    if die.run_round(body, table) is some(face) { return face }
  }

  dice.start(lane, die.motion)
  none
}

// Each throw that has started is in just one place: either in one lane, or among the outcomes.
spec fn is_accounted_for(outcomes: [Outcome?], seats: [Seat?], started: Int) -> Bool {
  every index in 0..outcomes.size {
    seats.count(seat => seat is some(held) and held.index == index)
        + Int(outcomes[index] is not none)
      == Int(index < started)
  }
}
