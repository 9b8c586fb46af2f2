// A quicker round for dice that are lying on the table.
//
// Such a die usually takes as many impulses as it may before every move, all at its three lowest
// corners. This guesses that it will, so a tick searches only those corners, and needs either the
// impulse or the move but not both. Each guess is checked, and a lane's result only counts if they
// were all right. It's then exactly what tumbling would have given.
import ./body { Body }
import ./corners { Corners }
import ./model { Table }
import ./motions { Motions }
import ./rows { LaneSet, Mask, Row, Row3 }
import ./vector_dice { Dice }

// This is more than rounding can add to the offsets of two corners.
const rounding: F32 = 1e-5

// What's known about one group of dice in a round.
pub type Guesses {
  pub readonly start: Motions,
  pub readonly right: LaneSet,  // the lanes whose guesses have all been right so far
  first: Row3,                  // the three corners, in the body's order
  second: Row3,
  third: Row3,
  others: Row,  // at the start, every other corner's offset was above this
}

pub fn Guesses.new(dice: Dice) -> Guesses {
  Motions { height, up, .. } = dice.motions
  Guesses {
    start: dice.motions,
    right: LaneSet.empty(),
    first: up,
    second: up,
    third: up,
    others: height,
  }
}

// Runs one round, for dice that have all taken `impulses` since they last moved. Returns how many
// they have taken at its end.
pub fn run_round(
  edit groups: [Dice],
  edit guesses: [Guesses],
  impulses: Int,
  body: Body,
  table: Table,
  corners: Corners,
) -> Int {
  for group, dice in groups { guesses[group].begin(dice.motions, corners) }

  var taken = impulses
  for _ in 0..model.ticks_per_round {
    if taken < model.max_impulses {
      for group in 0..groups.size { guesses[group].find_contacts(edit groups[group], body) }
      for edit dice in groups { dice.push_all(body, table) }
      for edit dice in groups { dice.rub(body) }
      taken += 1
    } else {
      for edit dice in groups { dice.fly_freely(body) }
      taken = 0
    }
  }

  for edit dice in groups { dice.impulses = Row.of(F32(taken)) }
  taken
}

simd fn Guesses.begin(edit self, dice: Motions, corners: Corners) {
  (first, second, third, others) = corners.three_lowest(dice.up)
  @first.put(first)
  @second.put(second)
  @third.put(third)
  @others.put(others - Row.of(rounding))
  @start = dice
  @right = LaneSet.all()
}

simd fn Guesses.find_contacts(edit self, edit dice: Dice, body: Body) {
  next_up = dice.motions.next_up(body.time_step)
  rise = dice.motions.rise()
  dice.rise.put(rise)

  (first, second, third) = (@first.dot(next_up), @second.dot(next_up), @third.dot(next_up))
  of_two = second.min(first)
  lowest = third.min(of_two)
  dice.corner.put(
    third.is_below(of_two).choose3(@third, second.is_below(first).choose3(@second, @first))
  )

  next_gap = rise.mul_add(Row.of(body.time_step), dice.motions.height) + lowest
  is_touching = next_gap.is_below(Row.of(-model.contact_slack(body)))
  @right = @right.both(is_touching.both(@others_are_above(lowest, next_up)).to_set())
}

// No corner is farther than 1 from the center, so its offset can't change by more than `up` has.
inline fn Guesses.others_are_above(self, lowest: Row, up: Row3) -> Mask {
  change = up - @start.up
  room = (@others - lowest).at_least_zero()
  change.dot(change).is_below(room * room)
}
