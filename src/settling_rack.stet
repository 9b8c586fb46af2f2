// Lanes for the dice that are nearly still. Each keeps its own count of steps and rounds.
import ./body { Body, Motion }
import ./corners { Corners }
import ./model { Experiment, Finish, times_finished }
import ./rack { Seats, Throw, copies_in }
import ./rows { Lane, LaneSet, Row }
import ./settling
import ./vector_settling { Supports }
import ./zones { Zones }

pub const capacity = rows.width

pub type SettlingRack {
  supports: Supports,
  seats: Seats,
  steps: Row,  // how many each die has finished in this round, or -1 until it's first held up
}

pub spec fn SettlingRack.copies(self, number: Int) -> Int { @seats.copies(number) }

pub fn SettlingRack.new(leftover: Motion) -> SettlingRack {
  claim every n: Int { result.copies(n) == 0 }

  SettlingRack { supports: Supports.new(leftover), seats: Seats.new(), steps: Row.of(0.0) }
}

pub fn SettlingRack.size(self) -> Int {
  claim result >= 0
  claim if result == 0 {
    every n: Int { @copies(n) == 0 }
  }

  @seats.size()
}

// Moves waiting throws into the free lanes.
pub fn SettlingRack.fill(edit self, edit waiting: List<Throw>, body: Body) {
  claim every n: Int {
    @copies(n) + copies_in(waiting, n) == (old self).copies(n) + copies_in(old waiting, n)
  }

  for lane in LaneSet.all().without(@seats.taken) {
    invariant every k in 0..rows.width {
      if _rest.has(k) { not @seats.taken.has(k) }
    }

    throw = waiting.pop() else return
    @supports.start(lane, throw.motion, body)
    @seats.take_up(lane, throw)
    @steps.lanes[lane] = -1.0
  }
}

// Takes some of the dice a step further. Those that come to rest or run out of rounds are added to
// `finished`, and those that are no longer nearly still to `tipping`.
pub fn SettlingRack.advance(
  edit self,
  experiment: Experiment,
  corners: Corners,
  zones: Zones,
  edit finished: List<Finish>,
  edit tipping: List<Throw>,
) {
  proved require zones.are_for(experiment.body)
  claim every n: Int {
    @copies(n) + times_finished(finished, n) + copies_in(tipping, n)
      == (old self).copies(n) + times_finished(old finished, n) + copies_in(old tipping, n)
  }

  Experiment { body, table, .. } = experiment
  held_up = @supports.hold_up(@seats.taken, body, table, corners)
  (stepped, rounded) = @count_steps(held_up)
  @finish_settled(stepped, body, zones, edit finished)
  if not rounded.is_empty() {
    @end_round(rounded, experiment, edit finished)
    @release_tipping(rounded, body, zones, edit tipping)
  }

  @supports.step(held_up.both(@seats.taken), body, table)
}

// This and the next two each work on those of `lanes` that still have a throw.
fn SettlingRack.finish_settled(
  edit self,
  lanes: LaneSet,
  body: Body,
  zones: Zones,
  edit finished: List<Finish>,
) {
  proved require zones.are_for(body)
  claim every n: Int {
    @copies(n) + times_finished(finished, n)
      == (old self).copies(n) + times_finished(old finished, n)
  }

  for lane in zones.near_settled(@supports.dice, body).both(lanes).both(@seats.taken) {
    invariant every k in 0..rows.width {
      if _rest.has(k) { @seats.taken.has(k) }
    }

    face = body.settled_face(@supports.dice.get(lane)) else continue
    finished.push(Finish { number: @remove(lane).number, outcome: :face(face) })
  }
}

// A die is hurried in its lane, since it would lose its contacts if it left.
fn SettlingRack.end_round(
  edit self,
  lanes: LaneSet,
  experiment: Experiment,
  edit finished: List<Finish>,
) {
  claim every n: Int {
    @copies(n) + times_finished(finished, n)
      == (old self).copies(n) + times_finished(old finished, n)
  }

  for lane in @seats.spend_round(lanes.both(@seats.taken), experiment.max_rounds) {
    invariant every k in 0..rows.width {
      if _rest.has(k) { @seats.taken.has(k) }
    }

    match @seats.due(lane, experiment.max_rounds) {
      :carry_on => {}
      :hurry => @supports.hurry(lane, experiment.body)
      :give_up => finished.push(Finish { number: @remove(lane).number, outcome: :unsettled })
    }
  }
}

fn SettlingRack.release_tipping(
  edit self,
  lanes: LaneSet,
  body: Body,
  zones: Zones,
  edit tipping: List<Throw>,
) {
  proved require zones.are_for(body)
  claim every n: Int {
    @copies(n) + copies_in(tipping, n) == (old self).copies(n) + copies_in(old tipping, n)
  }

  for lane in lanes.both(@seats.taken).without(zones.nearly_still(@supports.dice, body)) {
    invariant every k in 0..rows.width {
      if _rest.has(k) { @seats.taken.has(k) }
    }

    tipping.push(@remove(lane))
  }
}

// Returns the lanes that have finished a step, and those of them that have finished a round.
simd fn SettlingRack.count_steps(edit self, held_up: LaneSet) -> (LaneSet, LaneSet) {
  steps = held_up.to_mask().choose(@steps + 1.0, @steps)
  is_round_over = steps.equals(Row.of(F32(settling.steps_per_round)))
  @steps.put(is_round_over.choose(Row.of(0.0), steps))
  (held_up.both(Row.of(0.0).is_below(steps).to_set()), is_round_over.to_set())
}

fn SettlingRack.remove(edit self, lane: Lane) -> Throw {
  proved require @seats.taken.has(lane)
  claim every n: Int { @copies(n) + Int(n == result.number) == (old self).copies(n) }
  claim every k in 0..rows.width {
    @seats.taken.has(k) == ((old @seats).taken.has(k) and k != lane)
  }

  @seats.give_up(lane, @supports.dice.get(lane), 0)
}
