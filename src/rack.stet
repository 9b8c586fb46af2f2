// Keeps track of which throw is in which lane.
import masks
import ./body { Motion }
import ./model { Outcome }
import ./rows { Lane, LaneSet }
import ./vector_dice { Dice }

// A throw that's between two rounds.
pub data Throw {
  number: Int,
  rounds_left: Int,
  motion: Motion,
  impulses: Int = 0,  // how many the die has taken since it last moved
}

pub data Finish { number: Int, outcome: Outcome }

// The throws in one group of lanes. A lane with no throw has a leftover die that nothing looks at.
pub type Seats {
  pub readonly taken: LaneSet,
  numbers: [Int; rows.width],
  rounds_left: [Int; rows.width],
}

pub fn Seats.new() -> Seats {
  Seats { taken: LaneSet.empty(), numbers: [0; rows.width], rounds_left: [0; rows.width] }
}

pub fn Seats.take_up(edit self, lane: Lane, throw: Throw) {
  @taken = @taken.either(LaneSet.only(lane))
  @numbers[lane] = throw.number
  @rounds_left[lane] = throw.rounds_left
}

pub fn Seats.give_up(edit self, lane: Lane, motion: Motion, impulses: Int) -> Throw {
  @taken = @taken.without(LaneSet.only(lane))
  Throw { number: @numbers[lane], rounds_left: @rounds_left[lane], motion, impulses }
}

// Charges a round to some of the lanes, and returns those of them that have no more.
pub simd fn Seats.spend_round(edit self, lanes: LaneSet) -> LaneSet {
  for lane in 0..rows.width { @rounds_left[lane] -= Int(lanes.has(lane)) }
  LaneSet { bits: masks.bitmask_x32(lane => @rounds_left[lane] == 0) }.both(lanes)
}

// Two groups are enough to keep the processor busy.
pub const group_count = 2

pub const capacity = group_count * rows.width

// Lanes whose dice all run the same kind of round.
pub type Rack { pub groups: List<Dice>, seats: List<Seats> }

pub fn Rack.new(leftover: Motion) -> Rack {
  Rack {
    groups: List.filled(group_count, Dice.filled(leftover)),
    seats: List.filled(group_count, Seats.new()),
  }
}

pub fn Rack.size(self) -> Int { @seats.sum(seats => seats.taken.size()) }

// Moves waiting throws into the free lanes. Returns how many groups, from the first, have any.
pub fn Rack.fill(edit self, edit waiting: List<Throw>) -> Size {
  // A round is quicker with one group, so the last few throws move into the first.
  if @size() + waiting.size <= rows.width {
    for lane in @taken(1) { waiting.push(@remove(1, lane)) }
  }

  for group in 0..group_count {
    for lane in LaneSet.all().without(@seats[group].taken) {
      throw = waiting.pop() else break
      @groups[group].start(lane, throw.motion, throw.impulses)
      @seats[group].take_up(lane, throw)
    }
  }

  if @seats[1].taken.is_empty() { 1 } else { 2 }
}

// Charges a group for a round. Returns the lanes whose throws are `leaving` or have no more rounds.
pub fn Rack.end_round(edit self, group: Size, leaving: LaneSet) -> LaneSet {
  taken = @taken(group)
  @seats[group].spend_round(taken).either(leaving.both(taken))
}

pub fn Rack.taken(self, group: Size) -> LaneSet { @seats[group].taken }

pub fn Rack.empty_into(edit self, edit throws: List<Throw>) {
  for group in 0..group_count {
    for lane in @taken(group) { throws.push(@remove(group, lane)) }
  }
}

pub fn Rack.remove(edit self, group: Size, lane: Lane) -> Throw {
  @seats[group].give_up(lane, @groups[group].motions.get(lane), @groups[group].impulses_taken(lane))
}
