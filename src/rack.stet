// Keeps track of which throw is in which lane.
import masks
import ./body { Motion }
import ./lingering
import ./model { Rounds }
import ./rows { Lane, LaneSet }
import ./vector_dice { Dice }

// A throw that's between two rounds.
pub data Throw {
  number: Int,
  rounds_used: Int,
  motion: Motion,
  impulses: Int = 0,  // how many the die has taken since it last moved
}

// What's due to a throw that has just had a round, and isn't at rest.
pub type Due = carry_on | hurry | give_up

pub inline fn Due.after(rounds_used: Int, max_rounds: Rounds) -> Due {
  if rounds_used == max_rounds { return :give_up }
  if lingering.ends_spell(rounds_used) { :hurry } else { :carry_on }
}

// The claims follow a throw by its number, and count its copies in each place that it could be.
pub spec fn copies_in(throws: [Throw], number: Int) -> Int {
  throws.count(throw => throw.number == number)
}

// The throws in one group of lanes. A lane with no throw has a leftover die that nothing looks at.
pub type Seats {
  pub readonly taken: LaneSet,
  numbers: [Int; rows.width],
  rounds_used: [Int; rows.width],
}

pub spec fn Seats.copies(self, number: Int) -> Int {
  opaque

  claim result >= 0
  claim if every lane in 0..rows.width { not @taken.has(lane) } { result == 0 }

  range_list(0, rows.width).count(lane => @holds(lane, number))
}

spec fn Seats.holds(self, lane: Int, number: Int) -> Bool {
  0 <= lane < rows.width and @taken.has(lane) and @numbers[lane] == number
}

pub fn Seats.new() -> Seats {
  claim every n: Int { result.copies(n) == 0 }

  Seats { taken: LaneSet.empty(), numbers: [0; rows.width], rounds_used: [0; rows.width] }
}

pub fn Seats.size(self) -> Int {
  claim 0 <= result <= rows.width
  claim if result == 0 {
    every n: Int { @copies(n) == 0 }
  }

  @taken.size()
}

pub fn Seats.take_up(edit self, lane: Lane, throw: Throw) {
  proved require not @taken.has(lane)
  claim every n: Int { @copies(n) == (old self).copies(n) + Int(n == throw.number) }
  claim every k in 0..rows.width { @taken.has(k) == ((old @taken).has(k) or k == lane) }

  spec before = self
  @taken = @taken.either(LaneSet.only(lane))
  @numbers[lane] = throw.number
  @rounds_used[lane] = throw.rounds_used
  proof one_more_seat(before, self, lane)
}

pub fn Seats.give_up(edit self, lane: Lane, motion: Motion, impulses: Int) -> Throw {
  proved require @taken.has(lane)
  claim every n: Int { @copies(n) + Int(n == result.number) == (old self).copies(n) }
  claim every k in 0..rows.width { @taken.has(k) == ((old @taken).has(k) and k != lane) }

  spec before = self
  @taken = @taken.without(LaneSet.only(lane))
  proof one_more_seat(self, before, lane)
  Throw { number: @numbers[lane], rounds_used: @rounds_used[lane], motion, impulses }
}

proof fn one_more_seat(fewer: Seats, more: Seats, lane: Lane) {
  require more.taken.has(lane), not fewer.taken.has(lane)
  require every k in 0..rows.width {
    k == lane or (more.taken.has(k) == fewer.taken.has(k) and more.numbers[k] == fewer.numbers[k])
  }

  claim every n: Int {
    more.copies(n) == fewer.copies(n) + Int(n == more.numbers[lane])
  } by {
    count_differs_at(range_list(0, rows.width), lane, k => more.holds(k, n), k => fewer.holds(k, n))
  }
}

// Charges a round to some of the lanes, and returns those of them that can't just carry on.
pub simd fn Seats.spend_round(edit self, lanes: LaneSet, max_rounds: Rounds) -> LaneSet {
  claim @taken == old @taken
  claim every n: Int { @copies(n) == (old self).copies(n) }
  claim every k in 0..rows.width {
    if result.has(k) { lanes.has(k) }
  }

  for lane in 0..rows.width { @rounds_used[lane] += Int(lanes.has(lane)) }
  LaneSet { bits: masks.bitmask_x32(lane => @due(lane, max_rounds) is not :carry_on) }.both(lanes)
}

pub inline fn Seats.due(self, lane: Lane, max_rounds: Rounds) -> Due {
  Due.after(@rounds_used[lane], max_rounds)
}

// Two groups are enough to keep the processor busy.
pub const group_count = 2

pub type Group = Int where 0 <= it < group_count

pub const capacity = group_count * rows.width

// Lanes whose dice all run the same kind of round.
pub type Rack { pub groups: List<Dice>, seats: List<Seats> }
  claim @seats.size == group_count

pub spec fn Rack.copies(self, number: Int) -> Int {
  claim result >= 0

  @seats.sum(seats => seats.copies(number))
}

pub fn Rack.new(leftover: Motion) -> Rack {
  claim every n: Int { result.copies(n) == 0 }

  Rack {
    groups: List.filled(group_count, Dice.filled(leftover)),
    seats: List.filled(group_count, Seats.new()),
  }
}

pub fn Rack.size(self) -> Int {
  claim result >= 0
  claim if result == 0 {
    every n: Int { @copies(n) == 0 }
  }

  @seats.sum(seats => seats.size())
}

// Moves waiting throws into the free lanes. Returns how many groups, from the first, have any.
pub fn Rack.fill(edit self, edit waiting: List<Throw>) -> Size {
  claim result <= group_count
  claim every n: Int {
    @copies(n) + copies_in(waiting, n) == (old self).copies(n) + copies_in(old waiting, n)
  }

  // A round is quicker with one group, so the last few throws move into the first.
  if @size() + waiting.size <= rows.width { @empty_group(1, edit waiting) }

  for group in 0..group_count { @fill_group(group, edit waiting) }

  if @seats[1].taken.is_empty() { 1 } else { 2 }
}

fn Rack.fill_group(edit self, group: Group, edit waiting: List<Throw>) {
  claim every n: Int {
    @copies(n) + copies_in(waiting, n) == (old self).copies(n) + copies_in(old waiting, n)
  }

  for lane in LaneSet.all().without(@taken(group)) {
    invariant every k in 0..rows.width {
      if _rest.has(k) { not @taken(group).has(k) }
    }

    invariant every n: Int {
      @copies(n) + copies_in(waiting, n) == (old self).copies(n) + copies_in(old waiting, n)
    }

    throw = waiting.pop() else return
    @groups[group].start(lane, throw.motion, throw.impulses)
    @seats[group].take_up(lane, throw)
  }
}

// Charges a group for a round. Returns the lanes whose throws are `leaving` or can't just carry on.
pub fn Rack.end_round(edit self, group: Group, leaving: LaneSet, max_rounds: Rounds) -> LaneSet {
  claim every n: Int { @copies(n) == (old self).copies(n) }
  claim every k in 0..rows.width {
    if result.has(k) { @taken(group).has(k) }
  }

  taken = @taken(group)
  @seats[group].spend_round(taken, max_rounds).either(leaving.both(taken))
}

pub fn Rack.taken(self, group: Group) -> LaneSet { @seats[group].taken }

pub fn Rack.empty_into(edit self, edit throws: List<Throw>) {
  claim every n: Int {
    @copies(n) + copies_in(throws, n) == (old self).copies(n) + copies_in(old throws, n)
  }

  for group in 0..group_count { @empty_group(group, edit throws) }
}

fn Rack.empty_group(edit self, group: Group, edit throws: List<Throw>) {
  claim every n: Int {
    @copies(n) + copies_in(throws, n) == (old self).copies(n) + copies_in(old throws, n)
  }

  for lane in @taken(group) {
    invariant every k in 0..rows.width {
      if _rest.has(k) { @taken(group).has(k) }
    }

    throws.push(@remove(group, lane))
  }
}

pub fn Rack.remove(edit self, group: Group, lane: Lane) -> Throw {
  proved require @taken(group).has(lane)
  claim every n: Int { @copies(n) + Int(n == result.number) == (old self).copies(n) }
  claim every k in 0..rows.width {
    @taken(group).has(k) == ((old self).taken(group).has(k) and k != lane)
  }

  @seats[group].give_up(lane, @groups[group].motions.get(lane), @groups[group].impulses_taken(lane))
}
