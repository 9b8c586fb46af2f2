// Feeds throws through the vector lanes.
//
// A lane has to do whatever work its neighbors need, so dice that are doing the same thing share a
// rack, which does no more than they need. After each round, a die that has started to do something
// else leaves its lane, and waits for one in another rack. Every rack gives the plain version's
// results, so it doesn't matter which throws meet there, or in what order they finish.
import ./body { Body, Motion }
import ./corners { Corners }
import ./lingering
import ./lying { Guesses }
import ./model { Experiment, Finish, Outcome, times_finished }
import ./plain { Die }
import ./rack { Due, Rack, Throw, copies_in }
import ./rows { LaneSet }
import ./settling_rack { SettlingRack }
import ./vector_dice { Dice }
import ./zones { Zones }

// An experiment, with the tables that the lanes make from it.
pub type Setup { pub readonly experiment: Experiment, corners: Corners, zones: Zones }
  claim @zones.are_for(@experiment.body)

pub fn Setup.of(experiment: Experiment) -> Setup {
  Setup { experiment, corners: Corners.of(experiment.body), zones: Zones.of(experiment.body) }
}

// A round takes a rack as long as it takes the plain version for about this many dice.
const max_alone = 2

type Phase =
  | airborne  // too high to touch the table in this round
  | lying     // likely to take all the impulses that it may, in every step
  | tumbling  // doing anything at all
  | settling  // nearly still

// The phases whose rounds are made of ticks.
const moving_phases: [Phase; 3] = [:airborne, :lying, :tumbling]

// The throws that have started, each of which is in one rack or one list.
pub type Lanes {
  airborne: Rack,
  tumbling: Rack,
  lying: Rack,
  settling: SettlingRack,
  waiting_to_fly: List<Throw> = [],
  waiting_to_tumble: List<Throw> = [],
  waiting_to_settle: List<Throw> = [],
  finished: List<Finish> = [],

  // The lying dice keep in step, so one can only join when they've taken as many impulses as it
  // has.
  lying_impulses: Int = 0,
  waiting_to_lie: List<List<Throw>>,  // a list for each number of impulses
  guesses: List<Guesses>,
}

// How many times a throw is here, whether or not it has finished.
pub spec fn Lanes.copies(self, number: Int) -> Int {
  @copies_rolling(number) + times_finished(@finished, number)
}

pub spec fn Lanes.copies_rolling(self, number: Int) -> Int {
  @airborne.copies(number)
    + copies_in(@waiting_to_fly, number)
    + @tumbling.copies(number)
    + copies_in(@waiting_to_tumble, number)
    + @lying.copies(number)
    + copies_in_all(@waiting_to_lie, number)
    + @settling.copies(number)
    + copies_in(@waiting_to_settle, number)
}

spec fn copies_in_all(lists: [List<Throw>], number: Int) -> Int {
  claim 0 <= result <= lists.sum(throws => throws.size)

  lists.sum(throws => copies_in(throws, number))
}

// Throws may have moved or finished, but none has been lost or doubled.
spec fn Lanes.has_throws_of(self, before: Lanes) -> Bool {
  every n: Int { @copies(n) == before.copies(n) }
}

pub fn Lanes.new(setup: Setup) -> Lanes {
  claim every n: Int { result.copies(n) == 0 }

  leftover = model.launch(setup.experiment.seed, 0)
  Lanes {
    airborne: Rack.new(leftover),
    tumbling: Rack.new(leftover),
    lying: Rack.new(leftover),
    waiting_to_lie: List.filled(model.max_impulses + 1, List<Throw>()),
    guesses: List.filled(rack.group_count, Guesses.new(Dice.filled(leftover))),
    settling: SettlingRack.new(leftover),
  }
}

// Starts more throws, and runs rounds for as long as there's a rack with no lane to spare.
pub fn Lanes.start(edit self, setup: Setup, first: Int, count: Size) {
  claim every n: Int {
    @copies(n) == (old self).copies(n) + Int(first <= n < first + count)
  }

  for number in first..first + count {
    invariant every n: Int {
      @copies(n) == (old self).copies(n) + Int(first <= n < number)
    }

    motion = model.launch(setup.experiment.seed, number)
    throw = Throw { number, rounds_used: 0, motion }
    if vector_dice.is_airborne(motion, setup.experiment.body) {
      @waiting_to_fly.push(throw)
    } else {
      @waiting_to_tumble.push(throw)
    }
  }

  while @take_turns(setup, rack.capacity) {}
}

// Settling can take thousands of rounds, so it waits until no more dice are on their way.
pub fn Lanes.finish_all(edit self, setup: Setup) {
  claim @has_throws_of(old self)
  claim every n: Int { @copies_rolling(n) == 0 }

  loop {
    invariant @has_throws_of(old self)

    moving = moving_phases.sum(phase => @throws_in(phase))
    if moving > max_alone {
      _ = @take_turns(setup, 1)
    } else if moving > 0 {
      throws = @empty_racks()
      for at, throw in throws {
        invariant every n: Int {
          @copies(n) + copies_in(throws[at..], n) == (old self).copies(n)
        }

        @tumble_alone(setup.experiment, throw)
      }
    } else if @throws_in(:settling) > 0 {
      @settle(setup)
    } else {
      return
    }
  }
}

// Returns the throws that have finished since the last call.
pub fn Lanes.take_finished(edit self) -> List<Finish> {
  claim every n: Int {
    @copies(n) + times_finished(result, n) == (old self).copies(n)
  }

  claim every n: Int { @copies(n) == (old self).copies_rolling(n) }

  replace(edit @finished, [])
}

// Runs a round in each rack that has at least `crowd` throws, and returns whether any did. They
// take turns since a run can't end before its longest throw does, so that mustn't be kept waiting.
fn Lanes.take_turns(edit self, setup: Setup, crowd: Int) -> Bool {
  claim @has_throws_of(old self)

  var has_run = false
  for phase in moving_phases {
    if @throws_in(phase) < crowd { continue }

    has_run = true
    @run_round(setup, phase)
  }

  while @throws_in(:settling) >= settling_rack.capacity { @run_round(setup, :settling) }

  has_run
}

fn Lanes.run_round(edit self, setup: Setup, phase: Phase) {
  claim @has_throws_of(old self)

  match phase {
    :airborne => @fly(setup)
    :lying => @lie(setup)
    :tumbling => @tumble(setup)
    :settling => @settle(setup)
  }
}

// Takes out every throw that isn't settling.
fn Lanes.empty_racks(edit self) -> List<Throw> {
  claim every n: Int { @copies(n) + copies_in(result, n) == (old self).copies(n) }

  var throws = replace(edit @waiting_to_fly, [])
  throws.append(replace(edit @waiting_to_tumble, []))
  for impulses in 0..@waiting_to_lie.size {
    throws.append(replace(edit @waiting_to_lie[impulses], []))
  }

  @airborne.empty_into(edit throws)
  @tumbling.empty_into(edit throws)
  @lying.empty_into(edit throws)
  throws
}

// Runs a throw's rounds until there's something else to do with it.
fn Lanes.tumble_alone(edit self, experiment: Experiment, throw: Throw) {
  claim every n: Int { @copies(n) == (old self).copies(n) + Int(n == throw.number) }

  Experiment { body, table, max_rounds, .. } = experiment
  var die = Die { motion: throw.motion, impulses: throw.impulses }, rounds_used = throw.rounds_used
  loop {
    die.tumble(body, table)
    rounds_used += 1
    has_stopped = body.resting_face(die.motion) is not none or body.is_nearly_still(die.motion)
    if has_stopped or Due.after(rounds_used, max_rounds) is not :carry_on { break }
  }

  tumbled = Throw { ..throw, rounds_used, motion: die.motion, impulses: die.impulses }
  @count_or_send(experiment, tumbled, :tumbling)
}

fn Lanes.throws_in(self, phase: Phase) -> Int {
  match phase {
    :airborne => @airborne.size() + @waiting_to_fly.size
    :lying => {
      // The dice that are out of step count for something too, or they'd pile up.
      all_waiting = @waiting_to_lie.sum(waiting => waiting.size)
      @lying.size() + max(@waiting_to_lie[@lying_impulses].size, all_waiting.ceil_div(3))
    }
    :tumbling => @tumbling.size() + @waiting_to_tumble.size
    :settling => @settling.size() + @waiting_to_settle.size
  }
}

fn Lanes.fly(edit self, setup: Setup) {
  claim @has_throws_of(old self)

  Experiment { body, max_rounds, .. } = setup.experiment
  used = @airborne.fill(edit @waiting_to_fly)
  vector_dice.fly(edit @airborne.groups[..used], body)
  for group in 0..used {
    landing = LaneSet.all().without(@airborne.groups[group].airborne(body))
    for lane in @airborne.end_round(group, landing, max_rounds) {
      invariant every k in 0..rows.width {
        if _rest.has(k) { @airborne.taken(group).has(k) }
      }

      @send(setup.experiment, @airborne.remove(group, lane), :tumbling)
    }
  }
}

fn Lanes.tumble(edit self, setup: Setup) {
  claim @has_throws_of(old self)

  Experiment { body, table, max_rounds, .. } = setup.experiment
  used = @tumbling.fill(edit @waiting_to_tumble)
  vector_dice.tumble(edit @tumbling.groups[..used], body, table, setup.corners)
  for group in 0..used {
    near_rest = setup.zones.near_rest(@tumbling.groups[group].motions, body)
    airborne = @tumbling.groups[group].airborne(body)
    steady = LaneSet.all().without(@tumbling.groups[group].unsteady)
    leaving = near_rest.either(airborne).either(steady)
    for lane in @tumbling.end_round(group, leaving, max_rounds) {
      invariant every k in 0..rows.width {
        if _rest.has(k) { @tumbling.taken(group).has(k) }
      }

      invariant @has_throws_of(old self)

      phase: Phase = if airborne.has(lane) {
        :airborne
      } else if steady.has(lane) {
        :lying
      } else {
        :tumbling
      }

      throw = @tumbling.remove(group, lane)
      if near_rest.has(lane) {
        @count_or_send(setup.experiment, throw, phase)
      } else {
        @send(setup.experiment, throw, phase)
      }
    }
  }
}

fn Lanes.lie(edit self, setup: Setup) {
  claim @has_throws_of(old self)

  Experiment { body, table, max_rounds, .. } = setup.experiment
  if @lying.size() == 0 {
    @lying_impulses = @waiting_to_lie.find_max_by(waiting => waiting.size) else panic("no lists")
  }

  impulses = @lying_impulses
  used = @lying.fill(edit @waiting_to_lie[impulses])
  @lying_impulses =
    lying.run_round(edit @lying.groups[..used], edit @guesses, impulses, body, table, setup.corners)
  for group in 0..used {
    // After a wrong guess, a die has the same round again among the tumbling ones.
    for lane in @lying.taken(group).without(@guesses[group].right) {
      invariant @has_throws_of(old self)

      motion = @guesses[group].start.get(lane)
      @waiting_to_tumble.push(Throw { ..@lying.remove(group, lane), motion, impulses })
    }

    near_rest = setup.zones.near_rest(@lying.groups[group].motions, body)
    for lane in @lying.end_round(group, near_rest, max_rounds) {
      invariant every k in 0..rows.width {
        if _rest.has(k) { @lying.taken(group).has(k) }
      }

      @count_or_send(setup.experiment, @lying.remove(group, lane), :tumbling)
    }
  }
}

fn Lanes.settle(edit self, setup: Setup) {
  claim @has_throws_of(old self)

  Setup { experiment, corners, zones } = setup
  @settling.fill(edit @waiting_to_settle, experiment.body)
  @settling.advance(experiment, corners, zones, edit @finished, edit @waiting_to_tumble)
}

// Takes a throw that has just had a round of ticks, and may be at rest or nearly still. If it's
// neither, it's in `phase`.
fn Lanes.count_or_send(edit self, experiment: Experiment, throw: Throw, phase: Phase) {
  claim every n: Int { @copies(n) == (old self).copies(n) + Int(n == throw.number) }

  if experiment.body.resting_face(throw.motion) is some(face) {
    @finish(throw, :face(face))
  } else {
    @send(experiment, throw, settling_or(phase, throw.motion, experiment.body))
  }
}

// Takes a throw that has just had a round of ticks, and isn't at rest.
fn Lanes.send(edit self, experiment: Experiment, throw: Throw, phase: Phase) {
  claim every n: Int { @copies(n) == (old self).copies(n) + Int(n == throw.number) }

  match Due.after(throw.rounds_used, experiment.max_rounds) {
    :carry_on => @wait(throw, phase)
    :hurry => {
      motion = lingering.hurry(throw.motion, experiment.body)
      @wait(Throw { ..throw, motion }, settling_or(:tumbling, motion, experiment.body))
    }
    :give_up => @finish(throw, :unsettled)
  }
}

fn settling_or(otherwise: Phase, motion: Motion, body: Body) -> Phase {
  if body.is_nearly_still(motion) { :settling } else { otherwise }
}

// Has a throw wait for its next round.
fn Lanes.wait(edit self, throw: Throw, phase: Phase) {
  claim every n: Int { @copies(n) == (old self).copies(n) + Int(n == throw.number) }

  match phase {
    :airborne => @waiting_to_fly.push(throw)
    :lying => @waiting_to_lie[throw.impulses].push(throw)
    :tumbling => @waiting_to_tumble.push(throw)
    :settling => @waiting_to_settle.push(throw)
  }
}

fn Lanes.finish(edit self, throw: Throw, outcome: Outcome) {
  claim every n: Int { @copies(n) == (old self).copies(n) + Int(n == throw.number) }

  @finished.push(Finish { number: throw.number, outcome })
}
