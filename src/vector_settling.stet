// Settles a nearly still die in each vector lane, with the settling module's results bit for bit.
//
// One die's impulses may agree after a single pass over its contacts, while another's take dozens.
// So the lanes don't keep in step: a die that needs more passes has them during the others' later
// steps.
import ./body { Body, Motion, Vector }
import ./contacts { Contacts }
import ./corners { Corners }
import ./lingering
import ./model { Table }
import ./motions { Motions }
import ./rows { Lane, LaneSet, Row, Row3 }
import ./settling

// Between calls, every die is in the midst of Support.hold_up.
pub type Supports {
  pub readonly dice: Motions,
  contacts: List<Contacts>,  // each lane uses the first few, in the order that they joined
  passes: Row,  // how many each die has had since its last contact joined or its step began
}

pub fn Supports.new(leftover: Motion) -> Supports {
  Supports { dice: Motions.of(leftover), contacts: [], passes: Row.of(0.0) }
}

// Replaces a lane's die with one that has just been tumbling.
pub fn Supports.start(edit self, lane: Lane, motion: Motion, body: Body) {
  @dice.set(lane, Motion { ..motion, height: settling.height_above_table(motion, body) })
  @passes.lanes[lane] = 0.0
  for edit contact in @contacts { contact.clear(lane) }
}

pub fn Supports.hurry(edit self, lane: Lane, body: Body) {
  @dice.set(lane, lingering.hurry(@dice.get(lane), body))
}

// Works on the given lanes' impulses, and returns the lanes whose impulses are now final.
pub fn Supports.hold_up(
  edit self,
  lanes: LaneSet,
  body: Body,
  table: Table,
  corners: Corners,
) -> LaneSet {
  @prepare(body)
  @shift_pushes(lanes, body)

  // What follows the passes costs as much for one die as for all, so it waits for half of them.
  var disagreeing = lanes
  while 2 * disagreeing.size() > lanes.size() { disagreeing = @run_pass(disagreeing, body, table) }

  agreed = lanes.without(disagreeing)
  agreed.without(@join_corners(agreed, body, corners))
}

simd fn Supports.prepare(edit self, body: Body) {
  across = contacts.unit_perpendicular(@dice.up)
  along = @dice.up.unfused_cross(across)
  for edit contact in @contacts {
    if contact.lanes.is_empty() { break }
    contact.prepare(@dice, body, across, along)
  }
}

// This is only for the dice that have yet to have a pass.
simd fn Supports.shift_pushes(edit self, lanes: LaneSet, body: Body) {
  starting = lanes.both(@passes.equals(Row.of(0.0)).to_set())
  for later in 1..@contacts.size {
    if @contacts[later].lanes.both(starting).is_empty() { break }
    for earlier in 0..later {
      @contacts.edit_two(earlier, later, (from, to) => {
        from.shift_push(edit to, edit @dice, body, starting)
      })
    }
  }
}

// Returns the lanes that need another pass.
simd fn Supports.run_pass(edit self, lanes: LaneSet, body: Body, table: Table) -> LaneSet {
  before = copy @dice
  for edit contact in @contacts {
    if contact.lanes.both(lanes).is_empty() { break }
    contact.adjust(edit @dice, body, table.friction, lanes)
  }

  change = motions.kinetic_energy(body, @dice.velocity - before.velocity, @dice.spin - before.spin)
  agrees = (change * 2.0).sqrt().is_below(Row.of(settling.tolerance * body.slow_step))
  passes = lanes.to_mask().choose(@passes + 1.0, @passes)
  goes_on = passes.is_below(Row.of(F32(settling.max_passes))).without(agrees).to_set()
  @passes.put(lanes.without(goes_on).to_mask().choose(Row.of(0.0), passes))
  lanes.both(goes_on)
}

// Adds a contact wherever a corner that has none is about to enter the table. Returns those lanes.
simd fn Supports.join_corners(edit self, lanes: LaneSet, body: Body, corners: Corners) -> LaneSet {
  (corner, next_gap) = @dice.lowest_corner(corners, body.slow_step, @dice.rise())
  var joining = lanes.both(next_gap.is_below(Row.of(0.0)).to_set())
  for contact in @contacts {
    joining = joining.without(contact.lanes.both(contact.corner.equals(corner).to_set()))
  }

  for lane in copy joining { @join(lane, corner.get(lane)) }
  joining
}

fn Supports.join(edit self, lane: Lane, corner: Vector) {
  free = @contacts.count(contact => contact.lanes.has(lane))
  if free == @contacts.size { @contacts.push(Contacts.unused()) }
  @contacts[free].set(lane, corner, 0.0, Vector.zero())
}

// Moves the dice whose impulses are final, and starts on those of their next step.
pub fn Supports.step(edit self, lanes: LaneSet, body: Body, table: Table) {
  @fly(lanes, body)
  @resist_turning(lanes, body, table)
  for lane in @with_idle_contacts().both(lanes) { @drop_idle_contacts(lane) }
  for edit contact in @contacts {
    if contact.lanes.both(lanes).is_empty() { break }
    contact.repeat(edit @dice, body, lanes)
  }
}

// This also lifts a corner that sinks into the table.
simd fn Supports.fly(edit self, lanes: LaneSet, body: Body) {
  @dice.fly(body, body.slow_step, @dice.rise(), LaneSet.all().without(lanes).to_mask())
  var lowest = -@dice.height
  for corner in body.corners { lowest = Row3.of(corner).unfused_dot(@dice.up).min(lowest) }
  @dice.height.put(lanes.to_mask().choose(-lowest, @dice.height))
}

simd fn Supports.resist_turning(edit self, lanes: LaneSet, body: Body, table: Table) {
  var pushes = Row.of(0.0)
  for contact in @contacts { pushes += contact.push }

  grip = pushes * (table.friction * settling.patch_radius)
  turn = Row3.of(body.inverse_inertia) * @dice.up
  stopping = @dice.spin.unfused_dot(@dice.up) / turn.unfused_dot(@dice.up)
  slowed = @dice.spin - turn.scale(stopping.min(grip).max(-grip))
  @dice.spin.put(lanes.to_mask().choose3(slowed, @dice.spin))
}

simd fn Supports.with_idle_contacts(self) -> LaneSet {
  var found = LaneSet.empty()
  for contact in @contacts {
    found = found.either(contact.lanes.without(Row.of(0.0).is_below(contact.push).to_set()))
  }

  found
}

// Drops the contacts that have no push, and moves the others up in order.
fn Supports.drop_idle_contacts(edit self, lane: Lane) {
  var kept: Size = 0
  for index in 0..@contacts.size {
    edit contact = @contacts[index]
    (corner, push, rub) =
      (contact.corner.get(lane), contact.push.lanes[lane], contact.rub.get(lane))
    contact.clear(lane)
    if push > 0.0 {
      @contacts[kept].set(lane, corner, push, rub)
      kept += 1
    }
  }
}
