// Follows a die that's nearly still, until it comes to rest or tips away.
//
// Tumbling gives one corner an impulse at a time and never takes any of it back, which leaves a
// lying die with a tremor. That can be more energy than it takes to tip off a finely balanced face.
// Here the impulses at all the corners are adjusted until they agree, so a die really does stop.
// It's too slow by now to bounce.
import vectors { Vec3 }
import ./body { Body, Motion, Vector }
import ./model { Table }
import ./plain

// A slow step is charged as four ticks, which is about what a lying die uses in a tumbling step.
pub const steps_per_round = model.ticks_per_round / 4

// The impulses agree once a pass over the corners changes the die's speed by less than this share
// of what gravity adds in a step. Those on a narrow face may need the next step's passes as well.
pub const tolerance: F32 = 1e-4
pub const max_passes = 32

// A real corner touches a small patch, of about this radius, which rubs as the die turns on it.
// Without that, a die could spin on a blunt point for ever.
pub const patch_radius: F32 = 0.01

// The table's impulse on one corner, in the latest step.
data Contact { corner: Vector, push: F32, rub: Vector }

pub type Support { contacts: List<Contact> }

// Takes over from tumbling, whose last step may have left the die falling into the table.
pub fn Support.start(edit motion: Motion, body: Body, table: Table) -> Support {
  var support = Support { contacts: [] }
  support.hold_up(edit motion, body, table)
  support
}

// Runs one round, and returns the face that the die has come to rest on, if any.
pub fn Support.settle(edit self, edit motion: Motion, body: Body, table: Table) -> Size? {
  for _ in 0..steps_per_round {
    @step(edit motion, body, table)
    if body.settled_face(motion) is some(face) { return face }
  }

  none
}

pub fn Support.step(edit self, edit motion: Motion, body: Body, table: Table) {
  plain.fly(edit motion, body, body.slow_step)
  @resist_turning(edit motion, body, table)
  @hold_up(edit motion, body, table)
}

// Slows the die's spin about the vertical, as far as the latest pushes allow.
fn Support.resist_turning(self, edit motion: Motion, body: Body, table: Table) {
  grip = table.friction * patch_radius * @contacts.sum(contact => contact.push)
  turn = body.inverse_inertia * motion.up
  stopping = motion.spin.dot(motion.up) / turn.dot(motion.up)
  motion.spin -= turn * stopping.clamp(-grip, grip)
}

// Applies the table's impulses for a step, starting from those of the step before.
fn Support.hold_up(edit self, edit motion: Motion, body: Body, table: Table) {
  motion.height = height_above_table(motion, body)
  @contacts.retain(contact => contact.push > 0.0)
  for edit contact in @contacts {
    contact.rub = along_table(contact.rub, motion.up)
    strike(edit motion, body, contact.corner, motion.up * contact.push + contact.rub)
  }

  // A corner joins the contacts once the others can't keep it out of the table.
  loop {
    @bring_to_agree(edit motion, body, table)
    corner = plain.touching_corner(motion, body, body.slow_step, 0.0) else return
    if @contacts.any(contact => contact.corner == corner) { return }
    @contacts.push(Contact { corner, push: 0.0, rub: Vec3.zero() })
  }
}

// Returns the die's height, after lifting a corner that has sunk into the table.
pub fn height_above_table(motion: Motion, body: Body) -> F32 {
  var height = motion.height
  for corner in body.corners { height = max(height, -corner.dot(motion.up)) }
  height
}

fn Support.bring_to_agree(edit self, edit motion: Motion, body: Body, table: Table) {
  for later in 1..@contacts.size {
    for earlier in 0..later {
      @contacts.edit_two(earlier, later, (from, to) => from.shift_push(edit to, edit motion, body))
    }
  }

  for _ in 0..max_passes {
    before = motion
    for edit contact in @contacts { contact.adjust(edit motion, body, table) }

    change = body.kinetic_energy(motion.velocity - before.velocity, motion.spin - before.spin)
    if (2.0 * change).sqrt() < tolerance * body.slow_step { return }
  }
}

// Moves push between two corners, until neither sinks faster than the other or one has it all.
// Adjusting close corners in turn takes thousands of passes to do that. Until then the table would
// push a corner that has lifted off, which gives a rocking die more energy with each swing.
fn Contact.shift_push(edit self, edit other: Contact, edit motion: Motion, body: Body) {
  apart = other.corner - @corner
  lever = apart.cross(motion.up)
  turn = body.inverse_inertia * lever
  sinking = -lever.dot(motion.spin) - apart.dot(motion.up) / body.slow_step
  give = lever.dot(turn)
  if not (0.0 < give) { return }

  shift = (sinking / give).clamp(-other.push, @push)
  motion.spin += turn * shift
  @push -= shift
  other.push += shift
}

// Makes the push just enough to keep the corner out of the table, and brings the friction nearer to
// stopping its slide, as far as that push allows.
fn Contact.adjust(edit self, edit motion: Motion, body: Body, table: Table) {
  (corner, up) = (@corner, motion.up)
  gap = motion.height + corner.dot(up)
  sinking = -velocity_at(motion, corner).dot(up) - gap / body.slow_step
  push = max(@push + sinking / mobility(body, corner, up), 0.0)
  strike(edit motion, body, corner, up * (push - @push))

  // A corner gives way more easily in some directions. The sum for two can't overshoot in any.
  across = up.unit_perpendicular() else panic("up has a length of 1")
  sideways_mobility = mobility(body, corner, across) + mobility(body, corner, up.cross(across))
  wanted = @rub - along_table(velocity_at(motion, corner), up) / sideways_mobility
  grip = table.friction * push
  rub = if wanted.length() > grip { wanted * (grip / wanted.length()) } else { wanted }
  strike(edit motion, body, corner, rub - @rub)
  self = Contact { corner, push, rub }
}

fn strike(edit motion: Motion, body: Body, corner: Vector, impulse: Vector) {
  motion.velocity += impulse
  motion.spin += body.inverse_inertia * corner.cross(impulse)
}

// Returns the speed that an impulse of 1 gives a corner, in the impulse's direction.
fn mobility(body: Body, corner: Vector, direction: Vector) -> F32 {
  lever = corner.cross(direction)
  1.0 + lever.dot(body.inverse_inertia * lever)
}

fn velocity_at(motion: Motion, corner: Vector) -> Vector {
  motion.velocity + motion.spin.cross(corner)
}

fn along_table(v: Vector, up: Vector) -> Vector { v - up * v.dot(up) }
