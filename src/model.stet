// What a throw is: how it starts, the table that it meets, and the constants of the contact model.
// The units are those of the body module.
import random { Rng }
import vectors { vec3 }
import ./body { Body, Motion, Vector }

pub type Bounce = F32 where 0.0 <= it <= 1.0, "has to be from 0 to 1"
pub type Friction = F32 where 0.0 <= it and it.is_finite(), "has to be a number, 0 or more"
pub type Rounds = Int where it >= 1

pub data Table { bounce: Bounce, friction: Friction }

pub data Experiment {
  body: Body,
  table: Table,
  seed: Int,
  max_rounds: Rounds,  // a die that isn't at rest after this many rounds is unsettled
}

pub type Outcome = face(Size) | unsettled

pub data Finish { number: Int, outcome: Outcome }

pub spec fn times_finished(finished: [Finish], number: Int) -> Int {
  finished.count(finish => finish.number == number)
}

// In a tick, a die either takes one impulse from the table or moves for one time step. It's tested
// for rest after each round of ticks. A die that's nearly still spends its round settling instead.
pub const ticks_per_round = 32

// A die moves on after this many impulses in a row. What they left undone is mended by the next.
pub const max_impulses = 4

// A corner that arrives more slowly than this doesn't bounce, or a die would chatter for ever.
pub const min_bounce_speed: F32 = 0.2

// A corner that slides more slowly than the root of this has no direction to be rubbed in.
pub const min_slip_squared: F32 = 1e-12

// How far below the table a corner may go untouched, so that rounding doesn't waste impulses.
pub fn contact_slack(body: Body) -> F32 { body.time_step * body.time_step / 16.0 }

// Each throw has its own random numbers, so it doesn't matter in what order the throws are made.
pub fn launch(seed: Int, throw: Int) -> Motion {
  var rng = random.stream(seed, throw)
  up = random_direction(edit rng)
  Motion {
    height: between(edit rng, 5.0, 10.0),
    up,
    velocity: random_direction_across(edit rng, up) * between(edit rng, 1.0, 3.0),
    spin: random_direction(edit rng) * between(edit rng, 0.5, 3.0),
  }
}

fn between(edit rng: Rng, low: F32, high: F32) -> F32 { low + (high - low) * F32(rng.float()) }

// Points outside the ball are drawn again, or the cube's corners would be favored.
fn random_direction(edit rng: Rng) -> Vector {
  loop {
    x = between(edit rng, -1.0, 1.0)
    y = between(edit rng, -1.0, 1.0)
    z = between(edit rng, -1.0, 1.0)
    point = vec3(x, y, z)
    if 0.01 < point.length_squared() <= 1.0 { return point / point.length() }
  }
}

fn random_direction_across(edit rng: Rng, up: Vector) -> Vector {
  loop {
    across = random_direction(edit rng).cross(up)
    if across.length_squared() > 0.01 { return across / across.length() }
  }
}
