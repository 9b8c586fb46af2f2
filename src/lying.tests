import ./body { Motion }
import ./plain { Die }
import ./samples { FinelyBalanced, Proportions, Sample, Surface, Tenths, table_of, usual_table }

// Tries a round from every state of a throw, lying or not. Returns how often the guesses were
// right.
fn expect_plain_rounds(body: Body, table: Table, seed: Int) -> Int {
  corners = Corners.of(body)
  var die = Die { motion: model.launch(seed, 0) }, right = 0
  var by_impulses = List.filled(model.max_impulses + 1, List<Die>())
  for _ in 0..200 {
    die.tumble(body, table)
    by_impulses[die.impulses].push(die)
  }

  for impulses, dice in by_impulses {
    for starts in dice.chunks(rows.width) {
      var groups = [Dice.filled(starts[0].motion)]
      var guesses = [Guesses.new(groups[0])]
      for lane, start in starts { groups[0].start(lane, start.motion, impulses) }

      taken = run_round(edit groups, edit guesses, impulses, body, table, corners)
      for lane, start in starts {
        expect guesses[0].start.get(lane) == start.motion
        if not guesses[0].right.has(lane) { continue }

        var expected = copy start
        expected.tumble(body, table)
        expect groups[0].motions.get(lane) == expected.motion and taken == expected.impulses
        right += 1
      }
    }
  }

  right
}

test "a round whose guesses were right is a plain round" (
  seed: Int,
  kind: FinelyBalanced,
  bounce: Tenths,
  friction: Tenths,
) {
  set_time_limit(120s)
  table = table_of(bounce, friction)
  _ = expect_plain_rounds(kind.body(seed), table, seed)
}

test "right guesses give a plain round on faces with more than three corners" (
  seed: Int,
  sample: Sample,
) {
  set_time_limit(120s)
  _ = expect_plain_rounds(sample.body(), usual_table, seed)
}

test "the guesses are mostly right for a die that lies on a triangle" {
  body = samples.body_of("A 0 0 0\nB 20 0 0\nC 0 25 0\nD 5 5 18")
  expect expect_plain_rounds(body, usual_table, 1) > 100
}

test "right guesses give a plain round for thin and slender dice, on any table" (
  seed: Int,
  proportions: Proportions,
  surface: Surface,
) {
  set_time_limit(120s)
  _ = expect_plain_rounds(samples.drawn_body(seed, proportions), surface.to_table(), seed)
}

// A face's corners all but tie, so the slightest turn can make another one the lowest.
test "a guess is only called right if it's the plain version's corner, however near the tie" (
  seed: Int,
  proportions: Proportions,
) {
  set_time_limit(120s)
  body = samples.drawn_body(seed, proportions)
  corners = Corners.of(body)
  for digits in 0..=8 {
    tilt = F32(0.1).powi(digits)
    var dice = Dice.filled(model.launch(seed, 0)), guesses = Guesses.new(dice)
    for lane in 0..rows.width {
      footing = body.footings[lane % body.footings.size]
      nudge = model.launch(seed, digits * rows.width + lane)
      dice.motions.set(lane, Motion {
        height: footing.height - F32(lane % 3) * model.contact_slack(body),
        up: (nudge.up * tilt - footing.down).normalize_or_zero(),
        velocity: nudge.velocity * tilt,
        spin: nudge.spin * (tilt / body.time_step / 3.0),
      })
    }

    guesses.begin(dice.motions, corners)
    guesses.find_contacts(edit dice, body)
    for lane in copy guesses.right {
      expect plain.touching_corner(
        dice.motions.get(lane),
        body,
        body.time_step,
        model.contact_slack(body),
      ) == dice.corner.get(lane)
    }
  }
}
