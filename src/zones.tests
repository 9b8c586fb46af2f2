import ./model
import ./plain { Die }
import ./samples { FinelyBalanced, Proportions, Surface, usual_table }

test "every die that's at rest or nearly still is picked out" (seed: Int, kind: FinelyBalanced) {
  set_time_limit(120s)
  body = kind.body(seed)
  zones = Zones.of(body)
  var die = Die { motion: model.launch(seed, 0) }
  for _ in 0..1000 {
    die.tumble(body, usual_table)
    if body.resting_face(die.motion) is not none or body.is_nearly_still(die.motion) {
      expect zones.near_rest(Motions.of(die.motion), body).has(0)
    }
  }
}

test "the tests for a settling die agree with the body's" (seed: Int, kind: FinelyBalanced) {
  set_time_limit(120s)
  body = kind.body(seed)
  zones = Zones.of(body)
  var die = Die { motion: model.launch(seed, 0) }
  for _ in 0..400 {
    _ = die.run_round(body, usual_table)
    dice = Motions.of(die.motion)
    expect zones.nearly_still(dice, body).has(0) == body.is_nearly_still(die.motion)
    if body.settled_face(die.motion) is not none { expect zones.near_settled(dice, body).has(0) }
  }
}

test "the zones agree with the body in every lane, for thin and slender dice, on any table" (
  seed: Int,
  proportions: Proportions,
  surface: Surface,
) {
  set_time_limit(120s)
  body = samples.drawn_body(seed, proportions)
  zones = Zones.of(body)
  var die = Die { motion: model.launch(seed, 0) }, dice = Motions.of(die.motion)
  for round in 0..1000 {
    lane = round % rows.width
    _ = die.run_round(body, surface.to_table())
    dice.set(lane, die.motion)
    is_still = body.is_nearly_still(die.motion)
    expect zones.nearly_still(dice, body).has(lane) == is_still
    expect body.settled_face(die.motion) is none or zones.near_settled(dice, body).has(lane)
    if is_still or body.resting_face(die.motion) is not none {
      expect zones.near_rest(dice, body).has(lane)
    }
  }
}
