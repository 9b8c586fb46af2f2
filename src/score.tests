import ./game { Meaning, Result }
import ./model { Outcome }
import ./samples { body_from, on_usual_table }
import ./throwing

fn game_of(meanings: [Meaning]) -> Game {
  results = List.filled_by(3, index => Result { name: "r{index}", weight: 1 })
  Game { results, meanings, tables: [], tolerance: 2.0 }
}

test "a result gets the throws on its faces, and a rerolled throw isn't kept" {
  game = game_of([:result(2), :reroll, :left_out, :result(2), :result(0)])
  tally = samples.tally_of([:face(0), :face(3), :face(1), :unsettled, :face(4), :face(3)], 5)
  score = Score.of(game, tally)
  expect score == Score { by_result: [1, 0, 3], rerolled: 1, unsettled: 1 }
  expect score.kept() == 5
}

// The last choice stands for rerolling, and for an unsettled throw.
type Choice = Size where it <= 3

test "the score agrees with playing the throws one by one" (faces: [Choice; 3], throws: [Choice]) {
  game = game_of(faces.map(choice => if choice == 3 { Meaning.reroll } else { :result(choice) }))
  outcomes = throws.map(face => if face == 3 { Outcome.unsettled } else { :face(face) })
  played = throws.filter(face => face < 3).map(face => faces[face])
  score = Score.of(game, samples.tally_of(outcomes, 3))
  expect score.by_result == List.filled_by(3, index => played.count(choice => choice == index))
  expect score.rerolled == played.count(choice => choice == 3)
  expect score.kept() == throws.size - score.rerolled
}

test "leaving out the faces that tip over loses no throw of a finely balanced block" (seed: Int) {
  solid = samples.random_block(seed)
  body = body_from(solid)
  game = game_of(body.stances.map(stance => if stance is :tips_over {
    Meaning.left_out
  } else {
    :result(0)
  }))

  experiment = on_usual_table(body, seed, max_rounds: 100)
  expect Score.of(game, throwing.count_throws(experiment, :one_at_a_time, 10, 1)).kept() == 10
}
