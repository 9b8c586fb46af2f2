// Adds up a run's faces into a game's results.
import ./game { Game }
import ./tally { Count, Tally }

pub data Score { by_result: List<Count>, rerolled: Count, unsettled: Count }

pub fn Score.of(game: Game, tally: Tally) -> Score {
  require tally.by_face.size == game.meanings.size

  // A die can't rest on a face that tips over, so no throw is lost by leaving one out.
  require every face, meaning in game.meanings {
    meaning is not :left_out or tally.by_face[face] == 0
  }

  // Every throw counts once: for one result, as rerolled, or as unsettled.
  claim result.by_result.sum() + result.rerolled + result.unsettled == tally.throws
  claim result.by_result.size == game.results.size and result.unsettled == tally.unsettled
  claim every index, count in result.by_result {
    count == on_result(game, tally, index, game.meanings.size)
  }

  claim result.rerolled == on_reroll(game, tally, game.meanings.size)

  var by_result = List<Count>.filled(game.results.size, 0), rerolled: Count = 0
  for face, count in tally.by_face {
    invariant by_result.sum() + rerolled == tally.by_face[..face].sum()

    match game.meanings[face] {
      :result(index) => by_result[index] += count
      :reroll => rerolled += count
      :left_out => {}
    }
  }

  Score { by_result, rerolled, unsettled: tally.unsettled }
}

// These two add up the throws on those of the first few faces that have one meaning.
spec fn on_result(game: Game, tally: Tally, wanted: Int, faces: Int) -> Int {
  range_list(0, faces).sum(face => {
    if game.meanings.get(face) is some(:result(index)) and index == wanted {
      tally.by_face.get(face) else 0
    } else {
      0
    }
  })
}

spec fn on_reroll(game: Game, tally: Tally, faces: Int) -> Int {
  range_list(0, faces).sum(face => {
    if game.meanings.get(face) is some(:reroll) { tally.by_face.get(face) else 0 } else { 0 }
  })
}

// The throws that weren't rerolled, including the unsettled ones.
pub fn Score.kept(self) -> Count { @by_result.sum() + @unsettled }
