// What a game needs of a die.

pub type Weight = Int where 0 <= it <= 1_000_000

pub data Result { name: Text, weight: Weight }

// What players do when the die lands on a face. Only one that tips over is left out.
pub type Meaning = result(Size) | reroll | left_out

pub data Game {
  results: List<Result>,
  meanings: List<Meaning>,  // one for each of the solid's faces
}

pub fn Game.total_weight(self) -> Int { @results.sum(each => Int(each.weight)) }
