// What a game needs of a die.
import ./model { Table }

pub type Weight = Int where 0 <= it <= 1_000_000
pub type Tolerance = F64 where 0.0 < it <= 100.0  // in percentage points

pub data Result { name: Text, weight: Weight }

// What players do when the die lands on a face. Only one that tips over is left out.
pub type Meaning = result(Size) | reroll | left_out

pub data NamedTable { name: Text, table: Table }

pub data Game {
  results: List<Result>,
  meanings: List<Meaning>,   // one for each of the solid's faces
  tables: List<NamedTable>,  // if there are none, the options give one
  tolerance: Tolerance,
}

pub fn Game.total_weight(self) -> Int { @results.sum(each => Int(each.weight)) }
