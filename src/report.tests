import ./game { Result }
import ./model { Outcome, Table }
import ./samples { Sample, body_from, solid_of }

fn experiment_on(solid: Solid) -> Experiment {
  table = Table { bounce: 0.25, friction: 0.5 }
  Experiment { body: body_from(solid), table, seed: 7, max_rounds: 1 }
}

fn report_of(solid: Solid, outcomes: [Outcome]) -> Text {
  write(solid, Mass.of(solid), experiment_on(solid), samples.tally_of(outcomes, solid.faces.size))
}

test "a whole report" {
  outcomes = List<Outcome>.filled(1200, :face(2)) + List<Outcome>.filled(400, :face(4))
  expect report_of(Sample.leaning.solid(), outcomes) == """
    A die with 8 corners and 6 faces
    Volume: 1920
    Center of mass: 12.00, 6.00, 8.00
    Principal moments of inertia, per unit of mass: 16.26, 46.00, 53.74

    1,600 throws, with bounce 0.25, friction 0.5 and seed 7

    Throws   Share  Std. error      95% interval  Face down
         0   0.00%       0.00%   0.00% to  0.24%  A B C D (tips over)
         0   0.00%       0.00%   0.00% to  0.24%  A B E F
     1,200  75.00%       1.08%  72.82% to 77.06%  A D E H
         0   0.00%       0.00%   0.00% to  0.24%  B C F G
       400  25.00%       1.08%  22.94% to 27.18%  C D G H
         0   0.00%       0.00%   0.00% to  0.24%  E F G H (tips over)
         0   0.00%       0.00%   0.00% to  0.24%  (unsettled)

    Real materials may behave differently. These are the odds of a rigid die of even density, with
    sharp corners, on a simulated table. The errors above are only those of sampling, and leave out
    the model's own, so roll a prototype before you pay for a mold.

    """
}

test "a face that barely stands is marked even if it has throws, with no advice if all settled" {
  text = report_of(solid_of(samples.leaning_block(9.96)), [:face(0)])
  expect text.contains("to 100.00%  A B C D (barely stands)\n")
  expect not text.contains("They may also")
}

test "a report always warns about real materials, and gives advice if a throw was unsettled" {
  outcome: Outcome = each(:face(0), :unsettled)
  text = report_of(each(Sample.all).solid(), [outcome])
  expect text.contains("Real materials may behave differently.")
  expect text.contains("--max-steps") == (outcome is :unsettled)
}

test "each count is printed as it is, beside its own face" (counts: [u8; 6]) {
  var outcomes = List<Outcome>.filled(Int(counts[5]), :unsettled)
  for face in 0..5 { outcomes.grow_by(Int(counts[face]), :face(face)) }
  if outcomes.is_empty() { return }

  text = report_of(Sample.wedge.solid(), outcomes)
  rows = text.lines().filter(line => line.contains("% to "))
  expect rows.size == 6
  for row, label in ["A B C D", "A B E", "A D E F", "B C E F", "C D F", "(unsettled)"] {
    expect rows[row].trim().starts_with("{counts[row]} ") and rows[row].ends_with("%  {label}")
  }
}

// The tilt that would take a die over the edge between two corners, in degrees.
data Tilt { degrees: F64, from: Int, to: Int }

// Sets a die down on three corners. Returns none if another corner is in the way, or it falls over.
fn tilts_on(solid: Solid, a: Int, b: Int, c: Int) -> List<Tilt>? {
  center = Mass.of(solid).center
  points = solid.points.map(point => point - center)
  down = try (points[b] - points[a]).cross(points[c] - points[a]).normalize()
  height = points[a].dot(down)
  if points.any(point => point.dot(down) > height + 1e-9) { return none }

  tilts = [(a, b), (b, c), (c, a)].map(((from, to)) => {
    outward = (points[to] - points[from]).cross(down).normalize_or_zero()
    Tilt { degrees: points[from].dot(outward).atan2(height).to_degrees(), from, to }
  })

  if tilts.all(tilt => tilt.degrees > 0.0) { tilts } else { none }
}

test "a face's mark agrees with setting the die down on each three of its corners" (
  seed: Int,
  is_block: Bool,
) {
  solid = if is_block { samples.random_block(seed) } else { samples.random_solid(seed) else return }
  lines = report_of(solid, [:unsettled]).lines()
  for face in solid.faces {
    var tilts = List<Tilt>()
    for a in face.corners {
      for b in face.corners {
        for c in face.corners { tilts.append(tilts_on(solid, a, b, c) else []) }
      }
    }

    slight = tilts.filter(tilt => tilt.degrees < 0.25)
    leaves_face = slight.any(tilt => {
      solid.faces.count(other => other.corners.has(tilt.from) and other.corners.has(tilt.to)) > 1
    })

    label = "%  {solid.face_name(face)}"
    expect lines.any(line => line.ends_with("{label} (tips over)")) == tilts.is_empty()

    // Past the ridge of a bent face, the die may stop or roll on, which this model doesn't follow.
    if leaves_face or slight.is_empty() {
      expect lines.any(line => line.ends_with("{label} (barely stands)")) == leaves_face
    }
  }
}

test "a needle's small moment isn't rounded away" {
  corners = List.filled_by(8, i => "c{i} {i % 2 * 150} {i / 2 % 2} {i / 4}")
  needle = solid_of(corners.join("\n"))
  expect describe_die(needle, Mass.of(needle)).ends_with("mass: 0.1667, 1875, 1875")
}

expect measurement(0.016, 0.016) == "0.01600"
expect measurement(-1e-9, 0.016) == "0.00000"
expect measurement(123_456.7, 1e6) == "123457"

// Reports on a game of even odds between the wedge's first two faces, whose third is rerolled.
// Takes the throws on those three on each table.
fn game_report(tables: [[Size; 3]]) -> Text {
  solid = Sample.wedge.solid()
  game = Game {
    results: [Result { name: "hit", weight: 1 }, Result { name: "miss", weight: 1 }],
    meanings: [:result(0), :result(1), :reroll, :reroll, :reroll],
    tables: [],
    tolerance: 5.0,
  }

  trials = tables.map(counts => {
    var outcomes = List<Outcome>()
    for face in 0..3 { outcomes.grow_by(counts[face], :face(face)) }
    Trial {
      table_name: "felt",
      experiment: experiment_on(solid),
      tally: samples.tally_of(outcomes, 5),
    }
  })

  write_game(solid, Mass.of(solid), game, trials)
}

test "a game's results follow the faces with their decimals, and the verdict is before the warning" {
  text = game_report([[1500, 500, 98_000]])
  expect text.contains(
    "\n\nTable felt: 100,000 throws, with bounce 0.25, friction 0.5 and seed 7\n\n"
  )
  expect text.ends_with("""
      (unsettled)

    Throws    Share   Wanted         99.9% range  Verdict   Result
     1,500  75.000%  50.000%  71.685% to 78.046%  too high  hit
       500  25.000%  50.000%  21.954% to 28.315%  too low   miss
    Rerolled: 98,000
    Unsettled: 0

    Verdict: misses the wanted odds

    {caveat}

    """)
}

test "the verdict goes by the worst table, wherever that comes" {
  worsening: List<([Size; 3], Str)> = [
    ([1000, 1000, 0], "meets the wanted odds"),
    ([10, 10, 0], "can't tell from these throws"),
    ([1000, 0, 0], "misses the wanted odds"),
  ]

  (first, second) = (each(0..3), each(0..3))
  text = game_report([worsening[first].0, worsening[second].0])
  expect text.contains("\n\nVerdict: {worsening[max(first, second)].1}\n\n")
  expect text.count("A die with") == 1 and text.count("Verdict: ") == 1
}
