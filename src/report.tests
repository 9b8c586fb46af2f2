import ./model { Outcome, Table }
import ./samples { Sample, solid_of }

fn report_of(sample: Sample, outcomes: [Outcome]) -> Text {
  solid = sample.solid()
  table = Table { bounce: 0.25, friction: 0.5 }
  experiment = Experiment { body: sample.body(), table, seed: 7, max_rounds: 1 }
  write(solid, Mass.of(solid), experiment, Tally.of(outcomes, solid.faces.size))
}

test "a whole report" {
  outcomes = List<Outcome>.filled(1200, :face(2)) + List<Outcome>.filled(400, :face(4))
  expect report_of(:leaning, outcomes) == """
    A die with 8 corners and 6 faces
    Volume: 1920
    Center of mass: 12.00, 6.00, 8.00
    Principal moments of inertia, per unit of mass: 16.26, 46.00, 53.74

    1,600 throws, with bounce 0.25, friction 0.5 and seed 7

    Throws   Share  Std. error      95% interval  Face down
         0   0.00%       0.00%   0.00% to  0.24%  A B C D (tips over)
         0   0.00%       0.00%   0.00% to  0.24%  A B E F
     1,200  75.00%       1.08%  72.82% to 77.06%  A D E H
         0   0.00%       0.00%   0.00% to  0.24%  B C F G
       400  25.00%       1.08%  22.94% to 27.18%  C D G H
         0   0.00%       0.00%   0.00% to  0.24%  E F G H (tips over)
         0   0.00%       0.00%   0.00% to  0.24%  (unsettled)

    Real materials may behave differently. These are the odds of a rigid die of even density, with
    sharp corners, on a simulated table. The errors above are only those of sampling, and leave out
    the model's own, so roll a prototype before you pay for a mold.

    """
}

test "a report always warns about real materials, and gives advice if a throw was unsettled" {
  outcome: Outcome = each(:face(0), :unsettled)
  text = report_of(each(Sample.all), [outcome])
  expect text.contains("Real materials may behave differently.")
  expect text.contains("--max-steps") == (outcome is :unsettled)
}

test "a needle's small moment isn't rounded away" {
  corners = List.filled_by(8, i => "c{i} {i % 2 * 150} {i / 2 % 2} {i / 4}")
  needle = solid_of(corners.join("\n"))
  expect describe_die(needle, Mass.of(needle)).ends_with("mass: 0.1667, 1875, 1875")
}

expect measurement(0.016, 0.016) == "0.01600"
expect measurement(-1e-9, 0.016) == "0.00000"
expect measurement(123_456.7, 1e6) == "123457"
