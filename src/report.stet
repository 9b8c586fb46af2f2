// Words the result of a run.
import unicode
import ./game { Game }
import ./mass { Mass }
import ./model { Experiment }
import ./pose { Stance }
import ./score { Score }
import ./solid { Solid }
import ./tally { Count, Tally }
import ./trials { Trial, verdict_on }
import ./verdict { Finding, Fit, Verdict }

const caveat = """
  Real materials may behave differently. These are the odds of a rigid die of even density, with
  sharp corners, on a simulated table. The errors above are only those of sampling, and leave out
  the model's own, so roll a prototype before you pay for a mold.
  """

const unsettled_advice = """
  Some throws didn't come to rest in time, so the faces' shares may be too low. Try more friction,
  less bounce or a higher --max-steps.
  """

const barely_stands_advice =
  "They may also be lying on a face that barely stands, where more steps won't help."

pub fn write(solid: Solid, mass: Mass, experiment: Experiment, tally: Tally) -> Text {
  require tally.throws > 0
  claim result.ends_with("\n\n{caveat}\n")
    and caveat.starts_with("Real materials may behave differently.")

  with_caveat([describe_die(solid, mass), describe_faces(solid, experiment, tally)])
}

pub fn write_game(solid: Solid, mass: Mass, game: Game, trials: [Trial]) -> Text {
  require not trials.is_empty(), trials.all(trial => trial.tally.throws > 0)
  claim result.ends_with("\n\n{caveat}\n")

  var sections: List<Text> = [describe_die(solid, mass)]
  for trial in trials {
    score = Score.of(game, trial.tally)
    findings = verdict.judge(game, score)
    title = if trial.table_name is some(name) { "Table {name}: " } else { "" }
    sections.push(title + describe_faces(solid, trial.experiment, trial.tally))
    sections.push(describe_results(game, score, findings, decimals(trial.tally.throws)))
  }

  sections.push("Verdict: {verdict_words(verdict_on(game, trials))}")
  with_caveat(sections)
}

fn with_caveat(sections: [Text]) -> Text { sections.join("\n\n") + "\n\n{caveat}\n" }

fn describe_faces(solid: Solid, experiment: Experiment, tally: Tally) -> Text {
  require tally.throws > 0

  var sections: List<Text> = [
    describe_run(experiment, tally),
    shares_table(solid, experiment, tally),
  ]
  if tally.unsettled > 0 { sections.push(advise(experiment.body.stances)) }
  sections.join("\n\n")
}

fn advise(stances: [Stance]) -> Text {
  if not stances.has(:barely_stands) { return unsettled_advice }
  "{unsettled_advice}\n{barely_stands_advice}"
}

fn describe_die(solid: Solid, mass: Mass) -> Text {
  center = [mass.center.x, mass.center.y, mass.center.z].map(x => measurement(x, solid.length))
  moments = [mass.moments.x, mass.moments.y, mass.moments.z].sorted_by(moment => moment)
  inertia = moments.map(moment => measurement(moment, moment))
  """
    A die with {solid.points.size} corners and {solid.faces.size} faces
    Volume: {measurement(mass.volume, mass.volume)}
    Center of mass: {center.join(", ")}
    Principal moments of inertia, per unit of mass: {inertia.join(", ")}
    """
}

// Writes a number with the decimals that would give `scale` four digits, to suit any unit of
// length.
fn measurement(number: F64, scale: F64) -> Text {
  places = (3.0 - scale.log10().floor()).to_int_clamped(0, 100)
  zero = F64(0).to_fixed(places)
  text = number.to_fixed(places)
  if text == "-{zero}" { zero } else { text }
}

fn describe_run(experiment: Experiment, tally: Tally) -> Text {
  throws = if tally.throws == 1 { "1 throw" } else { "{tally.throws.with_commas()} throws" }
  table = experiment.table
  "{throws}, with bounce {table.bounce}, friction {table.friction} and seed {experiment.seed}"
}

fn shares_table(solid: Solid, experiment: Experiment, tally: Tally) -> Text {
  require tally.throws > 0

  var rows: List<List<Text>> = [["Throws", "Share", "Std. error", "95% interval", "Face down"]]
  for index, face in solid.faces {
    label = solid.face_name(face) + mark(experiment.body.stances[index])
    rows.push(share_row(label, tally.by_face[index], tally.throws))
  }

  rows.push(share_row("(unsettled)", tally.unsettled, tally.throws))
  unicode.format_table(rows, [:right, :right, :right, :right, :left]).trim_end()
}

table mark(stance: Stance) -> Str {
  :stands        => ""
  :barely_stands => " (barely stands)"
  :tips_over     => " (tips over)"
}

fn share_row(label: Str, count: Count, throws: Count) -> List<Text> {
  found = tally.estimate(count, throws)
  places = decimals(throws)
  [
    count.with_commas(),
    percent(found.share, places),
    percent(found.standard_error, places),
    interval(found.low, found.high, places),
    label,
  ]
}

fn describe_results(game: Game, score: Score, findings: [Finding], places: Int) -> Text {
  var rows: List<List<Text>> = [["Throws", "Share", "Wanted", "99.9% range", "Verdict", "Result"]]
  for index, finding in findings {
    rows.push([
      score.by_result[index].with_commas(),
      percent(finding.share, places),
      percent(finding.wanted, places),
      interval(finding.range.low, finding.range.high, places),
      fit_words(finding.fit),
      game.results[index].name,
    ])
  }

  """
    {unicode.format_table(rows, [:right, :right, :right, :right, :left, :left]).trim_end()}
    Rerolled: {score.rerolled.with_commas()}
    Unsettled: {score.unsettled.with_commas()}
    """
}

table fit_words(fit: Fit) -> Str {
  :within   => "within"
  :too_high => "too high"
  :too_low  => "too low"
  :unsure   => "unsure"
}

table verdict_words(overall: Verdict) -> Str {
  :meets     => "meets the wanted odds"
  :misses    => "misses the wanted odds"
  :cant_tell => "can't tell from these throws"
}

// A hundred times the throws earns one more digit.
fn decimals(throws: Count) -> Int { max(2, "{throws}".size / 2) }

fn interval(low: F64, high: F64, places: Int) -> Text {
  "{percent(low, places)} to {percent(high, places).pad_start(places + 4)}"
}

fn percent(share: F64, places: Int) -> Text { "{(share * 100.0).to_fixed(places)}%" }
