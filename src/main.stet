import cli
import cores
import io
import system
import ./body { Body }
import ./game { NamedTable }
import ./game_file
import ./mass { Mass }
import ./model { Bounce, Experiment, Friction, Table }
import ./report
import ./shape_file
import ./solid { Solid }
import ./throwing { Method }
import ./trials { Trial, double_until_clear }

type Positive = Int where it >= 1

// Estimates how often a convex die lands on each face, by simulating throws onto a table.
data Options {
  file: cli.FileOrDash,       // the die's shape, with a line such as `A 0 12.5 -3` for each corner
  throws: Positive = 10_000,  // how many times to throw it
  // the share of its speed that a corner keeps in a bounce, from 0 to 1 (0.4 by default)
  bounce: Bounce?,
  // the coefficient of friction between the die and the table (0.4 by default)
  friction: Friction?,
  seed: Int = 1,  // the same seed gives the same throws
  max_steps: Positive = 300_000,  // call a throw unsettled after this many moves and impulses
  fine: Bool,  // take the shortest time steps, which is slower but more exact, to confirm a verdict
  plain: Bool,  // roll one die at a time, which is slower and gives the same counts
  game: cli.File?,  // judge the die against a game, with lines such as `result hit 2: A B C`
  up_to: Int?,  // with --game, double the throws until the verdict is clear, or they reach N
}
  where up_to is none or game is not none, "--up-to can't be used without --game",
    (up_to else throws) >= throws, "--up-to can't be less than --throws"

Options is cli.Cli {
  file as "FILE", throws as "-n --throws", game as "--game FILE"
}

// The command line describes a table, and so does the game.
type TwoTables {}

fn run(options: Options) -> Text {
  input = io.reader_or_stdin(options.file.path()).read_all()
  die = Solid.new(shape_file.parse(input.utf8_lossy()))
  die_mass = Mass.of(die)
  body = Body.new(die, die_mass, if options.fine { :fine } else { :usual })
  file = options.game else {
    trial = options.throw_onto(options.table(), body)
    return report.write(die, die_mass, trial.experiment, trial.tally)
  }

  game = game_file.parse(io.reader(file.path()).read_all().utf8_lossy(), die, body.stances)
  var trials = options.throw_onto_each(game.tables, body)
  if options.up_to is some(limit) {
    double_until_clear(edit trials, game, limit, options.method(), cores.count())
  }

  report.write_game(die, die_mass, game, trials)
}

fn Options.table(self) -> Table {
  Table { bounce: @bounce else 0.4, friction: @friction else 0.4 }
}

fn Options.method(self) -> Method {
  if @plain { :one_at_a_time } else { :in_lanes }
}

fn Options.throw_onto_each(self, tables: [NamedTable], body: Body) -> List<Trial> {
  claim if succeeds {
    every trial in result { trial.tally.is_run_of(@throws) }
  }

  if tables.is_empty() { return [@throw_onto(@table(), body)] }
  if @bounce is not none or @friction is not none { fail TwoTables {} }
  tables.map(named => @throw_onto(named.table, body, named.name))
}

fn Options.throw_onto(self, table: Table, body: Body, table_name: Text? = none) -> Trial {
  max_rounds = @max_steps.ceil_div(model.ticks_per_round)
  experiment = Experiment { body, table, seed: @seed, max_rounds }
  tally = throwing.count_throws(experiment, @method(), @throws, cores.count())
  Trial { table_name, experiment, tally }
}

fn report_error(exit_code: u8, message: Str) -> u8 {
  io.report(exit_code, "odds: {system.unquoted_line(message)}")
}

fn main() -> u8 {
  options = cli.read<Options>("odds") catch e { return cli.report(e) }
  output = run(options) catch e {
    return match e {
      io.Error(reason) => report_error(2, "{reason}")
      shape_file.BadLine(line) => report_error(1, "{line}")
      solid.NotSolid(reason) => report_error(1, "{reason}")
      game_file.BadGame(reason) => report_error(1, "{reason}")
      TwoTables(_) =>
        report_error(2, "--bounce and --friction can't be used if the game has a table")
    }
  }

  io.write_stdout(output) catch e { return report_error(3, "the report is incomplete: {e}") }
  0
}
