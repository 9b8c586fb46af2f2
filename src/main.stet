import cli
import cores
import io
import system
import ./body { Body }
import ./mass { Mass }
import ./model { Bounce, Experiment, Friction, Table }
import ./report
import ./shape_file
import ./solid { Solid }
import ./throwing { Method }

type Positive = Int where it >= 1

// Estimates how often a convex die lands on each face, by simulating throws onto a table.
data Options {
  file: cli.FileOrDash,  // the die's shape, with a line such as `A 0 12.5 -3` for each corner
  throws: Positive = 10_000,  // how many times to throw it
  bounce: Bounce = 0.4,  // the share of its speed that a corner keeps in a bounce, from 0 to 1
  friction: Friction = 0.4,  // the coefficient of friction between the die and the table
  seed: Int = 1,  // the same seed gives the same throws
  max_steps: Positive = 300_000,  // call a throw unsettled after this many moves and impulses
  plain: Bool,  // roll one die at a time, which is slower and gives the same counts
}

Options is cli.Cli { file as "FILE", throws as "-n --throws" }

fn run(options: Options) -> Text {
  input = io.reader_or_stdin(options.file.path()).read_all()
  die = Solid.new(shape_file.parse(input.utf8_lossy()))
  die_mass = Mass.of(die)
  experiment = Experiment {
    body: Body.new(die, die_mass),
    table: Table { bounce: options.bounce, friction: options.friction },
    seed: options.seed,
    max_rounds: options.max_steps.ceil_div(model.ticks_per_round),
  }

  method: Method = if options.plain { :one_at_a_time } else { :in_lanes }
  counts = throwing.count_throws(experiment, method, options.throws, cores.count())
  report.write(die, die_mass, experiment, counts)
}

fn report_error(exit_code: u8, message: Str) -> u8 {
  io.report(exit_code, "odds: {system.unquoted_line(message)}")
}

fn main() -> u8 {
  options = cli.read<Options>("odds") catch e { return cli.report(e) }
  output = run(options) catch e {
    return match e {
      io.Error(reason) => report_error(2, "{reason}")
      shape_file.BadLine(line) => report_error(1, "{line}")
      solid.NotSolid(reason) => report_error(1, "{reason}")
    }
  }

  io.write_stdout(output) catch e { return report_error(3, "the report is incomplete: {e}") }
  0
}
