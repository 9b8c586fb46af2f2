import cli
import io
import system
import ./shape_file
import ./solid { Solid }

// Estimates how often a convex die lands on each face, by simulating throws onto a table.
data Options {
  file: cli.FileOrDash,  // the die's shape, with a line such as `A 0 12.5 -3` for each corner
}

Options is cli.Cli { file as "FILE" }

fn run(options: Options) -> Text {
  input = io.reader_or_stdin(options.file.path()).read_all()
  die = Solid.new(shape_file.parse(input.utf8_lossy()))
  "{die.points.size} corners, {die.faces.size} faces\n"
}

fn report_error(exit_code: u8, message: Str) -> u8 {
  io.report(exit_code, "odds: {system.unquoted_line(message)}")
}

fn main() -> u8 {
  options = cli.read<Options>("odds") catch e { return cli.report(e) }
  output = run(options) catch e {
    return match e {
      io.Error(reason) => report_error(2, "{reason}")
      shape_file.BadLine(line) => report_error(1, "{line}")
      solid.NotSolid(reason) => report_error(1, "{reason}")
    }
  }

  io.write_stdout(output) catch e { return report_error(3, "the report is incomplete: {e}") }
  0
}
