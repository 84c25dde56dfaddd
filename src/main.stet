// sweep DRAWING --joins TABLE [--bridge D] [--drop-specks L]
//
// Only this module reads or writes anything. README.md describes the files.
import cli
import io
import system
import ./bridges
import ./input
import ./outcome
import ./report
import ./specks

// Finds where line segments meet, splits them into a network, and prints it as JSON.
data Options {
  drawing: cli.FileOrDash,  // CSV with the columns x1,y1,x2,y2,layer, or - for standard input
  joins: cli.File,  // CSV with the columns layer,joins: a row for each pair that may join
  bridge: bridges.Reach?,  // close gaps of up to D with new segments, and list the network's parts
  drop_specks: specks.Length?,  // leave out segments that join nothing and are no longer than L
}

Options is cli.Cli {
  drawing as "DRAWING",
  joins as "--joins TABLE",
  bridge as "--bridge D",
  drop_specks as "--drop-specks L"
}

data Failure { exit_code: u8, message: Text }

// Reads a file, or standard input if there's no path.
fn load<T: Owned>(path: Path?, parse: fn(Str) -> T fails input.Problem) -> T {
  bytes = io.reader_or_stdin(path).read_all() catch e {
    fail Failure { exit_code: 2, message: "{e}" }
  }

  name = if path is some(file) { "{file}" } else { "standard input" }
  text = bytes.utf8() else fail Failure { exit_code: 1, message: "{name}: the text isn't UTF-8" }
  parse(text) catch e {
    fail Failure { exit_code: 1, message: "{name}: line {e.line}: {e.message}" }
  }
}

fn run(options: Options) {
  rules = load(options.joins.path(), input.read_joins)
  drawing = load(options.drawing.path(), input.read_drawing)
  found = outcome.build(drawing, rules, options.bridge, options.drop_specks)
  io.with_stdout(add => report.write(found, add)) catch e {
    fail Failure { exit_code: 3, message: "the output is incomplete: {e}" }
  }

  io.print_error(report.summary(found))
}

fn main() -> u8 {
  options = cli.read<Options>("sweep", reject_repeats: true) catch e { return cli.report(e) }
  run(options) catch failure {
    return io.report(failure.exit_code, "sweep: {system.unquoted_line(failure.message)}")
  }

  0
}
