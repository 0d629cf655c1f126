// The command line, the files and the exit codes.
import cli
import io
import system
import ./lumber { Names }
import ./plan { Shop }
import ./stock { Stock }
import ./tape { Fraction, Tape }

// Converts the metric figures in a deck plan to feet, inches and fractions.
// Exits with 1 if a figure needs a look, and with 2 if the input can't be read.
data Options {
  file: cli.FileOrDash?,    // the plan, or standard input if there's none
  lumber: cli.File?,        // the table of lumber names, with lines such as 38x89 = 2x4
  stock: cli.File?,         // the table of real sizes for chains, with lines such as 140 = 5 1/2
  fraction: Fraction = 16,  // round to 1/N of an inch
  inches: Bool,             // write 94 1/2" and not 7' 10 1/2"
  assume_mm: Bool,          // read numbers from 100 up that have no unit as millimetres
}

Options is cli.Cli {
  file as "FILE",
  lumber as "-l --lumber TABLE",
  stock as "-s --stock TABLE",
  fraction as "-f --fraction N",
  inches as "-i --inches"
}

type BadInput { message: Text }

fn read_plan(file: cli.FileOrDash?) -> Text {
  bytes = io.reader_or_stdin(file?.path()).read_all() catch e { fail BadInput { message: "{e}" } }
  bytes.into_text() else fail BadInput { message: "the plan isn't UTF-8 text" }
}

fn read_lumber(file: cli.File) -> Names {
  text = io.read_text(file.path()) catch e { fail BadInput { message: "{e}" } }
  lumber.parse_table(text) catch e {
    fail BadInput { message: "{file.text()}: line {e.line}: {e.mistake.message}" }
  }
}

fn read_stock(file: cli.File) -> Stock {
  text = io.read_text(file.path()) catch e { fail BadInput { message: "{e}" } }
  stock.parse_table(text) catch e {
    fail BadInput { message: "{file.text()}: line {e.line}: {e.mistake.message}" }
  }
}

fn read_shop(options: Options) -> Shop {
  Shop {
    tape: Tape { fraction: options.fraction, shows_feet: not options.inches },
    lumber: if options.lumber is some(file) { read_lumber(file) } else { Names() },
    stock: if options.stock is some(file) { read_stock(file) } else { Stock() },
    assumes_mm: options.assume_mm,
  }
}

fn report(exit_code: u8, message: Str) -> u8 {
  io.report(exit_code, "tapemarks: {system.unquoted_line(message)}")
}

fn main() -> u8 {
  options = cli.read<Options>("tapemarks") catch e { return cli.report(e) }
  shop = read_shop(options) catch e { return report(2, e.message) }
  text = read_plan(options.file) catch e { return report(2, e.message) }
  converted = plan.convert(text, shop)
  io.with_stdout(add => add(converted.text)) catch e {
    return report(3, "the output is incomplete: {e.text()}")
  }

  for warning in converted.warnings {
    figure = warning.figure.words().list().join(" ")  // It may have been wrapped.
    _ = report(1, "line {warning.line}: {figure}: {warning.problem.message()}")
  }

  if converted.warnings.is_empty() { 0 } else { 1 }
}
