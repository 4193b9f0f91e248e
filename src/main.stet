// The command. Only this module reads or writes anything.
import cli
import io
import system
import ./edition { Edition }
import ./listing
import ./report
import ./sheets { PagesPerSheet }

// Finds which pages of a typeset book have changed, and which sheets have to be remade.
type Command =
  // say what changed between two editions
  | compare(old_book: cli.File, new_book: cli.File, Options)
  | show(file: cli.File)  // print the text of a book

data Options {
  pages_per_sheet: PagesPerSheet = 16,  // how many pages a sheet holds, on both sides together
}

Command is cli.Cli
Options is cli.Cli { pages_per_sheet as "-p --pages-per-sheet N" }

// The ways that a run can fail. Each holds the message for the user.
type Failure = invalid_file(Text) | cannot_start(Text) | output_lost(Text)

fn read_edition(path: Path) -> Edition {
  file = io.read(path) catch e { fail Failure.cannot_start(e.unquoted()) }
  edition.read(file) catch e { fail Failure.invalid_file("{path.display()}: {e.reason}") }
}

fn print(text: Str) {
  io.with_stdout(add => add(text)) catch e {
    fail Failure.output_lost("the output is incomplete: {e.text()}")
  }
}

fn compare(old_path: Path, new_path: Path, pages_per_sheet: PagesPerSheet) {
  before = read_edition(old_path)
  after = read_edition(new_path)
  plan = sheets.plan(before.pages, after.pages, pages_per_sheet)
  print(report.summary(plan, before.pages.size, after.pages.size))
}

fn run(command: Command) {
  match command {
    :compare(old_book, new_book, options) =>
      compare(old_book.path(), new_book.path(), options.pages_per_sheet)
    :show(file) => print(listing.of_edition(read_edition(file.path())))
  }
}

fn main() -> u8 {
  command = cli.read<Command>("reprint") catch e { return cli.report(e) }
  run(command) catch failure {
    return match failure {
      :invalid_file(message) => complain(1, message)
      :cannot_start(message) => complain(2, message)
      :output_lost(message) => complain(3, message)
    }
  }

  0
}

fn complain(exit_code: u8, message: Str) -> u8 {
  io.report(exit_code, "reprint: {system.unquoted_line(message)}")
}
