// The command. Only this module reads or writes anything.
import cli
import io
import system
import ./edition { Edition }
import ./listing

// Finds which pages of a typeset book have changed, and which sheets have to be remade.
type Command =
  | show(file: cli.File)  // print the text of a book

Command is cli.Cli

// The ways that a run can fail. Each holds the message for the user.
type Failure = invalid_file(Text) | cannot_start(Text) | output_lost(Text)

fn read_edition(path: Path) -> Edition {
  file = io.read(path) catch e { fail Failure.cannot_start(e.unquoted()) }
  edition.read(file) catch e { fail Failure.invalid_file("{path.display()}: {e.reason}") }
}

fn print(text: Str) {
  io.with_stdout(add => add(text)) catch e {
    fail Failure.output_lost("the output is incomplete: {e.text()}")
  }
}

fn run(command: Command) {
  match command {
    :show(file) => print(listing.of_edition(read_edition(file.path())))
  }
}

fn main() -> u8 {
  command = cli.read<Command>("reprint") catch e { return cli.report(e) }
  run(command) catch failure {
    return match failure {
      :invalid_file(message) => complain(1, message)
      :cannot_start(message) => complain(2, message)
      :output_lost(message) => complain(3, message)
    }
  }

  0
}

fn complain(exit_code: u8, message: Str) -> u8 {
  io.report(exit_code, "reprint: {system.unquoted_line(message)}")
}
