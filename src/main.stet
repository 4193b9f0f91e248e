// The command. Only this module reads or writes anything, and its part out_file.stet saves --out.
part out_file

import cli
import file_details
import io
import system
import ./changes { Changes }
import ./costs
import ./edition { Edition }
import ./format
import ./listing
import ./redrawn
import ./replacements
import ./report
import ./sheets { PagesPerSheet, Plan }

// Finds which pages of a typeset book have changed, and which sheets have to be remade.
type Command =
  // say what changed between two editions
  | compare(old_book: cli.File, new_book: cli.File, Options)
  // say which corrections cost which sheets
  | costs(old_book: cli.File, new_book: cli.File, CostOptions)
  | show(file: cli.File)  // print the text of a book or of replacements

data Options {
  out: cli.File?,                       // write the replacement sheets to this file
  pages_per_sheet: PagesPerSheet = 16,  // how many pages a sheet holds, on both sides together
}

data CostOptions {
  pages_per_sheet: PagesPerSheet = 16,  // how many pages a sheet holds, on both sides together
}

Command is cli.Cli

Options is cli.Cli {
  out as "-o --out FILE", pages_per_sheet as "-p --pages-per-sheet N"
}

CostOptions is cli.Cli { pages_per_sheet as "-p --pages-per-sheet N" }

// The ways that a run can fail. Each holds the message for the user.
type Failure = invalid_file(Text) | cannot_start(Text) | output_lost(Text)

// These are the program's only ways to reach a file. Just io.read and io.copy_file can get at what
// one holds, and the claims of `compare` and `save_out` say which may be copied or changed.
claim never uses files except [
  io.read,
  io.open,
  io.stat,
  io.exists,
  io.is_same_file,
  file_details.metadata,
  file_details.attributes,
  io.save,
  io.copy_file,
  io.remove,
  io.save_new_private,
  file_details.chmod,
  file_details.chown,
  io.Folder.open_to_edit,
  io.Folder.lock,
]

// No file is read unless the command line names it.
claim before io.read(path, _) {
  any cli.read<Command>(_, _, _, _, _) returned command { names(command, path) }
}

claim before io.copy_file(path, _, _) {
  any cli.read<Command>(_, _, _, _, _) returned command { names(command, path) }
}

// The ".old" file is opened too, but only to see if it has an access list.
claim never uses io.open except [io.copy_file, has_access_list]

claim never uses save_out except [compare]
claim never uses io.save except [save_out]
claim never uses io.copy_file except [save_out]
claim never uses io.remove except [save_out]
claim never uses io.save_new_private except [save_out]
claim never uses file_details.chmod except [save_out]
claim never uses file_details.chown except [save_out]

spec fn names(command: Command, path: Path) -> Bool {
  match command {
    :compare(old_book, new_book, options) =>
      path == old_book.path() or path == new_book.path() or options.out?.path() == path
    :costs(old_book, new_book, _) => path == old_book.path() or path == new_book.path()
    :show(file) => path == file.path()
  }
}

fn read_with<T: Owned>(path: Path, interpret: fn([u8]) -> T fails edition.Invalid) -> T {
  file = io.read(path) catch e { fail Failure.cannot_start(e.unquoted()) }
  interpret(file) catch e { fail Failure.invalid_file("{path.display()}: {e.reason}") }
}

fn print(text: Str) {
  io.with_stdout(add => add(text)) catch e {
    fail Failure.output_lost("the output is incomplete: {e.text()}")
  }
}

// What `compare` and `costs` both start from.
data Editions { before: Edition, after: Edition, plan: Plan }

fn read_editions(old_path: Path, new_path: Path, pages_per_sheet: PagesPerSheet) -> Editions {
  before = read_with(old_path, edition.read)
  after = read_with(new_path, edition.read)
  plan = sheets.plan(before.pages, after.pages, pages_per_sheet)
  Editions { before, after, plan }
}

fn Editions.find_changes(self) -> Changes {
  changes.find(@before.pages, @after.pages, @plan.changed_pages)
}

fn Editions.warnings(self) -> Text { report.warnings(redrawn.find(@before.fonts, @after.fonts)) }

fn compare(old_path: Path, new_path: Path, out: cli.File?, pages_per_sheet: PagesPerSheet) {
  // Only --out is saved, and only once it's known to be neither edition.
  claim before io.save(saved, _, _) {
    out?.path() == saved
      and io.is_same_file(old_path, saved) returned false
      and io.is_same_file(new_path, saved) returned false
  }

  // What's saved is the replacements for the two files that were read.
  claim before io.save(_, file, _) {
    any io.read(first, _) returned old_file {
      first == old_path and any io.read(second, _) returned new_file {
        second == new_path
          and edition.read(old_file) returns was
          and edition.read(new_file) returns now
          and file == format.encode_replacements(
            replacements.gather(now.book, sheets.plan(was.pages, now.pages, pages_per_sheet))
          )
      }
    }
  }

  claim if succeeds and out is not none { io.save returned _ }

  // The ".old" file's claims are in `save_out`, and are about these three names.
  claim before save_out(saved, _, first, second) {
    out?.path() == saved.path() and first == old_path and second == new_path
  }

  both = read_editions(old_path, new_path, pages_per_sheet)

  // The file is saved even if it has no sheets, so that one from an earlier run can't be mistaken
  // for this run's.
  if out is some(named) {
    file = format.encode_replacements(replacements.gather(both.after.book, both.plan))
    save_out(named, file, old_path, new_path)
  }

  details = report.details(both.plan, both.find_changes())
  summary = report.summary(both.plan, both.before.pages.size, both.after.pages.size)
  print(details + summary + both.warnings())
}

fn print_costs(old_path: Path, new_path: Path, pages_per_sheet: PagesPerSheet) {
  both = read_editions(old_path, new_path, pages_per_sheet)
  changed = both.find_changes()
  found = costs.find(both.plan, changed.ties)

  details = report.disturbances(found, changed)
  summary = report.cost_summary(both.plan, both.before.pages.size, both.after.pages.size, found)
  print(details + summary + both.warnings())
}

fn run(command: Command) {
  match command {
    :compare(old_book, new_book, options) =>
      compare(old_book.path(), new_book.path(), options.out, options.pages_per_sheet)
    :costs(old_book, new_book, options) =>
      print_costs(old_book.path(), new_book.path(), options.pages_per_sheet)
    :show(file) => print(read_with(file.path(), listing.of_file))
  }
}

fn main() -> u8 {
  command = cli.read<Command>("reprint") catch e { return cli.report(e) }
  run(command) catch failure {
    return match failure {
      :invalid_file(message) => complain(1, message)
      :cannot_start(message) => complain(2, message)
      :output_lost(message) => complain(3, message)
    }
  }

  0
}

fn complain(exit_code: u8, message: Str) -> u8 {
  io.report(exit_code, "reprint: {system.unquoted_line(message)}")
}
