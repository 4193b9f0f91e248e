// The command. Only this module reads or writes anything.
import cli
import file_details
import io
import system
import ./changes
import ./costs
import ./edition
import ./format
import ./listing
import ./redrawn
import ./replacements
import ./report
import ./sheets { PagesPerSheet }

// Finds which pages of a typeset book have changed, and which sheets have to be remade.
type Command =
  // say what changed between two editions
  | compare(old_book: cli.File, new_book: cli.File, Options)
  // say which corrections cost which sheets
  | costs(old_book: cli.File, new_book: cli.File, CostOptions)
  | show(file: cli.File)  // print the text of a book or of replacements

data Options {
  out: cli.File?,                       // write the replacement sheets to this file
  pages_per_sheet: PagesPerSheet = 16,  // how many pages a sheet holds, on both sides together
}

data CostOptions {
  pages_per_sheet: PagesPerSheet = 16,  // how many pages a sheet holds, on both sides together
}

Command is cli.Cli

Options is cli.Cli {
  out as "-o --out FILE", pages_per_sheet as "-p --pages-per-sheet N"
}

CostOptions is cli.Cli { pages_per_sheet as "-p --pages-per-sheet N" }

// The ways that a run can fail. Each holds the message for the user.
type Failure = invalid_file(Text) | cannot_start(Text) | output_lost(Text)

// These are the program's only ways to reach a file. Just io.read and io.copy_file can get at what
// one holds, and the claims of `compare` say which may be copied or changed.
claim never uses files except [
  io.read,
  io.open,
  io.stat,
  io.exists,
  io.is_same_file,
  file_details.metadata,
  file_details.attributes,
  io.save,
  io.copy_file,
  io.remove,
  io.save_new_private,
  file_details.chmod,
  file_details.chown,
  io.Folder.open_to_edit,
  io.Folder.lock,
]

// No file is read unless the command line names it.
claim before io.read(path, _) {
  any cli.read<Command>(_, _, _, _, _) returned command { names(command, path) }
}

claim before io.copy_file(path, _, _) {
  any cli.read<Command>(_, _, _, _, _) returned command { names(command, path) }
}

// The ".old" file is opened too, but only to see if it has an access list.
claim never uses io.open except [io.copy_file, has_access_list]

claim never uses io.save except [compare]
claim never uses io.copy_file except [compare]
claim never uses io.remove except [compare]
claim never uses io.save_new_private except [compare]
claim never uses file_details.chmod except [compare]
claim never uses file_details.chown except [compare]

spec fn names(command: Command, path: Path) -> Bool {
  match command {
    :compare(old_book, new_book, options) =>
      path == old_book.path() or path == new_book.path() or options.out?.path() == path
    :costs(old_book, new_book, _) => path == old_book.path() or path == new_book.path()
    :show(file) => path == file.path()
  }
}

fn read_with<T: Owned>(path: Path, interpret: fn([u8]) -> T fails edition.Invalid) -> T {
  file = io.read(path) catch e { fail Failure.cannot_start(e.unquoted()) }
  interpret(file) catch e { fail Failure.invalid_file("{path.display()}: {e.reason}") }
}

fn print(text: Str) {
  io.with_stdout(add => add(text)) catch e {
    fail Failure.output_lost("the output is incomplete: {e.text()}")
  }
}

spec fn is_free_for_copy(kept: Path, out: Path, old_path: Path, new_path: Path) -> Bool {
  kept == kept_path(out)
    and io.is_same_file(old_path, kept) returned false
    and io.is_same_file(new_path, kept) returned false
}

spec fn is_the_copy(path: Path, out: cli.File?, old_path: Path, new_path: Path) -> Bool {
  out is some(named) and is_free_for_copy(path, named.path(), old_path, new_path)
}

fn compare(old_path: Path, new_path: Path, out: cli.File?, pages_per_sheet: PagesPerSheet) {
  // Only --out is saved, and only once it's known to be neither edition.
  claim before io.save(saved, _, _) {
    out?.path() == saved
      and io.is_same_file(old_path, saved) returned false
      and io.is_same_file(new_path, saved) returned false
  }

  // What's saved is the replacements for the two files that were read.
  claim before io.save(_, file, _) {
    any io.read(first, _) returned old_file {
      first == old_path and any io.read(second, _) returned new_file {
        second == new_path
          and edition.read(old_file) returns was
          and edition.read(new_file) returns now
          and file == format.encode_replacements(
            replacements.gather(now.book, sheets.plan(was.pages, now.pages, pages_per_sheet))
          )
      }
    }
  }

  claim if succeeds and out is not none { io.save returned _ }

  // No file is saved over until it has been copied, unless it has those very bytes.
  claim before io.save(saved, file, _) {
    io.copy_file(saved, kept_path(saved)) returned _
      or (any io.read(path, _) returned held { path == saved and held == file })
      or any io.stat(path) returned found {
        path == saved
          and if found is some(stat) {
            stat.kind is not :file or is_stream(saved.display(), stat.size)
          }
      }
  }

  // Only --out is copied, and only to its ".old" name, which is neither edition.
  claim before io.copy_file(from, to, _) {
    out?.path() == from and is_free_for_copy(to, from, old_path, new_path)
  }

  // Nothing is removed but a link that has that name, and no other file is made or given new
  // access.
  claim before io.remove(removed, _) {
    is_the_copy(removed, out, old_path, new_path)
      and (is_link(removed) returned true or has_other_names(removed) returned true)
  }

  claim before io.save_new_private(path, _, _) { is_the_copy(path, out, old_path, new_path) }
  claim before file_details.chmod(path, _) { is_the_copy(path, out, old_path, new_path) }
  claim before file_details.chown(path, _, _) { is_the_copy(path, out, old_path, new_path) }

  before = read_with(old_path, edition.read)
  after = read_with(new_path, edition.read)
  plan = sheets.plan(before.pages, after.pages, pages_per_sheet)

  // The file is saved even if it has no sheets, so that one from an earlier run can't be mistaken
  // for this run's.
  if out is some(named) {
    path = named.path()
    refuse_to_overwrite(old_path, path)
    refuse_to_overwrite(new_path, path)
    file = format.encode_replacements(replacements.gather(after.book, plan))

    // Without the lock, another run's file could be saved after the copy, and then be lost.
    is_kept = not is_special(path)
    _lock = if is_kept { lock_folder_of(named) } else { none }
    if is_kept and holds_other_bytes(path, file) { keep(path, old_path, new_path) }
    save(path, file)
  }

  details = report.details(plan, changes.find(before.pages, after.pages, plan.changed_pages))
  summary = report.summary(plan, before.pages.size, after.pages.size)
  print(details + summary + report.warnings(redrawn.find(before.fonts, after.fonts)))
}

fn print_costs(old_path: Path, new_path: Path, pages_per_sheet: PagesPerSheet) {
  before = read_with(old_path, edition.read)
  after = read_with(new_path, edition.read)
  plan = sheets.plan(before.pages, after.pages, pages_per_sheet)
  changed = changes.find(before.pages, after.pages, plan.changed_pages)
  found = costs.find(plan, changed.ties)

  details = report.disturbances(found, changed)
  summary = report.cost_summary(plan, before.pages.size, after.pages.size, found)
  print(details + summary + report.warnings(redrawn.find(before.fonts, after.fonts)))
}

fn refuse_to_overwrite(input: Path, out: Path) {
  is_input = io.is_same_file(input, out) catch e { fail Failure.output_lost(e.unquoted()) }
  if is_input {
    fail Failure.cannot_start("{out.display()}: --out would overwrite an edition")
  }
}

// Whether `out` is a device, a pipe or anything else that has no contents to keep.
fn is_special(out: Path) -> Bool {
  found = io.stat(out) catch e { fail Failure.output_lost(e.unquoted()) }
  found is some(stat) and (stat.kind is not :file or is_stream(out.display(), stat.size))
}

// The name of an open descriptor looks like a file if that's where the shell has sent it. A save
// adds to a standard stream, but writes over what any other descriptor holds.
fn is_stream(path: Str, size: Int) -> Bool {
  path.starts_with("/") and match path.split('/').filter(name => name != "" and name != ".") {
    ["dev", "stdout" | "stderr"] | ["dev", "fd", "1" | "2"] => true
    ["dev", "fd", _] => size == 0
    else => false
  }
}

// A folder that's missing is for the save to report, and one that can't be locked may still be
// written to.
fn lock_folder_of(out: cli.File) -> io.Lock? {
  io.Folder.open_to_edit("{out.setting().parent_folder()}").lock() catch e {
    if e.reason is :missing | :not_folder | :denied | :unsupported { return none }
    fail Failure.output_lost(e.unquoted())
  }
}

// The sizes are compared first, since the file that's there may be too large to read whole.
fn holds_other_bytes(out: Path, file: [u8]) -> Bool {
  (io.stat(out) is some(stat) and (stat.size != file.size or io.read(out) != file)) catch e {
    fail not_kept(e.unquoted())
  }
}

fn kept_path(out: Path) -> Path { "{out}.old" }

// It's copied and not renamed, so that `out` is never missing, and keeps its permissions.
fn keep(out: Path, old_path: Path, new_path: Path) {
  kept = kept_path(out)
  {
    if io.is_same_file(old_path, kept) or io.is_same_file(new_path, kept) {
      fail not_kept("{kept.display()}: it's an edition")
    }

    // The save would follow such a link, and overwrite the copy.
    if is_link(out) and io.is_same_file(out, kept) {
      fail not_kept("{kept.display()}: --out is a link to it")
    }

    // The copy would follow this one, perhaps to `out` itself or to /dev/null.
    if is_link(kept) { io.remove(kept) }
    close_up(kept, out)
    io.copy_file(out, kept)
  } catch io.Error(e) {
    fail not_kept(e.unquoted())
  }
}

// A new copy is no more open than `out`. But one that replaces a file keeps that file's owner and
// permissions, so those are seen to first.
fn close_up(kept: Path, out: Path) {
  if has_other_names(kept) and needed_access(kept, out) is not none { io.remove(kept) }
  if is_link(out) and not io.exists(kept) { io.save_new_private(kept, []) }

  needed = needed_access(kept, out) else return
  if needed.mode != access_of(kept)?.mode { file_details.chmod(kept, needed.mode) }
  if needed.mode != access_of(kept)?.mode {
    fail not_kept("{kept.display()}: it can't be made private")
  }

  // Only root can give a file away, but for anyone else the copy becomes her own.
  if needed.owner == access_of(kept)?.owner { return }
  file_details.chown(kept, needed.owner, none) catch io.Error { reason: :denied, .. } {}
}

data Access { mode: Int, owner: Int, group: Int }

fn access_of(path: Path) -> Access? {
  found = try file_details.metadata(path, follow: true)
  if found.kind is not :file { return none }
  Access { mode: found.mode, owner: found.user, group: found.group }
}

// Returns what `kept` has to be given, if it's a file that may let in someone whom `out` keeps out.
fn needed_access(kept: Path, out: Path) -> Access? {
  (current, source) = (try access_of(kept), try access_of(out))

  // Otherwise the modes don't say who gets in. A link may lead into a private folder.
  are_comparable = not (has_access_list(out) or has_access_list(kept) or is_link(out))
    and current.group == source.group
  mode = current.mode & source.mode & (if are_comparable { 0o777 } else { 0o700 })
  needed = Access { ..current, mode, owner: source.owner }
  if needed == current { none } else { needed }
}

fn has_access_list(path: Path) -> Bool {
  file = io.open(path)
  names = file_details.attributes(file) catch io.Error { reason: :unsupported, .. } { return false }
  names.any(name => name.starts_with("system.") and name.contains("acl"))
}

fn has_other_names(path: Path) -> Bool {
  file_details.metadata(path, follow: false) is some(found)
    and found.kind is :file
    and found.links > 1
}

fn is_link(path: Path) -> Bool {
  file_details.metadata(path, follow: false) is some(found) and found.kind is :link
}

fn not_kept(reason: Str) -> Failure { :output_lost("{reason}, so the earlier file can't be kept") }

fn save(path: Path, file: [u8]) {
  io.save(path, file) catch e { fail Failure.output_lost(e.unquoted()) }
}

fn run(command: Command) {
  match command {
    :compare(old_book, new_book, options) =>
      compare(old_book.path(), new_book.path(), options.out, options.pages_per_sheet)
    :costs(old_book, new_book, options) =>
      print_costs(old_book.path(), new_book.path(), options.pages_per_sheet)
    :show(file) => print(read_with(file.path(), listing.of_file))
  }
}

fn main() -> u8 {
  command = cli.read<Command>("reprint") catch e { return cli.report(e) }
  run(command) catch failure {
    return match failure {
      :invalid_file(message) => complain(1, message)
      :cannot_start(message) => complain(2, message)
      :output_lost(message) => complain(3, message)
    }
  }

  0
}

fn complain(exit_code: u8, message: Str) -> u8 {
  io.report(exit_code, "reprint: {system.unquoted_line(message)}")
}
