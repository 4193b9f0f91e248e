// Saves the file that --out names, and keeps what it held as a ".old" file beside it.
part of main

fn kept_path(out: Path) -> Path { "{out}.old" }

spec fn is_free_for_copy(kept: Path, out: Path, old_path: Path, new_path: Path) -> Bool {
  kept == kept_path(out)
    and io.is_same_file(old_path, kept) returned false
    and io.is_same_file(new_path, kept) returned false
}

// `old_path` and `new_path` are the editions, which mustn't be touched.
fn save_out(out: cli.File, file: [u8], old_path: Path, new_path: Path) {
  // No file is saved over until it has been copied, unless it has those very bytes.
  claim before io.save(saved, contents, _) {
    io.copy_file(saved, kept_path(saved)) returned _
      or (any io.read(path, _) returned held { path == saved and held == contents })
      or any io.stat(path) returned found {
        path == saved
          and if found is some(stat) {
            stat.kind is not :file or is_stream(saved.display(), stat.size)
          }
      }
  }

  // Only --out is copied, and only to its ".old" name, which is neither edition.
  claim before io.copy_file(from, to, _) {
    out.path() == from and is_free_for_copy(to, from, old_path, new_path)
  }

  // Nothing is removed but a link that has that name, and no other file is made or given new
  // access.
  claim before io.remove(removed, _) {
    is_free_for_copy(removed, out.path(), old_path, new_path)
      and (is_link(removed) returned true or has_other_names(removed) returned true)
  }

  claim before io.save_new_private(made, _, _) {
    is_free_for_copy(made, out.path(), old_path, new_path)
  }

  claim before file_details.chmod(changed, _) {
    is_free_for_copy(changed, out.path(), old_path, new_path)
  }

  claim before file_details.chown(changed, _, _) {
    is_free_for_copy(changed, out.path(), old_path, new_path)
  }

  path = out.path()
  refuse_to_overwrite(old_path, path)
  refuse_to_overwrite(new_path, path)

  // Without the lock, another run's file could be saved after the copy, and then be lost.
  is_kept = not is_special(path)
  _lock = if is_kept { lock_folder_of(out) } else { none }
  if is_kept and holds_other_bytes(path, file) { keep(path, old_path, new_path) }
  io.save(path, file) catch e { fail Failure.output_lost(e.unquoted()) }
}

fn refuse_to_overwrite(input: Path, out: Path) {
  is_input = io.is_same_file(input, out) catch e { fail Failure.output_lost(e.unquoted()) }
  if is_input {
    fail Failure.cannot_start("{out.display()}: --out would overwrite an edition")
  }
}

// Whether `out` is a device, a pipe or anything else that has no contents to keep.
fn is_special(out: Path) -> Bool {
  found = io.stat(out) catch e { fail Failure.output_lost(e.unquoted()) }
  found is some(stat) and (stat.kind is not :file or is_stream(out.display(), stat.size))
}

// The name of an open descriptor looks like a file if that's where the shell has sent it. A save
// adds to a standard stream, but writes over what any other descriptor holds.
fn is_stream(path: Str, size: Int) -> Bool {
  path.starts_with("/") and match path.split('/').filter(name => name != "" and name != ".") {
    ["dev", "stdout" | "stderr"] | ["dev", "fd", "1" | "2"] => true
    ["dev", "fd", _] => size == 0
    else => false
  }
}

// A folder that's missing is for the save to report, and one that can't be locked may still be
// written to.
fn lock_folder_of(out: cli.File) -> io.Lock? {
  io.Folder.open_to_edit("{out.setting().parent_folder()}").lock() catch e {
    if e.reason is :missing | :not_folder | :denied | :unsupported { return none }
    fail Failure.output_lost(e.unquoted())
  }
}

// The sizes are compared first, since the file that's there may be too large to read whole.
fn holds_other_bytes(out: Path, file: [u8]) -> Bool {
  (io.stat(out) is some(stat) and (stat.size != file.size or io.read(out) != file)) catch e {
    fail not_kept(e.unquoted())
  }
}

// It's copied and not renamed, so that `out` is never missing, and keeps its permissions.
fn keep(out: Path, old_path: Path, new_path: Path) {
  kept = kept_path(out)
  {
    if io.is_same_file(old_path, kept) or io.is_same_file(new_path, kept) {
      fail not_kept("{kept.display()}: it's an edition")
    }

    // The save would follow such a link, and overwrite the copy.
    if is_link(out) and io.is_same_file(out, kept) {
      fail not_kept("{kept.display()}: --out is a link to it")
    }

    // The copy would follow this one, perhaps to `out` itself or to /dev/null.
    if is_link(kept) { io.remove(kept) }
    restrict_access(kept, out)
    io.copy_file(out, kept)
  } catch io.Error(e) {
    fail not_kept(e.unquoted())
  }
}

// Sees to it that the copy will let in nobody whom `out` keeps out. A new copy is no more open than
// `out` itself, but one that replaces a file keeps that file's owner and permissions. So those are
// narrowed first. The file isn't just removed, since a full disk would then lose it.
fn restrict_access(kept: Path, out: Path) {
  // All of a file's names share its permissions, and the others aren't ours to change. So only this
  // name goes, and the copy is a new file.
  if has_other_names(kept) and needed_access(kept, out) is not none { io.remove(kept) }

  // A link may lead to a readable file in a private folder, and a new copy beside the link would be
  // readable too. An empty private file gives the copy its permissions instead.
  if is_link(out) and not io.exists(kept) { io.save_new_private(kept, []) }

  needed = needed_access(kept, out) else return
  if needed.mode != access_of(kept)?.mode { file_details.chmod(kept, needed.mode) }
  if needed.mode != access_of(kept)?.mode {
    fail not_kept("{kept.display()}: it can't be made private")
  }

  // Only root can give a file away, but for anyone else the copy becomes her own.
  if needed.owner == access_of(kept)?.owner { return }
  file_details.chown(kept, needed.owner, none) catch io.Error { reason: :denied, .. } {}
}

data Access { mode: Int, owner: Int, group: Int }

fn access_of(path: Path) -> Access? {
  found = try file_details.metadata(path, follow: true)
  if found.kind is not :file { return none }
  Access { mode: found.mode, owner: found.user, group: found.group }
}

// Returns what `kept` has to be given, if it's a file that may let in someone whom `out` keeps out.
fn needed_access(kept: Path, out: Path) -> Access? {
  (current, source) = (try access_of(kept), try access_of(out))

  // Otherwise the modes don't say who gets in. A link may lead into a private folder.
  are_comparable = not (has_access_list(out) or has_access_list(kept) or is_link(out))
    and current.group == source.group
  mode = current.mode & source.mode & (if are_comparable { 0o777 } else { 0o700 })
  needed = Access { ..current, mode, owner: source.owner }
  if needed == current { none } else { needed }
}

fn has_access_list(path: Path) -> Bool {
  file = io.open(path)
  names = file_details.attributes(file) catch io.Error { reason: :unsupported, .. } { return false }
  names.any(name => name.starts_with("system.") and name.contains("acl"))
}

fn has_other_names(path: Path) -> Bool {
  file_details.metadata(path, follow: false) is some(found)
    and found.kind is :file
    and found.links > 1
}

fn is_link(path: Path) -> Bool {
  file_details.metadata(path, follow: false) is some(found) and found.kind is :link
}

fn not_kept(reason: Str) -> Failure { :output_lost("{reason}, so the earlier file can't be kept") }
