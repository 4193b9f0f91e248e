// Runs `compare --out`, to see what becomes of that file and of the ".old" file beside it.
import unix { Metadata }
import server/scenarios {
  CommandResult, check_all_or_nothing, check_concurrent, read_file, read_file_bytes, run_command,
  write_file,
}
import ./typesetter { book }

test "an edition is never overwritten, and a failed run saves nothing" with scenarios {
  with_editions("a", "b", () => {
    out = each("old", "new", "./new")
    expect run_command("compare old new -o {out}")
      == refusal(2, "{out}: --out would overwrite an edition")
    expect read_file_bytes("old") == book("a") and read_file_bytes("new") == book("b")

    expect run_command("compare old new -o nowhere/out")
      == refusal(3, "nowhere/out: no such file or folder")
    write_file("bad", book("b")[..50])
    expect run_command("compare old bad -o out").exit_code == 1
    expect read_file_bytes("out") is none
  })
}

test "whatever fails, the file of replacements is the old one or the new one" with scenarios {
  with_editions("a", "b", () => {
    write_file("out", "from an earlier run")

    // The copy is made first, so a run may stop between the two files. The next test is about it.
    check_all_or_nothing("compare old new -o out", ignored_files: ["out.old"])
  })
}

test "whatever fails, the earlier file is there in full under one of its names" with scenarios {
  with_editions("a", "b", () => {
    expect run_command("compare old new -o fresh").exit_code == 0
    fresh = read_file_bytes("fresh")
    write_file("out", "earlier")
    if each(false, true) { write_file("out.old", "oldest") }
    oldest = read_file("out.old")

    result = simulate(() => run_command("compare old new -o out"))
    if result.exit_code == 0 or read_file("out") != "earlier" {
      expect read_file_bytes("out") == fresh and read_file("out.old") == "earlier"
    } else {
      expect read_file("out.old") == oldest or read_file("out.old") == "earlier"
      expect result.stdout == ""
    }

    expect run_command("compare old new -o out").exit_code == 0
    expect read_file_bytes("out") == fresh and read_file("out.old") == "earlier"
  })
}

test "two runs that write one file act as if one ran after the other" with scenarios {
  with_editions("a", "b", () => {
    if each(false, true) { write_file("out", "earlier") }
    check_concurrent("compare old new -o out", "compare {each("new old", "old new")} -o out")
  })
}

fn with_manuals(scene: fn()) {
  files = [
    ("first.book", book("open teh valve|start the pump|check the oil|shut the dor")),
    ("second.book", book("open the valve|start the pump|check the oil|shut the dor")),
    ("third.book", book("open the valve|start the pump|check the oil|shut the door")),
  ]
  with_files(files, scene)
}

test "the earlier file is kept, and a comparison that's repeated doesn't push it out"
    with scenarios {
  with_manuals(() => {
    write_file("sheets.redo.old", book("last year"))
    page_1 = "Page 1: words changed\n  line 1: \"teh\" became \"the\"\n\n"
    expect run_command("compare first.book second.book -p 2 --out sheets.redo") == CommandResult {
      stdout: "{page_1}1 page looks different: 1.\nRemake 1 of 2 sheets:\n  sheet 1, pages 1-2\n",
    }

    expect run_command("show sheets.redo.old")
      == CommandResult { stdout: "Page 1\n   1  last year\n" }

    for _ in 0..2 {
      expect run_command("compare first.book third.book -p 2 --out sheets.redo") == CommandResult {
        stdout: """
          {page_1}Page 4: words changed
            line 1: "dor" became "door"

          2 pages look different: 1, 4.
          Remake 2 of 2 sheets:
            sheet 1, pages 1-2
            sheet 2, pages 3-4

          """,
      }
    }

    sheet_1 = "Sheet 1\nPage 1\n   1  open the valve\nPage 2\n   1  start the pump\n"
    sheet_2 = "Sheet 2\nPage 3\n   1  check the oil\nPage 4\n   1  shut the door\n"
    expect run_command("show sheets.redo.old") == CommandResult { stdout: sheet_1 }
    expect run_command("show sheets.redo") == CommandResult { stdout: "{sheet_1}\n{sheet_2}" }
  })
}

test "the earlier file is kept byte for byte, whatever it holds" (junk: List<u8>) with scenarios {
  with_editions("a", "b", () => {
    first_run = run_command("compare old new -o out")
    fresh = read_file_bytes("out") else panic("nothing was saved")
    expect read_file_bytes("out.old") is none

    var same_size = copy fresh
    same_size[fresh.size - 1] ^= 1
    for earlier in [copy junk, List<u8>(), same_size, fresh + fresh] {
      write_file("out", earlier)
      expect run_command("compare old new -o out") == first_run
      expect read_file_bytes("out") == fresh and read_file_bytes("out.old") == earlier
    }
  })
}

fn cannot_keep(reason: Str) -> CommandResult {
  refusal(3, "{reason}, so the earlier file can't be kept")
}

test "a folder with the copy's name stops the run" with scenarios {
  with_manuals(() => {
    write_file("sheets.redo", book("last year"))
    write_file("sheets.redo.old/letter.txt", "Dear printer\n")
    expect run_command("compare first.book second.book -p 2 --out sheets.redo")
      == cannot_keep("sheets.redo.old: it's a folder")
    expect run_command("show sheets.redo") == CommandResult { stdout: "Page 1\n   1  last year\n" }
    expect read_file("sheets.redo.old/letter.txt") == "Dear printer\n"
  })
}

test "a file that can't be read, or a copy that can't be written, stops the run" with scenarios {
  with_editions("a", "b", () => {
    write_file("out", "earlier")
    write_file("out.old", "oldest")
    (name, mode) = each(("out", 0o200), ("out.old", 0o400))
    file_details.chmod("./{name}", mode)
    expect run_command("compare old new -o out") == cannot_keep("{name}: access is denied")

    file_details.chmod("./{name}", 0o600)
    expect read_file("out") == "earlier" and read_file("out.old") == "oldest"
  })
}

fn metadata_of(path: Path) -> Metadata {
  file_details.metadata(path, follow: true) else panic("the file is missing")
}

test "a private file stays private, though it's copied over one that wasn't" with scenarios {
  with_editions("a", "b", () => {
    write_file("out", "private")
    write_file("out.old", "oldest")
    file_details.chmod("out", 0o600)
    file_details.chmod("out.old", 0o644)
    expect run_command("compare old new -o out").exit_code == 0
    expect read_file("out.old") == "private" and metadata_of("out.old").mode == 0o600
  })
}

type Id = Int where 0 <= it <= 2
type Bits = Int where 0 <= it <= 7
data Rights { user: Id, group: Id, bits: [Bits; 3] }

fn Rights.give_to(self, path: Path) {
  file_details.chown(path, @user, @group)
  file_details.chmod(path, 64 * @bits[0] + 8 * @bits[1] + @bits[2])
}

// A file's owner can always give herself the right.
fn can_read(user: Int, groups: [Int], file: Metadata) -> Bool {
  user == file.user or (file.mode & (if groups.has(file.group) { 0o040 } else { 0o004 })) != 0
}

test "the copy lets nobody read the earlier file who couldn't before" (
  out: Rights,
  oldest: Rights?,
  is_in_private_folder: Bool,
  has_another_name: Bool,
) with scenarios {
  with_editions("a", "b", () => {
    scenarios.main_host().edit_disk(disk => { disk.ignores_modes = true })
    real: Path = if is_in_private_folder { "private/real" } else { "out" }
    write_file(real.display(), "earlier")
    out.give_to(real)
    if is_in_private_folder {
      Rights { ..out, bits: [7, 0, 0] }.give_to("private")
      file_details.make_symlink(real, "out")
    }

    write_file("letter", "oldest")
    if oldest is some(rights) {
      rights.give_to("letter")
      write_file("out.old", "oldest")
      rights.give_to("out.old")
      if has_another_name {
        io.remove("out.old")
        file_details.make_hard_link("letter", "out.old")
      }
    }

    (source, letter) = (metadata_of("out"), metadata_of("letter"))
    expect run_command("compare old new -o out").exit_code == 0
    expect read_file("out.old") == "earlier" and read_file("letter") == "oldest"
    expect (metadata_of("letter").mode, metadata_of("letter").user) == (letter.mode, letter.user)

    kept = metadata_of("out.old")
    expect (kept.mode & ~source.mode) == 0
    for user in 1..=3 {
      for groups in [[0, 0], [1, 1], [2, 2], [3, 3], [0, 1], [0, 2], [1, 2]] {
        if can_read(user, groups, kept) {
          expect can_read(user, groups, source)
            and (user == source.user or not is_in_private_folder)
        }
      }
    }
  })
}

test "a copy that can't be made private stops the run" with scenarios {
  with_editions("a", "b", () => {
    write_file("real", "earlier")
    write_file("out.old", "oldest")
    file_details.make_symlink("real", "out")
    scenarios.main_host().edit_disk(disk => { disk.fixed_mode = 0o644 })
    expect run_command("compare old new -o out") == cannot_keep("out.old: it can't be made private")
    expect read_file("real") == "earlier" and read_file("out.old") == "oldest"
  })
}

test "a disk with no room for the copy leaves both files as they were" with scenarios {
  with_editions("a", "b", () => {
    write_file("out", "earlier")
    write_file("out.old", "oldest")
    file_details.chmod("out", each(0o644, 0o600))
    scenarios.main_host().edit_disk(disk => { disk.free_bytes = 3 })
    result = run_command("compare old new -o out")
    expect (result.exit_code, result.stdout) == (3, "")
    expect result.stderr.starts_with("reprint: out.old: ")
    expect read_file("out") == "earlier" and read_file("out.old") == "oldest"
  })
}

test "an edition with the copy's name is never overwritten" with scenarios {
  with_files([("other", book("a")), ("out.old", book("b"))], () => {
    command = "compare {each("other out.old", "./out.old other")} -o out"

    // It isn't in the way while there's nothing to keep.
    for _ in 0..2 { expect run_command(command).exit_code == 0 }

    write_file("out", "earlier")
    expect run_command(command) == cannot_keep("out.old: it's an edition")
    expect read_file("out") == "earlier" and read_file_bytes("out.old") == book("b")
  })
}

test "a link with the copy's name is replaced, and what it led to is left alone" with scenarios {
  with_editions("a", "b", () => {
    write_file("out", "earlier")
    write_file("letter", "Dear printer")
    if each(false, true) {
      file_details.make_hard_link("./{each("out", "letter")}", "out.old")
    } else {
      targets: [Path; 4] = ["out", "letter", "/dev/null", "nowhere"]
      file_details.make_symlink(targets[each(0..4)], "out.old")
    }

    expect run_command("compare old new -o out").exit_code == 0
    expect saved_replacements().sheets.size == 1 and read_file("out.old") == "earlier"
    expect read_file("letter") == "Dear printer" and read_file("nowhere") is none
  })
}

test "an --out that's a link has its copy beside it, unless it leads there" with scenarios {
  with_editions("a", "b", () => {
    write_file("real", "earlier")
    file_details.make_symlink("real", "out")
    expect run_command("compare old new -o out").exit_code == 0
    expect read_file("out.old") == "earlier" and io.is_same_file("out", "real")

    file_details.make_symlink("loop.old", "loop")
    if each(false, true) {
      write_file("loop.old", "earlier")
    } else {
      file_details.make_symlink("out.old", "loop.old")
    }

    expect run_command("compare old new -o loop") == cannot_keep("loop.old: --out is a link to it")
    expect io.read_text("loop") == "earlier"
  })
}

expect is_stream(each("/dev/stdout", "//dev/./stderr", "/dev/fd/1", "/dev/fd/2"), each(0, 9))
expect is_stream("/dev/fd/3", 0) and not is_stream("/dev/fd/3", 9)
expect not is_stream(each("dev/stdout", "/dev/shm/out", "/dev/../out", "/dev/fd/3/out"), 0)

test "a run that stops early, or has no --out, touches neither file" with scenarios {
  with_files([("old", book("a")), ("new", book("b")), ("bad", [])], () => {
    write_file("out", "earlier")
    write_file("out.old", "oldest")
    runs = [
      ("compare old bad -o out", 1),
      ("compare none new -o out", 2),
      ("compare old new -o out -p 0", 2),
      ("compare old new -o new", 2),
      ("compare old new", 0),
    ]

    for (command, exit_code) in runs { expect run_command(command).exit_code == exit_code }
    expect read_file("out") == "earlier" and read_file("out.old") == "oldest"
    expect read_file("new.old") is none
  })
}

test "the earlier file is kept on a disk that has no locks" with scenarios {
  with_editions("a", "b", () => {
    scenarios.main_host().edit_disk(disk => { disk.has_flock = false })
    write_file("out", "earlier")
    expect run_command("compare old new -o out").exit_code == 0
    expect read_file("out.old") == "earlier"
  })
}

test "a device has nothing to keep" with scenarios {
  with_editions("a", "b", () => {
    expect run_command("compare old new -o /dev/null") == run_command("compare old new")
    expect read_file("/dev/null.old") is none
  })
}
