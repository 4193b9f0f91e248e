// These tests run the real main on a simulated machine.
import file_details
import unix { Metadata }
import server/scenarios {
  CommandResult, check_all_or_nothing, check_concurrent, read_file, read_file_bytes, run_command,
  write_file,
}
import ./layouts { numbered }
import ./typesetter { book, book_of, font_with, page_of, select, usual_fonts }

fn with_files(files: [(Str, List<u8>)], scene: fn()) {
  scenarios.run(main, autostart: false, () => {
    for (name, contents) in files { write_file(name, contents) }
    scene()
  })
}

fn refusal(exit_code: Int, message: Str) -> CommandResult {
  CommandResult { exit_code, stderr: "reprint: {message}\n" }
}

test "show prints each page's lines" with scenarios {
  with_files([("a", book("one two;café||x^2"))], () => {
    expect run_command("show a") == CommandResult {
      stdout: "Page 1\n   1  one two\n   2  café\nPage 2 is blank\nPage 3\n   1  x2\n",
    }
  })
}

test "a file that's missing or isn't a sound book is refused, with the reason" with scenarios {
  files = [
    ("text", copy "hello".bytes),
    ("cut", copy book("one")[..100]),
    ("fonts", book_of(usual_fonts() + usual_fonts(), [])),
    ("command", book_of(usual_fonts(), [[], select(0) + select(9)])),
  ]

  with_files(files, () => {
    expect run_command("show none") == refusal(2, "none: no such file or folder")
    expect run_command("show text") == refusal(1, "text: it isn't a typeset book")
    expect run_command("show cut")
      == refusal(1, "cut: its checksum is wrong, so it's damaged or cut short")
    expect run_command("show fonts") == refusal(1, "fonts: two fonts have the same number")
    expect run_command("show command")
      == refusal(1, "command: page 2, byte 2: the font table has no such font")
  })
}

fn with_editions(before: Str, after: Str, scene: fn()) {
  with_files([("old", book(before)), ("new", book(after))], scene)
}

test "editions that look the same need nothing" with scenarios {
  with_editions("a|b", "a|b", () => {
    expect run_command("compare old new")
      == CommandResult { stdout: "No page looks different.\nNo sheet has to be remade.\n" }
  })
}

test "compare lists the changed pages, and the sheets to remake and to drop" with scenarios {
  with_editions("a|b|c|d|e|f|g", "a|B|c|d|e", () => {
    expect run_command("compare old new -p 2") == CommandResult {
      stdout: """
        Page 2: words changed
          line 1: "b" became "B"

        Page 6: words changed
          old line 1: removed "f"

        Page 7: words changed
          old line 1: removed "g"

        The book had 7 pages, and now has 5.
        3 pages look different: 2, 6-7.
        Remake 2 of 3 sheets:
          sheet 1, pages 1-2
          sheet 3, pages 5-6
        Drop 1 sheet, past the end of the new edition:
          sheet 4, pages 7-8

        """,
    }

    expect run_command("compare old new").stdout.ends_with("1 of 1 sheet:\n  sheet 1, pages 1-16\n")
  })
}

test "compare refuses a damaged edition, or a sheet of an impossible size" with scenarios {
  with_files([("good", book("a")), ("bad", [])], () => {
    expect run_command(each("compare good bad", "compare bad good"))
      == refusal(1, "bad: it isn't a typeset book")
    result = run_command("compare good good -p {each(0, -1, 65_536)}")
    expect result.exit_code == 2 and result.stderr.contains("has to be from 1 to 65,535")
  })
}

fn saved_replacements() -> format.Replacements {
  format.decode_replacements(read_file_bytes("out") else panic("nothing was saved"))
}

test "a replacement sheet has its unchanged pages too, and is filled with blank ones"
    with scenarios {
  with_editions("a|b|c|d|e", "a|B|c|d|E", () => {
    expect run_command("compare old new -p 2 -o out").exit_code == 0
    expect saved_replacements() == format.Replacements {
      font_table: usual_fonts(),
      pages_per_sheet: 2,
      page_count: 5,
      sheets: [
        format.Sheet { number: 1, pages: [page_of(["a"]), page_of(["B"])] },
        format.Sheet { number: 3, pages: [page_of(["E"]), []] },
      ],
    }

    expect run_command("compare new new -o out").exit_code == 0
    expect saved_replacements().sheets.is_empty()
  })
}

test "an edition is never overwritten, and a failed run saves nothing" with scenarios {
  with_editions("a", "b", () => {
    out = each("old", "new", "./new")
    expect run_command("compare old new -o {out}")
      == refusal(2, "{out}: --out would overwrite an edition")
    expect read_file_bytes("old") == book("a") and read_file_bytes("new") == book("b")

    expect run_command("compare old new -o nowhere/out")
      == refusal(3, "nowhere/out: no such file or folder")
    write_file("bad", book("b")[..50])
    expect run_command("compare old bad -o out").exit_code == 1
    expect read_file_bytes("out") is none
  })
}

test "whatever fails, the file of replacements is the old one or the new one" with scenarios {
  with_editions("a", "b", () => {
    write_file("out", "from an earlier run")

    // The copy is made first, so a run may stop between the two files. The next test is about it.
    check_all_or_nothing("compare old new -o out", ignored_files: ["out.old"])
  })
}

test "whatever fails, the earlier file is there in full under one of its names" with scenarios {
  with_editions("a", "b", () => {
    expect run_command("compare old new -o fresh").exit_code == 0
    fresh = read_file_bytes("fresh")
    write_file("out", "earlier")
    if each(false, true) { write_file("out.old", "oldest") }
    oldest = read_file("out.old")

    result = simulate(() => run_command("compare old new -o out"))
    if result.exit_code == 0 or read_file("out") != "earlier" {
      expect read_file_bytes("out") == fresh and read_file("out.old") == "earlier"
    } else {
      expect read_file("out.old") == oldest or read_file("out.old") == "earlier"
      expect result.stdout == ""
    }

    expect run_command("compare old new -o out").exit_code == 0
    expect read_file_bytes("out") == fresh and read_file("out.old") == "earlier"
  })
}

test "two runs that write one file act as if one ran after the other" with scenarios {
  with_editions("a", "b", () => {
    if each(false, true) { write_file("out", "earlier") }
    check_concurrent("compare old new -o out", "compare {each("new old", "old new")} -o out")
  })
}

fn with_manuals(scene: fn()) {
  files = [
    ("first.book", book("open teh valve|start the pump|check the oil|shut the dor")),
    ("second.book", book("open the valve|start the pump|check the oil|shut the dor")),
    ("third.book", book("open the valve|start the pump|check the oil|shut the door")),
  ]
  with_files(files, scene)
}

test "the earlier file is kept, and a comparison that's repeated doesn't push it out"
    with scenarios {
  with_manuals(() => {
    write_file("sheets.redo.old", book("last year"))
    page_1 = "Page 1: words changed\n  line 1: \"teh\" became \"the\"\n\n"
    expect run_command("compare first.book second.book -p 2 --out sheets.redo") == CommandResult {
      stdout: "{page_1}1 page looks different: 1.\nRemake 1 of 2 sheets:\n  sheet 1, pages 1-2\n",
    }

    expect run_command("show sheets.redo.old")
      == CommandResult { stdout: "Page 1\n   1  last year\n" }

    for _ in 0..2 {
      expect run_command("compare first.book third.book -p 2 --out sheets.redo") == CommandResult {
        stdout: """
          {page_1}Page 4: words changed
            line 1: "dor" became "door"

          2 pages look different: 1, 4.
          Remake 2 of 2 sheets:
            sheet 1, pages 1-2
            sheet 2, pages 3-4

          """,
      }
    }

    sheet_1 = "Sheet 1\nPage 1\n   1  open the valve\nPage 2\n   1  start the pump\n"
    sheet_2 = "Sheet 2\nPage 3\n   1  check the oil\nPage 4\n   1  shut the door\n"
    expect run_command("show sheets.redo.old") == CommandResult { stdout: sheet_1 }
    expect run_command("show sheets.redo") == CommandResult { stdout: "{sheet_1}\n{sheet_2}" }
  })
}

test "the earlier file is kept byte for byte, whatever it holds" (junk: List<u8>) with scenarios {
  with_editions("a", "b", () => {
    first_run = run_command("compare old new -o out")
    fresh = read_file_bytes("out") else panic("nothing was saved")
    expect read_file_bytes("out.old") is none

    var same_size = copy fresh
    same_size[fresh.size - 1] ^= 1
    for earlier in [copy junk, List<u8>(), same_size, fresh + fresh] {
      write_file("out", earlier)
      expect run_command("compare old new -o out") == first_run
      expect read_file_bytes("out") == fresh and read_file_bytes("out.old") == earlier
    }
  })
}

fn cannot_keep(reason: Str) -> CommandResult {
  refusal(3, "{reason}, so the earlier file can't be kept")
}

test "a folder with the copy's name stops the run" with scenarios {
  with_manuals(() => {
    write_file("sheets.redo", book("last year"))
    write_file("sheets.redo.old/letter.txt", "Dear printer\n")
    expect run_command("compare first.book second.book -p 2 --out sheets.redo")
      == cannot_keep("sheets.redo.old: it's a folder")
    expect run_command("show sheets.redo") == CommandResult { stdout: "Page 1\n   1  last year\n" }
    expect read_file("sheets.redo.old/letter.txt") == "Dear printer\n"
  })
}

test "a file that can't be read, or a copy that can't be written, stops the run" with scenarios {
  with_editions("a", "b", () => {
    write_file("out", "earlier")
    write_file("out.old", "oldest")
    (name, mode) = each(("out", 0o200), ("out.old", 0o400))
    file_details.chmod("./{name}", mode)
    expect run_command("compare old new -o out") == cannot_keep("{name}: access is denied")

    file_details.chmod("./{name}", 0o600)
    expect read_file("out") == "earlier" and read_file("out.old") == "oldest"
  })
}

fn metadata_of(path: Path) -> Metadata {
  file_details.metadata(path, follow: true) else panic("the file is missing")
}

test "a private file stays private, though it's copied over one that wasn't" with scenarios {
  with_editions("a", "b", () => {
    write_file("out", "private")
    write_file("out.old", "oldest")
    file_details.chmod("out", 0o600)
    file_details.chmod("out.old", 0o644)
    expect run_command("compare old new -o out").exit_code == 0
    expect read_file("out.old") == "private" and metadata_of("out.old").mode == 0o600
  })
}

type Id = Int where 0 <= it <= 2
type Bits = Int where 0 <= it <= 7
data Rights { user: Id, group: Id, bits: [Bits; 3] }

fn Rights.give_to(self, path: Path) {
  file_details.chown(path, @user, @group)
  file_details.chmod(path, 64 * @bits[0] + 8 * @bits[1] + @bits[2])
}

// A file's owner can always give herself the right.
fn can_read(user: Int, groups: [Int], file: Metadata) -> Bool {
  user == file.user or (file.mode & (if groups.has(file.group) { 0o040 } else { 0o004 })) != 0
}

test "the copy lets nobody read the earlier file who couldn't before" (
  out: Rights,
  oldest: Rights?,
  is_in_private_folder: Bool,
  has_another_name: Bool,
) with scenarios {
  with_editions("a", "b", () => {
    scenarios.main_host().edit_disk(disk => { disk.ignores_modes = true })
    real: Path = if is_in_private_folder { "private/real" } else { "out" }
    write_file(real.display(), "earlier")
    out.give_to(real)
    if is_in_private_folder {
      Rights { ..out, bits: [7, 0, 0] }.give_to("private")
      file_details.make_symlink(real, "out")
    }

    write_file("letter", "oldest")
    if oldest is some(rights) {
      rights.give_to("letter")
      write_file("out.old", "oldest")
      rights.give_to("out.old")
      if has_another_name {
        io.remove("out.old")
        file_details.make_hard_link("letter", "out.old")
      }
    }

    (source, letter) = (metadata_of("out"), metadata_of("letter"))
    expect run_command("compare old new -o out").exit_code == 0
    expect read_file("out.old") == "earlier" and read_file("letter") == "oldest"
    expect (metadata_of("letter").mode, metadata_of("letter").user) == (letter.mode, letter.user)

    kept = metadata_of("out.old")
    expect (kept.mode & ~source.mode) == 0
    for user in 1..=3 {
      for groups in [[0, 0], [1, 1], [2, 2], [3, 3], [0, 1], [0, 2], [1, 2]] {
        if can_read(user, groups, kept) {
          expect can_read(user, groups, source)
            and (user == source.user or not is_in_private_folder)
        }
      }
    }
  })
}

test "a copy that can't be made private stops the run" with scenarios {
  with_editions("a", "b", () => {
    write_file("real", "earlier")
    write_file("out.old", "oldest")
    file_details.make_symlink("real", "out")
    scenarios.main_host().edit_disk(disk => { disk.fixed_mode = 0o644 })
    expect run_command("compare old new -o out") == cannot_keep("out.old: it can't be made private")
    expect read_file("real") == "earlier" and read_file("out.old") == "oldest"
  })
}

test "a disk with no room for the copy leaves both files as they were" with scenarios {
  with_editions("a", "b", () => {
    write_file("out", "earlier")
    write_file("out.old", "oldest")
    file_details.chmod("out", each(0o644, 0o600))
    scenarios.main_host().edit_disk(disk => { disk.free_bytes = 3 })
    result = run_command("compare old new -o out")
    expect (result.exit_code, result.stdout) == (3, "")
    expect result.stderr.starts_with("reprint: out.old: ")
    expect read_file("out") == "earlier" and read_file("out.old") == "oldest"
  })
}

test "an edition with the copy's name is never overwritten" with scenarios {
  with_files([("other", book("a")), ("out.old", book("b"))], () => {
    command = "compare {each("other out.old", "./out.old other")} -o out"

    // It isn't in the way while there's nothing to keep.
    for _ in 0..2 { expect run_command(command).exit_code == 0 }

    write_file("out", "earlier")
    expect run_command(command) == cannot_keep("out.old: it's an edition")
    expect read_file("out") == "earlier" and read_file_bytes("out.old") == book("b")
  })
}

test "a link with the copy's name is replaced, and what it led to is left alone" with scenarios {
  with_editions("a", "b", () => {
    write_file("out", "earlier")
    write_file("letter", "Dear printer")
    if each(false, true) {
      file_details.make_hard_link("./{each("out", "letter")}", "out.old")
    } else {
      targets: [Path; 4] = ["out", "letter", "/dev/null", "nowhere"]
      file_details.make_symlink(targets[each(0..4)], "out.old")
    }

    expect run_command("compare old new -o out").exit_code == 0
    expect saved_replacements().sheets.size == 1 and read_file("out.old") == "earlier"
    expect read_file("letter") == "Dear printer" and read_file("nowhere") is none
  })
}

test "an --out that's a link has its copy beside it, unless it leads there" with scenarios {
  with_editions("a", "b", () => {
    write_file("real", "earlier")
    file_details.make_symlink("real", "out")
    expect run_command("compare old new -o out").exit_code == 0
    expect read_file("out.old") == "earlier" and io.is_same_file("out", "real")

    file_details.make_symlink("loop.old", "loop")
    if each(false, true) {
      write_file("loop.old", "earlier")
    } else {
      file_details.make_symlink("out.old", "loop.old")
    }

    expect run_command("compare old new -o loop") == cannot_keep("loop.old: --out is a link to it")
    expect io.read_text("loop") == "earlier"
  })
}

expect is_stream(each("/dev/stdout", "//dev/./stderr", "/dev/fd/1", "/dev/fd/2"), each(0, 9))
expect is_stream("/dev/fd/3", 0) and not is_stream("/dev/fd/3", 9)
expect not is_stream(each("dev/stdout", "/dev/shm/out", "/dev/../out", "/dev/fd/3/out"), 0)

test "a run that stops early, or has no --out, touches neither file" with scenarios {
  with_files([("old", book("a")), ("new", book("b")), ("bad", [])], () => {
    write_file("out", "earlier")
    write_file("out.old", "oldest")
    runs = [
      ("compare old bad -o out", 1),
      ("compare none new -o out", 2),
      ("compare old new -o out -p 0", 2),
      ("compare old new -o new", 2),
      ("compare old new", 0),
    ]

    for (command, exit_code) in runs { expect run_command(command).exit_code == exit_code }
    expect read_file("out") == "earlier" and read_file("out.old") == "oldest"
    expect read_file("new.old") is none
  })
}

test "the earlier file is kept on a disk that has no locks" with scenarios {
  with_editions("a", "b", () => {
    scenarios.main_host().edit_disk(disk => { disk.has_flock = false })
    write_file("out", "earlier")
    expect run_command("compare old new -o out").exit_code == 0
    expect read_file("out.old") == "earlier"
  })
}

test "a device has nothing to keep" with scenarios {
  with_editions("a", "b", () => {
    expect run_command("compare old new -o /dev/null") == run_command("compare old new")
    expect read_file("/dev/null.old") is none
  })
}

table Content | line: Str {
  blank       | ""
  plain       | "a"
  other       | "b"
}

type Contents = List<Content> where it.size <= 9
type SmallSheet = Int where 1 <= it <= 4

fn pages_of(contents: [Content]) -> List<List<u8>> {
  contents.map(content => page_of([content.line]))
}

// Cuts a book into sheets. A blank page has no commands, as in a replacement sheet's filling.
fn printed(pages: [List<u8>], size: Int) -> List<List<List<u8>>> {
  var inked =
    pages.map(commands => if commands == page_of([""]) { List<u8>() } else { copy commands })
  while inked.size % size != 0 { inked.push([]) }
  inked.chunks(size).map(sheet => copy sheet)
}

test "swapping the replacements into the old book gives the new one, and wastes no sheet" (
  before: Contents,
  after: Contents,
  size: SmallSheet,
) with scenarios {
  files = [
    ("old", book_of(usual_fonts(), pages_of(before))),
    ("new", book_of(usual_fonts(), pages_of(after))),
  ]
  with_files(files, () => {
    expect run_command("compare old new -p {size} -o out").exit_code == 0
    saved = saved_replacements()
    var stack = printed(pages_of(before), size)
    stack.truncate(saved.page_count.ceil_div(size))
    for sheet in saved.sheets {
      remade = printed(sheet.pages, size)[0]
      if sheet.number == stack.size + 1 {
        stack.push(remade)
      } else {
        expect stack[sheet.number - 1] != remade
        stack[sheet.number - 1] = remade
      }
    }

    expect stack == printed(pages_of(after), size)
  })
}

test "show prints a file of replacements, which can't be compared as if it were a book"
    with scenarios {
  with_editions("a|b|c", "a|b|C", () => {
    expect run_command("compare old new -p 2 -o out").exit_code == 0
    expect run_command("show out")
      == CommandResult { stdout: "Sheet 2\nPage 3\n   1  C\nPage 4 is blank\n" }
    expect run_command("compare old out") == refusal(1, "out: it isn't a typeset book")
    expect run_command("compare old old -o out").exit_code == 0
    expect run_command("show out") == CommandResult { stdout: "No sheets\n" }
  })
}

fn warning(font: Str) -> Text {
  "Warning: {font} has other widths in the new edition, so it may have been redrawn.\n"
}

const nothing_to_do = "No page looks different.\nNo sheet has to be remade.\n"

// Both editions have a page that says "AB", in the font with the given number.
fn expect_warnings(before: [u8], after: [u8], new_number: u64, warnings: Str) {
  files = [
    ("old", book_of(before, [concat([select(0), "AB"])])),
    ("new", book_of(after, [concat([select(new_number), "AB"])])),
  ]
  with_files(files, () => {
    expect run_command("compare old new") == CommandResult { stdout: "{nothing_to_do}{warnings}" }
    expect run_command("compare old old") == CommandResult { stdout: nothing_to_do }
  })
}

fn roman(number: u64, widths: [(Char, u32)]) -> List<u8> { font_with(number, "Roman", 10, widths) }

test "a font with other widths gets a warning, though no page looks different" with scenarios {
  expect_warnings(
    roman(0, [('A', 5), ('B', 5)]),
    roman(0, [('A', 5), ('B', 7)]),
    0,
    warning("Roman 10"),
  )
}

test "other font numbers, and letters or fonts that only one edition lists, get no warning"
    with scenarios {
  expect_warnings(
    roman(0, [('A', 5), ('B', 5), ('C', 5)])
      + roman(1, [('A', 6)])
      + font_with(2, "Bold", 10, [('A', 6)]),
    roman(0, [('A', 6)])
      + roman(1, [('B', 5), ('A', 5), ('D', 9)])
      + font_with(2, "Bold", 12, [('A', 7)]),
    1,
    "",
  )
}

test "a width that only a font's second listing has gets a warning" with scenarios {
  once = roman(0, [('A', 5), ('B', 5)])
  twice = once + roman(1, [('A', 6)])
  (before, after) = each((twice, once), (once, twice))
  expect_warnings(before, after, 0, warning("Roman 10"))
}

test "warnings are in order of code point, and don't print control characters" with scenarios {
  names = ["𝐑", "ﬁ", "é", "b", "Z", "A 1", "A\n\u{1b}", "A"]
  tables = [5, 6].map(width => {
    roman(0, [('A', 5), ('B', 5)])
      + List
        .filled_by(names.size, at => font_with(u64(at + 1), names[at], 1000, [('A', u32(width))]))
        .join([])
  })

  printed = ["A", "A\u{fffd}\u{fffd}", "A 1", "Z", "b", "é", "ﬁ", "𝐑"]
  expect_warnings(tables[0], tables[1], 0, printed.map(name => warning("{name} 1000")).join(""))
}

test "warnings come last, one for each font, and change no sheet" with scenarios {
  old_fonts = roman(0, [('A', 5), ('B', 5), ('C', 5)])
    + font_with(1, "Roman", 9, [('A', 4)])
    + font_with(2, "Italic", 10, [('A', 5)])
    + font_with(3, "Bold", 10, [('A', 6)])
  new_fonts = roman(0, [('A', 5), ('B', 6), ('C', 6)])
    + font_with(1, "Bold", 10, [('A', 6)])
    + font_with(2, "Roman", 9, [('A', 5)])
    + font_with(3, "Italic", 10, [('A', 4)])
  files = [
    ("old", book_of(old_fonts, [page_of(["AB"]), page_of(["A"])])),
    ("new", book_of(new_fonts, [page_of(["AB"]), page_of(["B"])])),
  ]

  with_files(files, () => {
    expect run_command("compare old new -p 1 -o out") == CommandResult {
      stdout: """
        Page 2: words changed
          line 1: "A" became "B"

        1 page looks different: 2.
        Remake 1 of 2 sheets:
          sheet 2, page 2
        Warning: Italic 10 has other widths in the new edition, so it may have been redrawn.
        Warning: Roman 9 has other widths in the new edition, so it may have been redrawn.
        Warning: Roman 10 has other widths in the new edition, so it may have been redrawn.

        """,
    }

    expect saved_replacements().sheets == [format.Sheet { number: 2, pages: [page_of(["B"])] }]
  })
}

test "costs lists each correction under its disturbance, and says who needs each sheet"
    with scenarios {
  before = [
    "check teh oil;every week",
    "keep it dry;and clean",
    "open the valve;start the pump",
    "watch the gauge;note the flow",
    "stop at noon",
    "drain it in wintre",
  ]
  after = [
    "check the oil;every week",
    "keep it dry;and clean",
    "wear your gloves;open the valve",
    "start the pump;watch the gauge",
    "note the flow;stop at noon",
    "drain it in winter",
  ]

  with_editions(before.join("|"), after.join("|"), () => {
    expect run_command("costs old new -p 2") == CommandResult {
      stdout: """
        Disturbance 1 (pages 3-5) needs 2 sheets, 1 for it alone
          page 3, line 1: added "wear your gloves"

        Disturbance 2 (page 1) needs 1 sheet, 1 for it alone
          page 1, line 1: "teh" became "the"

        Disturbance 3 (page 6) needs 1 sheet, 0 for it alone
          page 6, line 1: "wintre" became "winter"

        5 pages look different: 1, 3-6.
        Remake 3 of 3 sheets:
          sheet 1, pages 1-2, for disturbance 2
          sheet 2, pages 3-4, for disturbance 1
          sheet 3, pages 5-6, for disturbances 1, 3

        """,
    }
  })
}

test "costs lists a word that changed pages once, and sums up the heads" with scenarios {
  before = [
    "Pumps 1;;choose a pump;by its lift",
    "Pumps 2;;open the valve;start the motor",
    "Pumps 3;;watch the gauge;note teh flow",
    "Pumps 4;;stop at noon;drain the casing",
  ]
  after = [
    "Pumps 1;;choose a pump;by its lift",
    "Pumps 2;;wear thick gloves;tie back hair",
    "Pumps 3;;lock every gate;warn your crew",
    "Pumps 4;;open the valve;start the motor",
    "Pumps 5;;watch the gauge;note the flow",
    "Pumps 6;;stop at noon;drain the casing",
  ]

  with_editions(before.join("|"), after.join("|"), () => {
    expect run_command("costs old new -p 2") == CommandResult {
      stdout: """
        Disturbance 1 (pages 2-6) needs 3 sheets, 3 for it alone
          page 2, lines 2-3: added "wear thick gloves tie back hair"
          page 3, lines 2-3: added "lock every gate warn your crew"
          page 5, line 3: "teh" became "the", from page 3
          heads or page numbers differ on pages 5-6

        The book had 4 pages, and now has 6.
        5 pages look different: 2-6.
        Remake 3 of 3 sheets:
          sheet 1, pages 1-2, for disturbance 1
          sheet 2, pages 3-4, for disturbance 1
          sheet 3, pages 5-6, for disturbance 1

        """,
    }
  })
}

test "an addition that runs onto a blank page is one disturbance" with scenarios {
  before = ["oil it weekly;with a clean rag", "store it dry", "", "valves can stik;in a frost"]
  after = [
    "oil it daily;with a clean rag",
    "store it dry;under some cover",
    "away from mice",
    "valves can stick;in a frost",
  ]

  with_editions(before.join("|"), after.join("|"), () => {
    expect run_command("costs old new -p 1") == CommandResult {
      stdout: """
        Disturbance 1 (pages 2-3) needs 2 sheets, 2 for it alone
          page 2, line 2: added "under some cover"
          page 3, line 1: added "away from mice"

        Disturbance 2 (page 1) needs 1 sheet, 1 for it alone
          page 1, line 1: "weekly" became "daily"

        Disturbance 3 (page 4) needs 1 sheet, 1 for it alone
          page 4, line 1: "stik" became "stick"

        4 pages look different: 1-4.
        Remake 4 of 4 sheets:
          sheet 1, page 1, for disturbance 2
          sheet 2, page 2, for disturbance 1
          sheet 3, page 3, for disturbance 1
          sheet 4, page 4, for disturbance 3

        """,
    }
  })
}

test "a line that's out of order is a correction, apart from those that it passes" with scenarios {
  before = [
    "choose a pump;by its lift;never run it when dry",
    "open the valve;start the motor",
    "watch the gauge;note teh flow;write it down",
    "keep a log;of each run",
    "stop at noon;drain the casing",
  ]
  after = [
    "choose a pump;by its lift",
    "open the valve;start the motor",
    "watch the gauge;note the flow;write it down",
    "keep a log;of each run",
    "stop at noon;drain the casing;never run it when dry",
  ]

  with_editions(before.join("|"), after.join("|"), () => {
    expect run_command("costs old new -p 2") == CommandResult {
      stdout: """
        Disturbance 1 (pages 1, 5) needs 2 sheets, 2 for it alone
          page 5, line 3 came from page 1, out of order

        Disturbance 2 (page 3) needs 1 sheet, 1 for it alone
          page 3, line 2: "teh" became "the"

        3 pages look different: 1, 3, 5.
        Remake 3 of 3 sheets:
          sheet 1, pages 1-2, for disturbance 1
          sheet 2, pages 3-4, for disturbance 2
          sheet 3, pages 5-6, for disturbance 1

        """,
    }
  })
}

test "a corrected head is one disturbance, and text that only moved is another" with scenarios {
  before = [
    "Pmups;;choose a pump;by its lift",
    "Manual;;open the valve;start the motor",
    "Pmups;;watch the gauge;note the flow",
    "Manual;;keep a log;of each run",
    "Pmups;;stop at noon;drain the casing",
  ]
  after = [
    "Pumps;;choose a pump;by its lift",
    "Manual;;open the valve;start the motor",
    "Pumps;;watch the gauge;note the flow",
    "Manual;;keep a;log of each run",
    "Pumps;;stop at noon;drain the casing",
  ]

  with_editions(before.join("|"), after.join("|"), () => {
    expect run_command("costs old new -p 2") == CommandResult {
      stdout: """
        Disturbance 1 (pages 1, 3, 5) needs 3 sheets, 2 for it alone
          heads or page numbers differ on pages 1, 3, 5

        Disturbance 2 (page 4) needs 1 sheet, 0 for it alone
          text only moved

        4 pages look different: 1, 3-5.
        Remake 3 of 3 sheets:
          sheet 1, pages 1-2, for disturbance 1
          sheet 2, pages 3-4, for disturbances 1-2
          sheet 3, pages 5-6, for disturbance 1

        """,
    }
  })
}

test "costs doesn't count a dropped sheet, and ends with the warnings" with scenarios {
  (typo, mended) =
    (page_of(["check teh oil", "every week"]), page_of(["check the oil", "every week"]))
  kept = page_of(["keep it dry", "and clean"])
  files = [
    ("old", book_of(usual_fonts(), [typo, kept, page_of(["old price list"])])),
    ("new", book_of(usual_fonts() + roman(9, [('z', 6)]), [mended, kept])),
  ]

  with_files(files, () => {
    expect run_command("costs old new -p 2") == CommandResult {
      stdout: """
        Disturbance 1 (page 1) needs 1 sheet, 1 for it alone
          page 1, line 1: "teh" became "the"

        Disturbance 2 (page 3) needs 0 sheets, 0 for it alone
          page 3, old line 1: removed "old price list"

        The book had 3 pages, and now has 2.
        2 pages look different: 1, 3.
        Remake 1 of 1 sheet:
          sheet 1, pages 1-2, for disturbance 1
        Drop 1 sheet, past the end of the new edition:
          sheet 2, pages 3-4
        Warning: Roman 10 has other widths in the new edition, so it may have been redrawn.

        """,
    }
  })
}

test "a new sheet with no changed page is for no disturbance" with scenarios {
  with_editions("check the oil", "check the oil" + "|".repeat(16), () => {
    expect run_command("costs old new") == CommandResult {
      stdout: """
        The book had 1 page, and now has 17.
        No page looks different.
        Remake 1 of 2 sheets:
          sheet 2, pages 17-32, new and blank

        """,
    }

    expect run_command("costs old old") == CommandResult { stdout: nothing_to_do }
  })
}

test "costs fails as compare does, and has no --out" with scenarios {
  with_files([("old", book("check teh oil")), ("new", book("check the oil")), ("bad", [])], () => {
    expect run_command(each("costs old bad", "costs bad new"))
      == refusal(1, "bad: it isn't a typeset book")
    expect run_command("costs old none") == refusal(2, "none: no such file or folder")
    result = run_command("costs old new --pages-per-sheet {each(0, 65_536)}")
    expect result.exit_code == 2 and result.stderr.contains("has to be from 1 to 65,535")

    with_out = run_command("costs old new --out sheets.redo")
    expect (with_out.exit_code, with_out.stdout) == (2, "")
    expect read_file_bytes("sheets.redo") is none
  })
}

test "costs lists a correction to a page's own title" with scenarios {
  before = [
    "Always open the valve;;start the motor;watch the gauge",
    "Check the oil;;use a clean stick;wipe it dry",
    "Drain the tank;;stop at noon;keep a log",
  ].join("|")
  after = before.replace("Always", "Never").replace("Drain", "Fill")

  with_editions(before, after, () => {
    expect run_command("costs old new -p 1") == CommandResult {
      stdout: """
        Disturbance 1 (page 1) needs 1 sheet, 1 for it alone
          page 1, line 1: "Always" became "Never"

        Disturbance 2 (page 3) needs 1 sheet, 1 for it alone
          page 3, line 1: "Drain" became "Fill"

        2 pages look different: 1, 3.
        Remake 2 of 3 sheets:
          sheet 1, page 1, for disturbance 1
          sheet 3, page 3, for disturbance 2

        """,
    }
  })
}

test "costs lists a correction that stands where a page number could" with scenarios {
  before = [
    "Dsoes;;weigh the child;wash your hands;read the label;then give 5 mg",
    "Dsoes;;wait an hour;take the pulse;;If it is slow",
    "Dsoes;;call a doctor;keep a log;;Store it cold",
  ].join("|")
  after = before.replace("Dsoes", "Doses").replace("5", "50")

  with_editions(before, after, () => {
    expect run_command("costs old new -p 1") == CommandResult {
      stdout: """
        Disturbance 1 (pages 2-3) needs 2 sheets, 2 for it alone
          heads or page numbers differ on pages 2-3

        Disturbance 2 (page 1) needs 1 sheet, 1 for it alone
          page 1, line 5: "5" became "50"
          heads or page numbers differ on page 1

        3 pages look different: 1-3.
        Remake 3 of 3 sheets:
          sheet 1, page 1, for disturbance 2
          sheet 2, page 2, for disturbance 1
          sheet 3, page 3, for disturbance 1

        """,
    }
  })
}

const short_text = """
  ba gan bes bi fo du ne but ba ba fit do ber ba du ti be pot; lot ba ba gi pes de be di ba be do
  fo bi be be fa bo ba fon; gu mu be zat git ba bu ti su pas di fes pe bo ku kos fut fu; ku ba bi
  den di be go se pi da do fu bor ga de fi ba ba se; ven la de be fo var bir gi gon be fu ret ki
  fa bi go rot ba; bun dut kur za don ga ka do
  """

// The same, in narrower lines, with the 900 words from "begin" to "end" added.
const long_text = """
  ba gan bes bi fo du ne but ba ba fit do ber ba du ti; be pot lot ba ba gi pes de be di ba be do
  fo bi be; be fa bo ba fon gu mu be zat git ba bu ti su pas di; fes pe begin ko be sir nen fa nu
  be be bo ri be tan; ba be ba bir da fe bu mo di be do bo ba far pu pa; kor de da do di pe ba fa
  gi bu ba se ba ka ba ba be; ba ba ra va da ne fe fo ket bo kar ri ra ba ba ba bu; pur kes for ba
  si bit don dar ba be dar vu len du; lar ba rot kun bu ba go re bu ba bi fas ba pat bi be; ba tut
  los bo ba ni kut ba mi gin fa ke din bi bi no; gu gi bu pat bo po les de ba be ba ba ba bu da du
  pa; po re da nu go ba go bo po vo bi do du bo ba ba zen; za do pa bi so ren bis fa ven nar ba di
  du bi lu ba; zo gir ba ri bi mo ri tit der bu ve ba su di bi bi; be den ba be be be ve ku pa lor
  du ba be ga ta mun; fu be ku nut bu nos lus ki fe ba ba ba lo su zer le; zes di ba ba bo ge vis
  bo bi to de gu ba ger mus bar; par bu ba bo lit fe be ba be do nes kot bat bas be; bor be ge ba
  len ba ku nu mu pu da dar per lu tun; gas ba pe ba nu da ges ba pur ba ba ba ba vis fis; mos be
  re dat tu bi tan va ra bi de bat ga fi mus di; gis ba ge su ba ru bo ma ma ba por bi ba du ba
  ba; ber ba gi kur du dot fet be ba bun gur ger ta fu run; za ber met ba za ko ba bi ta ge ka bo
  ke kis tur gu; ve ba ba ka fen ba ba fo bo ba be do dar be dir ba; bi pe ba bo ba be kus be ti
  mes bi gos bo bis ko bu; kur ro bo ke bo bo per tin be mos ta ba ba do kut; ken bi du nes be ba
  di pu ken kin ba be ba la di nas; lo lo re be let gon far bot be ba da te be kan gir; ru fi ba
  don be fo bat mo bi kis bo di do sa ba mo | fi des da ke sos ba dar fa bo bi be fur be sen ga
  bo; bun ko kun ba ri ba be di bo bi ke zo di fu bot be; zot ba da fat bi bu be tes ket ba gi ba
  ba be se ge; bo ki ba bu ba fas de ta bu di ki bi go bis ba be ba; fi ba ga be ge bi zu dun rut
  fa lar gor bu tus rur; be ban re lu su bi fis to be sis vi ba ba be nu to; nos kos be be ba de
  do da fan lo din gos bes fu di; gi fa pe gen po bi ka fa ba ba du pir se ba mos tu; le ba bo bu
  fi ba me lo mu fo gu ba fen gut gen bet; bi bo ba bur git pas le der fut ba ba ket sut ta lu; de
  gis bo ba din ba ta ne ba do bi dis bor bu ba bu; du li ran bo ba me do za nu go dun be bun be
  fe gu; go ba fa bi bi di di be ra nos ran be be di la ro ku; fi zur sas din bi bet ba put sa nes
  do su bi nes be; ba bi nu gi dis ra bos pit ba ba bo ba gu ti be fo; bi ba bi bi re sun ba fi fa
  me ba ros bi ki di ka; kit lu bu ret be rut pi bi vir gur fu dit ba bi fe; por da zas ki te bot
  ba mur la ba ba der ka nir gon; go di ber tor bo ga ba ba ba da lu got zu set bi ges; bo da go
  zon fa ba da ke ra ba bi be fu de bo fu bar; lu vi di net ba ba ba fe bu be ba bus ba mi sit bi;
  ku kot do mus ba ke bor fi fes van fon fe ri kas ma; ba be lo ba be tas fo vot fon bun di bi ba
  be fo li; ba fa da kir bo fon mu par bi bi fi bi le rin ge be; ba me du ba da den me bu san var
  ba be li bu be din; lur fi set ki me fu dat lot fo fe das fot no be ba; da ba bu da ba ba mo lat
  be to di ba nun ba fe ba bi; bu da ga sor lo du fir fa sa du zo ba be ru za da ba; lo ba de dit
  des fan ba ve ba vat ze bis gis dut ber; nos ba ba si ba din di bar ba go te vu be bi end bo |
  ku kos fut fu ku ba bi den di be go se pi da do fu; bor ga de fi ba ba se ven la de be fo var
  bir gi gon; be fu ret ki fa bi go rot ba bun dut kur za don ga; ka do
  """

test "costs gives a long addition as just its words, a page at a time" with scenarios {
  with_editions(short_text, long_text, () => {
    expect run_command("costs old new") == CommandResult {
      stdout: """
        Disturbance 1 (pages 1-3) needs 1 sheet, 1 for it alone
          page 1, lines 4-30: added "begin ko be sir nen fa ... bo di do sa ba mo" (425 words)
          page 2, lines 1-30: added "fi des da ke sos ba ... go te vu be bi end" (475 words)

        The book had 1 page, and now has 3.
        3 pages look different: 1-3.
        Remake 1 of 1 sheet:
          sheet 1, pages 1-16, for disturbance 1

        """,
    }
  })
}

test "chapters have only moved, though a notice lands where another was" with scenarios {
  notice = "This page is intentionally left blank;;"
  added: List<Str> = [
    "wear thick gloves;tie back your hair;lock every gate",
    "warn the whole crew;check each fuse;lift with care",
  ]
  kept: List<Str> = [
    "choose a pump;by its lift;and by its flow",
    notice,
    "open the valve;start the motor;watch the gauge",
    notice,
    "stop at noon;drain the casing;wipe it dry",
    "keep a log;of each run;for one year",
  ]

  with_editions(numbered(kept), numbered(added + kept), () => {
    expect run_command("costs old new -p 2") == CommandResult {
      stdout: """
        Disturbance 1 (pages 1-3, 5-8) needs 4 sheets, 4 for it alone
          page 1, lines 1-3: added "wear thick gloves tie back your hair lock every gate"
          page 2, lines 1-3: added "warn the whole crew check each fuse lift with care"
          heads or page numbers differ on pages 7-8

        The book had 6 pages, and now has 8.
        7 pages look different: 1-3, 5-8.
        Remake 4 of 4 sheets:
          sheet 1, pages 1-2, for disturbance 1
          sheet 2, pages 3-4, for disturbance 1
          sheet 3, pages 5-6, for disturbance 1
          sheet 4, pages 7-8, for disturbance 1

        """,
    }

    expect run_command("costs new old -p 2") == CommandResult {
      stdout: """
        Disturbance 1 (pages 1-3, 5-8) needs 3 sheets, 3 for it alone
          page 1, old lines 1-3: removed "wear thick gloves tie back your hair lock every gate"
          page 2, old lines 1-3: removed "warn the whole crew check each fuse lift with care"
          heads or page numbers differ on pages 7-8

        The book had 8 pages, and now has 6.
        7 pages look different: 1-3, 5-8.
        Remake 3 of 3 sheets:
          sheet 1, pages 1-2, for disturbance 1
          sheet 2, pages 3-4, for disturbance 1
          sheet 3, pages 5-6, for disturbance 1
        Drop 1 sheet, past the end of the new edition:
          sheet 4, pages 7-8

        """,
    }

    expect not run_command("compare old new").stdout.contains("Page 4")
  })
}

test "a page number that goes hasn't become another page's head" with scenarios {
  start = "Pumps;;choose a pump;by its lift;;;1|Pumps;;open the valve;start the motor;;;2"
  before = "{start}|;;watch the gauge;note the flow;;;3|;;stop at noon;;;;4"
  after = "{start}|Valves;;watch the gauge note;the flow stop at noon;;;3|"

  with_editions(before, after, () => {
    expect run_command("compare old new") == CommandResult {
      stdout: """
        Page 3: words changed
          line 1: added "Valves"
          lines 2-3 reflowed

        Page 4: words changed
          old line 2: removed "4"
          3 words moved back to page 3

        2 pages look different: 3-4.
        Remake 1 of 1 sheet:
          sheet 1, pages 1-16

        """,
    }
  })
}
