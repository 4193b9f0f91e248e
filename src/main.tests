// Runs the real main on a simulated machine. out_file.tests, warnings.tests and costs_command.tests
// do too, with the helpers that are here.
import server/scenarios { CommandResult, read_file_bytes, run_command, write_file }
import ./typesetter { book, book_of, down, font, page_of, right, select, set, usual_fonts }

pub fn with_files(files: [(Str, List<u8>)], scene: fn()) {
  scenarios.run(main, autostart: false, () => {
    for (name, contents) in files { write_file(name, contents) }
    scene()
  })
}

pub fn refusal(exit_code: Int, message: Str) -> CommandResult {
  CommandResult { exit_code, stderr: "reprint: {message}\n" }
}

pub fn with_editions(before: Str, after: Str, scene: fn()) {
  with_files([("old", book(before)), ("new", book(after))], scene)
}

pub fn saved_replacements() -> format.Replacements {
  format.decode_replacements(read_file_bytes("out") else panic("nothing was saved"))
}

pub const nothing_to_do = "No page looks different.\nNo sheet has to be remade.\n"

test "show prints each page's lines" with scenarios {
  with_files([("a", book("one two;café||x^2"))], () => {
    expect run_command("show a") == CommandResult {
      stdout: "Page 1\n   1  one two\n   2  café\nPage 2 is blank\nPage 3\n   1  x2\n",
    }
  })
}

test "a file that's missing or isn't a sound book is refused, with the reason" with scenarios {
  files = [
    ("text", copy "hello".bytes),
    ("cut", copy book("one")[..100]),
    ("fonts", book_of(usual_fonts() + usual_fonts(), [])),
    ("command", book_of(usual_fonts(), [[], select(0) + select(9)])),
  ]

  with_files(files, () => {
    expect run_command("show none") == refusal(2, "none: no such file or folder")
    expect run_command("show text") == refusal(1, "text: it isn't a typeset book")
    expect run_command("show cut")
      == refusal(1, "cut: its checksum is wrong, so it's damaged or cut short")
    expect run_command("show fonts") == refusal(1, "fonts: two fonts have the same number")
    expect run_command("show command")
      == refusal(1, "command: page 2, byte 2: the font table has no such font")
  })
}

test "editions that look the same need nothing" with scenarios {
  with_editions("a|b", "a|b", () => {
    expect run_command("compare old new") == CommandResult { stdout: nothing_to_do }
  })
}

test "compare lists the changed pages, and the sheets to remake and to drop" with scenarios {
  with_editions("a|b|c|d|e|f|g", "a|B|c|d|e", () => {
    expect run_command("compare old new -p 2") == CommandResult {
      stdout: """
        Page 2: words changed
          line 1: "b" became "B"

        Page 6: words changed
          old line 1: removed "f"

        Page 7: words changed
          old line 1: removed "g"

        The book had 7 pages, and now has 5.
        3 pages look different: 2, 6-7.
        Remake 2 of 3 sheets:
          sheet 1, pages 1-2
          sheet 3, pages 5-6
        Drop 1 sheet, past the end of the new edition:
          sheet 4, pages 7-8

        """,
    }

    expect run_command("compare old new").stdout.ends_with("1 of 1 sheet:\n  sheet 1, pages 1-16\n")
  })
}

test "compare refuses a damaged edition, or a sheet of an impossible size" with scenarios {
  with_files([("good", book("a")), ("bad", [])], () => {
    expect run_command(each("compare good bad", "compare bad good"))
      == refusal(1, "bad: it isn't a typeset book")
    result = run_command("compare good good -p {each(0, -1, 65_536)}")
    expect result.exit_code == 2 and result.stderr.contains("has to be from 1 to 65,535")
  })
}

test "a replacement sheet has its unchanged pages too, and is filled with blank ones"
    with scenarios {
  with_editions("a|b|c|d|e", "a|B|c|d|E", () => {
    expect run_command("compare old new -p 2 -o out").exit_code == 0
    expect saved_replacements() == format.Replacements {
      font_table: usual_fonts(),
      pages_per_sheet: 2,
      page_count: 5,
      sheets: [
        format.Sheet { number: 1, pages: [page_of(["a"]), page_of(["B"])] },
        format.Sheet { number: 3, pages: [page_of(["E"]), []] },
      ],
    }

    expect run_command("compare new new -o out").exit_code == 0
    expect saved_replacements().sheets.is_empty()
  })
}

table Content | line: Str {
  blank       | ""
  plain       | "a"
  other       | "b"
}

type Contents = List<Content> where it.size <= 9
type SmallSheet = Int where 1 <= it <= 4

fn pages_of(contents: [Content]) -> List<List<u8>> {
  contents.map(content => page_of([content.line]))
}

// Cuts a book into sheets. A blank page has no commands, as in a replacement sheet's filling.
fn printed(pages: [List<u8>], size: Int) -> List<List<List<u8>>> {
  var inked =
    pages.map(commands => if commands == page_of([""]) { List<u8>() } else { copy commands })
  while inked.size % size != 0 { inked.push([]) }
  inked.chunks(size).map(sheet => copy sheet)
}

test "swapping the replacements into the old book gives the new one, and wastes no sheet" (
  before: Contents,
  after: Contents,
  size: SmallSheet,
) with scenarios {
  files = [
    ("old", book_of(usual_fonts(), pages_of(before))),
    ("new", book_of(usual_fonts(), pages_of(after))),
  ]
  with_files(files, () => {
    expect run_command("compare old new -p {size} -o out").exit_code == 0
    saved = saved_replacements()
    var stack = printed(pages_of(before), size)
    stack.truncate(saved.page_count.ceil_div(size))
    for sheet in saved.sheets {
      remade = printed(sheet.pages, size)[0]
      if sheet.number == stack.size + 1 {
        stack.push(remade)
      } else {
        expect stack[sheet.number - 1] != remade
        stack[sheet.number - 1] = remade
      }
    }

    expect stack == printed(pages_of(after), size)
  })
}

test "show prints a file of replacements, which can't be compared as if it were a book"
    with scenarios {
  with_editions("a|b|c", "a|b|C", () => {
    expect run_command("compare old new -p 2 -o out").exit_code == 0
    expect run_command("show out")
      == CommandResult { stdout: "Sheet 2\nPage 3\n   1  C\nPage 4 is blank\n" }
    expect run_command("compare old out") == refusal(1, "out: it isn't a typeset book")
    expect run_command("compare old old -o out").exit_code == 0
    expect run_command("show out") == CommandResult { stdout: "No sheets\n" }
  })
}

test "a page number that goes hasn't become another page's head" with scenarios {
  start = "Pumps;;choose a pump;by its lift;;;1|Pumps;;open the valve;start the motor;;;2"
  before = "{start}|;;watch the gauge;note the flow;;;3|;;stop at noon;;;;4"
  after = "{start}|Valves;;watch the gauge note;the flow stop at noon;;;3|"

  with_editions(before, after, () => {
    expect run_command("compare old new") == CommandResult {
      stdout: """
        Page 3: words changed
          line 1: added "Valves"
          lines 2-3 reflowed

        Page 4: words changed
          old line 2: removed "4"
          3 words moved back to page 3

        2 pages look different: 3-4.
        Remake 1 of 1 sheet:
          sheet 1, pages 1-16

        """,
    }
  })
}

test "compare says how a word is set differently" with scenarios {
  before = "Never run it dry;keep it clean;let x^2"
  after = "/Never run it dry;keep it clean;let x_2"
  with_editions(before, after, () => {
    expect run_command("compare old new") == CommandResult {
      stdout: """
        Page 1: words changed
          line 1: "Never" went from Roman 10 to Italic 10
          line 3: "x2" has letters raised, lowered or in another font

        1 page looks different: 1.
        Remake 1 of 1 sheet:
          sheet 1, pages 1-16

        """,
    }
  })
}

test "other commands and font numbers change no page, but a move of one unit does" with scenarios {
  // The second line is set first, the first is set in pieces, and "open" is struck twice.
  pieces = [(24, 0, "start the pump"), (12, 43, "valve"), (12, 0, "open the"), (12, 0, "open")]
  shuffled = pieces.flat_map(((y, x, words)) => {
    typesetter.save
      + select(7)
      + right(x)
      + down(y)
      + concat([words]).replace(" ", right(4))
      + typesetter.restore
  })

  new_fonts = usual_fonts() + font(7, "Roman", 10)
  files = [
    ("old", book("open the valve;start the pump|check the oil")),
    ("new", book_of(new_fonts, [shuffled, page_of(["~check the oil"])])),
  ]

  with_files(files, () => {
    expect run_command("compare old new -p 1") == CommandResult {
      stdout: """
        Page 2: text only moved
          line 1 slid right 1

        1 page looks different: 2.
        Remake 1 of 2 sheets:
          sheet 2, page 2

        """,
    }
  })
}

test "a line spills past a footnote, a page number and a head" with scenarios {
  note = "_1 _see _the _manual"
  before = [
    "Pumps;;open the main valve;start the pump motor;watch the oil gauge;{note};;1",
    "Pumps;;note the water flow;stop it at noon;;;;2",
  ].join("|")
  after = [
    "Pumps;;wear your thick gloves;open the main valve;start the pump motor;{note};;1",
    "Pumps;;watch the oil gauge;note the water flow;stop it at noon;;;2",
  ].join("|")
  with_editions(before, after, () => {
    expect run_command("compare old new") == CommandResult {
      stdout: """
        Page 1: words changed
          line 2: added "wear your thick gloves"
          lines 3-4 slid down 12
          old line 4 spilled onto page 2

        Page 2: text only moved
          line 2 came from page 1
          lines 3-4 slid down 12

        2 pages look different: 1-2.
        Remake 1 of 1 sheet:
          sheet 1, pages 1-16

        """,
    }
  })
}

test "compare reports swapped lines, and a page that's cut" with scenarios {
  before = "open the valve;start the motor;watch the gauge;wear thick gloves;tie back hair"
    + "|old price list"
  after = "wear thick gloves;tie back hair;open the valve;start the motor;watch the gauge"
  with_editions(before, after, () => {
    expect run_command("compare old new -p 1") == CommandResult {
      stdout: """
        Page 1: lines changed order
          lines 1-2 slid up 36, out of order
          lines 3-5 slid down 24

        Page 2: words changed
          old line 1: removed "old price list"

        The book had 2 pages, and now has 1.
        2 pages look different: 1-2.
        Remake 1 of 1 sheet:
          sheet 1, page 1
        Drop 1 sheet, past the end of the new edition:
          sheet 2, page 2

        """,
    }
  })
}

test "an edition with one wrong byte isn't compared" with scenarios {
  damaged = book("check teh oil").replace(set('k'), set('t'))
  with_files([("old", book("check teh oil")), ("new", damaged)], () => {
    expect run_command("compare old new")
      == refusal(1, "new: its checksum is wrong, so it's damaged or cut short")
  })
}
