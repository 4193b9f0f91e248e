// Runs `costs`, and checks all that it prints.
import server/scenarios { CommandResult, read_file_bytes, run_command }
import ./layouts { numbered }
import ./main { nothing_to_do, refusal, with_editions, with_files }
import ./typesetter { book, book_of, font_with, page_of, usual_fonts }

test "costs lists each correction under its disturbance, and says who needs each sheet"
    with scenarios {
  before = [
    "check teh oil;every week",
    "keep it dry;and clean",
    "open the valve;start the pump",
    "watch the gauge;note the flow",
    "stop at noon",
    "drain it in wintre",
  ]
  after = [
    "check the oil;every week",
    "keep it dry;and clean",
    "wear your gloves;open the valve",
    "start the pump;watch the gauge",
    "note the flow;stop at noon",
    "drain it in winter",
  ]

  with_editions(before.join("|"), after.join("|"), () => {
    expect run_command("costs old new -p 2") == CommandResult {
      stdout: """
        Disturbance 1 (pages 3-5) needs 2 sheets, 1 for it alone
          page 3, line 1: added "wear your gloves"

        Disturbance 2 (page 1) needs 1 sheet, 1 for it alone
          page 1, line 1: "teh" became "the"

        Disturbance 3 (page 6) needs 1 sheet, 0 for it alone
          page 6, line 1: "wintre" became "winter"

        5 pages look different: 1, 3-6.
        Remake 3 of 3 sheets:
          sheet 1, pages 1-2, for disturbance 2
          sheet 2, pages 3-4, for disturbance 1
          sheet 3, pages 5-6, for disturbances 1, 3

        """,
    }
  })
}

test "costs lists a word that changed pages once, and sums up the heads" with scenarios {
  before = [
    "Pumps 1;;choose a pump;by its lift",
    "Pumps 2;;open the valve;start the motor",
    "Pumps 3;;watch the gauge;note teh flow",
    "Pumps 4;;stop at noon;drain the casing",
  ]
  after = [
    "Pumps 1;;choose a pump;by its lift",
    "Pumps 2;;wear thick gloves;tie back hair",
    "Pumps 3;;lock every gate;warn your crew",
    "Pumps 4;;open the valve;start the motor",
    "Pumps 5;;watch the gauge;note the flow",
    "Pumps 6;;stop at noon;drain the casing",
  ]

  with_editions(before.join("|"), after.join("|"), () => {
    expect run_command("costs old new -p 2") == CommandResult {
      stdout: """
        Disturbance 1 (pages 2-6) needs 3 sheets, 3 for it alone
          page 2, lines 2-3: added "wear thick gloves tie back hair"
          page 3, lines 2-3: added "lock every gate warn your crew"
          page 5, line 3: "teh" became "the", from page 3
          heads or page numbers differ on pages 5-6

        The book had 4 pages, and now has 6.
        5 pages look different: 2-6.
        Remake 3 of 3 sheets:
          sheet 1, pages 1-2, for disturbance 1
          sheet 2, pages 3-4, for disturbance 1
          sheet 3, pages 5-6, for disturbance 1

        """,
    }
  })
}

test "an addition that runs onto a blank page is one disturbance" with scenarios {
  before = ["oil it weekly;with a clean rag", "store it dry", "", "valves can stik;in a frost"]
  after = [
    "oil it daily;with a clean rag",
    "store it dry;under some cover",
    "away from mice",
    "valves can stick;in a frost",
  ]

  with_editions(before.join("|"), after.join("|"), () => {
    expect run_command("costs old new -p 1") == CommandResult {
      stdout: """
        Disturbance 1 (pages 2-3) needs 2 sheets, 2 for it alone
          page 2, line 2: added "under some cover"
          page 3, line 1: added "away from mice"

        Disturbance 2 (page 1) needs 1 sheet, 1 for it alone
          page 1, line 1: "weekly" became "daily"

        Disturbance 3 (page 4) needs 1 sheet, 1 for it alone
          page 4, line 1: "stik" became "stick"

        4 pages look different: 1-4.
        Remake 4 of 4 sheets:
          sheet 1, page 1, for disturbance 2
          sheet 2, page 2, for disturbance 1
          sheet 3, page 3, for disturbance 1
          sheet 4, page 4, for disturbance 3

        """,
    }
  })
}

test "a line that's out of order is a correction, apart from those that it passes" with scenarios {
  before = [
    "choose a pump;by its lift;never run it when dry",
    "open the valve;start the motor",
    "watch the gauge;note teh flow;write it down",
    "keep a log;of each run",
    "stop at noon;drain the casing",
  ]
  after = [
    "choose a pump;by its lift",
    "open the valve;start the motor",
    "watch the gauge;note the flow;write it down",
    "keep a log;of each run",
    "stop at noon;drain the casing;never run it when dry",
  ]

  with_editions(before.join("|"), after.join("|"), () => {
    expect run_command("costs old new -p 2") == CommandResult {
      stdout: """
        Disturbance 1 (pages 1, 5) needs 2 sheets, 2 for it alone
          page 5, line 3 came from page 1, out of order

        Disturbance 2 (page 3) needs 1 sheet, 1 for it alone
          page 3, line 2: "teh" became "the"

        3 pages look different: 1, 3, 5.
        Remake 3 of 3 sheets:
          sheet 1, pages 1-2, for disturbance 1
          sheet 2, pages 3-4, for disturbance 2
          sheet 3, pages 5-6, for disturbance 1

        """,
    }
  })
}

test "a corrected head is one disturbance, and text that only moved is another" with scenarios {
  before = [
    "Pmups;;choose a pump;by its lift",
    "Manual;;open the valve;start the motor",
    "Pmups;;watch the gauge;note the flow",
    "Manual;;keep a log;of each run",
    "Pmups;;stop at noon;drain the casing",
  ]
  after = [
    "Pumps;;choose a pump;by its lift",
    "Manual;;open the valve;start the motor",
    "Pumps;;watch the gauge;note the flow",
    "Manual;;keep a;log of each run",
    "Pumps;;stop at noon;drain the casing",
  ]

  with_editions(before.join("|"), after.join("|"), () => {
    expect run_command("costs old new -p 2") == CommandResult {
      stdout: """
        Disturbance 1 (pages 1, 3, 5) needs 3 sheets, 2 for it alone
          heads or page numbers differ on pages 1, 3, 5

        Disturbance 2 (page 4) needs 1 sheet, 0 for it alone
          text only moved

        4 pages look different: 1, 3-5.
        Remake 3 of 3 sheets:
          sheet 1, pages 1-2, for disturbance 1
          sheet 2, pages 3-4, for disturbances 1-2
          sheet 3, pages 5-6, for disturbance 1

        """,
    }
  })
}

test "costs doesn't count a dropped sheet, and ends with the warnings" with scenarios {
  (typo, mended) =
    (page_of(["check teh oil", "every week"]), page_of(["check the oil", "every week"]))
  kept = page_of(["keep it dry", "and clean"])
  files = [
    ("old", book_of(usual_fonts(), [typo, kept, page_of(["old price list"])])),
    ("new", book_of(usual_fonts() + font_with(9, "Roman", 10, [('z', 6)]), [mended, kept])),
  ]

  with_files(files, () => {
    expect run_command("costs old new -p 2") == CommandResult {
      stdout: """
        Disturbance 1 (page 1) needs 1 sheet, 1 for it alone
          page 1, line 1: "teh" became "the"

        Disturbance 2 (page 3) needs 0 sheets, 0 for it alone
          page 3, old line 1: removed "old price list"

        The book had 3 pages, and now has 2.
        2 pages look different: 1, 3.
        Remake 1 of 1 sheet:
          sheet 1, pages 1-2, for disturbance 1
        Drop 1 sheet, past the end of the new edition:
          sheet 2, pages 3-4
        Warning: Roman 10 has other widths in the new edition, so it may have been redrawn.

        """,
    }
  })
}

test "a new sheet with no changed page is for no disturbance" with scenarios {
  with_editions("check the oil", "check the oil" + "|".repeat(16), () => {
    expect run_command("costs old new") == CommandResult {
      stdout: """
        The book had 1 page, and now has 17.
        No page looks different.
        Remake 1 of 2 sheets:
          sheet 2, pages 17-32, new and blank

        """,
    }

    expect run_command("costs old old") == CommandResult { stdout: nothing_to_do }
  })
}

test "costs fails as compare does, and has no --out" with scenarios {
  with_files([("old", book("check teh oil")), ("new", book("check the oil")), ("bad", [])], () => {
    expect run_command(each("costs old bad", "costs bad new"))
      == refusal(1, "bad: it isn't a typeset book")
    expect run_command("costs old none") == refusal(2, "none: no such file or folder")
    result = run_command("costs old new --pages-per-sheet {each(0, 65_536)}")
    expect result.exit_code == 2 and result.stderr.contains("has to be from 1 to 65,535")

    with_out = run_command("costs old new --out sheets.redo")
    expect (with_out.exit_code, with_out.stdout) == (2, "")
    expect read_file_bytes("sheets.redo") is none
  })
}

test "costs lists a correction to a page's own title" with scenarios {
  before = [
    "Always open the valve;;start the motor;watch the gauge",
    "Check the oil;;use a clean stick;wipe it dry",
    "Drain the tank;;stop at noon;keep a log",
  ].join("|")
  after = before.replace("Always", "Never").replace("Drain", "Fill")

  with_editions(before, after, () => {
    expect run_command("costs old new -p 1") == CommandResult {
      stdout: """
        Disturbance 1 (page 1) needs 1 sheet, 1 for it alone
          page 1, line 1: "Always" became "Never"

        Disturbance 2 (page 3) needs 1 sheet, 1 for it alone
          page 3, line 1: "Drain" became "Fill"

        2 pages look different: 1, 3.
        Remake 2 of 3 sheets:
          sheet 1, page 1, for disturbance 1
          sheet 3, page 3, for disturbance 2

        """,
    }
  })
}

test "costs lists a correction that stands where a page number could" with scenarios {
  before = [
    "Dsoes;;weigh the child;wash your hands;read the label;then give 5 mg",
    "Dsoes;;wait an hour;take the pulse;;If it is slow",
    "Dsoes;;call a doctor;keep a log;;Store it cold",
  ].join("|")
  after = before.replace("Dsoes", "Doses").replace("5", "50")

  with_editions(before, after, () => {
    expect run_command("costs old new -p 1") == CommandResult {
      stdout: """
        Disturbance 1 (pages 2-3) needs 2 sheets, 2 for it alone
          heads or page numbers differ on pages 2-3

        Disturbance 2 (page 1) needs 1 sheet, 1 for it alone
          page 1, line 5: "5" became "50"
          heads or page numbers differ on page 1

        3 pages look different: 1-3.
        Remake 3 of 3 sheets:
          sheet 1, page 1, for disturbance 2
          sheet 2, page 2, for disturbance 1
          sheet 3, page 3, for disturbance 1

        """,
    }
  })
}

// The long text is the short one in narrower lines, with the 900 words from "begin" to "end" added.
const short_text: Str = embed "test_data/short_text.txt"
const long_text: Str = embed "test_data/long_text.txt"

test "costs gives a long addition as just its words, a page at a time" with scenarios {
  with_editions(short_text, long_text, () => {
    expect run_command("costs old new") == CommandResult {
      stdout: """
        Disturbance 1 (pages 1-3) needs 1 sheet, 1 for it alone
          page 1, lines 4-30: added "begin ko be sir nen fa ... bo di do sa ba mo" (425 words)
          page 2, lines 1-30: added "fi des da ke sos ba ... go te vu be bi end" (475 words)

        The book had 1 page, and now has 3.
        3 pages look different: 1-3.
        Remake 1 of 1 sheet:
          sheet 1, pages 1-16, for disturbance 1

        """,
    }
  })
}

test "chapters have only moved, though a notice lands where another was" with scenarios {
  notice = "This page is intentionally left blank;;"
  added: List<Str> = [
    "wear thick gloves;tie back your hair;lock every gate",
    "warn the whole crew;check each fuse;lift with care",
  ]
  kept: List<Str> = [
    "choose a pump;by its lift;and by its flow",
    notice,
    "open the valve;start the motor;watch the gauge",
    notice,
    "stop at noon;drain the casing;wipe it dry",
    "keep a log;of each run;for one year",
  ]

  with_editions(numbered(kept), numbered(added + kept), () => {
    expect run_command("costs old new -p 2") == CommandResult {
      stdout: """
        Disturbance 1 (pages 1-3, 5-8) needs 4 sheets, 4 for it alone
          page 1, lines 1-3: added "wear thick gloves tie back your hair lock every gate"
          page 2, lines 1-3: added "warn the whole crew check each fuse lift with care"
          heads or page numbers differ on pages 7-8

        The book had 6 pages, and now has 8.
        7 pages look different: 1-3, 5-8.
        Remake 4 of 4 sheets:
          sheet 1, pages 1-2, for disturbance 1
          sheet 2, pages 3-4, for disturbance 1
          sheet 3, pages 5-6, for disturbance 1
          sheet 4, pages 7-8, for disturbance 1

        """,
    }

    expect run_command("costs new old -p 2") == CommandResult {
      stdout: """
        Disturbance 1 (pages 1-3, 5-8) needs 3 sheets, 3 for it alone
          page 1, old lines 1-3: removed "wear thick gloves tie back your hair lock every gate"
          page 2, old lines 1-3: removed "warn the whole crew check each fuse lift with care"
          heads or page numbers differ on pages 7-8

        The book had 8 pages, and now has 6.
        7 pages look different: 1-3, 5-8.
        Remake 3 of 3 sheets:
          sheet 1, pages 1-2, for disturbance 1
          sheet 2, pages 3-4, for disturbance 1
          sheet 3, pages 5-6, for disturbance 1
        Drop 1 sheet, past the end of the new edition:
          sheet 4, pages 7-8

        """,
    }

    expect not run_command("compare old new").stdout.contains("Page 4")
  })
}

test "an added chapter's notice isn't listed if its page looks the same" with scenarios {
  notice = "this page is left blank"
  before = "choose a pump;by its lift|{notice}|open the valve;start the motor|{notice}"
  after = "wear thick gloves;tie back hair|{notice}|{before}"
  with_editions(before, after, () => {
    expect run_command("costs old new -p 2") == CommandResult {
      stdout: """
        Disturbance 1 (pages 1, 3, 5-6) needs 3 sheets, 3 for it alone
          page 1, lines 1-2: added "wear thick gloves tie back hair"

        The book had 4 pages, and now has 6.
        4 pages look different: 1, 3, 5-6.
        Remake 3 of 3 sheets:
          sheet 1, pages 1-2, for disturbance 1
          sheet 2, pages 3-4, for disturbance 1
          sheet 3, pages 5-6, for disturbance 1

        """,
    }
  })
}

test "of the heads that an edition adds, only one that doesn't recur is listed" with scenarios {
  before = [
    ";;choose a pump;by its lift",
    ";;open the valve;start the motor",
    ";;stop at noon;drain the casing",
  ].join("|")
  after = [
    "Pumps;;choose a pump;by its lift",
    "Valves;;open the valve;start the motor",
    "Pumps;;stop at noon;drain the casing",
  ].join("|")
  with_editions(before, after, () => {
    expect run_command("costs old new -p 1") == CommandResult {
      stdout: """
        Disturbance 1 (pages 1, 3) needs 2 sheets, 2 for it alone
          heads or page numbers differ on pages 1, 3

        Disturbance 2 (page 2) needs 1 sheet, 1 for it alone
          page 2, line 1: added "Valves"

        3 pages look different: 1-3.
        Remake 3 of 3 sheets:
          sheet 1, page 1, for disturbance 1
          sheet 2, page 2, for disturbance 2
          sheet 3, page 3, for disturbance 1

        """,
    }
  })
}
