// These tests run the real main on a simulated machine.
import server/scenarios { CommandResult, run_command, write_file }
import ./typesetter { book, book_of, select, usual_fonts }

fn with_files(files: [(Str, List<u8>)], scene: fn()) {
  scenarios.run(main, autostart: false, () => {
    for (name, contents) in files { write_file(name, contents) }
    scene()
  })
}

fn refusal(exit_code: Int, message: Str) -> CommandResult {
  CommandResult { exit_code, stderr: "reprint: {message}\n" }
}

test "show prints each page's lines" with scenarios {
  with_files([("a", book("one two;café||x^2"))], () => {
    expect run_command("show a") == CommandResult {
      stdout: "Page 1\n   1  one two\n   2  café\nPage 2 is blank\nPage 3\n   1  x2\n",
    }
  })
}

test "a file that's missing or isn't a sound book is refused, with the reason" with scenarios {
  files = [
    ("text", copy "hello".bytes),
    ("cut", copy book("one")[..100]),
    ("fonts", book_of(usual_fonts() + usual_fonts(), [])),
    ("command", book_of(usual_fonts(), [[], select(0) + select(9)])),
  ]

  with_files(files, () => {
    expect run_command("show none") == refusal(2, "none: no such file or folder")
    expect run_command("show text") == refusal(1, "text: it isn't a typeset book")
    expect run_command("show cut")
      == refusal(1, "cut: its checksum is wrong, so it's damaged or cut short")
    expect run_command("show fonts") == refusal(1, "fonts: two fonts have the same number")
    expect run_command("show command")
      == refusal(1, "command: page 2, byte 2: the font table has no such font")
  })
}
