# reprint

Before a second printing, `reprint` compares two editions of a typeset book. It finds the pages that really look different, tells changed words from lines that only slid or spilled, lists the sheets that have to be remade, and writes them to a file. FORMAT.md describes the books and that file.

## Running it

Build it with `stet build`, which writes tmp/main. Then compare the two sample editions:

    tmp/main compare examples/first.book examples/second.book --pages-per-sheet 2 --out tmp/sheets.redo

    Page 1: words changed
      line 4: "teh" became "the"
      lines 5-6: "tank." became "tank, in the driest month of ... year, when the water is lowest." (13 words)
      line 7 slid down 1200
      old line 7 spilled onto page 2

    Page 2: text only moved
      line 2 came from page 1
      lines 3-4 slid down 1200

    Page 5: words changed
      line 4: "Never" went from Roman 1000 to Italic 1000

    3 pages look different: 1-2, 5.
    Remake 2 of 3 sheets:
      sheet 1, pages 1-2
      sheet 3, pages 5-6

A sheet holds 16 pages unless you say otherwise, and without `--out` nothing is written. Distances are in the typesetter's units. An "old line" is counted on the old edition's page, and any other on the new one's. To see the numbered lines of a book, or what's in a file of replacements:

    tmp/main show tmp/sheets.redo

The exit code is 0 whether or not the editions differ. It's 1 for a damaged book, 2 for a wrong command line or a file that can't be read, and 3 if the output couldn't be written.

Two editions of 1,400 pages take about a second, and about 700 MB of memory.

## What's proved

Once the pages have been resolved into marks:

- A page is counted as changed exactly when one edition has a mark on it that the other lacks. A mark is a letter, a font's name and size, and an exact position.
- Each page of the new edition is on a sheet that's remade, or already looks right on an old sheet. Any old ink past the end of the new edition is on a sheet that's remade or dropped.
- A sheet is only remade if it has a changed page or the old edition didn't have it. It's dropped exactly when only the old edition has it.

About the files:

- The replacements that are gathered for those sheets have every page of each, in order and byte for byte, with the new edition's fonts. Their file reads back as exactly what was put in it.
- A book is only accepted if its checksum is right.
- A move is exact, or is refused if it would leave the 32-bit range.

## What's only tested

- Reading a book's fonts and pages, and running their commands, against worked examples, a simple model and a separate typesetter (test/typesetter.py).
- Finding lines and words, telling changed words from moved text, and the wording of the report. These go by spacing, so an odd layout can make them wrong (see NOTES.md), but they have no say in which sheets are remade.
- That the command joins the proved parts rightly, so that swapping its replacements into the old book gives the new one.
- That an edition is never overwritten, and that a crash or a power cut never leaves half a file.

That every changed page has an explanation is checked on every run.
