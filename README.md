# reprint

`reprint` is a command for an author who has corrected her book before a second printing. A book is printed on sheets that each hold several pages, and one small correction can push text onto many later pages. `reprint` compares the two editions, and tells her which pages really look different, whether their words changed or only moved, and which sheets have to be remade. It can write those sheets to a file for the printer, and say which corrections cost which sheets.

It reads the binary files that her typesetter writes. FORMAT.md describes those, and the file of replacement sheets.

## Comparing two editions

Build the program, which writes tmp/main, and compare the two sample editions. The old one comes first.

    stet build
    tmp/main compare examples/first.book examples/second.book --pages-per-sheet 2 --out tmp/sheets.redo

It prints this report:

    Page 1: words changed
      line 4: "teh" became "the"
      lines 5-6: "tank." became "tank, in the driest month of ... year, when the water is lowest." (13 words)
      line 7 slid down 1200
      old line 7 spilled onto page 2

    Page 2: text only moved
      line 2 came from page 1
      lines 3-4 slid down 1200

    Page 5: words changed
      line 4: "Never" went from Roman 1000 to Italic 1000

    3 pages look different: 1-2, 5.
    Remake 2 of 3 sheets:
      sheet 1, pages 1-2
      sheet 3, pages 5-6

The report explains each page that looks different, and then lists the sheets to remake. Distances are in the typesetter's units. An "old line" is counted on the old edition's page, and any other line on the new one's.

A sheet holds 16 pages unless you give `--pages-per-sheet`. `--out` names the file for the replacement sheets, and without it nothing is written. If that file is already there, [its earlier version is kept](#the-old-file).

`show` prints the numbered lines of a book, or of a file of replacements:

    tmp/main show tmp/sheets.redo

Two editions of 1,400 pages take about two seconds to compare, and about 1 GB of memory.

## Finding what each correction costs

`costs` leaves out the lines that only slid or spilled, and shows which corrections to take back to save sheets:

    tmp/main costs examples/first.book examples/second.book --pages-per-sheet 2

It prints this report:

    Disturbance 1 (pages 1-2) needs 1 sheet, 1 for it alone
      page 1, line 4: "teh" became "the"
      page 1, lines 5-6: "tank." became "tank, in the driest month of ... year, when the water is lowest." (13 words)

    Disturbance 2 (page 5) needs 1 sheet, 1 for it alone
      page 5, line 4: "Never" went from Roman 1000 to Italic 1000

    3 pages look different: 1-2, 5.
    Remake 2 of 3 sheets:
      sheet 1, pages 1-2, for disturbance 1
      sheet 3, pages 5-6, for disturbance 2

A *correction* is whatever `compare` reports as changed words or as out of order. Running heads and page numbers aren't text, and one line gives the pages where they differ. But the pages can't always tell a head from text, so changed words are only left out if each line that holds them, old and new, *recurs*. That means that, apart from its digits, it's also on that baseline of another page, in either edition.

A *disturbance* is a group of changed pages, which are joined by four rules:

1. If text went in order from one page to another, both are joined, and so is every changed page between.
2. The same goes for a correction that runs over a page break, with no unchanged word inside it, footnotes aside.
3. Lines that are out of order join only the page that they left and the one that they reached.
4. The remaining pages on which only a head or a page number differs are joined, however far apart.

Groups that share a page are one disturbance, and any other changed page is one by itself. It needs each sheet to be remade that holds one of its pages, and needs it alone if no other does. The one that needs most sheets alone comes first, then the one that needs most, and then the one with the lowest page. A new sheet with no changed page is "new and blank".

`costs` takes about as long as `compare`, and has the same warnings and exit codes. It has no `--out`, and writes no file.

## Warnings, exit codes and the earlier file

### Redrawn fonts

The books hold no letter shapes, so a font is known by its name and size. If both editions have a font, and give one of its letters different widths, the report ends with one line for that font:

    Warning: Roman 1000 has other widths in the new edition, so it may have been redrawn.

A warning changes no sheet and no exit code, so look at the font before you bind old sheets with new ones.

### Exit codes

| Code | Meaning |
|-|-|
| 0 | The command worked, whether or not the editions differ. |
| 1 | A book is damaged. |
| 2 | The command line is wrong, or a file to compare or show can't be read. |
| 3 | The output couldn't be written, or the earlier file couldn't be kept. |

### The ".old" file

If `--out` names a file that's already there, what it held is first copied beside it with ".old" added, so tmp/sheets.redo is kept as tmp/sheets.redo.old. That replaces any file with that name, so there's only one earlier version. However a run ends, the earlier file is there in full under one of the two names. The copy is never more open to other users than the file that it copies.

Nothing is kept, and the ".old" file is left alone, if `--out` names nothing yet, a device such as /dev/null, or a file that's already just what would be written.

Sometimes the earlier file can't be kept, as when an edition has the ".old" name or the copy can't be made private. It's then left as it was, and the run stops with no report and names the file that's in the way.

## Limits

### Printing and saving

- A sheet holds consecutive pages, as in a book that's sewn in sections, so a stapled booklet isn't catered for.
- A sheet that lies past the end of the new edition is listed as one to drop, and isn't in the file of replacements.
- A font that was redrawn with the same widths can't be noticed.
- If `--out` can't be written once it has been copied, as when it's read-only, both names hold the same version, and the one before is gone. A read-only `--out` may also leave a read-only ".old" file, which stops later runs.
- A named pipe is refused as `--out`, with exit code 3. With /dev/stdout, the report follows the replacements, so `show` can't read the result.
- A run with `--out` waits for as long as another program has that file's folder locked.

### Explaining a page

The other limits only affect how a page's change is explained. Its sheet is remade either way. A real change may be called "text only moved", and then `costs` won't list it. Or untouched text may be *misreported*, which means that it's said to have changed or to be out of order. Look under whatever your book has.

**Tables, listings and figures**

- A table cell that changes column, or a changed indent, has "only moved".
- Small type that ends a page is taken for a footnote. So a listing in small type has "only moved" if it's put at the foot of the next page, or of a far one when every line between has reflowed.
- Text may be misreported if it spills past a caption, or past a rule that's made of letters.

**Footnotes and exponents**

- An exponent or a footnote's mark that's under half its line's size, or is raised by more than half of it, may be read as a line of its own. It has then "only moved" if it's put on another letter, and is removed and added if its word reflows.
- A small quotation that spills past a footnote may be misreported, and so may the footnote.

**Words that are broken at the end of a line**

- A hyphen that ends a line between two letters may be the typesetter's, and the pages can't settle it. So if "resign" is corrected to "re-sign", and the line now ends at that hyphen, the text has "only moved". Such breaks aren't listed. Beside a digit or a sign, only a soft hyphen can be the typesetter's.
- A space that's added or cut after a hyphen, a dash or a slash can't be seen if a line ends there.
- A word may be misreported if it's broken inside a ligature such as "ffi", after a period, before a dash, or just after a combining accent of no width. Such an accent is also quoted on the next letter.

**Columns, initials and other scripts**

- Text that reflows may be misreported if it's in columns, is beside a large initial, or is in a script that runs right to left or has no spaces.
- A word that's moved in right-to-left text may have "only moved".

**Running heads and page numbers**

- Text that reflows may be misreported if its pages have heads or footers of two lines.
- Text may be misreported if it's taken for a head or a page number, since those are compared with the same page's. That can happen when each page begins with its own title, or to a line on a baseline where most pages begin or end with one that's set apart.
- A line that's taken for a head may have "only moved" when it changes pages, as a warning that stands above the text might.
- Text that stands where a head or a page number could, and recurs, may be left out of `costs`. So if pages end with a total, "Total: 50 mg" to "Total: 500 mg" is only given as "heads or page numbers differ", and `compare` has its words.
- If the pages are made deeper and have no running head, their numbers are reported as removed and added.

**Chapters that are added, cut or moved**

A *notice* is a line that a book repeats on pages of their own, such as "This page is intentionally left blank" at the end of each chapter.

- A page that looks the same is never reported, even if it's the notice that ends a chapter that you added or cut.
- If a whole chapter is moved, and a notice lands where another was, the chapters that it passes may be "out of order" too.
- If most of the pages that reach a notice's baseline are notices, as in a book of very short chapters, text on that baseline may be taken for a head and misreported.
- If added or cut text begins or ends with the same words as its neighbor, the neighbor's copy may be the one that's quoted.

**Corrections that follow from others**

- The pages can't tell `costs` which correction inside a disturbance pushed the text along.
- Nor can they tell that a changed index entry follows from another correction, so it's listed as a correction of its own.

## What's proved

Stet, the language that `reprint` is written in, proves these rules for every input. In short, the choice of sheets and the file of replacements are proved, and the explanation of each page is only tested.

### Reading a book

- A book is accepted exactly when it keeps the rules of FORMAT.md: its signature, checksum, lengths, fonts and commands. No page or font is lost or made up, and no byte is left over. Damage that keeps all of those rules, checksum included, can't be seen.
- Page n has exactly the marks that the commands of the book's page n place, in that book's fonts. A mark is a letter, a font's name and size, and an exact position. A position that would leave the 32-bit range is refused.

### Choosing the sheets

- A page is counted as changed exactly when one edition has a mark on it that the other lacks.
- Each page of the new edition is in its place on a replacement sheet, or already looks right on an old sheet. Any old ink past the end of the new edition is on a sheet that's remade or dropped.
- A sheet is only remade if it has a changed page or the old edition didn't have it. It's dropped exactly when only the old edition has it.
- The changed pages, and the sheets to remake and to drop, are in ascending order, with none twice.

### Reading and saving files

- No file's contents are read or copied unless the command line names it. The program can still look up another file's kind, size and permissions, as it does for the ".old" file.
- The replacements have every page of each sheet, in order and byte for byte, with the new edition's fonts. Their file reads back as exactly what was put in it.
- A comparison with `--out` only succeeds once it has saved just those replacements, for the two files that it read.
- Only two files are ever written, removed or given other permissions: `--out`, and the copy of what it held. Neither is touched until the system has said that it isn't one of the editions.
- The copy is made before `--out` is saved. It's only skipped if `--out` was missing, already had those very bytes, or was taken for a device or a stream. That the copy is still there when the run ends is only tested.

### Working out the costs

- Every changed page is in exactly one disturbance, and no other page is in any.
- A disturbance needs exactly the sheets to be remade that hold one of its pages. It needs one alone exactly when every changed page on it is its own, so putting its pages back as they were leaves no changed page there.

### Finding redrawn fonts

- A font is picked for a warning exactly when a letter that both editions list for it has a width in one that it never has in the other. So a book that's compared with itself has none.

### Where the proofs stop

No printed report is proved. The rules above are about the answers that are worked out, and it's only tested that a report gives those answers, for the two editions that you named. So the file of replacements is proved to hold the right sheets, but the printed list of them isn't.

The proofs start once the command line has been turned into file names and a sheet size, and stop at the calls that copy, remove and save files. They don't cover a run that panics or runs out of memory. They rest on FORMAT.md as it's restated in the `spec` functions of src/fields.stet, format.stet, fonts.stet and page.stet, and take CRC-32, varints and white space from Stet's library.

## What's only tested

### Reading books and printing answers

- Tests check that the `spec` functions say what FORMAT.md means. They try the reader on worked examples, a simple model and a separate typesetter (test/typesetter.py).
- Reading the command line, printing the lists of pages and sheets, `show` and the exit codes are only tested. So is the rule that each font with other widths gets one warning, in order, at the end of the report.

### Explaining a page

Lines, words, heads and footnotes are found by their spacing, so an odd layout can make them wrong, as the limits above say. They have no say in which sheets are remade. Finding them is only tested, and so are the report's wording and these rules:

- A changed word is never passed off as movement, apart from the limits above. Random corrections are made to text with hyphenation, footnotes and italics, and every letter and the order of the words have to be accounted for. Moved accents, swapped chapter titles and moved listings are tried too.
- A hyphen that's put in or taken out beside a digit or a sign is a changed word. Letters, accents, digits and signs are tried on both sides of a break.
- Text that only reflows has no changed words, even if it repeats itself or is widely spaced, flows past long or renumbered footnotes, breaks at a word's own hyphen or dash, or goes onto a page that only one edition has.
- An addition or a cut of any length is reported as just its own words, even if every line reflows, or the book has one of each. Adding or cutting a chapter puts nothing out of order, whatever lines or pages the book repeats.
- A head or a page number never "became" something on another page.

Every run of `compare` also checks that each changed page has an explanation.

### Working out the costs

- Which pages make up a disturbance is checked against a plain model of the four rules, and against what was really done to random books.
- Tests check that `costs` lists every changed word that `compare` reports, unless its lines recur, and every line that's out of order. They also check that it prints the same sheets to remake, the right counts, and its disturbances in the right order.

### Saving files

These rules are only tested:

- A link to an edition counts as that edition, and a crash or a power cut never leaves half a file.
- The earlier file is there in full however a run ends. Crashes, power cuts, a failing disk, links between its two names and two runs at once are all tried.
- The copy lets nobody read the earlier file who couldn't before. Modes, owners, groups and links are tried, but access lists aren't.
- The copy's name is `--out` with ".old" added, and the ".old" file is left alone when there's nothing to keep.
- Only names such as /dev/stdout are taken for streams, which get no copy.

## Changing the program

`stet test --scripts` runs the tests, and `stet prove` checks the proofs. NOTES.md has the rules that must always hold, and the finer ones that aren't given here.

In src, start at main.stet. edition.stet reads a book, sheets.stet chooses the sheets, changes.stet explains the pages, costs.stet prices the disturbances and report.stet words it all. The tests set their books with typesetter.tests, layouts.tests and editions.tests.
