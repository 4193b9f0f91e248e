# reprint

Before a second printing, `reprint` compares two editions of a typeset book. It finds the pages that really look different, tells changed words from lines that only slid or spilled, lists the sheets that have to be remade, and writes them to a file. It also says which corrections cost which sheets. FORMAT.md describes the books and that file.

## Running it

Build it with `stet build`, which writes tmp/main. Then compare the two sample editions:

    tmp/main compare examples/first.book examples/second.book --pages-per-sheet 2 --out tmp/sheets.redo

    Page 1: words changed
      line 4: "teh" became "the"
      lines 5-6: "tank." became "tank, in the driest month of ... year, when the water is lowest." (13 words)
      line 7 slid down 1200
      old line 7 spilled onto page 2

    Page 2: text only moved
      line 2 came from page 1
      lines 3-4 slid down 1200

    Page 5: words changed
      line 4: "Never" went from Roman 1000 to Italic 1000

    3 pages look different: 1-2, 5.
    Remake 2 of 3 sheets:
      sheet 1, pages 1-2
      sheet 3, pages 5-6

A sheet holds 16 pages unless you say otherwise, and without `--out` nothing is written. Distances are in the typesetter's units. An "old line" is counted on the old edition's page, and any other on the new one's. To see the numbered lines of a book, or what's in a file of replacements:

    tmp/main show tmp/sheets.redo

If `--out` names a file that's already there, what it held is kept beside it with ".old" added, so tmp/sheets.redo is kept as tmp/sheets.redo.old. That replaces any file with that name, so there's only one earlier version. The copy is never more open to other users than the file that it copies. Nothing is kept, and the ".old" file is left alone, if `--out` names nothing yet, a device such as /dev/null, or a file that's already just what would be written. If the earlier file can't be kept, as when an edition has the ".old" name or the copy can't be made private, it's left as it was, and the run stops with no report and names the file that's in the way. However a run ends, the earlier file is there in full under one of the two names.

The books hold no letter shapes, so a font is known by its name and size. If both editions have a font, and give one of its letters different widths, the report ends with a line for that font:

    Warning: Roman 1000 has other widths in the new edition, so it may have been redrawn.

That changes no sheet, so look at the font before you bind old sheets with new ones. A font that was redrawn with the same widths can't be noticed.

The exit code is 0 whether or not the editions differ. It's 1 for a damaged book, 2 for a wrong command line or a file to compare or show that can't be read, and 3 if the output couldn't be written or the earlier file couldn't be kept.

Two editions of 1,400 pages take about two seconds, and about 1 GB of memory.

## What each correction costs

`costs` leaves out the lines that only slid or spilled, and shows which corrections to take back to save sheets:

    tmp/main costs examples/first.book examples/second.book --pages-per-sheet 2

    Disturbance 1 (pages 1-2) needs 1 sheet, 1 for it alone
      page 1, line 4: "teh" became "the"
      page 1, lines 5-6: "tank." became "tank, in the driest month of ... year, when the water is lowest." (13 words)

    Disturbance 2 (page 5) needs 1 sheet, 1 for it alone
      page 5, line 4: "Never" went from Roman 1000 to Italic 1000

    3 pages look different: 1-2, 5.
    Remake 2 of 3 sheets:
      sheet 1, pages 1-2, for disturbance 1
      sheet 3, pages 5-6, for disturbance 2

A correction is whatever `compare` reports as changed words or as out of order. Running heads and page numbers aren't text, and one line gives the pages where they differ. But the pages can't always tell a head from text, so changed words are only left out if each line that holds them, old and new, recurs: apart from its digits, it's also on that baseline of another page, in either edition. A disturbance is a group of changed pages:

1. If text went in order from one page to another, both are joined, and so is every changed page between.
2. The same goes for a correction that runs over a page break, with no unchanged word inside it, footnotes aside.
3. Lines that are out of order join only the page that they left and the one that they reached.
4. The remaining pages on which only a head or a page number differs are joined, however far apart.

Groups that share a page are one disturbance, and any other changed page is one by itself. It needs each sheet to be remade that holds one of its pages, and needs it alone if no other does. The one that needs most sheets alone comes first, then the one that needs most, and then the one with the lowest page. A new sheet with no changed page is "new and blank".

`costs` takes about as long as `compare`, and has the same warnings and exit codes. It has no `--out`, and writes no file.

## Limits

A sheet holds consecutive pages, as in a book that's sewn in sections, so a stapled booklet isn't catered for. A sheet that lies past the end of the new edition is listed as one to drop, and isn't in the file of replacements.

The limits on the reports only affect how a page's change is explained. Its sheet is remade either way.

These changes may be "text only moved", so `costs` won't list them:

- A table cell that changes column, or a changed indent.
- A line that's taken for a running head and changes pages, such as a warning that stands above the text.
- A word that's moved in right-to-left text.
- A hyphen that ends a line between two letters may be the typesetter's, and the pages can't settle it. So if "resign" is corrected to "re-sign", and the line now ends at that hyphen, the text has "only moved". Such breaks aren't listed. Beside a digit or a sign, only a soft hyphen can be the typesetter's.
- A space that's added or cut after a hyphen, a dash or a slash can't be seen if a line ends there.
- An exponent or a footnote's mark that's under half its line's size, or is raised by more than half of it, may be read as a line of its own. It has then "only moved" if it's put on another letter, and is removed and added if its word reflows.
- Small type that ends a page is taken for a footnote. So a listing in small type has "only moved" if it's put at the foot of the next page, or of a far one when every line between has reflowed.

Untouched text may be reported as changed or out of order:

- If it reflows, and is in columns, has heads or footers of two lines, is beside a large initial, or is in a script that runs right to left or has no spaces.
- If a word is broken inside a ligature such as "ffi", after a period, before a dash, or just after a combining accent of no width. Such an accent is also quoted on the next letter.
- If it spills past a caption, or a rule that's made of letters, or if a small quotation spills past a footnote.
- If it's taken for a head or a page number, since those are compared with the same page's. That can happen when each page begins with its own title, or to a line on a baseline where most pages begin or end with one that's set apart, such as a notice.
- If the pages are made deeper and have no running head. Their numbers are then removed and added.
- If a whole chapter is moved, and a notice lands where another was. The chapters that it passes may be "out of order" too.
- If added or cut text begins or ends with the same words as its neighbor. The neighbor's copy may be the one that's quoted.

A page that looks the same is never reported, even if it's the notice that ends a chapter that you added or cut.

`costs` has those limits too, and these:

- The pages can't tell which correction inside a disturbance pushed the text along.
- Nor can they tell that a changed index entry follows from another correction, so it's listed as a correction of its own.
- Text that stands where a head or a page number could, and recurs, may be taken for one. So if pages end with a total, "Total: 50 mg" to "Total: 500 mg" is only given as "heads or page numbers differ", and `compare` has its words.

`--out` has these:

- If it can't be written once it has been copied, as when it's read-only, both names hold the same version, and the one before is gone. A read-only `--out` may also leave a read-only ".old" file, which stops later runs.
- A named pipe is refused, with exit code 3. With /dev/stdout, the report follows the replacements, so `show` can't read the result.
- A run waits for as long as another program has its folder locked.

## What's proved

Reading a book:

- A book is accepted exactly when it keeps the rules of FORMAT.md: its signature, checksum, lengths, fonts and commands. No page or font is lost or made up, and no byte is left over. Damage that keeps all of those rules, checksum included, can't be seen.
- Page n has exactly the marks that the commands of the book's page n place, in that book's fonts. A mark is a letter, a font's name and size, and an exact position. A position that would leave the 32-bit range is refused.

Choosing the sheets:

- A page is counted as changed exactly when one edition has a mark on it that the other lacks.
- Each page of the new edition is in its place on a replacement sheet, or already looks right on an old sheet. Any old ink past the end of the new edition is on a sheet that's remade or dropped.
- A sheet is only remade if it has a changed page or the old edition didn't have it. It's dropped exactly when only the old edition has it.
- The changed pages, and the sheets to remake and to drop, are in ascending order, with none twice.

Reading files:

- No file's contents are read or copied unless the command line names it. The program can still look up another file's kind, size and permissions, as it does for the ".old" file.

Saving them:

- The replacements have every page of each sheet, in order and byte for byte, with the new edition's fonts. Their file reads back as exactly what was put in it.
- A comparison with `--out` only succeeds once it has saved just those replacements, for the two files that it read.
- Only two files are ever written, removed or given other permissions: `--out`, and the copy of what it held. Neither is touched until the system has said that it isn't one of the editions.
- The copy is made before `--out` is saved. It's only skipped if `--out` was missing, already had those very bytes, or was taken for a device or a stream. That the copy is still there when the run ends is only tested.

Working out the costs:

- Every changed page is in exactly one disturbance, and no other page is in any.
- A disturbance needs exactly the sheets to be remade that hold one of its pages. It needs one alone exactly when every changed page on it is its own, so putting its pages back as they were leaves no changed page there.

Finding redrawn fonts:

- A font is picked for a warning exactly when a letter that both editions list for it has a width in one that it never has in the other. So a book that's compared with itself has none.

No printed report is proved. The rules above are about the answers that are worked out, and it's only tested that a report gives those answers, for the two editions that you named. So the file of replacements is proved to hold the right sheets, but the printed list of them isn't.

The proofs start once the command line has been turned into file names and a sheet size, and stop at the calls that copy, remove and save files. They don't cover a run that panics or runs out of memory. They rest on FORMAT.md as it's restated in the `spec` functions of src/fields.stet, format.stet, fonts.stet and page.stet, and take CRC-32, varints and white space from Stet's library.

## What's only tested

- That those `spec` functions say what FORMAT.md means. The reader is tried on worked examples, a simple model and a separate typesetter (test/typesetter.py).
- That a changed word is never passed off as movement. Drawn corrections are made to text with hyphenation, footnotes and italics, and every letter and the order of the words have to be accounted for. Moved accents, swapped chapter titles and moved listings are tried too. The limits above give the changes that can't be told from movement.
- That a hyphen put in or taken out beside a digit or a sign is a changed word. Letters, accents, digits and signs are tried on both sides of a break.
- That text which only reflows has no changed words, even if it repeats itself or is widely spaced, or flows past long or renumbered footnotes, breaks at a word's own hyphen or dash, or goes onto a page that only one edition has.
- That an addition or a cut of any length is reported as just its own words, even if every line reflows, or the book has one of each.
- That adding or cutting a chapter puts nothing out of order, whatever lines or pages the book repeats.
- That a head or a page number never "became" something on another page.
- Finding lines, words, heads and footnotes, and the wording of the report. These go by spacing, so an odd layout can make them wrong (see the limits above), but they have no say in which sheets are remade.
- Which pages make up a disturbance. That's checked against a plain model of the four rules, and against what was really done to drawn books.
- That `costs` lists every changed word that `compare` reports, unless its lines recur, and every line that's out of order. Also that it prints the same sheets to remake. Its counts and the order of its disturbances are only tested too.
- That each font with other widths gets one warning, in order, at the end of the report.
- Reading the command line, printing the lists of pages and sheets, `show`, and the exit codes.
- That a link to an edition counts as that edition, and that a crash or a power cut never leaves half a file.
- That the earlier file is there in full however a run ends. Crashes, power cuts, a failing disk, links between its two names and two runs at once are all tried.
- That the copy lets nobody read the earlier file who couldn't before. Modes, owners, groups and links are tried, but access lists aren't.
- That the copy's name is `--out` with ".old" added, and that the ".old" file is left alone when there's nothing to keep.
- That only names such as /dev/stdout are taken for streams, which get no copy.

That every changed page has an explanation is checked on every run of `compare`.
