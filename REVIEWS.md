# Reviews

## 2027-01-08, at eca6f98

I found three bugs, all in how a change is explained. I found no wrong sheet, no lost file, no panic and no slow case.

What I tried, on the built program:

- 59,000 small drawn pairs of books, whose changed pages were checked against plain sets of marks.
- 1,500 drawn books with heads, hyphenation, headings, small quotations and footnotes, each with known corrections.
- Books of 1,000 pages that were reversed, shuffled, set in another font, or full of repeated lines. The slowest took 5.5 s.
- Long additions and cuts, tables, code, formulas, captions, swapped titles, Hebrew, and books with no pages.
- `--out` with hard, symbolic and dangling links, descriptors, long and non-UTF-8 names, a file-size limit, kills during a large copy, and two runs at once. Also a book that's cut short, one from a pipe, and the program piped into itself. I ran as root, so I couldn't try a file that can't be read.

Below, a line is written as its text and its baseline. Letters and spaces are half as wide as the font's size, which is 1000 unless another is given.

### Bugs

**1. An exponent that's put on another letter is "text only moved".**

- Input: one page with "E = m c" at (0, 5000), and a "2" of size 600 on baseline 4550. The "2" is at x = 2500 in the old edition, and at 3500 in the new. So m²c becomes mc².
- Right: "words changed", by rule 4 of NOTES.md. No limit in README.md covers it. With the "2" one unit lower, the program does say `"m2 c" became "m c2"`.
- Seen: `Page 1: text only moved` and `line 1 slid right 1000`, and `costs` lists no correction. So the author wouldn't proofread it. It's the same inside a paragraph, where "10³ or 10" becomes "10 or 10³".
- The reverse happens too. A footnote's mark of that size and height is "removed" and "added" when its word only reflows to the next line.

**2. When a long section is added and the lines reflow, untouched words are reported as corrections.**

- Input: this adds ten whole paragraphs and narrows the lines. It changes and cuts no word. Run it with `PYTHONPATH=test`, and then run `costs a.book b.book`.

      import random
      from typesetter import encode, paginate

      def paragraphs(seed, count):
          rng, weights = random.Random(seed), [1 / rank for rank in range(1, 3001)]
          draw = lambda: " ".join(f"w{n}" for n in rng.choices(range(3000), weights, k=100))
          return [draw() for _ in range(count)]

      old = paragraphs(2, 30)
      new = old[:15] + paragraphs(0, 10) + old[15:]
      for name, text, measure in [("a.book", old, 36000), ("b.book", new, 34500)]:
          open(name, "wb").write(encode(paginate([("Title", text)], measure, 40)))

- Right: 1,000 words added, and none removed or replaced. SPEC.md has changed words told from text that only moved, and no limit in README.md covers it.
- Seen: `page 3, lines 27-30: "w142" became "w788 w375 ..." (48 words)`. That "w142" is still in its paragraph, and is quoted again as added on page 5. `compare` says the same.
- It hit 16 of 40 seeds, and none with four or six paragraphs added. With 900 words of English added to English, it hit 5 of 40, as in `"traceback" became "bytes", from page 5`. It hit none of those when the lines kept their width.
- It grows with the edit. In a reflowed book of 300,000 words, I added 30,000 words in one place and cut 30,000 in another, 100,000 words further on. `costs` listed 2,103 corrections, which took in about 8,000 untouched words. With the lines at their old width, it listed 140, one for each page of the two edits.

**3. In text that's read from right to left, a moved word is "text only moved", and a reflow is "words changed".**

- Input: two lines of Hebrew, set flush right. With the words in reading order, and / for the line break, the old page is "A B C D / E F G". One new page is "B C D / E F G A", and another is "A B C / D E F G".
- Right: in the first, A went from the start of the sentence to its end, so it's removed and added (rule 4). The second only reflowed. NOTES.md allows letters of any script, and the limits name only scripts without spaces.
- Seen: the first is `text only moved`. The second is `words changed`, with D removed and added, and quoted with its letters backwards.

### For the owner to decide

Each of these follows from a rule or a limit that's written down, but could hurt. I saw each one.

1. **Should `costs` quote what it takes for a head or a page number?** It now leaves real corrections out, in books that have neither. Each of these gave only "heads or page numbers differ", though `compare` had the words:
   - "Always open the valve" to "Never open the valve", where each page begins with its own title.
   - "Total: 50 mg" to "Total: 500 mg", where each page ends with a total.
   - "give 5 mg" to "give 50 mg" in the middle of a paragraph, on a page's last line, where two other pages end on that baseline with a new paragraph's first line. That line isn't set apart, so it's beyond the limit that README.md gives. Such a line is also "removed" and "added" if it only slid there.
2. **Should spacing that has a meaning be flagged?** A table's "yes" that goes from the Linux column to the empty Windows one is "text only moved". So is a line of Python that's taken out of its loop. `costs` lists neither.
3. **Should a private file stay private when it's kept?** If `--out` has mode 600, and an earlier ".old" file has 644, the private contents end up in a file that anyone can read. NOTES.md only covers a new ".old" file.
4. **Should a failed run leave ".old" alone?** If `--out` can't be written after the copy, both names hold the same version, and the one before it is gone. That may be the one that the printer has.
5. **Should the wait for the folder's lock end?** `flock . reprint compare a b -o out` says that it's waiting, and was still waiting when I stopped it after 15 s.
6. **Should text flow past a figure?** A line that spills past a caption at the top of the next page is "out of order", and `costs` lists it as a correction. README.md's limits don't say so.
7. **Should a small quotation be told from the footnote below it?** When one spills past the other, an untouched footnote may be reported as "stayed, out of order", or a word as removed and added. About 1 in 50 drawn books that had both got such a false correction.
8. **Is `may edit anything` acceptable in package.stet?** Claims confine what's written, but nothing confines what's read.

The limits that the owner has already settled are as README.md says. "resign" to "re-sign", "/tmp/cache" to "/tmp/ cache" at a line's end, and a small listing that's put at the foot of the next page are all "text only moved".

## 2027-01-08, second review, at 2de16e5

I looked where the first review didn't, and found four more bugs. Each reports untouched text as changed or out of order. I found no wrong sheet, no lost file, no panic and no slow case. The code hasn't changed, so the first review's bugs and questions still stand.

What I tried, on the built program:

- Books of about 400 pages with chapters added, cut, moved, swapped and repeated, a book that's printed twice over, and one inside another.
- 3,000 listings of real Python, with blocks added, cut and repeated. None was said to have more changed words than it had.
- Large initials, notices on blank pages, rules above footnotes, deeper pages, combining accents and web addresses.
- 10,000 drawn pairs with positions, sizes and widths at their limits, and 10,000 files of replacements with extreme counts.
- 300,000 blank pages, 50,000 fonts, a page of 50,000 lines, and books of only 0s and 1s. None took over 5 s. Two editions of 5,000 pages took 3 GB.
- Files and folders that can't be read or written, with root's power to ignore permissions dropped. Also a full or closed standard output, pipes as `--out`, and odd command lines.

### Bugs

This writes the books for bugs 1 and 2. Run it with `PYTHONPATH=test`.

    from typesetter import encode

    def write(name, pages):  # Each page is a list of lines, and gets a page number.
        open(name, "wb").write(encode([
            [(6000 * at, 1200 * row, word)
             for row, line in enumerate(page) for at, word in enumerate(line.split())]
            + [(15000, 60000, str(number))] for number, page in enumerate(pages, 1)]))

    def chapter(name, pages):
        return [[f"{name} page {page} line {line}" for line in range(40)] for page in range(pages)]

    blank = [["This page is intentionally left blank"]]
    a, b, c = (chapter(name, 9) + blank for name in "ABC")
    write("1-old.book", b + c)
    write("1-new.book", a + b + c)

    x, y, z = chapter("X", 10), chapter("Y", 30), chapter("Z", 30)
    write("2-old.book", x + y + x + z)
    write("2-new.book", y + x + z)

**1. In a book with "This page is intentionally left blank", adding a chapter puts whole untouched chapters "out of order".**

- Input: `costs 1-old.book 1-new.book`. A chapter is added at the front, and each chapter ends with that notice.
- Right: chapter A is added, and B and C only moved, in order, with their notices. SPEC.md has such text told from changes, and no limit in README.md covers it.
- Seen: all 720 lines of B and C are listed as corrections, as in `page 11, lines 1-40 came from page 1, out of order`.
- It happens when both editions have the notice on one page number, which is common. I added one chapter to each of 40 drawn books of 20 uneven chapters. In 18, from 495 to 2,950 untouched lines were "out of order", and in 7 more a few were. With the notices left off, none was.

**2. When a chapter is in the book twice, cutting the first copy is reported as moving it and cutting the second.**

- Input: `costs 2-old.book 2-new.book`. Pages 1-10 are cut, and nothing else is done.
- Right: one disturbance, with old pages 1-10 removed and nothing out of order, since the rest of the text is all there in its old order. The program says that if the book has no page numbers.
- Seen: `page 31, lines 1-40 came from page 1, out of order`, and so on for 400 lines, and then old pages 41-50 as removed. The one cut is priced as two disturbances, each with "2 for it alone", so the author is offered a correction to take back that she never made.
- Swapping the editions, so that the copy is added, goes wrong in the same way. Cutting a repeated chapter hit all of 40 drawn books, and cutting ten repeated paragraphs hit 6 of 40.

**3. Beside a large initial, a plain reflow is "words changed".**

- Input: a "T" of size 2400 at (0, 1200), which is two lines deep. The lines are at (1200, 0), (1200, 1200) and (0, 2400). They're "he pump moves water / up to the tank / on the hill" in the old edition, and "he pump moves / water up to the / tank on the hill" in the new.
- Right: "text only moved". No word changed, and the limits on reflowed text don't name initials.
- Seen: `line 2: "water Tup" became "Twater up"`, which `costs` lists as a correction. With a gap of 300 after the initial, "water" is removed and added.

**4. If the pages are made a line deeper, each page's own number is "removed" and "added".**

- Input: 40 different lines, 1200 apart, with 10 to a page in the old edition and 11 in the new. There's no running head. The page number is at the foot, and goes down by 1200 to make room.
- Right: "text only moved", with the number slid down. NOTES.md says that a number is compared with the one on the same page. The program gets it right if the pages also have a running head.
- Seen: `compare` says `Page 1: words changed`, with `old line 11: removed "1"` and `line 12: added "1"`, and the same on every page but the last. So the author can't tell which pages to proofread. `costs` is right.

### For the owner to decide

I saw each of these. They're numbered on from the first review's.

9. **Should a line that's taken for a head be free to move?** "Danger: switch off the power first" stands above the text of pages 1 and 2, and is moved from page 2 to page 5. That's "text only moved", and `costs` lists no correction. It's the same in a book of one page, when a first paragraph of one line, "Switch off the power", is put last.
10. **Should `--out` write to a pipe?** The ticket says that a pipe "is written as it is today". But a named pipe, or `-o >(lpr)`, is refused with exit code 3, which README.md doesn't say. `-o /dev/stdout > file` exits with 0, but the report is added to the file, so `show` calls it damaged.
11. **Should a read-only `--out` be refused before it's copied?** Making the file that was sent read-only is an easy way to meet question 4: the run fails, and the version before it is gone. If there was no ".old" file, the failed run leaves a read-only one, which stops later runs even once `--out` is writable.
12. **Should text flow past the rule above footnotes?** The format has no rules, so one has to be made of letters, such as underscores. If they're in the text's size, every line that spills past is "out of order", and is a correction in `costs`. This is question 6, but on every page that has a footnote.
13. **Should other breaks inside a word be allowed, or be listed as limits?** "www.example." above "com", and "pump" above "—and", are changed words when they only reflow.
14. **Where does a combining accent of no width belong?** If it's placed straight after its letter, as Unicode orders it, it's read with the next letter. So "résumé" is quoted as "reśumé", and is a changed word once it's broken as "ré-" above "sumé".
