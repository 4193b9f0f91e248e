# Notes

## What must always hold
1. If I swap in the replacement sheets, my book looks exactly like the new edition. No changed page is missed, even if one letter moved by one unit.
2. I never pay to remake a sheet whose pages look the same, however their commands or font numbers differ.
3. Every replacement sheet is whole: it has all of its pages, in order, just as the new edition sets them.
4. A word that I changed is never passed off as text that only moved, apart from the limits in README.md. Those never excuse a hyphen that I put in or took out beside a digit or a sign. Every changed page comes with a reason.
5. If I only add text in one place, or only cut it, no other text is reported as changed or out of order, apart from the limits in README.md.
6. A damaged book is refused, and is never compared as if it were sound.
7. The program reads no file but those that I name. My two editions are never overwritten, and I never get half a file of replacements.
8. However a run ends, what the `--out` file held before it is still there in full, under that name or with ".old" added. Keeping it never lets anyone read it who couldn't before.
9. A warning never changes which sheets are remade, and a book compared with itself gets none.
10. In `costs`, every changed page is in exactly one disturbance, and the sheets to remake are exactly those that `compare` gives. A sheet that one disturbance needs alone holds no changed page of another, so putting that one's pages back as they were leaves no changed page on it.
11. `costs` lists every changed word that `compare` reports, unless each line that holds it, old and new, recurs. It lists every line that's out of order.

## Other rules

### Pages, sheets and fonts
- A letter that's struck twice in the same place is one mark.
- Pages are compared by their position in the book. Past the end of an edition the paper is blank, so adding a blank page changes no page. A sheet that only the new edition has is made even if it's blank.
- A sheet holds from 1 to 65,535 pages, which is what the file of replacements can record.
- A font gets its warning even if no page uses it, and a table may list a name and size more than once. The warnings are in order of name (by code point) and then of size.

### `--out` and the ".old" file
- If nothing has to be remade, `--out` still writes a file, with no sheets, so that an older one isn't sent by mistake.
- Runs whose `--out` is in the same folder take turns at saving, unless that folder can't be locked.
- Standard output and standard error count as devices, even if they're sent to a file. So does another descriptor, such as /dev/fd/3, while its file is empty. If it isn't, that file can't be kept.
- If `--out` is a link, the copy goes beside the link. A link that has the ".old" name is itself replaced, and what it led to is left alone. The earlier file can't be kept if `--out` is a link to the ".old" file, or if an edition, a link to one, a folder, a pipe, a device or a read-only file has that name.
- The ".old" file is never more open than it was. If it and `--out` have different groups, either has an access list, or `--out` is a link, only its owner may use it. Its permissions are narrowed before the copy, so a run that then fails leaves them so, and leaves an empty ".old" file if `--out` is a link and had none.

### Lines and words
- A line is the marks on one baseline, with any that are nearer to it than three quarters of the smaller type's size. Smaller type also belongs to it if it's at least half the line's size, and is off its baseline by at most half the line's size. If that fits two lines, it goes with the larger, or else the lower. A line's baseline is that of its largest letters or digits, since a symbol may stand off it. Columns side by side are read as one line. Running heads and page numbers count as lines.
- A gap of a sixth of the font's size or more ends a word. Punctuation is part of its word.
- A word has changed if its letters, their fonts or their height above the baseline have, or which of them are printed over each other, as an accent and its letter are. Other spacing, or a typesetter's hyphen at the end of a line, only makes its line "reflowed".
- A hyphen, a dash or a slash at the end of a line may be inside a word or end one, and is read whichever way matches the other edition. So "10-" above "20" matches "10-20" and "10- 20". A hyphen there may also be the typesetter's, if it's between two letters or is a soft hyphen (U+00AD). So "re-" above "sign" matches "resign" too, but "10-" above "20" doesn't match "1020". If no way matches, both parts are quoted, unless the first stands before a space in the other edition.
- For that rule, a letter is one of any script in Unicode, with any accents. An accent may be built in, be a combining mark, or be printed over the letter, as may any of `~ ' " / _ °`. A letter with a digit or another sign over it is a sign, and so is an accent by itself.

### Heads, page numbers and footnotes
- A running head or a page number is a line on a baseline where most pages that reach it begin or end, with a line that's set apart. So a chapter's title that stands lower than other pages' first lines is text, unless most pages have one. A line is set apart if it's more than one and a half times its size from the next, and either recurs or is over a quarter further off than the book's lines usually are.
- For `costs`, a line that only one edition sets apart may be a short paragraph, so it's text. It's a head or a page number after all if a line on its baseline recurs, or if the other edition has nothing on its page. Changed words that are partly text are a correction.
- A line recurs if, apart from its digits, spacing and fonts, it's also on that baseline of another page. To find heads, page numbers and footnotes, only its own edition's pages count. To leave changed words out of `costs`, both editions' do. Words that were only added, or only removed, are held by one edition's lines.
- A head or a number is compared with the one on the same page, so a head that now names another chapter is changed words. A line of text that comes to stand where they do is reported as removed and added.
- A head or a number that only one edition has on a page is added or removed whole, unless the other edition has those very words to spare. It never "became" anything on another page. If it's in each book only once, and passes text to get there with none of its page's lines, it's "out of order".
- Footnotes are the smaller type that ends a page, apart from a footer that recurs. They may fill most of the page, if some of the book's usual type is above them.
- Footnotes that have changed are compared apart from the text around them, if fewer words then differ. One that changes, and also moves to another page past an unchanged line, is reported as removed and added. So is a footnote's word that passes an unchanged line of a footnote.

### What moved and what changed
- Text may flow past heads, page numbers and footnotes. Whole lines that pass any other line, such as a caption, are "out of order". Single words that do are reported as removed and added, and so is a lone line of fewer than four words.
- A footnote's line that changes pages is "out of order" if it passes lines on any page but the one that it goes down to, or comes up from.
- Two lines that look alike aren't taken for the same text if the words around them say otherwise, and fewer words then differ, with those that are out of order counted as removed and added. The choice is made once for all such lines in the book. A repeated line that goes with text that's cut, and comes with text that's added, is part of each.
- Text may flow through a page that looks the same, if the book repeats all of that page's lines. The pages on each side are then one disturbance. The page itself isn't reported, even if it's an added or cut chapter's own notice, so `costs` then quotes one notice fewer than was added or cut. But if that would hide a change to part of such a page, or one that's on no other page, then no text is taken to flow through any.
- An addition or a cut is reported as just its own words, a page at a time, however long it is. Long runs of unchanged words count for more than scattered ones that match by chance. If it begins or ends as its neighbor does, it's taken to be whole lines where it can be, and the later ones if there's a choice.
- A word that changes and lands on another page is reported on both pages, unless one of them looks the same.

### Disturbances
- A correction runs over a page break if one page's text ends with a changed word and the next one's begins with one, past any pages that have no text. That's judged both with the footnotes and without them, since small type may be a listing that runs on, and likewise with and without the heads that don't recur. A line that's out of order counts as unchanged words there.
- A page that's joined to others because it lies between them isn't also joined to the pages on which only a head or a page number differs.
- `costs` says that a head or a page number differs even if it only slid, was respaced or went along with its page.
