# Notes

## Open questions
- **Which pages share a sheet?** The spec doesn't say. Each sheet is taken to hold a run of consecutive pages, as in a book that's sewn in sections. A stapled booklet, whose outer sheet holds the first and last pages, isn't catered for.
- **What if the book gets shorter by a whole sheet?** Such a sheet has changed pages, but the new edition has nothing to print on it. It's listed as one to drop, and isn't in the file of replacements.
- **When are two fonts the same?** The books hold no letter shapes, so a font is known by its name and size. A font that was redrawn and kept its name goes unnoticed, unless its widths move something.

## What must always hold
1. If I swap in the replacement sheets, my book looks exactly like the new edition. No changed page is missed, even if one letter moved by one unit.
2. I never pay to remake a sheet whose pages look the same, however their commands or font numbers differ.
3. Every replacement sheet is whole: it has all of its pages, in order, just as the new edition sets them.
4. A word that I changed is never passed off as text that only moved, and every changed page comes with a reason.
5. A damaged book is refused, and is never compared as if it were sound.
6. My two editions are never overwritten, and I never get half a file of replacements.
