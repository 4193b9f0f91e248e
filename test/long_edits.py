#!/usr/bin/env python3
"""Runs costs on long books that have had whole chapters added and cut."""
import random
import re
import sys

sys.dont_write_bytecode = True
from harness import corrections_in, draw_words, run, write_book
from typesetter import LEADING, break_lines

DEPTH, NOTICE = 40, "This page is intentionally left blank"
rng = random.Random(1)
vocabulary = [f"w{number}" for number in range(3000)]


def chapter(paragraph_count):
    return [" ".join(draw_words(rng, vocabulary, 100)) for _ in range(paragraph_count)]


def bound(chapters, measure):
    """Sets each chapter on numbered pages, with a notice on the page after it."""
    pages = []
    for paragraphs in chapters:
        lines = [line for paragraph in paragraphs for line in break_lines(paragraph, measure)]
        pages += [lines[start : start + DEPTH] for start in range(0, len(lines), DEPTH)]
        pages.append(break_lines(NOTICE, 36000))
    return [
        [(x, row * LEADING, word) for row, line in enumerate(lines) for x, word in line]
        + [(15000, (DEPTH + 2) * LEADING, str(number))]
        for number, lines in enumerate(pages, 1)
    ]


def check(name, old_pages, new_pages, cut, added):
    """Checks that costs lists just the pages in these two ranges, if they look different."""
    print(f"{name}: {len(old_pages)} and {len(new_pages)} pages")
    write_book("old.book", old_pages)
    write_book("new.book", new_pages)

    listed = []
    for line in corrections_in(run("costs")):
        found = re.fullmatch(r'  page (\d+), .*: (removed|added) "(.*)"(?: \((\d+) words\))?', line)
        assert found, line
        listed.append((int(found[1]) - 1, found[2], int(found[4] or len(found[3].split()))))

    def is_changed(index):
        return old_pages[index : index + 1] != new_pages[index : index + 1]

    # If a chapter's notice is on a page that looks the same, the one before it can stand for it.
    if cut and not is_changed(cut[-1]) and cut[0] > 0 and is_changed(cut[0] - 1):
        cut = range(cut[0] - 1, cut[-1])

    expected = [
        (index, verb, len(pages[index]) - 1)
        for verb, pages, indexes in [("removed", old_pages, cut), ("added", new_pages, added)]
        for index in indexes
        if is_changed(index)
    ]
    assert sorted(listed) == sorted(expected)


def pages_of(chapters, index, measure):
    return range(len(bound(chapters[:index], measure)), len(bound(chapters[: index + 1], measure)))


# The chapters are all as long, so each notice lands where another was.
even = [[f"chapter {n} line {line}" for line in range(9 * DEPTH)] for n in range(31)]
check("a chapter added", bound(even[1:], 36000), bound(even, 36000), [], range(10))
check("a chapter cut", bound(even, 36000), bound(even[1:], 36000), range(10), [])

start, middle, end = ([chapter(rng.randint(50, 150)) for _ in range(8)] for _ in range(3))
old, new = start + middle + [chapter(300)] + end, start + [chapter(300)] + middle + end
for measure in [36000, 34500]:
    cut, added = pages_of(old, 16, 36000), pages_of(new, 8, measure)
    check("30,000 words added, and as many cut", bound(old, 36000), bound(new, measure), cut, added)
