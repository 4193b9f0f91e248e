#!/usr/bin/env python3
"""Runs the built program on a book of over 1,000 pages, whose corrections are known."""
import copy
import random
import re
import struct
import sys
import zlib

sys.dont_write_bytecode = True
from harness import corrections_in, draw_words, run, write_book
from typesetter import encode, paginate, varint

MEASURE, DEPTH, PAGES_PER_SHEET = 36000, 40, 16
rng = random.Random(1)
vocabulary = ["".join(rng.choices("etaoinshrdlumw", k=rng.randint(1, 9))) for _ in range(5000)]


def chapter(number):
    words = draw_words(rng, vocabulary, 14000)
    cuts = [0] + sorted(rng.sample(range(1, len(words)), 150)) + [len(words)]
    return f"Chapter {number}", [" ".join(words[a:b]) for a, b in zip(cuts, cuts[1:])]


def compare(name, old_pages, new_pages):
    """Checks the changed pages and the replacements against plain sets.

    Returns the report, and the disturbances that costs finds.
    """
    print(f"{name}: {len(old_pages)} and {len(new_pages)} pages")
    write_book("new.book", new_pages, backwards=True)
    report = run("compare", "-o", "out.redo")

    def page_at(pages, index):
        return pages[index] if index < len(pages) else []

    count = max(len(old_pages), len(new_pages))
    changed = [i for i in range(count) if set(page_at(old_pages, i)) != set(page_at(new_pages, i))]
    assert [int(n) - 1 for n in re.findall(r"^Page (\d+):", report, re.M)] == changed

    sheets = sorted({index // PAGES_PER_SHEET for index in changed})
    sheets = [sheet for sheet in sheets if sheet * PAGES_PER_SHEET < len(new_pages)]
    header = encode([], backwards=True)[:-5]  # The signature and the font table.
    expected = b"REDO" + header[4:] + struct.pack(">H", PAGES_PER_SHEET)
    expected += varint(len(new_pages)) + varint(len(sheets))
    for sheet in sheets:
        pages = [page_at(new_pages, sheet * PAGES_PER_SHEET + i) for i in range(PAGES_PER_SHEET)]
        expected += varint(sheet + 1) + encode(pages, backwards=True)[len(header) : -4]
    with open("out.redo", "rb") as saved:
        assert saved.read() == expected + struct.pack(">I", zlib.crc32(expected))
    return report, check_costs(report, changed)


def numbers(ranges):
    """Reads a list such as "1, 3-5"."""
    ends = [part.split("-") for part in ranges.split(", ")]
    return [number for pair in ends for number in range(int(pair[0]), int(pair[-1]) + 1)]


def check_costs(report, changed):
    """Checks costs against compare's report. Returns each disturbance's pages and corrections."""
    *blocks, summary = run("costs").split("\n\n")
    assert re.sub(", for disturbance.*", "", summary) == report.split("\n\n")[-1]

    groups = [numbers(re.search(r"\(pages? (.*?)\)", text)[1]) for text in blocks]
    assert sorted(page - 1 for pages in groups for page in pages) == changed
    remade = re.findall(r"sheet (\d+), .*, for disturbances? (.*)", summary)
    needed_by = {int(sheet) - 1: numbers(ranges) for sheet, ranges in remade}
    for number, (text, pages) in enumerate(zip(blocks, groups), 1):
        held = {(page - 1) // PAGES_PER_SHEET for page in pages} & needed_by.keys()
        assert all(number in needed_by[sheet] for sheet in held)
        alone = [sheet for sheet in held if needed_by[sheet] == [number]]
        assert re.match(rf"Disturbance {number} .* {len(held)} sheets?, {len(alone)} for", text)
    return [(pages, corrections_in(text)) for text, pages in zip(blocks, groups)]


def changed_words(report):
    """Returns the words of the body that are said to be removed, and those said to be added."""
    removed = re.findall(r'(?:removed "(.*)"|"(.*)" became ".*"(?!, now on).*)$', report, re.M)
    added = re.findall(r'(?:added "(.*)"|" became "(.*)"(?!, now on).*)$', report, re.M)

    # When a chapter grows by a page, running heads and page numbers really do change.
    def body_words(matches):
        words = " ".join(one + other for one, other in matches).split()
        return sorted(word for word in words if word != "Chapter" and not word.isdigit())

    return body_words(removed), body_words(added)


first = [chapter(number) for number in range(1, 46)]
old_pages = paginate(first, MEASURE, DEPTH)
assert len(old_pages) > 1000
write_book("old.book", old_pages)

report, _ = compare("other commands", old_pages, old_pages)
assert report == "No page looks different.\nNo sheet has to be remade.\n"

second, removed, added = copy.deepcopy(first), [], []
for _, paragraphs in rng.sample(second, 20):
    for index in rng.sample(range(len(paragraphs)), 10):
        words = paragraphs[index].split()
        at = rng.randrange(len(words))
        removed.append(words[at])
        words[at] = "CORRECTION" * rng.randint(1, 3)
        added.append(words[at])
        paragraphs[index] = " ".join(words)

for name, measure in [("corrections", MEASURE), ("every line reflowed", MEASURE - 1500)]:
    report, disturbances = compare(name, old_pages, paginate(second, measure, DEPTH))
    assert changed_words(report) == (sorted(removed), sorted(added))
    assert "order" not in report
    listed = "\n".join(line for _, corrections in disturbances for line in corrections)
    assert changed_words(listed) == (sorted(removed), sorted(added)) and "Chapter" not in listed

compare("another book", old_pages, paginate([chapter(n) for n in range(1, 41)], MEASURE, DEPTH))

# Each page has a typo, and so is a disturbance by itself.
leaves = [(f"Leaf {number}", [f"item {number} of teh list"]) for number in range(20000)]
old_pages = paginate(leaves, MEASURE, DEPTH)
write_book("old.book", old_pages)
mended = [(title, [text.replace("teh", "the")]) for title, [text] in leaves]
_, disturbances = compare("a typo on each page", old_pages, paginate(mended, MEASURE, DEPTH))
assert disturbances == [([n], [f'  page {n}, line 2: "teh" became "the"']) for n in range(1, 20001)]
