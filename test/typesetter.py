"""A toy typesetter for the scripts, written from FORMAT.md. It shares no code with the program.

To remake the sample books: python3 test/typesetter.py examples/first.txt examples/first.book
"""
import functools
import struct
import sys
import zlib

ROMAN, ITALIC = ("Roman", 1000), ("Italic", 1000)
LETTERS = [chr(code) for code in range(0x21, 0x7F)]
LEADING, WORD_SPACE, INDENT = 1200, 300, 1500


def width(letter):
    return 280 if letter in "ijlt.,;:'!" else 780 if letter in "mwMW" else 500


def varint(number):
    out = bytearray()
    while number > 0x7F:
        out.append(number & 0x7F | 0x80)
        number >>= 7
    return bytes(out + bytes([number]))


@functools.cache
def signed(number):
    return varint(2 * number if number >= 0 else -2 * number - 1)


def block(contents):
    return varint(len(contents)) + contents


@functools.cache
def word_width(word):
    return sum(width(letter) for letter in word.lstrip("/"))


def break_lines(paragraph, measure):
    """Returns justified lines, each a list of (x, word). A word that starts with / is italic."""
    lines, words, used = [], [], INDENT
    for word in paragraph.split():
        if words and used + word_width(word) > measure:
            lines.append((words, (measure - used + WORD_SPACE) // max(len(words) - 1, 1)))
            words, used = [], 0
        words.append(word)
        used += word_width(word) + WORD_SPACE
    lines.append((words, 0))

    placed = []
    for index, (words, stretch) in enumerate(lines):
        x, line = 0 if index else INDENT, []
        for word in words:
            line.append((x, word))
            x += word_width(word) + WORD_SPACE + stretch
        placed.append(line)
    return placed


def paginate(chapters, measure, depth):
    """Takes (title, paragraphs) for each chapter. Returns pages, each a list of (x, y, word)."""
    pages = []
    for title, paragraphs in chapters:
        lines = [line for paragraph in paragraphs for line in break_lines(paragraph, measure)]
        head = break_lines(" ".join("/" + word for word in title.split()), measure)[0]
        for start in range(0, len(lines), depth):
            page = [(x, 0, word) for x, word in head]
            for row, line in enumerate(lines[start : start + depth]):
                page += [(x, (row + 2) * LEADING, word) for x, word in line]
            pages.append(page + [(measure // 2, (depth + 3) * LEADING, str(len(pages) + 1))])
    return pages


def encode(pages, backwards=False):
    """With `backwards`, the same marks come from other font numbers and other commands."""
    numbers = {ROMAN: 300, ITALIC: 0} if backwards else {ROMAN: 0, ITALIC: 1}
    table = b""
    for (name, size), number in numbers.items():
        table += varint(number) + block(name.encode()) + struct.pack(">I", size)
        table += varint(len(LETTERS))
        table += b"".join(struct.pack(">II", ord(letter), width(letter)) for letter in LETTERS)

    out = bytearray(b"BOOK\x01" + block(table) + varint(len(pages)))
    for page in pages:
        commands, at_x, at_y, selected = bytearray(), 0, 0, None
        for x, y, word in reversed(page) if backwards else page:
            font = numbers[ITALIC if word.startswith("/") else ROMAN]
            if font != selected:
                commands += b"\x01" + varint(font)
                selected = font
            moves = b"\x02" + signed(x - at_x) + (b"\x03" + signed(y - at_y) if y != at_y else b"")
            if backwards:
                commands += b"\x04" + moves + word.lstrip("/").encode() + b"\x05"
            else:
                commands += moves + word.lstrip("/").encode()
                at_x, at_y = x + word_width(word), y
        out += block(commands)
    return bytes(out) + struct.pack(">I", zlib.crc32(out))


def read_chapters(text):
    """A line that starts with # begins a chapter, and each other line is a paragraph."""
    chapters = []
    for line in filter(None, text.splitlines()):
        if line.startswith("#"):
            chapters.append((line[1:], []))
        else:
            chapters[-1][1].append(line)
    return chapters


if __name__ == "__main__":
    with open(sys.argv[1]) as source, open(sys.argv[2], "wb") as book:
        book.write(encode(paginate(read_chapters(source.read()), measure=22000, depth=6)))
