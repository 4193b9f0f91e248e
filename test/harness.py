"""What the scripts on long books share: drawing words, writing books and running the program."""
import os
import re
import subprocess
import time

from typesetter import encode


def draw_words(rng, vocabulary, count):
    """Draws words as a language has them, with the first in `vocabulary` far the commonest."""
    frequency = [1 / rank for rank in range(1, len(vocabulary) + 1)]
    return rng.choices(vocabulary, frequency, k=count)


def write_book(path, pages, backwards=False):
    with open(path, "wb") as book:
        book.write(encode(pages, backwards))


def run(command, *options):
    """Runs a command on old.book and new.book, says how long it took, and returns its output."""
    start = time.time()
    arguments = [os.environ["PROGRAM"], command, "old.book", "new.book", *options]
    output = subprocess.run(arguments, check=True, capture_output=True, text=True).stdout
    print(f"  {command} took {time.time() - start:.1f} s")
    return output


def corrections_in(costs):
    """Returns the lines that list a correction, in some of what costs printed."""
    return re.findall(r"^  page .*", costs, re.M)
