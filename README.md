# reprint

Compares two editions of a typeset book, and finds which printing sheets have to be remade. FORMAT.md describes the books.
