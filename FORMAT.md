# The file format

Lengths and positions are whole numbers in the typesetter's own unit, which has to be the same in both editions. x grows to the right, and y down the page.

| Field | Encoding |
|-|-|
| u16, u32 | unsigned, highest byte first |
| varint | unsigned LEB128: seven bits in each byte, lowest first, with the top bit set in all but the last. It may be padded, to at most ten bytes |
| signed | a varint that counts 0, -1, 1, -2, 2 and so on |
| block | a varint, and then that many bytes |

## A book

| Field | Meaning |
|-|-|
| `BOOK`, 0x01 | the signature and version |
| block | the font table |
| varint | how many pages there are |
| a block for each page | the page's commands |
| u32 | the CRC-32 (as in zip) of everything before it |

## A file of replacements

| Field | Meaning |
|-|-|
| `REDO`, 0x01 | the signature and version |
| block | the new edition's font table |
| u16 | how many pages a sheet holds, which isn't 0 |
| varint | how many pages the whole new edition has. Any old sheet that lies past them is dropped |
| varint | how many sheets follow, in ascending order |
| for each sheet, a varint, a varint and a block for each page | its number (from 1), how many pages it holds, and their commands |
| u32 | the CRC-32 of everything before it |

With n pages to a sheet, sheet s holds pages (s - 1) × n + 1 to s × n. Every sheet has all n, so the last is filled with blank pages, which have no commands.

## The font table

Fonts follow one another to the end of the block. Each has:

| Field | Meaning |
|-|-|
| varint | the number that pages select it by, at most 2^56, which no other font in the table has |
| block | its name, in UTF-8 |
| u32 | its size, which isn't 0 |
| varint | how many letters it has |
| a u32 and a u32 for each letter | its Unicode code point, and its width |

A font lists a letter only once. Every letter leaves ink, so white space isn't a letter: a space is a move.

## A page's commands

Each page starts at (0, 0), with no font selected and no position saved. So a page means the same wherever it's put.

| Byte | Operand | Command |
|-|-|-|
| 0x01 | varint | select the font with this number |
| 0x02 | signed | move right, or left if it's negative |
| 0x03 | signed | move down, or up if it's negative |
| 0x04 | | save the position |
| 0x05 | | restore the last position that was saved and not yet restored. The font stays as it is |
| 0x06 | varint | place the letter with this code point, and move right by its width |
| 0x07 | varint | place the letter with this code point, and stay, as for an accent |
| 0x21 to 0x7E | | place that ASCII letter, and move right by its width |

A letter is placed with its left edge at x and its baseline at y. Both have to stay in the range of a signed 32-bit number, and each save has to be restored before the page ends.
