# The file format

Lengths and positions are whole numbers in the typesetter's own unit, which has to be the same in both editions. x grows to the right, and y down the page.

| Field | Encoding |
|-|-|
| u16, u32 | unsigned, highest byte first |
| varint | unsigned LEB128: seven bits in each byte, lowest first, with the top bit set in all but the last |
| block | a varint, and then that many bytes |

## A book

| Field | Meaning |
|-|-|
| `BOOK`, 0x01 | the signature and version |
| block | the font table |
| varint | how many pages there are |
| a block for each page | the page's commands |
| u32 | the CRC-32 (as in zip) of everything before it |
