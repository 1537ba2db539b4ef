# The form of a saved map

This is version 1, and it's the same on every machine. A map has exactly one form, so two maps with the
same settings and the same evidence in each cell have the same bytes. Numbers are little-endian, and signed
ones are in two's complement.

| Offset | Bytes | What |
|-|-|-|
| 0 | 8 | The signature, which is `OCCSPACE` in ASCII |
| 8 | 4 | The version, unsigned, which is 1 |
| 12 | 4 | `cell_size`, signed, from 1 to 1,000,000 |
| 16 | 4 | `range`, signed, from 1 up |
| 20 | 4 | `hit_weight`, signed, from 1 to 127 |
| 24 | 4 | `pass_weight`, signed, from 1 to 127 |
| 28 | 4 | `min_evidence`, signed, from -127 to -1 |
| 32 | 4 | `max_evidence`, signed, from 1 to 127 |
| 36 | 2 or more | The root cube |
| 4 from the end | 4 | The CRC-32 of all the bytes before it, unsigned, as in gzip, PNG and zlib's `crc32` |

A later version will keep the signature, the version and the checksum in these places.

## Cells

The position (x, y, z), in millimeters, is in the cell whose indexes are `floor(x / cell_size)`,
`floor(y / cell_size)` and `floor(z / cell_size)`.

A cell's *evidence* is one signed byte. It's -128 (`80` in hex) if the cell is unknown, and otherwise from
`min_evidence` to `max_evidence`. A known cell is free if that's negative, and occupied if it isn't. A cell
that has no position whose coordinates all fit in 32 signed bits is always unknown.

## Cubes

The root cube has the cells from -2^31 to 2^31 - 1 on each axis. A cube begins with a byte for its kind:

| Kind | When it's used | What follows |
|-|-|-|
| 0, uniform | All of its cells have the same evidence, or all are unknown | That evidence |
| 1, split | It isn't uniform, and it's over 8 cells on an edge | Its eight halves, each as a cube |
| 2, block | It isn't uniform, and it's 8 cells on an edge | Its 512 cells, as runs |

The halves are numbered from 0 to 7, and come in that order. Bits 0, 1 and 2 of the number are set for the
upper half in x, y and z. So no cube is more than 29 splits below the root.

In a block, the cell that's (x, y, z) from the lowest corner has the place `x + 8 * y + 64 * z`, and the
cells come in that order. A *run* is from 1 to 256 cells in a row that have the same evidence. It takes two
bytes: the number of cells less one, and then the evidence. Each run is as long as it can be, and the block
ends when its runs add up to exactly 512 cells.

## An example

A new map with the default settings is these 42 bytes:

    4f 43 43 53 50 41 43 45  01 00 00 00     signature and version
    64 00 00 00  30 75 00 00                 cells of 100 mm, and a range of 30,000 mm
    03 00 00 00  01 00 00 00                 weights of 3 and 1
    fd ff ff ff  06 00 00 00                 bounds of -3 and 6
    00 80                                    a uniform cube, which is unknown
    f9 32 12 a3                              checksum

After a scan from (50, 50, 50) with the point (250, 50, 50), its root cube is this instead:

    01, and 7 times 00 80                    the root is split, and its first seven halves are unknown
    28 times 01                              the last half is split, and its first half, and so on
    02  01 ff  00 03  ff 80  fc 80           a block: 2 cells at -1, 1 at 3, and 256 + 253 unknown
    196 times 00 80                          the other seven halves of each of those 28 cubes
