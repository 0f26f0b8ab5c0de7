# parcelpack

A lossless compressor for land parcels. It cuts outlines into arcs at their junctions, stores each
common boundary once, and predicts corners by continuing straight, turning square or completing a
parallelogram. Every outline comes back with the same vertices, starting point, direction and holes.

    stet release -o out/parcelpack
    out/parcelpack pack examples/street.wkt -o tmp/street.parc
    out/parcelpack info tmp/street.parc
    out/parcelpack unpack tmp/street.parc | cmp - examples/street.wkt

The input has one WKT polygon on each line, in whole millimeters. Further rings are holes.

    POLYGON ((0 0, 9000 0, 9000 9000, 0 0), (5000 1000, 8000 4000, 8000 1000, 5000 1000))

`unpack` writes that spelling, so such a file comes back byte for byte. With no file or no `-o`, the
standard streams are used. The exit code is 1 for a wrong polygon or a damaged file, and 2 for a
wrong command or a file that can't be read or written. [FORMAT.md](FORMAT.md) describes the packed
file.

## Size and speed
These are for a made-up canton of 816,000 parcels and buildings, with 7.6 million vertices. No real
extract was at hand. The order matters: a file is smallest when neighbors are near each other in it.

| | Size | Packing, on one core |
|-|-:|-:|
| WKT | 203.8 MB | |
| `gzip -6` | 44.3 MB | 11 s |
| `xz -6` | 30.0 MB | 200 s |
| parcelpack | 15.6 MB | 3 s |

Unpacking takes 1 s. Both work in memory, about 650 MB to pack and 370 MB to unpack. A small file
can stand for very many vertices, so look at a stranger's with `info`, which doesn't expand it.

## How sure it is
**Proved,** for every input:
- A corner is restored exactly from its two stored numbers, given the same prediction, and that
  arithmetic can't overflow.
- The predictor that's chosen for an arc has the lowest count of bits of the three. That the count
  is what's really written is only tested.
- A number is restored from its class and its remaining bits, and a junction from its name.

**Checked on every run:** `pack` unpacks its own result and compares it with the polygons that it
read. If they differed, it would stop without writing. `unpack` and `info` check a CRC-32 first.

**Only tested:**
- Reading and writing WKT, and that packing always passes its own check.
- Each distinct edge is stored once, and no sliver, overlap, spike or repeated point is changed.
- A second reader, written from FORMAT.md, gets the same polygons, and finds no cheaper predictor.
- A flipped bit or a cut is refused, and damage under a forged checksum causes no panic.
- A failed or interrupted run leaves the file named by `-o` either as it was or complete.
