# parcelpack

A lossless compressor for land parcels. It cuts outlines into arcs at their junctions, stores each
common boundary once, and predicts corners by continuing straight, turning square or completing a
parallelogram. Every outline comes back with the same vertices, starting point, direction and holes.

    stet release -o out/parcelpack
    out/parcelpack pack examples/street.wkt -o tmp/street.parc
    out/parcelpack info tmp/street.parc
    out/parcelpack unpack tmp/street.parc | cmp - examples/street.wkt

The input has one WKT polygon on each line, in whole millimeters. Further rings are holes.

    POLYGON ((0 0, 9000 0, 9000 9000, 0 0), (5000 1000, 8000 4000, 8000 1000, 5000 1000))

`unpack` writes that spelling, so such a file comes back byte for byte. With no file or no `-o`, the
standard streams are used. The exit code is 1 for a wrong polygon or a damaged file, and 2 for a
wrong command or a file that can't be read or written. [FORMAT.md](FORMAT.md) describes the packed
file.

## Size and speed
These are for a made-up canton of 816,000 parcels and buildings, with 7.6 million vertices. No real
extract was at hand. The order matters: a file is smallest when neighbors are near each other in it.

| | Size | Packing, on one core |
|-|-:|-:|
| WKT | 203.8 MB | |
| `gzip -6` | 44.3 MB | 11 s |
| `xz -6` | 30.0 MB | 200 s |
| parcelpack | 15.6 MB | 1 s |

From a file to a file, on four cores:

| | Packing | Unpacking |
|-|-:|-:|
| The canton | 0.29 s, 127 MB | 0.20 s, 87 MB |
| Shuffled within each municipality (16.7 MB when packed) | 0.30 s, 132 MB | 0.20 s, 86 MB |
| Ten times as large | 2.8 s, 1.0 GB | 2.0 s, 0.7 GB |
| Ten times as large, and shuffled | 3.0 s, 1.1 GB | 2.2 s, 0.7 GB |

Unpacking from or to a pipe takes about twice as long, since the file is read through once before
anything is written. A small file can stand for very many vertices, so look at a stranger's with
`info`, which doesn't expand it.

## The plain code and the fast path
The program has two implementations, which write the same bytes. The plain one is in `src/`, and
is the one to read first. The fast path is in `src/fast/`, and starts at `loading.stet`,
`packing.stet` and `unpacking.stet`. It reads the text on all cores, and then passes batches through
four stages, each on its own core.

The plain code runs `info`, takes files of a few kilobytes, and does whatever the fast path can't,
at a fifth to a tenth of the speed and in up to six times the memory. Above all, that's a damaged
file, and an extract in which some ring reaches more than 268 km from its first point.

## How sure it is
**Proved,** for every input:
- Of the three counts of bits for an arc, the predictor that's chosen has the lowest. That a count
  is what's really written is only tested.
- A junction is restored from its name.
- In the plain code, a corner is restored exactly from its two stored numbers, given the same
  prediction, and that arithmetic can't overflow. A number is restored from its class and its
  remaining bits. The fast path has its own arithmetic for both, which is only tested.

**Checked on every run:** `pack` unpacks its own result and compares it with the polygons that it
read. If they differed, it would stop, and leave no output. `unpack` and `info` check a CRC-32. A
file named by `-o` may be drafted during these checks, but only takes that name once they've passed.

**Only tested:**
- Reading and writing WKT, and that packing always passes its own check. In the fast path, reading
  includes giving equal points one number, so that comes before what the check compares.
- The fast path gives the plain code's bytes, text and errors, however the input is divided.
- Each distinct edge is stored once, and no sliver, overlap, spike or repeated point is changed.
- A second reader, written from FORMAT.md, gets the same polygons, and finds no cheaper predictor.
- A flipped bit or a cut is refused, and damage under a forged checksum causes no panic.
- A failed or interrupted run leaves the file named by `-o` either as it was or complete.
