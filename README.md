# parcelpack

A lossless compressor for land parcels. It cuts outlines into arcs at their junctions, stores each
common boundary once, and predicts corners by continuing straight, turning square or completing a
parallelogram. Every outline comes back with the same vertices, starting point, direction and holes.

    stet release -o out/parcelpack
    out/parcelpack pack examples/street.wkt -o tmp/street.parc
    out/parcelpack info tmp/street.parc
    out/parcelpack unpack tmp/street.parc | cmp - examples/street.wkt

The input has one WKT polygon or multipolygon on each line, in whole millimeters or in
[meters](#meters). Further rings of a polygon or a part are its holes. A parcel may be `EMPTY`, but
a part may not.

    POLYGON ((0 0, 9000 0, 9000 9000, 0 0), (5000 1000, 8000 4000, 8000 1000, 5000 1000))
    MULTIPOLYGON (((0 0, 9 0, 9 9, 0 0)), ((20 0, 29 0, 29 9, 20 0)))

`unpack` writes that spelling, so such a file comes back byte for byte. With no file or no `-o`, the
standard streams are used. The exit code is 1 for a wrong line, a damaged file or a number that a
file doesn't have. It's 2 for a wrong command, a file that can't be read or written, or an extract
that changes while it's read. [FORMAT.md](FORMAT.md) describes the packed file.

## What `-o` may replace
| The output is | `pack` | `pack`, with no parcels | `unpack` and `get` |
|-|-|-|-|
| a new name, or a file of no bytes | writes it | writes it | write it |
| a packed file | replaces it | refuses | refuse |
| any other file | refuses | refuses | replace it |

A file counts as packed if it starts with `PARC` and then the byte 1 or 2, whatever its name, and even
if the rest is damaged. The input itself is refused too, and so is a file that can't be read to tell
its kind. A refusal exits with 2 and changes no file, and no option overrides it. Links are followed.
Devices and pipes are written, and never read.

**An extract with any parcels still replaces a packed file,** since `pack` can't tell a shorter
extract from an intended update. So `get x.parc 4001/1 | pack --numbered -o x.parc` leaves one parcel
in place of them all.

Runs don't lock the output. It's checked before the input is read and again before it's written, and
once more if another file took its name during the writing. So a file is only missed if it arrives in
the last moment, while the result is synced, or is rewritten in place during the writing.

Ctrl-C may leave a hidden `.NAME.*.saving~` beside the output, up to as large, until the next run
writes that name. Standard output isn't guarded as `-o` is, so `unpack x.parc >> x.parc` damages the
packed file.

## Numbers and neighbors
With `--numbered`, each line starts with a parcel number and a tab. A number is 1 to 64 ASCII
characters, from space to `~`. It's compared exactly, and no two lines may have the same one.
**Spaces at either end count, also in finding repeats,** so `"12"` and `"12 "` are two numbers, and
`get` doesn't fetch one for the other. If a number is unknown, but the file has some that differ from
it only by such spaces, the message gives the first of them.

    out/parcelpack pack --numbered examples/block.wkt -o tmp/block.parc
    out/parcelpack get tmp/block.parc 'Aarau 7' 012
    out/parcelpack get --neighbors tmp/block.parc 12

`unpack` writes the numbers back. `get` writes those parcels' lines in the order asked, each once,
and `--neighbors` then adds the parcels that adjoin them, in the extract's order. The file may be `-`
for standard input. Put `--` before the numbers if one starts with a dash.

Two parcels adjoin if they have an edge of nonzero length with exactly the same two ends, in any
part or hole. Meeting at a point isn't enough. **Parcels that lie along the same line with different
vertices don't count as adjoining,** so `--neighbors` leaves out a neighbor on the ground if the
survey gave it no such edge, even by a millimeter.

## Meters
With `--meters`, `pack` reads coordinates in meters, and `unpack` and `get` write them in meters.
The packed file doesn't record the unit, so any file can be written in either. Parcel numbers are
never converted.

    out/parcelpack unpack --meters tmp/street.parc -o tmp/meters.wkt
    out/parcelpack pack --meters tmp/meters.wkt | cmp - tmp/street.parc

`pack --meters` takes an optional sign, digits, and optionally a point with any number of digits
after it: `12`, `-0.5` or `12.000000`, but not `.5`, `12.` or `1e3`. **A fraction of a millimeter,
such as `12.0004`, makes a wrong line,** since rounding it would move a vertex. So does floating-point
noise. Coordinates are written with exactly three decimals: `2600123.450`, `0.000`, `-0.005`.

**`pack` can't tell that the unit is wrong.** An extract in millimeters is valid in meters too, so
with `--meters` by mistake, `12000 9000` is stored as 12 km and 9 km, with no warning. Without the
option a decimal point is refused, but an extract that has only whole meters, with no point, is taken
as millimeters.

## Size and speed
These are for a made-up canton of 816,000 parcels and buildings, with 7.6 million vertices. No real
extract was at hand. The order matters: a file is smallest when neighbors are near each other in it.

| | Size | Packing, on one core |
|-|-:|-:|
| WKT | 203.8 MB | |
| `gzip -6` | 44.3 MB | 11 s |
| `xz -6` | 30.0 MB | 200 s |
| parcelpack | 15.6 MB | 1 s |

From a file to a file, on four cores:

| | Packing | Unpacking |
|-|-:|-:|
| The canton | 0.29 s, 127 MB | 0.20 s, 87 MB |
| Shuffled within each municipality (16.7 MB when packed) | 0.30 s, 132 MB | 0.20 s, 86 MB |
| With numbers that count up, and all as `MULTIPOLYGON`s (16.7 MB) | 0.45 s, 175 MB | 0.30 s, 107 MB |
| With `--meters` | 0.5 s, 130 MB | 1.0 s, 380 MB |
| Ten times as large | 2.8 s, 1.0 GB | 2.0 s, 0.7 GB |
| Ten times as large, and shuffled | 3.0 s, 1.1 GB | 2.2 s, 0.7 GB |

`get` unpacks the whole file in memory, on one core. For a thousand of the canton's parcels and
their neighbors, that takes 0.55 s and 250 MB.

Unpacking from or to a pipe takes about twice as long, since the file is read through once before
anything is written. A valid file of 2.6 KB can stand for 50 million vertices and take 1.6 GB, and
`unpack` and `get` set no limit, so look at a stranger's with `info`, which doesn't expand it.

## The plain code and the fast path
The program has two implementations, which write the same bytes. The plain one is in `src/`, and
is the one to read first. The fast path is in `src/fast/`, and starts at `loading.stet`,
`packing.stet` and `unpacking.stet`. It reads the text on all cores, and then passes batches through
four stages, each on its own core.

The plain code runs `info`, takes files of a few kilobytes, and does whatever the fast path can't,
at a fifth to a tenth of the speed and in up to six times the memory. Above all, that's a damaged
file, and an extract in which some ring reaches more than 268 km from its first point, or starts
more than 1,073 km from its parcel's.

The fast path only scans and prints millimeters. So the plain code runs `unpack --meters`, and for
`pack --meters` its reader reads each line, on all cores, ahead of the fast path's four stages.

## How sure it is
Nearly every real extract is packed by the fast path. **Its whole round trip isn't proved,** so
`pack` checks it on every run: it unpacks its own result, and compares that with the parcels that it
read. If they differed, it would stop, and leave no output. The other commands check a CRC-32. A
file named by `-o` may be drafted during these checks, but only takes that name once they've passed.

The proofs are of separate parts. The code that joins them to each other, to the options and to the
files is only tested. No proof covers time or memory, or rules out a panic unless it says so. The
claims are at the top of the functions that they're about, and their lemmas are in `src/proofs/` and
`src/fast/proofs/`. Both implementations are proved against `src/spelling.stet`, for the text, and
`src/bitstream.stet`, for the bits.

**Proved of the plain code,** for every input:
- **The round trip.** Whatever file it makes of some parcels, it unpacks to exactly those, with the
  same numbers, parts, vertices, starting points, directions, holes and order. This doesn't rest on
  `pack`'s check.
- **Parcel numbers.** If those that were read have a repeat, the first one is found, with the line
  that first had it. The fast path finds repeats, and stores numbers and parts, with the same code.
- **Sharing.** No edge is stored twice, whichever way the neighbors run along it.
- **Predictors.** No other predictor would have written fewer bits for an arc.
- **Printing.** A parcel's line spells its number, its parts and its exact coordinates, in either
  unit, and is the same for `get` as for `unpack`. That every line then reaches the output, once and
  in order, is only tested.
- **Meters.** Any coordinate that `unpack --meters` writes reads back as the same millimeters. A
  fraction of a millimeter is never accepted, nor is a spelling that [Meters](#meters) rules out.
  That other spellings, such as `12` or `+12.5000`, are accepted with the right value is only tested.
  So are refusing a coordinate that's out of range, and finding each coordinate in its line.
- **Fetching.** Among the parcels that were unpacked, `get` finds the one that has each number, and
  calls a number unknown only if there's none. `--neighbors` finds all the others that adjoin those
  and no more, each once and in order. The unpacking is usually the fast path's.

**Proved of the fast path,** a stage at a time:
- **Reading.** Each line that the fast scanner takes gives just the number, parts and rings that it
  spells. It takes no line in meters. Putting the points in their compact form moves none, and
  merges none that differ.
- **`pack`'s check.** It passes only if the rings that it unpacked are the ones that were read, with
  the same coordinates, in the same order and parcels, and with none left over. The last stage only
  succeeds once it has passed. That a failed check leaves no output is only tested.
- **Printing.** The text spells the unpacked coordinates, with the numbers and parts that it's given,
  as the plain code's does. `get` works on those same coordinates too.
- **Corners.** Each is predicted as in the plain code. Where edges are under 536 km, what's stored
  for a corner gives it back exactly, with no overflow.
- **Bits.** Each value is written as just the bits that the writer's Huffman code gives it. A value
  that's read matches the bits that were taken for it, in the reader's code.
- **Predictors.** No other predictor would have written fewer bits for an arc, as it was cut.

These parts of the fast path are only tested: dividing the input among cores and passing batches
between them, finding junctions and shared arcs, following walks, keeping numbers and parts with
their rings, and that its writer and reader learn the plain code's Huffman codes. So it's only tested
that it stores each edge once, and that `unpack` and `get`, in either unit, find the parcels that
`pack`'s check did.

**Proved of a damaged file:**
- The plain code refuses any file whose signature, version or checksum is wrong. A file that was
  altered and given a matching checksum may unpack to other parcels, with no warning.
- No file, even such a one, makes the plain code panic as it decodes, counts or prints it, or the
  fast path as it decodes or prints it. The one exception takes a file of 256 TB. That `get` doesn't
  panic as it finds and gathers its lines is only tested. A small file can still ask for more memory
  than there is.

**Proved of `-o`:**
- One function does all the writing of files. It never starts on an ordinary file with any bytes
  that [the table](#what--o-may-replace) refuses, so long as that file doesn't change as it's checked.
- That check refuses nothing else, unless it can't look at the file. It opens no device or pipe.

It's only tested that each command tells that function truly what it's writing, that a refusal comes
ahead of a mistake in the input, and that a file which arrives during the writing is checked.

**Only tested,** besides what's named above:
- That the plain reader of WKT gets the parcel that a line spells. It also reads the lines that
  the fast scanner leaves to it: all those in meters, unusual spellings, and a few in each piece of
  the input. Like the division of the input, that comes before what the check compares.
- An extract in meters packs to the same bytes as in millimeters, and so does what
  `unpack --meters` writes of it.
- The fast path gives the plain code's bytes, text and errors, however the input is divided, and
  its text for any file that it accepts. It passes its own check, and refuses a wrong checksum.
- A second reader, written from FORMAT.md, gets the same parcels, and finds no cheaper predictor.
  The proofs take the predictors and the classes of numbers as the plain code defines them.
- The earliest wrong line is reported, and the first unknown number, with any that differs from it
  only by spaces.
- Numbers that count up add at most two bytes each to a canton.
- A flipped bit or a cut is refused.
- A failed or interrupted run leaves the file named by `-o` either as it was or complete.
- `-o` won't replace the input. If that comes through a pipe, or is a standard input that's partly
  read or open for writing, it's refused for its kind.
- An extract that changes while it's read is refused, even if it only grows. A change is told by the
  file's size and time, so one that keeps both is missed. Nor can `pack` tell that a pipe or a file
  was cut short between two lines.
