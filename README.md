# parcelpack

parcelpack is a lossless compressor for survey extracts of land parcels. In such an extract nearly
every boundary appears twice, once for each neighbor. parcelpack stores it once, and predicts each
corner by continuing straight, turning square or completing a parallelogram. Every outline comes
back with the same vertices, starting point, direction and holes.

## Packing and unpacking
Run these commands from the top of the project. They build the program, which takes a few minutes
the first time. Then they pack a sample, unpack it again, and show that nothing has changed.

    stet release -o out/parcelpack
    mkdir -p tmp
    out/parcelpack pack examples/street.wkt -o tmp/street.parc
    out/parcelpack unpack tmp/street.parc -o tmp/street.wkt
    cmp tmp/street.wkt examples/street.wkt

An extract is a text file in *well-known text* (WKT), the usual way for mapping software to write
shapes. Each line has one parcel, with its coordinates in whole millimeters or in [meters](#meters):

```text
POLYGON ((0 0, 9000 0, 9000 9000, 0 0), (5000 1000, 8000 4000, 8000 1000, 5000 1000))
MULTIPOLYGON (((0 0, 9 0, 9 9, 0 0)), ((20 0, 29 0, 29 9, 20 0)))
```

A *ring* is a list of points that ends where it starts. A `POLYGON`'s first ring is its outline, and
any others are its holes. A `MULTIPOLYGON` is a parcel in *parts*, each with an outline and holes of
its own. A parcel may be `EMPTY`, but a part may not. `unpack` writes the spelling above, so a file
that's spelled that way comes back byte for byte.

With no file, a command reads standard input, and with no `-o` it writes standard output. The exit
code is 1 for a wrong line, a damaged file or a parcel number that a file doesn't have. It's 2 for a
wrong command, a file that can't be read or written, or an extract that changes while it's read.
Of several wrong lines or unknown numbers, the first is reported.

## What a packed file holds
A *junction* is a vertex where boundaries meet or separate, and a ring that meets no other is given
one too. An *arc* is the stretch of boundary from one junction to the next. A packed file has each
arc once, and each ring as a walk along arcs. [FORMAT.md](FORMAT.md) has the details, and `info`
counts what's in a file:

    out/parcelpack info tmp/street.parc

```text
parcels: 7
rings: 8
vertices: 39
stored edges: 29
junctions: 9
arcs: 12
  straight: 3
  square: 6
  parallelogram: 2
  with nothing to predict: 1
bytes: 147
bits per vertex: 30.2
```

The street's rings have 39 vertices, and so 39 edges, but only 29 are stored because the others are
shared. The indented lines count the arcs by the way their corners are predicted. An arc has nothing
to predict if it's one edge between junctions that are already known. For a file with parcel
numbers, `info` adds the line `numbered: yes`.

## Numbers and neighbors
With `--numbered`, each line starts with a parcel number and a tab. A number is 1 to 64 ASCII
characters, from space to `~`. It's compared exactly, and no two lines may have the same one.
**Spaces at either end count, also in finding repeats,** so `"12"` and `"12 "` are two numbers, and
`get` doesn't fetch one for the other. If a number is unknown, but the file has some that differ
from it only by such spaces, the message gives the first of them.

    out/parcelpack pack --numbered examples/block.wkt -o tmp/block.parc
    out/parcelpack get tmp/block.parc 'Aarau 7' 012
    out/parcelpack get --neighbors tmp/block.parc 12

`unpack` writes the numbers back. `get` writes those parcels' lines in the order asked, each once,
and `--neighbors` then adds the parcels that adjoin them, in the extract's order. The file may be
`-` for standard input. Put `--` before the numbers if one starts with a dash.

Two parcels adjoin if they have an edge of nonzero length with exactly the same two ends, in any
part or hole. Meeting at a point isn't enough. **Parcels that lie along the same line with different
vertices don't count as adjoining,** so `--neighbors` leaves out a neighbor on the ground if the
survey gave it no such edge, even by a millimeter.

## Meters
With `--meters`, `pack` reads coordinates in meters, and `unpack` and `get` write them in meters.
The packed file doesn't record the unit, so any file can be written in either. Parcel numbers are
never converted.

    out/parcelpack unpack --meters tmp/street.parc -o tmp/meters.wkt
    out/parcelpack pack --meters tmp/meters.wkt | cmp - tmp/street.parc

`pack --meters` takes an optional sign, digits, and optionally a point with any number of digits
after it: `12`, `-0.5` or `12.000000`, but not `.5`, `12.` or `1e3`. **A fraction of a millimeter,
such as `12.0004`, makes a wrong line,** since rounding it would move a vertex. So does
floating-point noise. Coordinates are written with exactly three decimals: `2600123.450`, `0.000`,
`-0.005`.

**`pack` can't tell that the unit is wrong.** An extract in millimeters is valid in meters too, so
with `--meters` by mistake, `12000 9000` is stored as 12 km and 9 km, with no warning. Without the
option a decimal point is refused, but an extract that has only whole meters, with no point, is
taken as millimeters.

## What `-o` may replace
| The output is | `pack` | `pack`, with no parcels | `unpack` and `get` |
|-|-|-|-|
| a new name, or a file of no bytes | writes it | writes it | write it |
| a packed file | replaces it | refuses | refuse |
| any other file | refuses | refuses | replace it |

A file counts as packed if it starts with `PARC` and then the byte 1 or 2, whatever its name, and
even if the rest is damaged. The input itself is refused too, and so is a file that can't be read to
tell its kind. A refusal exits with 2 and changes no file, and no option overrides it. Links are
followed. Devices and pipes are written, and never read.

**An extract with any parcels still replaces a packed file,** since `pack` can't tell a shorter
extract from an intended update. So `get x.parc 4001/1 | pack --numbered -o x.parc` leaves one
parcel in place of them all.

**Runs take no lock, so nothing else should write the output during a run.** It's checked before the
input is read, again before it's written, and once more if another file took its name during the
writing. A file that arrives in the last moment, while the result is synced, or is rewritten in
place during the writing, can still be replaced.

## Other things to beware of
- Standard output isn't guarded as `-o` is, so `unpack x.parc >> x.parc` damages the packed file.
- Ctrl-C may leave a hidden `.NAME.*.saving~` beside the output, up to as large, until the next run
  writes that name.
- `pack` refuses an extract that changes while it's read, even if it only grows. It goes by the
  file's size and time, so it misses a change that keeps both. Nor can it tell that a pipe or a file
  was cut short between two lines.
- A packed file that was altered and given a matching checksum may unpack to other parcels, with no
  warning.
- `unpack` and `get` set no limit on memory. A valid file of 2.6 KB can stand for 50 million
  vertices and take 1.6 GB, and a larger one can use up all there is. So look at a stranger's file
  with `info`, which doesn't expand it.

## Size and speed
These figures are for a made-up canton of 816,000 parcels and buildings, with 7.6 million vertices.
No real extract was at hand. A file is smallest when neighbors are near each other in it, and parcel
numbers that count up add at most two bytes each.

| | Size | Packing, on one core |
|-|-:|-:|
| WKT | 203.8 MB | |
| `gzip -6` | 44.3 MB | 11 s |
| `xz -6` | 30.0 MB | 200 s |
| parcelpack | 15.6 MB | 1 s |

From a file to a file, on four cores, a run takes this much time and memory:

| | Packing | Unpacking |
|-|-:|-:|
| The canton | 0.29 s, 127 MB | 0.20 s, 87 MB |
| Shuffled within each municipality (16.7 MB when packed) | 0.30 s, 132 MB | 0.20 s, 86 MB |
| With numbers that count up, and all as `MULTIPOLYGON`s (16.7 MB) | 0.45 s, 175 MB | 0.30 s, 107 MB |
| With `--meters` | 0.5 s, 130 MB | 1.0 s, 380 MB |
| Ten times as large | 2.8 s, 1.0 GB | 2.0 s, 0.7 GB |
| Ten times as large, and shuffled | 3.0 s, 1.1 GB | 2.2 s, 0.7 GB |

`get` unpacks the whole file in memory, on one core. For a thousand of the canton's parcels and
their neighbors, that takes 0.55 s and 250 MB.

Unpacking from or to a pipe takes about twice as long, since the file is read through once before
anything is written.

## The plain code and the fast path
The program has two implementations, which write the same bytes. The *plain code* is in `src/`, and
is the one to read first. The *fast path* is in `src/fast/`, and starts at `loading.stet`,
`packing.stet` and `unpacking.stet`. It reads the text on all cores, and then passes batches through
four stages, each on its own core. `src/routes.stet` chooses between the two.

The plain code runs `info`, takes files of a few kilobytes, and does whatever the fast path can't,
at a fifth to a tenth of the speed and in up to six times the memory. Above all, that's a damaged
file, and an extract in which some ring reaches more than 268 km from its first point, or starts
more than 1,073 km from its parcel's. The fast path only scans and prints millimeters, so the plain
code also runs `unpack --meters`, and reads each line for `pack --meters`.

## How sure it is
Nearly every real extract is packed by the fast path. **Its whole round trip isn't proved,** so
`pack` checks it on every run: it unpacks its own result, and compares that with the parcels that it
read. If they differed, it would stop, and leave no output. The other commands check a CRC-32.

### What is proved
Each proof is of one part of the program. None covers time or memory, or rules out a crash unless it
says so.

- **The plain code loses nothing.** Whatever parcels it packs, it unpacks exactly those, with the
  same numbers and parts and in the same order. It stores no edge twice.
- **Some steps of the fast path are exact.** These are scanning a line in a usual spelling, putting
  points in their compact form, predicting and restoring a corner whose edges are under 536 km, and
  writing or reading a value in a given Huffman code. `pack`'s check passes only if the rings that
  it unpacked are the ones that were read, in the same order and parcels.
- **Both implementations** give each arc, as they've cut it, the predictor that takes the fewest
  bits. Both print a line that spells exactly the coordinates, number and parts that they're given.
- **Meters are never rounded.** A fraction of a millimeter is never accepted, nor is a spelling that
  [Meters](#meters) rules out. A coordinate that's written in meters reads back the same.
- **Searches miss nothing.** Among the numbers that were read, the first repeat is found. Among the
  parcels that were unpacked, `get` finds each number that's there, and `--neighbors` finds just
  those that adjoin, each once and in order.
- **The plain code refuses a wrong signature, version or checksum.** No file under 256 TB crashes
  either implementation as it's decoded, counted or printed, though memory may run out.
- **One function writes all files,** and it never starts on one that [the
  table](#what--o-may-replace) refuses, so long as that file doesn't change as it's checked. That
  check refuses nothing else, unless it can't look at the file, and it opens no device or pipe.

### What is only tested
Everything else is only tested. These parts matter most:

- **The code that joins the proved parts** to each other, to the options and to the files. That
  includes whether each line reaches the output once and in order, and which mistake is reported.
- **Reading the text.** That's dividing it among cores, and the plain reader of WKT, which takes
  small files, meters, unusual spellings and a few lines in each piece of the input. Both come
  before what `pack`'s check compares, so it wouldn't notice a mistake in them.
- **The rest of the fast path.** That's finding junctions and shared arcs, following walks, learning
  the Huffman codes, and keeping numbers and parts with their rings. So only tests show that it
  stores each edge once, gives the plain code's bytes, text and errors, and unpacks the right
  parcels for `unpack` and `get`.
- **The format.** A second reader, written from FORMAT.md, gets the same parcels and finds no
  cheaper predictor. The proofs take the predictors and the classes of numbers as the plain code
  defines them.
- **Other spellings of meters,** such as `12` or `+12.5000`. They pack to the same bytes as
  millimeters, and a coordinate that's out of range is refused.
- **Damage.** A flipped bit or a cut is refused, the fast path refuses a wrong checksum, and `get`
  doesn't crash as it gathers its lines.
- **The safety of your files.** A failed or interrupted run leaves the output either as it was or
  complete, and a failed check leaves none. Each command says truly what kind of file it's writing.
  `-o` won't replace the input, a file that arrives during the writing is checked, and an extract
  that changes is refused.

### Running the proofs and the tests

    stet prove --thorough
    stet test --thorough --scripts

The claims are at the top of the functions that they're about, and most of their lemmas are in
`src/proofs/` and `src/fast/proofs/`. Both implementations are proved against `src/spelling.stet`,
for the text, and `src/bitstream.stet`, for the bits. A module's tests are beside it. Those in
`src/end_to_end/` run whole commands on a simulated machine, and the scripts in `test/` run the
built program.
