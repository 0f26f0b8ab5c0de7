# Notes

## Open questions
- **Should runs that write the same name lock each other out?** The output is checked until just
  before the result is synced and takes its name. If a `pack` and an `unpack` both finish on one new
  or empty name within that moment, both succeed and the last one wins, against rule 13. So may an
  empty extract, against rule 14. A lock would need access to the output's folder, which the program
  doesn't have today.

## Rules that must always hold
1. Every outline comes back with the same vertices, starting point, direction and holes, in the
   order that I sent them.
2. A boundary that neighbors have in common is stored once, whichever way each of them runs along it.
3. Boundaries are shared only where their coordinates match exactly. My slivers, overlaps, spikes
   and repeated points are never tidied away.
4. No other predictor would have stored an arc in fewer bits than the one that it got.
5. A damaged file is refused. It never gives me wrong parcels, or crashes the program.
6. A run that fails leaves my files as they were.
7. A whole canton takes seconds.
8. Every parcel comes back under its own number, with its parts and holes as I sent them.
9. Each line that `get` gives me is exactly the one that `unpack` gives for that parcel.
10. `--neighbors` misses no parcel that adjoins one I asked for, and adds none that doesn't.
11. An extract in meters packs to the same bytes as the same extract in millimeters.
12. What `unpack --meters` writes, `pack --meters` takes back, with `--numbered` if it has numbers,
    and makes the same packed file of it.
13. However the input arrives, `-o` never puts text in place of a packed file, or a packed file in
    place of another kind of file.
14. An empty extract never costs me a file's contents.
15. Nothing is ever rounded. A fraction of a millimeter is refused, even if it's floating-point
    noise, as in `2600123.4559999998`.

## Other rules
- A coordinate may be any signed 64-bit whole number of millimeters. Without `--meters`, a decimal
  point is refused, even in `12.0`, since it suggests that the extract is in meters. A third
  coordinate is always refused.
- With `--meters`, a coordinate that's malformed, finer than a millimeter or out of range is reported
  at its first character, which may be its sign. If it's more than one of those, the message is for
  the first of them.
- A ring has to end at its first point. Nothing else is asked of it: it may have no area, cross
  itself, or lie outside its outline. `POLYGON EMPTY` and an empty extract are accepted.
- A blank line is refused, since skipping it would move every later parcel to another line.
- Attributes other than the parcel number are refused, and never dropped.
- The geometry's spacing, letter case, line endings, `+`, leading zeros, number of decimals and the
  sign of a zero aren't kept. A space at either end of a parcel number is part of it. A byte-order
  mark before the first one isn't.
- A missing or repeated number is reported at column 1, and a malformed one at its first character
  that's wrong or too many. Either comes ahead of a mistake in the same line's geometry.
- An empty extract that's packed with `--numbered` gives a numbered file.
- Parcels that overlap or coincide adjoin like any others, if they have an edge in common.
- An edge is shared only if both neighbors have both of its ends as consecutive vertices. A vertex
  that only one of them has on a straight boundary is never given to the other.
- "Cheapest" means the fewest bits for that arc, with the codes as they stand when it's reached. A
  tie goes to straight, and then to square.
- The same polygons in the same order always give the same packed file, on any number of cores.
- `pack` refuses an input file whose size or time changes while it's being read, even if it only
  grows. The exit code is 2.
- An input that can't be opened is reported first. Then comes an output that's the input, whether
  that's named or redirected with `<`, then one of the wrong kind, and then a mistake in the input.
  So an empty extract over a file that isn't packed is refused for that file's kind.
- `-o /dev/stdout` is a link like any other, so it's refused if `>>` has sent it to a file of the
  wrong kind.
- `pack` won't write to a terminal, unless `-o` names it, as `/dev/stdout` does.
- Standard output isn't guarded as `-o` is, so `unpack x.parc >> x.parc` adds text to the packed
  file, which is then refused as damaged.
- `unpack` and `get` have no limit on what a file may stand for. A valid file of 2.6 KB can stand for
  50 million vertices and take 1.6 GB, and a larger one can use up all memory. `info` counts them.
- Ctrl-C may leave a hidden `.NAME.*.saving~` beside the output, up to as large, until the next run
  writes that name.
