# Notes

## Rules that must always hold
1. Every parcel comes back in the order that I sent it, under its own number, and with the same
   parts, holes, vertices, starting points and directions.
2. A boundary that neighbors have in common is stored once, whichever way each of them runs along it.
3. An edge is shared only if both neighbors have exactly its two ends as consecutive vertices. A
   vertex that only one of them has is never given to the other, and my slivers, overlaps, spikes
   and repeated points are never tidied away.
4. Nothing is ever rounded. A fraction of a millimeter is refused, even if it's floating-point
   noise, as in `2600123.4559999998`.
5. No other predictor would have stored an arc in fewer bits than the one that it got.
6. A whole canton takes seconds.
7. Each line that `get` gives me is exactly the one that `unpack` gives for that parcel.
8. `--neighbors` misses no parcel that adjoins one I asked for, and adds none that doesn't.
9. An extract in meters packs to the same bytes as the same extract in millimeters. That includes
   whatever `unpack --meters` writes, which `pack --meters` always takes back, with `--numbered` if
   it has numbers.
10. A damaged file is refused. It never gives me wrong parcels, or crashes the program.
11. A run that fails leaves my files as they were.
12. However the input arrives, `-o` never puts text in place of a packed file, a packed file in place
    of another kind of file, or an empty extract in place of any file's contents. This assumes that
    nothing else writes the output during the run.

## Other rules
### What an extract may hold
- A coordinate may be any signed 64-bit whole number of millimeters. A third coordinate is refused.
- A ring has to end at its first point. Nothing else is asked of it: it may have no area, cross
  itself, or lie outside its outline.
- An empty extract is accepted. With `--numbered`, it gives a numbered file.
- A blank line is refused, since skipping it would move every later parcel to another line.
- Attributes other than the parcel number are refused, and never dropped.

### What's stored and fetched
- The geometry's spacing, letter case, line endings, `+`, leading zeros, number of decimals and the
  sign of a zero aren't kept. Nor is a byte-order mark at the start of the extract, which is no part
  of the first parcel number.
- "Cheapest" means the fewest bits for that arc, with the codes as they stand when it's reached. A
  tie goes to straight, and then to square.
- The same parcels in the same order always give the same packed file, on any number of cores.
- Parcels that overlap or coincide adjoin like any others, if they have an edge in common.

### Where output may go
- `pack` won't write to a terminal, unless `-o` names it, as `/dev/stdout` does.
- `-o /dev/stdout` is a link like any other, so it's refused if `>>` has sent it to a file of the
  wrong kind.

### Which mistake is reported
- An input that can't be opened is reported first. Then comes an output that's the input, whether
  that's named or redirected with `<`, then one of the wrong kind, and then a mistake in the input.
  So an empty extract over a file that isn't packed is refused for that file's kind.
- A missing or repeated number is reported at column 1, and a malformed one at its first character
  that's wrong or too many. Either comes ahead of a mistake in the same line's geometry.
- With `--meters`, a coordinate that's malformed, finer than a millimeter or out of range is reported
  at its first character, which may be its sign. If it's more than one of those, the message is for
  the first of them.
