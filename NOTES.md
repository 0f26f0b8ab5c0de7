# Notes

## Open questions
- **What do the office's extracts look like?** SPEC.md names no format. The program reads one WKT
  `POLYGON` on each line, and a parcel is known by its line. Parcel numbers, other attributes and
  `MULTIPOLYGON` are refused, and never dropped.
- **Does "lossless" cover the spelling of the text?** It's taken to cover what SPEC.md lists, and
  the order of parcels and holes. Spacing, letter case, line endings, `+` and leading zeros aren't
  kept.
- **Should `unpack` have a limit on what a file may stand for?** It has none, since SPEC.md gives
  none and a limit could refuse a real extract. A valid file of 2.6 KB can stand for 50 million
  vertices and take 1.6 GB, and a larger one can use up all memory. `info` counts them first.
- **Should Ctrl-C remove the draft of the output?** It doesn't. A run that's interrupted leaves a
  hidden `.NAME.*.saving~` beside the output, up to as large, until the next run writes that name.
- **Should standard output be guarded as `-o` is?** It isn't, so `unpack x.parc >> x.parc` adds text
  to the packed file, which is then refused as damaged. Guarding it would need access to more than
  the files on the command line.

## Rules that must always hold
1. Every outline comes back with the same vertices, starting point, direction and holes, in the
   order that I sent them.
2. A boundary that neighbors have in common is stored once, whichever way each of them runs along it.
3. Boundaries are shared only where their coordinates match exactly. My slivers, overlaps, spikes
   and repeated points are never tidied away.
4. No other predictor would have stored an arc in fewer bits than the one that it got.
5. A damaged file is refused. It never gives me wrong parcels, or crashes the program.
6. A run that fails leaves my files as they were.
7. A whole canton takes seconds.

## Other rules
- A coordinate may be any signed 64-bit whole number. A decimal point is refused, even in `12.0`,
  since it suggests that the extract is in meters. So is a third coordinate.
- A ring has to end at its first point. Nothing else is asked of it: it may have no area, cross
  itself, or lie outside its outline. `POLYGON EMPTY` and an empty extract are accepted.
- A blank line is refused, since skipping it would move every later parcel to another line.
- An edge is shared only if both neighbors have both of its ends as consecutive vertices. A vertex
  that only one of them has on a straight boundary is never given to the other.
- "Cheapest" means the fewest bits for that arc, with the codes as they stand when it's reached. A
  tie goes to straight, and then to square.
- The same polygons in the same order always give the same packed file, on any number of cores.
- `pack` refuses an input file whose size or time changes while it's being read, even if it only
  grows. The exit code is 2.
- `-o` replaces an existing file, unless that's the input, whether it's named or redirected with
  `<`. `pack` won't write to a terminal, unless `-o` names it, as `/dev/stdout` does.
