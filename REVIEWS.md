# Reviews

## 2027-01-08, of d2b66fc, after `--meters`
**No bug found.** Tried on the built program:
- 19,600 generated extracts against a separate Python model, by file and by pipe, in both units.
  They had odd spellings, wrong lines, spikes, repeated rings, and coordinates at the limits of the
  fast path and of 64 bits. I compared the text, the error's line and column, the repacked bytes,
  the count of stored edges, and `get --neighbors`.
- 14 large extracts, such as a canton that's shuffled or has a stray vertex at 0 0, parcels sent
  twice, a ring of 2 million vertices, and 400,000 parcels at one junction. No run took over 5 s.
- 4,000 damaged files, most with a forged checksum. None caused a panic, and `unpack`,
  `unpack --meters` and `get` always agreed.
- Parcel numbers that look like options or meters, 10 million decimals, links, a full disk, kills,
  two runs with one output, and an input that's rewritten, cut or replaced during a run.

### For the owner to decide
README.md or NOTES.md allows each of these. I saw each, and it could hurt a user.
1. **Should `pack --meters` round?** The ticket says to take any number of decimals, but `12.0004`
   is refused, so that no vertex moves. So is an extract of whole millimeters that was printed from
   floating point with 17 digits, as in `1225031.4820000001`. The office would still have to convert
   such an export. This is the open question in NOTES.md.
2. **Should an empty extract replace a packed file?** `unpack typo.parc | pack -o canton.parc`
   reports the missing file, but `pack` exits with 0, and `canton.parc` then has no parcels. An
   extract that's cut between two lines likewise packs as if it were whole.
3. **Should a wrong unit be noticed?** An extract in millimeters is always valid meters, short of
   the range's end. With `--meters` by mistake, `12000 9000` is stored as 12 km and 9 km, with no
   warning. README.md warns only of the opposite mistake, which needs an extract with no decimals.
4. **Should text ever replace a packed file?** `cat x.parc | get - 12.5 -o x.parc` exits with 0, and
   leaves one line of text in place of all the parcels. The guard on `-o` can't see through a pipe.
5. **Is a file's size and time enough to tell a change?** An extract that was edited in place during
   `pack`, with its time then put back, was stored as a mix of both versions, with exit code 0.

The limits that the owner has already settled are as documented: drafts after Ctrl-C, `>>` onto the
input, neighbors with different vertices, and no limit on unpacking. `--meters` makes the last more
costly: a valid file of 15 KB took 13 MB to unpack, and 768 MB with the option.

## 2027-01-08, of e3cb033, where the review above didn't look
**No bug found.** Tried mostly on the program that `stet release` makes:
- 14,000 generated extracts, to see whether the fast path misreads what the plain code packed, since
  `pack` doesn't check that. They had points that agree in their low 32 bits, and neighbors that
  stretch over thousands of kilometers. Over 400 had 15,000 to 90,000 parcels in random order, so that
  boundaries were shared between cores. The text, the count of stored edges and `get --neighbors`
  were right, and the bytes were the same from a file, from a pipe and on fewer cores.
- Three earlier versions (f8b3993, e08eba5 and 73124ca). They pack a canton to today's bytes, and the
  first also did so for each generated extract that it could take. Without `--meters`, the speed is
  that of 73124ca.
- 3,000 extracts with a line ending within three bytes of where the input is divided, in both units.
  Most had a blank line, a repeated number, a stray CR or a byte-order mark there. Each mistake was
  reported at the right line and column.
- An extract of 5 GB and 17.9 million parcels, which came back byte for byte. 12 other large shapes,
  such as two coordinate systems on alternate lines, one parcel of 800,000 parts, and parts that are
  2,600 km apart. No run on those took over 4 s. `get` took 90,000 numbers in 0.3 s.
- 8,000 runs, 24 at a time, half of them on a damaged file or to a full disk. None hung, or left a draft.
- Closed, stalled and non-blocking streams, named pipes, folders, file names that are very long or
  not UTF-8, a limit on file size or on open files, and extracts in UTF-16 or with only CRs.

### For the owner to decide
The five questions above still stand. README.md or NOTES.md allows these too. I saw each, and it
could hurt a user.

6. **Should `-o` replace a file of another kind?** With two extracts in a folder, `pack -o *.wkt`
   exits with 0, and the first extract is lost under the second one's packed file.
7. **Should `-o` be refused when it can't be compared with standard input?** This widens question 4.
   `get - 4001/1 -o x.parc <> x.parc` exits with 0, and leaves one line in place of all the parcels.
   `{ read header; pack --numbered -o x.wkt; } < x.wkt` replaces the extract with its packed file.
   `get x.parc 4001/1 | pack --numbered -o x.parc` leaves a valid file of one parcel.
8. **Should a number with a space at its end be noticed?** An export that pads its numbers to one
   width packs without warning, but `get x.parc 12` then says that no parcel has that number. If `12`
   is there both with and without the space, that's no repeat, and `get` gives just the one without.
