# Reviews

## 2027-01-08, of d2b66fc, after `--meters`
**No bug found.** Tried on the built program:
- 19,600 generated extracts against a separate Python model, by file and by pipe, in both units.
  They had odd spellings, wrong lines, spikes, repeated rings, and coordinates at the limits of the
  fast path and of 64 bits. I compared the text, the error's line and column, the repacked bytes,
  the count of stored edges, and `get --neighbors`.
- 14 large extracts, such as a canton that's shuffled or has a stray vertex at 0 0, parcels sent
  twice, a ring of 2 million vertices, and 400,000 parcels at one junction. No run took over 5 s.
- 4,000 damaged files, most with a forged checksum. None caused a panic, and `unpack`,
  `unpack --meters` and `get` always agreed.
- Parcel numbers that look like options or meters, 10 million decimals, links, a full disk, kills,
  two runs with one output, and an input that's rewritten, cut or replaced during a run.

### For the owner to decide
README.md or NOTES.md allows each of these. I saw each, and it could hurt a user.
1. **Should `pack --meters` round?** The ticket says to take any number of decimals, but `12.0004`
   is refused, so that no vertex moves. So is an extract of whole millimeters that was printed from
   floating point with 17 digits, as in `1225031.4820000001`. The office would still have to convert
   such an export. This is the open question in NOTES.md.
2. **Should an empty extract replace a packed file?** `unpack typo.parc | pack -o canton.parc`
   reports the missing file, but `pack` exits with 0, and `canton.parc` then has no parcels. An
   extract that's cut between two lines likewise packs as if it were whole.
3. **Should a wrong unit be noticed?** An extract in millimeters is always valid meters, short of
   the range's end. With `--meters` by mistake, `12000 9000` is stored as 12 km and 9 km, with no
   warning. README.md warns only of the opposite mistake, which needs an extract with no decimals.
4. **Should text ever replace a packed file?** `cat x.parc | get - 12.5 -o x.parc` exits with 0, and
   leaves one line of text in place of all the parcels. The guard on `-o` can't see through a pipe.
5. **Is a file's size and time enough to tell a change?** An extract that was edited in place during
   `pack`, with its time then put back, was stored as a mix of both versions, with exit code 0.

The limits that the owner has already settled are as documented: drafts after Ctrl-C, `>>` onto the
input, neighbors with different vertices, and no limit on unpacking. `--meters` makes the last more
costly: a valid file of 15 KB took 13 MB to unpack, and 768 MB with the option.
