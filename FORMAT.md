# The packed file

| Bytes | Holds |
|-|-|
| 4 | `PARC` |
| 1 | the version, 1 or 2 |
| 8 | in version 2 only, the size of the labels in bytes, lowest byte first |
| that size | in version 2 only, the labels |
| any | a stream of numbers, highest bit first, padded with zeros to a whole byte |
| 4 | the CRC-32 of all that comes before, lowest byte first |

In version 1, every parcel is a `POLYGON` with no number. Version 2 is only written for an extract
that needs it.

## Labels

    labels  = flags for the parcels, flags for the rings, numbers
    flags   = their count in 8 bytes, lowest first, and a bit for each
    numbers = the byte 0, or else the byte 1 and a change for each parcel

The bits start from the lowest of each byte, and are padded to a whole byte. Both counts have to be
the stream's. A parcel's flag says that it's a `MULTIPOLYGON`, and a ring's that it's the last in a
part of one. A reader ignores the padding, and the flags of a `POLYGON`'s rings and of any parcel's
last ring.

A change makes a parcel's number from the one before, which at first is empty. The result has to be
1 to 64 characters, from space to `~`, and no other parcel's number. `pack` uses the first row that
will do.

| Its first byte | The change |
|-|-|
| n, below 100 | The last two characters become the two digits of n. |
| 100 + n, below 164 | The character after the first n goes up by one. Any run of 9s just after it becomes 0s. |
| 164 + n | The first n characters are kept. The next byte says how many are added, and those follow. |

## Walks
Each name below is a number in the field of that name. Signed numbers are zigzagged, so that 0, -1,
1, -2… become 0, 1, 2, 3… Sums and differences of coordinates wrap around at 64 bits.

    file   = parcel_count, and that many parcels
    parcel = ring_count, and that many walks: each part's outline, and then its holes
    walk   = start, [jump, jump], leg_count, one more leg than that, start_offset
    leg    = move                      if it's odd: a known arc
           | move, [ending], [points]  if it's even: a new arc
    points = predictor, and two signed numbers for each point

- `start` and `ending` name a junction. Junctions are numbered from 0 as they appear, and 0 names a
  new one. 2n + 1 names the one that's n before the newest. 4n + 2 and 4n name those that are n after
  and n before the last known junction to be named, which at first is junction 0.
- The signed `jump`s lead from the start of the walk before, or from 0 0, to a new start.
- A `move` of 2n + 1 leaves the current junction by the exit that's n before its newest.
- A `move` of 2n is a new arc with n corners between its ends. A walk's last leg has no `ending`,
  since it returns to the start. The points are the corners, and then the end if that's a new
  junction. They're left out if there are none. The arc then becomes an exit of its first junction,
  and after that, reversed, of its last.
- `start_offset` is how many edges along the walk the ring's own first vertex lies.

## Predictors
A point is predicted from the last two steps of its walk, which may be on earlier arcs. Steps from
before the walk's start count as zero. The first row that fits applies.

| When | The step should be | Its two fields |
|-|-|-|
| the last step is zero | zero | `blind`, twice |
| `predictor` is 0 | in the last step's direction | `straight_run`, `straight_miss` |
| it's 2, and the step before the last isn't zero | the reverse of that step | `parallelogram_miss`, twice |
| it's 1 or 2 | at right angles to the last step | `square_run`, `square_miss` |

Where a whole step is predicted, the numbers are its errors in x and y. A direction's main axis is y
if its y is larger in size than its x, and otherwise x. The run is the step's part on that axis. The
miss is its other part, less the run times the direction's slope, rounded to the nearest with halves
away from zero. If the direction has a part above 2^30 in size, its main axis is x and its slope
counts as zero. The slope also counts as zero for a run above 2^30 in size.

## Numbers
A number n is in class 2w + (n mod 2), where w is the width in bits of n / 2. It's written as the
Huffman word of that class, and then its bits between the highest and the lowest.

Each field has its own weights for the 128 classes. They start at 1, and a class gains 16 each time
it's used. Before every leg, a field's code is rebuilt if it has had 2 uses since it was built, the
next time 4, and so on up to 2,048. First the weights are halved, rounding up, for as long as their
sum is above 65,536. The tree is made by joining the two lightest nodes, and a tie goes to a leaf
before a branch, to the lower class, and to the older branch. Words are then given out in order of
length, and then of class, from all zeros.
