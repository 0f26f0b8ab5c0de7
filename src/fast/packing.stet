// Packs regions on up to four cores, which cut them, code them, trace the result and compare it.
// The stages work in rounds, as those in unpacking.stet do.
import crc
import parallel
import /src/packed { signature, version }
import ./checking { Checker }
import ./coding { Coder }
import ./regions { Region }
import ./scripting { Cutter, Script }
import ./seams { Seams }
import ./reading { Unusual }

// A parcel takes at least a bit, so no more than this many end in a byte that isn't complete.
const parcels_in_last_byte = 7

// Passes the packed file to `write` in pieces, before they've been checked. It mustn't be handed
// over until this returns. Each region is freed once it has been checked.
pub fn pack<E>(
  take regions: List<Region>,
  seed: u64,
  round_size: Size,
  write: nonblocking fn([u8]) fails E,
) {
  var unchecked = regions, freed: Size = 0
  seams = Seams.of(unchecked, seed)
  var cutter = Cutter.new(seams), coder = Coder.new(), checker = Checker.new()
  var script = Script {}, next_script = Script {}, held_back: Size = 0
  var piece = concat([signature, [version]]), buffer = List<u8>(), size = 0, checksum: u32 = 0

  script.put(:parcel_count, u64(unchecked.sum(region => region.ring_counts.size)))
  while cutter.region < unchecked.size or not script.items.is_empty() {
    _ = parallel.both_complete(
      () => {
        _ = parallel.both_complete(
          () => {
            checksum = crc.crc32(checksum, piece)
            write(piece)
            cutter.cut(unchecked, seams, round_size, edit next_script)
          },
          () => { size = coder.write(script, edit buffer) },
        )
      },
      () => checker.advance(unchecked) catch Unusual {} { refuse() },
    )

    coded = held_back + script.parcel_count
    held_back = min(coded, parcels_in_last_byte)
    piece.clear()
    piece.extend(buffer[..size])
    checker.add(piece, coded - held_back)
    swap(edit script, edit next_script)
    for edit region in unchecked[freed..checker.place.region] { region = Region.empty() }
    freed = checker.place.region
  }

  last: List<u8> = if coder.last_byte() is some(byte) { [byte] } else { [] }
  checker.add(last, held_back)
  checker.finish(unchecked) catch Unusual {} { refuse() }
  piece.extend(last)
  piece.put_le32(crc.crc32(checksum, piece))
  write(piece)
}

fn refuse() -> never { panic("the packed file doesn't unpack to the same parcels") }
