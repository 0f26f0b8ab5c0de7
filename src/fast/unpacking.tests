import system { FakeDisk }
import /src/cutting
import /src/forgeries { with_bit_flipped, with_bytes_changed, with_extra_byte }
import /src/groups { Groups }
import /src/network { Network }
import /src/packed { Version, checksum_size, signature, with_checksum }
import /src/samples {
  Circuit, CrowdedRing, Shape, block, crowded_extract, lines_of, parse, sparse_extract, stream_of,
  street, wkt_of,
}
import /src/survey { Extract, Point }

with Fs, Disk, FileInfo, FileControl = FakeDisk.new()

// Returns none if the stream is left to the plain code, which `check` has to foretell. If there are
// labels, `to_extract` has to agree too.
fn unpacked(contents: Contents, size: Size) -> List<u8>? {
  io.save("out", "before")
  check(contents, size) catch GaveUp {} {
    expect unpack(contents, size, "out") fails GaveUp {}
    expect io.read_text("out") == "before" and io.list_names(".") == ["out"]
    if contents.labels is some(labels) {
      expect to_extract(contents.stream, labels, size) fails GaveUp {}
    }

    return none
  }

  unpack(contents, size, "out")
  text = io.read("out")
  if contents.labels is some(labels) {
    expect wkt_of(to_extract(contents.stream, labels, size)).bytes == text
  }

  text
}

test "a street comes back, in batches of any size" {
  file = packed.pack(parse(street))
  expect unpacked(packed.contents_of(file), each(1, 2, 12, batch_size)) == street.bytes
}

test "overlapping and degenerate parcels come back, with no help from the plain code" (
  parcels: List<List<CrowdedRing>>,
  size: u8,
) {
  extract = crowded_extract(parcels)
  file = packed.pack(extract)
  expect unpacked(packed.contents_of(file), Int(size) + 1) == wkt_of(extract).bytes
}

test "so do rings that have few junctions or none" (parcels: List<List<Circuit>>, size: u8) {
  extract = sparse_extract(parcels)
  file = packed.pack(extract)
  expect unpacked(packed.contents_of(file), Int(size) + 1) == wkt_of(extract).bytes
}

fn unpacked_file(file: [u8], size: Size, margin: Size) -> List<u8>? {
  io.save("in", file)
  io.save("out", "before")
  unpack_file(io.open("in"), size, margin, "out") catch GaveUp {} {
    expect io.read_text("out") == "before" and io.list_names(".") == ["in", "out"]
    return none
  }

  io.read("out")
}

test "a file comes back as it's read, unless a parcel outruns the margin" {
  text = street.repeat(20)
  file = packed.pack(parse(text))
  expect unpacked_file(file, 1, each(40, 41, 100, read_margin)) == text.bytes
  expect unpacked_file(file, 1, 3) is none
}

test "a file that's read as it goes is left alone if a byte is wrong, missing or extra" {
  file = packed.pack(each(parse(street), parse(block, is_numbered: true)))
  for at in 0..file.size {
    var damaged = copy file
    damaged[at] ^= u8(1) << (at % 8)
    expect unpacked_file(damaged, 8, 60) is none
    expect unpacked_file(file[..at], 8, 60) is none
  }

  expect unpacked_file(concat([file, [u8(0)]]), 8, 60) is none
}

test "numbers and parts stay with their parcels, in batches of any size" (
  shapes: List<Shape>,
  is_numbered: Bool,
  size: u8,
) {
  text = lines_of(shapes, is_numbered)
  file = packed.pack(parse(text, is_numbered))
  expect unpacked(packed.contents_of(file), Int(size) + 1) == text.bytes
  expect unpacked_file(file, Int(size) + 1, read_margin) == text.bytes
}

test "labels for too few or too many parcels or rings are left to the plain code" {
  file = packed.pack(parse(street))
  (parcel_count, ring_count) = (each(6, 7, 8), each(7, 8, 9))
  contents = Contents { ..packed.contents_of(file), labels: Labels.blank(parcel_count, ring_count) }
  expect (unpacked(contents, each(1, 100)) is none) == ((parcel_count, ring_count) != (7, 8))
}

// Whatever the fast path accepts, the plain code has to accept too, as the same parcels.
fn expect_plain_answer(file: [u8]) {
  text = unpacked(packed.contents_of(file), 8) else return
  expect text == wkt_of(packed.unpack(file)).bytes
}

// Returns where a file's stream starts and ends.
fn stream_bounds(file: [u8]) -> (Int, Int) {
  end = file.size - checksum_size
  (end - packed.contents_of(file).stream.size, end)
}

test "a flipped bit in the labels, under a forged checksum, gets the plain answer" {
  file = packed.pack(parse(block, is_numbered: true))
  (start, _) = stream_bounds(file)
  for bit in 0..8 * start {
    forged = with_bit_flipped(file, bit)
    text = unpacked_file(forged, 8, read_margin) else continue
    expect text == wkt_of(packed.unpack(forged)).bytes
    expect text == wkt_of(parse(text.utf8_lossy(), is_numbered: true)).bytes
  }
}

test "so does one in the stream that follows them" {
  file = packed.pack(parse(block, is_numbered: true))
  (start, end) = stream_bounds(file)
  for bit in 8 * start..8 * end { expect_plain_answer(with_bit_flipped(file, bit)) }
  expect_plain_answer(with_extra_byte(file))
}

test "a flipped bit, a cut or an extra byte under a forged checksum gets the plain answer" {
  file = packed.pack(parse(street))
  (start, end) = stream_bounds(file)
  for bit in 8 * start..8 * end { expect_plain_answer(with_bit_flipped(file, bit)) }
  for size in start..end { expect_plain_answer(with_checksum(copy file[..size])) }
  expect_plain_answer(with_extra_byte(file))
}

test "a count of parcels that's cut short is left to the plain code" {
  expect unpacked(Contents { labels: none, stream: each([], [0xfe], [0xfe, 0, 0]) }, 8) is none
}

test "changed bytes under a forged checksum get the plain answer" (
  parcels: List<List<CrowdedRing>>,
  changes: List<(u16, u8)>,
) {
  expect_plain_answer(with_bytes_changed(packed.pack(crowded_extract(parcels)), changes))
}

// Returns a file that's valid, but that `pack` wouldn't write. Each point of a crowded extract is
// moved once it has been cut, so corners may repeat, and junctions may coincide or be far apart.
fn with_points_moved(extract: Extract, places: [Point; 9]) -> List<u8> {
  cut = cutting.cut(extract)
  var network = Network {
    ..cut,
    junctions: cut.junctions.map(point => places[point.x + 3 * point.y]),
    arcs: Groups.new(),
  }

  for arc in 0..cut.arcs.count() {
    for point in cut.arcs.group(arc) { network.arcs.push(places[point.x + 3 * point.y]) }
    network.arcs.close()
  }

  with_checksum(concat([signature, [Version.unlabeled.byte], stream_of(network)]))
}

// These are around the plotter's reach, its anchors' reach, and the size of a spot.
const distances = [
  0,
  1,
  2,
  -1,
  (1 << 29) - 1,
  1 << 29,
  -(1 << 29),
  1 << 30,
  (1 << 31) - 1,
  1 << 31,
  1 << 32,
  (1 << 32) + 1,
  -(1 << 32),
  Int.min_value(),
]

type Distance = Int where 0 <= it < distances.size

test "a valid file that `pack` wouldn't write gets the plain answer" (
  parcels: List<List<CrowdedRing>>,
  moves: List<(samples.Spot, Distance, Distance)>,
) {
  var places = [Point { x: 0, y: 0 }; 9]
  for at in 0..9 { places[at] = Point { x: at % 3, y: at / 3 } }
  for (at, x, y) in moves.first_items(3) { places[at] = Point { x: distances[x], y: distances[y] } }
  expect_plain_answer(with_points_moved(crowded_extract(parcels), places))
}

test "so does one in which a walk takes an earlier one's arc, wherever two of its points are" {
  extract = crowded_extract([[[0, 1, 2, 5, 4]], [[8]], [[2, 1, 0, 3]], [[8, 5, 2, 7]]])
  var places = [Point { x: 0, y: 0 }; 9]
  for at in 0..9 { places[at] = Point { x: at % 3, y: at / 3 } }
  (first, second) = each((1, 3), (2, 8), (7, 8))
  for near in distances {
    for far in distances {
      (places[first].x, places[second].x) = (near, far)
      expect_plain_answer(with_points_moved(extract, places))
    }
  }
}
