import /src/packed
import /src/samples { parse }
import ./sample_regions { regions_of }
import ./scanning

const sent = "POLYGON ((0 0, 9 0, 9 9, 0 0), (5 1, 5 1))\nPOLYGON EMPTY"

// Checks the packed form of a text, and some more bytes, against `sent`.
fn check(text: Str, more: [u8] = []) {
  extract = parse(text)
  file = packed.pack(extract)
  var retracer = Retracer.new(), trace = Trace {}, comparer = Comparer.new()
  comparer.regions = regions_of(parse(sent), each(1, 2)).reversed()
  retracer.add(
    concat([packed.contents_of(file).stream, more]),
    extract.ring_counts.size,
    true,
    edit trace,
  )
  comparer.compare(trace, true)
}

test "the check passes the same parcels, but not with a byte after them" {
  check(sent)
  expect check(sent, [0]) fails GaveUp {}
}

test "it notices another start, direction, grouping, point or count" {
  far = 1 << 32
  expect check(
    each(
      "POLYGON ((9 0, 9 9, 0 0, 9 0), (5 1, 5 1))\nPOLYGON EMPTY",
      "POLYGON ((0 0, 9 9, 9 0, 0 0), (5 1, 5 1))\nPOLYGON EMPTY",
      "POLYGON ((0 0, 9 0, 9 9, 0 0))\nPOLYGON ((5 1, 5 1))",
      "POLYGON ((0 0, 9 0, 0 0), (9 9, 5 1, 9 9))\nPOLYGON EMPTY",
      "POLYGON ((0 0, 9 0, 9 8, 0 0), (5 1, 5 1))\nPOLYGON EMPTY",
      "POLYGON ((0 0, 9 0, 9 9, 0 0), (5 {far + 1}, 5 {far + 1}))\nPOLYGON EMPTY",
      "POLYGON ((0 0, 9 0, 9 9, 0 0), (5 1, 5 1))",
      "{sent}\nPOLYGON EMPTY",
    )
  ) fails GaveUp {}
}

// Compares a plotted ring with one that has the same spots, and was read near the origin.
fn is_same_when_read_from(start: Point, second: Point) -> Bool {
  spots = [spot_of(start), spot_of(second)]
  region = Region.of(scanning.Sheet { ring_counts: [1], ring_ends: [2], spots: copy spots[..] }, 0)
  is_same_ring(
    region,
    region.vertices,
    Ring { start, first_spot: 0, size: 2, start_offset: 0 },
    spots,
  )
}

test "equal spots don't pass if they stand for points that are 4,295 km apart" {
  start = Point { x: start_reach - 1, y: 0 }
  expect is_same_when_read_from(start, Point { x: start.x + reach - 1, y: 0 })
  expect not is_same_when_read_from(start, Point { x: 1 << 31, y: 0 })
}
