import /src/packed
import /src/samples { parse }
import ./sample_regions { regions_of }

const sent = "POLYGON ((0 0, 9 0, 9 9, 0 0), (5 1, 5 1))\nPOLYGON EMPTY"

// Checks the packed form of a text, and some more bytes, against `sent`.
fn check(text: Str, more: [u8] = []) {
  extract = parse(text)
  file = packed.pack(extract)
  var retracer = Retracer.new(), trace = Trace {}, comparer = Comparer.new()
  comparer.regions = regions_of(parse(sent), each(1, 2)).reversed()
  retracer.add(
    concat([packed.checked_stream(file), more]),
    extract.ring_counts.size,
    true,
    edit trace,
  )
  comparer.compare(trace, true)
}

test "the check passes the same parcels, but not with a byte after them" {
  check(sent)
  expect check(sent, [0]) fails Unusual {}
}

test "it notices another start, direction, grouping, point or count" {
  far = 1 << 32
  expect check(
    each(
      "POLYGON ((9 0, 9 9, 0 0, 9 0), (5 1, 5 1))\nPOLYGON EMPTY",
      "POLYGON ((0 0, 9 9, 9 0, 0 0), (5 1, 5 1))\nPOLYGON EMPTY",
      "POLYGON ((0 0, 9 0, 9 9, 0 0))\nPOLYGON ((5 1, 5 1))",
      "POLYGON ((0 0, 9 0, 0 0), (9 9, 5 1, 9 9))\nPOLYGON EMPTY",
      "POLYGON ((0 0, 9 0, 9 8, 0 0), (5 1, 5 1))\nPOLYGON EMPTY",
      "POLYGON ((0 0, 9 0, 9 9, 0 0), (5 {far + 1}, 5 {far + 1}))\nPOLYGON EMPTY",
      "POLYGON ((0 0, 9 0, 9 9, 0 0), (5 1, 5 1))",
      "{sent}\nPOLYGON EMPTY",
    )
  ) fails Unusual {}
}
