import sim
import system { FakeDisk }
import tasks
import /src/packed
import /src/prediction { Step, point_after }
import /src/samples {
  Circuit, CrowdedRing, Shape, crowded_extract, extract_of, lines_of, parse, sparse_extract, street,
}
import /src/survey { Extract, Point }
import ./sample_regions { regions_of }
import ./scanning { max_anchor, ring_reach }

with Fs, Disk, FileInfo, FileControl = FakeDisk.new()

fn expect_plain_file(extract: Extract, region_size: Size, size: Size) {
  pack(
    regions_of(extract, region_size),
    extract.labels,
    1,
    size,
    "out",
    can_take_back: size % 2 == 0,
  )
  expect io.read("out") == packed.pack(extract)
}

test "a street gives the plain code's file, however it's divided" {
  expect_plain_file(parse(street.repeat(each(0, 1, 3))), each(1, 3, 100), each(1, 10, 1000))
}

test "so do parcels that take a bit each" {
  expect_plain_file(parse("{street}{"POLYGON EMPTY\n".repeat(40)}{street}"), 9, each(1, 3, 8))
}

test "so do overlapping and degenerate parcels" (
  parcels: List<List<CrowdedRing>>,
  region_size: u8,
  size: u8,
) {
  expect_plain_file(crowded_extract(parcels), region_size % 6 + 1, Int(size) + 1)
}

test "so do parcels with parts and numbers" (
  shapes: List<Shape>,
  is_numbered: Bool,
  region_size: u8,
  size: u8,
) {
  extract = parse(lines_of(shapes, is_numbered), is_numbered)
  expect_plain_file(extract, region_size % 6 + 1, Int(size) + 1)
}

test "so do rings that have few junctions or none" (
  parcels: List<List<Circuit>>,
  region_size: u8,
  size: u8,
) {
  expect_plain_file(sparse_extract(parcels), region_size % 6 + 1, Int(size) + 1)
}

test "so does a ring that goes round twice and meets no other, alone or before a copy" {
  twice = "POLYGON ((0 0, 9 0, 9 9, 0 0, 9 0, 9 9, 0 0))\n"
  next = each("", "POLYGON ((0 0, 9 0, 9 9, 0 0))\n", copy twice)
  expect_plain_file(parse("{twice}{next}"), each(1, 2), 100)
}

test "so do the longest jumps that the fast path takes" {
  (low, high) = (-max_anchor, max_anchor - 1)
  text = "POLYGON (({low} {high}, {low} {high}))\nPOLYGON (({high} {low}, {high} {low}))\n"
  expect_plain_file(parse("{text}{street}{text}"), 100, 100)
}

type Offset = Int where -ring_reach / 2 <= it < ring_reach / 2
type NearRing = List<(Offset, Offset)> where it.size > 0

test "so do rings of up to 268 km, however far apart" (rings: List<(i32, i32, NearRing)>) {
  parcels: List<List<samples.Ring>> = rings.map(((east, north, ring)) => {
    center = Point { x: Int(east) << 18, y: north }
    [ring.map(((x, y)) => point_after(center, Step { x, y }))]
  })

  expect_plain_file(extract_of(parcels), 4, 20)
}

test "so does a ring at the edge of its sheet, whose walk starts farther out still" {
  (edge, far) = ((1 << 30) - 1, (1 << 30) - 1 + ring_reach - 1)
  ring = "{edge} 0, {far} 0, {far} 0, {edge - ring_reach} 5, {edge} 0"
  expect_plain_file(parse("POLYGON ((0 0, 0 0))\nPOLYGON (({ring}))"), 100, 100)
}

test "if cutting would move a vertex, the check stops it, and the output is left alone" {
  // Both rings leave 0 0 by the same edge. If it's the only junction, they seem to be one arc.
  text = "POLYGON ((0 0, 5 0, 5 9, 0 0))\nPOLYGON ((0 0, 5 0, 5 8, 0 0))"
  region = regions_of(parse(text), 2)[0]
  wrong = Frozen.of(Region { ..region.value, is_junction: [true, false, false, false] })
  can_take_back = each(false, true)
  io.save("out", "PARC\u{1}before")
  sim.allow_panics(1)
  expect tasks.isolated(
    () => pack([wrong], Labels.blank(2, 2), 1, 100, "out", can_take_back)
  ) fails tasks.StopReport(_)
  expect io.read_text("out") == "PARC\u{1}before" and io.list_names(".") == ["out"]
}
