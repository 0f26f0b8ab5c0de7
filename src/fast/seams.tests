import /src/cutting
import /src/samples { CrowdedRing, crowded_extract, parse, street }
import /src/survey { Extract }
import ./sample_regions { regions_of }

fn expect_plain_junctions(extract: Extract, size: Size, seed: u64) {
  regions = regions_of(extract, size)
  seams = Seams.of(regions, seed)
  var found = List<Bool>(), seam_points = Map<u32, Point>(), region_counts = Map<Point, Int>()
  for at, region in regions {
    var is_junction = copy region.is_junction
    for link in seams.links[at] {
      is_junction[link.vertex] = seams.is_junction[link.seam]
      point = region.point(link.vertex)
      expect seam_points.get_or_insert(link.seam, point) == point
    }

    found.extend(region.vertices.map(vertex => is_junction[vertex]))
    for vertex in 0..region.spots.size { region_counts.increment(region.point(vertex)) }
  }

  (vertices, places) = cutting.number_vertices(extract.rings.items)
  plain = cutting.find_roles(extract, vertices, places.size).map(role => role is :junction)
  expect found == vertices.map(vertex => plain[vertex])
  expect seams.is_junction.size == region_counts.count((_, count) => count > 1)
}

test "a street has the same junctions, however it's divided" {
  expect_plain_junctions(parse(street), each(1..8), 0)
}

test "so do overlapping and degenerate parcels" (
  parcels: List<List<CrowdedRing>>,
  size: u8,
  seed: u64,
) {
  expect_plain_junctions(crowded_extract(parcels), size % 4 + 1, seed)
}

test "so does a grid whose cells are in every share" {
  var text = ""
  for at in 0..64 {
    (x, y) = (at * 5 % 8 * 200_000, at / 8 * 200_000)
    (east, north) = (x + 200_000, y + 200_000)
    text.add(
      "POLYGON (({x} {y}, {x + 9} {y}, {east} {y}, {east} {north}, {x + 9} {north}, {x} {north}, {x} {y}))\n"
    )
  }

  expect_plain_junctions(parse(text), each(1, 7, 30), 0)
}

test "points that only agree in their low 32 bits aren't a seam" {
  far = 1 << 32
  extract = parse("""
    POLYGON ((0 0, 5 0, 5 9, 0 0))
    POLYGON (({far} 0, {far + 5} 0, {far + 5} 8, {far} 0))
    POLYGON ((0 {far}, 5 {far}, 5 {far + 7}, 0 {far}))
    """)
  expect_plain_junctions(extract, 3, 0)
}
