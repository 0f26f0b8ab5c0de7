import /src/cutting
import /src/samples { CrowdedRing, crowded_extract, parse, street, wkt_of }
import /src/survey { Extract }
import /src/wkt
import ./scanning { Scanner }

fn expect_plain_vertices(extract: Extract, seed: u64) {
  var scanner = Scanner.new(wkt.Dialect {})
  scanner.add_lines(wkt_of(extract))
  region = Region.of(scanner.sheets[scanner.sheets.size - 1], seed)
  (vertices, places) = cutting.number_vertices(extract.rings.items)
  expect region.vertices == vertices.map(vertex => u32(vertex))
  expect region.vertices.map(vertex => region.point(vertex)) == extract.rings.items
  expect region.is_junction
    == cutting.find_roles(extract, vertices, places.size).map(role => role is :junction)
  expect Set.of(region.cells) == Set.of(region.spots.map(spot => cell_of(spot)))
}

test "a street has the plain code's vertices and junctions, whatever the seed" (seed: u64) {
  expect_plain_vertices(parse(street), seed)
}

test "so do overlapping and degenerate parcels" (parcels: List<List<CrowdedRing>>, seed: u64) {
  expect_plain_vertices(crowded_extract(parcels), seed)
}
