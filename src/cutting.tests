import ./samples { CrowdedRing, crowded_extract, parse }

// Describes each arc by its points, after checking that nothing was lost.
fn arcs_for(text: Str) -> List<Text> {
  extract = parse(text)
  network = cut(extract)
  expect network.to_extract(extract.labels) == extract
  List.filled_by(network.arcs.count(), arc => {
    network.arcs.group(arc).map(point => "{point.x} {point.y}").join(", ")
  })
}

test "two neighbors share one arc, in whichever direction and from whichever start" {
  right = each(
    "POLYGON ((5 0, 9 0, 9 9, 5 9, 6 4, 5 0))",
    "POLYGON ((6 4, 5 0, 9 0, 9 9, 5 9, 6 4))",
    "POLYGON ((9 9, 9 0, 5 0, 6 4, 5 9, 9 9))",
  )
  arcs = arcs_for("POLYGON ((0 0, 5 0, 6 4, 5 9, 0 9, 0 0))\n{right}")
  expect arcs.size == 3
  expect arcs[..2] == ["5 0, 6 4, 5 9", "5 9, 0 9, 0 0, 5 0"]
}

test "a hole and the parcel that fills it are one arc" {
  expect arcs_for(
    "POLYGON ((0 0, 9 0, 9 9, 0 0), (5 1, 8 4, 8 1, 5 1))\nPOLYGON ((8 1, 8 4, 5 1, 8 1))"
  ) == ["0 0, 9 0, 9 9, 0 0", "5 1, 8 4, 8 1, 5 1"]
}

test "a sliver of one millimeter isn't closed" {
  expect arcs_for("POLYGON ((0 0, 5 0, 6 4, 5 9, 0 0))\nPOLYGON ((5 0, 9 0, 5 9, 7 4, 5 0))")
    == ["5 0, 6 4, 5 9", "5 9, 0 0, 5 0", "5 0, 9 0, 5 9", "5 9, 7 4, 5 0"]
}

test "a vertex that only one neighbor has on a straight boundary isn't given to the other" {
  expect arcs_for("POLYGON ((0 0, 5 0, 5 8, 0 0))\nPOLYGON ((5 0, 9 0, 5 8, 5 4, 5 0))")
    == ["5 0, 5 8", "5 8, 0 0, 5 0", "5 0, 9 0, 5 8", "5 8, 5 4, 5 0"]
}

test "a spike is one arc, which is walked out and back" {
  expect arcs_for("POLYGON ((0 0, 5 0, 7 0, 9 1, 7 0, 5 0, 5 5, 0 0))")
    == ["5 0, 7 0, 9 1", "5 0, 5 5, 0 0, 5 0"]
}

test "a walk starts where its ring joins the known arcs" {
  network = cut(parse("POLYGON ((0 0, 5 0, 5 9, 0 0))\nPOLYGON ((5 0, 9 0, 5 9, 5 0))"))
  expect network.walks.group(1)
    == [Leg { arc: 0, is_reversed: true }, Leg { arc: 2, is_reversed: false }]
  expect network.start_offsets[1] == 1
}

// An edge with no direction.
type Edge = ((Int, Int), (Int, Int))

fn edge(a: Point, b: Point) -> Edge {
  if (a.x, a.y) < (b.x, b.y) { ((a.x, a.y), (b.x, b.y)) } else { ((b.x, b.y), (a.x, a.y)) }
}

test "the walks rebuild the rings, and the arcs have each edge once" (
  parcels: List<List<CrowdedRing>>,
) {
  extract = crowded_extract(parcels)
  network = cut(extract)
  expect network.to_extract(extract.labels) == extract

  var sent = Set<Edge>(), stored = List<Edge>()
  for index in 0..extract.rings.count() {
    ring = extract.rings.group(index)
    for at, point in ring { sent.add(edge(point, ring[(at + 1) % ring.size])) }
  }

  for index in 0..network.arcs.count() {
    arc = network.arcs.group(index)
    for at in 1..arc.size { stored.push(edge(arc[at - 1], arc[at])) }
  }

  expect stored.sorted() == sent.keys().sorted()
}
