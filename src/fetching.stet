// Chooses the parcels that `get` writes.
import ./groups { Groups }
import ./survey { Extract, Point }

pub data UnknownNumber { number: List<u8> }

// Returns the parcel that has each of the numbers that are asked for, in their order.
pub fn find(numbers: Groups<u8>, asked: Set<List<u8>>) -> List<Size> fails UnknownNumber {
  claim succeeds == every number in asked.keys() { numbers.closed().has(number) }
  claim if succeeds {
    result.size == asked.size and every at, parcel in result {
      parcel < numbers.count() and numbers.closed()[parcel] == asked.keys()[at]
    }
  }

  var found: List<Size?> = List.filled(asked.size, none)
  for parcel in 0..numbers.count() {
    if asked.position(numbers.group(parcel)) is some(at) { found[at] = parcel }
  }

  var parcels = List<Size>()
  for at, parcel in found {
    parcels.push(parcel else fail UnknownNumber { number: asked.key_at(at) })
  }

  parcels
}

data Edge { from: Point, to: Point }

// Whether two parcels have an edge of nonzero length in common, in either direction.
pub spec fn adjoin(first: [[Point]], second: [[Point]]) -> Bool {
  any edge: Edge {
    edge.from != edge.to and has_either_way(first, edge) and has_edge(second, edge)
  }
}

spec fn has_either_way(rings: [[Point]], edge: Edge) -> Bool {
  has_edge(rings, edge) or has_edge(rings, Edge { from: edge.to, to: edge.from })
}

spec fn has_edge(rings: [[Point]], edge: Edge) -> Bool {
  any ring in rings {
    any at in 0..ring.size {
      edge.from == ring[at] and edge.to == ring[(at + 1) % ring.size]
    }
  }
}

// Returns the other parcels that adjoin any of those asked for, in the extract's order.
//
// This goes by coordinates, and not by which walks take the same arc. So it doesn't rest on each
// edge being stored once, which a valid file needn't do.
pub fn neighbors(extract: Extract, asked: [Size]) -> List<Size> {
  proved require extract.is_whole()
  claim every at in 1..result.size { result[at - 1] < result[at] }
  claim every parcel: Size {
    result.has(parcel)
      == (parcel < extract.ring_counts.size
        and not asked.has(parcel)
        and any one in asked { adjoin(extract.rings_of(one), extract.rings_of(parcel)) })
  }

  first_rings = extract.first_rings()
  var edges = Set<Edge>(), found = List<Size>()
  for parcel in asked {
    for ring in first_rings[parcel]..first_rings[parcel + 1] {
      add_edges(extract.rings.group(ring), edit edges)
    }
  }

  known = Set.of(asked)
  for parcel in 0..extract.ring_counts.size {
    if has_any(extract.rings, first_rings[parcel], first_rings[parcel + 1], edges)
        and not known.has(parcel) {
      found.push(parcel)
    }
  }

  found
}

// Adds a ring's edges of nonzero length, in both directions.
fn add_edges(ring: [Point], edit edges: Set<Edge>) {
  for at in 0..ring.size {
    edge = edge_at(ring, at)
    if edge.from != edge.to {
      edges.add(edge)
      edges.add(Edge { from: edge.to, to: edge.from })
    }
  }
}

// Whether one of the rings in `first..end` has one of the edges.
fn has_any(rings: Groups<Point>, first: Size, end: Size, edges: Set<Edge>) -> Bool {
  for index in first..end {
    ring = rings.group(index)
    for at in 0..ring.size {
      if edges.has(edge_at(ring, at)) { return true }
    }
  }

  false
}

inline fn edge_at(ring: [Point], at: Size) -> Edge {
  Edge { from: ring[at], to: ring[if at + 1 == ring.size { 0 } else { at + 1 }] }
}
