// Chooses the parcels that `get` writes.
part proofs/fetching

import ./groups { Groups }
import ./survey { Extract, Point }

// The file was packed without parcel numbers.
pub data NotNumbered {}

// `lookalike` is a parcel's number that differs from this one only by spaces at its ends.
pub data UnknownNumber { number: List<u8>, lookalike: List<u8>? }

// Returns the parcel that has each of the numbers that are asked for, in their order.
pub fn find(numbers: Groups<u8>, asked: Set<List<u8>>) -> List<Size> fails UnknownNumber {
  claim succeeds == every number in asked.keys() { numbers.closed().has(number) }
  claim if succeeds {
    result.size == asked.size and every at, parcel in result {
      parcel < numbers.count() and numbers.closed()[parcel] == asked.keys()[at]
    }
  }

  var found: List<Size?> = List.filled(asked.size, none)
  for parcel in 0..numbers.count() {
    invariant found.size == asked.size and every at, slot in found {
      if slot is some(known) {
        known < parcel and numbers.closed()[known] == asked.keys()[at]
      } else {
        every earlier in 0..parcel { numbers.closed()[earlier] != asked.keys()[at] }
      }
    }

    if asked.position(numbers.group(parcel)) is some(at) { found[at] = parcel }
  }

  var parcels = List<Size>()
  for at, parcel in found {
    invariant parcels.size == at and every done in 0..at { found[done] == parcels[done] }

    number = asked.key_at(at)
    parcels.push(parcel else fail UnknownNumber { number, lookalike: lookalike(numbers, number) })
  }

  parcels
}

// Returns the first number that's the one asked for, apart from any spaces at the ends of either.
fn lookalike(numbers: Groups<u8>, asked: [u8]) -> List<u8>? {
  bare = asked.trim_chars(" ")
  for parcel in 0..numbers.count() {
    number = numbers.group(parcel)
    if number.trim_chars(" ") == bare { return number }
  }

  none
}

data Edge { from: Point, to: Point }

// Whether two parcels have an edge of nonzero length in common, in either direction.
spec fn adjoin(first: [[Point]], second: [[Point]]) -> Bool {
  any edge: Edge { is_boundary(first, edge) and has_edge(second, edge) }
}

spec fn is_boundary(rings: [[Point]], edge: Edge) -> Bool {
  edge.from != edge.to and (has_edge(rings, edge) or has_edge(rings, edge.reversed()))
}

spec fn Edge.reversed(self) -> Edge { Edge { from: @to, to: @from } }

spec fn has_edge(rings: [[Point]], edge: Edge) -> Bool {
  any ring in rings { is_edge_of(ring, edge) }
}

spec fn is_edge_of(ring: [Point], edge: Edge) -> Bool {
  any at in 0..ring.size { is_edge_at(ring, at, edge) }
}

spec fn is_edge_at(ring: [Point], at: Int, edge: Edge) -> Bool {
  0 <= at < ring.size and edge.from == ring[at] and edge.to == (ring.get(at + 1) else ring[0])
}

spec fn adjoins_any(extract: Extract, asked: [Size], parcel: Int) -> Bool {
  any one in asked { adjoin(extract.rings_of(one), extract.rings_of(parcel)) }
}

// Returns the other parcels that adjoin any of those asked for, in the extract's order.
//
// This goes by coordinates, and not by which walks take the same arc. So it doesn't rest on each
// edge being stored once, which a valid file needn't do.
pub fn neighbors(extract: Extract, asked: [Size]) -> List<Size> {
  proved require extract.is_whole()
  claim every at in 1..result.size { result[at - 1] < result[at] }
  claim every parcel: Size {
    result.has(parcel)
      == (parcel < extract.ring_counts.size
        and not asked.has(parcel)
        and adjoins_any(extract, asked, parcel))
  }

  first_rings = extract.first_rings()
  edges = edges_of(extract, first_rings, asked)
  known = Set.of(asked)
  var found = List<Size>()
  for parcel in 0..extract.ring_counts.size {
    invariant every each in found { each < parcel }
    invariant every each: Size {
      found.has(each)
        == (each < parcel and not asked.has(each) and adjoins_any(extract, asked, each))
    }

    is_adjoining = has_any(extract.rings, first_rings[parcel], first_rings[parcel + 1], edges)
    proof edges_tell_who_adjoins(extract, asked, edges, parcel)
    if is_adjoining and not known.has(parcel) { found.push(parcel) }
  }

  found
}

// Returns some parcels' edges of nonzero length, in both directions.
fn edges_of(extract: Extract, first_rings: [Size], parcels: [Size]) -> Set<Edge> {
  proved require every parcel, first in first_rings { first == extract.first_ring(parcel) }
  claim are_edges_of(extract, parcels, result)

  var edges = Set<Edge>()
  for parcel in parcels {
    add_rings(extract.rings, first_rings[parcel], first_rings[parcel + 1], edit edges)
  }

  edges
}

fn add_rings(rings: Groups<Point>, first: Size, end: Size, edit edges: Set<Edge>) {
  require first <= end <= rings.count()
  claim every edge: Edge {
    edges.has(edge) == ((old edges).has(edge) or is_boundary(rings.closed()[first..end], edge))
  }

  for index in first..end { add_ring(rings.group(index), edit edges) }
}

fn add_ring(ring: [Point], edit edges: Set<Edge>) {
  claim every edge: Edge {
    edges.has(edge)
      == ((old edges).has(edge)
        or edge.from != edge.to and (is_edge_of(ring, edge) or is_edge_of(ring, edge.reversed())))
  }

  for at in 0..ring.size {
    invariant every edge: Edge {
      edges.has(edge)
        == ((old edges).has(edge)
          or edge.from != edge.to and any done in 0..at {
            is_edge_at(ring, done, edge) or is_edge_at(ring, done, edge.reversed())
          })
    }

    edge = edge_at(ring, at)
    if edge.from != edge.to {
      edges.add(edge)
      edges.add(Edge { from: edge.to, to: edge.from })
    }
  }
}

// Whether one of the rings in `first..end` has one of the edges.
fn has_any(rings: Groups<Point>, first: Size, end: Size, edges: Set<Edge>) -> Bool {
  require first <= end <= rings.count()
  spec parcel = rings.closed()[first..end]
  claim result == any edge: Edge { edges.has(edge) and has_edge(parcel, edge) }

  for index in first..end {
    ring = rings.group(index)
    for at in 0..ring.size {
      if edges.has(edge_at(ring, at)) { return true }
    }
  }

  false
}

inline fn edge_at(ring: [Point], at: Size) -> Edge {
  Edge { from: ring[at], to: ring[if at + 1 == ring.size { 0 } else { at + 1 }] }
}
