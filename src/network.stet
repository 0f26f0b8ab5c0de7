// Parcels as walks over shared arcs. An arc is a stretch of boundary that runs from one junction to
// the next, and is kept once however many rings pass along it.
part proofs/network

import ./groups { Groups }
import ./labels { Labels }
import ./survey { Extract, Point }

// The numbers of the junctions at an arc's ends.
pub data Ends { from: Size, to: Size }

// One pass along an arc.
pub data Leg { arc: Size, is_reversed: Bool }

pub fn Leg.reversed(self) -> Leg { Leg { arc: @arc, is_reversed: not @is_reversed } }

// Junctions and arcs are numbered in the order in which the walks first reach them, and the first
// pass along an arc is never reversed. So a file doesn't have to name a new one.
pub data Network {
  junctions: List<Point> = [],

  // Each arc's points, including the junctions at both of its ends.
  arcs: Groups<Point> = Groups.new(),
  arc_ends: List<Ends> = [],

  // There's a walk for each ring. It starts at a junction, so the ring's own first vertex may lie
  // some way along it, and `start_offsets` says by how many edges.
  walks: Groups<Leg> = Groups.new(),
  start_offsets: List<Size> = [],

  // How many of the walks belong to each parcel.
  ring_counts: List<Size> = [],
}

// Returns the junctions at which a leg starts and ends.
pub fn Network.ends(self, leg: Leg) -> Ends {
  ends = @arc_ends[leg.arc]
  if leg.is_reversed { Ends { from: ends.to, to: ends.from } } else { ends }
}

// The points that some legs pass. A leg's last is left out, since it's the first of the next leg.
pub spec fn path_of(arcs: [[Point]], legs: [Leg]) -> [Point] {
  last = legs.last() else return []
  points = points_of(arcs, last)
  path_of(arcs, legs[..legs.size - 1]) + points[..max(points.size - 1, 0)]
}

pub spec fn points_of(arcs: [[Point]], leg: Leg) -> [Point] {
  if leg.arc >= arcs.size {
    []
  } else if leg.is_reversed {
    arcs[leg.arc].reversed()
  } else {
    arcs[leg.arc]
  }
}

// The ring that a walk stands for.
pub spec fn Network.ring(self, index: Int) -> [Point] {
  path = path_of(@arcs.closed(), @walks.closed().get(index) else [])
  offset = min(@start_offsets.get(index) else 0, path.size)
  path[offset..] + path[..offset]
}

pub spec fn Network.stands_for(self, rings: [[Point]]) -> Bool {
  rings.size == @walks.count() and every index, ring in rings { @ring(index) == ring }
}

// Whether the walks can be followed.
pub spec fn Network.is_sound(self) -> Bool {
  @arcs.count() == @arc_ends.size
    and @arcs.open().size == 0
    and (every arc in @arcs.closed() { arc.size >= 2 })
    and (every leg in @walks.items { leg.arc < @arc_ends.size })
    and @walks.count() == @start_offsets.size
    and every index, offset in @start_offsets {
      offset < path_of(@arcs.closed(), @walks.closed()[index]).size
    }
}

// Whether no two edges of the arcs join the same two points, either way round.
pub spec fn has_each_edge_once(arcs: [[Point]]) -> Bool {
  every a, first in arcs {
    every b, second in arcs {
      every k in 0..first.size - 1 {
        every m in 0..second.size - 1 {
          if first[k] == second[m] and first[k + 1] == second[m + 1]
              or first[k] == second[m + 1] and first[k + 1] == second[m] {
            a == b and k == m
          }
        }
      }
    }
  }
}

// Follows the walks, to rebuild the extract that they were cut from.
pub fn Network.to_extract(self, take labels: Labels) -> Extract {
  proved require @is_sound()
  claim never panics
  claim @stands_for(result.rings.closed()) and result.rings.open().size == 0
  claim result.ring_counts == @ring_counts and every ring in result.rings.closed() { ring.size > 0 }
  claim identical(result.labels, old labels)

  var extract = Extract { ring_counts: @ring_counts, labels }, points = List<Point>()
  for ring, offset in @start_offsets {
    invariant extract.rings.count() == ring and extract.rings.open().size == 0

    points.clear()
    legs = @walks.group(ring)
    for at, leg in legs {
      invariant points == path_of(@arcs.closed(), legs[..at])

      add_leg(@arcs.group(leg.arc), leg.is_reversed, edit points)
    }

    extract.rings.extend(points[offset..])
    extract.rings.extend(points[..offset])
    extract.rings.close()
  }

  extract
}

inline fn add_leg(arc: [Point], is_reversed: Bool, edit points: List<Point>) {
  require arc.size > 0
  claim never panics
  claim points == old points + (if is_reversed { arc.reversed() } else { arc })[..arc.size - 1]

  if not is_reversed { return points.extend(arc[..arc.size - 1]) }
  for at in 0..arc.size - 1 { points.push(arc[arc.size - 1 - at]) }
}
