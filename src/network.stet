// Parcels as walks over shared arcs. An arc is a stretch of boundary that runs from one junction to
// the next, and is kept once however many rings pass along it.
import ./groups { Groups }
import ./survey { Extract, Point }

// The numbers of the junctions at an arc's ends.
pub data Ends { from: Size, to: Size }

// One pass along an arc.
pub data Leg { arc: Size, is_reversed: Bool }

pub fn Leg.reversed(self) -> Leg { Leg { arc: @arc, is_reversed: not @is_reversed } }

// Junctions and arcs are numbered in the order in which the walks first reach them, and the first
// pass along an arc is never reversed. So a file doesn't have to name a new one.
pub data Network {
  junctions: List<Point> = [],

  // Each arc's points, including the junctions at both of its ends.
  arcs: Groups<Point> = Groups.new(),
  arc_ends: List<Ends> = [],

  // There's a walk for each ring. It starts at a junction, so the ring's own first vertex may lie
  // some way along it, and `start_offsets` says by how many edges.
  walks: Groups<Leg> = Groups.new(),
  start_offsets: List<Size> = [],

  // How many of the walks belong to each parcel.
  ring_counts: List<Size> = [],
}

// Returns the junctions at which a leg starts and ends.
pub fn Network.ends(self, leg: Leg) -> Ends {
  ends = @arc_ends[leg.arc]
  if leg.is_reversed { Ends { from: ends.to, to: ends.from } } else { ends }
}

// Follows the walks, to rebuild the extract that they were cut from.
pub fn Network.to_extract(self) -> Extract {
  var extract = Extract { ring_counts: @ring_counts }, points = List<Point>()
  for ring, offset in @start_offsets {
    points.clear()
    for leg in @walks.group(ring) {
      // A leg's last point is left out, since it's the first of the next leg.
      arc = @arcs.group(leg.arc)
      if leg.is_reversed {
        for point in reverse arc[1..] { points.push(point) }
      } else {
        points.extend(arc[..arc.size - 1])
      }
    }

    for point in points[offset..] { extract.rings.push(point) }
    for point in points[..offset] { extract.rings.push(point) }
    extract.rings.close()
  }

  extract
}
