// The parcels of a survey extract, exactly as they were sent.
import ./groups { Groups }
import ./labels { Labels }

// A position, in whole millimeters.
pub data Point { x: Int, y: Int }

pub data Extract {
  // The rings of all parcels, in order. A ring doesn't repeat its first vertex at its end.
  rings: Groups<Point> = Groups.new(),

  // How many of the rings belong to each parcel. Each part has its outline, and then its holes.
  ring_counts: List<Size> = [],
  labels: Labels = Labels {},
}

pub fn Extract.new(is_numbered: Bool) -> Extract { Extract { labels: Labels { is_numbered } } }

// Whether each point is in a ring, each ring is in a parcel, no ring is empty, and all have labels.
pub spec fn Extract.is_whole(self) -> Bool {
  @rings.open().size == 0
    and @ring_counts.sum() == @rings.count()
    and @labels.are_for(@ring_counts.size, @rings.count())
    and every ring in @rings.closed() { ring.size > 0 }
}

// The rings of all of a parcel's parts.
pub spec fn Extract.rings_of(self, parcel: Int) -> [[Point]] {
  (first, end) = (@first_ring(parcel), @first_ring(parcel + 1))
  if 0 <= first <= end <= @rings.count() { @rings.closed()[first..end] } else { [] }
}

pub spec fn Extract.first_ring(self, parcel: Int) -> Int {
  if 0 <= parcel <= @ring_counts.size { @ring_counts[..parcel].sum() } else { 0 }
}

// Returns where each parcel's rings start, and then where the last one's end.
pub fn Extract.first_rings(self) -> List<Size> {
  proved require @is_whole()
  claim never panics
  claim result.size == @ring_counts.size + 1
  claim every parcel, first in result { first == @first_ring(parcel) <= @rings.count() }

  var firsts: List<Size> = [0]
  for parcel, count in @ring_counts { firsts.push(firsts[parcel] + count) }
  firsts
}

pub fn Extract.clear(edit self) {
  @rings.clear()
  @ring_counts.clear()
  @labels.clear()
}

// Adds another extract's parcels after this one's.
pub fn Extract.append(edit self, more: Extract) {
  claim @ring_counts == old @ring_counts + more.ring_counts
  claim if old @rings.open().size == 0 {
    @rings.closed() == old @rings.closed() + more.rings.closed() and @rings.open().size == 0
  }

  @rings.append(more.rings)
  @ring_counts.extend(more.ring_counts)
  @labels.append(more.labels)
}
