// Unpacks a stream as it's being written, and compares it with the parcels that were read. The
// user may keep only the packed file, so a difference stops the program. Here, `GaveUp` means that
// the check failed.
import /src/prediction { Step, step_between }
import /src/survey { Point }
import ./giving_up { GaveUp }
import ./plotting { Plot, Plotter, Ring, beyond_reach, place_after, reach }
import ./regions { Region, looked_up }
import ./spots { Spot, is_within, point_near, spot_is_restored, spot_of, stride_of, x_of, y_of }
import ./tracing { Trace, Tracer, max_items }

// Traces a stream that arrives in pieces.
pub type Retracer {
  // The bytes that haven't been traced, and how many parcels have been written but not traced.
  input: List<u8> = [],
  waiting: Size = 0,
  tracer: Tracer = Tracer.new(),
}

// A parcel takes at least a bit, so no more than this many end in a byte that's still to come.
const parcels_in_last_byte = 7

pub fn Retracer.new() -> Retracer { Retracer {} }

// Takes the whole bytes that some more parcels added to the stream, and replaces `trace` with those
// that are sure to have arrived in full.
pub fn Retracer.add(edit self, bytes: [u8], parcel_count: Size, is_last: Bool, edit trace: Trace)
    fails GaveUp {
  @input.extend(bytes)
  @waiting += parcel_count
  if @waiting <= parcels_in_last_byte and not is_last { return trace.clear() }

  @tracer.read(
    @input,
    if is_last { @waiting } else { @waiting - parcels_in_last_byte },
    max_items,
    edit trace,
  )
  if is_last and not @tracer.is_at_end(@input) { fail GaveUp {} }
  @tracer.drop_read_bytes(edit @input)
  @waiting -= trace.ring_counts.size
}

pub type Comparer {
  // The regions that are left, last first, and the next parcel and ring in the one that's next.
  pub regions: List<Frozen<Region>> = [],
  parcel: Size = 0,
  ring: Size = 0,
  plotter: Plotter = Plotter.new(),
  plot: Plot = Plot {},
}

pub fn Comparer.new() -> Comparer { Comparer {} }

// What the comparer has still to see.
spec fn Comparer.rings_left(self) -> [[Point]] {
  region = @regions.last() else return []
  region.rings()[min(@ring, region.ring_ends.size)..] + rings_in(@regions[..@regions.size - 1])
}

spec fn Comparer.counts_left(self) -> [u32] {
  region = @regions.last() else return []
  region.ring_counts[min(@parcel, region.ring_counts.size)..]
    + counts_in(@regions[..@regions.size - 1])
}

spec fn rings_in(last_first: [Frozen<Region>]) -> [[Point]] {
  region = last_first.last() else return []
  region.rings() + rings_in(last_first[..last_first.size - 1])
}

spec fn counts_in(last_first: [Frozen<Region>]) -> [u32] {
  region = last_first.last() else return []
  region.ring_counts + counts_in(last_first[..last_first.size - 1])
}

// Fails unless a trace has the parcels that come next, and the last one has all that are left.
pub simd fn Comparer.compare(edit self, trace: Trace, is_last: Bool) fails GaveUp {
  claim if succeeds { old @rings_left() == @plot.outlines() + @rings_left() }
  claim if succeeds { old @counts_left() == @plot.ring_counts + @counts_left() }
  claim if succeeds and is_last { @rings_left().size == 0 and @counts_left().size == 0 }

  @plotter.plot(trace, edit @plot)
  var parcels: Size = 0, rings: Size = 0
  while parcels < @plot.ring_counts.size {
    invariant old @rings_left() == @plot.outlines()[..rings] + @rings_left()
    invariant old @counts_left() == @plot.ring_counts[..parcels] + @counts_left()

    region = @regions.last() else fail GaveUp {}
    expected = region.ring_counts[@parcel..].first_items(@plot.ring_counts.size - parcels)
    if expected != @plot.ring_counts[parcels..][..expected.size] { fail GaveUp {} }

    ring_count = expected.sum(count => Int(count))
    compare_rings(region, @ring, @plot.rings[rings..][..ring_count], @plot.spots)
    (parcels, rings) = (parcels + expected.size, rings + ring_count)
    (@parcel, @ring) = (@parcel + expected.size, @ring + ring_count)
    if @parcel == region.ring_counts.size {
      if @ring != region.ring_ends.size { fail GaveUp {} }
      @regions.pop()
      (@parcel, @ring) = (0, 0)
    }
  }

  if rings != @plot.rings.size or (is_last and not @regions.is_empty()) { fail GaveUp {} }
}

// A ring's start is this near to its region's anchor, and its points are within `reach` of that. So
// equal spots stand for equal points, whichever of the two they're restored from.
const start_reach = (1 << 31) - reach

inline fn compare_rings(region: Region, first_ring: Size, rings: [Ring], spots: [Spot])
    fails GaveUp {
  claim if succeeds {
    first_ring + rings.size <= region.ring_ends.size
      and every at, ring in rings { ring.points(spots) == region.rings()[first_ring + at] }
  }

  var start = if first_ring == 0 { 0 } else { Int(region.ring_ends[first_ring - 1]) }
  for at, end in region.ring_ends[first_ring..][..rings.size] {
    invariant start == if first_ring + at == 0 { 0 } else { region.ring_ends[first_ring + at - 1] }
    invariant every done in 0..at {
      rings[done].points(spots) == region.rings()[first_ring + done]
    }

    if not is_same_ring(region, region.vertices[start..end], rings[at], spots) { fail GaveUp {} }
    start = end
  }
}

inline fn is_same_ring(region: Region, vertices: [u32], ring: Ring, spots: [Spot]) -> Bool {
  claim if result {
    ring.points(spots) == looked_up(region.anchor, region.spots, vertices)
  }

  Step { x, y } = step_between(region.anchor, ring.start)
  if not (-start_reach <= x < start_reach and -start_reach <= y < start_reach) { return false }
  if ring.size != vertices.size { return false }

  plotted = spots[ring.first_spot..][..ring.size]
  corner = spot_of(ring.start) -% stride_of(reach, reach)
  var next = ring.start_offset, differences = 0, offsets = 0
  for at, vertex in vertices {
    invariant if at < ring.size { next == ring.place_of(at) or at == 0 and next >= ring.size }
    invariant at == 0 or ring.start_offset < ring.size
    invariant if differences == 0 and offsets & beyond_reach == 0 {
      every done in 0..at {
        vertices[done] < region.spots.size
          and ring.points(spots)[done] == point_near(region.anchor, region.spots[vertices[done]])
      }
    }

    (spot, sent) = (plotted[next], region.spots[vertex])
    proof either_point_restores(region.anchor, ring.start, spot)
    prove if (offsets | (spot -% corner)) & beyond_reach == 0 {
      offsets & beyond_reach == 0 and (spot -% corner) & beyond_reach == 0
    }

    prove if differences | (sent ^ spot) == 0 { differences == 0 and sent == spot }
    differences |= sent ^ spot
    offsets |= spot -% corner
    next = place_after(next, plotted.size)
  }

  differences == 0 and offsets & beyond_reach == 0
}

proof fn either_point_restores(anchor: Point, start: Point, spot: Spot) {
  require is_within(start_reach, anchor, start)
  claim if (spot -% (spot_of(start) -% stride_of(reach, reach))) & beyond_reach == 0 {
    point_near(start, spot) == point_near(anchor, spot)
  }

  stride = spot -% spot_of(start)
  if (stride +% stride_of(reach, reach)) & beyond_reach == 0 {
    prove -reach <= x_of(stride) < reach and -reach <= y_of(stride) < reach
    spot_is_restored(anchor, point_near(start, spot))
  }
}
