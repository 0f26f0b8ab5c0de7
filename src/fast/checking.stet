// Unpacks a stream as it's being written, and compares it with the polygons that were read. The
// user may keep only the packed file, so a difference stops the program.
import ./plotting { Plot, Plotter, Ring }
import ./reading { Unusual }
import ./regions { Region }
import ./spots { Spot, is_near }
import ./tracing { Trace, Tracer, max_items }

// Traces a stream that arrives in pieces.
pub type Retracer {
  // The bytes that haven't been traced, and how many parcels have been written but not traced.
  input: List<u8> = [],
  waiting: Size = 0,
  tracer: Tracer = Tracer.new(),
}

// A parcel takes at least a bit, so no more than this many end in a byte that's still to come.
const parcels_in_last_byte = 7

pub fn Retracer.new() -> Retracer { Retracer {} }

// Takes the whole bytes that some more parcels added to the stream, and replaces `trace` with those
// that are sure to have arrived in full.
pub fn Retracer.add(edit self, bytes: [u8], parcel_count: Size, is_last: Bool, edit trace: Trace)
    fails Unusual {
  @input.extend(bytes)
  @waiting += parcel_count
  if @waiting <= parcels_in_last_byte and not is_last { return trace.clear() }

  @tracer.read(
    @input,
    if is_last { @waiting } else { @waiting - parcels_in_last_byte },
    max_items,
    edit trace,
  )
  if is_last and not @tracer.is_at_end(@input) { fail Unusual {} }
  @tracer.drop_read_bytes(edit @input)
  @waiting -= trace.ring_counts.size
}

pub type Comparer {
  // The regions that are left, last first, and the next parcel and ring in the one that's next.
  pub regions: List<Frozen<Region>> = [],
  parcel: Size = 0,
  ring: Size = 0,
  plotter: Plotter = Plotter.new(),
  plot: Plot = Plot {},
}

pub fn Comparer.new() -> Comparer { Comparer {} }

// Fails unless a trace has the parcels that come next, and the last one has all that are left.
pub simd fn Comparer.compare(edit self, trace: Trace, is_last: Bool) fails Unusual {
  @plotter.plot(trace, edit @plot)
  var ring_counts = @plot.ring_counts[..], rings = @plot.rings[..], spots = @plot.spots[..]
  while not ring_counts.is_empty() {
    region = @regions.last() else fail Unusual {}
    expected = region.ring_counts[@parcel..].first_items(ring_counts.size)
    if expected != ring_counts[..expected.size] { fail Unusual {} }

    ring_count = expected.sum(count => Int(count))
    spot_count = compare_rings(region, @ring, rings[..ring_count], spots)
    (ring_counts, rings, spots) =
      (ring_counts[expected.size..], rings[ring_count..], spots[spot_count..])
    (@parcel, @ring) = (@parcel + expected.size, @ring + ring_count)
    if @parcel == region.ring_counts.size {
      @regions.pop()
      (@parcel, @ring) = (0, 0)
    }
  }

  if is_last and not @regions.is_empty() { fail Unusual {} }
}

// Returns how many spots the rings have.
inline fn compare_rings(region: Region, first_ring: Size, rings: [Ring], spots: [Spot]) -> Size
    fails Unusual {
  first = if first_ring == 0 { 0 } else { Int(region.ring_ends[first_ring - 1]) }
  var start = first, differences = 0
  for at, end in region.ring_ends[first_ring..][..rings.size] {
    ring = rings[at]
    if ring.size != end - start { fail Unusual {} }

    // A ring's first spot is its start's. If that isn't 2^32 away from the right point, nor is any.
    if not is_near(1 << 31, region.anchor, ring.start) { fail Unusual {} }
    plotted = spots[start - first..][..ring.size]
    var next = ring.start_offset
    for vertex in region.vertices[start..end] {
      differences |= region.spots[vertex] ^ plotted[next]
      next = (next + 1) & ((next + 1 - plotted.size) >> 63)
    }

    start = end
  }

  if differences != 0 { fail Unusual {} }
  start - first
}
