// Unpacks a stream as it's being written, and compares it with the polygons that were read. The
// user may keep only the packed file, so a difference stops the program.
import parallel
import ./plotting { Plot, Plotter }
import ./regions { Region }
import ./spots { point_near }
import ./reading { Unusual }
import ./tracing { Trace, Tracer, max_items }

pub type Checker {
  // The bytes that haven't been traced, and how many more parcels they're known to hold in full.
  input: List<u8> = [],
  ready: Size = 0,

  tracer: Tracer? = none,
  trace: Trace = Trace {},
  next_trace: Trace = Trace {},
  plotter: Plotter = Plotter.new(),
  plot: Plot = Plot {},
  pub readonly place: Place = Place {},
}

// The next parcel to compare, and its first ring.
pub data Place { region: Size = 0, parcel: Size = 0, ring: Size = 0 }

pub fn Checker.new() -> Checker { Checker {} }

// Adds the next bytes of the stream, which complete this many parcels.
pub fn Checker.add(edit self, bytes: [u8], parcel_count: Size) {
  if edit @tracer is some(tracer) { tracer.drop_read_bytes(edit @input) }
  @input.extend(bytes)
  @ready += parcel_count
}

// Traces the parcels that are ready, and compares those that were traced by the last call.
pub fn Checker.advance(edit self, regions: [Region]) fails Unusual {
  if @ready > 0 and @tracer is none { @tracer = Tracer.new(@input) }
  edit tracer = @tracer else return
  _ = parallel.both_complete(
    () => tracer.read(@input, @ready, max_items, edit @next_trace),
    () => {
      @plotter.plot(@trace, edit @plot)
      if not is_same(regions, edit @place, @plot) { fail Unusual {} }
    },
  )

  @ready -= @next_trace.ring_counts.size
  swap(edit @trace, edit @next_trace)
}

// Checks the rest, once the whole stream has been added.
pub fn Checker.finish(edit self, regions: [Region]) fails Unusual {
  if @tracer is none { @tracer = Tracer.new(@input) }
  for _ in 0..2 { @advance(regions) }
  @place.skip_finished(regions)
  if @place.region < regions.size or @tracer?.is_at_end(@input) != true { fail Unusual {} }
}

inline fn Place.skip_finished(edit self, regions: [Region]) {
  while @region < regions.size and @parcel == regions[@region].ring_counts.size {
    self = Place { region: @region + 1 }
  }
}

// Whether a plot has the parcels that come next.
simd fn is_same(regions: [Region], edit place: Place, plot: Plot) -> Bool {
  var next_ring: Size = 0, next_spot: Size = 0, differences = 0
  for ring_count in plot.ring_counts {
    place.skip_finished(regions)
    region = regions.get(place.region) else return false
    if ring_count != region.ring_counts[place.parcel] { return false }

    for ring in plot.rings[next_ring..next_ring + ring_count] {
      (start, end) = region.bounds(place.ring)
      if ring.size != end - start { return false }

      // A ring is small, so if one of its points is right, its spots settle the rest.
      spots = plot.spots[next_spot..next_spot + ring.size]
      if point_near(ring.start, spots[0]) != point_near(region.anchor, spots[0]) { return false }
      var next = ring.start_offset
      for vertex in region.vertices[start..end] {
        differences |= region.spots[vertex] ^ spots[next]
        next = (next + 1) & ((next + 1 - spots.size) >> 63)
      }

      next_spot += ring.size
      place.ring += 1
    }

    next_ring += ring_count
    place.parcel += 1
  }

  differences == 0
}
