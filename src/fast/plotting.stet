// The second stage of unpacking, which turns traced walks into points.
import hint
import leb128
import /src/groups { Groups }
import /src/prediction { Heading, Predictor, Residual, Step, point_after }
import /src/survey { Extract, Point }
import ./giving_up { GaveUp }
import ./spots {
  Spot, Stride, is_near, origin, point_near, spot_of, step_of, stride_of, x_of, y_of,
}
import ./tracing { Leg, Trace, Way, max_items }

// Some whole parcels.
pub data Plot {
  ring_counts: List<u32> = [],
  rings: List<Ring> = [],

  // The vertices of all the rings, in the order of their walks. The list may be longer than needed.
  spots: List<Spot> = [],
}

// A ring's spots are all near `start`. Its own first vertex is `start_offset` places into them.
pub data Ring { start: Point, first_spot: Size, size: Size, start_offset: Size }

// The rings that a plot stands for, with their full coordinates. Both `pack`'s check and the
// printed text are proved against this.
pub spec fn Plot.outlines(self) -> [[Point]] {
  claim result.size == @rings.size
    and every at, ring in @rings { result[at] == ring.points(@spots) }

  @rings.map(ring => ring.points(@spots))
}

pub spec fn Ring.points(self, spots: [Spot]) -> [Point] {
  claim result.size == @size
  claim every at in 0..@size {
    result[at] == point_near(@start, spots.get(@first_spot + @place_of(at)) else 0)
  }

  range_list(0, @size).map(at => point_near(@start, spots.get(@first_spot + @place_of(at)) else 0))
}

// Whether each ring is in a parcel, and has its spots and its first vertex.
pub fn Plot.is_sound(self) -> Bool {
  claim never panics
  claim result
    == (@ring_counts.sum() == @rings.size and every ring in @rings { ring.is_in(@spots.size) })

  var rings = 0
  for count in @ring_counts {
    rings += count
    if rings > @rings.size { return false }
  }

  rings == @rings.size and @rings.all(ring => ring.is_in(@spots.size))
}

// Adds the plot's parcels to an extract. A plot has no labels to add.
pub fn Plot.add_to(self, edit extract: Extract) {
  require @is_sound()
  spec is_closed = old extract.rings.open().size == 0
  claim never panics
  claim extract.ring_counts == old extract.ring_counts + @ring_counts.map(count => Size(count))
  claim if is_closed {
    extract.rings.closed() == old extract.rings.closed() + @outlines()
      and extract.rings.open().size == 0
  }

  for ring in @rings {
    ring.add_to(@spots, edit extract.rings)
    extract.rings.close()
  }

  for count in @ring_counts { extract.ring_counts.push(count) }
}

inline fn Ring.add_to(self, all_spots: [Spot], edit rings: Groups<Point>) {
  proved require @is_in(all_spots.size)
  claim never panics
  claim rings.closed() == old rings.closed()
    and rings.open() == old rings.open() + @points(all_spots)

  spots = all_spots[@first_spot..][..@size]
  var next = @start_offset
  for count in 0..@size {
    invariant count == @size or next == @place_of(count)
    invariant rings.closed() == old rings.closed()
      and rings.open() == old rings.open() + @points(all_spots)[..count]

    rings.push(point_near(@start, spots[next]))
    next = place_after(next, @size)
  }
}

pub inline fn Ring.is_in(self, spot_count: Size) -> Bool {
  @start_offset < @size and @first_spot + @size <= min(spot_count, max_items)
}

// How far into its spots a ring's own vertex is.
pub spec fn Ring.place_of(self, vertex: Int) -> Int {
  if @start_offset + vertex < @size {
    @start_offset + vertex
  } else {
    @start_offset + vertex - @size
  }
}

// Returns the next place around a ring, without a branch.
pub inline fn place_after(place: Size, size: Size) -> Size {
  claim result == if place + 1 < size { place + 1 } else { 0 }

  (place + 1) & ((place + 1 - size) >> 63)
}

// A walk's junctions and new corners have to be within 536 km of its start, on each axis. Then its
// steps are short enough for their slopes to count, and the corners of its known arcs, which are
// as near to some other start, are near enough to be restored.
pub const reach = 1 << 29

// From `first_junction` on, until the next anchor's, junctions can be restored from `point`. Each
// walk starts within `anchor_reach` of the latest one.
data Anchor { first_junction: Size, point: Point }
const anchor_reach = 1 << 30

pub type Plotter {
  junctions: List<Spot> = [],
  corners: List<Spot> = [],
  anchors: List<Anchor> = [Anchor { first_junction: 0, point: origin }],
  last_start: Point = origin,
}
  claim @anchors.size > 0 and @anchors[0].first_junction == 0
  claim every at, anchor in @anchors {
    anchor.first_junction <= @junctions.size
      and every before in 0..at { @anchors[before].first_junction <= anchor.first_junction }
  }

pub fn Plotter.new() -> Plotter { Plotter {} }

// Replaces `plot` with the parcels of a trace. That comes from another core, where no proof can
// follow it, so one whose lists don't fit together is left to the plain code.
pub simd fn Plotter.plot(edit self, trace: Trace, edit plot: Plot) fails GaveUp {
  claim never panics
  claim if succeeds { plot.is_sound() }

  if trace.vertex_count >= max_items { fail GaveUp {} }
  plot.ring_counts.clear()
  plot.ring_counts.extend(trace.ring_counts)
  plot.rings.clear()
  plot.spots.grow_to(trace.vertex_count + 1, 0)

  var at: Size = 0, legs = trace.legs[..], jumps = trace.jumps[..], residuals = trace.residuals[..]
  for walk in trace.walks {
    leg_count = Int(walk.last_leg) + 1
    if walk.start > @junctions.size or leg_count > legs.size { fail GaveUp {} }
    start = if walk.start == @junctions.size {
      jump = jumps.first() else fail GaveUp {}
      jumps = jumps[1..]
      point_after(@last_start, jump)
    } else {
      @point_of(walk.start)
    }

    @start_at(start)
    if walk.start == @junctions.size { @junctions.push(spot_of(start)) }
    (size, used) = @plot_walk(walk.start, legs[..leg_count], residuals, edit plot.spots[at..])
    plot.rings.push(Ring { start, first_spot: at, size, start_offset: walk.start_offset })
    at += size
    legs = legs[leg_count..]
    residuals = residuals[used..]
  }

  if not plot.is_sound() { fail GaveUp {} }
}

inline fn Plotter.start_at(edit self, start: Point) {
  @last_start = start
  if not is_near(anchor_reach, @anchors[@anchors.size - 1].point, start) {
    hint.cold_path()
    @anchors.push(Anchor { first_junction: @junctions.size, point: start })
  }
}

inline fn Plotter.point_of(self, junction: u32) -> Point {
  var anchor = @anchors[@anchors.size - 1]
  if junction < anchor.first_junction {
    hint.cold_path()
    anchor = @anchor_of(junction)
  }

  point_near(anchor.point, @junctions[junction])
}

fn Plotter.anchor_of(self, junction: u32) -> Anchor {
  claim never panics

  hint.no_inline()
  @anchors[@anchors.partition_point(anchor => anchor.first_junction <= junction) - 1]
}

// Fills in a walk's spots, with its start at both ends. Returns its count of edges, and how many
// residuals it used.
inline fn Plotter.plot_walk(
  edit self,
  start: u32,
  legs: [Leg],
  residuals: [(u32, u32)],
  edit spots: [Spot],
) -> (Size, Size) fails GaveUp {
  proved require start < @junctions.size, spots.size > 0
  claim never panics
  claim if succeeds { result.0 < spots.size and result.1 <= residuals.size }

  first_anchored = @anchors[@anchors.size - 1].first_junction
  spots[0] = @junctions[start]
  corner = spots[0] -% stride_of(reach, reach)
  var at = 0, used = 0, here = start
  for leg in legs {
    end = at + leg.corner_count + 1
    if end >= spots.size or leg.to > @junctions.size { fail GaveUp {} }
    if leg.way is :forward | :backward {
      if leg.to == @junctions.size or Int(leg.first_corner) + leg.corner_count > @corners.size {
        fail GaveUp {}
      }

      @copy_corners(leg, edit spots[at + 1..end])
    } else {
      has_new_end = leg.to == @junctions.size
      count = Int(leg.corner_count) + Int(has_new_end)
      if used + count > residuals.size { fail GaveUp {} }
      draw(leg.way, residuals[used..used + count], corner, edit spots, at, edit @corners)
      used += count
      if has_new_end {
        @junctions.push(@corners.pop() else never)
      } else if @junctions[leg.to] == spots[end - 1] and (leg.to != here or end > at + 1) {
        fail GaveUp {}
      }
    }

    // Spots can't tell that a junction is far away if it has another anchor.
    spots[end] = @junctions[leg.to]
    if is_outside(corner, spots[end]) { fail GaveUp {} }
    if leg.to < first_anchored {
      hint.cold_path()
      if not is_near(reach, @last_start, @point_of(leg.to)) { fail GaveUp {} }
    }

    (at, here) = (end, leg.to)
  }

  (at, used)
}

// Whether a spot is out of reach of a walk, whose square has its lowest corner at `corner`.
inline fn is_outside(corner: Spot, spot: Spot) -> Bool { (spot -% corner) & beyond_reach != 0 }

pub const beyond_reach = ~stride_of(2 * reach - 1, 2 * reach - 1)

inline fn Plotter.copy_corners(self, leg: Leg, edit into: [Spot]) {
  proved require leg.first_corner + into.size <= @corners.size
  claim never panics

  is_backward = Int(leg.way is :backward)
  var corner = leg.first_corner + is_backward * (into.size - 1)
  for edit spot in into {
    spot = @corners[corner]
    corner += 1 - 2 * is_backward
  }
}

// Adds a spot for each residual, both after `from` in the walk and to `corners`.
inline fn draw(
  way: Way,
  residuals: [(u32, u32)],
  corner: Spot,
  edit walk: [Spot],
  from: Size,
  edit corners: List<Spot>,
) fails GaveUp {
  proved require from + residuals.size < walk.size
  claim never panics
  claim if succeeds { corners.size == old corners.size + residuals.size }
  claim walk[..from + 1] == (old walk)[..from + 1]
  claim if succeeds {
    every at, numbers in residuals { is_drawn(way, numbers, walk, from + at) }
  }

  var spot = walk[from], last = spot -% walk[max(from - 1, 0)]
  var before_last = walk[max(from - 1, 0)] -% walk[max(from - 2, 0)]
  for at, (first, second) in residuals {
    invariant spot == walk[from + at]
      and last == stride_to(walk, from + at)
      and before_last == stride_to(walk, from + at - 1)

    // Larger numbers could lead so far that a spot would seem to be in reach again.
    if first | second >= 4 * reach { fail GaveUp {} }
    stride = stride_for(way, before_last, last, first, second)
    spot = spot +% stride
    if stride == 0 or is_outside(corner, spot) { fail GaveUp {} }
    walk[from + 1 + at] = spot
    corners.push(spot)
    (before_last, last) = (last, stride)
  }
}

// Whether the spot after `at` is where its two numbers lead from the spots before it.
spec fn is_drawn(way: Way, numbers: (u32, u32), walk: [Spot], at: Int) -> Bool {
  0 <= at < walk.size - 1
    and stride_to(walk, at + 1)
      == stride_for(way, stride_to(walk, at - 1), stride_to(walk, at), numbers.0, numbers.1)
}

spec fn stride_to(walk: [Spot], at: Int) -> Stride {
  if 0 < at < walk.size { Int.wrap(walk[at] - walk[at - 1]) } else { 0 }
}

// Returns the step that a point's two zigzagged numbers stand for.
pub inline fn stride_for(
  way: Way,
  before_last: Stride,
  last: Stride,
  first: u32,
  second: u32,
) -> Stride {
  claim never panics
  claim if is_short(last) and first < 4 * reach {
    heading = Heading { last: step_of(last), before_last: step_of(before_last) }
    step = predictor_of(way).predict(heading).step(residual_of(first, second))
    result == stride_of(step.x, step.y)
  }

  if way is :parallelogram and before_last != 0 and last != 0 {
    stride_of(from_zigzag(first), from_zigzag(second)) -% before_last
  } else if last == 0 {
    stride_of(from_zigzag(first), from_zigzag(second))
  } else {
    stride_along(last, way is not :straight, first, second)
  }
}

// offers.stet is proved to store the numbers that prediction.stet gives, so this is the fast path's
// round trip for a corner. No step of a ring that it packs is longer than `reach`.
pub proof fn corner_is_restored(way: Way, before_last: Stride, last: Stride, stride: Stride) {
  require step_of(before_last).is_below(reach),
    step_of(last).is_below(reach),
    step_of(stride).is_below(reach)

  spec heading = Heading { last: step_of(last), before_last: step_of(before_last) }
  spec residual = predictor_of(way).predict(heading).residual(step_of(stride))
  spec first = leb128.zigzag(residual.first)
  spec second = leb128.zigzag(residual.second)
  claim first < 4 * reach and second < 4 * reach
  claim stride_for(way, before_last, last, u32(first), u32(second)) == stride

  prediction.residual_is_small(predictor_of(way), heading, step_of(stride), reach)
  prediction.corner_is_restored(predictor_of(way).predict(heading), origin, Point {
    x: x_of(stride),
    y: y_of(stride),
  })

  prove residual_of(u32(first), u32(second)) == residual
}

pub spec fn predictor_of(way: Way) -> Predictor {
  match way {
    :straight => :straight
    :parallelogram => :parallelogram
    else => :square
  }
}

pub spec fn residual_of(first: u32, second: u32) -> Residual {
  Residual { first: leb128.from_zigzag(first), second: leb128.from_zigzag(second) }
}

// Any step between two spots that are in reach of one start is this short.
pub spec fn is_short(stride: Stride) -> Bool {
  -2 * reach <= x_of(stride) <= 2 * reach and -2 * reach <= y_of(stride) <= 2 * reach
}

inline fn from_zigzag(number: u32) -> Int {
  claim result == leb128.from_zigzag(number)
  claim result == if number % 2 == 0 { number / 2 } else { -(number / 2) - 1 }

  Int(number >> 1) ^ -Int(number & 1)
}

// Negates a number if the mask is -1, and leaves it if that's 0.
inline fn negated_if(mask: Int, number: Int) -> Int {
  proved require -1 <= mask <= 0, number > Int.min_value()
  claim never panics
  claim result == if mask == 0 { number } else { -number }

  (number ^ mask) - mask
}

// Returns the step that a zigzagged run and miss stand for, either straight on from `last` or
// square to it. It's the arithmetic of prediction.stet, with masks of 0 or -1 in place of the
// branches.
inline fn stride_along(last: Stride, is_square: Bool, run: u32, miss: u32) -> Stride {
  proved require last != 0
  claim never panics
  claim if is_short(last) and run < 4 * reach {
    predictor: Predictor = if is_square { :square } else { :straight }
    step = predictor.predict(Heading { last: step_of(last) }).step(residual_of(run, miss))
    result == stride_of(step.x, step.y)
  }

  (x, y) = (Int(x_of(last)), Int(y_of(last)))
  (main, other) = (max(x.abs(), y.abs()), min(x.abs(), y.abs()))
  turns = -Int(is_square)
  is_steep = negated_if(turns, x.abs() - y.abs()) >> 63
  falls = ((x ^ y) >> 63) ^ turns ^ -Int(run & 1)

  length = (Int(run) + 1) >> 1
  climb = Int(u64(length * other + (main >> 1)) / u64(main))
  prove -1 <= falls <= 0
    and (falls == -1) == ((((x < 0) != (y < 0)) != is_square) != (from_zigzag(run) < 0))
  prove length == from_zigzag(run).abs() and climb == prediction.climb_over(length, main, other)
  rise = from_zigzag(miss) + negated_if(falls, climb)
  proof if is_short(last) and run < 4 * reach {
    prediction.step_along(step_of(last), is_square, residual_of(run, miss))
  }

  prove (from_zigzag(run) <<% (is_steep & 32)) +% (rise <<% (~is_steep & 32))
    == if is_steep == 0 {
      stride_of(from_zigzag(run), rise)
    } else {
      stride_of(rise, from_zigzag(run))
    }

  (from_zigzag(run) <<% (is_steep & 32)) +% (rise <<% (~is_steep & 32))
}
