// The second stage of unpacking, which turns traced walks into points.
import /src/prediction { Step, point_after, step_between }
import /src/survey { Point }
import ./slopes { from_zigzag, pick, rise_over, steepness }
import ./spots { Spot, Stride, is_within, point_near, spot_of, stride_of, x_of, y_of }
import ./reading { Unusual }
import ./tracing { Leg, Trace, Way }

// Some whole parcels.
pub data Plot {
  ring_counts: List<u32> = [],
  rings: List<Ring> = [],

  // The vertices of all the rings, in the order of their walks. The list may be longer than needed.
  spots: List<Spot> = [],
}

// A ring's spots are all near `start`. Its own first vertex is `start_offset` places into them.
pub data Ring { start: Point, size: Size, start_offset: Size }

// A walk's junctions and new corners have to be within 536 km of its start, on each axis. Then its
// steps are short enough for their slopes to count, and the corners of its known arcs, which are
// as near to some other start, are near enough to be restored.
const reach = 1 << 29

pub data Plotter {
  junctions: List<Point> = [],
  corners: List<Spot> = [],
  last_start: Point = Point { x: 0, y: 0 },
}

// Replaces `plot` with the parcels of a trace.
pub simd fn Plotter.plot(edit self, trace: Trace, edit plot: Plot) fails Unusual {
  plot.ring_counts.clear()
  plot.ring_counts.extend(trace.ring_counts)
  plot.rings.clear()
  plot.spots.grow_to(trace.vertex_count + 1, 0)

  edit spots = plot.spots[..]
  var at: Size = 0, next_leg: Size = 0, next_jump: Size = 0, next_residual: Size = 0
  for walk in trace.walks {
    if walk.start == @junctions.size {
      @junctions.push(point_after(@last_start, trace.jumps[next_jump]))
      next_jump += 1
    }

    start = @junctions[walk.start]
    @last_start = start
    first = at
    var here = walk.start
    spots[at] = spot_of(start)
    for leg in trace.legs[next_leg..next_leg + walk.last_leg + 1] {
      end = at + Int(leg.corner_count) + 1
      if leg.way is :forward | :backward {
        @copy_corners(leg, edit spots[at + 1..end])
        spots[end] = @junction_near(start, leg.to)
      } else if leg.to == @junctions.size {
        draw(leg.way, trace.residuals[next_residual..][..end - at], edit spots[first..end + 1])
        next_residual += end - at
        for corner in spots[at + 1..end] { @corners.push(corner) }
        @junctions.push(point_near(start, spots[end]))
      } else {
        draw(leg.way, trace.residuals[next_residual..][..end - at - 1], edit spots[first..end])
        next_residual += end - at - 1
        for corner in spots[at + 1..end] { @corners.push(corner) }
        spots[end] = @junction_near(start, leg.to)
        if spots[end] == spots[end - 1] and (leg.to != here or end > at + 1) { fail Unusual {} }
      }

      at = end
      here = leg.to
    }

    next_leg += Int(walk.last_leg) + 1
    plot.rings.push(Ring { start, size: at - first, start_offset: walk.start_offset })
  }
}

inline fn Plotter.junction_near(self, start: Point, junction: u32) -> Spot fails Unusual {
  Step { x, y } = step_between(start, @junctions[junction])
  if not is_within(reach, x, y) { fail Unusual {} }
  spot_of(@junctions[junction])
}

inline fn Plotter.copy_corners(self, leg: Leg, edit into: [Spot]) {
  is_backward = Int(leg.way is :backward)
  var corner = leg.first_corner + is_backward * (into.size - 1)
  for edit spot in into {
    spot = @corners[corner]
    corner += 1 - 2 * is_backward
  }
}

// Fills in the last spots of the walk so far, one for each residual.
inline fn draw(way: Way, residuals: [(u32, u32)], edit walk: [Spot]) fails Unusual {
  from = walk.size - residuals.size - 1
  var last = walk[from] -% walk[max(from - 1, 0)]
  var before_last = walk[max(from - 1, 0)] -% walk[max(from - 2, 0)]
  var x = Int(x_of(walk[from] -% walk[0])), y = Int(y_of(walk[from] -% walk[0]))
  for done, (first, second) in residuals {
    step = step_after(way, last, before_last, from_zigzag(first), from_zigzag(second))
    x += step.x
    y += step.y
    before_last = last
    last = stride_of(step.x, step.y)
    if not is_within(reach, x, y) or last == 0 { fail Unusual {} }
    walk[from + done + 1] = walk[0] +% stride_of(x, y)
  }
}

inline fn step_after(way: Way, last: Stride, before_last: Stride, first: i32, second: i32) -> Step {
  if last == 0 { return Step { x: first, y: second } }
  if way is :parallelogram and before_last != 0 {
    return Step { x: Int(first) - x_of(before_last), y: Int(second) - y_of(before_last) }
  }

  turns = -Int(way is not :straight)
  x = pick(turns, -y_of(last), x_of(last))
  y = pick(turns, x_of(last), y_of(last))
  steep = steepness(x, y)
  rise = second + rise_over(first, pick(steep, y, x), pick(steep, x, y))
  swapped = (first ^ rise) & steep
  Step { x: first ^ swapped, y: rise ^ swapped }
}
