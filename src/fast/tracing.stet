// The first stage of unpacking. It reads the stream and follows the walks from junction to
// junction, but leaves all geometry to plotting.stet, so that the two can run on different cores.
//
// A point's fields depend on whether the two steps before it are zero. In any file that `pack`
// writes, a step is zero only if it's a whole arc from a junction to itself. This stage assumes so,
// and the next one checks it.
import hint
import leb128
import /src/numbers { Field }
import /src/prediction { Predictor, Step }
import /src/walks { named_junction, new_junction }
import ./reading { Cursor, Model }

// The fast path doesn't handle this input, so the plain code has to unpack it, or refuse it.
pub data Unusual {}

// The fast path numbers junctions, arcs and corners in 32 bits.
pub const max_items = 1 << 30

// Some whole parcels. Each list has the items of all of them, in order.
pub data Trace {
  ring_counts: List<Size> = [],
  walks: List<Walk> = [],
  legs: List<Leg> = [],

  // The way to each start that's a new junction, and the two zigzagged numbers of each new point.
  jumps: List<Step> = [],
  residuals: List<(u32, u32)> = [],
  vertex_count: Size = 0,
}

pub data Walk { start: u32, leg_count: u32, start_offset: Size }

// The corners of all arcs are numbered together, in the order of the stream.
pub data Leg { to: u32, first_corner: u32, corner_count: u32, way: Way }

// A new arc has its predictor here, and a known one has its direction.
pub type Way = straight | square | parallelogram | forward | backward

pub fn Trace.clear(edit self) {
  @ring_counts.clear()
  @walks.clear()
  @legs.clear()
  @jumps.clear()
  @residuals.clear()
  @vertex_count = 0
}

// `ends` is the exclusive or of the junctions at an arc's ends, so either one gives the other. Its
// corners start where those of the arc before it end.
data Arc { ends: u32, corners_end: u32 }

// An exit is twice its arc's number, plus 1 if it's reversed. Arc 0 is a dummy, so 0 is no exit.
type Exit = u32
const recent_count = 4

pub type Tracer {
  model: Box<Model>,
  pub readonly position: Size,  // in bits
  pub readonly parcels_left: u64,
  last_named: Size = 0,
  arcs: List<Arc> = [Arc { ends: 0, corners_end: 0 }],

  // Each junction's latest exits, newest first. Few have any more, which are kept oldest first.
  recent_exits: List<[Exit; recent_count]> = [],
  older_exits: Map<Size, List<Exit>> = Map(),
}

// Reads the count of parcels that starts a stream.
pub fn Tracer.new(input: [u8]) -> Tracer {
  var model = Model.new(), cursor = Cursor.at(input, 0)
  parcels_left = cursor.get(edit model, input, :parcel_count)
  Tracer { model, position: cursor.position(), parcels_left }
}

// Whether all the parcels have been read, and only the padding is left.
pub fn Tracer.is_at_end(self, input: [u8]) -> Bool {
  padding = 8 * input.size - @position
  @parcels_left == 0
    and 0 <= padding < 8
    and (padding == 0 or input[input.size - 1].trailing_zeros() >= padding)
}

// Drops the bytes that have been read from the front of the input.
pub fn Tracer.drop_read_bytes(edit self, edit input: List<u8>) {
  input.remove_range(0, @position / 8)
  @position %= 8
}

// Replaces `trace` with the next parcels. It stops after `max_parcels`, or once it has enough
// vertices.
pub simd fn Tracer.read(
  edit self,
  input: [u8],
  max_parcels: Size,
  enough_vertices: Size,
  edit trace: Trace,
) fails Unusual {
  trace.clear()
  var cursor = Cursor.at(input, @position)
  while @parcels_left > 0
      and trace.ring_counts.size < max_parcels
      and trace.vertex_count < enough_vertices {
    ring_count = checked_count(cursor.get(edit @model, input, :ring_count), cursor, input)
    for _ in 0..ring_count { @read_walk(edit cursor, input, edit trace) }
    trace.ring_counts.push(ring_count)
    @parcels_left -= 1
  }

  @position = cursor.position()
  if @position > 8 * input.size { fail Unusual {} }
}

// Each item takes at least a bit, so this stops a false count before it costs time or memory.
inline fn checked_count(count: u64, cursor: Cursor, input: [u8]) -> Int fails Unusual {
  claim if succeeds { 0 <= result < max_items }

  if count >= max_items or count > 8 * input.size - cursor.position() { fail Unusual {} }
  Int(count)
}

// Bit 0 says that the last step was zero, and bit 1 that the one before it was.
type Zeros = Int where 0 <= it < 4

inline fn Tracer.read_walk(edit self, edit cursor: Cursor, input: [u8], edit trace: Trace) {
  name = cursor.get(edit @model, input, :start)
  start = @junction_for(name)
  if name == new_junction {
    (x, y) = cursor.get_two(edit @model, input, :jump, :jump)
    trace.jumps.push(Step { x: leb128.from_zigzag(x), y: leb128.from_zigzag(y) })
  }

  leg_count = checked_count(cursor.get(edit @model, input, :leg_count), cursor, input) + 1
  var here = start, zeros: Zeros = 3, edge_count = 0
  for legs_left in reverse 0..leg_count {
    cursor.adapt(edit @model)
    move = cursor.get(edit @model, input, :move)
    leg = if move & 1 == 1 {
      @known_leg(here, move >> 1)
    } else {
      corner_count = checked_count(move >> 1, cursor, input)
      known = @recent_exits.size
      to = if legs_left == 0 {
        start
      } else {
        @junction_for(cursor.get(edit @model, input, :ending))
      }

      count = corner_count + @recent_exits.size - known
      way = if count == 0 {
        :straight
      } else {
        @read_points(count, zeros, edit cursor, input, edit trace)
      }

      Leg {
        to: u32(to),
        first_corner: @add_arc(here, to, corner_count),
        corner_count: u32(corner_count),
        way,
      }
    }

    trace.legs.push(leg)
    zeros = (((zeros & 1) << 1) | Int(leg.to == here)) * Int(leg.corner_count == 0)
    edge_count += Int(leg.corner_count) + 1
    here = leg.to
  }

  start_offset = cursor.get(edit @model, input, :start_offset)
  if here != start or start_offset >= edge_count { fail Unusual {} }
  trace.walks.push(Walk {
    start: u32(start),
    leg_count: u32(leg_count),
    start_offset: Int(start_offset),
  })

  trace.vertex_count += edge_count
}

// Returns the junction that has a name, after adding it if it's new.
inline fn Tracer.junction_for(edit self, name: u64) -> Size fails Unusual {
  if name == new_junction {
    if @recent_exits.size == max_items { fail Unusual {} }
    @recent_exits.push([0; recent_count])
    return @recent_exits.size - 1
  }

  @last_named = named_junction(name, @recent_exits.size, @last_named) else fail Unusual {}
  @last_named
}

inline fn Tracer.known_leg(self, from: Size, newer_exits: u64) -> Leg fails Unusual {
  exit = if newer_exits < recent_count {
    @recent_exits[from][Int(newer_exits)]
  } else {
    hint.cold_path()
    @older_exit(from, newer_exits - recent_count)
  }

  if exit == 0 { fail Unusual {} }
  arc = @arcs[exit >> 1]
  first_corner = @arcs[(exit >> 1) - 1].corners_end
  Leg {
    to: u32(from) ^ arc.ends,
    first_corner,
    corner_count: arc.corners_end - first_corner,
    way: Way.all[Int(Way.forward) + Int(exit & 1)],
  }
}

fn Tracer.older_exit(self, from: Size, newer_exits: u64) -> Exit {
  hint.no_inline()
  exits = @older_exits.get(from) else return 0
  if newer_exits < exits.size { exits[exits.size - 1 - Int(newer_exits)] } else { 0 }
}

// Returns the number of the arc's first corner.
inline fn Tracer.add_arc(edit self, from: Size, to: Size, corner_count: Size) -> u32 fails Unusual {
  arc = @arcs.size
  first_corner = @arcs[arc - 1].corners_end
  if max(arc, first_corner + corner_count) >= max_items { fail Unusual {} }
  @arcs.push(Arc { ends: u32(from ^ to), corners_end: u32(first_corner + corner_count) })
  @add_exit(from, u32(2 * arc))
  @add_exit(to, u32(2 * arc + 1))
  first_corner
}

inline fn Tracer.add_exit(edit self, junction: Size, exit: Exit) {
  edit exits = @recent_exits[junction]
  oldest = exits[3]
  exits = [exit, exits[0], exits[1], exits[2]]
  if oldest != 0 {
    hint.cold_path()
    @add_older_exit(junction, oldest)
  }
}

fn Tracer.add_older_exit(edit self, junction: Size, exit: Exit) {
  hint.no_inline()
  @older_exits.get_or_insert(junction, []).push(exit)
}

// A point's fields, for each predictor and each value of Zeros.
const blind: (Field, Field) = (:blind, :blind)
const straight: (Field, Field) = (:straight_run, :straight_miss)
const square: (Field, Field) = (:square_run, :square_miss)
const parallelogram: (Field, Field) = (:parallelogram_miss, :parallelogram_miss)

const point_fields = [
  [straight, blind, straight, blind],
  [square, blind, square, blind],
  [parallelogram, blind, square, blind],
]

inline fn Tracer.read_points(
  edit self,
  count: Size,
  first_zeros: Zeros,
  edit cursor: Cursor,
  input: [u8],
  edit trace: Trace,
) -> Way fails Unusual {
  predictor = cursor.get(edit @model, input, :predictor)
  if predictor >= Predictor.all.size { fail Unusual {} }

  var zeros: Zeros = first_zeros
  for _ in 0..count {
    (first_field, second_field) = point_fields[Int(predictor)][zeros]
    (first, second) = cursor.get_two(edit @model, input, first_field, second_field)
    if (first | second) >> 32 != 0 { fail Unusual {} }
    trace.residuals.push((u32(first), u32(second)))
    zeros = (zeros & 1) << 1
  }

  Way.all[Int(predictor)]
}
