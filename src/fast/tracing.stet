// The first stage of unpacking. It reads the stream and follows the walks from junction to
// junction, but leaves all geometry to plotting.stet, so that the two can run on different cores.
//
// A point's fields depend on whether the two steps before it are zero. In any file that `pack`
// writes, a step is zero only if it's a whole arc from a junction to itself. This stage assumes so,
// and the next one checks it.
import hint
import leb128
import /src/entropy_coding { Field, too_many_numbers }
import /src/prediction { Predictor, Step }
import /src/walks { named_junction, new_junction }
import ./giving_up { GaveUp }
import ./reading { Cursor, Model, Position, quick_bits, window_bits }

// The fast path numbers junctions, arcs and corners in 32 bits.
pub const max_items = 1 << 30

// Some whole parcels. Each list has the items of all of them, in order.
pub data Trace {
  ring_counts: List<u32> = [],
  walks: List<Walk> = [],
  legs: List<Leg> = [],

  // The way to each start that's a new junction, and the two zigzagged numbers of each new point.
  jumps: List<Step> = [],
  residuals: List<(u32, u32)> = [],
  vertex_count: Size = 0,
}

pub data Walk { start: u32, last_leg: u32, start_offset: u32 }

// The corners of all arcs are numbered together, in the order of the stream.
pub data Leg { to: u32, first_corner: u32, corner_count: u32, way: Way }

// A new arc has its predictor here, and a known one has its direction.
pub type Way = straight | square | parallelogram | forward | backward

pub fn Trace.clear(edit self) {
  @ring_counts.clear()
  @walks.clear()
  @legs.clear()
  @jumps.clear()
  @residuals.clear()
  @vertex_count = 0
}

// `ends` is the exclusive or of the junctions at an arc's ends, so either one gives the other. Its
// corners start where those of the arc before it end.
data Arc { ends: u32, corners_end: u32 }

// An exit is twice its arc's number, plus 1 if it's reversed. Arc 0 is a dummy, so 0 is no exit.
type Exit = u32
const recent_count = 4

type Graph {
  last_named: Size = 0,
  arcs: List<Arc> = [Arc { ends: 0, corners_end: 0 }],

  // Each junction's latest exits, newest first. Few have any more, which are kept oldest first.
  recent_exits: List<[Exit; recent_count]> = [],
  older_exits: Map<u32, List<Exit>> = Map(),
}

// Whether each exit leads along a known arc to a known junction.
spec fn Graph.is_sound(self) -> Bool {
  0 < @arcs.size <= max_items
    and @recent_exits.size <= max_items
    and (every arc in 1..@arcs.size {
      @arcs[arc - 1].corners_end <= @arcs[arc].corners_end < max_items
    })
    and (every junction, exits in @recent_exits {
      every exit in exits { @is_exit(junction, exit) }
    })
    and every junction, exits in @older_exits {
      every exit in exits { @is_exit(junction, exit) }
    }
}

spec fn Graph.is_exit(self, junction: Int, exit: Exit) -> Bool {
  exit < 2
    or exit / 2 < @arcs.size and u32.wrap(junction) ^ @arcs[exit / 2].ends < @recent_exits.size
}

pub type Tracer {
  model: Box<Model>,
  pub readonly position: Position = 0,
  parcels_left: u64? = none,  // until their count has been read
  graph: Graph = Graph {},
}
  claim @graph.is_sound()

pub fn Tracer.new() -> Tracer { Tracer { model: Model.new() } }

pub fn Tracer.has_read_all(self) -> Bool { @parcels_left == 0 }

// Whether all the parcels have been read, and only the padding is left.
pub fn Tracer.is_at_end(self, input: [u8]) -> Bool {
  claim never panics

  padding = 8 * input.size - @position
  @has_read_all()
    and 0 <= padding < 8
    and (padding == 0 or input[input.size - 1].trailing_zeros() >= padding)
}

// Drops the bytes that have been read from the front of the input.
pub fn Tracer.drop_read_bytes(edit self, edit input: List<u8>) {
  require @position <= 8 * input.size
  claim never panics

  input.remove_range(0, @position / 8)
  @position %= 8
}

// Replaces `trace` with the next parcels. It stops after `max_parcels`, or once it has enough
// vertices.
pub fn Tracer.read(
  edit self,
  input: [u8],
  max_parcels: Size,
  enough_vertices: Size,
  edit trace: Trace,
) fails GaveUp {
  claim never panics except [too_many_numbers]
  claim if succeeds { @position <= 8 * input.size }

  trace.clear()
  left = @parcels_left else @read_parcel_count(input)
  count = Int(min(left, u64(max_parcels)))
  @position = read_parcels(
    @position,
    edit @model.value,
    input,
    count,
    enough_vertices,
    edit @graph,
    edit trace,
  )
  @parcels_left = left - u64(trace.ring_counts.size)
}

fn Tracer.read_parcel_count(edit self, input: [u8]) -> u64 fails GaveUp {
  var cursor = Cursor.at(0)
  cursor.refill(input)
  count = cursor.get_wide(edit @model, input, :parcel_count)
  @position = cursor.position
  count
}

// Returns the position after the parcels.
simd fn read_parcels(
  start: Position,
  edit model: Model,
  input: [u8],
  max_parcels: Size,
  enough_vertices: Size,
  edit graph: Graph,
  edit trace: Trace,
) -> Position fails GaveUp {
  proved require graph.is_sound()
  claim never panics except [too_many_numbers]
  claim graph.is_sound()
  claim if succeeds {
    result <= 8 * input.size and trace.ring_counts.size <= old trace.ring_counts.size + max_parcels
  }

  var cursor = Cursor.at(start)
  cursor.refill(input)
  for parcel in 0..max_parcels {
    invariant cursor.holds(input, window_bits) and graph.is_sound()
    invariant trace.ring_counts.size == old trace.ring_counts.size + parcel

    ring_count = cursor.get(edit model, input, :ring_count)
    if ring_count == 0 { cursor.refill(input) }
    for ring in 0..ring_count {
      invariant graph.is_sound()
      invariant cursor.holds(
        input,
        if ring == 0 < ring_count { window_bits - quick_bits(:ring_count) } else { window_bits },
      )

      read_walk(edit cursor, edit model, input, edit graph, edit trace)
      cursor.refill(input)
    }

    trace.ring_counts.push(ring_count)
    if trace.vertex_count >= enough_vertices { break }
  }

  cursor.position
}

inline fn read_walk(
  edit cursor: Cursor,
  edit model: Model,
  input: [u8],
  edit graph: Graph,
  edit trace: Trace,
) fails GaveUp {
  proved require cursor.holds(input, quick_bits(:start) + quick_bits(:leg_count)), graph.is_sound()
  claim never panics except [too_many_numbers]
  claim graph.is_sound()

  name = cursor.get(edit model, input, :start)
  start = graph.junction_for(name)
  if name == new_junction {
    cursor.refill(input)
    x = leb128.from_zigzag(cursor.get_wide(edit model, input, :jump))
    y = leb128.from_zigzag(cursor.get_wide(edit model, input, :jump))
    trace.jumps.push(Step { x, y })
    cursor.refill(input)
  }

  last_leg = cursor.get(edit model, input, :leg_count)

  // `edge_count - blind_at` is how many steps there have been since one that was zero.
  var here = start, edge_count = 0, blind_at = 0
  for legs_left in reverse 0..Int(last_leg) + 1 {
    invariant 0 <= blind_at <= edge_count <= (last_leg + 1 - legs_left) * max_items

    model.adapt()
    cursor.refill(input)
    move = cursor.get(edit model, input, :move)
    leg = if move & 1 == 1 {
      graph.known_leg(here, move >> 1)
    } else {
      corner_count = move >> 1
      ending = if legs_left == 0 { none } else { cursor.get(edit model, input, :ending) }

      to = if ending is some(known) { graph.junction_for(known) } else { start }
      first_corner = graph.add_arc(here, to, corner_count)
      count = corner_count + u32(ending == new_junction)
      way = if count == 0 {
        :straight
      } else {
        read_points(edit cursor, edit model, input, count, edge_count - blind_at, edit trace)
      }

      Leg { to, first_corner, corner_count, way }
    }

    trace.legs.push(leg)
    edge_count += Int(leg.corner_count) + 1
    if (leg.to ^ here) | leg.corner_count == 0 {
      hint.cold_path()
      blind_at = edge_count
    }

    here = leg.to
  }

  cursor.refill(input)
  start_offset = cursor.get(edit model, input, :start_offset)
  if here != start or start_offset >= edge_count { fail GaveUp {} }
  if trace.vertex_count + edge_count >= max_items { fail GaveUp {} }
  trace.walks.push(Walk { start, last_leg, start_offset })
  trace.vertex_count += edge_count
}

// A point's fields, for each predictor, after 0, 1, and 2 or more steps that aren't zero.
const blind: (Field, Field) = (:blind, :blind)
const straight: (Field, Field) = (:straight_run, :straight_miss)
const square: (Field, Field) = (:square_run, :square_miss)
const parallelogram: (Field, Field) = (:parallelogram_miss, :parallelogram_miss)

const point_fields = [
  [blind, straight, straight],
  [blind, square, square],
  [blind, square, parallelogram],
]

inline fn read_points(
  edit cursor: Cursor,
  edit model: Model,
  input: [u8],
  count: u32,
  steps_before: Int,
  edit trace: Trace,
) -> Way fails GaveUp {
  proved require cursor.holds(input, quick_bits(:predictor)), 0 <= steps_before <= 1 << 62
  claim never panics except [too_many_numbers]

  predictor = cursor.get(edit model, input, :predictor)
  if predictor >= Predictor.all.size { fail GaveUp {} }

  for steps in steps_before..steps_before + count {
    (first_field, second_field) = point_fields[predictor][min(steps, 2)]
    cursor.refill(input)
    first = cursor.get(edit model, input, first_field)
    second = cursor.get(edit model, input, second_field)
    trace.residuals.push((first, second))
  }

  Way.all[predictor]
}

// Returns the junction that has a name, after adding it if it's new.
inline fn Graph.junction_for(edit self, name: u32) -> u32 fails GaveUp {
  proved require @is_sound()
  claim never panics
  claim @is_sound()
    and @recent_exits.size >= old @recent_exits.size
    and (fails or result < @recent_exits.size)

  known = @recent_exits.size
  if known >= max_items { fail GaveUp {} }
  if name == new_junction {
    @recent_exits.push([0; recent_count])
    return u32(known)
  }

  @last_named = named_junction(name, known, @last_named) else fail GaveUp {}
  u32(@last_named)
}

inline fn Graph.known_leg(self, from: u32, newer_exits: u32) -> Leg fails GaveUp {
  proved require @is_sound(), from < @recent_exits.size
  claim never panics
  claim if succeeds {
    result.to < @recent_exits.size and result.corner_count < max_items
  }

  exit = if newer_exits < recent_count {
    @recent_exits[from][newer_exits]
  } else {
    hint.cold_path()
    @older_exit(from, newer_exits - recent_count)
  }

  if exit < 2 { fail GaveUp {} }
  arc = @arcs[exit >> 1]
  first_corner = @arcs[(exit >> 1) - 1].corners_end
  Leg {
    to: from ^ arc.ends,
    first_corner,
    corner_count: arc.corners_end - first_corner,
    way: Way.all[Int(Way.forward) + Int(exit & 1)],
  }
}

fn Graph.older_exit(self, from: u32, newer_exits: u32) -> Exit {
  claim never panics
  claim if @is_sound() { @is_exit(from, result) }

  hint.no_inline()
  exits = @older_exits.get(from) else return 0
  exits.get(exits.size - 1 - newer_exits) else 0
}

// Returns the number of the arc's first corner.
inline fn Graph.add_arc(edit self, from: u32, to: u32, corner_count: u32) -> u32 fails GaveUp {
  proved require @is_sound(), max(from, to) < @recent_exits.size
  claim never panics
  claim @is_sound()
    and @recent_exits.size == old @recent_exits.size
    and (fails or corner_count < max_items)

  arc = @arcs.size
  first_corner = @arcs[arc - 1].corners_end
  corners_end = Int(first_corner) + corner_count
  if arc >= max_items or corners_end >= max_items { fail GaveUp {} }
  @arcs.push(Arc { ends: from ^ to, corners_end: u32(corners_end) })
  @add_exit(from, u32(2 * arc))
  @add_exit(to, u32(2 * arc + 1))
  first_corner
}

inline fn Graph.add_exit(edit self, junction: u32, exit: Exit) {
  proved require @is_sound(), junction < @recent_exits.size, @is_exit(junction, exit)
  claim never panics
  claim @is_sound() and @recent_exits.size == old @recent_exits.size

  if @recent_exits[junction][3] != 0 {
    hint.cold_path()
    @keep_oldest_exit(junction)
  }

  edit exits = @recent_exits[junction]
  exits = [exit, exits[0], exits[1], exits[2]]
}

fn Graph.keep_oldest_exit(edit self, junction: u32) {
  proved require @is_sound(), junction < @recent_exits.size
  claim never panics
  claim @is_sound()

  hint.no_inline()
  @older_exits.get_or_insert(junction, []).push(@recent_exits[junction][3])
}
