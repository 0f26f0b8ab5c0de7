// The first stage of packing, once the junctions are known. It cuts rings into walks by the rules
// of cutting.stet and walk_writing.stet, and lists the numbers that the stream has to hold.
import hint
import leb128
import /src/entropy_coding { Field }
import /src/prediction { step_between }
import /src/survey { Point }
import /src/walks { junction_name, new_junction }
import ./learning { Token, stand_for, token_of }
import ./regions { Region }
import ./seams { Link, Seams }
import ./spots { Spot, Stride, origin, point_near }

// The numbers for some whole parcels.
pub data Script {
  parcel_count: Size = 0,
  vertex_count: Size = 0,

  // An item in the field `predictor` stands for a whole arc's points, and has twice their count.
  items: List<Item> = [],

  // For each such item, the two steps before the arc, and then the step to each of its points.
  strides: List<Stride> = [],
}

// A number of up to 54 bits and its field. Its lowest bit and its field are where they are in a
// token, and the rest of it is above them.
pub type Item = u64

// A token has 4 bits for its field, above 7 for its class. A class's lowest bit is the number's.
const token_width = 11
const field_mask = u64(0b1111 << 7)
const lowest_bit = u64(1)

pub inline fn item_of(field: Field, number: u64) -> Item {
  claim stand_for(token_for(result), half_of(result), field, number)
  claim every other: Field { is_in(result, other) == (other == field) }

  ((number >> 1) << token_width) | u64(token_of(field, 0)) | (number & lowest_bit)
}

pub inline fn is_in(item: Item, field: Field) -> Bool {
  item & field_mask == u64(token_of(field, 0))
}

pub inline fn half_of(item: Item) -> u64 { item >> token_width }

// The rest of the class comes from the number's width, as in `class_of`.
pub inline fn token_for(item: Item) -> Token {
  Int(item & (field_mask | lowest_bit)) | (2 * half_of(item).bit_width())
}

pub inline fn Script.put(edit self, field: Field, number: u64) {
  @items.push(item_of(field, number))
}

pub fn Script.clear(edit self) {
  (@parcel_count, @vertex_count) = (0, 0)
  @items.clear()
  @strides.clear()
}

// An exit is known by its first step. Few junctions have more than are kept here.
data Junction { exits: [Stride; kept_exits], exit_count: u32, number: u32 }
const kept_exits = 4
const no_exit = Int.min_value()  // longer than any step
const unnumbered = u32.max_value()
const unreached = Junction { exits: [no_exit; kept_exits], exit_count: 0, number: unnumbered }

// A vertex's mark is twice its place in `junctions`, plus 1 if it's a junction. Place 0 stands for
// all that don't have one of their own yet.
type Mark = u32

pub type Cutter {
  // The regions that are left, last first, and the next parcel and ring in the one that's next.
  pub regions: List<Frozen<Region>> = [],
  parcel: Size = 0,
  ring: Size = 0,
  has_started: Bool = false,
  marks: List<Mark> = [],

  // After place 0 come the seams, and then the junctions of this region alone.
  junctions: List<Junction>,
  is_seam_junction: List<Bool>,

  // The ordinal of each exit that a junction doesn't keep, by the junction's number.
  later_exits: Map<(u32, Stride), u32> = Map(),
  numbered: Size = 0,
  last_named: Size = 0,
  last_start: Point = origin,

  // The ring that's being cut, twice over, so that a walk from any start is one stretch of it.
  path: List<Spot> = [],
  stops: List<Stop> = [],
}

// A junction on a ring, and its position in `path`.
data Stop { at: u32, vertex: u32 }

// `path` has room for this many spots before the ring, to stand for the steps before a walk.
pub const lead = 2

pub fn Cutter.new(seams: Seams) -> Cutter {
  Cutter {
    junctions: List.filled(1 + seams.is_junction.size, unreached),
    is_seam_junction: seams.is_junction,
  }
}

// Replaces `script` with the next parcels, until it has `size` of them or of their vertices.
pub fn Cutter.cut(edit self, seams: Seams, size: Size, edit script: Script) {
  require size > 0

  script.clear()
  if not replace(edit @has_started, true) {
    script.put(:parcel_count, u64(@regions.sum(region => region.ring_counts.size)))
  }

  while not script.is_full(size) and @regions.pop() is some(region) {
    if @parcel == 0 {
      @enter(region, seams.links[seams.links.size - 1 - @regions.size])
    }

    @cut_parcels(region, size, edit script)
    if @parcel < region.ring_counts.size {
      @regions.push(region)
    } else {
      (@parcel, @ring) = (0, 0)
    }
  }
}

inline fn Script.is_full(self, size: Size) -> Bool { max(@parcel_count, @vertex_count) >= size }

simd fn Cutter.cut_parcels(edit self, region: Region, size: Size, edit script: Script) {
  for ring_count in region.ring_counts[@parcel..] {
    if script.is_full(size) { break }
    script.put(:ring_count, ring_count)
    for _ in 0..ring_count {
      (start, end) = region.bounds(@ring)
      @cut_ring(region, region.vertices[start..end], edit script)
      script.vertex_count += end - start
      @ring += 1
    }

    script.parcel_count += 1
    @parcel += 1
  }
}

simd fn Cutter.enter(edit self, region: Region, links: [Link]) {
  @junctions.truncate(1 + @is_seam_junction.size)
  @marks.clear()
  for is_junction in region.is_junction { @marks.push(u32(is_junction)) }
  for link in links {
    @marks[link.vertex] = 2 * (link.seam + 1) + u32(@is_seam_junction[link.seam])
  }
}

inline fn Cutter.cut_ring(edit self, region: Region, ring: [u32], edit script: Script) {
  size = ring.size
  if @stops.size < size {
    hint.cold_path()
    @stops.grow_to(size, Stop { at: 0, vertex: 0 })
    @path.grow_to(lead + 2 * size, 0)
  }

  for at, vertex in ring {
    @path[lead + at] = region.spots[vertex]
    @path[lead + at + size] = region.spots[vertex]
  }

  var stop_count = @list_stops(ring)
  if stop_count == 0 {
    // A ring that meets no other, such as a lone building's, still needs somewhere to start. If it
    // goes round more than once, it stops there each time.
    @make_junction(ring[0])
    stop_count = @list_stops(ring)
  }

  var stop = @best_start(stop_count)
  first = Int(@stops[stop].at)

  // Steps from before a walk's start count as zero, so the two spots before it become the start
  // too. The walk doesn't need them, since it reaches those vertices in the ring's second copy.
  @path[first - 1] = @path[first]
  @path[first - 2] = @path[first]

  start = point_near(region.anchor, @path[first])
  if @name(:start, @stops[stop].vertex, edit script) {
    jump = step_between(@last_start, start)
    script.put(:jump, leb128.zigzag(jump.x))
    script.put(:jump, leb128.zigzag(jump.y))
  }

  @last_start = start
  script.put(:leg_count, u64(stop_count - 1))

  var at = first, from = @marks[@stops[stop].vertex] >> 1
  for legs_left in reverse 0..stop_count {
    // The last stop is followed by stop 0. Once the walk has gone round like that, its stops are no
    // longer after `first`, and it finds them in the ring's second copy.
    stop = (stop + 1) & mask_if_negative(stop + 1 - stop_count)
    next = @stops[stop]
    end = next.at + (size & mask_if_negative(Int(next.at) - first - 1))

    stride = @path[at + 1] -% @path[at]
    ordinal = @exit_ordinal(from, stride)
    exit_count = @junctions[from].exit_count
    if ordinal < exit_count {
      script.put(:move, u64(2 * (exit_count - 1 - ordinal) + 1))
    } else {
      script.put(:move, u64(2 * (end - at - 1)))
      has_new_end = legs_left > 0 and @name(:ending, next.vertex, edit script)
      put_points(@path, at, end - at - 1 + Int(has_new_end), edit script)
      @add_exit(from, stride)
      @add_exit(@marks[next.vertex] >> 1, @path[end - 1] -% @path[end])
    }

    (at, from) = (end, @marks[next.vertex] >> 1)
  }

  script.put(:start_offset, u64(if first == lead { 0 } else { size + lead - first }))
}

// Returns all ones for a negative number, and otherwise zero. It takes the place of a branch that
// the processor couldn't predict, since a walk may start anywhere on its ring.
inline fn mask_if_negative(number: Int) -> Int { number >> 63 }

// Puts each visit of a ring to a junction at the start of `stops`, and returns how many there are.
inline fn Cutter.list_stops(edit self, ring: [u32]) -> Size {
  var count: Size = 0
  for at, vertex in ring {
    @stops[count] = Stop { at: u32(lead + at), vertex }
    count += Int(@marks[vertex] & 1)
  }

  count
}

inline fn Cutter.make_junction(edit self, vertex: u32) {
  if @marks[vertex] != 0 { @is_seam_junction[(@marks[vertex] >> 1) - 1] = true }
  @marks[vertex] |= 1
}

// Returns the first stop that has a known arc after a new one, or else the first that an arc has
// reached, or else the first.
inline fn Cutter.best_start(self, stop_count: Size) -> Size {
  var best = Int.max_value(), follows_new_arc = false
  for index, stop in @stops[..stop_count] {
    place = @marks[stop.vertex] >> 1
    junction = @junctions[place]
    is_known = @exit_ordinal(place, @path[stop.at + 1] -% @path[stop.at]) < junction.exit_count
    rank = 2 - Int(junction.number != unnumbered) - Int(is_known & follows_new_arc)
    best = min(best, (rank << 32) | index)
    follows_new_arc = not is_known
  }

  best & 0xffff_ffff
}

// Returns how many exits of a junction are older than the one that begins with a step. If there's
// no such exit, the result is at least the junction's count of them.
inline fn Cutter.exit_ordinal(self, place: u32, stride: Stride) -> Int {
  junction = @junctions[place]
  var matches: u32 = 0
  for at in 0..kept_exits {
    matches |= if junction.exits[at] == stride { u32(1) << at } else { 0 }
  }

  if junction.exit_count > kept_exits and matches == 0 {
    hint.cold_path()
    return @later_ordinal(junction, stride)
  }

  matches.trailing_zeros()
}

fn Cutter.later_ordinal(self, junction: Junction, stride: Stride) -> Int {
  hint.no_inline()
  @later_exits.get((junction.number, stride)) else junction.exit_count
}

inline fn Cutter.add_exit(edit self, place: u32, stride: Stride) {
  edit junction = @junctions[place]
  ordinal = junction.exit_count
  junction.exit_count += 1
  if ordinal < kept_exits {
    junction.exits[ordinal] = stride
  } else {
    hint.cold_path()
    @add_later_exit(junction.number, stride, ordinal)
  }
}

// Both ends of a repeated point's arc begin with the same step, and the first one is taken.
fn Cutter.add_later_exit(edit self, number: u32, stride: Stride, ordinal: u32) {
  hint.no_inline()
  _ = @later_exits.get_or_insert((number, stride), ordinal)
}

// Lists a junction's name. Returns true if it's new, so that its position has to follow.
inline fn Cutter.name(edit self, field: Field, vertex: u32, edit script: Script) -> Bool {
  place = @marks[vertex] >> 1
  number = @junctions[place].number
  if number != unnumbered {
    script.put(field, junction_name(number, @numbered, @last_named))
    @last_named = number
    return false
  }

  if place == 0 {
    @marks[vertex] = u32(2 * @junctions.size + 1)
    @junctions.push(Junction { ..unreached, number: u32(@numbered) })
  } else {
    @junctions[place].number = u32(@numbered)
  }

  script.put(field, new_junction)
  @numbered += 1
  true
}

// Lists the `count` points that follow a position in a path.
inline fn put_points(path: [Spot], at: Size, count: Size, edit script: Script) {
  if count == 0 { return }
  script.put(:predictor, u64(2 * count))
  for step in at - lead..at + count { script.strides.push(path[step + 1] -% path[step]) }
}
