part of walks

// The numbers describe something that can't be.
pub type BadWalk = impossible_count | unknown_junction | unknown_exit | not_closed | start_past_end

pub data Decoded {
  network: Network = Network {},

  // How many arcs used each predictor. A single edge between known junctions needs none.
  predictor_uses: [Int; 3] = [0; 3],
}

type Decoder {
  decoded: Decoded = Decoded {},
  last_start: Point = origin,
  last_named: Size = 0,

  // The legs that leave each known junction, oldest first.
  exits: List<List<Leg>> = [],
  path: List<Point> = [],  // of the arc that's being read
}

// No count is trusted to size a list. Each item takes at least a bit, so a false count just runs
// into the end of the stream.
pub fn read(edit reader: Reader) -> Decoded {
  var decoder = Decoder {}
  for _ in 0..read_count(edit reader, :parcel_count) {
    ring_count = read_count(edit reader, :ring_count)
    for _ in 0..ring_count { decoder.read_walk(edit reader) }
    decoder.decoded.network.ring_counts.push(ring_count)
  }

  take decoder.decoded
}

fn read_count(edit reader: Reader, field: Field) -> Size {
  Size.of(reader.get(field)) else fail BadWalk.impossible_count
}

fn Decoder.read_walk(edit self, edit reader: Reader) {
  start = @read_junction(:start, edit reader) else {
    x = reader.get_signed(:jump)
    y = reader.get_signed(:jump)
    @add_junction(point_after(@last_start, prediction.Step { x, y }))
  }

  @last_start = @decoded.network.junctions[start]
  last_leg = read_count(edit reader, :leg_count)

  var heading = Heading {}, junction = start, edge_count = i128(0)
  for at in 0..=last_leg {
    reader.adapt()
    move = read_count(edit reader, :move)
    leg = if move % 2 == 1 {
      exits = @exits[junction]
      exits.get(exits.size - 1 - move / 2) else fail BadWalk.unknown_exit
    } else {
      end = if at == last_leg { start } else { @read_junction(:ending, edit reader) }
      @read_arc(junction, end, move / 2, heading, edit reader)
    }

    edit network = @decoded.network
    network.walks.push(leg)
    heading = heading_after(heading, network.arcs.group(leg.arc), leg.is_reversed)
    junction = network.ends(leg).to
    edge_count += network.arcs.group(leg.arc).size - 1
  }

  if junction != start { fail BadWalk.not_closed }
  start_offset = read_count(edit reader, :start_offset)
  if start_offset >= edge_count { fail BadWalk.start_past_end }
  @decoded.network.walks.close()
  @decoded.network.start_offsets.push(start_offset)
}

// Returns none if the junction is new.
fn Decoder.read_junction(edit self, field: Field, edit reader: Reader) -> Size? {
  name = reader.get(field)
  if name == new_junction { return none }
  @last_named = named_junction(name, @exits.size, @last_named) else fail BadWalk.unknown_junction
  @last_named
}

fn Decoder.add_junction(edit self, point: Point) -> Size {
  @decoded.network.junctions.push(point)
  @exits.push([])
  @exits.size - 1
}

// Reads a new arc. If `end` is none, its last point is a new junction.
fn Decoder.read_arc(
  edit self,
  from: Size,
  end: Size?,
  corner_count: Size,
  heading: Heading,
  edit reader: Reader,
) -> Leg {
  @path.clear()
  @path.push(@decoded.network.junctions[from])

  count = corner_count + Int(end is none)
  if count > 0 {
    predictor = corners.read(edit reader, heading, count, edit @path, proof_only([]))
    @decoded.predictor_uses[Int(predictor)] += 1
  }

  if end is some(known) { @path.push(@decoded.network.junctions[known]) }
  @decoded.network.arcs.extend(@path)
  @decoded.network.arcs.close()
  to = end else @add_junction(@path[@path.size - 1])

  leg = Leg { arc: @decoded.network.arc_ends.size, is_reversed: false }
  @decoded.network.arc_ends.push(Ends { from, to })
  @exits[from].push(leg)
  @exits[to].push(leg.reversed())
  leg
}
