part of walks

// What the reader will know by this point in the stream.
type Encoder {
  last_start: Point = origin,
  last_named: Size = 0,

  // How many exits each known junction has, and which of them the ends of each known arc are.
  exit_counts: List<Size> = [],
  exits: List<Exits> = [],
}

data Exits { forward: Size, backward: Size }

pub fn write(network: Network, edit writer: Writer) {
  var encoder = Encoder {}, ring = 0
  writer.put(:parcel_count, u64(network.ring_counts.size))
  for ring_count in network.ring_counts {
    writer.put(:ring_count, u64(ring_count))
    for _ in 0..ring_count {
      encoder.write_walk(network, ring, edit writer)
      ring += 1
    }
  }
}

fn Encoder.write_walk(edit self, network: Network, ring: Int, edit writer: Writer) {
  legs = network.walks.group(ring)
  start = network.ends(legs[0]).from
  if @write_junction(:start, start, edit writer) {
    jump = step_between(@last_start, network.junctions[start])
    writer.put_signed(:jump, jump.x)
    writer.put_signed(:jump, jump.y)
  }

  @last_start = network.junctions[start]
  writer.put(:leg_count, u64(legs.size - 1))

  var heading = Heading {}
  for at, leg in legs {
    writer.adapt()
    if leg.arc < @exits.size {
      @write_exit(network, leg, edit writer)
    } else {
      @write_arc(network, leg.arc, heading, at == legs.size - 1, edit writer)
    }

    follow(edit heading, network, leg)
  }

  writer.put(:start_offset, u64(network.start_offsets[ring]))
}

// Returns true if the junction is new, so that its position has to follow.
fn Encoder.write_junction(edit self, field: Field, junction: Size, edit writer: Writer) -> Bool {
  if junction == @exit_counts.size {
    writer.put(field, new_junction)
    @exit_counts.push(0)
    return true
  }

  writer.put(field, junction_name(junction, @exit_counts.size, @last_named))
  @last_named = junction
  false
}

// An odd move takes a known arc, and counts back from the junction's newest exit.
fn Encoder.write_exit(self, network: Network, leg: Leg, edit writer: Writer) {
  exits = @exits[leg.arc]
  exit = if leg.is_reversed { exits.backward } else { exits.forward }
  newer_exits = @exit_counts[network.ends(leg).from] - 1 - exit
  writer.put(:move, u64(2 * newer_exits + 1))
}

// An even move takes a new arc, and counts the corners between its ends.
fn Encoder.write_arc(
  edit self,
  network: Network,
  arc: Size,
  heading: Heading,
  is_last_leg: Bool,
  edit writer: Writer,
) {
  points = network.arcs.group(arc)
  ends = network.arc_ends[arc]
  writer.put(:move, u64(2 * (points.size - 2)))

  has_new_end = not is_last_leg and @write_junction(:ending, ends.to, edit writer)
  path = if has_new_end { points } else { points[..points.size - 1] }
  if path.size > 1 { corners.write(edit writer, heading, path) }

  forward = @add_exit(ends.from)
  backward = @add_exit(ends.to)
  @exits.push(Exits { forward, backward })
}

fn Encoder.add_exit(edit self, junction: Size) -> Size {
  @exit_counts[junction] += 1
  @exit_counts[junction] - 1
}
