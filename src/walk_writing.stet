part of walks

// What the reader will know by this point in the stream.
type Encoder {
  last_start: Point = origin,
  last_named: Size = 0,

  // How many exits each known junction has, and which of them the ends of each known arc are.
  exit_counts: List<Size> = [],
  exits: List<Exits> = [],
}

data Exits { forward: Size, backward: Size }

pub fn write(network: Network, edit writer: Writer) {
  proved require network.is_in_order(), writer.log.size == 0
  claim writer.log == log_for(network)

  var encoder = Encoder {}, ring = 0
  writer.put(:parcel_count, u64(network.ring_counts.size))
  for parcel, ring_count in network.ring_counts {
    invariant ring == network.ring_counts[..parcel].sum() and encoder.has_exits(network)
    invariant encoder.known(writer.log) == after_parcels(network, parcel)
      and encoder.known(writer.log).is_between(network, ring)

    writer.put(:ring_count, u64(ring_count))
    spec (known, first) = (encoder.known(writer.log), ring)
    for done in 0..ring_count {
      invariant ring == first + done and encoder.has_exits(network)
      invariant encoder.known(writer.log) == known.after_walks(network, first, done)
        and encoder.known(writer.log).is_between(network, ring)

      encoder.write_walk(network, ring, edit writer)
      ring += 1
    }
  }
}

fn Encoder.write_walk(edit self, network: Network, ring: Int, edit writer: Writer) {
  require 0 <= ring < network.walks.count()
  spec known = (old self).known(old writer.log)
  proved require network.is_in_order(), @has_exits(network), known.is_between(network, ring)
  claim @has_exits(network) and @known(writer.log) == known.after_walk(network, ring)
  claim @known(writer.log).is_between(network, ring + 1)

  legs = network.walks.group(ring)
  start = network.ends(legs[0]).from
  proof walk_starts(network, known, ring)
  if @write_junction(:start, start, edit writer) {
    jump = step_between(@last_start, network.junctions[start])
    writer.put_signed(:jump, jump.x)
    writer.put_signed(:jump, jump.y)
  }

  @last_start = network.junctions[start]
  writer.put(:leg_count, u64(legs.size - 1))

  spec started = known.after_start(network, ring)
  prove @known(writer.log) == started
  proof new_junctions_have_no_exits(network, old self, self)
  var heading = Heading {}
  for at, leg in legs {
    invariant @has_exits(network) and heading == heading_on(network, legs, at)
    invariant @known(writer.log) == started.after_legs(network, legs, at)
      and @known(writer.log).is_on(network, ring, at)

    proof leg_is_next(network, @known(writer.log), ring, at, heading)
    writer.adapt()
    if leg.arc < @exits.size {
      @write_exit(network, leg, edit writer)
    } else {
      @write_arc(network, leg.arc, heading, at == legs.size - 1, edit writer)
    }

    heading = heading_after(heading, network.arcs.group(leg.arc), leg.is_reversed)
  }

  proof walk_ends(network, @known(writer.log), ring)
  writer.put(:start_offset, u64(network.start_offsets[ring]))
}

// Returns true if the junction is new, so that its position has to follow.
fn Encoder.write_junction(edit self, field: Field, junction: Size, edit writer: Writer) -> Bool {
  claim result == (junction == old @exit_counts.size) and @exits == old @exits
  claim @exit_counts == if result { old @exit_counts + [0] } else { old @exit_counts }
  claim @known(writer.log) == (old self).known(old writer.log).naming(field, junction)

  if junction == @exit_counts.size {
    writer.put(field, new_junction)
    @exit_counts.push(0)
    return true
  }

  writer.put(field, junction_name(junction, @exit_counts.size, @last_named))
  @last_named = junction
  false
}

// An odd move takes a known arc, and counts back from the junction's newest exit.
fn Encoder.write_exit(self, network: Network, leg: Leg, edit writer: Writer) {
  proved require @has_exits(network)
  claim writer.log
    == old writer.log + [:number(:move, exit_move(network.arc_ends, @exits.size, leg))]

  exits = @exits[leg.arc]
  exit = if leg.is_reversed { exits.backward } else { exits.forward }
  newer_exits = @exit_counts[network.ends(leg).from] - 1 - exit
  writer.put(:move, u64(2 * newer_exits + 1))
}

// An even move takes a new arc, and counts the corners between its ends.
fn Encoder.write_arc(
  edit self,
  network: Network,
  arc: Size,
  heading: Heading,
  is_last_leg: Bool,
  edit writer: Writer,
) {
  spec known = (old self).known(old writer.log)
  proved require network.is_in_order(),
    @has_exits(network),
    known.awaits_arc(network, arc, is_last_leg)
  claim @has_exits(network)
    and @known(writer.log) == known.after_arc(network, arc, heading, is_last_leg)

  points = network.arcs.group(arc)
  ends = network.arc_ends[arc]
  writer.put(:move, u64(2 * (points.size - 2)))

  has_new_end = not is_last_leg and @write_junction(:ending, ends.to, edit writer)
  path = if has_new_end { points } else { points[..points.size - 1] }
  if path.size > 1 { corners.write(edit writer, heading, path) }

  proof { new_junctions_have_no_exits(network, old self, self) }

  forward = @add_exit(ends.from)
  backward = @add_exit(ends.to)
  @exits.push(Exits { forward, backward })
}

fn Encoder.add_exit(edit self, junction: Size) -> Size {
  @exit_counts[junction] += 1
  @exit_counts[junction] - 1
}
