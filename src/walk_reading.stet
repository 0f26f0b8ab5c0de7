part of walks

// The numbers describe something that can't be.
pub type BadWalk = impossible_count | unknown_junction | unknown_exit | not_closed | start_past_end

pub data Decoded {
  network: Network = Network {},

  // How many arcs used each predictor. A single edge between known junctions needs none.
  predictor_uses: [Int; 3] = [0; 3],
}

pub spec fn Decoded.is_sound(self) -> Bool { @network.is_sound() and @has_counts() }

pub spec fn Decoded.has_counts(self) -> Bool {
  (every count in @predictor_uses { count >= 0 })
    and @predictor_uses[0] + @predictor_uses[1] + @predictor_uses[2] <= @network.arc_ends.size
}

type Decoder {
  decoded: Decoded = Decoded {},
  last_start: Point = origin,
  last_named: Size = 0,

  // The legs that leave each known junction, oldest first.
  exits: List<List<Leg>> = [],
  path: List<Point> = [],  // of the arc that's being read

  // For proofs, the network that the writer is thought to have had.
  sent: ProofOnly<Network>,
}

fn unknown_network() -> ProofOnly<Network> { proof_only(Network {}) }

// No count is trusted to size a list. Each item takes at least a bit, so a false count just runs
// into the end of the stream.
//
// Each function here claims two things: what holds for any stream, and that if the stream `is_sent`
// by the writer, it gets back what that had.
pub fn read(edit reader: Reader, sent: ProofOnly<Network> = unknown_network()) -> Decoded {
  spec is_sent =
    sent.is_whole() and (old reader).has_reached([]) and old reader.plan == log_for(sent)
  claim never panics except [too_many_numbers]
  claim if succeeds {
    result.is_sound() and result.network.ring_counts.sum() == result.network.walks.count()
  }

  claim if is_sent {
    succeeds and result.network.has_walks_of(sent) and reader.has_reached(reader.plan)
  }

  var decoder = Decoder { sent }
  proof if is_sent { parcels_grow(sent, 0, sent.ring_counts.size) }
  parcel_count = read_count(edit reader, :parcel_count)
  for parcel in 0..parcel_count {
    invariant decoder.is_between_walks() and reader.plan == old reader.plan and decoder.sent == sent
    invariant decoder.network().ring_counts.sum() == decoder.network().walks.count()
    invariant if is_sent {
      decoder.is_at(reader, after_parcels(sent, parcel))
        and decoder.has_sent_walks()
        and decoder.network().ring_counts == sent.ring_counts[..parcel]
    }

    proof if is_sent {
      parcels_grow(sent, parcel + 1, parcel_count)
      prove sent.ring_counts[..parcel + 1].sum() <= sent.ring_counts.sum()
    }

    decoder.read_parcel(edit reader, proof_only(sent.ring_counts.get(parcel) else 0))
  }

  prove if is_sent {
    sent.ring_counts[..parcel_count] == sent.ring_counts
      and decoder.network().walks.count() == sent.walks.count()
  }

  prove if is_sent {
    sent.walks.items[..sent.walks.start_of(sent.walks.count())] == sent.walks.items
  }

  take decoder.decoded
}

fn read_count(edit reader: Reader, field: Field) -> Size {
  Size.of(reader.get(field)) else fail BadWalk.impossible_count
}

fn Decoder.read_parcel(edit self, edit reader: Reader, sent_count: ProofOnly<Size>) {
  spec first = old @network().walks.count()
  spec known = (old self).known(old reader.log).adding(:ring_count, u64(sent_count))
  spec next = known.after_walks(old @sent, first, sent_count)
  spec is_sent = (old self).has_sent_walks()
    and first + sent_count <= old @sent.walks.count()
    and (old reader).is_bound_for(next.log)
  proved require @is_between_walks()
  claim never panics except [too_many_numbers]
  claim reader.plan == old reader.plan and @sent == old @sent
  claim if succeeds {
    @is_between_walks()
      and @network().ring_counts == old @network().ring_counts + [@network().walks.count() - first]
  }

  claim if is_sent {
    succeeds
      and @is_at(reader, next)
      and @has_sent_walks()
      and @network().walks.count() == first + sent_count
  }

  proof walks_grow(known, @sent, first, 0, sent_count)
  ring_count = read_count(edit reader, :ring_count)
  for done in 0..ring_count {
    invariant @is_between_walks() and reader.plan == old reader.plan and @sent == old @sent
    invariant @network().walks.count() == first + done
      and @network().ring_counts == old @network().ring_counts
    invariant if is_sent {
      @is_at(reader, known.after_walks(@sent, first, done)) and @has_sent_walks()
    }

    proof if is_sent { walks_grow(known, @sent, first, done + 1, sent_count) }
    @read_walk(edit reader)
  }

  @decoded.network.ring_counts.push(ring_count)
}

fn Decoder.read_walk(edit self, edit reader: Reader) {
  spec ring = old @network().walks.count()
  spec known = (old self).known(old reader.log)
  spec next = known.after_walk(old @sent, ring)
  spec is_sent = (old self).has_sent_walks()
    and ring < old @sent.walks.count()
    and (old reader).is_bound_for(next.log)
  proved require @is_between_walks()
  claim never panics except [too_many_numbers]
  claim reader.plan == old reader.plan and @sent == old @sent
  claim if succeeds {
    @is_between_walks()
      and @network().walks.count() == ring + 1
      and @network().ring_counts == old @network().ring_counts
  }

  claim if is_sent { succeeds and @is_at(reader, next) and @has_sent_walks() }

  spec legs = legs_of(@sent, ring)
  spec started = known.after_start(@sent, ring)
  proof if is_sent {
    walk_starts(@sent, known, ring)
    legs_grow(started, @sent, legs, 0, legs.size)
  }

  start = @read_start(edit reader, proof_only(junction_on(@sent, ring, 0)))
  prove if is_sent {
    started.log == reader.log + [:number(:leg_count, u64(legs.size - 1))]
      and started.log.is_prefix_of(reader.plan)
  }

  prove if is_sent {
    reader.plan.get(reader.log.size) == started.log[reader.log.size]
  }

  last_leg = read_count(edit reader, :leg_count)
  prove if is_sent {
    @is_at(reader, started) and @network().walks.open().size == 0 and legs[..0].size == 0
  }

  prove if is_sent {
    last_leg == legs.size - 1 and start == junction_on(@sent, ring, 0)
  }

  var heading = Heading {}, junction = start, edge_count = i128(0)
  for at in 0..last_leg + 1 {
    invariant @has_arcs() and @goes_on_from(old self) and reader.plan == old reader.plan
    invariant junction < @exits.size and start < @exits.size
    invariant every leg in @network().walks.items { leg.arc < @network().arc_ends.size }
    invariant edge_count
      == path_of(@network().arcs.closed(), @network().walks.open()).size
      <= at << 56
    invariant if is_sent {
      @is_at(reader, started.after_legs(@sent, legs, at))
        and @known(reader.log).is_on(@sent, ring, at)
        and @has_sent_arcs()
        and @network().walks.open() == legs[..at]
        and heading == heading_on(@sent, legs, at)
        and junction == junction_on(@sent, ring, at)
    }

    spec before = self
    proof if is_sent {
      leg_is_next(@sent, @known(reader.log), ring, at, heading)
      legs_grow(started, @sent, legs, at + 1, legs.size)
    }

    spec sent_leg = legs.get(at) else Leg { arc: 0, is_reversed: false }
    leg = @read_leg(
      junction,
      if at == last_leg { start } else { none },
      heading,
      edit reader,
      proof_only(sent_leg),
    )
    @decoded.network.walks.push(leg)
    proof leg_is_added(before.network(), @network(), leg)
    arc = @decoded.network.arcs.group(leg.arc)
    heading = heading_after(heading, arc, leg.is_reversed)
    junction = @decoded.network.ends(leg).to
    edge_count += arc.size - 1
  }

  proof if is_sent {
    walk_ends(@sent, @known(reader.log), ring)
    sent_path_is_known(self, ring)
  }

  if junction != start { fail BadWalk.not_closed }
  start_offset = read_count(edit reader, :start_offset)
  if start_offset >= edge_count { fail BadWalk.start_past_end }
  spec walked = self
  @decoded.network.walks.close()
  @decoded.network.start_offsets.push(start_offset)
  proof walk_is_added(old self, walked, self, start_offset)
}

fn Decoder.read_start(edit self, edit reader: Reader, sent_start: ProofOnly<Size>) -> Size {
  spec next = (old self).known(old reader.log).starting_at(old @sent, sent_start)
  spec is_sent = (old self).has_sent_arcs()
    and sent_start <= old @exits.size
    and sent_start < old @sent.junctions.size
    and (old reader).is_bound_for(next.log)
  proved require @has_arcs()
  claim never panics except [too_many_numbers]
  claim reader.plan == old reader.plan and @sent == old @sent
  claim if succeeds {
    @has_arcs()
      and @goes_on_from(old self)
      and @network().walks == old @network().walks
      and result < @exits.size
  }

  claim if is_sent {
    succeeds and result == sent_start and @is_at(reader, next) and @has_sent_arcs()
  }

  start = @read_junction(:start, edit reader, sent_start) else {
    x = reader.get_signed(:jump)
    y = reader.get_signed(:jump)
    @add_junction(point_after(@last_start, prediction.Step { x, y }))
  }

  @last_start = @decoded.network.junctions[start]
  proof if is_sent {
    unreached_junction_has_no_exits(@network().arc_ends, old @exits.size)
  }

  start
}

// `end` is none unless this is the walk's last leg.
fn Decoder.read_leg(
  edit self,
  from: Size,
  end: Size?,
  heading: Heading,
  edit reader: Reader,
  sent_leg: ProofOnly<Leg>,
) -> Leg {
  spec known = (old self).known(old reader.log)
  spec next = known.after_leg(old @sent, sent_leg, heading, end is not none)
  spec ends = ends_of(old @sent.arc_ends, sent_leg)
  spec is_sent = (old self).has_sent_arcs()
    and known.awaits(old @sent, sent_leg, end is not none)
    and ends.from == from
    and (end is none or end == ends.to)
    and (old reader).is_bound_for(next.log)
  proved require @has_arcs(), from < @exits.size, (end else 0) < @exits.size
  claim never panics except [too_many_numbers]
  claim reader.plan == old reader.plan and @sent == old @sent
  claim if succeeds {
    @has_arcs()
      and @goes_on_from(old self)
      and @network().walks == old @network().walks
      and result.arc < @network().arc_ends.size
  }

  claim if is_sent {
    succeeds and result == sent_leg and @is_at(reader, next) and @has_sent_arcs()
  }

  proof if is_sent {
    leg_has_move(@sent, known, sent_leg, heading, end is not none)
  }

  reader.adapt()
  move = read_count(edit reader, :move)
  if move % 2 == 1 {
    exits = @exits[from]
    return exits.get(exits.size - 1 - move / 2) else fail BadWalk.unknown_exit
  }

  prove if is_sent {
    sent_leg.arc == known.arcs and move / 2 == @sent.arcs.closed()[known.arcs].size - 2
  }

  known_end = if end is none {
    @read_junction(:ending, edit reader, proof_only(ends.to))
  } else {
    end
  }

  @read_arc(from, known_end, move / 2, heading, edit reader)
}

// Returns none if the junction is new.
fn Decoder.read_junction(
  edit self,
  field: Field,
  edit reader: Reader,
  sent_junction: ProofOnly<Size>,
) -> Size? {
  spec next = (old self).known(old reader.log).naming(field, sent_junction)
  spec is_sent = sent_junction <= old @exits.size and (old reader).is_bound_for(next.log)
  proved require @last_named < max(@exits.size, 1)
  claim never panics except [too_many_numbers]
  claim reader.plan == old reader.plan and @last_named < max(@exits.size, 1)
  claim if succeeds {
    result is none or result == @last_named and @last_named < @exits.size
  }

  claim if is_sent {
    succeeds
      and reader.has_reached(next.log)
      and @last_named == next.last_named
      and result == if sent_junction < @exits.size { some(sent_junction) } else { none }
  }

  name = reader.get(field)
  if name == new_junction { return none }
  @last_named = named_junction(name, @exits.size, @last_named) else fail BadWalk.unknown_junction
  @last_named
}

inline fn Decoder.add_junction(edit self, point: Point) -> Size {
  @decoded.network.junctions.push(point)
  @exits.push([])
  @exits.size - 1
}

// Reads a new arc. If `end` is none, its last point is a new junction.
fn Decoder.read_arc(
  edit self,
  from: Size,
  end: Size?,
  corner_count: Size,
  heading: Heading,
  edit reader: Reader,
) -> Leg {
  spec arc = old @network().arc_ends.size
  spec points = arc_of(old @sent, arc)
  spec path = if end is none { points } else { points[..max(points.size - 1, 0)] }
  spec log = if path.size > 1 { with_points(old reader.log, heading, path) } else { old reader.log }
  spec is_sent = (old self).has_sent_arcs()
    and old @sent.arc_ends.get(arc) == Ends { from, to: end else old @exits.size }
    and corner_count == points.size - 2
    and (old reader).is_bound_for(log)
  proved require @has_arcs(), from < @exits.size, (end else 0) < @exits.size
  claim never panics except [too_many_numbers]
  claim reader.plan == old reader.plan and @sent == old @sent
  claim if succeeds {
    @has_arcs()
      and @goes_on_from(old self)
      and @network().walks == old @network().walks
      and result == Leg { arc, is_reversed: false }
      and @network().arc_ends.size == arc + 1
      and @exits.size == old @exits.size + Int(end is none)
      and @last_named == old @last_named
      and @last_start == old @last_start
  }

  claim if is_sent { succeeds and reader.has_reached(log) and @has_sent_arcs() }

  prove if is_sent { joins(@sent.junctions, @sent.arc_ends[arc], points) }
  @path.clear()
  @path.push(@decoded.network.junctions[from])

  count = corner_count + Int(end is none)
  if count > 0 {
    predictor = corners.read(edit reader, heading, count, edit @path, proof_only(path))
    @decoded.predictor_uses[Int(predictor)] += 1
  }

  if end is some(known) { @path.push(@decoded.network.junctions[known]) }
  prove if is_sent { @path == points }
  @decoded.network.arcs.extend(@path)
  @decoded.network.arcs.close()
  to = end else @add_junction(@path[@path.size - 1])

  leg = Leg { arc: @decoded.network.arc_ends.size, is_reversed: false }
  @decoded.network.arc_ends.push(Ends { from, to })
  @exits[from].push(leg)
  @exits[to].push(leg.reversed())
  proof if is_sent {
    one_more_arc(@sent.arc_ends, arc)
    unreached_junction_has_no_exits(old @network().arc_ends, old @exits.size)
    prove @network().arc_ends == @sent.arc_ends[..arc + 1]
      and old @network().arc_ends == @sent.arc_ends[..arc]
  }

  leg
}
