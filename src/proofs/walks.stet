part of walks

// The numbers that FORMAT.md gives for a network.
pub spec fn log_for(network: Network) -> [Event] {
  after_parcels(network, network.ring_counts.size).log
}

// The numbers so far, and what both sides know by then.
spec data Known { log: List<Event>, junctions: Int, arcs: Int, last_named: Int, last_start: Point }

spec fn Known.adding(self, field: Field, number: u64) -> Known {
  Known { ..self, log: @log + [:number(field, number)] }
}

spec fn after_parcels(network: Network, count: Int) -> Known {
  if not 0 < count <= network.ring_counts.size {
    return Known {
      log: [:number(:parcel_count, u64(network.ring_counts.size))],
      junctions: 0,
      arcs: 0,
      last_named: 0,
      last_start: origin,
    }
  }

  ring_count = network.ring_counts[count - 1]
  after_parcels(network, count - 1)
    .adding(:ring_count, u64(ring_count))
    .after_walks(network, network.ring_counts[..count - 1].sum(), ring_count)
}

spec fn Known.after_walks(self, network: Network, first: Int, count: Int) -> Known {
  if count <= 0 {
    self
  } else {
    @after_walks(network, first, count - 1).after_walk(network, first + count - 1)
  }
}

spec fn Known.after_walk(self, network: Network, ring: Int) -> Known {
  legs = legs_of(network, ring)
  @after_start(network, ring)
    .after_legs(network, legs, legs.size)
    .adding(:start_offset, u64(network.start_offsets.get(ring) else 0))
}

spec fn Known.after_start(self, network: Network, ring: Int) -> Known {
  @starting_at(network, junction_on(network, ring, 0))
    .adding(:leg_count, u64.wrap(legs_of(network, ring).size - 1))
}

spec fn Known.starting_at(self, network: Network, start: Size) -> Known {
  claim @log.is_prefix_of(result.log)

  point = network.junctions.get(start) else origin
  jump = step_between(@last_start, point)
  named = Known { ..@naming(:start, start), last_start: point }
  if start < @junctions {
    named
  } else {
    named.adding(:jump, leb128.zigzag(jump.x)).adding(:jump, leb128.zigzag(jump.y))
  }
}

spec fn Known.naming(self, field: Field, junction: Size) -> Known {
  if junction < @junctions <= 1 << 56 and 0 <= @last_named < @junctions {
    Known {
      ..@adding(field, junction_name(junction, @junctions, @last_named)),
      last_named: junction,
    }
  } else {
    Known { ..@adding(field, new_junction), junctions: @junctions + 1 }
  }
}

spec fn Known.after_legs(self, network: Network, legs: [Leg], count: Int) -> Known {
  if not 0 < count <= legs.size { return self }
  @after_legs(network, legs, count - 1)
    .after_leg(network, legs[count - 1], heading_on(network, legs, count - 1), count == legs.size)
}

spec fn Known.after_leg(
  self,
  network: Network,
  leg: Leg,
  heading: Heading,
  is_last: Bool,
) -> Known {
  claim @log.is_prefix_of(result.log)

  adapted = Known { ..self, log: @log + [:adapt] }
  if leg.arc < @arcs {
    adapted.adding(:move, exit_move(network.arc_ends, @arcs, leg))
  } else {
    adapted.after_arc(network, leg.arc, heading, is_last)
  }
}

spec fn Known.after_arc(
  self,
  network: Network,
  arc: Size,
  heading: Heading,
  is_last: Bool,
) -> Known {
  points = arc_of(network, arc)
  to = network.arc_ends.get(arc)?.to else 0
  moved = @adding(:move, u64.wrap(2 * (points.size - 2)))
  named = if is_last { moved } else { moved.naming(:ending, to) }
  path = if named.junctions > @junctions { points } else { points[..max(points.size - 1, 0)] }
  Known {
    ..named,
    arcs: @arcs + 1,
    log: if path.size > 1 { with_points(named.log, heading, path) } else { named.log },
  }
}

spec fn exit_move(arc_ends: [Ends], known_arcs: Int, leg: Leg) -> u64 {
  exits = exits_of(arc_ends[..known_arcs.clamp(0, arc_ends.size)], ends_of(arc_ends, leg).from)
  u64.wrap(2 * (exits.size - 1 - older_exits(arc_ends, leg)) + 1)
}

// The legs that leave a junction, oldest first.
spec fn exits_of(arc_ends: [Ends], junction: Int) -> [Leg] {
  claim result.size <= 2 * arc_ends.size

  if not 0 < arc_ends.size <= 1 << 56 { return [] }
  arc = arc_ends.size - 1
  exits_of(arc_ends[..arc], junction) + new_exits(arc_ends[arc], arc, junction)
}

spec fn new_exits(ends: Ends, arc: Size, junction: Int) -> [Leg] {
  (if ends.from == junction { [Leg { arc, is_reversed: false }] } else { [] })
    + if ends.to == junction { [Leg { arc, is_reversed: true }] } else { [] }
}

spec fn older_exits(arc_ends: [Ends], leg: Leg) -> Int {
  ends = ends_of(arc_ends, leg)
  exits_of(arc_ends[..min(leg.arc, arc_ends.size)], ends.from).size
    + Int(leg.is_reversed and ends.from == ends.to)
}

spec fn legs_of(network: Network, ring: Int) -> [Leg] {
  if 0 <= ring < network.walks.count() { network.walks.closed()[ring] } else { [] }
}

spec fn arc_of(network: Network, arc: Int) -> [Point] {
  if 0 <= arc < network.arcs.count() { network.arcs.closed()[arc] } else { [] }
}

// The junction that a walk has reached after some legs.
spec fn junction_on(network: Network, ring: Int, count: Int) -> Size {
  legs = legs_of(network, ring)
  if legs.size == 0 { return 0 }
  ends_of(network.arc_ends, legs[if 0 <= count < legs.size { count } else { 0 }]).from
}

spec fn heading_on(network: Network, legs: [Leg], count: Int) -> Heading {
  if not 0 < count <= legs.size or arc_of(network, legs[count - 1].arc).size < 2 {
    return Heading {}
  }

  heading_after(
    heading_on(network, legs, count - 1),
    network.arcs.group(legs[count - 1].arc),
    legs[count - 1].is_reversed,
  )
}

// Whether the arcs that are known are those of the first `count` legs of all walks.
spec fn Known.has_arcs_of(self, network: Network, count: Int) -> Bool {
  0 <= count <= network.walks.items.size
    and @arcs == arcs_in(network.walks.items[..count]) <= network.arc_ends.size
    and @junctions <= network.junctions.size
    and 0 <= @last_named < max(@junctions, 1)
}

spec fn Known.is_between(self, network: Network, ring: Int) -> Bool {
  0 <= ring <= network.walks.count()
    and @has_arcs_of(network, network.walks.start_of(ring))
    and @junctions == junctions_in(network.arc_ends[..@arcs])
}

spec fn Known.is_on(self, network: Network, ring: Int, at: Int) -> Bool {
  @has_arcs_of(network, network.walks.start_of(ring) + at)
    and junction_on(network, ring, 0) < @junctions
    and @junctions
      == max(junctions_in(network.arc_ends[..@arcs]), junction_on(network, ring, at) + 1)
    and (at == 0 or @junctions == junctions_in(network.arc_ends[..@arcs]))
}

spec fn Known.awaits_arc(self, network: Network, arc: Int, is_last: Bool) -> Bool {
  arc == @arcs
    and 0 <= arc < network.arc_ends.size
    and 0 <= @last_named < @junctions <= network.junctions.size
    and network.arc_ends[arc].from < @junctions
    and network.arc_ends[arc].to < @junctions + Int(not is_last)
}

spec fn Known.awaits(self, network: Network, leg: Leg, is_last: Bool) -> Bool {
  leg.arc < @arcs <= network.arc_ends.size
    or not leg.is_reversed and @awaits_arc(network, leg.arc, is_last)
}

proof fn earlier_legs_are_in_order(legs: [Leg], count: Int) {
  require are_legs_in_order(legs), 0 <= count <= legs.size
  decreases legs.size - count
  claim are_legs_in_order(legs[..count]) and arcs_in(legs[..count]) <= arcs_in(legs)

  if count < legs.size { earlier_legs_are_in_order(legs, count + 1) }
}

proof fn earlier_ends_are_in_order(arc_ends: [Ends], count: Int) {
  require are_ends_in_order(arc_ends), 0 <= count <= arc_ends.size
  decreases arc_ends.size - count
  claim are_ends_in_order(arc_ends[..count])
    and junctions_in(arc_ends[..count]) <= junctions_in(arc_ends)

  if count < arc_ends.size { earlier_ends_are_in_order(arc_ends, count + 1) }
}

proof fn leg_is_in_order(network: Network, ring: Int, at: Int) {
  require network.is_in_order(), 0 <= at < legs_of(network, ring).size

  spec leg = legs_of(network, ring)[at]
  spec count = network.walks.start_of(ring) + at
  spec arcs = arcs_in(network.walks.items[..count])
  spec junctions = junctions_in(network.arc_ends[..arcs])
  spec ends = ends_of(network.arc_ends, leg)
  claim count < network.walks.items.size
    and leg.arc < network.arc_ends.size
    and arcs <= network.arc_ends.size
  claim leg.arc < arcs + Int(not leg.is_reversed)
    and arcs_in(network.walks.items[..count + 1]) == max(arcs, leg.arc + 1)
  claim ends.from == junction_on(network, ring, at)
    and ends.to == junction_on(network, ring, at + 1)
  claim max(ends.from, ends.to) < network.junctions.size and junctions <= network.junctions.size
  claim if leg.arc < arcs {
    max(ends.from, ends.to) < junctions
  } else {
    ends.from <= junctions
      and ends.to <= max(junctions, ends.from + 1)
      and junctions_in(network.arc_ends[..arcs + 1]) == max(junctions, max(ends.from, ends.to) + 1)
  }

  earlier_legs_are_in_order(network.walks.items, count + 1)
  if leg.arc < arcs {} else { earlier_ends_are_in_order(network.arc_ends, arcs + 1) }
}

proof fn walk_starts(network: Network, known: Known, ring: Int) {
  require network.is_in_order(), 0 <= ring < network.walks.count(), known.is_between(network, ring)
  claim legs_of(network, ring).size > 0 and junction_on(network, ring, 0) <= known.junctions
  claim junction_on(network, ring, 0) < network.junctions.size
  claim known.after_start(network, ring).is_on(network, ring, 0)

  leg_is_in_order(network, ring, 0)
}

proof fn leg_is_next(network: Network, known: Known, ring: Int, at: Int, heading: Heading) {
  spec legs = legs_of(network, ring)

  require network.is_in_order(), 0 <= at < legs.size, known.is_on(network, ring, at)

  claim known.awaits(network, legs[at], at == legs.size - 1)
    and arc_of(network, legs[at].arc).size >= 2
  claim ends_of(network.arc_ends, legs[at])
    == Ends { from: junction_on(network, ring, at), to: junction_on(network, ring, at + 1) }
  claim known.after_leg(network, legs[at], heading, at == legs.size - 1)
    .is_on(network, ring, at + 1)

  leg_is_in_order(network, ring, at)
}

proof fn walk_ends(network: Network, known: Known, ring: Int) {
  require legs_of(network, ring).size > 0, known.is_on(network, ring, legs_of(network, ring).size)
  claim known.is_between(network, ring + 1)
}

proof fn one_more_arc(arc_ends: [Ends], arc: Size) {
  require arc < arc_ends.size <= 1 << 56
  claim every junction: Int {
    exits_of(arc_ends[..arc + 1], junction)
      == exits_of(arc_ends[..arc], junction) + new_exits(arc_ends[arc], arc, junction)
  }
}

proof fn unreached_junction_has_no_exits(arc_ends: [Ends], junction: Int) {
  require every ends in arc_ends { ends.from < junction and ends.to < junction }
  decreases arc_ends.size
  claim exits_of(arc_ends, junction).size == 0

  if arc_ends.size > 0 {
    unreached_junction_has_no_exits(arc_ends[..arc_ends.size - 1], junction)
  }
}

spec fn Encoder.known(self, log: [Event]) -> Known {
  Known {
    log,
    junctions: @exit_counts.size,
    arcs: @exits.size,
    last_named: @last_named,
    last_start: @last_start,
  }
}

spec fn Encoder.has_exits(self, network: Network) -> Bool {
  @exits.size <= network.arc_ends.size
    and (every ends in network.arc_ends[..@exits.size] {
      ends.from < @exit_counts.size and ends.to < @exit_counts.size
    })
    and (every junction, count in @exit_counts {
      count == exits_of(network.arc_ends[..@exits.size], junction).size
    })
    and every arc, exits in @exits {
      exits.forward == older_exits(network.arc_ends, Leg { arc, is_reversed: false })
        and exits.backward == older_exits(network.arc_ends, Leg { arc, is_reversed: true })
    }
}

proof fn new_junctions_have_no_exits(network: Network, before: Encoder, encoder: Encoder) {
  require before.has_exits(network), encoder.exits == before.exits
  require encoder.exit_counts == before.exit_counts
    or encoder.exit_counts == before.exit_counts + [0]
  claim encoder.has_exits(network)

  unreached_junction_has_no_exits(network.arc_ends[..before.exits.size], before.exit_counts.size)
}
