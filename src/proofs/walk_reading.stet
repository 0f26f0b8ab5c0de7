part of walks

// The first few hold for any stream, even a damaged one.
spec fn Decoder.network(self) -> Network { @decoded.network }

spec fn Decoder.has_arcs(self) -> Bool {
  network = @network()
  @exits.size == network.junctions.size
    and @last_named < max(@exits.size, 1)
    and @decoded.has_counts()
    and network.arcs.count() == network.arc_ends.size
    and network.arcs.open().size == 0
    and (every arc in network.arcs.closed() { arc.size >= 2 })
    and (every ends in network.arc_ends { ends.from < @exits.size and ends.to < @exits.size })
    and every exits in @exits {
      every leg in exits { leg.arc < network.arc_ends.size }
    }
}

spec fn Decoder.is_between_walks(self) -> Bool {
  @has_arcs() and @network().is_sound() and @network().walks.open().size == 0
}

spec fn Decoder.goes_on_from(self, earlier: Decoder) -> Bool {
  (network, before) = (@network(), earlier.network())
  @sent == earlier.sent
    and network.extends(before)
    and network.walks.closed() == before.walks.closed()
    and network.start_offsets == before.start_offsets
    and network.ring_counts == before.ring_counts
    and @exits.size >= earlier.exits.size
}

spec fn Decoder.known(self, log: [Event]) -> Known {
  Known {
    log,
    junctions: @exits.size,
    arcs: @network().arc_ends.size,
    last_named: @last_named,
    last_start: @last_start,
  }
}

spec fn Decoder.is_at(self, reader: Reader, known: Known) -> Bool {
  reader.is_on_plan() and @known(reader.log) == known
}

spec fn Decoder.has_sent_arcs(self) -> Bool {
  network = @network()
  @sent.is_in_order()
    and network.junctions.is_prefix_of(@sent.junctions)
    and network.arc_ends.is_prefix_of(@sent.arc_ends)
    and network.arcs.closed().is_prefix_of(@sent.arcs.closed())
    and every junction, exits in @exits { exits == exits_of(network.arc_ends, junction) }
}

spec fn Decoder.has_sent_walks(self) -> Bool {
  network = @network()
  @has_sent_arcs()
    and network.walks.closed().is_prefix_of(@sent.walks.closed())
    and network.start_offsets.is_prefix_of(@sent.start_offsets)
    and @known([]).is_between(@sent, network.walks.count())
}

proof fn legs_grow(known: Known, network: Network, legs: [Leg], fewer: Int, count: Int) {
  require 0 <= fewer <= count <= legs.size
  decreases count
  claim known.after_legs(network, legs, fewer).log
    .is_prefix_of(known.after_legs(network, legs, count).log)

  if fewer < count { legs_grow(known, network, legs, fewer, count - 1) }
}

proof fn walks_grow(known: Known, network: Network, first: Int, fewer: Int, count: Int) {
  require 0 <= fewer <= count
  decreases count
  claim known.after_walks(network, first, fewer).log
    .is_prefix_of(known.after_walks(network, first, count).log)

  if fewer < count {
    walks_grow(known, network, first, fewer, count - 1)
    legs = legs_of(network, first + count - 1)
    legs_grow(
      known.after_walks(network, first, count - 1).after_start(network, first + count - 1),
      network,
      legs,
      0,
      legs.size,
    )
  }
}

proof fn parcels_grow(network: Network, fewer: Int, count: Int) {
  require 0 <= fewer <= count <= network.ring_counts.size
  decreases count
  claim after_parcels(network, fewer).log.is_prefix_of(after_parcels(network, count).log)

  if fewer < count {
    parcels_grow(network, fewer, count - 1)
    ring_count = network.ring_counts[count - 1]
    walks_grow(
      after_parcels(network, count - 1).adding(:ring_count, u64(ring_count)),
      network,
      network.ring_counts[..count - 1].sum(),
      0,
      ring_count,
    )
  }
}

proof fn exit_is_listed(arc_ends: [Ends], known_arcs: Int, leg: Leg) {
  require leg.arc < known_arcs <= arc_ends.size <= 1 << 56
  decreases known_arcs
  claim exits_of(arc_ends[..known_arcs], ends_of(arc_ends, leg).from)
      .get(older_exits(arc_ends, leg))
    == leg

  if leg.arc < known_arcs - 1 { exit_is_listed(arc_ends, known_arcs - 1, leg) }
}

proof fn leg_has_move(network: Network, known: Known, leg: Leg, heading: Heading, is_last: Bool) {
  require network.is_in_order(), known.awaits(network, leg, is_last)

  spec exits = exits_of(network.arc_ends[..known.arcs], ends_of(network.arc_ends, leg).from)
  spec move = if leg.arc < known.arcs {
    exit_move(network.arc_ends, known.arcs, leg)
  } else {
    u64.wrap(2 * (arc_of(network, leg.arc).size - 2))
  }

  spec log = known.after_leg(network, leg, heading, is_last).log
  claim (known.log + [:adapt] + [:number(:move, move)]).is_prefix_of(log) and move <= 1 << 56
  claim if leg.arc < known.arcs {
    move % 2 == 1 and exits.get(exits.size - 1 - move / 2) == leg
  } else {
    move == 2 * (arc_of(network, leg.arc).size - 2)
  }

  if leg.arc < known.arcs { exit_is_listed(network.arc_ends, known.arcs, leg) }
}

proof fn leg_is_added(earlier: Network, network: Network, leg: Leg) {
  require earlier.arcs.closed().is_prefix_of(network.arcs.closed()),
    leg.arc < network.arcs.count(),
    network.arcs.closed()[leg.arc].size >= 2
  require every walked in earlier.walks.items { walked.arc < earlier.arcs.count() }
  require network.walks.open() == earlier.walks.open() + [leg]
  claim path_of(network.arcs.closed(), network.walks.open()).size
    == path_of(earlier.arcs.closed(), earlier.walks.open()).size
      + network.arcs.closed()[leg.arc].size
      - 1

  more_arcs_keep_path(earlier.arcs.closed(), network.arcs.closed(), earlier.walks.open())
}

proof fn sent_path_is_known(decoder: Decoder, ring: Int) {
  spec network = decoder.network()

  require decoder.has_arcs(),
    decoder.has_sent_arcs(),
    0 <= ring < decoder.sent.walks.count(),
    network.walks.open() == legs_of(decoder.sent, ring)
  require every leg in network.walks.items { leg.arc < network.arc_ends.size }

  claim decoder.sent.start_offsets[ring] < path_of(network.arcs.closed(), network.walks.open()).size

  more_arcs_keep_path(network.arcs.closed(), decoder.sent.arcs.closed(), network.walks.open())
}

proof fn walk_is_added(first: Decoder, walked: Decoder, decoder: Decoder, offset: Size) {
  spec (before, network) = (walked.network(), decoder.network())

  require first.is_between_walks(), walked.has_arcs(), walked.goes_on_from(first)
  require every leg in network.walks.items { leg.arc < network.arc_ends.size }
  require network.arcs == before.arcs,
    network.arc_ends == before.arc_ends,
    network.start_offsets == before.start_offsets + [offset]
  require network.walks.closed() == before.walks.closed() + [before.walks.open()],
    offset < path_of(before.arcs.closed(), before.walks.open()).size

  claim network.is_sound()

  prove every index in 0..before.walks.count() {
    network.start_offsets[index]
      < path_of(network.arcs.closed(), network.walks.closed()[index]).size
  } by {
    walk_is_kept(first.network(), network, index)
  }
}
