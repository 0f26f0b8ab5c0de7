part of network

// How many junctions some arcs have reached, and how many arcs some legs have.
pub spec fn junctions_in(arc_ends: [Ends]) -> Int {
  claim result >= 0 and every ends in arc_ends { ends.from < result and ends.to < result }

  last = arc_ends.last() else return 0
  max(junctions_in(arc_ends[..arc_ends.size - 1]), max(last.from, last.to) + 1)
}

pub spec fn arcs_in(legs: [Leg]) -> Int {
  claim result >= 0 and every leg in legs { leg.arc < result }

  last = legs.last() else return 0
  max(arcs_in(legs[..legs.size - 1]), last.arc + 1)
}

pub spec fn are_ends_in_order(arc_ends: [Ends]) -> Bool {
  last = arc_ends.last() else return true
  earlier = arc_ends[..arc_ends.size - 1]
  are_ends_in_order(earlier)
    and last.from <= junctions_in(earlier)
    and last.to <= max(junctions_in(earlier), last.from + 1)
}

pub spec fn are_legs_in_order(legs: [Leg]) -> Bool {
  last = legs.last() else return true
  earlier = legs[..legs.size - 1]
  are_legs_in_order(earlier) and last.arc < arcs_in(earlier) + Int(not last.is_reversed)
}

pub spec fn ends_of(arc_ends: [Ends], leg: Leg) -> Ends {
  ends = arc_ends.get(leg.arc) else Ends { from: 0, to: 0 }
  if leg.is_reversed { Ends { from: ends.to, to: ends.from } } else { ends }
}

// Whether some legs lead from one junction to another.
pub spec fn lead(arc_ends: [Ends], legs: [Leg], from: Int, to: Int) -> Bool {
  legs.size > 0
    and ends_of(arc_ends, legs[0]).from == from
    and ends_of(arc_ends, legs[legs.size - 1]).to == to
    and (every leg in legs { leg.arc < arc_ends.size })
    and every at in 1..legs.size {
      ends_of(arc_ends, legs[at - 1]).to == ends_of(arc_ends, legs[at]).from
    }
}

pub spec fn is_round(arc_ends: [Ends], legs: [Leg]) -> Bool {
  legs.size > 0
    and lead(arc_ends, legs, ends_of(arc_ends, legs[0]).from, ends_of(arc_ends, legs[0]).from)
}

pub spec fn joins(junctions: [Point], ends: Ends, arc: [Point]) -> Bool {
  ends.from < junctions.size
    and ends.to < junctions.size
    and arc.size >= 2
    and arc[0] == junctions[ends.from]
    and arc[arc.size - 1] == junctions[ends.to]
}

// Whether a network is numbered and joined up as a file needs it to be.
pub spec fn Network.is_in_order(self) -> Bool {
  @is_sound()
    and are_ends_in_order(@arc_ends)
    and junctions_in(@arc_ends) == @junctions.size
    and are_legs_in_order(@walks.items)
    and arcs_in(@walks.items) == @arc_ends.size
    and (every arc, ends in @arc_ends { joins(@junctions, ends, @arcs.closed()[arc]) })
    and every legs in @walks.closed() { is_round(@arc_ends, legs) }
}

pub proof fn more_arcs_keep_path(arcs: [[Point]], more: [[Point]], legs: [Leg]) {
  require arcs.is_prefix_of(more), every leg in legs { leg.arc < arcs.size }
  decreases legs.size
  claim path_of(more, legs) == path_of(arcs, legs)

  if legs.size > 0 { more_arcs_keep_path(arcs, more, legs[..legs.size - 1]) }
}

// Whether a network has all that another does, and perhaps more arcs and legs after those.
pub spec fn Network.extends(self, earlier: Network) -> Bool {
  earlier.arcs.closed().is_prefix_of(@arcs.closed())
    and earlier.arc_ends.is_prefix_of(@arc_ends)
    and earlier.walks.closed().is_prefix_of(@walks.closed())
    and earlier.start_offsets.is_prefix_of(@start_offsets)
}

pub proof fn walk_is_kept(earlier: Network, later: Network, index: Int) {
  require earlier.is_sound(), later.extends(earlier), 0 <= index < earlier.walks.count()

  spec legs = earlier.walks.closed()[index]
  claim path_of(later.arcs.closed(), legs) == path_of(earlier.arcs.closed(), legs)
  claim later.ring(index) == earlier.ring(index)
  claim if is_round(earlier.arc_ends, legs) { is_round(later.arc_ends, legs) }

  more_arcs_keep_path(earlier.arcs.closed(), later.arcs.closed(), legs)
}

// Whether a network is in order, and each of its walks is in a parcel.
pub spec fn Network.is_whole(self) -> Bool {
  @is_in_order() and @ring_counts.sum() == @walks.count() and @walks.open().size == 0
}

pub spec fn Network.has_walks_of(self, other: Network) -> Bool {
  @arcs.closed() == other.arcs.closed()
    and @walks.closed() == other.walks.closed()
    and @start_offsets == other.start_offsets
    and @ring_counts == other.ring_counts
}
