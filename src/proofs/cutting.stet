part of cutting

data Ground { places: List<Point>, roles: List<Role> }

// Where on its ring a walk starts, and how many edges it has taken.
spec data Progress { start: Int, done: Int }

spec fn are_distinct(places: [Point]) -> Bool {
  every a in 0..places.size {
    every b in 0..a { places[a] != places[b] }
  }
}

spec fn placed(places: [Point], vertices: [Vertex]) -> [Point] {
  claim result.size == vertices.size
  claim every at, vertex in vertices { vertex >= places.size or result[at] == places[vertex] }

  vertices.map(vertex => places.get(vertex) else Point { x: 0, y: 0 })
}

// Whether every ring that visits a vertex passes between these two, and all three differ.
spec fn passes(roles: [Role], previous: Int, vertex: Int, next: Int) -> Bool {
  roles.get(vertex) is some(:between(low, high))
    and low == min(previous, next)
    and high == max(previous, next)
    and previous != next
    and previous != vertex
    and next != vertex
}

spec fn place_of(at: Int, size: Int) -> Int {
  if at >= size { at - size } else { at }
}

spec fn has_role(roles: [Role], ring: [Vertex], at: Int) -> Bool {
  require 0 <= at < ring.size

  roles.get(ring[at]) is some(:junction)
    or passes(
      roles,
      ring[if at == 0 { ring.size - 1 } else { at - 1 }],
      ring[at],
      ring[place_of(at + 1, ring.size)],
    )
}

spec fn has_roles(roles: [Role], ring: [Vertex]) -> Bool {
  ring.size > 0 and every at in 0..ring.size { has_role(roles, ring, at) }
}

// A visit can only turn a vertex that has a role into a junction.
spec fn keep(roles: [Role], earlier: [Role]) -> Bool {
  roles.size == earlier.size and every vertex, role in earlier {
    role is :unvisited or roles[vertex] == role or roles[vertex] is :junction
  }
}

// A route goes from a junction to a junction, and through each other vertex as all rings do.
spec fn is_route(roles: [Role], is_junction: [Bool], route: [Vertex]) -> Bool {
  route.size >= 2
    and (every vertex in route { vertex < is_junction.size })
    and is_junction[route[0]]
    and is_junction[route[route.size - 1]]
    and every at in 1..route.size - 1 {
      is_junction[route[at]] or passes(roles, route[at - 1], route[at], route[at + 1])
    }
}

spec fn is_arc(roles: [Role], is_junction: [Bool], path: [Vertex]) -> Bool {
  is_route(roles, is_junction, path) and every at in 1..path.size - 1 { not is_junction[path[at]] }
}

spec fn route_from(ring: [Vertex], start: Int) -> [Vertex] {
  claim if 0 <= start < ring.size {
    result.size == ring.size + 1
      and every at in 0..ring.size + 1 { result[at] == ring[place_of(start + at, ring.size)] }
  }

  if 0 <= start < ring.size { ring[start..] + ring[..start + 1] } else { [] }
}

proof fn arc_reverses(roles: [Role], is_junction: [Bool], path: [Vertex]) {
  require is_arc(roles, is_junction, path)
  claim is_arc(roles, is_junction, path.reversed())
}

// A route that has an arc's first edge has the whole arc.
proof fn route_follows_arc(
  roles: [Role],
  is_junction: [Bool],
  route: [Vertex],
  at: Int,
  path: [Vertex],
  last: Int,
) {
  require is_route(roles, is_junction, route),
    is_arc(roles, is_junction, path),
    0 <= at < route.size - 1
  require route[at] == path[0], route[at + 1] == path[1], 0 < last < path.size
  decreases last
  claim at + last < route.size and every k in 0..last + 1 { route[at + k] == path[k] }

  if last > 1 {
    route_follows_arc(roles, is_junction, route, at, path, last - 1)
  }
}

// Two arcs that take an edge the same way have the same first edge.
proof fn arcs_start_alike(
  roles: [Role],
  is_junction: [Bool],
  first: [Vertex],
  k: Int,
  second: [Vertex],
  m: Int,
) {
  require is_arc(roles, is_junction, first),
    is_arc(roles, is_junction, second),
    0 <= k < first.size - 1,
    0 <= m < second.size - 1
  require first[k] == second[m], first[k + 1] == second[m + 1]
  decreases k
  claim k == m and first[0] == second[0] and first[1] == second[1]

  if k > 0 and m > 0 {
    arcs_start_alike(roles, is_junction, first, k - 1, second, m - 1)
  }
}

// An arc that went back along one of its edges would have a spike or a repeated point inside it.
proof fn arc_never_turns_back(roles: [Role], is_junction: [Bool], path: [Vertex], k: Int, m: Int) {
  require is_arc(roles, is_junction, path), 0 <= k < m < path.size - 1
  decreases m - k
  claim path[k] != path[m + 1] or path[k + 1] != path[m]

  if m > k + 2 { arc_never_turns_back(roles, is_junction, path, k + 1, m - 1) }
}

spec fn is_same_edge(first: [Vertex], k: Int, second: [Vertex], m: Int) -> Bool {
  0 <= k < first.size - 1
    and 0 <= m < second.size - 1
    and (first[k] == second[m] and first[k + 1] == second[m + 1]
      or first[k] == second[m + 1] and first[k + 1] == second[m])
}

spec fn have_each_edge_once(paths: [[Vertex]]) -> Bool {
  opaque
  every a, first in paths {
    every b, second in paths {
      every k in 0..first.size - 1 {
        every m in 0..second.size - 1 { not is_same_edge(first, k, second, m) or a == b and k == m }
      }
    }
  }
}

proof fn shared_edge_means_same_start(
  roles: [Role],
  is_junction: [Bool],
  first: [Vertex],
  k: Int,
  second: [Vertex],
  m: Int,
) {
  require is_arc(roles, is_junction, first),
    is_arc(roles, is_junction, second),
    is_same_edge(first, k, second, m)
  claim first[0] == second[0] and first[1] == second[1]
    or first[0] == second[second.size - 1] and first[1] == second[second.size - 2]
  claim first != second or k == m

  if first[k] == second[m] and first[k + 1] == second[m + 1] {
    arcs_start_alike(roles, is_junction, first, k, second, m)
  } else {
    arc_reverses(roles, is_junction, second)
    arcs_start_alike(roles, is_junction, first, k, second.reversed(), second.size - 2 - m)
    if first == second and k != m {
      arc_never_turns_back(roles, is_junction, first, min(k, m), max(k, m))
    }
  }
}

proof fn new_arc_has_new_edges(
  roles: [Role],
  is_junction: [Bool],
  paths: [[Vertex]],
  path: [Vertex],
) {
  require have_each_edge_once(paths), is_arc(roles, is_junction, path)
  require every other in paths {
    is_arc(roles, is_junction, other)
      and (path[0] != other[0] or path[1] != other[1])
      and (path[0] != other[other.size - 1] or path[1] != other[other.size - 2])
  }

  claim have_each_edge_once(paths + [path])

  prove every other in paths {
    every k in 0..path.size - 1 {
      every m in 0..other.size - 1 {
        not is_same_edge(path, k, other, m) and not is_same_edge(other, m, path, k)
      }
    }
  } by {
    if is_same_edge(path, k, other, m) {
      shared_edge_means_same_start(roles, is_junction, path, k, other, m)
    }
  }

  prove every k in 0..path.size - 1 {
    every m in 0..path.size - 1 { not is_same_edge(path, k, path, m) or k == m }
  }
}

spec fn Cutter.is_route(self, route: [Vertex]) -> Bool {
  is_route(@ground.roles, @is_junction, route)
}

spec fn Cutter.has_junction_at(self, ring: [Vertex], at: Int) -> Bool {
  0 <= at < ring.size and @is_junction.get(ring[at]) == true
}

spec fn Cutter.course(self, leg: Leg) -> [Vertex] {
  require leg.arc < @paths.size

  if leg.is_reversed { @paths[leg.arc].reversed() } else { @paths[leg.arc] }
}

spec fn Cutter.leaves_by(self, leg: Leg, from: Int, next: Int) -> Bool {
  if leg.arc >= @paths.size or @paths[leg.arc].size < 2 { return false }
  path = @paths[leg.arc]
  if leg.is_reversed {
    path[path.size - 1] == from and path[path.size - 2] == next
  } else {
    path[0] == from and path[1] == next
  }
}

spec fn Cutter.has_arc(self, arc: Int) -> Bool {
  if not 0 <= arc < min(@paths.size, min(@network.arc_ends.size, @network.arcs.count())) {
    return false
  }

  (path, ends) = (@paths[arc], @network.arc_ends[arc])
  is_arc(@ground.roles, @is_junction, path)
    and @network.arcs.closed()[arc] == placed(@ground.places, path)
    and @junction_numbers.get(path[0]) == some(some(ends.from))
    and @junction_numbers.get(path[path.size - 1]) == some(some(ends.to))
    and @legs_by_edge.has((path[0], path[1]))
    and @legs_by_edge.has((path[path.size - 1], path[path.size - 2]))
}

// All that holds of the arcs and the junctions.
spec fn Cutter.has_arcs(self) -> Bool {
  @is_junction.size == @junction_numbers.size == @ground.places.size == @ground.roles.size
    and are_distinct(@ground.places)
    and @paths.size == @network.arc_ends.size == @network.arcs.count()
    and @network.arcs.open().size == 0
    and (every arc in 0..@paths.size { @has_arc(arc) })
    and (every vertex, known in @junction_numbers {
      if known is some(number) { @network.junctions.get(number) == @ground.places[vertex] }
    })
    and (every edge, leg in @legs_by_edge { @leaves_by(leg, edge.0, edge.1) })
    and have_each_edge_once(@paths)
    and are_ends_in_order(@network.arc_ends)
    and junctions_in(@network.arc_ends) == @network.junctions.size
}

spec fn Cutter.is_sound(self) -> Bool {
  @has_arcs()
    and are_legs_in_order(@network.walks.items)
    and arcs_in(@network.walks.items) == @paths.size
}

spec fn Cutter.is_between_rings(self) -> Bool {
  @is_sound() and @network.is_in_order() and @network.walks.open().size == 0
}

// Whether only arcs, junctions and legs of an unfinished walk have been added.
spec fn Cutter.goes_on_from(self, earlier: Cutter) -> Bool {
  @ground == earlier.ground
    and @is_junction == earlier.is_junction
    and @network.extends(earlier.network)
    and @network.walks.closed() == earlier.network.walks.closed()
    and @network.start_offsets == earlier.network.start_offsets
    and @network.ring_counts == earlier.network.ring_counts
}

spec fn Cutter.keeps_numbers(self, earlier: Cutter) -> Bool {
  @junction_numbers.size == earlier.junction_numbers.size
    and every vertex, known in earlier.junction_numbers {
      known is none or @junction_numbers[vertex] == known
    }
}

spec fn Cutter.has_new_arc(self, earlier: Cutter, leg: Leg) -> Bool {
  @goes_on_from(earlier)
    and @keeps_numbers(earlier)
    and @network.walks == earlier.network.walks
    and leg.arc == earlier.paths.size == @paths.size - 1
    and not leg.is_reversed
}

// Whether the unfinished walk has the first `done` edges of a route.
spec fn Cutter.has_walked(self, route: [Vertex], done: Int) -> Bool {
  legs = @network.walks.open()
  @is_route(route)
    and 0 <= done < route.size
    and @is_junction[route[done]]
    and path_of(@network.arcs.closed(), legs) == placed(@ground.places, route[..done])
    and if done == 0 {
      legs.size == 0
    } else {
      @junction_numbers.get(route[0]) is some(some(from))
        and @junction_numbers.get(route[done]) is some(some(to))
        and lead(@network.arc_ends, legs, from, to)
    }
}

proof fn ring_is_route(cutter: Cutter, ring: [Vertex], start: Int) {
  require cutter.is_junction.size == cutter.ground.roles.size,
    has_roles(cutter.ground.roles, ring),
    cutter.has_junction_at(ring, start)
  require every vertex, role in cutter.ground.roles {
    role is not :junction or cutter.is_junction[vertex]
  }

  claim cutter.is_route(route_from(ring, start))
}

// A ring that had a vertex of an arc would follow it back to a junction.
proof fn lone_ring_misses_arc(
  roles: [Role],
  is_junction: [Bool],
  ring: [Vertex],
  at: Int,
  path: [Vertex],
  k: Int,
) {
  require is_arc(roles, is_junction, path),
    0 <= at < ring.size,
    0 <= k < path.size - 1,
    has_roles(roles, ring)
  require every vertex in ring { is_junction.get(vertex) == false }
  decreases k
  claim ring[at] != path[k]

  if k > 0 {
    lone_ring_misses_arc(
      roles,
      is_junction,
      ring,
      if at == 0 { ring.size - 1 } else { at - 1 },
      path,
      k - 1,
    )
    lone_ring_misses_arc(roles, is_junction, ring, place_of(at + 1, ring.size), path, k - 1)
  }
}

proof fn lone_ring_gets_junction(before: Cutter, cutter: Cutter, ring: [Vertex]) {
  require before.is_between_rings(), has_roles(before.ground.roles, ring)
  require every vertex in ring { before.is_junction.get(vertex) == false }
  require cutter.is_junction == before.is_junction.with_item_at(ring[0], true)
  require identical(cutter, Cutter { ..before, is_junction: cutter.is_junction })
  claim cutter.is_between_rings()

  prove every arc in 0..cutter.paths.size { cutter.has_arc(arc) } by {
    path = before.paths[arc]
    prove every k in 0..path.size - 1 { ring[0] != path[k] } by {
      lone_ring_misses_arc(before.ground.roles, before.is_junction, ring, 0, path, k)
    }
  }
}

// An edge from a junction that no arc has reached is no arc's.
proof fn missing_edge_is_new(cutter: Cutter, from: Vertex, next: Vertex) {
  require cutter.has_arcs()
  claim cutter.junction_numbers.get(from) is some(some(_))
    or not cutter.legs_by_edge.has((from, next))
}

proof fn arc_is_added(before: Cutter, cutter: Cutter, path: [Vertex], ends: Ends) {
  spec last = path.size - 1
  spec leg = Leg { arc: before.network.arc_ends.size, is_reversed: false }

  require before.has_arcs(),
    cutter.goes_on_from(before),
    cutter.keeps_numbers(before),
    cutter.paths == before.paths + [path]
  require is_arc(cutter.ground.roles, cutter.is_junction, path),
    not before.legs_by_edge.has((path[0], path[1]))
  require cutter.network.arcs.closed()
      == before.network.arcs.closed() + [placed(cutter.ground.places, path)],
    cutter.network.arcs.open().size == 0
  require cutter.network.arc_ends == before.network.arc_ends + [ends]
  require cutter.junction_numbers[path[0]] == ends.from,
    cutter.junction_numbers[path[last]] == ends.to
  require every vertex, known in cutter.junction_numbers {
    if known is some(number) {
      cutter.network.junctions.get(number) == cutter.ground.places[vertex]
    }
  }

  require ends.from <= before.network.junctions.size,
    ends.to <= max(before.network.junctions.size, ends.from + 1)
  require cutter.network.junctions.size
    == max(before.network.junctions.size, max(ends.from, ends.to) + 1)
  require every edge: (Vertex, Vertex) {
    cutter.legs_by_edge.get(edge)
      == if edge == (path[0], path[1]) {
        some(leg)
      } else if edge == (path[last], path[last - 1]) {
        some(leg.reversed())
      } else {
        before.legs_by_edge.get(edge)
      }
  }

  claim cutter.has_arcs()

  prove every arc in 0..before.paths.size { cutter.has_arc(arc) } by { prove before.has_arc(arc) }

  new_arc_has_new_edges(cutter.ground.roles, cutter.is_junction, before.paths, path)
  prove every edge, known in cutter.legs_by_edge { cutter.leaves_by(known, edge.0, edge.1) }
}

proof fn leg_is_on_route(cutter: Cutter, route: [Vertex], done: Int, leg: Leg) {
  require cutter.has_arcs(),
    cutter.is_route(route),
    0 <= done < route.size - 1,
    cutter.leaves_by(leg, route[done], route[done + 1])

  spec end = done + cutter.paths[leg.arc].size - 1
  claim done < end < route.size and cutter.is_junction[route[end]]
  claim points_of(cutter.network.arcs.closed(), leg)
    == placed(cutter.ground.places, route[done..end + 1])
  claim cutter.network.arcs.closed()[leg.arc].size == cutter.paths[leg.arc].size
  claim cutter.junction_numbers[route[done]] == ends_of(cutter.network.arc_ends, leg).from
  claim cutter.junction_numbers[route[end]] == ends_of(cutter.network.arc_ends, leg).to

  arc_reverses(cutter.ground.roles, cutter.is_junction, cutter.paths[leg.arc])
  course = cutter.course(leg)
  route_follows_arc(cutter.ground.roles, cutter.is_junction, route, done, course, course.size - 1)
  prove points_of(cutter.network.arcs.closed(), leg) == placed(cutter.ground.places, course)
}

proof fn leg_is_walked(
  before: Cutter,
  chosen: Cutter,
  cutter: Cutter,
  route: [Vertex],
  done: Int,
  leg: Leg,
) {
  require before.is_sound(), before.has_walked(route, done), done < route.size - 1
  require chosen.has_arcs(),
    identical(chosen, before) or chosen.has_new_arc(before, leg),
    chosen.leaves_by(leg, route[done], route[done + 1])
  require identical(cutter, Cutter {
    ..chosen,
    network: Network { ..chosen.network, walks: cutter.network.walks },
  })

  require cutter.network.walks.items == chosen.network.walks.items + [leg],
    cutter.network.walks.open() == chosen.network.walks.open() + [leg]

  spec end = done + cutter.paths[leg.arc].size - 1
  claim cutter.is_sound() and cutter.has_walked(route, end) and done < end
  claim cutter.network.arcs.closed()[leg.arc].size == cutter.paths[leg.arc].size

  leg_is_on_route(chosen, route, done, leg)
  prove every arc in 0..cutter.paths.size { cutter.has_arc(arc) } by { prove chosen.has_arc(arc) }
  prove cutter.has_arcs()

  legs = before.network.walks.open()
  more_arcs_keep_path(before.network.arcs.closed(), cutter.network.arcs.closed(), legs)
  prove placed(cutter.ground.places, route[..end])
    == placed(cutter.ground.places, route[..done])
      + placed(cutter.ground.places, route[done..end + 1])[..end - done]
  prove every earlier in legs {
    ends_of(cutter.network.arc_ends, earlier) == ends_of(before.network.arc_ends, earlier)
  }
}

proof fn walk_is_closed(ready: Cutter, walked: Cutter, cutter: Cutter, ring: [Vertex], start: Int) {
  spec index = ready.network.walks.count()

  require ready.is_between_rings(),
    walked.is_sound(),
    walked.goes_on_from(ready),
    0 <= start < ring.size
  require walked.has_walked(route_from(ring, start), ring.size)
  require identical(cutter, Cutter {
    ..walked,
    network: Network {
      ..walked.network,
      walks: cutter.network.walks,
      start_offsets: cutter.network.start_offsets,
    },
  })

  require cutter.network.walks.items == walked.network.walks.items,
    cutter.network.walks.open().size == 0
  require cutter.network.walks.closed()
    == walked.network.walks.closed() + [walked.network.walks.open()]
  require cutter.network.start_offsets
    == walked.network.start_offsets + [place_of(ring.size - start, ring.size)]

  claim cutter.is_between_rings()
    and cutter.network.ring(index) == placed(cutter.ground.places, ring)
  claim every earlier in 0..index {
    cutter.network.ring(earlier) == ready.network.ring(earlier)
  } by {
    walk_is_kept(ready.network, cutter.network, earlier)
  }

  network = cutter.network
  prove every arc in 0..cutter.paths.size { cutter.has_arc(arc) } by { prove walked.has_arc(arc) }
  prove cutter.is_sound()
  prove every arc, ends in network.arc_ends {
    joins(network.junctions, ends, network.arcs.closed()[arc])
  } by {
    prove cutter.has_arc(arc)
  }

  prove every earlier in 0..index {
    is_round(network.arc_ends, network.walks.closed()[earlier])
      and network.start_offsets[earlier]
        < path_of(network.arcs.closed(), network.walks.closed()[earlier]).size
  } by {
    walk_is_kept(ready.network, network, earlier)
  }

  prove every arc, points in network.arcs.closed() { points.size >= 2 } by {
    prove cutter.has_arc(arc)
  }

  prove network.is_sound()
}

proof fn points_have_each_edge_once(cutter: Cutter) {
  require cutter.has_arcs()
  claim has_each_edge_once(cutter.network.arcs.closed())

  arcs = cutter.network.arcs.closed()
  unfold have_each_edge_once(cutter.paths)
  prove every a, first in arcs {
    every b, second in arcs {
      every k in 0..first.size - 1 {
        every m in 0..second.size - 1 {
          if first[k] == second[m] and first[k + 1] == second[m + 1]
              or first[k] == second[m + 1] and first[k + 1] == second[m] {
            a == b and k == m
          }
        }
      }
    }
  } by {
    prove cutter.has_arc(a) and cutter.has_arc(b)
    prove is_same_edge(cutter.paths[a], k, cutter.paths[b], m)
  }
}
