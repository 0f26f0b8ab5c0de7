// Finds the junctions of an extract, and cuts its rings into arcs there.
//
// A vertex is a junction unless every ring that visits it passes between the same two other
// vertices. So two rings that leave a junction by the same edge stay together until the next one,
// and an arc can be found by hashing its first edge alone.
part proofs/cutting

import ./network {
  Ends, Leg, Network, arcs_in, are_ends_in_order, are_legs_in_order, ends_of, has_each_edge_once,
  is_round, joins, junctions_in, lead, more_arcs_keep_path, path_of, points_of, walk_is_kept,
}
import ./survey { Extract, Point }

// The number of a distinct point. Two points have the same one only if they're exactly equal.
pub type Vertex = Size

// What the rings so far have done at a vertex.
pub type Role = unvisited | between(Vertex, Vertex) | junction

pub fn cut(extract: Extract) -> Network {
  // The walks give every ring exactly, with its start and its direction.
  claim result.stands_for(extract.rings.closed()) and result.ring_counts == extract.ring_counts
  claim has_each_edge_once(result.arcs.closed())
  claim result.is_in_order() and result.walks.open().size == 0

  (vertices, places) = number_vertices(extract.rings.items)
  roles = find_roles(extract, vertices, places.size)
  var cutter = Cutter {
    is_junction: roles.map(role => role is :junction),
    network: Network { ring_counts: extract.ring_counts },
    junction_numbers: List.filled(places.size, none),
    ground: proof_only(Ground { places, roles }),
  }

  for ring in 0..extract.rings.count() {
    (start, end) = extract.rings.bounds(ring)
    prove placed(places, vertices[start..end]) == extract.rings.closed()[ring]
    cutter.add_ring(extract.rings.items[start..end], vertices[start..end])
  }

  proof points_have_each_edge_once(cutter)
  take cutter.network
}

// Returns the vertex of each point, and the point of each vertex.
pub fn number_vertices(points: [Point]) -> (List<Vertex>, List<Point>) {
  claim result.0.size == points.size and are_distinct(result.1)
  claim every at, vertex in result.0 { vertex < result.1.size and result.1[vertex] == points[at] }

  var seen = Map<Point, Bool>(), vertices = List<Vertex>()
  seen.reserve(points.size)
  vertices.reserve(points.size)
  for point in points {
    invariant every done, vertex in vertices {
      vertex < seen.size and seen.entry_list()[vertex].key == points[done]
    }

    vertices.push(seen.position_or_insert(point, true))
  }

  (vertices, seen.keys())
}

// Returns what all the rings do at each vertex.
pub fn find_roles(extract: Extract, vertices: [Vertex], vertex_count: Size) -> List<Role> {
  spec rings = extract.rings
  claim result.size == vertex_count
  claim every index in 0..rings.count() {
    rings.bounds(index).1 <= vertices.size
      and has_roles(result, vertices[rings.bounds(index).0..rings.bounds(index).1])
  }

  var roles = List.filled(vertex_count, Role.unvisited)
  for index in 0..extract.rings.count() {
    (start, end) = extract.rings.bounds(index)
    add_visits(vertices[start..end], edit roles)
  }

  roles
}

inline fn add_visits(ring: [Vertex], edit roles: [Role]) {
  claim keep(roles, old roles) and has_roles(roles, ring)

  var previous = ring[ring.size - 1]
  for at, vertex in ring {
    invariant previous == ring[if at == 0 { ring.size - 1 } else { at - 1 }]
      and keep(roles, old roles)

    roles[vertex] = role_after(roles[vertex], previous, vertex, ring[after(at, ring.size)])
    previous = vertex
  }
}

// Returns a vertex's role once a ring has passed through it, from `previous` to `next`.
fn role_after(role: Role, previous: Vertex, vertex: Vertex, next: Vertex) -> Role {
  // The tip of a spike and a repeated point are junctions, or an arc could have an edge twice.
  if previous == next or previous == vertex or next == vertex { return :junction }

  passage: Role = :between(min(previous, next), max(previous, next))
  if role is :unvisited or role == passage { passage } else { :junction }
}

// Returns the next position around a ring.
fn after(at: Int, size: Int) -> Int {
  if at + 1 == size { 0 } else { at + 1 }
}

type Cutter {
  is_junction: List<Bool>,
  network: Network,

  // For each vertex, its number in the network, once an arc has ended at it.
  junction_numbers: List<Size?>,

  // The leg that begins with each directed edge out of a junction.
  legs_by_edge: Map<(Vertex, Vertex), Leg> = Map(),

  // For proofs: what's known of each vertex, and the vertices of each arc.
  ground: ProofOnly<Ground>,
  paths: ProofOnly<List<List<Vertex>>> = proof_only([]),
}

fn Cutter.add_ring(edit self, points: [Point], ring: [Vertex]) {
  proved require @is_between_rings(),
    has_roles(@ground.roles, ring),
    points == placed(@ground.places, ring)
  proved require every vertex, role in @ground.roles {
    role is not :junction or @is_junction[vertex]
  }

  spec index = old @network.walks.count()
  claim @is_between_rings()
    and @ground == old @ground
    and @network.ring_counts == old @network.ring_counts
  claim @network.walks.count() == index + 1 and @network.ring(index) == points
  claim every earlier in 0..index { @network.ring(earlier) == (old @network).ring(earlier) }
  claim every vertex, is_junction in old @is_junction { not is_junction or @is_junction[vertex] }

  // A ring that meets no other, such as a lone building's, still needs somewhere to start.
  if not ring.any(vertex => @is_junction[vertex]) {
    @is_junction[ring[0]] = true
    proof lone_ring_gets_junction(old self, self, ring)
  }

  start = @best_start(ring)
  spec route = route_from(ring, start)
  spec ready = self
  spec var done = 0
  proof ring_is_route(self, ring, start)
  var at = start
  loop {
    invariant @is_sound() and @goes_on_from(ready) and @has_walked(route, done)
    invariant 0 <= done < ring.size and at == place_of(start + done, ring.size)

    spec before = self
    leg = @leg_from(ring, at) else {
      proof missing_edge_is_new(self, route[done], route[done + 1])
      @add_arc(points, ring, at, proof_only(Progress { start, done }))
    }

    spec chosen = self
    @network.walks.push(leg)
    proof leg_is_walked(before, chosen, self, route, done, leg)
    spec done += @paths[leg.arc].size - 1
    at += @network.arcs.group(leg.arc).size - 1
    if at >= ring.size { at -= ring.size }
    if at == start { break }
  }

  spec walked = self
  @network.walks.close()
  @network.start_offsets.push(if start == 0 { 0 } else { ring.size - start })
  proof walk_is_closed(ready, walked, self, ring, start)
}

// Returns the position of the junction at which a ring's walk is cheapest to start. That's where it
// joins the known arcs. Its new arcs then come last, so they can be predicted from the known ones,
// and they end at the walk's start, which doesn't have to be named again.
fn Cutter.best_start(self, ring: [Vertex]) -> Int {
  claim @has_junction_at(ring, result)

  var first: Int? = none, first_known: Int? = none, follows_new_arc = false
  for at, vertex in ring {
    if not @is_junction[vertex] { continue }
    is_arc_known = @leg_from(ring, at) is not none
    if is_arc_known and follows_new_arc { return at }
    follows_new_arc = not is_arc_known
    if first is none { first = at }
    if first_known is none and @junction_numbers[vertex] is not none { first_known = at }
  }

  first_known else first else panic("every ring has a junction")
}

// Returns the known leg by which a ring leaves the junction at a position.
fn Cutter.leg_from(self, ring: [Vertex], at: Int) -> Leg? {
  // No arc has reached a new junction, so the slower lookup can be skipped.
  if @junction_numbers[ring[at]] is none { return none }
  @legs_by_edge.get((ring[at], ring[after(at, ring.size)]))
}

// Makes an arc of the ring from the junction at `start` to the next one.
fn Cutter.add_arc(
  edit self,
  points: [Point],
  ring: [Vertex],
  start: Int,
  progress: ProofOnly<Progress>,
) -> Leg {
  spec done = progress.done
  spec route = route_from(ring, progress.start)
  proved require 0 <= progress.start < ring.size,
    0 <= done < ring.size,
    start == place_of(progress.start + done, ring.size)
  proved require @is_sound(),
    @is_route(route),
    @is_junction[route[done]],
    points == placed(@ground.places, ring)
  proved require not @legs_by_edge.has((route[done], route[done + 1]))
  claim @has_new_arc(old self, result)
    and @has_arcs()
    and @leaves_by(result, route[done], route[done + 1])

  var before_end = start, end = after(start, ring.size)
  spec var last = done + 1
  @network.arcs.push(points[start])
  while not @is_junction[ring[end]] {
    invariant done < last <= ring.size
      and end == place_of(progress.start + last, ring.size)
      and before_end == place_of(progress.start + last - 1, ring.size)
    invariant every inner in done + 1..last { not @is_junction[route[inner]] }
    invariant @network.arcs.closed() == old @network.arcs.closed()
      and @network.arcs.open() == placed(@ground.places, route[done..last])

    prove ring[end] == route[last]
    spec last += 1
    @network.arcs.push(points[end])
    (before_end, end) = (end, after(end, ring.size))
  }

  @network.arcs.push(points[end])
  prove ring[end] == route[last]
    and ring[before_end] == route[last - 1]
    and ring[start] == route[done]
    and ring[after(start, ring.size)] == route[done + 1]
  spec path = route[done..last + 1]
  prove @network.arcs.open() == placed(@ground.places, path)
  @network.arcs.close()
  @paths = proof_only(@paths + [path])

  leg = Leg { arc: @network.arc_ends.size, is_reversed: false }
  from = @junction_number(ring[start], points[start])
  to = @junction_number(ring[end], points[end])
  @network.arc_ends.push(Ends { from, to })
  @legs_by_edge[(ring[end], ring[before_end])] = leg.reversed()
  @legs_by_edge[(ring[start], ring[after(start, ring.size)])] = leg
  prove is_arc(@ground.roles, @is_junction, path)
  proof arc_is_added(old self, self, path, Ends { from, to })
  leg
}

fn Cutter.junction_number(edit self, vertex: Vertex, point: Point) -> Size {
  if @junction_numbers[vertex] is some(number) { return number }
  number = @network.junctions.size
  @junction_numbers[vertex] = number
  @network.junctions.push(point)
  number
}
