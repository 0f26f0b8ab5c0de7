// Finds the junctions of an extract, and cuts its rings into arcs there.
//
// A vertex is a junction unless every ring that visits it passes between the same two other
// vertices. So two rings that leave a junction by the same edge stay together until the next one,
// and an arc can be found by hashing its first edge alone.
import ./network { Ends, Leg, Network }
import ./survey { Extract, Point }

// The number of a distinct point. Two points have the same one only if they're exactly equal.
pub type Vertex = Size

// What the rings so far have done at a vertex.
type Role = unvisited | between(Vertex, Vertex) | junction

pub fn cut(extract: Extract) -> Network {
  (vertices, vertex_count) = number_vertices(extract.rings.items)
  var cutter = Cutter {
    is_junction: find_junctions(extract, vertices, vertex_count),
    network: Network { ring_counts: extract.ring_counts },
    junction_numbers: List.filled(vertex_count, none),
  }

  for ring in 0..extract.rings.count() {
    (start, end) = extract.rings.bounds(ring)
    cutter.add_ring(extract.rings.items[start..end], vertices[start..end])
  }

  take cutter.network
}

// Returns the vertex of each point, and how many distinct ones there are.
pub fn number_vertices(points: [Point]) -> (List<Vertex>, Size) {
  var seen = Map<Point, Bool>()
  seen.reserve(points.size)
  vertices: List<Vertex> = points.map(point => seen.position_or_insert(point, true))
  (vertices, seen.size)
}

// Returns whether each vertex is a junction.
pub fn find_junctions(extract: Extract, vertices: [Vertex], vertex_count: Size) -> List<Bool> {
  var roles = List.filled(vertex_count, Role.unvisited)
  for index in 0..extract.rings.count() {
    (start, end) = extract.rings.bounds(index)
    ring = vertices[start..end]
    var previous = ring[ring.size - 1]
    for at, vertex in ring {
      roles[vertex] = role_after(roles[vertex], previous, vertex, ring[after(at, ring.size)])
      previous = vertex
    }
  }

  roles.map(role => role is :junction)
}

// Returns a vertex's role once a ring has passed through it, from `previous` to `next`.
fn role_after(role: Role, previous: Vertex, vertex: Vertex, next: Vertex) -> Role {
  // The tip of a spike and a repeated point are junctions, or an arc could have an edge twice.
  if previous == next or previous == vertex or next == vertex { return :junction }

  passage: Role = :between(min(previous, next), max(previous, next))
  if role is :unvisited or role == passage { passage } else { :junction }
}

// Returns the next position around a ring.
fn after(at: Int, size: Int) -> Int {
  if at + 1 == size { 0 } else { at + 1 }
}

type Cutter {
  is_junction: List<Bool>,
  network: Network,

  // For each vertex, its number in the network, once an arc has ended at it.
  junction_numbers: List<Size?>,

  // The leg that begins with each directed edge out of a junction.
  legs_by_edge: Map<(Vertex, Vertex), Leg> = Map(),
}

fn Cutter.add_ring(edit self, points: [Point], ring: [Vertex]) {
  // A ring that meets no other, such as a lone building's, still needs somewhere to start.
  if not ring.any(vertex => @is_junction[vertex]) { @is_junction[ring[0]] = true }

  start = @best_start(ring)
  var at = start
  loop {
    leg = @leg_from(ring, at) else @add_arc(points, ring, at)
    @network.walks.push(leg)
    at += @network.arcs.group(leg.arc).size - 1
    if at >= ring.size { at -= ring.size }
    if at == start { break }
  }

  @network.walks.close()
  @network.start_offsets.push(if start == 0 { 0 } else { ring.size - start })
}

// Returns the position of the junction at which a ring's walk is cheapest to start. That's where it
// joins the known arcs. Its new arcs then come last, so they can be predicted from the known ones,
// and they end at the walk's start, which doesn't have to be named again.
fn Cutter.best_start(self, ring: [Vertex]) -> Int {
  var first: Int? = none, first_known: Int? = none, follows_new_arc = false
  for at, vertex in ring {
    if not @is_junction[vertex] { continue }
    is_arc_known = @leg_from(ring, at) is not none
    if is_arc_known and follows_new_arc { return at }
    follows_new_arc = not is_arc_known
    if first is none { first = at }
    if first_known is none and @junction_numbers[vertex] is not none { first_known = at }
  }

  first_known else first else panic("every ring has a junction")
}

// Returns the known leg by which a ring leaves the junction at a position.
fn Cutter.leg_from(self, ring: [Vertex], at: Int) -> Leg? {
  // No arc has reached a new junction, so the slower lookup can be skipped.
  if @junction_numbers[ring[at]] is none { return none }
  @legs_by_edge.get((ring[at], ring[after(at, ring.size)]))
}

// Makes an arc of the ring from the junction at `start` to the next one.
fn Cutter.add_arc(edit self, points: [Point], ring: [Vertex], start: Int) -> Leg {
  var before_end = start, end = after(start, ring.size)
  @network.arcs.push(points[start])
  while not @is_junction[ring[end]] {
    @network.arcs.push(points[end])
    (before_end, end) = (end, after(end, ring.size))
  }

  @network.arcs.push(points[end])
  @network.arcs.close()

  leg = Leg { arc: @network.arc_ends.size, is_reversed: false }
  from = @junction_number(ring[start], points[start])
  to = @junction_number(ring[end], points[end])
  @network.arc_ends.push(Ends { from, to })
  @legs_by_edge[(ring[end], ring[before_end])] = leg.reversed()
  @legs_by_edge[(ring[start], ring[after(start, ring.size)])] = leg
  leg
}

fn Cutter.junction_number(edit self, vertex: Vertex, point: Point) -> Size {
  if @junction_numbers[vertex] is some(number) { return number }
  number = @network.junctions.size
  @junction_numbers[vertex] = number
  @network.junctions.push(point)
  number
}
