// Numbers the distinct points of a few megabytes of input, and finds the junctions that its own
// rings make. Each core does that for a region at a time, and seams.stet then joins the regions.
import hint
import /src/survey { Extract, Point }
import ./scanning { Sheet }
import ./spots { Spot, point_near }

pub data Region {
  anchor: Point,
  ring_counts: List<u32>,
  ring_ends: List<u32>,

  // The rings' vertices. Those are numbered in the order of their first visits, and index the
  // next two lists.
  vertices: List<u32>,
  spots: List<Spot>,
  is_junction: List<Bool>,

  // The cells that the region has a point in. Some may be listed twice.
  cells: List<Cell>,
}

// `seed` is for the hash, so that no input is slow on every run. It has no effect on the result.
pub fn Region.of(take sheet: Sheet, seed: u64) -> Region {
  Sheet { anchor, ring_counts, ring_ends, spots } = take sheet
  var distinct = spots
  vertices = number_vertices(edit distinct, seed)
  distinct.shrink_to_fit()
  is_junction = find_junctions(vertices, ring_ends, distinct.size)
  cells = cells_of(distinct)
  Region { anchor, ring_counts, ring_ends, vertices, spots: distinct, is_junction, cells }
}

pub inline fn Region.point(self, vertex: Size) -> Point { point_near(@anchor, @spots[vertex]) }

// Returns where a ring lies in `vertices`, as a start and an end.
pub inline fn Region.bounds(self, ring: Size) -> (Size, Size) {
  (if ring == 0 { 0 } else { @ring_ends[ring - 1] }, @ring_ends[ring])
}

// Adds the region's parcels to an extract, for the plain code.
pub fn Region.add_to(self, edit extract: Extract) {
  for ring in 0..@ring_ends.size {
    (start, end) = @bounds(ring)
    for vertex in @vertices[start..end] { extract.rings.push(@point(vertex)) }
    extract.rings.close()
  }

  for count in @ring_counts { extract.ring_counts.push(count) }
}

pub inline fn hash(number: Int, seed: u64) -> u32 {
  mixed = (u64.wrap(number) ^ seed) *% 0x9e37_79b9_7f4a_7c15
  u32(((mixed ^ (mixed >> 32)) *% 0xd6e8_feb8_6659_fd93) >> 32)
}

// In a hash table, this is above the number of any item.
pub const vacant = u32.max_value()

// Returns the slot for a hash, in a table of up to 2^32 slots.
pub inline fn slot_for(hashed: u32, slot_count: Size) -> u32 {
  u32((u64(hashed) * u64(slot_count)) >> 32)
}

const prefetch_distance = 16

// Returns the vertex of each spot, and leaves just the distinct ones in `spots`.
simd fn number_vertices(edit spots: List<Spot>, seed: u64) -> List<u32> {
  var table = List.filled(2 * spots.size + 1, vacant), count: u32 = 0

  // Each item is first its spot's slot, and then its vertex.
  var vertices = spots.map(spot => slot_for(hash(spot, seed), table.size))
  for at in 0..vertices.size {
    if at + prefetch_distance < vertices.size { table.prefetch(vertices[at + prefetch_distance]) }

    // The spot is stored as the next vertex, which a vacant slot then leads to. So a new spot and
    // a known one take the same branches.
    spot = spots[at]
    spots[count] = spot
    var slot: Size = vertices[at], vertex = min(table[slot], count)
    while spots[vertex] != spot {
      hint.cold_path()
      slot = if slot + 1 == table.size { 0 } else { slot + 1 }
      vertex = min(table[slot], count)
    }

    table[slot] = vertex
    vertices[at] = vertex
    count += u32(vertex == count)
  }

  spots.truncate(count)
  vertices
}

// What the rings so far have done at a vertex: nothing, made it a junction, or else passed between
// the two vertices that are in its halves. Those differ, so the three can't be confused.
const unvisited = u64(0)
const junction = u64.max_value()

// Follows the rule in cutting.stet.
simd fn find_junctions(vertices: [u32], ring_ends: [u32], vertex_count: Size) -> List<Bool> {
  var roles = List.filled(vertex_count, unvisited), start: Size = 0
  for end in ring_ends {
    ring = vertices[start..end]
    var previous = ring[max(ring.size - 2, 0)], vertex = ring[ring.size - 1]
    for next in ring {
      role = roles[vertex]
      passage = (u64(min(previous, next)) << 32) | max(previous, next)
      is_junction = (previous == next)
        | (previous == vertex)
        | (next == vertex)
        | ((role != unvisited) & (role != passage))
      roles[vertex] = passage | (junction * u64(is_junction))
      (previous, vertex) = (vertex, next)
    }

    start = end
  }

  roles.map(role => role == junction)
}

// A square of 131 m, by its place among those in 4,295 km. Regions can only have a point in common
// if they have a cell in common.
pub type Cell = u32

pub inline fn cell_of(spot: Spot) -> Cell {
  u32(((spot >> 17) & 0x7fff) | ((spot >> 34) & 0x3fff_8000))
}

simd fn cells_of(spots: [Spot]) -> List<Cell> {
  // This remembers the cells of a patch of 32 by 32.
  var cells = List<Cell>(), recent = [Cell.max_value(); 1024]
  for spot in spots {
    cell = cell_of(spot)
    place = (cell & 31) | ((cell >> 10) & (31 << 5))
    if recent[place] != cell {
      recent[place] = cell
      cells.push(cell)
    }
  }

  cells
}
