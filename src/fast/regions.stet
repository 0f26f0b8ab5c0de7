// Numbers the distinct points of a few megabytes of input, and finds the junctions that its own
// rings make. Each core does that for a region at a time, and seams.stet then joins the regions.
import hint
import /src/survey { Extract, Point }
import ./scanning { Sheet, rings_of }
import ./spots { Spot, point_near }
import ./tracing { max_items }

pub data Region {
  anchor: Point,
  ring_counts: List<u32>,
  ring_ends: List<u32>,

  // The rings' vertices. Those are numbered in the order of their first visits, and index the
  // next two lists.
  vertices: List<u32>,
  spots: List<Spot>,
  is_junction: List<Bool>,

  // The cells that the region has a point in. Some may be listed twice.
  cells: List<Cell>,
}

// `seed` is for the hash, so that no input is slow on every run. It has no effect on the result.
pub fn Region.of(take sheet: Sheet, seed: u64) -> Region {
  // Numbering moves no point, merges none that differ, and leaves the rings as they were.
  claim result.rings() == old sheet.rings() and result.ring_counts == old sheet.ring_counts

  Sheet { anchor, ring_counts, ring_ends, spots } = take sheet
  var distinct = spots
  vertices = number_vertices(edit distinct, seed)
  distinct.shrink_to_fit()
  is_junction = find_junctions(vertices, ring_ends, distinct.size)
  cells = cells_of(distinct)
  Region { anchor, ring_counts, ring_ends, vertices, spots: distinct, is_junction, cells }
}

// The rings that a region stands for, with their full coordinates.
pub spec fn Region.rings(self) -> [[Point]] {
  claim result.size == @ring_ends.size

  rings_of(looked_up(@anchor, @spots, @vertices), @ring_ends)
}

pub spec fn looked_up(anchor: Point, spots: [Spot], vertices: [u32]) -> [Point] {
  claim result.size == vertices.size
  claim every at, vertex in vertices {
    vertex >= spots.size or result[at] == point_near(anchor, spots[vertex])
  }

  vertices.map(vertex => point_near(anchor, spots.get(vertex) else 0))
}

pub inline fn Region.point(self, vertex: Size) -> Point { point_near(@anchor, @spots[vertex]) }

// Returns where a ring lies in `vertices`, as a start and an end.
pub inline fn Region.bounds(self, ring: Size) -> (Size, Size) {
  (if ring == 0 { 0 } else { @ring_ends[ring - 1] }, @ring_ends[ring])
}

// Adds the region's parcels to an extract, for the plain code. A region has no labels to add.
pub fn Region.add_to(self, edit extract: Extract) {
  spec is_closed = old extract.rings.open().size == 0
  claim extract.ring_counts == old extract.ring_counts + @ring_counts.map(count => Size(count))
  claim if is_closed {
    extract.rings.closed() == old extract.rings.closed() + @rings()
      and extract.rings.open().size == 0
  }

  for ring in 0..@ring_ends.size {
    invariant if is_closed {
      extract.rings.closed() == old extract.rings.closed() + @rings()[..ring]
        and extract.rings.open().size == 0
    }

    (start, end) = @bounds(ring)
    spec before = extract.rings
    for at, vertex in @vertices[start..end] {
      invariant extract.rings.closed() == before.closed()
        and extract.rings.open() == before.open() + @rings()[ring][..at]

      extract.rings.push(@point(vertex))
    }

    extract.rings.close()
  }

  for count in @ring_counts { extract.ring_counts.push(count) }
}

pub inline fn hash(number: Int, seed: u64) -> u32 {
  mixed = (u64.wrap(number) ^ seed) *% 0x9e37_79b9_7f4a_7c15
  u32(((mixed ^ (mixed >> 32)) *% 0xd6e8_feb8_6659_fd93) >> 32)
}

// In a hash table, this is above the number of any item.
pub const vacant = u32.max_value()

// Returns the slot for a hash, in a table of up to 2^32 slots.
pub inline fn slot_for(hashed: u32, slot_count: Size) -> u32 {
  u32((u64(hashed) * u64(slot_count)) >> 32)
}

const prefetch_distance = 16

// Whether looking up each of the vertices in `distinct` gives `spots`.
spec fn stand_for(vertices: [u32], distinct: [Spot], spots: [Spot]) -> Bool {
  vertices.size == spots.size and every at in 0..spots.size {
    vertices[at] < distinct.size and distinct[vertices[at]] == spots[at]
  }
}

// Returns the vertex of each spot, and leaves just the distinct ones in `spots`.
simd fn number_vertices(edit spots: List<Spot>, seed: u64) -> List<u32> {
  claim stand_for(result, spots, old spots)

  var vertices = List.filled(spots.size, u32(0)), table = List.filled(2 * spots.size + 1, vacant)
  for at, spot in spots { vertices[at] = hash(spot, seed) }
  count = replace_hashes(edit vertices, edit spots, edit table)
  spots.truncate(count)
  vertices
}

// Replaces each spot's hash with its vertex, and returns how many of those there are. A slot has a
// vertex in its low bits, and more of its hash above them, so few other spots have to be looked at.
simd fn replace_hashes(edit hashes: [u32], edit spots: [Spot], edit table: [u32]) -> Size {
  require hashes.size == spots.size < max_items, 0 < table.size <= 1 << 31
  claim result <= spots.size and stand_for(hashes, spots[..result], old spots)

  hint.no_inline()
  vertex_bits = u32(spots.size).bit_width()
  var count: u32 = 0
  for at in 0..hashes.size {
    invariant count <= at
    invariant every later in at..spots.size { spots[later] == (old spots)[later] }

    if hashes.get(at + prefetch_distance) is some(ahead) {
      table.prefetch(slot_for(ahead, table.size))
    }

    // The spot is stored as the next vertex, which a vacant slot then leads to. So a new spot and
    // a known one take the same branches.
    (spot, tag) = (spots[at], hashes[at] <<% vertex_bits)
    spots[count] = spot
    var slot: Size = slot_for(hashes[at], table.size), vertex = count
    loop {
      vertex = if table[slot] == vacant { count } else { table[slot] ^ tag }
      if vertex <= count and spots[vertex] == spot { break }
      hint.cold_path()
      slot = if slot + 1 == table.size { 0 } else { slot + 1 }
    }

    table[slot] = tag | vertex
    hashes[at] = vertex
    count += u32(vertex == count)
  }

  count
}

// What the rings so far have done at a vertex: nothing, made it a junction, or else passed between
// the two vertices that are in its halves. Those differ, so the three can't be confused.
const unvisited = u64(0)
const junction = u64.max_value()

// Follows the rule in cutting.stet.
simd fn find_junctions(vertices: [u32], ring_ends: [u32], vertex_count: Size) -> List<Bool> {
  var roles = List.filled(vertex_count, unvisited), start: Size = 0
  for end in ring_ends {
    ring = vertices[start..end]
    var previous = ring[max(ring.size - 2, 0)], vertex = ring[ring.size - 1]
    for next in ring {
      var passage = (u64(min(previous, next)) << 32) | max(previous, next)
      if previous == next or previous == vertex or next == vertex {
        hint.cold_path()
        passage = junction
      }

      role = if roles[vertex] == unvisited { passage } else { roles[vertex] }
      roles[vertex] = if role == passage { passage } else { junction }
      (previous, vertex) = (vertex, next)
    }

    start = end
  }

  roles.map(role => role == junction)
}

// A square of 131 m, by its place among those in 4,295 km. Regions can only have a point in common
// if they have a cell in common.
pub type Cell = u32

// Each half of a spot loses its low 17 bits, which are its place within 131 m. That leaves 15 bits
// of x, for the cell's bits 0 to 14, and 15 of y, which move from bit 49 down to bits 15 to 29.
pub inline fn cell_of(spot: Spot) -> Cell {
  u32(((spot >> 17) & 0x7fff) | ((spot >> 34) & 0x3fff_8000))
}

simd fn cells_of(spots: [Spot]) -> List<Cell> {
  // This remembers recent cells, so that few are listed twice. A cell's place in it is the low 5
  // bits of its x, and above them the low 5 of its y, so no two in a patch of 32 by 32 have the
  // same one.
  var cells = List<Cell>(), recent = [Cell.max_value(); 1024]
  for spot in spots {
    cell = cell_of(spot)
    place = (cell & 31) | ((cell >> 10) & (31 << 5))
    if recent[place] != cell {
      recent[place] = cell
      cells.push(cell)
    }
  }

  cells
}
