// Finds the seams, which are the vertices that more than one region has, and decides which of them
// are junctions. Only the points in cells that regions have in common are looked at.
import parallel
import /src/survey { Point }
import ./regions { Cell, Region, cell_of, hash, slot_for, vacant }
import ./spots { Stride }

pub data Seams {
  // For each region, its vertices that are seams, in ascending order.
  links: List<List<Link>>,
  is_junction: List<Bool>,
}

pub data Link { vertex: u32, seam: u32 }

// What the rings of one region, or of all so far, have done at a seam.
type Role = unvisited | between(Stride, Stride) | junction

pub fn Seams.of(regions: [Frozen<Region>], seed: u64) -> Seams {
  contested = contested_cells(regions)
  candidates = parallel.map(regions, region => vertices_in(region, contested))
  (links, seam_count) = link(regions, candidates, seed)

  var roles = List.filled(seam_count, Role.unvisited)
  for at, region_roles in parallel.filled_by(regions.size, at => roles_of(regions[at], links[at])) {
    for index, role in region_roles {
      edit joined = roles[links[at][index].seam]
      joined = if joined is :unvisited or joined == role { role } else { :junction }
    }
  }

  Seams { links, is_junction: roles.map(role => role is :junction) }
}

// Returns the cells that more than one region has a point in.
fn contested_cells(regions: [Frozen<Region>]) -> Set<Cell> {
  var first_regions = Map<Cell, Int>(), contested = Set<Cell>()
  for at, region in regions {
    for cell in region.cells {
      if first_regions.get_or_insert(cell, at) != at { contested.add(cell) }
    }
  }

  contested
}

// Returns the region's vertices that are in any of the cells, and perhaps some others.
simd fn vertices_in(region: Region, cells: Set<Cell>) -> List<u32> {
  var is_wanted = List.filled(min(64 * region.cells.size, 1 << 16), false), vertices = List<u32>()
  for cell in region.cells {
    if cells.has(cell) { is_wanted[slot_for(scatter(cell), is_wanted.size)] = true }
  }

  for vertex, spot in region.spots {
    if is_wanted[slot_for(scatter(cell_of(spot)), is_wanted.size)] { vertices.push(u32(vertex)) }
  }

  vertices
}

inline fn scatter(cell: Cell) -> u32 { cell *% 0x9e37_79b1 }

// Numbers the points that are candidates in more than one region. Returns the links to them, and
// how many there are.
fn link(regions: [Frozen<Region>], candidates: [List<u32>], seed: u64) -> (List<List<Link>>, Size) {
  var table = List.filled(2 * candidates.sum(vertices => vertices.size) + 1, vacant)
  var points = List<Point>(), seams = List<u32>(), seam_count: u32 = 0
  numbers = List.filled_by(regions.size, at => {
    slots =
      candidates[at].map(vertex => slot_for(hash_of(regions[at].point(vertex), seed), table.size))
    List.filled_by(slots.size, index => {
      if slots.get(index + 16) is some(ahead) { table.prefetch(ahead) }
      point = regions[at].point(candidates[at][index])
      var slot: Size = slots[index]
      while table[slot] != vacant and points[table[slot]] != point {
        slot = if slot + 1 == table.size { 0 } else { slot + 1 }
      }

      if table[slot] == vacant {
        table[slot] = u32(points.size)
        points.push(point)
        seams.push(vacant)
      } else if seams[table[slot]] == vacant {
        seams[table[slot]] = seam_count
        seam_count += 1
      }

      table[slot]
    })
  })

  links = parallel.filled_by(regions.size, at => {
    var found = List<Link>()
    for index, number in numbers[at] {
      if seams[number] != vacant {
        found.push(Link { vertex: candidates[at][index], seam: seams[number] })
      }
    }

    found
  })

  (links, seam_count)
}

inline fn hash_of(point: Point, seed: u64) -> u32 {
  hash(point.x +% (point.y *% Int.wrap(seed | 1)).rotate_left(32), seed)
}

// Returns the role that a region gives to each of its seams. Every visit to one that isn't a
// junction there is between the same neighbors, so the first visit tells them.
simd fn roles_of(region: Region, links: [Link]) -> List<Role> {
  var visit: Size = 0, ring: Size = 0
  links.map(link => {
    if region.is_junction[link.vertex] { return :junction }
    visit += region.vertices[visit..].find(link.vertex) else panic("every vertex is visited")
    while region.ring_ends[ring] <= visit { ring += 1 }

    (start, end) = region.bounds(ring)
    spot = region.spots[link.vertex]
    back = region.spots[region.vertices[if visit == start { end - 1 } else { visit - 1 }]] -% spot
    on = region.spots[region.vertices[if visit + 1 == end { start } else { visit + 1 }]] -% spot
    :between(min(back, on), max(back, on))
  })
}
