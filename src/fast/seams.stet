// Finds the seams, which are the vertices that more than one region has, and decides which of them
// are junctions. Only the points in cells that regions have in common are looked at.
import parallel
import /src/survey { Point }
import ./regions { Cell, Region, cell_of, hash, slot_for, vacant }
import ./spots { Stride }

pub data Seams {
  // For each region, its vertices that are seams, in ascending order.
  links: List<List<Link>>,
  is_junction: List<Bool>,
}

pub data Link { vertex: u32, seam: u32 }

// What the rings of one region, or of all so far, have done at a seam.
type Role = unvisited | between(Stride, Stride) | junction

// The cells are divided into this many shares, whose points are compared on different cores.
const share_count = 4

// A region's vertices that may be seams, in each share.
type Candidates = [List<u32>; share_count]

// The seams of one share, which are numbered from 0, and each region's links to them.
data Share { links: List<List<Link>>, seam_count: u32 }

pub fn Seams.of(regions: [Frozen<Region>], seed: u64) -> Seams {
  contested = contested_cells(regions)
  candidates = parallel.map(regions, region => vertices_in(region, contested))
  shares = parallel.filled_by(share_count, share => Share.of(regions, candidates, share, seed))
  links = parallel.filled_by(regions.size, at => links_of(shares, at))

  var roles = List.filled(shares.sum(share => Int(share.seam_count)), Role.unvisited)
  for at, region_roles in parallel.filled_by(regions.size, at => roles_of(regions[at], links[at])) {
    for index, role in region_roles {
      edit joined = roles[links[at][index].seam]
      joined = if joined is :unvisited or joined == role { role } else { :junction }
    }
  }

  Seams { links, is_junction: roles.map(role => role is :junction) }
}

// Returns the cells that more than one region has a point in.
fn contested_cells(regions: [Frozen<Region>]) -> Set<Cell> {
  var first_regions = Map<Cell, Int>(), contested = Set<Cell>()
  for at, region in regions {
    for cell in region.cells {
      if first_regions.get_or_insert(cell, at) != at { contested.add(cell) }
    }
  }

  contested
}

// Returns the region's vertices that are in any of the cells, and perhaps some others.
simd fn vertices_in(region: Region, cells: Set<Cell>) -> Candidates {
  var is_wanted = List.filled(min(64 * region.cells.size, 1 << 16), false)
  for cell in region.cells {
    if cells.has(cell) { is_wanted[slot_for(scatter(cell), is_wanted.size)] = true }
  }

  var vertices: Candidates = [[], [], [], []]
  for vertex, spot in region.spots {
    scattered = scatter(cell_of(spot))
    if is_wanted[slot_for(scattered, is_wanted.size)] {
      vertices[slot_for(scattered, share_count)].push(u32(vertex))
    }
  }

  vertices
}

inline fn scatter(cell: Cell) -> u32 { cell *% 0x9e37_79b1 }

// Finds the points that are candidates in more than one region.
fn Share.of(regions: [Frozen<Region>], candidates: [Candidates], share: Int, seed: u64) -> Share {
  count = candidates.sum(vertices => vertices[share].size)
  var table = List.filled(2 * count + 1, vacant), seam_count: u32 = 0

  // These have an item for each distinct point, and `numbers` says which each candidate is.
  var points = List<Point>(), seams = List<u32>(), numbers = List<u32>()
  points.reserve(count)
  for at, region in regions {
    for vertex in candidates[at][share] {
      point = region.point(vertex)
      var slot: Size = slot_for(hash_of(point, seed), table.size)
      while table[slot] != vacant and points[table[slot]] != point {
        slot = if slot + 1 == table.size { 0 } else { slot + 1 }
      }

      if table[slot] == vacant {
        table[slot] = u32(points.size)
        points.push(point)
        seams.push(vacant)
      } else if seams[table[slot]] == vacant {
        seams[table[slot]] = seam_count
        seam_count += 1
      }

      numbers.push(table[slot])
    }
  }

  var links = List.filled(regions.size, List<Link>()), next = 0
  for at, vertices in candidates {
    for vertex in vertices[share] {
      seam = seams[numbers[next]]
      if seam != vacant { links[at].push(Link { vertex, seam }) }
      next += 1
    }
  }

  Share { links, seam_count }
}

// Returns a region's links, with the seams of all shares numbered together.
fn links_of(shares: [Share], region: Int) -> List<Link> {
  var links = List<Link>(), first_seam: u32 = 0
  for share in shares {
    for link in share.links[region] { links.push(Link { ..link, seam: first_seam + link.seam }) }
    first_seam += share.seam_count
  }

  links.sort_by_int(link => link.vertex)
  links
}

inline fn hash_of(point: Point, seed: u64) -> u32 {
  hash(point.x +% (point.y *% Int.wrap(seed | 1)).rotate_left(32), seed)
}

// Returns the role that a region gives to each of its seams. Every visit to one that isn't a
// junction there is between the same neighbors, so the first visit tells them.
simd fn roles_of(region: Region, links: [Link]) -> List<Role> {
  var visit: Size = 0, ring: Size = 0
  links.map(link => {
    if region.is_junction[link.vertex] { return :junction }
    visit += region.vertices[visit..].find(link.vertex) else panic("every vertex is visited")
    while region.ring_ends[ring] <= visit { ring += 1 }

    (start, end) = region.bounds(ring)
    spot = region.spots[link.vertex]
    back = region.spots[region.vertices[if visit == start { end - 1 } else { visit - 1 }]] -% spot
    on = region.spots[region.vertices[if visit + 1 == end { start } else { visit + 1 }]] -% spot
    :between(min(back, on), max(back, on))
  })
}
