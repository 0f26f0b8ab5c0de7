// Extracts for the tests of several modules.
import ./survey { Extract, Point }
import ./wkt

pub fn parse(text: Str) -> Extract {
  var extract = Extract {}
  for line in text.lines() { wkt.read_polygon(line, edit extract) }
  extract
}

// A ring of any points at all.
pub type Ring = List<Point> where it.size > 0

pub fn extract_of(parcels: [List<Ring>]) -> Extract {
  var extract = Extract {}
  for rings in parcels {
    for ring in rings {
      for point in ring { extract.rings.push(point) }
      extract.rings.close()
    }

    extract.ring_counts.push(rings.size)
  }

  extract
}

// With only nine places to go, generated rings often share edges, repeat points and turn back.
pub type Spot = Int where 0 <= it < 9
pub type CrowdedRing = List<Spot> where it.size > 0

pub fn crowded_extract(parcels: [List<CrowdedRing>]) -> Extract {
  extract_of(parcels.map(rings => rings.map(ring => on_grid(ring))))
}

fn on_grid(ring: CrowdedRing) -> Ring { ring.map(spot => Point { x: spot % 3, y: spot / 3 }) }

// Three plots, a road, an enclave and two houses.
pub const street: Str = embed "../examples/street.wkt"
