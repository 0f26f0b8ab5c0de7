// Extracts for the tests of several modules.
import ./survey { Extract, Point }
import ./wkt

pub fn parse(text: Str) -> Extract {
  var extract = Extract {}
  for line in text.lines() { wkt.read_polygon(line, edit extract) }
  extract
}

// A ring of any points at all.
pub type Ring = List<Point> where it.size > 0

pub fn extract_of(parcels: [List<Ring>]) -> Extract {
  var extract = Extract {}
  for rings in parcels {
    for ring in rings {
      for point in ring { extract.rings.push(point) }
      extract.rings.close()
    }

    extract.ring_counts.push(rings.size)
  }

  extract
}
