// Extracts for the tests of several modules, and what the plain code makes of them.
import ./entropy_coding { Writer }
import ./labels { Labels }
import ./network { Network }
import ./survey { Extract, Point }
import ./units { Unit }
import ./walks
import ./wkt

pub fn parse(text: Str, is_numbered: Bool = false, unit: Unit = :millimeters) -> Extract {
  var extract = Extract.new(is_numbered)
  for line in text.lines() { wkt.read_parcel(line, unit, edit extract) }
  extract
}

pub fn wkt_of(extract: Extract, unit: Unit = :millimeters) -> Text {
  var text = List<u8>()
  wkt.write(extract, unit, piece => text.extend(piece))
  text.into_text() else panic("WKT is ASCII")
}

pub fn stream_of(network: Network) -> List<u8> {
  var writer = Writer.new()
  walks.write(network, edit writer)
  writer.finish()
}

// A ring of any points at all.
pub type Ring = List<Point> where it.size > 0

pub fn extract_of(parcels: [List<Ring>]) -> Extract {
  var extract = Extract {}
  for rings in parcels {
    for ring in rings {
      for point in ring { extract.rings.push(point) }
      extract.rings.close()
    }

    extract.ring_counts.push(rings.size)
  }

  extract.labels = Labels.blank(parcels.size, extract.rings.count())
  extract
}

// With only nine places to go, generated rings often share edges, repeat points and turn back.
pub type Spot = Int where 0 <= it < 9
pub type CrowdedRing = List<Spot> where it.size > 0

pub fn crowded_extract(parcels: [List<CrowdedRing>]) -> Extract {
  extract_of(parcels.map(rings => rings.map(ring => on_grid(ring))))
}

fn on_grid(ring: CrowdedRing) -> Ring { ring.map(spot => Point { x: spot % 3, y: spot / 3 }) }

pub type Shape = polygon(List<CrowdedRing>) | multi(List<CrowdedPart>)
pub type CrowdedPart = List<CrowdedRing> where it.size > 0

// Spells a shape as `unpack` should, with no help from the program.
pub fn Shape.wkt(self) -> Text {
  match self {
    :polygon(rings) => "POLYGON {rings_wkt(rings)}"
    :multi(parts) => "MULTIPOLYGON {bracketed(parts.map(rings => rings_wkt(rings)))}"
  }
}

fn rings_wkt(rings: [CrowdedRing]) -> Text {
  bracketed(rings.map(ring => bracketed((ring + [ring[0]]).map(spot => "{spot % 3} {spot / 3}"))))
}

fn bracketed(items: [Text]) -> Text {
  if items.is_empty() { "EMPTY" } else { "({items.join(", ")})" }
}

// Any numbers count up from 7/8, so that they soon get another digit.
pub fn lines_of(shapes: [Shape], is_numbered: Bool) -> Text {
  var text = ""
  for at, shape in shapes {
    if is_numbered { text.add("7/{8 + at}\t") }
    text.add("{shape.wkt()}\n")
  }

  text
}

// Crowded rings have a junction at nearly every vertex. These have few or none, since each follows
// one of three tracks that lie apart. It may start anywhere, run either way, go round several times
// and cut a corner.
pub data Circuit { track: Track, start: u8, is_reversed: Bool, laps: Laps, skipped: u8? }

type Track = Int where 0 <= it < 3
type Laps = Int where 1 <= it <= 3

pub fn sparse_extract(parcels: [List<Circuit>]) -> Extract {
  extract_of(parcels.map(circuits => circuits.map(circuit => on_track(circuit))))
}

fn on_track(circuit: Circuit) -> Ring {
  size = 3 + circuit.track
  var ring = List.filled_by(size * circuit.laps, at => {
    corner = (circuit.start + at) % size
    Point { x: 100 * circuit.track + corner, y: corner * corner }
  })

  if circuit.is_reversed { ring.reverse() }
  if circuit.skipped is some(at) and at < ring.size { _ = ring.remove(at) }
  ring
}

// Three plots, a road, an enclave and two houses.
pub const street: Str = embed "../examples/street.wkt"

// Numbered parcels, which meet parcel 12 in several ways.
pub const block: Str = embed "../examples/block.wkt"

// The first number is a packed file's signature, and the others differ only by spaces.
pub const padded = """
  PARC\tPOLYGON ((0 0, 900 0, 900 900, 0 0))
  12  \tPOLYGON ((0 0, 900 900, 0 900, 0 0))
   12\tPOLYGON EMPTY

  """
