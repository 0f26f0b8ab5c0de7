// Regions for the tests of several modules.
import /src/samples { wkt_of }
import /src/survey { Extract }
import /src/wkt
import ./regions { Region }
import ./scanning { Scanner }

// Starts a new region after every `size` parcels.
pub fn regions_of(extract: Extract, size: Size) -> List<Frozen<Region>> {
  text = wkt_of(extract)
  var regions = List<Frozen<Region>>()
  for lines in text.bytes.split_inclusive('\n').chunks(size) {
    var scanner = Scanner.new(wkt.Dialect { is_numbered: extract.labels.is_numbered })
    scanner.add_lines(lines.join([]))
    expect scanner.rest.ring_counts.is_empty()
    for sheet in scanner.sheets.filter(sheet => not sheet.ring_counts.is_empty()) {
      regions.push(Frozen.of(Region.of(sheet, u64(size))))
    }
  }

  regions
}
