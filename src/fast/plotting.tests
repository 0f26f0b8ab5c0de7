import /src/cutting
import /src/numbers { Field, Writer }
import /src/samples { CrowdedRing, crowded_extract, extract_of, parse, street }
import /src/survey { Extract }
import /src/walks
import ./tracing { Tracer }

fn plotted(input: [u8]) -> Extract {
  var tracer = Tracer.new(input), trace = Trace {}, plotter = Plotter {}, plot = Plot {}
  var extract = Extract {}
  while tracer.parcels_left > 0 {
    tracer.read(input, 3, 20, edit trace)
    plotter.plot(trace, edit plot)
    for count in plot.ring_counts { extract.ring_counts.push(count) }
    var first = 0
    for ring in plot.rings {
      for at in 0..ring.size {
        spot = plot.spots[first + (at + ring.start_offset) % ring.size]
        extract.rings.push(point_near(ring.start, spot))
      }

      extract.rings.close()
      first += ring.size
    }
  }

  extract
}

fn stream_of(extract: Extract) -> List<u8> {
  var writer = Writer.new([])
  walks.write(cutting.cut(extract), edit writer)
  writer.finish()
}

test "a street is plotted" { expect plotted(stream_of(parse(street))) == parse(street) }

test "overlapping and degenerate polygons are plotted" (parcels: List<List<CrowdedRing>>) {
  extract = crowded_extract(parcels)
  expect plotted(stream_of(extract)) == extract
}

type Offset = Int where -reach / 2 <= it < reach / 2
type NearRing = List<(Offset, Offset)> where it.size > 0

test "rings of up to 536 km are plotted, wherever they are" (rings: List<(Point, NearRing)>) {
  extract = extract_of([
    rings.map(((center, ring)) => ring.map(((x, y)) => point_after(center, Step { x, y }))),
  ])
  expect plotted(stream_of(extract)) == extract
}

test "a wider ring is left to the plain code" {
  far = each(reach, -reach - 1, 1 << 32)
  text = each("POLYGON ((0 0, {far} 0, 0 5, 0 0))", "POLYGON ((0 0, 5 0, 5 {far}, 0 0))")
  expect plotted(stream_of(parse(text))) fails Unusual {}
}

// `pack` makes a repeated point a junction, but the format lets a file have one as a corner.
test "a zero step inside an arc is left to the plain code" {
  var writer = Writer.new([])
  for field in [Field.parcel_count, :ring_count] { writer.put(field, 1) }
  for field in [Field.start, :jump, :jump, :leg_count] { writer.put(field, 0) }
  writer.adapt()
  writer.put(:move, 2)
  for field in [Field.predictor, :blind, :blind, :start_offset] { writer.put(field, 0) }
  expect plotted(writer.finish()) fails Unusual {}
}
