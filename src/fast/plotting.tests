import leb128
import /src/cutting
import /src/entropy_coding { Field, Writer }
import /src/labels { Labels }
import /src/prediction { Heading, Predictor, Residual, Step }
import /src/samples { CrowdedRing, crowded_extract, extract_of, parse, stream_of, street }
import /src/survey { Extract }
import ./tracing { Tracer }

fn plotted(input: [u8]) -> Extract {
  var tracer = Tracer.new(), trace = Trace {}, plotter = Plotter.new(), plot = Plot {}
  var extract = Extract {}
  while not tracer.has_read_all() {
    tracer.read(input, 3, 20, edit trace)
    plotter.plot(trace, edit plot)
    for count in plot.ring_counts { extract.ring_counts.push(count) }
    for ring in plot.rings {
      for at in 0..ring.size {
        spot = plot.spots[ring.first_spot + (at + ring.start_offset) % ring.size]
        extract.rings.push(point_near(ring.start, spot))
      }

      extract.rings.close()
    }
  }

  extract.labels = Labels.blank(extract.ring_counts.size, extract.rings.count())
  extract
}

fn replotted(extract: Extract) -> Extract { plotted(stream_of(cutting.cut(extract))) }

test "a street is plotted" { expect replotted(parse(street)) == parse(street) }

test "overlapping and degenerate parcels are plotted" (parcels: List<List<CrowdedRing>>) {
  extract = crowded_extract(parcels)
  expect replotted(extract) == extract
}

type Offset = Int where -reach / 2 <= it < reach / 2
type NearRing = List<(Offset, Offset)> where it.size > 0

test "rings of up to 536 km are plotted, wherever they are" (rings: List<(Point, NearRing)>) {
  extract = extract_of([
    rings.map(((center, ring)) => ring.map(((x, y)) => point_after(center, Step { x, y }))),
  ])
  expect replotted(extract) == extract
}

test "a slope is followed as it is in the plain code" (
  numbers: [i32; 4],
  shift: u8,
  is_square: Bool,
) {
  (run, miss) = (numbers[0] >> 2, numbers[1] >> 2)
  last = Step { x: numbers[2] >> (1 + shift % 31), y: numbers[3] >> (1 + shift % 31) }
  if last == (Step { x: 0, y: 0 }) { return }
  predictor: Predictor = if is_square { :square } else { :straight }
  step = predictor.predict(Heading { last }).step(Residual { first: run, second: miss })
  expect stride_along(
    stride_of(last.x, last.y),
    is_square,
    u32(leb128.zigzag(run)),
    u32(leb128.zigzag(miss)),
  ) == stride_of(step.x, step.y)
}

test "a walk can return to the junctions of an earlier anchor" {
  far = 1 << 32
  extract = parse("""
    POLYGON ((0 0, 5 0, 5 9, 0 0))
    POLYGON (({far} 0, {far + 5} 0, {far + 5} 9, {far} 0))
    POLYGON ((5 0, 9 0, 5 9, 5 0))
    POLYGON (({far + 5} 0, {far + 9} 0, {far + 5} 9, {far + 5} 0))
    """)
  expect replotted(extract) == extract
}

test "a ring that joins two far junctions is left to the plain code" {
  far = each(reach + 1, 1 << 32, (1 << 32) + 1)
  text = "POLYGON ((0 0, 0 0))\nPOLYGON (({far} 0, {far} 0))\nPOLYGON ((0 0, {far} 0, 0 0))"
  expect replotted(parse(text)) fails GaveUp {}
}

test "a wider ring is left to the plain code" {
  far = each(reach, -reach - 1, 1 << 32)
  text = each("POLYGON ((0 0, {far} 0, 0 5, 0 0))", "POLYGON ((0 0, 5 0, 5 {far}, 0 0))")
  expect replotted(parse(text)) fails GaveUp {}
}

// `pack` makes a repeated point a junction, but the format lets a file have one as a corner.
test "a zero step inside an arc is left to the plain code" {
  var writer = Writer.new()
  for field in [Field.parcel_count, :ring_count] { writer.put(field, 1) }
  for field in [Field.start, :jump, :jump, :leg_count] { writer.put(field, 0) }
  writer.adapt()
  writer.put(:move, 2)
  for field in [Field.predictor, :blind, :blind, :start_offset] { writer.put(field, 0) }
  expect plotted(writer.finish()) fails GaveUp {}
}

test "a trace whose lists don't fit together is left to the plain code" {
  var tracer = Tracer.new(), trace = Trace {}, plotter = Plotter.new(), plot = Plot {}
  tracer.read(stream_of(cutting.cut(parse(street))), 100, 1000, edit trace)
  match each(0..6) {
    0 => trace.jumps.clear()
    1 => trace.residuals.clear()
    2 => trace.legs.clear()
    3 => trace.ring_counts.push(1)
    4 => trace.walks[0].start = 1
    else => trace.vertex_count -= 1
  }

  expect plotter.plot(trace, edit plot) fails GaveUp {}
}
