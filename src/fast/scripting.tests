import /src/corners
import /src/cutting
import /src/entropy_coding { Writer }
import /src/prediction { Heading, point_after }
import /src/samples { CrowdedRing, crowded_extract, parse, stream_of, street }
import /src/survey { Extract }
import ./sample_regions { regions_of }
import ./spots { step_of }

// Writes a script's numbers with the plain code.
fn perform(script: Script, edit writer: Writer) {
  var strides = script.strides[..]
  for item in script.items {
    field = Field.all.first_where(field => is_in(item, field)) else panic("no field")
    if field is :move { writer.adapt() }
    if field is not :predictor {
      writer.put(field, 2 * half_of(item) + (item & 1))
      continue
    }

    end = lead + Int(half_of(item))
    var points: List<Point> = [Point { x: 0, y: 0 }]
    for at, stride in strides[lead..end] { points.push(point_after(points[at], step_of(stride))) }
    heading = Heading { last: step_of(strides[1]), before_last: step_of(strides[0]) }
    corners.write(edit writer, heading, points)
    strides = strides[end..]
  }
}

fn expect_plain_stream(extract: Extract, region_size: Size, script_size: Size) {
  regions = regions_of(extract, region_size)
  seams = Seams.of(regions, 0)
  var cutter = Cutter.new(seams), script = Script {}, writer = Writer.new()
  cutter.regions = regions.reversed()
  loop {
    cutter.cut(seams, script_size, edit script)
    perform(script, edit writer)
    if cutter.regions.is_empty() { break }
  }

  expect writer.finish() == stream_of(cutting.cut(extract))
}

test "a street's numbers are the plain code's, however it's divided" {
  expect_plain_stream(parse(street), each(1..8), each(1, 10, 100))
}

test "so are those of overlapping and degenerate parcels" (
  parcels: List<List<CrowdedRing>>,
  region_size: u8,
  script_size: u8,
) {
  expect_plain_stream(crowded_extract(parcels), region_size % 6 + 1, Int(script_size) + 1)
}

test "a lone ring starts at the same junction in a later region" {
  extract = parse("POLYGON ((5 1, 8 4, 8 1, 5 1))\nPOLYGON ((8 1, 8 4, 5 1, 8 1))\n".repeat(2))
  expect_plain_stream(extract, each(1, 2, 3), 100)
}
