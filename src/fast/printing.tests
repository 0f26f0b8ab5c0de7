import /src/prediction { Step, point_after }
import /src/samples { extract_of }
import /src/wkt
import ./spots { spot_of }

type Offsets = List<(i32, i32)> where it.size > 0
data AnyRing { start: Point, offsets: Offsets, start_offset: u8 }

fn AnyRing.points(self) -> samples.Ring {
  @offsets.map(((x, y)) => point_after(@start, Step { x, y }))
}

fn expect_plain_text(parcels: [List<AnyRing>]) {
  var plot = Plot { ring_counts: parcels.map(rings => u32(rings.size)) }
  for ring in parcels.flatten() {
    start_offset = ring.start_offset % ring.offsets.size
    var spots = ring.points().map(point => spot_of(point))
    spots.rotate_right(start_offset)
    plot.rings.push(Ring {
      start: ring.start,
      first_spot: plot.spots.size,
      size: spots.size,
      start_offset,
    })

    plot.spots.extend(spots)
  }

  var page = Page.new(), plain = List<u8>()
  wkt.write(
    extract_of(parcels.map(rings => rings.map(ring => ring.points()))),
    piece => plain.extend(piece),
  )
  page.print(plot)
  expect page.text() == plain
}

test "the text is the plain code's" (parcels: List<List<AnyRing>>) { expect_plain_text(parcels) }

test "numbers on both sides of each power of ten" {
  for power in 0..=18 {
    for x in [10.pow(power), -(10.pow(power)), Int.min_value()] {
      ring = AnyRing {
        start: Point { x, y: 1_234_567_890 },
        offsets: [(-1, 0), (0, -234_567_891), (1, 9)],
        start_offset: 1,
      }

      expect_plain_text([[ring], [], [ring, ring]])
    }
  }
}
