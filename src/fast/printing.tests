import random
import /src/prediction { Step, point_after }
import /src/samples { extract_of, wkt_of }
import ./spots { spot_of }

type Offsets = List<(i32, i32)> where it.size > 0
data AnyRing { start: Point, offsets: Offsets, start_offset: u8 }

fn AnyRing.points(self) -> samples.Ring {
  @offsets.map(((x, y)) => point_after(@start, Step { x, y }))
}

fn any_labels(parcel_count: Size, ring_count: Size, seed: u64) -> Labels {
  var rng = random.new(seed), labels = Labels { is_numbered: seed % 2 == 1 }
  for _ in 0..ring_count { labels.ends_part.push(rng.below(2) == 0) }
  for _ in 0..parcel_count {
    labels.is_multi.push(rng.below(2) == 0)
    if labels.is_numbered { labels.numbers.add("7".repeat(1 << rng.below(7)).bytes) }
  }

  labels
}

fn expect_plain_text(parcels: [List<AnyRing>], seed: u64) {
  var plot = Plot { ring_counts: parcels.map(rings => u32(rings.size)) }
  for ring in parcels.flatten() {
    start_offset = ring.start_offset % ring.offsets.size
    var spots = ring.points().map(point => spot_of(point))
    spots.rotate_right(start_offset)
    plot.rings.push(Ring {
      start: ring.start,
      first_spot: plot.spots.size,
      size: spots.size,
      start_offset,
    })

    plot.spots.extend(spots)
  }

  var page = Page.new()
  var extract = extract_of(parcels.map(rings => rings.map(ring => ring.points())))
  extract.labels = any_labels(parcels.size, plot.rings.size, seed)
  page.print(plot, extract.labels)
  expect page.text() == wkt_of(extract).bytes
}

test "the text is the plain code's" (parcels: List<List<AnyRing>>, seed: u64) {
  expect_plain_text(parcels, seed)
}

test "numbers on both sides of each power of ten" {
  for power in 0..=18 {
    for x in [10.pow(power), -(10.pow(power)), Int.min_value()] {
      ring = AnyRing {
        start: Point { x, y: 1_234_567_890 },
        offsets: [(-1, 0), (0, -234_567_891), (1, 9)],
        start_offset: 1,
      }

      expect_plain_text([[ring], [], [ring, ring]], u64(power))
    }
  }
}
