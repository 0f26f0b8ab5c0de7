import ./samples { Ring }

fn path(points: [(Int, Int)]) -> List<Point> { points.map(((x, y)) => Point { x, y }) }

fn predictor_for(points: [(Int, Int)]) -> Predictor {
  cheapest(Writer.new(), Heading {}, path(points))
}

test "a road's edge goes straight, an L turns square, and a rectangle completes a parallelogram" {
  expect predictor_for([(0, 0), (4000, 3000), (12000, 9001), (16000, 12001)]) == :straight
  expect predictor_for([(0, 0), (8000, 6000), (6800, 7600), (2800, 4600), (-200, 8600)]) == :square
  expect predictor_for([(0, 0), (8000, 6000), (5000, 10000), (-3000, 4000)]) == :parallelogram
}

// Returns a writer that has learned from some earlier arcs.
fn writer_after(arcs: [Ring]) -> Writer {
  var writer = Writer.new()
  for arc in arcs {
    write(edit writer, Heading {}, arc)
    writer.adapt()
  }

  writer
}

// Counts the bits that were really written, by where a last 1 bit lands.
fn bits_in(take writer: Writer) -> Int {
  writer.put(:parcel_count, 1)
  bytes = writer.finish()
  8 * bytes.size - bytes[bytes.size - 1].trailing_zeros() - 7
}

type NearPoint = (i16, i16)
type NearPath = List<NearPoint> where it.size > 0

fn widened(points: NearPath) -> Ring { points.map(((x, y)) => Point { x, y }) }

test "no other predictor would have written fewer bits" (earlier: List<NearPath>, arc: NearPath) {
  trained = writer_after(earlier.map(points => widened(points)))
  points = widened(arc)
  sizes = Predictor.all.map(predictor => {
    var writer = trained
    write_with(edit writer, predictor, Heading {}, points)
    bits_in(writer)
  })

  for at, predictor in Predictor.all {
    expect sizes[at] == bits_in(trained) + cost(trained, predictor, Heading {}, points)
  }

  var chosen = trained
  write(edit chosen, Heading {}, points)
  expect bits_in(chosen) == sizes.min()
}

test "any points read back, with any predictor" (
  predictor: Predictor,
  heading: Heading,
  arc: Ring,
) {
  var writer = Writer.new()
  write_with(edit writer, predictor, heading, arc)
  bytes = writer.finish()

  var reader = Reader.new(bytes), points: List<Point> = [arc[0]]
  expect read(edit reader, heading, arc.size - 1, edit points, proof_only([])) == predictor
  expect points == arc
}
