import ./cutting
import ./labels { Labels }
import ./samples { CrowdedRing, Ring, crowded_extract, extract_of, parse, stream_of }

fn expect_round_trip(network: Network) {
  bytes = stream_of(network)
  var reader = Reader.new(bytes)
  expect read(edit reader).network == network
  expect reader.is_at_end()
}

test "rings that share much read back the same" (parcels: List<List<CrowdedRing>>) {
  expect_round_trip(cutting.cut(crowded_extract(parcels)))
}

test "rings of any points read back the same" (parcels: List<List<Ring>>) {
  expect_round_trip(cutting.cut(extract_of(parcels)))
}

// Each move adapts the codes first, as it does in a real stream.
fn stream(numbers: [(Field, u64)]) -> List<u8> {
  var writer = Writer.new()
  for (field, number) in numbers {
    if field is :move { writer.adapt() }
    writer.put(field, number)
  }

  writer.finish()
}

fn read_stream(numbers: [(Field, u64)]) -> Decoded {
  bytes = stream(numbers)
  var reader = Reader.new(bytes)
  read(edit reader)
}

test "two square neighbors, worked by hand" {
  network = cutting.cut(parse("""
    POLYGON ((0 0, 900 0, 900 900, 0 900, 0 0))
    POLYGON ((900 0, 1800 0, 1800 900, 900 900, 900 0))
    """))
  numbers: List<(Field, u64)> = [
    (:parcel_count, 2),

    // The left one starts at 900 0, and goes up the common boundary to a new junction.
    (:ring_count, 1),
    (:start, 0),
    (:jump, 1800),
    (:jump, 0),
    (:leg_count, 1),
    (:move, 0),
    (:ending, 0),
    (:predictor, 0),
    (:blind, 0),
    (:blind, 1800),

    // It turns square, completes a parallelogram, and closes.
    (:move, 4),
    (:predictor, 2),
    (:square_run, 1799),
    (:square_miss, 0),
    (:parallelogram_miss, 0),
    (:parallelogram_miss, 0),
    (:start_offset, 3),

    // The right one starts at the newest junction, and comes down by its older exit.
    (:ring_count, 1),
    (:start, 1),
    (:leg_count, 1),
    (:move, 3),
    (:move, 4),
    (:predictor, 2),
    (:square_run, 1800),
    (:square_miss, 0),
    (:parallelogram_miss, 0),
    (:parallelogram_miss, 0),
    (:start_offset, 1),
  ]
  expect stream_of(network) == stream(numbers)
  expect read_stream(numbers) == Decoded { network, predictor_uses: [1, 0, 2] }
}

// Reads a walk of two legs, the first of which is one edge between two new junctions.
fn read_walk_ending_with(rest: [(Field, u64)]) -> Decoded {
  var numbers: List<(Field, u64)> = [
    (:parcel_count, 1),
    (:ring_count, 1),
    (:start, 0),
    (:jump, 0),
    (:jump, 0),
    (:leg_count, 1),
    (:move, 0),
    (:ending, 0),
    (:predictor, 0),
    (:blind, 2),
    (:blind, 2),
  ]
  numbers.extend(rest)
  read_stream(numbers)
}

test "a walk that can't be is refused" {
  expect read_walk_ending_with([(:move, 1), (:start_offset, 1)]).network
      .to_extract(Labels.blank(1, 1))
    == parse("POLYGON ((1 1, 0 0, 1 1))")
  expect read_walk_ending_with([(:move, 1), (:start_offset, 2)]) fails BadWalk.start_past_end
  expect read_walk_ending_with([(:move, 3)]) fails BadWalk.unknown_exit
  expect read_walk_ending_with([(:move, 2), (:predictor, 3)]) fails corners.UnknownPredictor {}
  expect read_stream([
    (:parcel_count, 1),
    (:ring_count, 1),
    (:start, each(1, 2, 4, u64.max_value())),
  ]) fails BadWalk.unknown_junction
  expect read_stream([(:parcel_count, 1 << 40)]) fails entropy_coding.CutShort {}
  expect read_stream([(:parcel_count, u64.max_value())]) fails BadWalk.impossible_count
}

test "a walk that ends away from its start is refused" {
  numbers: List<(Field, u64)> = [
    (:parcel_count, 1),
    (:ring_count, 1),
    (:start, 0),
    (:jump, 0),
    (:jump, 0),
    (:leg_count, 2),
    (:move, 0),
    (:ending, 0),
    (:predictor, 0),
    (:blind, 2),
    (:blind, 2),
    (:move, 1),
    (:move, 1),
  ]
  expect read_stream(numbers) fails BadWalk.not_closed
}
