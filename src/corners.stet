// Stores the points of one arc, with whichever predictor takes the fewest bits.
//
// Each function is given the heading with which the walk reaches the arc, so that even its first
// corner can be predicted, from a neighbor's boundary.
part proofs/corners

import leb128
import ./bitstream { Words }
import ./entropy_coding { Event, Field, Reader, Writer, words_after }
import ./prediction { Heading, Prediction, Predictor, Residual, Step, point_after, step_between }
import ./survey { Point }

pub type UnknownPredictor {}

// Writes all but the first of `points`, which the reader already has.
pub fn write(edit writer: Writer, heading: Heading, points: [Point]) {
  require points.size > 0
  claim (old writer).words()
    .add_cheapest(old writer.stream(), steps_of(heading, points), writer.stream())
  claim writer.log == with_points(old writer.log, heading, points)

  predictor = cheapest(writer, heading, points)
  prove every other: Predictor {
    writer.words().arc_bits(predictor, steps_of(heading, points)).size
      <= writer.words().arc_bits(other, steps_of(heading, points)).size
  }

  write_with(edit writer, predictor, heading, points)
}

// A tie goes to the earlier predictor.
fn cheapest(writer: Writer, heading: Heading, points: [Point]) -> Predictor {
  require points.size > 0
  claim every other: Predictor {
    cost(writer, result, heading, points) <= cost(writer, other, heading, points)
  }

  claim result == best_for(writer.words(), steps_of(heading, points))

  straight = cost(writer, :straight, heading, points)
  square = cost(writer, :square, heading, points)
  parallelogram = cost(writer, :parallelogram, heading, points)
  if straight <= min(square, parallelogram) { return :straight }
  if square <= parallelogram { :square } else { :parallelogram }
}

// Returns how many bits `write_with` would write.
fn cost(writer: Writer, predictor: Predictor, start: Heading, points: [Point]) -> Int {
  require points.size > 0
  spec steps = steps_of(start, points)
  claim result == writer.words().arc_bits(predictor, steps).size

  var bits = writer.cost(:predictor, u64(Int(predictor))), heading = start
  spec head = bits
  for at in 1..points.size {
    invariant heading == heading_at(steps, at)
      and bits == head + writer.words().points_bits(predictor, steps, at - 1).size

    step = step_between(points[at - 1], points[at])
    ((first_field, first), (second_field, second)) = numbers_for(predictor, heading, step)
    bits += writer.cost(first_field, first) + writer.cost(second_field, second)
    heading.advance(step)
  }

  bits
}

fn write_with(edit writer: Writer, predictor: Predictor, start: Heading, points: [Point]) {
  require points.size > 0
  spec steps = steps_of(start, points)
  claim writer.stream() == old writer.stream() + (old writer).words().arc_bits(predictor, steps)
  claim writer.log == log_after(old writer.log, predictor, steps, points.size - 1)

  writer.put(:predictor, u64(Int(predictor)))
  spec head = writer.stream()
  var heading = start
  for at in 1..points.size {
    invariant heading == heading_at(steps, at) and writer.words() == (old writer).words()
    invariant writer.stream() == head + writer.words().points_bits(predictor, steps, at - 1)
    invariant writer.log == log_after(old writer.log, predictor, steps, at - 1)

    step = step_between(points[at - 1], points[at])
    ((first_field, first), (second_field, second)) = numbers_for(predictor, heading, step)
    writer.put(first_field, first)
    writer.put(second_field, second)
    heading.advance(step)
  }
}

// Returns the two numbers that stand for a step, each with its field.
inline fn numbers_for(
  predictor: Predictor,
  heading: Heading,
  step: Step,
) -> ((Field, u64), (Field, u64)) {
  claim never panics

  predicted = predictor.predict(heading)
  residual = predicted.residual(step)
  (first_field, second_field) = fields_for(predicted)
  ((first_field, leb128.zigzag(residual.first)), (second_field, leb128.zigzag(residual.second)))
}

// Adds `count` points to a path that has just its first, and returns their predictor. For proofs,
// `sent` is the path that the writer is thought to have had.
pub fn read(
  edit reader: Reader,
  start: Heading,
  count: Int,
  edit path: List<Point>,
  sent: ProofOnly<List<Point>>,
) -> Predictor {
  require path.size == 1, count >= 0
  spec written = with_points(old reader.log, start, sent)
  spec is_sent =
    sent.size == count + 1 and sent[0] == (old path)[0] and (old reader).is_bound_for(written)
  claim never panics except [entropy_coding.too_many_numbers]
  claim reader.plan == old reader.plan and (fails or path.size == count + 1)
  claim if is_sent { succeeds and path == sent and reader.has_reached(written) }

  spec steps = steps_of(start, sent)
  spec best = best_for(words_after(reader.log), steps)
  proof if is_sent { log_grows(old reader.log, best, steps, 0, count) }
  number = reader.get(:predictor)
  if number >= u64(Predictor.all.size) { fail UnknownPredictor {} }
  predictor = Predictor.all[Int(number)]

  var heading = start
  for at in 0..count {
    invariant path.size == at + 1 and reader.plan == old reader.plan
    invariant if is_sent {
      predictor == best
        and path == sent[..at + 1]
        and heading == heading_at(steps, at + 1)
        and reader.has_reached(log_after(old reader.log, best, steps, at))
    }

    predicted = predictor.predict(heading)
    (first_field, second_field) = fields_for(predicted)
    proof if is_sent {
      log_grows(old reader.log, best, steps, at + 1, count)
      prediction.corner_is_restored(predicted, sent[at], sent[at + 1])
      two_events_are_next(reader.log, numbers_for(best, heading, steps[at + 2]), reader.plan)
    }

    first = reader.get_signed(first_field)
    second = reader.get_signed(second_field)
    step = predicted.step(Residual { first, second })
    path.push(point_after(path[at], step))
    heading.advance(step)
  }

  predictor
}

pub table fields_for(predicted: Prediction) -> (Field, Field) {
  :blind            => (:blind, :blind)
  :straight(_)      => (:straight_run, :straight_miss)
  :square(_)        => (:square_run, :square_miss)
  :parallelogram(_) => (:parallelogram_miss, :parallelogram_miss)
}
