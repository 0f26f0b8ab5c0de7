// Stores the points of one arc, with whichever predictor takes the fewest bits.
//
// Each function is given the heading with which the walk reaches the arc, so that even its first
// corner can be predicted, from a neighbor's boundary.
import ./numbers { Field, Reader, Writer }
import ./prediction { Heading, Prediction, Predictor, Residual, point_after, step_between }
import ./survey { Point }

pub type UnknownPredictor {}

// Writes all but the first of `points`, which the reader already has.
pub fn write(edit writer: Writer, heading: Heading, points: [Point]) {
  write_with(edit writer, cheapest(writer, heading, points), heading, points)
}

// A tie goes to the earlier predictor.
fn cheapest(writer: Writer, heading: Heading, points: [Point]) -> Predictor {
  claim every other: Predictor {
    cost(writer, result, heading, points) <= cost(writer, other, heading, points)
  }

  straight = cost(writer, :straight, heading, points)
  square = cost(writer, :square, heading, points)
  parallelogram = cost(writer, :parallelogram, heading, points)
  if straight <= min(square, parallelogram) { return :straight }
  if square <= parallelogram { :square } else { :parallelogram }
}

// Returns how many bits `write_with` would write.
fn cost(writer: Writer, predictor: Predictor, heading: Heading, points: [Point]) -> Int {
  var bits = writer.cost(:predictor, u64(Int(predictor)))
  each_residual(predictor, heading, points, (field, number) => {
    bits += writer.signed_cost(field, number)
  })

  bits
}

fn write_with(edit writer: Writer, predictor: Predictor, heading: Heading, points: [Point]) {
  writer.put(:predictor, u64(Int(predictor)))
  each_residual(predictor, heading, points, (field, number) => writer.put_signed(field, number))
}

// Calls `visit` with the two numbers that stand for each point after the first.
inline fn each_residual(
  predictor: Predictor,
  start: Heading,
  points: [Point],
  visit: fn(Field, Int),
) {
  var heading = start
  for at in 1..points.size {
    step = step_between(points[at - 1], points[at])
    predicted = predictor.predict(heading)
    residual = predicted.residual(step)
    (first_field, second_field) = fields_for(predicted)
    visit(first_field, residual.first)
    visit(second_field, residual.second)
    heading.advance(step)
  }
}

// Calls `visit` with each of the `count` points that follow `from`, and returns their predictor.
pub fn read(
  edit reader: Reader,
  start: Heading,
  from: Point,
  count: Int,
  visit: fn(Point),
) -> Predictor {
  number = reader.get(:predictor)
  if number >= u64(Predictor.all.size) { fail UnknownPredictor {} }
  predictor = Predictor.all[Int(number)]

  var heading = start, point = from
  for _ in 0..count {
    predicted = predictor.predict(heading)
    (first_field, second_field) = fields_for(predicted)
    first = reader.get_signed(first_field)
    second = reader.get_signed(second_field)
    step = predicted.step(Residual { first, second })
    point = point_after(point, step)
    visit(point)
    heading.advance(step)
  }

  predictor
}

pub table fields_for(predicted: Prediction) -> (Field, Field) {
  :blind            => (:blind, :blind)
  :straight(_)      => (:straight_run, :straight_miss)
  :square(_)        => (:square_run, :square_miss)
  :parallelogram(_) => (:parallelogram_miss, :parallelogram_miss)
}
