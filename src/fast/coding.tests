import /src/corners
import /src/entropy_coding { Writer }
import /src/prediction { Heading, Step, point_after }
import /src/survey { Point }
import ./spots { stride_of }

type Length = Int where -(1 << 29) <= it <= 1 << 29
type Steps = List<(Length, Length)> where it.size > lead
type Action = put(Field, u64) | points(Steps, shift: u8) | flush

fn expect_plain_bytes(actions: [Action]) {
  var coder = Coder.new(), script = Script {}, piece = List<u8>(), bytes = List<u8>()
  var plain = Writer.new()
  for index, action in actions + [Action.flush] {
    match action {
      :put(:predictor, _) => {}
      :put(field, number) => {
        if field is :move { plain.adapt() }
        plain.put(field, number >> 10)
        script.put(field, number >> 10)
      }
      :points(lengths, shift) => {
        steps = lengths.map(((x, y)) => Step { x: x >> (shift % 30), y: y >> (shift % 30) })
        var points: List<Point> = [Point { x: 0, y: 0 }]
        for at, step in steps[lead..] { points.push(point_after(points[at], step)) }
        corners.write(edit plain, Heading { last: steps[1], before_last: steps[0] }, points)
        script.put(:predictor, u64(2 * (steps.size - lead)))
        script.strides.extend(steps.map(step => stride_of(step.x, step.y)))
      }
      :flush => {
        size = coder.write(script, index == actions.size, edit piece)
        bytes.extend(piece[..size])
        script.clear()
      }
    }
  }

  expect bytes == plain.finish()
}

test "the bytes are the plain writer's, with the same predictors" (actions: List<Action>) {
  expect_plain_bytes(actions)
}

test "every width, in a stream that's long enough for the weights to be halved" {
  expect_plain_bytes(
    List.filled_by(10_000, i => Action.put(:move, u64.max_value() >> (i * i % 127 % 64)))
  )
}

test "an arc of several windows, between short ones" {
  steps: Steps = List.filled_by(each(window + 1, window + 2, window + 3, 2 * window + 11), i => {
    (i * i % 7919 - 4000, i * 31 % 997 * 9)
  })

  short = Action.points([(0, 0), (5, 1), (-1, 5), (-5, -1)], 0)
  expect_plain_bytes([short, :points(steps, 0), :put(:move, 0), short, :points(steps, 3), short])
}
