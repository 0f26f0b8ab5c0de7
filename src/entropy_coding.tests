type Action = put(Field, u64) | put_signed(Field, Int) | adapt

test "numbers read back the same, and take just the bits that they were said to cost" (
  actions: List<Action>,
) {
  var writer = Writer.new(), cost = 0
  for action in actions {
    match action {
      :put(field, number) => {
        cost += writer.cost(field, number)
        writer.put(field, number)
      }
      :put_signed(field, number) => {
        cost += writer.cost(field, leb128.zigzag(number))
        writer.put_signed(field, number)
      }
      :adapt => writer.adapt()
    }
  }

  bytes = writer.finish()
  var reader = Reader.new(bytes)
  for action in actions {
    match action {
      :put(field, number) => expect reader.get(field) == number
      :put_signed(field, number) => expect reader.get_signed(field) == number
      :adapt => reader.adapt()
    }
  }

  expect reader.position == cost
  expect reader.is_at_end()
}

test "the stream, worked by hand" {
  // 0b1101 is in class 2 * 3 + 1, which an untrained code writes in 7 bits. Its middle is 0b10.
  var writer = Writer.new()
  writer.put(:move, 0b1101)
  expect writer.finish() == [0b0000111_1, 0b0_0000000]
}

test "every width, in a stream that's long enough for the weights to be halved" {
  numbers = List.filled_by(20_000, i => u64.max_value() >> (i * i % 127 % 64))
  var writer = Writer.new()
  for number in numbers {
    writer.put(:blind, number)
    writer.adapt()
  }

  bytes = writer.finish()
  var reader = Reader.new(bytes)
  for number in numbers {
    expect reader.get(:blind) == number
    reader.adapt()
  }
}

test "a common number becomes cheap, but only in its own field and only after `adapt`" {
  var writer = Writer.new()
  for _ in 0..100 { writer.put(:square_miss, 0) }
  expect writer.cost(:square_miss, 0) == 7
  writer.adapt()
  expect writer.cost(:square_miss, 0) == 1
  expect writer.cost(:square_run, 0) == 7
}

test "a number that's cut short is refused" {
  var writer = Writer.new()
  writer.put(:jump, u64.max_value())
  bytes = writer.finish()
  var reader = Reader.new(bytes[..each(0..bytes.size)])
  expect reader.get(:jump) fails CutShort {}
}
