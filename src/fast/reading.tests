import /src/entropy_coding { Writer }

type Action = one(Field, u64) | two(Field, u64, Field, u64) | adapt | resume

// Writes the numbers with the plain writer, and reads them back with a cursor.
fn expect_read_back(actions: [Action]) {
  var writer = Writer.new(), bits = 0
  for action in actions {
    numbers: List<(Field, u64)> = match action {
      :one(field, number) => [(field, number)]
      :two(field, number, next_field, next) => [(field, number), (next_field, next)]
      :adapt | :resume => []
    }

    for (field, number) in numbers {
      bits += writer.cost(field, number)
      writer.put(field, number)
    }

    if action is :adapt { writer.adapt() }
  }

  input = writer.finish()
  var model = Model.new(), cursor = Cursor.at(0)
  for action in actions {
    match action {
      :one(field, number) => {
        cursor.refill(input)
        expect cursor.get_wide(edit model, input, field) == number
      }
      :two(field, number, next_field, next) => {
        cursor.refill(input)
        expect cursor.get_wide(edit model, input, field) == number
        expect cursor.get_wide(edit model, input, next_field) == next
      }
      :adapt => model.adapt()
      :resume => cursor = Cursor.at(cursor.position)
    }
  }

  expect cursor.position == bits
}

test "a cursor reads what the plain writer wrote" (actions: List<Action>) {
  expect_read_back(actions)
}

test "every width, in a stream that's long enough for the weights to be halved" {
  var actions = List<Action>()
  for i in 0..10_000 {
    first = u64.max_value() >> (i * i % 127 % 64)
    second = u64(i * 7919) >> (i % 29)
    actions.extend([:two(:blind, first, :square_run, second), :adapt])
  }

  expect_read_back(actions)
}

test "past its end a stream reads as zeros, until the next refill fails" {
  var model = Model.new(), cursor = Cursor.at(0)
  cursor.refill([0b0000_0010])
  for expected in [1, 0] {
    expect cursor.get(edit model, [0b0000_0010], :move) == expected
  }

  expect cursor.refill([0b0000_0010]) fails GaveUp {}
}

// These are the runs of fields that tracing.stet reads between refills.
test "the quick numbers between two refills fit in the window" {
  runs: List<List<Field>> = [[:ring_count, :start, :leg_count], [:move, :ending, :predictor]]
  for run in runs {
    expect run.sum(field => Int(quick_bits(field))) <= window_bits
  }

  for field in Field.all { expect 2 * quick_bits(field) <= window_bits }
}
