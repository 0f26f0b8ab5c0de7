import ./spots { stride_of }

fn expect_plain_offers(steps: [(Int, Int)]) {
  strides = steps.map(((x, y)) => stride_of(x, y))
  for start in 0..strides.size - 2 by window {
    var offers = Offers {}, plain = Offers {}
    offers.make(strides[start..])
    plain.make_plainly(0, strides[start..].first_items(window + 2))
    expect offers == plain
  }
}

type Length = Int where -short <= it < short

test "short steps get the plain offers" (steps: [(Length, Length); 18], shift: u8) {
  expect_plain_offers(steps.map(((x, y)) => (x >> (shift % 20), y >> (shift % 20))))
}

test "so do all steps of up to 2 mm, which have ties and zeros" {
  var steps = List<(Int, Int)>()
  for last in 0..25 {
    for next in 0..25 {
      steps.extend([(last % 5 - 2, last / 5 - 2), (next % 5 - 2, next / 5 - 2)])
    }
  }

  expect_plain_offers(steps)
}

test "so do the longest short steps, halves that round away from zero, and long steps" {
  lengths = [-short, 1 - short, -short / 2, -3, 0, 1, 699_051, short - 2, short - 1]
  var steps = List<(Int, Int)>()
  for x in lengths {
    for y in lengths {
      for run in lengths { steps.extend([(x, y), (run, -1 - run)]) }
    }
  }

  expect_plain_offers(steps)
  for at in 0..100 { steps[11 * at] = (lengths[at % 9] << 9, short) }
  expect_plain_offers(steps)
}
