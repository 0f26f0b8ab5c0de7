fn residual_of(predictor: Predictor, steps: [(Int, Int)]) -> (Int, Int) {
  var heading = Heading {}
  for (x, y) in steps[..steps.size - 1] { heading.advance(Step { x, y }) }
  (x, y) = steps[steps.size - 1]
  residual = predictor.predict(heading).residual(Step { x, y })
  (residual.first, residual.second)
}

test "a straight boundary leaves only a length" {
  expect residual_of(:straight, [(4000, 3000), (8000, 6000)]) == (8000, 0)
  expect residual_of(:straight, [(-3000, -4000), (-600, -800)]) == (-800, 0)
  expect residual_of(:straight, [(4000, 3000), (8000, 6002)]) == (8000, 2)
}

test "a square corner leaves only a length, whichever way it turns" {
  expect residual_of(:square, [(4000, 3000), (-6000, 8000)]) == (8000, 0)
  expect residual_of(:square, [(4000, 3000), (600, -800)]) == (-800, 0)
  expect residual_of(:square, [(0, 5000), (7000, 0)]) == (7000, 0)
}

test "the fourth corner of a parallelogram leaves nothing" {
  expect residual_of(:parallelogram, [(4000, 3000), (100, 900), (-4000, -3000)]) == (0, 0)
  expect residual_of(:parallelogram, [(4000, 3000), (100, 900), (-4001, -2998)]) == (-1, 2)
}

test "with too few edges to go by, a predictor falls back" {
  expect residual_of(:parallelogram, [(4000, 3000), (-6000, 8000)]) == (8000, 0)
  expect residual_of(each(Predictor.all), [(12, -34)]) == (12, -34)
  expect residual_of(each(Predictor.all), [(5, 5), (0, 0), (12, -34)]) == (12, -34)
}

test "a slope is followed to the nearest millimeter" (run: i16, x: i16, y: i16) {
  if x == 0 and y == 0 { return }
  (main, other) = if Int(y).abs() > Int(x).abs() { (Int(y), Int(x)) } else { (Int(x), Int(y)) }
  exact = F64(Int(run) * other) / F64(main)
  expect F64(rise_over(run, Step { x, y })) == exact.round()
}

test "a step across the whole range of coordinates is restored" {
  extremes = [Int.min_value(), -longest - 1, longest, Int.max_value()]
  from = Point { x: each(extremes), y: 0 }
  to = Point { x: each(extremes), y: each(extremes) }
  step = step_between(from, to)
  for predictor in Predictor.all {
    prediction = predictor.predict(Heading { last: Step { x: from.x, y: to.y }, before_last: step })
    expect point_after(from, prediction.step(prediction.residual(step))) == to
  }
}
