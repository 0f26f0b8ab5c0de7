import /src/prediction { Prediction, Residual, Step }

test "a slope is followed as it is in the plain code" (run: i32, x: i32, y: i32, shift: u8) {
  // The plain code only follows slopes of up to 2^30.
  (short_run, direction) = (run >> 1, Step { x: x >> (1 + shift % 31), y: y >> (1 + shift % 31) })
  if direction == (Step { x: 0, y: 0 }) { return }
  steep = steepness(i32(direction.x), i32(direction.y))
  main = pick(steep, i32(direction.y), i32(direction.x))
  other = pick(steep, i32(direction.x), i32(direction.y))
  rise = rise_over(short_run, main, other)
  expect Prediction.straight(direction).step(Residual { first: short_run, second: 0 })
    == (if steep == 0 { Step { x: short_run, y: rise } } else { Step { x: rise, y: short_run } })
}
