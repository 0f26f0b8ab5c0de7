part of offers

spec fn is_short(x: Int, y: Int) -> Bool { -short <= x < short and -short <= y < short }

// Whether the places before `end` are as they were.
spec fn Offers.are_kept(self, before: Offers, end: Int) -> Bool {
  every row in 0..row_count {
    every at in 0..min(end, window) {
      @halves[row][at] == before.halves[row][at] and @tokens[row][at] == before.tokens[row][at]
    }
  }
}

spec fn Offers.are_right_from(self, start: Int, strides: [Stride], count: Int) -> Bool {
  count + 2 <= strides.size and every lane in 0..count {
    @are_right(start + lane, strides[lane], strides[lane + 1], strides[lane + 2])
  }
}

proof fn right_offer_is_kept(
  before: Offers,
  after: Offers,
  end: Int,
  at: Int,
  a: Stride,
  b: Stride,
  c: Stride,
) {
  require after.are_kept(before, end), 0 <= at < min(end, window), before.are_right(at, a, b, c)
  claim after.are_right(at, a, b, c)
}

proof fn lane_is_added(before: Offers, after: Offers, start: Size, strides: [Stride], lane: Size) {
  require lane + 2 < strides.size,
    start + lane < window,
    before.are_right_from(start, strides, lane),
    after.are_kept(before, start + lane)
  require after.are_right(start + lane, strides[lane], strides[lane + 1], strides[lane + 2])
  claim after.are_right_from(start, strides, lane + 1)

  prove every k in 0..lane {
    after.are_right(start + k, strides[k], strides[k + 1], strides[k + 2])
  } by {
    right_offer_is_kept(
      before,
      after,
      start + lane,
      start + k,
      strides[k],
      strides[k + 1],
      strides[k + 2],
    )
  }
}

proof fn right_offers_grow(
  before: Offers,
  after: Offers,
  strides: [Stride],
  start: Size,
  count: Size,
) {
  require start + count + 2 <= strides.size, start + count <= window, after.are_kept(before, start)
  require every at in 0..start {
    before.are_right(at, strides[at], strides[at + 1], strides[at + 2])
  }

  require after.are_right_from(start, strides[start..][..count + 2], count)
  claim every at in 0..start + count {
    after.are_right(at, strides[at], strides[at + 1], strides[at + 2])
  }
}

proof fn sizes_show(sizes: u32, x: i32, y: i32, before_x: i32, before_y: i32) {
  claim if sizes | u32.wrap((x +% short) | (y +% short) | (before_x +% short) | (before_y +% short))
      < 2 * short {
    sizes < 2 * short and is_short(x, y) and is_short(before_x, before_y)
  }
}
