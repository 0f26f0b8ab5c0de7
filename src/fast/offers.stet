// Works out what each predictor would store for each step, for eight steps at a time.
part proofs/offers

import hint
import leb128
import /src/corners { fields_for }
import /src/entropy_coding { Field, class_of }
import /src/huffman { symbol_count }
import /src/prediction { Heading, Prediction, Predictor, Residual, Step, climb_over, signed_climb }
import ./learning { token_count, token_of }
import ./spots { Stride, step_of, stride_has_parts, stride_is_restored, stride_of, x_of, y_of }

const lanes = 8

// The offers for this many steps are made at once, and stay in the nearest cache until they're
// used.
pub const window = 256

// Each predictor has two rows, for its first and its second numbers. Those are zigzagged and then
// halved, since a token has the lowest bit.
const row_count = 2 * Predictor.all.size

pub data Offers {
  halves: [[u32; window]; row_count] = [[0; window]; row_count],
  tokens: [[ShortToken; window]; row_count] = [[0; window]; row_count],
}

type ShortToken = u32 where it < token_count

// Whether a place has the numbers that prediction.stet gives for a step, under each predictor. The
// step is the last of three strides.
pub spec fn Offers.are_right(
  self,
  at: Int,
  before_last: Stride,
  last: Stride,
  stride: Stride,
) -> Bool {
  heading = Heading { last: step_of(last), before_last: step_of(before_last) }
  @has_offer(0, at, Predictor.straight.predict(heading), step_of(stride))
    and @has_offer(2, at, Predictor.square.predict(heading), step_of(stride))
    and @has_offer(4, at, Predictor.parallelogram.predict(heading), step_of(stride))
}

pub spec fn Offers.has_offer(self, row: Int, at: Int, predicted: Prediction, step: Step) -> Bool {
  @has_number(row, at, fields_for(predicted).0, predicted.residual(step).first)
    and @has_number(row + 1, at, fields_for(predicted).1, predicted.residual(step).second)
}

pub spec fn Offers.has_number(self, row: Int, at: Int, field: Field, number: Int) -> Bool {
  0 <= row < row_count
    and 0 <= at < window
    and @halves[row][at] == leb128.zigzag(number) >> 1
    and @tokens[row][at] == Int(field) * symbol_count + class_of(leb128.zigzag(number))
}

// Makes the offers for the strides after the first two, or for as many as fit. A stride is
// predicted from the two before it.
pub simd fn Offers.make(edit self, strides: [Stride]) {
  require strides.size >= 2
  claim never panics
  claim every at in 0..min(strides.size - 2, window) {
    @are_right(at, strides[at], strides[at + 1], strides[at + 2])
  }

  hint.no_inline()
  count = min(strides.size - 2, window)
  for block in 0..count / lanes {
    invariant every at in 0..block * lanes {
      @are_right(at, strides[at], strides[at + 1], strides[at + 2])
    }

    @make_block(block * lanes, strides[block * lanes..][..lanes + 2])
  }

  if count % lanes != 0 {
    spec before = self
    @make_plainly(count - count % lanes, strides[count - count % lanes..])
    proof right_offers_grow(before, self, strides, count - count % lanes, count % lanes)
  }
}

fn Offers.make_plainly(edit self, start: Size, strides: [Stride]) {
  proved require 2 <= strides.size <= window + 2 - start
  claim @are_kept(old self, start) and @are_right_from(start, strides, strides.size - 2)

  hint.no_inline()
  for lane in 0..strides.size - 2 {
    spec before = self
    @make_one_plainly(start + lane, strides[lane], strides[lane + 1], strides[lane + 2])
    proof lane_is_added(before, self, start, strides, lane)
  }
}

inline fn Offers.make_one_plainly(
  edit self,
  at: Size,
  before_last: Stride,
  last: Stride,
  stride: Stride,
) {
  claim @are_kept(old self, at) and @are_right(at, before_last, last, stride)

  heading = Heading { last: step_of(last), before_last: step_of(before_last) }
  proof {
    prediction.residual_has_33_bits(:straight, heading, step_of(stride))
    prediction.residual_has_33_bits(:square, heading, step_of(stride))
    prediction.residual_has_33_bits(:parallelogram, heading, step_of(stride))
  }

  @put_offer(0, at, Predictor.straight.predict(heading), step_of(stride))
  @put_offer(2, at, Predictor.square.predict(heading), step_of(stride))
  @put_offer(4, at, Predictor.parallelogram.predict(heading), step_of(stride))
}

inline fn Offers.put_offer(edit self, row: Size, at: Size, predicted: Prediction, step: Step) {
  residual = predicted.residual(step)
  (first_field, second_field) = fields_for(predicted)
  @put_plainly(row, at, first_field, leb128.zigzag(residual.first))
  @put_plainly(row + 1, at, second_field, leb128.zigzag(residual.second))
}

inline fn Offers.put_plainly(edit self, row: Size, at: Size, field: Field, number: u64) {
  @halves[row][at] = u32(number >> 1)
  @tokens[row][at] = u32(token_of(field, u8(class_of(number))))
}

const zeros = [i32(0); lanes]

// For steps of less than 1 km, an F32 gives each rise to within 1, and holds each number exactly.
const short = 1 << 20

inline fn Offers.make_block(edit self, start: Size, strides: [Stride]) {
  require strides.size == lanes + 2, start + lanes <= window
  claim @are_kept(old self, start) and @are_right_from(start, strides, lanes)

  var x = zeros, y = zeros, last_x = zeros, last_y = zeros, before_x = zeros, before_y = zeros
  for k in 0..lanes {
    (before_x[k], before_y[k]) = (x_of(strides[k]), y_of(strides[k]))
  }

  for k in 0..lanes {
    (last_x[k], last_y[k]) = (x_of(strides[k + 1]), y_of(strides[k + 1]))
  }

  for k in 0..lanes { (x[k], y[k]) = (x_of(strides[k + 2]), y_of(strides[k + 2])) }

  var sizes: u32 = 0
  prove every k in 0..lanes {
    before_x[k] == x_of(strides[k])
      and before_y[k] == y_of(strides[k])
      and last_x[k] == x_of(strides[k + 1])
      and last_y[k] == y_of(strides[k + 1])
      and x[k] == x_of(strides[k + 2])
      and y[k] == y_of(strides[k + 2])
  }

  for k in 0..lanes {
    invariant sizes >= 2 * short or every done in 0..k {
      is_short(x[done], y[done]) and is_short(before_x[done], before_y[done])
    }

    proof sizes_show(sizes, x[k], y[k], before_x[k], before_y[k])
    sizes |= u32.wrap(
      (x[k] +% short) | (y[k] +% short) | (before_x[k] +% short) | (before_y[k] +% short)
    )
  }

  if sizes >= 2 * short { return @make_plainly(start, strides) }

  prove every k in 0..lanes { is_short(last_x[k], last_y[k]) } by {
    prove if k > 0 {
      last_x[k] == x[k - 1] and last_y[k] == y[k - 1]
    } else {
      last_x[0] == before_x[1] and last_y[0] == before_y[1]
    }
  }

  for k in 0..lanes {
    spec before = self
    @make_one(start + k, before_x[k], before_y[k], last_x[k], last_y[k], x[k], y[k])
    proof {
      stride_has_parts(strides[k])
      stride_has_parts(strides[k + 1])
      stride_has_parts(strides[k + 2])
    }

    proof lane_is_added(before, self, start, strides, k)
  }
}

// Makes one lane's offers.
inline fn Offers.make_one(
  edit self,
  at: Size,
  before_x: i32,
  before_y: i32,
  last_x: i32,
  last_y: i32,
  x: i32,
  y: i32,
) {
  proved require at < window, is_short(before_x, before_y), is_short(last_x, last_y), is_short(x, y)
  claim never panics
  claim @are_kept(old self, at)
  claim @are_right(at, stride_of(before_x, before_y), stride_of(last_x, last_y), stride_of(x, y))

  proof {
    stride_is_restored(before_x, before_y)
    stride_is_restored(last_x, last_y)
    stride_is_restored(x, y)
  }

  (wide, tall) = (size_of(last_x), size_of(last_y))
  (main, other) = (max(max(wide, tall), 1), min(wide, tall))
  sign = last_x ^ last_y
  is_blind = (last_x | last_y) == 0

  // With no direction the slope is 0 and the main axis is x, so these are just the step.
  (run, rise) = if tall > wide { (y, x) } else { (x, y) }
  miss = rise -% rise_over(run, main, other, sign)
  (square_run, square_rise) = if wide > tall { (y, x) } else { (x, y) }
  square_miss = square_rise +% rise_over(square_run, main, other, sign)
  completes = (not is_blind) & ((before_x | before_y) != 0)

  spec last = Step { x: last_x, y: last_y }
  proof if not is_blind {
    prediction.rise_along(last, false, run)
    prediction.rise_along(last, true, square_run)
  }

  prove is_blind == (last_x == 0 and last_y == 0)
    and completes == (not is_blind and (before_x != 0 or before_y != 0))
  prove (sign < 0) == ((last_x < 0) != (last_y < 0))
  prove miss == rise - signed_climb(last, false, run)
    and square_miss == square_rise - signed_climb(last, true, square_run)
  prove if is_blind { miss == y and square_miss == y }
  spec heading = Heading { last, before_last: Step { x: before_x, y: before_y } }
  prove Predictor.straight.predict(heading).residual(Step { x, y })
    == Residual { first: run, second: miss }
  prove Predictor.square.predict(heading).residual(Step { x, y })
    == Residual { first: square_run, second: square_miss }

  square_run_field = if is_blind { base_of(:blind) } else { base_of(:square_run) }
  square_miss_field = if is_blind { base_of(:blind) } else { base_of(:square_miss) }
  @put(0, at, if is_blind { base_of(:blind) } else { base_of(:straight_run) }, run)
  @put(1, at, if is_blind { base_of(:blind) } else { base_of(:straight_miss) }, miss)
  @put(2, at, square_run_field, square_run)
  @put(3, at, square_miss_field, square_miss)
  @put(
    4,
    at,
    if completes { base_of(:parallelogram_miss) } else { square_run_field },
    if completes { x +% before_x } else { square_run },
  )
  @put(
    5,
    at,
    if completes { base_of(:parallelogram_miss) } else { square_miss_field },
    if completes { y +% before_y } else { square_miss },
  )

  prove @has_offer(0, at, Predictor.straight.predict(heading), Step { x, y })
  prove @has_offer(2, at, Predictor.square.predict(heading), Step { x, y })
  prove @has_offer(4, at, Predictor.parallelogram.predict(heading), Step { x, y })
}

inline fn size_of(number: i32) -> i32 { max(number, 0 -% number) }

inline fn base_of(field: Field) -> u32 { u32(Int(field) * symbol_count) }

// Returns `run * other / main`, rounded, and negated if `sign` is negative. The products may wrap,
// but their difference is small, and says which way the estimate is off.
inline fn rise_over(run: i32, main: i32, other: i32, sign: i32) -> i32 {
  proved require -short <= run <= short, 0 <= other <= main <= short, main > 0
  spec climb = climb_over(run.abs(), main, other)
  claim never panics
  claim 0 <= climb <= short and result == if (run < 0) != (sign < 0) { -climb } else { climb }

  length = size_of(run)
  estimate = estimate_of(length, main, other)
  left_over = length *% other +% (main >> 1) -% estimate *% main
  prove left_over == length * other + main / 2 - estimate * main
  rise = estimate +% (left_over >> 31) -% ((main -% 1 -% left_over) >> 31)
  prove rise
    == if left_over < 0 {
      estimate - 1
    } else if left_over >= main {
      estimate + 1
    } else {
      estimate
    }

  prove rise * main <= length * other + main / 2 < rise * main + main
  prove rise == climb
  if (run ^ sign) < 0 { 0 -% rise } else { rise }
}

inline fn estimate_of(length: i32, main: i32, other: i32) -> i32 {
  proved require 0 <= length <= short, 0 <= other <= main <= short, main > 0
  claim never panics
  claim 0 <= result <= 2 * short and -main <= length * other - result * main <= main

  i32((F32(length) * (F32(other) / F32(main)) + 0.5).to_int_clamped(0, 2 * short))
}

inline fn Offers.put(edit self, row: Size, at: Size, base: u32, number: i32) {
  (@halves[row][at], @tokens[row][at]) = half_and_token(base, number)
}

inline fn half_and_token(base: u32, number: i32) -> (u32, ShortToken) {
  proved require -2 * short <= number <= 2 * short, base % symbol_count == 0, base < token_count
  claim never panics
  claim result.0 == leb128.zigzag(number) >> 1
    and result.1 == base + class_of(leb128.zigzag(number))

  half = u32(number ^ (number >> 31))
  prove half == leb128.zigzag(number) >> 1 and leb128.zigzag(number) & 1 == Int(number < 0)
  (half, base | (2 * width_of(half)) | u32(number < 0))
}

// It's `bit_width`, for which AVX2 has no instruction.
inline fn width_of(half: u32) -> u32 {
  proved require half < 1 << 24
  claim never panics
  claim result == half.bit_width()

  var width: u32 = if half >= 1 << 12 { 12 } else { 0 }
  width += if half >> width >= 1 << 6 { 6 } else { 0 }
  width += if half >> width >= 1 << 3 { 3 } else { 0 }

  // This has the widths of 0 to 7, in two bits each.
  width + ((u32(0b11_11_11_11_10_10_01_00) >> (2 * ((half >> width) & 7))) & 3)
}
