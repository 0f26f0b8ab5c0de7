// Works out what each predictor would store for each step, for eight steps at a time.
import hint
import leb128
import /src/corners { fields_for }
import /src/huffman { symbol_count }
import /src/numbers { Field, class_of }
import /src/prediction { Heading, Predictor }
import ./learning { Token, token_count, token_of }
import ./spots { Stride, step_of, x_of, y_of }

const lanes = 8

// The offers for this many steps are made at once, and stay in the nearest cache until they're
// used.
pub const window = 256

// Each predictor has two rows, for its first and its second numbers. Those are zigzagged and then
// halved, since a token has the lowest bit.
const row_count = 2 * Predictor.all.size

pub data Offers {
  halves: [[u32; window]; row_count] = [[0; window]; row_count],
  tokens: [[ShortToken; window]; row_count] = [[0; window]; row_count],
}

type ShortToken = u32 where it < token_count

// Makes the offers for the strides after the first two, or for as many as fit. A stride is
// predicted from the two before it.
pub simd fn Offers.make(edit self, strides: [Stride]) {
  hint.no_inline()
  count = min(strides.size - 2, window)
  for block in 0..count / lanes {
    @make_block(block * lanes, strides[block * lanes..][..lanes + 2])
  }

  if count % lanes != 0 {
    @make_plainly(count - count % lanes, strides[count - count % lanes..])
  }
}

fn Offers.make_plainly(edit self, start: Size, strides: [Stride]) {
  hint.no_inline()
  for lane in 0..strides.size - 2 {
    heading = Heading { last: step_of(strides[lane + 1]), before_last: step_of(strides[lane]) }
    for at, predictor in Predictor.all {
      predicted = predictor.predict(heading)
      residual = predicted.residual(step_of(strides[lane + 2]))
      (first_field, second_field) = fields_for(predicted)
      @put_plainly(2 * at, start + lane, first_field, leb128.zigzag(residual.first))
      @put_plainly(2 * at + 1, start + lane, second_field, leb128.zigzag(residual.second))
    }
  }
}

inline fn Offers.put_plainly(edit self, row: Size, at: Size, field: Field, number: u64) {
  @halves[row][at] = u32(number >> 1)
  @tokens[row][at] = u32(token_of(field, u8(class_of(number))))
}

const zeros = [i32(0); lanes]

// For steps of less than 1 km, an F32 gives each rise to within 1, and holds each number exactly.
const short = 1 << 20

inline fn Offers.make_block(edit self, start: Size, strides: [Stride]) {
  require strides.size == lanes + 2, start + lanes <= window

  var x = zeros, y = zeros, last_x = zeros, last_y = zeros, before_x = zeros, before_y = zeros
  for k in 0..lanes {
    (before_x[k], before_y[k]) = (x_of(strides[k]), y_of(strides[k]))
  }

  for k in 0..lanes {
    (last_x[k], last_y[k]) = (x_of(strides[k + 1]), y_of(strides[k + 1]))
  }

  for k in 0..lanes { (x[k], y[k]) = (x_of(strides[k + 2]), y_of(strides[k + 2])) }

  var sizes: u32 = 0
  for k in 0..lanes {
    sizes |= u32.wrap(
      (x[k] +% short) | (y[k] +% short) | (before_x[k] +% short) | (before_y[k] +% short)
    )
  }

  if sizes >= 2 * short { return @make_plainly(start, strides) }

  for k in 0..lanes {
    (wide, tall) = (size_of(last_x[k]), size_of(last_y[k]))
    (main, other) = (max(max(wide, tall), 1), min(wide, tall))
    slope = F32(other) / F32(main)
    sign = last_x[k] ^ last_y[k]
    is_blind = (last_x[k] | last_y[k]) == 0

    // With no direction the slope is 0 and the main axis is x, so these are just the step.
    (run, rise) = if tall > wide { (y[k], x[k]) } else { (x[k], y[k]) }
    miss = rise -% rise_over(run, main, other, slope, sign)
    (square_run, square_rise) = if wide > tall { (y[k], x[k]) } else { (x[k], y[k]) }
    square_miss = square_rise +% rise_over(square_run, main, other, slope, sign)
    completes = (not is_blind) & ((before_x[k] | before_y[k]) != 0)

    square_run_field = if is_blind { base_of(:blind) } else { base_of(:square_run) }
    square_miss_field = if is_blind { base_of(:blind) } else { base_of(:square_miss) }
    @put(0, start + k, if is_blind { base_of(:blind) } else { base_of(:straight_run) }, run)
    @put(1, start + k, if is_blind { base_of(:blind) } else { base_of(:straight_miss) }, miss)
    @put(2, start + k, square_run_field, square_run)
    @put(3, start + k, square_miss_field, square_miss)
    @put(
      4,
      start + k,
      if completes { base_of(:parallelogram_miss) } else { square_run_field },
      if completes { x[k] +% before_x[k] } else { square_run },
    )
    @put(
      5,
      start + k,
      if completes { base_of(:parallelogram_miss) } else { square_miss_field },
      if completes { y[k] +% before_y[k] } else { square_miss },
    )
  }
}

inline fn size_of(number: i32) -> i32 { max(number, 0 -% number) }

inline fn base_of(field: Field) -> u32 { u32(Int(field) * symbol_count) }

// Adding this to an F32 from 0 to 2^23 leaves the nearest whole number in the low bits.
const rounder = F32(1 << 23)

// Returns `run * other / main`, rounded, and negated if `sign` is negative. The products may wrap,
// but their difference is small, and says which way the estimate is off.
inline fn rise_over(run: i32, main: i32, other: i32, slope: F32, sign: i32) -> i32 {
  length = size_of(run)
  estimate = i32.wrap((F32(length) * slope + rounder).bits() & 0x7f_ffff)
  left_over = length *% other +% (main >> 1) -% estimate *% main
  rise = estimate +% (left_over >> 31) -% ((main -% 1 -% left_over) >> 31)
  if (run ^ sign) < 0 { 0 -% rise } else { rise }
}

inline fn Offers.put(edit self, row: Size, at: Size, base: u32, number: i32) {
  // A float's exponent gives the width of its number.
  half = u32(number ^ (number >> 31))
  width = max(F32(i32(half)).bits() >> 23, 126) - 126
  @halves[row][at] = half
  @tokens[row][at] = base | (2 * width) | u32(number < 0)
}
