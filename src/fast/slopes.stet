// The arithmetic of prediction.stet for short steps, with no branch that depends on a direction.

// Returns `if_true` if `mask` is -1, and `if_false` if it's 0.
pub inline fn pick(mask: Int, if_true: i32, if_false: i32) -> i32 {
  if_false ^ ((if_true ^ if_false) & i32.wrap(mask))
}

// Returns -1 if a direction's main axis is y, and otherwise 0.
pub inline fn steepness(x: i32, y: i32) -> Int { (Int(x).abs() - Int(y).abs()) >> 63 }

// Returns `run * other / main` to the nearest whole number, with halves away from zero.
pub inline fn rise_over(run: i32, main: i32, other: i32) -> Int {
  require main != 0

  product = Int(run) * other
  size = Int(main).abs()
  rise = Int(u64(product.abs() + (size >> 1)) / u64(size))
  sign = (product ^ main) >> 63
  (rise ^ sign) - sign
}

pub inline fn from_zigzag(number: u32) -> i32 { i32(number >> 1) ^ -i32(number & 1) }
