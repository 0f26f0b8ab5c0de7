// Reads points that are two numbers of up to 14 digits, with one space between them.
part proofs/digits

import hint
import masks
import /src/spelling { is_comma, is_point, is_point_with }
import /src/survey { Point }
import ./spots { Spot, Stride, point_near, spot_is_restored, spot_of }

// A point is only read if the text has this many more bytes, which is enough for the point and for
// the brackets and the line ending after it.
pub const lookahead = 48

type Offset = Int where 0 <= it <= 34

// Most points are spelled like one before them, with the same comma after them, but for the last
// eight digits of each coordinate. Such a point is within 100 km, and only those have to be read.
pub type Pattern {
  text: [u8; 32],
  pub readonly point_size: Offset,
  pub readonly size: Offset,  // with the comma, and any space after it

  // These have a bit for each byte that has to match, and for each that may be any digit.
  needed: u64,
  free: u64,

  // Where the last eight digits are, and the spot if they're all zeros.
  x_at: Offset,
  y_at: Offset,
  base: Spot,

  // The point whose spot that is.
  pub readonly corner: ProofOnly<Point> = proof_only(Point { x: 0, y: 0 }),
}
  claim @needed == u64.max_value() or @has_layout()

// A pattern's points are less than this far beyond its corner, on each axis.
pub const pattern_reach = 100_000_000

pub spec fn Pattern.can_match(self) -> Bool { @needed != u64.max_value() }

pub spec fn Pattern.covers(self, point: Point) -> Bool {
  0 <= point.x - @corner.x < pattern_reach and 0 <= point.y - @corner.y < pattern_reach
}

// Whether a text starts with a point and a comma, which have the pattern's sizes.
pub spec fn Pattern.measures(self, text: [u8], point: Point) -> Bool {
  @point_size < @size <= text.size
    and is_point(text[..@point_size], point)
    and is_comma(text[@point_size..@size])
}

// No text matches this, since it needs more bytes than are compared.
pub const no_pattern = Pattern {
  text: [0; 32],
  point_size: 0,
  size: 0,
  needed: u64.max_value(),
  free: 0,
  x_at: 0,
  y_at: 0,
  base: 0,
}

// Returns none if the text doesn't match.
pub inline fn Pattern.read(self, text: [u8]) -> Spot? {
  require text.size == lookahead
  claim if result is some(spot) {
    point = point_near(@corner, spot)
    @can_match() and @covers(point) and @measures(text, point)
  }

  same = u64(masks.bitmask_x32(at => text[at] == @text[at]))
  if @needed & ~(same | (@free & digits_in(text))) != 0 { return none }
  prove @can_match()

  proof match_is_read(self, text)
  @base +% last_digits(text, @x_at, @y_at)
}

// Reads a point and the comma after it. The pattern has their sizes, but matches nothing if a
// coordinate is negative or has fewer than eight digits.
pub simd fn read_with_pattern(text: [u8]) -> (Point, Pattern)? {
  require text.size == lookahead
  claim if result is some((point, pattern)) {
    pattern.measures(text, point) and (pattern.covers(point) or not pattern.can_match())
  }

  hint.no_inline()
  (point, x_end, y_end) = try point_at(text)
  if text[y_end] != ',' { return none }
  var pattern = Pattern {
    ..no_pattern,
    point_size: y_end,
    size: y_end + 1 + Int(text[y_end + 1] == ' '),
  }

  if min(point.x, point.y) >= 10_000_000 {
    pattern.text.copy_from(text[..32])
    (pattern.x_at, pattern.y_at) = (x_end - 8, y_end - 8)
    pattern.needed = (u64(1) << pattern.size) - 1
    pattern.free = (u64(0xff) << pattern.x_at) | (u64(0xff) << pattern.y_at)
    pattern.base = spot_of(point) -% last_digits(text, pattern.x_at, pattern.y_at)
    pattern.corner = proof_only(
      Point { x: point.x - point.x % pattern_reach, y: point.y - point.y % pattern_reach }
    )
    proof large_number_splits(text, 0, x_end, point.x)
    proof large_number_splits(text, x_end + 1, y_end, point.y)
    prove pattern.corner.x == value(text, 0, x_end - 8) * pattern_reach
    prove pattern.corner.y == value(text, x_end + 1, y_end - 8) * pattern_reach
    prove pattern.base == spot_of(pattern.corner) by { spots_add(pattern.corner, point) }
  }

  (point, pattern)
}

// Returns a point and its size. The caller has to check that a comma or a bracket follows.
pub simd fn read_point(text: [u8]) -> (Point, Offset)? {
  require text.size == lookahead
  claim if result is some((point, size)) { is_point(text[..size], point) }

  hint.no_inline()
  (point, _, size) = try point_at(text)
  (point, size)
}

pub inline fn have_same_start(first: [u8], second: [u8], size: Offset) -> Bool {
  require first.size == lookahead, second.size == lookahead
  claim if result { first[..size] == second[..size] }

  (~masks.bitmask_x32(at => first[at] == second[at])).trailing_zeros() >= size
}

inline fn digits_in(text: [u8]) -> u64 {
  require text.size == lookahead
  claim every at in 0..64 { has_bit(result, at) == (at < 32 and '0' <= text[at] <= '9') }

  masks.bitmask_x32(at => text[at] -% '0' < 10)
}

// What two bytes and four bytes come to, even if they aren't digits.
type TwoDigits = i16 where 0 <= it <= 255
type FourDigits = i32 where 0 <= it <= 255 * 101

// Returns the values of two runs of eight digits. It's `eight_digits`, for both at once.
inline fn last_digits(text: [u8], x_at: Offset, y_at: Offset) -> Stride {
  require text.size == lookahead
  claim if are_digits(text, x_at, x_at + 8) and are_digits(text, y_at, y_at + 8) {
    result == value_of_eight(text, x_at) + (value_of_eight(text, y_at) << 32)
  }

  var digits = [u8(0); 16], twos: [TwoDigits; 8] = [0; 8], fours: [FourDigits; 4] = [0; 4]
  var narrow = [i16(0); 8], eights = [i32(0); 4]
  digits[..8].copy_from(text[x_at..x_at + 8])
  digits[8..].copy_from(text[y_at..y_at + 8])
  for k in 0..8 { twos[k] = two_digits(digits.load_le16(2 * k)) }
  prove every k in 0..8 { twos[k] == digits[2 * k] % 16 * 10 + digits[2 * k + 1] % 16 }
  for k in 0..4 { fours[k] = i32(twos[2 * k]) * 100 + i32(twos[2 * k + 1]) }
  prove every k in 0..4 { fours[k] == twos[2 * k] * 100 + twos[2 * k + 1] }
  for k in 0..8 { narrow[k] = i16(fours[k % 4]) }
  for k in 0..4 {
    eights[k] = i32(narrow[2 * k]) * 10_000 + i32(narrow[2 * k + 1])
  }

  prove eights[0] == fours[0] * 10_000 + fours[1] and eights[1] == fours[2] * 10_000 + fours[3]
  prove every k in 0..8 {
    digits[k] == text[x_at + k] and digits[8 + k] == text[y_at + k]
  }

  prove if are_digits(text, x_at, x_at + 8) { eights[0] == value_of_eight(text, x_at) }
  prove if are_digits(text, y_at, y_at + 8) { eights[1] == value_of_eight(text, y_at) }
  Int.wrap(u64(u32.wrap(eights[0])) | (u64(u32.wrap(eights[1])) << 32))
}

inline fn two_digits(pair: u16) -> TwoDigits {
  claim result == pair % 16 * 10 + (pair >> 8) % 16

  i16(((pair & 0x0f0f) *% (1 + (10 << 8))) >> 8)
}

// Returns a point, and where its two numbers end.
inline fn point_at(text: [u8]) -> (Point, Offset, Offset)? {
  require text.size == lookahead
  claim if result is some((point, x_end, y_end)) {
    x_end < y_end <= 31
      and text[x_end] == ' '
      and is_number(text, 0, x_end, point.x)
      and is_number(text, x_end + 1, y_end, point.y)
      and is_point_with(x_end, text[..y_end], point)
  }

  others = ~digits_in(text)
  (x, x_end) = try number_at(text, others, 0)
  if text[x_end] != ' ' { return none }
  (y, y_end) = try number_at(text, others, x_end + 1)
  (Point { x, y }, x_end, y_end)
}

// Returns a number and where it ends. `others` has a bit for each byte that isn't a digit.
inline fn number_at(text: [u8], others: u64, start: Size) -> (Int, Size)? {
  require text.size == lookahead
  proved require start <= 16, others == ~digits_in(text)
  claim if result is some((number, end)) { is_number(text, start, end, number) }

  is_negative = text[start] == '-'
  first = start + Int(is_negative)
  count = (others >> first).trailing_zeros()
  if not (1 <= count <= 14) { return none }

  var number = value_of(text, first, min(count, 8))
  if count > 8 {
    proof value_splits(text, first, first + 8, first + count)
    number = number * powers_of_ten[count - 8] + value_of(text, first + 8, count - 8)
  }

  (if is_negative { -number } else { number }, first + count)
}

const powers_of_ten = [1, 10, 100, 1000, 10_000, 100_000, 1_000_000]

// Returns the value of up to eight digits.
inline fn value_of(text: [u8], start: Size, count: Int) -> Int {
  proved require 1 <= count <= 8, start + 8 <= text.size, are_digits(text, start, start + count)
  claim result == value(text, start, start + count)

  spec word = text.load_le64(start)
  prove every at in 0..8 { low_nibble(word, at) == text[start + at] % 16 }
  spec shifted = word <<% (64 - 8 * count)
  prove every at in 0..8 {
    low_nibble(shifted, at) == if at < 8 - count { 0 } else { low_nibble(word, at - 8 + count) }
  }

  proof nibbles_have_value(shifted, text, start, count, 8)
  proof nibbles_add_up(shifted)
  eight_digits(text.load_le64(start) <<% (64 - 8 * count))
}

// Returns the value of eight digits, the first of which is in the lowest byte. Each product joins
// neighboring groups of digits, and what it loses at the top isn't wanted.
inline fn eight_digits(digits: u64) -> Int {
  claim if every at in 0..8 { low_nibble(digits, at) < 10 } { result == value_of_word(digits) }

  twos = ((digits & 0x0f0f_0f0f_0f0f_0f0f) *% (1 + (10 << 8))) >> 8
  fours = ((twos & 0x00ff_00ff_00ff_00ff) *% (1 + (100 << 16))) >> 16
  Int(((fours & 0x0000_ffff_0000_ffff) *% (1 + (10_000 << 32))) >> 32)
}
