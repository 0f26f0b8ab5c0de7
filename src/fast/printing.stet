// Writes plotted parcels as WKT, in the same spelling as wkt.stet.
import hint
import /src/survey { Point }
import ./plotting { Plot, Ring, place_after }
import ./spots { Spot, point_near }

// Some text, in a buffer that's used again. Numbers are stored 8 bytes at a time, so there's room
// to spare after the text.
pub type Page { buffer: List<u8> = [], size: Size = 0 }

pub fn Page.new() -> Page { Page {} }

pub fn Page.text(self) -> [u8] { @buffer[..@size] }

// Two coordinates of 20 characters, what follows each, and the most that a store can overrun.
const room_for_point = 20 + 1 + 20 + 2 + 8
const room_for_keywords = 16

// Replaces the text with a line for each parcel.
pub simd fn Page.print(edit self, plot: Plot) {
  var at: Size = 0, next_ring: Size = 0
  for ring_count in plot.ring_counts {
    @buffer.grow_to(at + room_for_keywords, 0)
    if ring_count == 0 {
      at = put_text(edit @buffer, at, "POLYGON EMPTY\n")
      continue
    }

    at = put_text(edit @buffer, at, "POLYGON (")
    for ring in plot.rings[next_ring..next_ring + ring_count] {
      @buffer.grow_to(at + (ring.size + 1) * room_for_point + room_for_keywords, 0)
      at = put_ring(edit @buffer, at, ring, plot.spots[ring.first_spot..][..ring.size])
      at = put_text(edit @buffer, at, ", ")
    }

    at = put_text(edit @buffer, at - 2, ")\n")
    next_ring += ring_count
  }

  @size = at
}

// Each of these functions writes at `at`, and returns where its text ends.
inline fn put_text(edit out: [u8], at: Size, text: Str) -> Size {
  out[at..at + text.size].copy_from(text)
  at + text.size
}

inline fn put_ring(edit out: [u8], start: Size, ring: Ring, spots: [Spot]) -> Size {
  var at = put_text(edit out, start, "("), next = ring.start_offset
  for _ in 0..=spots.size {
    at += put_point(edit out[at..][..room_for_point], point_near(ring.start, spots[next]))
    next = place_after(next, spots.size)
  }

  put_text(edit out, at - 2, ")")
}

const eight_digits = 100_000_000

// Writes a point and ", " at the start of `out`.
inline fn put_point(edit out: [u8], point: Point) -> Size {
  require out.size == room_for_point

  if has_ten_digits(point.x) and has_ten_digits(point.y) {
    put_ten_digits(edit out, 0, u64(point.x))
    out[10] = ' '
    put_ten_digits(edit out, 11, u64(point.y))
    return put_text(edit out, 21, ", ")
  }

  put_any_point(edit out, point)
}

inline fn has_ten_digits(number: Int) -> Bool { 10 * eight_digits <= number < 100 * eight_digits }

inline fn put_ten_digits(edit out: [u8], at: Size, number: u64) {
  require number < 100 * eight_digits

  (high, low) = (number / 10_000, number % 10_000)
  out.store_le16(at, u16(four_digits[Int(high / 10_000)] >> 16))
  out.store_le32(at + 2, four_digits[Int(high % 10_000)])
  out.store_le32(at + 6, four_digits[Int(low)])
}

fn put_any_point(edit out: [u8], point: Point) -> Size {
  hint.no_inline()
  after_x = put_text(edit out, put_number(edit out, 0, point.x), " ")
  put_text(edit out, put_number(edit out, after_x, point.y), ", ")
}

inline fn put_number(edit out: [u8], start: Size, number: Int) -> Size {
  out[start] = '-'
  size = u64(i128(number).abs())
  var at = start + Int(number < 0)
  if size < eight_digits { return put_leading_digits(edit out, at, size) }

  high = size / eight_digits
  if high < eight_digits {
    at = put_leading_digits(edit out, at, high)
  } else {
    at = put_leading_digits(edit out, at, high / eight_digits)
    out.store_le64(at, digits_of(high % eight_digits))
    at += 8
  }

  out.store_le64(at, digits_of(size % eight_digits))
  at + 8
}

// Writes a number of up to eight digits, with no leading zeros.
inline fn put_leading_digits(edit out: [u8], at: Size, number: u64) -> Size {
  digits = digits_of(number)
  zeros = min((digits ^ 0x3030_3030_3030_3030).trailing_zeros() / 8, 7)
  out.store_le64(at, digits >> (8 * zeros))
  at + 8 - zeros
}

// Returns eight characters, the first of which is in the lowest byte.
inline fn digits_of(number: u64) -> u64 {
  u64(four_digits[Int(number / 10_000)]) | (u64(four_digits[Int(number % 10_000)]) << 32)
}

const four_digits = four_digit_table()

fn four_digit_table() -> [u32; 10_000] {
  var digits = [u32(0); 10_000]
  for number in 0..10_000 { digits[number] = number.zero_pad(4).bytes.load_le32(0) }
  digits
}
