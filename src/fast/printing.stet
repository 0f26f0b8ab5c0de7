// Writes plotted parcels as WKT in millimeters, in the same spelling as wkt.stet.
part proofs/printing

import hint
import /src/labels { Label, Labels }
import /src/spelling {
  head_of, line_of, opening_of, point_text, points_with_commas, ring_text, rings_with_commas,
  text_of,
}
import /src/survey { Point }
import ./plotting { Plot, Ring, place_after }
import ./spots { Spot, point_near }

// Some text, in a buffer that's used again. Numbers are stored 8 bytes at a time, so there's room
// to spare after the text.
pub type Page { buffer: List<u8> = [], size: Size = 0 }

pub fn Page.new() -> Page { Page {} }

pub fn Page.text(self) -> [u8] { @buffer[..@size] }

// Two coordinates of 20 characters, what follows each, and the most that a store can overrun.
const room_for_point = 20 + 1 + 20 + 2 + 8
const room_for_keywords = 24

// Replaces the text with a line for each parcel.
pub simd fn Page.print(edit self, plot: Plot, labels: Labels) {
  require plot.is_sound(), labels.are_for(plot.ring_counts.size, plot.rings.size)
  claim never panics
  spec counts = plot.ring_counts.map(count => Int(count))
  claim @size <= @buffer.size and counts.sum() <= plot.rings.size
  claim @text() == text_of(labels, counts, plot.outlines()[..counts.sum()], :millimeters)

  var at: Size = 0, next_ring: Size = 0
  for parcel, ring_count in plot.ring_counts {
    invariant at <= @buffer.size and next_ring == counts[..parcel].sum() <= plot.rings.size

    rings = plot.rings[next_ring..next_ring + ring_count]
    label = labels.label(parcel, next_ring, next_ring + ring_count)
    at = put_line(edit @buffer, at, label, rings, plot.spots)
    prove rings.map(ring => ring.points(plot.spots))
      == plot.outlines()[..next_ring + ring_count][next_ring..]
    next_ring += ring_count
  }

  @size = at
}

// Whether `out` has just `text` between `start` and `end`, and is as it was before `start`.
spec fn wrote(out: [u8], before: [u8], start: Int, end: Int, text: [u8]) -> Bool {
  0 <= start <= before.size and start <= end <= out.size and out[..end] == before[..start] + text
}

// Each of these functions writes at `at`, and returns where its text ends.
inline fn put_line(
  edit out: List<u8>,
  start: Size,
  label: Label,
  rings: [Ring],
  spots: [Spot],
) -> Size {
  spec outlines = rings.map(ring => ring.points(spots))
  proved require label.ends_part.size == rings.size
  proved require start <= out.size, every ring in rings { ring.is_in(spots.size) }
  claim never panics
  claim wrote(out, old out, start, result, line_of(label, outlines, :millimeters))

  out.grow_to(start + label.number.size + room_for_keywords, 0)
  var at = put_head(edit out, start, label)
  if rings.is_empty() { return put_text(edit out, at, "EMPTY\n") }

  at = put_either(edit out, at, label.is_multi, "((", "(")
  for index, ring in rings {
    invariant wrote(
      out,
      old out,
      start,
      at,
      head_of(label)
        + opening_of(label)
        + rings_with_commas(label, outlines[..index], :millimeters),
    )

    spec before = out[..at]
    out.grow_to(at + (ring.size + 1) * room_for_point + room_for_keywords, 0)
    prove out[..at] == before
    at = put_ring(edit out, at, ring, spots)
    if index == rings.size - 1 { break }
    at = put_either(edit out, at, label.is_multi and label.ends_part[index], "), (", ", ")
  }

  put_either(edit out, at, label.is_multi, "))\n", ")\n")
}

inline fn put_head(edit out: [u8], start: Size, label: Label) -> Size {
  claim wrote(out, old out, start, result, head_of(label))

  var at = start
  if not label.number.is_empty() {
    at = put_text(edit out, put_text(edit out, at, label.number), "\t")
  }

  put_either(edit out, at, label.is_multi, "MULTIPOLYGON ", "POLYGON ")
}

// With a branch for each text, the size of each copy is a constant.
inline fn put_either(edit out: [u8], at: Size, is_first: Bool, first: Str, second: Str) -> Size {
  if is_first { put_text(edit out, at, first) } else { put_text(edit out, at, second) }
}

inline fn put_text(edit out: [u8], at: Size, text: [u8]) -> Size {
  claim wrote(out, old out, at, result, text)

  out[at..at + text.size].copy_from(text)
  at + text.size
}

inline fn put_ring(edit out: [u8], start: Size, ring: Ring, all_spots: [Spot]) -> Size {
  spec points = ring.points(all_spots)
  proved require ring.is_in(all_spots.size),
    start + (ring.size + 1) * room_for_point + room_for_keywords <= out.size
  claim never panics
  claim wrote(out, old out, start, result, ring_text(points, :millimeters))
    and result + 2 <= out.size

  spots = all_spots[ring.first_spot..][..ring.size]
  spec closed = points + [points[0]]
  var at = put_text(edit out, start, "("), next = ring.start_offset
  for count in 0..spots.size + 1 {
    invariant start < at <= start + 1 + count * room_for_point
    invariant count > spots.size or next == ring.place_of(count)
    invariant wrote(
      out,
      old out,
      start,
      at,
      "(".bytes + points_with_commas(closed[..count], :millimeters),
    )

    point = point_near(ring.start, spots[next])
    at += put_point(edit out[at..][..room_for_point], point)
    next = place_after(next, spots.size)
  }

  proof comma_is_dropped(
    out,
    at,
    (old out)[..start]
      + "(".bytes
      + points_with_commas(points, :millimeters)
      + point_text(points[0], :millimeters),
  )
  put_text(edit out, at - 2, ")")
}

const eight_digits = 100_000_000

// Writes a point and ", " at the start of `out`.
inline fn put_point(edit out: [u8], point: Point) -> Size {
  require out.size == room_for_point
  claim never panics
  claim wrote(out, old out, 0, result, point_text(point, :millimeters) + ", ".bytes)

  if has_ten_digits(point.x) and has_ten_digits(point.y) {
    put_ten_digits(edit out, 0, u64(point.x))
    out[10] = ' '
    put_ten_digits(edit out, 11, u64(point.y))
    return put_text(edit out, 21, ", ")
  }

  put_any_point(edit out, point)
}

inline fn has_ten_digits(number: Int) -> Bool { 10 * eight_digits <= number < 100 * eight_digits }

inline fn put_ten_digits(edit out: [u8], at: Size, number: u64) {
  require number < 100 * eight_digits
  claim if number >= 10 * eight_digits { wrote(out, old out, at, at + 10, decimal(number)) }

  (high, low) = (number / 10_000, number % 10_000)
  proof {
    table_has(high / 10_000)
    table_has(high % 10_000)
    table_has(low)
  }

  out.store_le16(at, u16(four_digits[Int(high / 10_000)] >> 16))
  out.store_le32(at + 2, four_digits[Int(high % 10_000)])
  out.store_le32(at + 6, four_digits[Int(low)])
  prove out[at..at + 10] == four_of(high / 10_000)[2..] + four_of(high % 10_000) + four_of(low)
  proof if number >= 10 * eight_digits { four_more_digits(high) }
}

fn put_any_point(edit out: [u8], point: Point) -> Size {
  require out.size == room_for_point
  claim never panics
  claim wrote(out, old out, 0, result, point_text(point, :millimeters) + ", ".bytes)

  hint.no_inline()
  after_x = put_text(edit out, put_number(edit out, 0, point.x), " ")
  put_text(edit out, put_number(edit out, after_x, point.y), ", ")
}

inline fn put_number(edit out: [u8], start: Size, number: Int) -> Size {
  proved require start + 1 + 20 + 8 <= out.size
  claim never panics
  claim wrote(out, old out, start, result, signed_decimal(number))

  out[start] = '-'
  put_unsigned(edit out, start + Int(number < 0), u64(i128(number).abs()))
}

inline fn put_unsigned(edit out: [u8], start: Size, size: u64) -> Size {
  proved require start + 24 <= out.size
  claim never panics
  claim wrote(out, old out, start, result, decimal(size))

  var at = start
  if size < eight_digits { return put_leading_digits(edit out, at, size) }

  high = size / eight_digits
  if high < eight_digits {
    at = put_leading_digits(edit out, at, high)
  } else {
    at = put_leading_digits(edit out, at, high / eight_digits)
    at = put_eight_digits(edit out, at, high % eight_digits)
    proof eight_more_digits(high)
  }

  put_eight_digits(edit out, at, size % eight_digits)
}

inline fn put_eight_digits(edit out: [u8], at: Size, number: u64) -> Size {
  claim wrote(out, old out, at, result, eight_of(number))

  out.store_le64(at, digits_of(number))
  prove out[at..at + 8] == bytes_of(digits_of(number))
  at + 8
}

// Writes a number of up to eight digits, with no leading zeros.
inline fn put_leading_digits(edit out: [u8], at: Size, number: u64) -> Size {
  claim wrote(out, old out, at, result, decimal(number))

  digits = digits_of(number)
  zeros = min((digits ^ 0x3030_3030_3030_3030).trailing_zeros() / 8, 7)
  out.store_le64(at, digits >> (8 * zeros))
  proof zeros_are_counted(digits, zeros)
  proof zeros_are_dropped(number, zeros)
  prove out[at..at + 8] == bytes_of(digits >> (8 * zeros))
  at + 8 - zeros
}

// Returns eight characters, the first of which is in the lowest byte.
inline fn digits_of(number: u64) -> u64 {
  claim number < eight_digits and bytes_of(result) == eight_of(number)

  proof if number < eight_digits {
    table_has(number / 10_000)
    table_has(number % 10_000)
    halves_join(four_digits[number / 10_000], four_digits[number % 10_000])
  }

  u64(four_digits[Int(number / 10_000)]) | (u64(four_digits[Int(number % 10_000)]) << 32)
}

const four_digits = four_digit_table()

fn four_digit_table() -> [u32; 10_000] {
  var digits = [u32(0); 10_000]
  for number in 0..10_000 { digits[number] = number.zero_pad(4).bytes.load_le32(0) }
  digits
}
