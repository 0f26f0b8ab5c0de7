// Reads WKT into Spots. Lines in the usual spellings are read here, and wkt.stet reads the rest, so
// it alone decides what's an error.
import hint
import masks
import /src/survey { Extract, Point }
import /src/wkt
import ./spots { Spot, is_near, origin, spot_of }
import ./tracing { max_items }

// Consecutive parcels that are near enough to `anchor` to be restored from their Spots.
pub data Sheet {
  anchor: Point = origin,
  ring_counts: List<u32> = [],
  ring_ends: List<u32> = [],
  spots: List<Spot> = [],
}

// On each axis, a ring's points have to be within 268 km of its first, and that has to be within
// 1,073 km of the anchor. An anchor has to leave a few bits free in a jump from any other.
pub const ring_reach = 1 << 28
const sheet_reach = 1 << 30
pub const max_anchor = 1 << 50

pub data BadLine { number: Int, error: wkt.SyntaxError }

pub data Scanner {
  // The last sheet is the one that's being filled.
  sheets: List<Sheet> = [Sheet {}],

  // This has all the parcels from the first one that fits on no sheet.
  rest: Extract = Extract {},
  line_count: Size = 0,
}

// Reads some lines. Only the last line of the whole input may lack its line feed.
pub fn Scanner.add_lines(edit self, text: [u8]) fails BadLine {
  var at: Size = 0, scratch = Extract {}
  while at < text.size {
    if @rest.ring_counts.is_empty() {
      edit sheet = @sheets[@sheets.size - 1]
      had = sheet.ring_counts.size
      at = sheet.add_usual_lines(text, at)
      @line_count += sheet.ring_counts.size - had
      if at == text.size { break }
    }

    (line, after) = text[at..].cut('\n')
    @add_any_line(
      if after is none { line } else { line.strip_suffix("\r") else line },
      edit scratch,
    )
    at = text.size - (after?.size else 0)
  }
}

fn Scanner.add_any_line(edit self, line: [u8], edit polygon: Extract) fails BadLine {
  @line_count += 1
  polygon.clear()
  wkt.read_polygon(line, edit polygon) catch error { fail BadLine { number: @line_count, error } }
  if @rest.ring_counts.is_empty() {
    if @sheets[@sheets.size - 1].add_polygon(polygon) { return }

    var sheet = Sheet { anchor: polygon.rings.items.first() else origin }
    if is_near(max_anchor, origin, sheet.anchor) and sheet.add_polygon(polygon) {
      @sheets.push(sheet)
      return
    }
  }

  @rest.append(polygon)
}

// Returns false if the polygon doesn't fit on the sheet.
fn Sheet.add_polygon(edit self, polygon: Extract) -> Bool {
  if @spots.size + polygon.rings.items.size >= max_items { return false }
  for index in 0..polygon.rings.count() {
    ring = polygon.rings.group(index)
    if not (is_near(sheet_reach, @anchor, ring[0])
        and ring.all(point => is_near(ring_reach, ring[0], point))) {
      return false
    }
  }

  for index in 0..polygon.rings.count() {
    for point in polygon.rings.group(index) { @spots.push(spot_of(point)) }
    @ring_ends.push(u32(@spots.size))
  }

  @ring_counts.push(u32(polygon.rings.count()))
  true
}

// A point is only read if the text has this many more bytes, which is enough for any usual one and
// for what follows it.
const lookahead = 48

// Reads lines for as long as they're usual and fit on the sheet, and returns where it stopped.
simd fn Sheet.add_usual_lines(edit self, text: [u8], start: Size) -> Size {
  var at = start
  loop {
    (spot_count, ring_count) = (@spots.size, @ring_ends.size)
    at = @add_usual_line(text, at) else {
      @spots.truncate(spot_count)
      @ring_ends.truncate(ring_count)
      return at
    }

    @ring_counts.push(u32(@ring_ends.size - ring_count))
  }
}

inline fn Sheet.add_usual_line(edit self, text: [u8], start: Size) -> Size? {
  if start + lookahead > text.size or text[start..start + 7] != "POLYGON".bytes { return none }
  var at: Size = start + 7 + Int(text[start + 7] == ' ')
  if text[at] != '(' { return none }

  at += 1
  loop {
    if text[at] != '(' { return none }
    at = try @add_usual_ring(text, at + 1)
    if text[at] != ',' { break }
    at += 1 + Int(text[at + 1] == ' ')
  }

  if text[at] != ')' { return none }
  at += 1 + Int(text[at + 1] == '\r')
  if text[at] == '\n' { at + 1 } else { none }
}

// Reads a ring's points and its closing bracket.
inline fn Sheet.add_usual_ring(edit self, text: [u8], start: Size) -> Size? {
  if start + lookahead > text.size { return none }
  (first, first_size) = try usual_point(text[start..start + lookahead])
  if text[start + first_size] != ',' or not is_near(sheet_reach, @anchor, first) { return none }

  var at: Size = start + first_size, point = first
  while text[at] == ',' {
    @spots.push(spot_of(point))
    if text[at + 1] == ' ' {
      at += 2
    } else {
      hint.cold_path()
      at += 1
    }

    if at + lookahead > text.size { return none }
    (next, size) = try usual_point(text[at..at + lookahead])
    if not is_near(ring_reach, first, next) { return none }
    point = next
    at += size
  }

  if text[at] != ')' or point != first or @spots.size >= max_items { return none }
  @ring_ends.push(u32(@spots.size))
  at + 1
}

// Reads the point at the start of `text`, and returns its size too. The caller has to check that
// a comma or a bracket follows.
inline fn usual_point(text: [u8]) -> (Point, Size)? {
  require text.size == lookahead

  digits = masks.bitmask_x32(at => text[at] -% '0' < 10)
  if digits & 0x3f_ffff == 0b0_1111111111_0_1111111111 and text[10] == ' ' {
    return (Point { x: ten_digits(text, 0), y: ten_digits(text, 11) }, 21)
  }

  hint.cold_path()
  other_point(text)
}

inline fn ten_digits(text: [u8], at: Size) -> Int {
  100 * eight_digits(text.load_le64(at)) + 10 * Int(text[at + 8] & 15) + Int(text[at + 9] & 15)
}

// Returns the value of eight digits, the first of which is in the lowest byte. Each product joins
// neighboring groups of digits, and what it loses at the top isn't wanted.
inline fn eight_digits(digits: u64) -> Int {
  pairs = ((digits & 0x0f0f_0f0f_0f0f_0f0f) *% (1 + (10 << 8))) >> 8
  fours = ((pairs & 0x00ff_00ff_00ff_00ff) *% (1 + (100 << 16))) >> 16
  Int(((fours & 0x0000_ffff_0000_ffff) *% (1 + (10_000 << 32))) >> 32)
}

simd fn other_point(text: [u8]) -> (Point, Size)? {
  require text.size == lookahead

  hint.no_inline()
  others = ~u64(masks.bitmask_x32(at => text[at] -% '0' < 10))
  (x, x_end) = try usual_number(text, others, 0)
  if text[x_end] != ' ' { return none }
  (y, y_end) = try usual_number(text, others, x_end + 1)
  (Point { x, y }, y_end)
}

// Reads a number of up to 14 digits. `others` has a bit for each byte that isn't a digit.
inline fn usual_number(text: [u8], others: u64, start: Size) -> (Int, Size)? {
  is_negative = text[start] == '-'
  first = start + Int(is_negative)
  count = (others >> first).trailing_zeros()
  if not (1 <= count <= 14) { return none }

  leading = min(count, 8)
  var number = eight_digits(text.load_le64(first) <<% (64 - 8 * leading))
  if count > 8 {
    trailing = eight_digits(text.load_le64(first + 8) <<% (128 - 8 * count))
    number = number * powers_of_ten[count - 8] + trailing
  }

  (if is_negative { -number } else { number }, first + count)
}

const powers_of_ten = [1, 10, 100, 1000, 10_000, 100_000, 1_000_000]
