// Reads WKT into Spots. Lines in the usual spellings are read here, and wkt.stet reads the rest, so
// it alone decides what's an error.
import hint
import /src/survey { Extract, Point }
import /src/wkt
import ./digits { Pattern, have_same_start, lookahead, no_pattern, read_point, read_with_pattern }
import ./spots { Spot, is_near, origin, point_near, spot_of }
import ./tracing { max_items }

// Consecutive parcels that are near enough to `anchor` to be restored from their Spots.
pub data Sheet {
  anchor: Point = origin,
  ring_counts: List<u32> = [],
  ring_ends: List<u32> = [],
  spots: List<Spot> = [],
}

// On each axis, a ring's points have to be within 268 km of its first, and that has to be within
// 1,073 km of the anchor, or 100 km more if a pattern reads it. An anchor has to leave a few bits
// free in a jump from any other.
pub const ring_reach = 1 << 28
const sheet_reach = 1 << 30
pub const max_anchor = 1 << 50

pub data BadLine { number: Int, error: wkt.SyntaxError }

pub data Scanner {
  // The last sheet is the one that's being filled.
  sheets: List<Sheet> = [Sheet {}],

  // This has all the parcels from the first one that fits on no sheet.
  rest: Extract = Extract {},
  line_count: Size = 0,
}

// Reads some lines. Only the last line of the whole input may lack its line feed.
pub fn Scanner.add_lines(edit self, text: [u8]) fails BadLine {
  var at: Size = 0, scratch = Extract {}
  while at < text.size {
    if @rest.ring_counts.is_empty() {
      edit sheet = @sheets[@sheets.size - 1]
      had = sheet.ring_counts.size
      at = sheet.add_usual_lines(text, at)
      @line_count += sheet.ring_counts.size - had
      if at == text.size { break }
    }

    (line, after) = text[at..].cut('\n')
    @add_any_line(
      if after is none { line } else { line.strip_suffix("\r") else line },
      edit scratch,
    )
    at = text.size - (after?.size else 0)
  }
}

fn Scanner.add_any_line(edit self, line: [u8], edit polygon: Extract) fails BadLine {
  @line_count += 1
  polygon.clear()
  wkt.read_polygon(line, edit polygon) catch error { fail BadLine { number: @line_count, error } }
  if @rest.ring_counts.is_empty() {
    if @sheets[@sheets.size - 1].add_polygon(polygon) { return }

    var sheet = Sheet { anchor: polygon.rings.items.first() else origin }
    if is_near(max_anchor, origin, sheet.anchor) and sheet.add_polygon(polygon) {
      @sheets.push(sheet)
      return
    }
  }

  @rest.append(polygon)
}

// Returns false if the polygon doesn't fit on the sheet.
fn Sheet.add_polygon(edit self, polygon: Extract) -> Bool {
  if @spots.size + polygon.rings.items.size >= max_items { return false }
  for index in 0..polygon.rings.count() {
    ring = polygon.rings.group(index)
    if not (is_near(sheet_reach, @anchor, ring[0])
        and ring.all(point => is_near(ring_reach, ring[0], point))) {
      return false
    }
  }

  for index in 0..polygon.rings.count() {
    for point in polygon.rings.group(index) { @spots.push(spot_of(point)) }
    @ring_ends.push(u32(@spots.size))
  }

  @ring_counts.push(u32(polygon.rings.count()))
  true
}

// Reads lines for as long as they're usual and fit on the sheet, and returns where it stopped.
simd fn Sheet.add_usual_lines(edit self, text: [u8], start: Size) -> Size {
  var at = start, pattern = no_pattern
  loop {
    (spot_count, ring_count) = (@spots.size, @ring_ends.size)
    at = @add_usual_line(text, at, edit pattern) else {
      @spots.truncate(spot_count)
      @ring_ends.truncate(ring_count)
      return at
    }

    @ring_counts.push(u32(@ring_ends.size - ring_count))
  }
}

inline fn Sheet.add_usual_line(edit self, text: [u8], start: Size, edit pattern: Pattern) -> Size? {
  if start + lookahead > text.size or text[start..start + 7] != "POLYGON".bytes { return none }
  var at: Size = start + 7 + Int(text[start + 7] == ' ')
  if text[at] != '(' { return none }

  at += 1
  loop {
    if text[at] != '(' { return none }
    at = try @add_usual_ring(text, at + 1, edit pattern)
    if text[at] != ',' { break }
    at += 1 + Int(text[at + 1] == ' ')
  }

  if text[at] != ')' { return none }
  at += 1 + Int(text[at + 1] == '\r')
  if text[at] == '\n' { at + 1 } else { none }
}

// Reads a ring's points and its closing bracket.
inline fn Sheet.add_usual_ring(edit self, text: [u8], start: Size, edit pattern: Pattern) -> Size? {
  if start + lookahead > text.size { return none }
  first_text = text[start..start + lookahead]
  first = pattern.read(first_text) else {
    hint.cold_path()
    (point, next_pattern) = try read_with_pattern(first_text)
    if not is_near(sheet_reach, @anchor, point) { return none }
    pattern = next_pattern
    spot_of(point)
  }

  @spots.push(first)
  var at: Size = start + pattern.size
  while at + lookahead <= text.size {
    next = text[at..at + lookahead]
    if pattern.read(next) is some(spot) {
      @spots.push(spot)
      at += pattern.size
      continue
    }

    var end = pattern.point_size
    if not have_same_start(next, first_text, end) or next[end] != ')' {
      hint.cold_path()
      (point, size) = try read_point(next)
      first_point = point_near(@anchor, first)
      if next[size] == ',' and is_near(ring_reach, first_point, point) {
        @spots.push(spot_of(point))
        at += size + 1 + Int(next[size + 1] == ' ')
        continue
      }

      if next[size] != ')' or point != first_point { return none }
      end = size
    }

    if @spots.size >= max_items { return none }
    @ring_ends.push(u32(@spots.size))
    return at + end + 1
  }

  none
}
