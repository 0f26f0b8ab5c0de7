// Reads and writes polygons as well-known text (WKT), one on each line:
//
//   POLYGON ((0 0, 9000 0, 9000 9000, 0 0), (5000 1000, 8000 4000, 8000 1000, 5000 1000))
//
// Any ring that ends where it starts is accepted, even if it crosses itself or has no area.
import ./spelling { line_of, point_text, ring_text, rings_with_commas }
import ./groups { Groups }
import ./survey { Extract, Point }

pub table Problem | message: Str {
  no_polygon      | "expected POLYGON"
  no_open         | "expected ("
  no_comma        | "expected a comma or )"
  no_coordinate   | "expected a coordinate in whole millimeters"
  too_large       | "the coordinate doesn't fit in 64 bits"
  not_closed      | "the ring doesn't return to its first point"
  trailing_text   | "expected the end of the line"
}

// `column` counts bytes, from 1.
pub data SyntaxError { column: Int, problem: Problem }

const blanks = ascii_set(" \t")
const digits = ascii_set("0123456789")
const letters = ascii_set_where(c => c is 'a'..='z' | 'A'..='Z')

type Parser { line: [u8], at: Size = 0 }

// Adds the polygon on a line to the extract. After a failure, the extract may hold a part of it.
pub fn read_polygon(line: [u8], edit extract: Extract) {
  claim if succeeds and (old extract).is_whole() { extract.is_whole() }
  claim if succeeds { extract.ring_counts.size == old extract.ring_counts.size + 1 }

  var parser = Parser { line }, ring_count: Size = 0
  if not parser.eat_keyword("POLYGON") { fail parser.error(:no_polygon) }
  if not parser.eat_keyword("EMPTY") {
    if not parser.eat('(') { fail parser.error(:no_open) }
    loop {
      invariant extract.ring_counts == old extract.ring_counts
        and extract.rings.count() == old extract.rings.count() + ring_count
      invariant if (old extract).is_whole() {
        extract.rings.open().size == 0 and every ring in extract.rings.closed() { ring.size > 0 }
      }

      parser.read_ring(edit extract)
      ring_count += 1
      if not parser.has_next_item() { break }
    }
  }

  parser.skip_blanks()
  if parser.at < line.size { fail parser.error(:trailing_text) }
  extract.ring_counts.push(ring_count)
}

fn Parser.read_ring(edit self, edit extract: Extract) {
  claim if succeeds {
    extract.rings.count() == old extract.rings.count() + 1
      and extract.rings.open().size == 0
      and (old extract.rings.closed()).is_prefix_of(extract.rings.closed())
      and extract.rings.closed()[old extract.rings.count()].size > 0
  }

  if not @eat('(') { fail @error(:no_open) }
  first = @read_point()
  var latest = first, is_closed = false
  while @has_next_item() {
    extract.rings.push(latest)
    latest = @read_point()
    is_closed = latest == first
  }

  if not is_closed { fail SyntaxError { column: @at, problem: :not_closed } }
  extract.rings.close()
}

// Reads the comma before a list's next item, or else the bracket that ends the list.
fn Parser.has_next_item(edit self) -> Bool {
  if @eat(',') { return true }
  if @eat(')') { return false }
  fail @error(:no_comma)
}

fn Parser.read_point(edit self) -> Point {
  x = @read_coordinate()
  y = @read_coordinate()
  Point { x, y }
}

fn Parser.read_coordinate(edit self) -> Int {
  @skip_blanks()
  first_digit = if @line.get(@at) is some('-' | '+') { @at + 1 } else { @at }
  end = @line.skip(first_digit, digits)
  is_whole = @line.get(end) is none | some(' ' | '\t' | ',' | ')')
  if end == first_digit or not is_whole { fail @error(:no_coordinate) }
  coordinate = @line[@at..end].to_int() else fail @error(:too_large)
  @at = end
  coordinate
}

fn Parser.eat_keyword(edit self, keyword: Str) -> Bool {
  @skip_blanks()
  end = @line.skip(@at, letters)
  if not @line[@at..end].equals_no_case_ascii(keyword) { return false }
  @at = end
  true
}

fn Parser.eat(edit self, symbol: u8) -> Bool {
  @skip_blanks()
  if @line.get(@at) != symbol { return false }
  @at += 1
  true
}

fn Parser.skip_blanks(edit self) { @at = @line.skip(@at, blanks) }

fn Parser.error(self, problem: Problem) -> SyntaxError { SyntaxError { column: @at + 1, problem } }

const piece_size = 1 << 16

// Writes a line for each parcel. The text is passed to `add` in pieces, and is never held whole.
pub fn write<E>(extract: Extract, add: fn([u8]) fails E) {
  proved require extract.is_whole()
  claim never panics

  var text = List<u8>(), first_ring = 0
  for parcel, ring_count in extract.ring_counts {
    invariant first_ring == extract.ring_counts[..parcel].sum()

    write_line(extract.rings, first_ring, first_ring + ring_count, edit text)
    first_ring += ring_count
    if text.size >= piece_size {
      add(text)
      text.clear()
    }
  }

  add(text)
}

fn write_line(rings: Groups<Point>, first: Size, end: Size, edit text: List<u8>) {
  require first <= end <= rings.count()
  proved require every ring in rings.closed() { ring.size > 0 }
  claim never panics
  spec parcel = rings.closed()[first..end]
  claim text == old text + line_of(parcel)

  if first == end { return text.extend("POLYGON EMPTY\n") }
  text.extend("POLYGON (")
  for index in first..end - 1 {
    invariant text == old text + "POLYGON (".bytes + rings_with_commas(parcel[..index - first])

    write_ring(rings.group(index), edit text)
    text.extend(", ")
  }

  write_ring(rings.group(end - 1), edit text)
  text.extend(")\n")
}

fn write_ring(ring: [Point], edit text: List<u8>) {
  claim text == old text + ring_text(ring)

  text.push('(')
  for point in ring {
    write_point(point, edit text)
    text.extend(", ")
  }

  write_point(ring[0], edit text)
  text.push(')')
}

fn write_point(point: Point, edit text: List<u8>) {
  claim text == old text + point_text(point)

  text.extend_number(point.x, 10)
  text.push(' ')
  text.extend_number(point.y, 10)
}
