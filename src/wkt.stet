// Reads and writes parcels as well-known text (WKT), one on each line:
//
//   POLYGON ((0 0, 9000 0, 9000 9000, 0 0), (5000 1000, 8000 4000, 8000 1000, 5000 1000))
//   MULTIPOLYGON (((0 0, 9 0, 9 9, 0 0)), ((20 0, 29 0, 29 9, 20 0)))
//
// In a numbered extract, each line starts with a parcel number and a tab.
//
// Any ring that ends where it starts is accepted, even if it crosses itself or has no area.
import ./spelling {
  head_of, line_for, line_of, opening_of, point_text, ring_text, rings_with_commas, text_for,
}
import ./groups { Groups }
import ./labels { Label, number_size }
import ./survey { Extract, Point }
import ./units { Unit }

pub table Problem | message: Str {
  no_number       | "expected a parcel number and a tab"
  bad_number      | "a parcel number has 1 to 64 ASCII characters, from space to ~"
  no_polygon      | "expected POLYGON"
  no_open         | "expected ("
  empty_part      | "a part can't be EMPTY"
  no_comma        | "expected a comma or )"
  no_coordinate   | "expected a coordinate in whole millimeters"
  too_large       | "the coordinate doesn't fit in 64 bits"
  no_meters       | "expected a coordinate in meters, such as 12 or -0.5"
  too_fine        | "the coordinate has a fraction of a millimeter, which can't be stored"
  too_many_meters | "the coordinate's millimeters don't fit in 64 bits"
  not_closed      | "the ring doesn't return to its first point"
  trailing_text   | "expected the end of the line"
}

// What `pack` has to be told about an extract's lines.
pub data Dialect { is_numbered: Bool = false, unit: Unit = :millimeters }

// `column` counts bytes, from 1.
pub data SyntaxError { column: Int, problem: Problem }

// A mistake in an extract, whose lines are counted from 1.
pub data BadLine { number: Int, error: SyntaxError }

const blanks = ascii_set(" \t")
const coordinate_ends = ascii_set(" \t,)")
const digits = ascii_set("0123456789")
const letters = ascii_set_where(c => c is 'a'..='z' | 'A'..='Z')

type Parser { line: [u8], unit: Unit, at: Size = 0 }

// Adds the parcel on a line to the extract. After a failure, the extract may hold a part of it.
pub fn read_parcel(line: [u8], unit: Unit, edit extract: Extract) {
  claim if succeeds and (old extract).is_whole() { extract.is_whole() }
  claim if succeeds { extract.ring_counts.size == old extract.ring_counts.size + 1 }

  var parser = Parser { line, unit }
  if extract.labels.is_numbered { extract.labels.numbers.add(parser.read_number()) }

  first_ring = extract.rings.count()
  is_multi = not parser.eat_keyword("POLYGON")
  if is_multi and not parser.eat_keyword("MULTIPOLYGON") { fail parser.error(:no_polygon) }
  if not parser.eat_keyword("EMPTY") {
    if is_multi { parser.read_parts(edit extract) } else { parser.read_rings(false, edit extract) }
  }

  parser.skip_blanks()
  if parser.at < line.size { fail parser.error(:trailing_text) }
  extract.ring_counts.push(extract.rings.count() - first_ring)
  extract.labels.is_multi.push(is_multi)
}

fn Parser.read_number(edit self) -> [u8] {
  claim if succeeds {
    labels.is_number(result) and @line[..@at] == result + "\t".bytes
  }

  (number, geometry) = @line.cut('\t')
  if number.is_empty() or geometry is none { fail @error(:no_number) }
  @at = number_size(number)
  if @at < number.size { fail @error(:bad_number) }
  @at += 1
  number
}

// What stays true of a whole extract while a parcel's rings are added.
spec fn has_whole_rings(extract: Extract) -> Bool {
  extract.rings.open().size == 0
    and extract.labels.ends_part.size == extract.rings.count()
    and every ring in extract.rings.closed() { ring.size > 0 }
}

fn Parser.read_parts(edit self, edit extract: Extract) {
  claim if succeeds and has_whole_rings(old extract) { has_whole_rings(extract) }

  if not @eat('(') { fail @error(:no_open) }
  loop {
    @skip_blanks()
    if_empty = @error(:empty_part)
    if @eat_keyword("EMPTY") { fail if_empty }
    @read_rings(true, edit extract)
    if not @has_next_item() { break }
  }
}

// Reads an outline and its holes.
fn Parser.read_rings(edit self, is_part: Bool, edit extract: Extract) {
  claim if succeeds and has_whole_rings(old extract) { has_whole_rings(extract) }

  if not @eat('(') { fail @error(:no_open) }
  loop {
    invariant if has_whole_rings(old extract) { has_whole_rings(extract) }

    @read_ring(edit extract)
    is_last = not @has_next_item()
    extract.labels.ends_part.push(is_part and is_last)
    if is_last { break }
  }
}

fn Parser.read_ring(edit self, edit extract: Extract) {
  claim if succeeds {
    extract.rings.count() == old extract.rings.count() + 1
      and extract.rings.open().size == 0
      and (old extract.rings.closed()).is_prefix_of(extract.rings.closed())
      and extract.rings.closed()[old extract.rings.count()].size > 0
  }

  if not @eat('(') { fail @error(:no_open) }
  first = @read_point()
  var latest = first, is_closed = false
  while @has_next_item() {
    extract.rings.push(latest)
    latest = @read_point()
    is_closed = latest == first
  }

  if not is_closed { fail SyntaxError { column: @at, problem: :not_closed } }
  extract.rings.close()
}

// Reads the comma before a list's next item, or else the bracket that ends the list.
fn Parser.has_next_item(edit self) -> Bool {
  if @eat(',') { return true }
  if @eat(')') { return false }
  fail @error(:no_comma)
}

fn Parser.read_point(edit self) -> Point {
  x = @read_coordinate()
  y = @read_coordinate()
  Point { x, y }
}

fn Parser.read_coordinate(edit self) -> Int {
  @skip_blanks()
  match @unit {
    :millimeters => @read_millimeters()
    :meters => @read_meters()
  }
}

fn Parser.read_millimeters(edit self) -> Int {
  first_digit = if @line.get(@at) is some('-' | '+') { @at + 1 } else { @at }
  end = @line.skip(first_digit, digits)
  is_whole = @line.get(end) is none | some(' ' | '\t' | ',' | ')')
  if end == first_digit or not is_whole { fail @error(:no_coordinate) }
  coordinate = @line[@at..end].to_int() else fail @error(:too_large)
  @at = end
  coordinate
}

fn Parser.read_meters(edit self) -> Int {
  rest = @line[@at..]
  size = rest.find_in(coordinate_ends) else rest.size
  coordinate = units.from_meters(rest[..size]) catch flaw {
    fail @error(match flaw {
      :malformed => :no_meters
      :too_fine => :too_fine
      :too_large => :too_many_meters
    })
  }

  @at += size
  coordinate
}

fn Parser.eat_keyword(edit self, keyword: Str) -> Bool {
  @skip_blanks()
  end = @line.skip(@at, letters)
  if not @line[@at..end].equals_no_case_ascii(keyword) { return false }
  @at = end
  true
}

fn Parser.eat(edit self, symbol: u8) -> Bool {
  @skip_blanks()
  if @line.get(@at) != symbol { return false }
  @at += 1
  true
}

fn Parser.skip_blanks(edit self) { @at = @line.skip(@at, blanks) }

fn Parser.error(self, problem: Problem) -> SyntaxError { SyntaxError { column: @at + 1, problem } }

const piece_size = 1 << 16

// Writes a line for each parcel. The text is passed to `add` in pieces, and is never held whole.
pub fn write<E>(extract: Extract, unit: Unit, add: fn([u8]) fails E) {
  proved require extract.is_whole()
  claim never panics

  var text = List<u8>(), first_ring = 0
  for parcel, ring_count in extract.ring_counts {
    write_parcel(extract, parcel, first_ring, unit, edit text)
    first_ring += ring_count
    if text.size >= piece_size {
      add(text)
      text.clear()
    }
  }

  add(text)
}

// Returns the lines of some parcels, in the order given.
pub fn lines_for(extract: Extract, parcels: [Size], unit: Unit) -> List<u8> {
  proved require extract.is_whole()
  claim result == text_for(extract, parcels, unit)

  first_rings = extract.first_rings()
  var text = List<u8>()
  for parcel in parcels {
    write_parcel(extract, parcel, first_rings[parcel], unit, edit text)
  }

  text
}

fn write_parcel(extract: Extract, parcel: Size, first_ring: Size, unit: Unit, edit text: List<u8>) {
  require parcel < extract.ring_counts.size
  proved require extract.is_whole(), first_ring == extract.first_ring(parcel)
  claim never panics
  claim text == old text + line_for(extract, parcel, unit)

  end_ring = first_ring + extract.ring_counts[parcel]
  label = extract.labels.label(parcel, first_ring, end_ring)
  write_line(label, extract.rings, first_ring, end_ring, unit, edit text)
}

fn write_line(
  label: Label,
  rings: Groups<Point>,
  first: Size,
  end: Size,
  unit: Unit,
  edit text: List<u8>,
) {
  require first <= end <= rings.count(), label.ends_part.size == end - first
  proved require every ring in rings.closed() { ring.size > 0 }
  claim never panics
  spec parcel = rings.closed()[first..end]
  claim text == old text + line_of(label, parcel, unit)

  if not label.number.is_empty() {
    text.extend(label.number)
    text.push('\t')
  }

  text.extend(if label.is_multi { "MULTIPOLYGON " } else { "POLYGON " })
  if first == end { return text.extend("EMPTY\n") }
  text.extend(if label.is_multi { "((" } else { "(" })
  for index in first..end - 1 {
    invariant text
      == old text
        + head_of(label)
        + opening_of(label)
        + rings_with_commas(label, parcel[..index - first], unit)

    write_ring(rings.group(index), unit, edit text)
    text.extend(if label.is_multi and label.ends_part[index - first] { "), (" } else { ", " })
  }

  write_ring(rings.group(end - 1), unit, edit text)
  text.extend(if label.is_multi { "))\n" } else { ")\n" })
}

fn write_ring(ring: [Point], unit: Unit, edit text: List<u8>) {
  claim text == old text + ring_text(ring, unit)

  text.push('(')
  for point in ring {
    write_point(point, unit, edit text)
    text.extend(", ")
  }

  write_point(ring[0], unit, edit text)
  text.push(')')
}

fn write_point(point: Point, unit: Unit, edit text: List<u8>) {
  claim text == old text + point_text(point, unit)

  write_coordinate(point.x, unit, edit text)
  text.push(' ')
  write_coordinate(point.y, unit, edit text)
}

fn write_coordinate(millimeters: Int, unit: Unit, edit text: List<u8>) {
  match unit {
    :millimeters => text.extend_number(millimeters, 10)
    :meters => text.extend(units.in_meters(millimeters))
  }
}
