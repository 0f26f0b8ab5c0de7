// Reads WKT into Spots. Lines in the usual spellings of millimeters are read here, and wkt.stet
// reads the rest, so it alone decides what's an error.
part proofs/scanning

import hint
import /src/labels { Labels, number_size }
import /src/spelling {
  Parcels, are_lines, are_points, are_rings, is_closing, is_comma, is_gap, is_geometry, is_opening,
  is_point, is_ring, number_text,
}
import /src/survey { Extract, Point }
import /src/units { Unit }
import /src/wkt { BadLine, Dialect }
import ./digits {
  Pattern, have_same_start, lookahead, no_pattern, pattern_reach, read_point, read_with_pattern,
}
import ./spots { Spot, is_near, is_within, origin, point_near, spot_is_restored, spot_of }
import ./tracing { max_items }

// Consecutive parcels that are near enough to `anchor` to be restored from their Spots.
pub data Sheet {
  anchor: Point = origin,
  ring_counts: List<u32> = [],
  ring_ends: List<u32> = [],
  spots: List<Spot> = [],
}

// The rings that a sheet stands for, with their full coordinates.
pub spec fn Sheet.rings(self) -> [[Point]] {
  claim result.size == @ring_ends.size

  rings_of(restored(@anchor, @spots), @ring_ends)
}

pub spec fn rings_of(points: [Point], ends: [u32]) -> [[Point]] {
  claim result.size == ends.size
    and every ring in 0..ends.size { result[ring] == ring_of(points, ends, ring) }

  range_list(0, ends.size).map(ring => ring_of(points, ends, ring))
}

pub spec fn ring_of(points: [Point], ends: [u32], ring: Int) -> [Point] {
  if not 0 <= ring < ends.size { return [] }
  start = if ring == 0 { 0 } else { ends[ring - 1] }
  if start <= ends[ring] <= points.size { points[start..ends[ring]] } else { [] }
}

pub spec fn restored(near: Point, spots: [Spot]) -> [Point] {
  claim result.size == spots.size
    and every at in 0..spots.size { result[at] == point_near(near, spots[at]) }

  spots.map(spot => point_near(near, spot))
}

// On each axis, a ring's points have to be within 268 km of its first, and that has to be within
// 1,073 km of the anchor, or 100 km more if a pattern reads it. An anchor has to leave a few bits
// free in a jump from any other.
pub const ring_reach = 1 << 28
const sheet_reach = 1 << 30
pub const max_anchor = 1 << 50

pub type Scanner {
  // The last sheet is the one that's being filled.
  pub readonly sheets: List<Sheet> = [Sheet {}],

  // This has all the parcels from the first one that fits on no sheet.
  pub readonly rest: Extract = Extract {},

  // These are for all the parcels, wherever their rings are.
  pub readonly labels: Labels = Labels {},
  unit: Unit,
  line_count: Size = 0,
}
  claim @sheets.size > 0 and @sheets[@sheets.size - 1].is_whole()
  claim @rest.rings.open().size == 0 and (@rest.ring_counts.size > 0 or @rest.rings.count() == 0)
  claim @labels.numbers.open().size == 0

// All that has been read, in order.
spec fn Scanner.rings(self) -> [[Point]] { rings_on(@sheets) + @rest.rings.closed() }

spec fn rings_on(sheets: [Sheet]) -> [[Point]] {
  last = sheets.last() else return []
  rings_on(sheets[..sheets.size - 1]) + last.rings()
}

pub fn Scanner.new(dialect: Dialect) -> Scanner {
  Scanner { labels: Labels { is_numbered: dialect.is_numbered }, unit: dialect.unit }
}

pub fn Scanner.finish(take self) -> (List<Sheet>, Extract, Labels) {
  (take @sheets, take @rest, take @labels)
}

// Reads some lines. Only the last line of the whole input may lack its line feed.
pub fn Scanner.add_lines(edit self, text: [u8]) fails BadLine {
  var at: Size = 0, scratch = Extract.new(@labels.is_numbered)
  while at < text.size {
    if @unit is :millimeters and @rest.ring_counts.is_empty() {
      edit sheet = @sheets[@sheets.size - 1]
      had = sheet.ring_counts.size
      at = sheet.add_usual_lines(text, at, edit @labels)
      @line_count += sheet.ring_counts.size - had
      if at == text.size { break }
    }

    (line, after) = text[at..].cut('\n')
    @add_any_line(
      if after is none { line } else { line.strip_suffix("\r") else line },
      edit scratch,
    )
    at = text.size - (after?.size else 0)
  }
}

// Reads a line with the plain reader, into `parcel`, which is scratch space for just that one.
fn Scanner.add_any_line(edit self, line: [u8], edit parcel: Extract) fails BadLine {
  // Wherever the parcel goes, it keeps its full coordinates and its place.
  claim if succeeds { @rings() == old @rings() + parcel.rings.closed() }

  @line_count += 1
  parcel.clear()
  wkt.read_parcel(line, @unit, edit parcel) catch error {
    @labels.numbers.append(parcel.labels.numbers)  // A repeat would come ahead of this error.
    fail BadLine { number: @line_count, error }
  }

  @labels.append(parcel.labels)
  if @rest.ring_counts.is_empty() {
    is_added = @sheets[@sheets.size - 1].add_parcel(parcel)
    if is_added { return }

    var sheet = Sheet { anchor: parcel.rings.items.first() else origin }
    if is_near(max_anchor, origin, sheet.anchor) and sheet.add_parcel(parcel) {
      @sheets.push(sheet)
      return
    }
  }

  @rest.append(parcel)
}

// Returns false if the parcel doesn't fit on the sheet.
fn Sheet.add_parcel(edit self, parcel: Extract) -> Bool {
  proved require @is_whole()
  claim @is_whole()
  claim if result {
    @rings() == old @rings() + parcel.rings.closed()
      and @ring_counts == old @ring_counts + [u32(parcel.rings.count())]
  } else {
    self == old self
  }

  if @spots.size + parcel.rings.items.size >= max_items { return false }
  for index in 0..parcel.rings.count() {
    invariant every earlier in 0..index { fits(@anchor, parcel.rings.closed()[earlier]) }

    ring = parcel.rings.group(index)
    if not (is_near(sheet_reach, @anchor, ring[0])
        and ring.all(point => is_near(ring_reach, ring[0], point))) {
      return false
    }

    prove every point in ring { point_near(@anchor, spot_of(point)) == point } by {
      nearby_point_is_restored(@anchor, ring[0], point)
    }
  }

  for index in 0..parcel.rings.count() {
    invariant @is_whole() and @rings() == old @rings() + parcel.rings.closed()[..index]

    spec before = self
    ring = parcel.rings.group(index)
    for at, point in ring {
      invariant @spots == before.spots + ring[..at].map(each => spot_of(each))

      @spots.push(spot_of(point))
    }

    @ring_ends.push(u32(@spots.size))
    proof ring_is_added(before, self)
  }

  @ring_counts.push(u32(parcel.rings.count()))
  true
}

// Reads lines for as long as they're usual and fit on the sheet, and returns where it stopped.
simd fn Sheet.add_usual_lines(edit self, text: [u8], start: Size, edit labels: Labels) -> Size {
  proved require @is_whole(), labels.numbers.open().size == 0
  claim @is_whole() and labels.numbers.open().size == 0

  // The sheet and the labels keep what they had, and gain just the parcels that the lines spell.
  claim any parcels: Parcels {
    have_gained(self, labels, old self, old labels, parcels)
      and are_lines(text, start, result, parcels)
  }

  var at = start, pattern = no_pattern
  spec var gained = Parcels { numbers: [], is_multi: [], ring_counts: [], ends_part: [], rings: [] }
  loop {
    invariant @is_whole()
      and is_for(@anchor, pattern)
      and labels.numbers.open().size == 0
      and start <= at
    invariant have_gained(self, labels, old self, old labels, gained)
      and are_lines(text, start, at, gained)

    (spot_count, ring_count, flag_count) = (@spots.size, @ring_ends.size, labels.ends_part.size)
    tab = if labels.is_numbered { end_of_number(text, at) else return at } else { at }
    geometry = tab + Int(labels.is_numbered)
    is_multi = text.get(geometry) == 'M'
    end = @add_usual_geometry(text, geometry, is_multi, edit pattern, edit labels.ends_part) else {
      @spots.truncate(spot_count)
      @ring_ends.truncate(ring_count)
      labels.ends_part.truncate(flag_count)
      return at
    }

    @ring_counts.push(u32(@ring_ends.size - ring_count))
    spec (number, ends_part, rings) =
      (text[at..tab], labels.ends_part[flag_count..], @rings()[ring_count..])
    proof line_is_listed(text, start, at, end, gained, number, is_multi, ends_part, rings)
    spec gained = with_parcel(gained, number, is_multi, ends_part, rings)
    labels.is_multi.push(is_multi)
    if labels.is_numbered { labels.numbers.add(text[at..tab]) }

    at = end
  }
}

// Returns none unless a line starts with a parcel number and a tab.
inline fn end_of_number(text: [u8], start: Size) -> Size? {
  end = start + number_size(text[start..])
  if start < end and text.get(end) == '\t' { end } else { none }
}

// Reads the rest of a line.
inline fn Sheet.add_usual_geometry(
  edit self,
  text: [u8],
  start: Size,
  is_multi: Bool,
  edit pattern: Pattern,
  edit ends_part: List<Bool>,
) -> Size? {
  proved require @is_whole(), is_for(@anchor, pattern)
  claim @extends(old self) and is_for(@anchor, pattern)
  claim if result is some(end) {
    start < end
      and @is_whole()
      and (old @rings()).is_prefix_of(@rings())
      and ends_part.size - old ends_part.size == @ring_ends.size - old @ring_ends.size
      and end <= text.size
      and is_geometry(
        text,
        start,
        end,
        is_multi,
        ends_part[old ends_part.size..],
        @rings()[old @ring_ends.size..],
      )
  }

  claim (old ends_part).is_prefix_of(ends_part)

  var at = try end_of_opening(text, start, is_multi)
  spec first = at
  spec var comma = at, rings = List<[Point]>(), flags = List<Bool>()
  loop {
    invariant @is_whole() and @rings() == old @rings() + rings
    invariant ends_part == old ends_part + flags
      and flags.size == rings.size
      and (is_multi or not flags.has(true))

    if text[at] != '(' { return none }
    spec (before, cut) = (self, at)
    at = try @add_usual_ring(text, at + 1, edit pattern)
    spec ring = restored(@anchor, @spots[before.spots.size..])
    proof ring_is_added(before, self)
    proof ring_is_listed(text, first, comma, cut, at, flags, rings, ring)
    spec rings = rings + [ring]
    spec comma = at
    is_part_end = is_multi and text[at] == ')'
    ends_part.push(is_part_end)
    spec flags = flags + [is_part_end]
    at += Int(is_part_end)
    if text[at] != ',' { break }
    at += 1 + Int(text[at + 1] == ' ')
    if is_part_end {
      if text[at] != '(' { return none }
      at += 1
    }
  }

  if text[at] != ')' { return none }
  at += 1 + Int(text[at + 1] == '\r')

  if text[at] != '\n' { return none }
  at + 1
}

// Reads the keyword and the brackets that come before the first ring.
inline fn end_of_opening(text: [u8], start: Size, is_multi: Bool) -> Size? {
  claim if result is some(end) { is_opening(text, start, end, is_multi) }

  if start + lookahead > text.size { return none }
  if is_multi and text[start..start + 5] != "MULTI".bytes { return none }
  word = if is_multi { start + 5 } else { start }
  if text[word..word + 7] != "POLYGON".bytes { return none }
  open = word + 7 + Int(text[word + 7] == ' ')
  last = open + Int(is_multi)
  if text[open] == '(' and text[last] == '(' { last + 1 } else { none }
}

// Reads a ring's points and its closing bracket.
inline fn Sheet.add_usual_ring(edit self, text: [u8], start: Size, edit pattern: Pattern) -> Size? {
  proved require 0 < start <= text.size, text[start - 1] == '(', is_for(@anchor, pattern)
  claim @extends(old self) and is_for(@anchor, pattern)
  claim if result is some(end) {
    start < end
      and @ring_ends == old @ring_ends + [u32(@spots.size)]
      and is_ring(text, start - 1, end, restored(@anchor, @spots[old @spots.size..]))
  }

  if start + lookahead > text.size { return none }
  first_text = text[start..start + lookahead]
  first = pattern.read(first_text) else {
    hint.cold_path()
    (point, next_pattern) = try read_with_pattern(first_text)
    if not is_near(sheet_reach, @anchor, point) { return none }
    pattern = next_pattern
    proof nearby_point_is_restored(@anchor, point, point)
    spot_of(point)
  }

  proof covered_point_is_restored(@anchor, pattern, first)
  prove pattern.measures(first_text, point_near(@anchor, first))
  spec var ring: [Point] = [point_near(@anchor, first)]
  proof point_is_listed(text, start, start, pattern.point_size, pattern.size, [], ring[0])
  @spots.push(first)
  var at: Size = start + pattern.size
  while at + lookahead <= text.size {
    invariant ring.size > 0 and ring[0] == point_near(@anchor, first)
    invariant ring == restored(@anchor, @spots[old @spots.size..])

    next = text[at..at + lookahead]
    if pattern.read(next) is some(spot) {
      proof covered_point_is_restored(@anchor, pattern, spot)
      proof point_is_listed(
        text,
        start,
        at,
        pattern.point_size,
        pattern.size,
        ring,
        point_near(@anchor, spot),
      )
      spec ring = ring + [point_near(@anchor, spot)]
      @spots.push(spot)
      at += pattern.size
      continue
    }

    var end = pattern.point_size
    if not have_same_start(next, first_text, end) or next[end] != ')' {
      hint.cold_path()
      (point, size) = try read_point(next)
      first_point = point_near(@anchor, first)
      if next[size] == ',' and is_near(ring_reach, first_point, point) {
        proof point_is_listed(
          text,
          start,
          at,
          size,
          size + 1 + Int(next[size + 1] == ' '),
          ring,
          point,
        )
        spec ring = ring + [point]
        @spots.push(spot_of(point))
        at += size + 1 + Int(next[size + 1] == ' ')
        continue
      }

      if next[size] != ')' or point != first_point { return none }
      end = size
    }

    proof ring_is_closed(text, start, at, end, ring)
    if @spots.size >= max_items { return none }
    @ring_ends.push(u32(@spots.size))
    return at + end + 1
  }

  none
}
