// What the usual spellings of WKT say, for the claims on reading and printing. None of this is run.
import ./labels { Label, Labels }
import ./survey { Extract, Point }

// The text that `unpack` writes: a line for each of the counts, which has that many of the rings.
pub spec fn text_of(labels: Labels, ring_counts: [Int], rings: [[Point]]) -> [u8] {
  count = ring_counts.last() else return []
  (parcel, first) = (ring_counts.size - 1, (rings.size - count).clamp(0, rings.size))
  text_of(labels, ring_counts[..parcel], rings[..first])
    + line_of(labels.label_at(parcel, first, rings.size), rings[first..])
}

// The text that `get` writes: the lines of some of an extract's parcels.
pub spec fn text_for(extract: Extract, parcels: [Size]) -> [u8] {
  last = parcels.last() else return []
  text_for(extract, parcels[..parcels.size - 1]) + line_for(extract, last)
}

pub spec fn line_for(extract: Extract, parcel: Int) -> [u8] {
  label =
    extract.labels.label_at(parcel, extract.first_ring(parcel), extract.first_ring(parcel + 1))
  line_of(label, extract.rings_of(parcel))
}

pub spec fn line_of(label: Label, rings: [[Point]]) -> [u8] {
  last = rings.last() else return head_of(label) + "EMPTY\n".bytes
  head_of(label)
    + opening_of(label)
    + rings_with_commas(label, rings[..rings.size - 1])
    + ring_text(last)
    + if label.is_multi { "))\n".bytes } else { ")\n".bytes }
}

pub spec fn head_of(label: Label) -> [u8] {
  number_text(label.number) + if label.is_multi { "MULTIPOLYGON ".bytes } else { "POLYGON ".bytes }
}

pub spec fn number_text(number: [u8]) -> [u8] {
  if number.size == 0 { [] } else { number + "\t".bytes }
}

pub spec fn opening_of(label: Label) -> [u8] {
  if label.is_multi { "((".bytes } else { "(".bytes }
}

pub spec fn rings_with_commas(label: Label, rings: [[Point]]) -> [u8] {
  last = rings.last() else return []
  rings_with_commas(label, rings[..rings.size - 1])
    + ring_text(last)
    + comma_after(label, rings.size - 1)
}

pub spec fn comma_after(label: Label, ring: Int) -> [u8] {
  if label.is_multi and label.ends_part.get(ring) == true { "), (".bytes } else { ", ".bytes }
}

pub spec fn ring_text(ring: [Point]) -> [u8] {
  first = ring.first() else return []
  "(".bytes + points_with_commas(ring) + point_text(first) + ")".bytes
}

pub spec fn points_with_commas(points: [Point]) -> [u8] {
  last = points.last() else return []
  points_with_commas(points[..points.size - 1]) + point_text(last) + ", ".bytes
}

pub spec fn point_text(point: Point) -> [u8] {
  signed_decimal(point.x) + " ".bytes + signed_decimal(point.y)
}

// What's read may be spelled in a few more ways.

// "12 -34"
pub spec fn is_point(text: [u8], point: Point) -> Bool {
  any space in 0..text.size { is_point_with(space, text, point) }
}

pub spec fn is_point_with(space: Int, text: [u8], point: Point) -> Bool {
  0 <= space < text.size
    and text[space] == ' '
    and parsed_int(text[..space]) == point.x
    and parsed_int(text[space + 1..]) == point.y
}

pub spec fn is_comma(text: [u8]) -> Bool {
  1 <= text.size <= 2 and text[0] == ',' and (text.size == 1 or text[1] == ' ')
}

// The rest are about `text[start..end]`.

// "0 0, 9 0, ", where each point has a comma after it.
pub spec fn are_points(text: [u8], start: Int, end: Int, points: [Point]) -> Bool {
  last = points.last() else return start == end
  0 <= start and end <= text.size and any cut in start..end {
    are_points(text, start, cut, points[..points.size - 1]) and any comma in cut..end {
      is_point(text[cut..comma], last) and is_comma(text[comma..end])
    }
  }
}

// "(0 0, 9 0, 0 0)"
pub spec fn is_ring(text: [u8], start: Int, end: Int, ring: [Point]) -> Bool {
  opaque
  0 <= start < end <= text.size
    and text[start] == '('
    and text[end - 1] == ')'
    and ring.size > 0
    and any cut in start..end {
      are_points(text, start + 1, cut, ring) and is_point(text[cut..end - 1], ring[0])
    }
}

// "(0 0, 9 0, 0 0), (5 1, 5 1)"
pub spec fn are_rings(text: [u8], start: Int, end: Int, rings: [[Point]]) -> Bool {
  last = rings.last() else return false
  if rings.size == 1 { return is_ring(text, start, end, last) }
  0 <= start and end <= text.size and any cut in start..end {
    is_ring(text, cut, end, last) and any comma in start..cut {
      are_rings(text, start, comma, rings[..rings.size - 1]) and is_comma(text[comma..cut])
    }
  }
}

// "POLYGON ((0 0, 9 0, 0 0))", and a line ending.
pub spec fn is_line(text: [u8], start: Int, end: Int, rings: [[Point]]) -> Bool {
  opaque
  if not (0 <= start and start + 11 <= end <= text.size) { return false }
  open = start + 7 + Int(text[start + 7] == ' ')
  close = end - 2 - Int(text[end - 2] == '\r')
  text[start..start + 7] == "POLYGON".bytes
    and text[open] == '('
    and are_rings(text, open + 1, close, rings)
    and text[close] == ')'
    and text[end - 1] == '\n'
}

// A line for each of the counts, which has that many of the rings.
pub spec fn are_lines(
  text: [u8],
  start: Int,
  end: Int,
  ring_counts: [u32],
  rings: [[Point]],
) -> Bool {
  count = ring_counts.last() else return start == end and rings.size == 0
  count <= rings.size and any cut in start..end {
    are_lines(text, start, cut, ring_counts[..ring_counts.size - 1], rings[..rings.size - count])
      and is_line(text, cut, end, rings[rings.size - count..])
  }
}
