// What the usual spellings of WKT say, for the claims on reading and printing. None of this is run.
import ./labels { Label, Labels }
import ./survey { Extract, Point }
import ./units { Unit }

// The text that `unpack` writes: a line for each of the counts, which has that many of the rings.
pub spec fn text_of(labels: Labels, ring_counts: [Int], rings: [[Point]], unit: Unit) -> [u8] {
  count = ring_counts.last() else return []
  (parcel, first) = (ring_counts.size - 1, (rings.size - count).clamp(0, rings.size))
  text_of(labels, ring_counts[..parcel], rings[..first], unit)
    + line_of(labels.label_at(parcel, first, rings.size), rings[first..], unit)
}

// The text that `get` writes: the lines of some of an extract's parcels.
pub spec fn text_for(extract: Extract, parcels: [Size], unit: Unit) -> [u8] {
  last = parcels.last() else return []
  text_for(extract, parcels[..parcels.size - 1], unit) + line_for(extract, last, unit)
}

pub spec fn line_for(extract: Extract, parcel: Int, unit: Unit) -> [u8] {
  label =
    extract.labels.label_at(parcel, extract.first_ring(parcel), extract.first_ring(parcel + 1))
  line_of(label, extract.rings_of(parcel), unit)
}

pub spec fn line_of(label: Label, rings: [[Point]], unit: Unit) -> [u8] {
  last = rings.last() else return head_of(label) + "EMPTY\n".bytes
  head_of(label)
    + opening_of(label)
    + rings_with_commas(label, rings[..rings.size - 1], unit)
    + ring_text(last, unit)
    + if label.is_multi { "))\n".bytes } else { ")\n".bytes }
}

pub spec fn head_of(label: Label) -> [u8] {
  number_text(label.number) + if label.is_multi { "MULTIPOLYGON ".bytes } else { "POLYGON ".bytes }
}

pub spec fn number_text(number: [u8]) -> [u8] {
  if number.size == 0 { [] } else { number + "\t".bytes }
}

pub spec fn opening_of(label: Label) -> [u8] {
  if label.is_multi { "((".bytes } else { "(".bytes }
}

pub spec fn rings_with_commas(label: Label, rings: [[Point]], unit: Unit) -> [u8] {
  last = rings.last() else return []
  rings_with_commas(label, rings[..rings.size - 1], unit)
    + ring_text(last, unit)
    + comma_after(label, rings.size - 1)
}

pub spec fn comma_after(label: Label, ring: Int) -> [u8] {
  if label.is_multi and label.ends_part.get(ring) == true { "), (".bytes } else { ", ".bytes }
}

pub spec fn ring_text(ring: [Point], unit: Unit) -> [u8] {
  first = ring.first() else return []
  "(".bytes + points_with_commas(ring, unit) + point_text(first, unit) + ")".bytes
}

pub spec fn points_with_commas(points: [Point], unit: Unit) -> [u8] {
  last = points.last() else return []
  points_with_commas(points[..points.size - 1], unit) + point_text(last, unit) + ", ".bytes
}

pub spec fn point_text(point: Point, unit: Unit) -> [u8] {
  coordinate_text(point.x, unit) + " ".bytes + coordinate_text(point.y, unit)
}

spec fn coordinate_text(millimeters: Int, unit: Unit) -> [u8] {
  match unit {
    :millimeters => signed_decimal(millimeters)
    :meters => fixed_point_text(millimeters, 3)
  }
}

// What's read may be spelled in a few more ways.

// "12 -34"
pub spec fn is_point(text: [u8], point: Point) -> Bool {
  any space in 0..text.size { is_point_with(space, text, point) }
}

pub spec fn is_point_with(space: Int, text: [u8], point: Point) -> Bool {
  0 <= space < text.size
    and text[space] == ' '
    and parsed_int(text[..space]) == point.x
    and parsed_int(text[space + 1..]) == point.y
}

pub spec fn is_comma(text: [u8]) -> Bool {
  1 <= text.size <= 2 and text[0] == ',' and (text.size == 1 or text[1] == ' ')
}

// The rest are about `text[start..end]`.

// "0 0, 9 0, ", where each point has a comma after it.
pub spec fn are_points(text: [u8], start: Int, end: Int, points: [Point]) -> Bool {
  last = points.last() else return start == end
  0 <= start and end <= text.size and any cut in start..end {
    are_points(text, start, cut, points[..points.size - 1]) and any comma in cut..end {
      is_point(text[cut..comma], last) and is_comma(text[comma..end])
    }
  }
}

// "(0 0, 9 0, 0 0)"
pub spec fn is_ring(text: [u8], start: Int, end: Int, ring: [Point]) -> Bool {
  opaque
  0 <= start < end <= text.size
    and text[start] == '('
    and text[end - 1] == ')'
    and ring.size > 0
    and any cut in start..end {
      are_points(text, start + 1, cut, ring) and is_point(text[cut..end - 1], ring[0])
    }
}

// What follows a ring that isn't the last: ", ", or "), (" if it ends a part.
pub spec fn is_gap(text: [u8], ends_part: Bool) -> Bool {
  if not ends_part { return is_comma(text) }
  text.size >= 2
    and text[0] == ')'
    and is_comma(text[1..text.size - 1])
    and text[text.size - 1] == '('
}

// "(0 0, 9 0, 0 0), (5 1, 5 1)". `ends_part` is for all but the last ring.
pub spec fn are_rings(
  text: [u8],
  start: Int,
  end: Int,
  ends_part: [Bool],
  rings: [[Point]],
) -> Bool {
  last = rings.last() else return false
  if rings.size == 1 {
    return ends_part.size == 0 and is_ring(text, start, end, last)
  }

  is_new_part = ends_part.last() else return false
  0 <= start and end <= text.size and any cut in start..end {
    is_ring(text, cut, end, last) and any comma in start..cut {
      are_rings(text, start, comma, ends_part[..ends_part.size - 1], rings[..rings.size - 1])
        and is_gap(text[comma..cut], is_new_part)
    }
  }
}

// "POLYGON (" or "MULTIPOLYGON (("
pub spec fn is_opening(text: [u8], start: Int, end: Int, is_multi: Bool) -> Bool {
  word = if is_multi { start + 5 } else { start }
  if not (0 <= start and word + 8 <= end <= text.size) { return false }
  open = word + 7 + Int(text[word + 7] == ' ')
  (not is_multi or text[start..word] == "MULTI".bytes)
    and text[word..word + 7] == "POLYGON".bytes
    and end == open + 1 + Int(is_multi)
    and text[open] == '('
    and text[end - 1] == '('
}

// ")" or "))", and a line ending.
pub spec fn is_closing(text: [u8], start: Int, end: Int, is_multi: Bool) -> Bool {
  last = start + Int(is_multi)
  0 <= start
    and last + 2 <= end <= text.size
    and text[start] == ')'
    and text[last] == ')'
    and end == last + 2 + Int(text[last + 1] == '\r')
    and text[end - 1] == '\n'
}

// "POLYGON ((0 0, 9 0, 0 0))" or "MULTIPOLYGON (((0 0, 0 0)), ((9 0, 9 0)))", and a line ending.
pub spec fn is_geometry(
  text: [u8],
  start: Int,
  end: Int,
  is_multi: Bool,
  ends_part: [Bool],
  rings: [[Point]],
) -> Bool {
  opaque
  ends_part.last() == is_multi
    and (is_multi or not ends_part.has(true))
    and any open in start..end {
      is_opening(text, start, open, is_multi) and any close in open..end {
        are_rings(text, open, close, ends_part[..ends_part.size - 1], rings)
          and is_closing(text, close, end, is_multi)
      }
    }
}

// Some parcels that have been read. There's a number for each, or else for none.
pub spec data Parcels {
  numbers: List<[u8]>,
  is_multi: List<Bool>,
  ring_counts: List<u32>,
  ends_part: List<Bool>,
  rings: List<[Point]>,
}

// A line for each of the parcels.
pub spec fn are_lines(text: [u8], start: Int, end: Int, parcels: Parcels) -> Bool {
  decreases parcels.ring_counts.size

  count = parcels.ring_counts.last()
    else return start == end
      and parcels.numbers.size + parcels.is_multi.size + parcels.ends_part.size + parcels.rings.size
        == 0

  is_multi = parcels.is_multi.last() else return false
  head = number_text(parcels.numbers.last() else [])
  first = parcels.rings.size - count
  if first < 0 or parcels.ends_part.size != parcels.rings.size { return false }
  earlier = Parcels {
    numbers: parcels.numbers[..max(parcels.numbers.size - 1, 0)],
    is_multi: parcels.is_multi[..parcels.is_multi.size - 1],
    ring_counts: parcels.ring_counts[..parcels.ring_counts.size - 1],
    ends_part: parcels.ends_part[..first],
    rings: parcels.rings[..first],
  }

  0 <= start and end <= text.size and any cut in start..end {
    are_lines(text, start, cut, earlier)
      and head.is_prefix_of(text[cut..])
      and is_geometry(
        text,
        cut + head.size,
        end,
        is_multi,
        parcels.ends_part[first..],
        parcels.rings[first..],
      )
  }
}
