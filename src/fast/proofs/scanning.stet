part of scanning

// Whether every spot is in a ring.
spec fn Sheet.is_whole(self) -> Bool {
  (@ring_ends.last() else 0) == @spots.size and every end in @ring_ends { end <= @spots.size }
}

spec fn Sheet.extends(self, earlier: Sheet) -> Bool {
  @anchor == earlier.anchor
    and @ring_counts == earlier.ring_counts
    and earlier.spots.is_prefix_of(@spots)
    and earlier.ring_ends.is_prefix_of(@ring_ends)
}

spec fn is_for(anchor: Point, pattern: Pattern) -> Bool {
  not pattern.can_match() or is_within(sheet_reach + pattern_reach, anchor, pattern.corner)
}

spec fn fits(anchor: Point, ring: [Point]) -> Bool {
  every point in ring { point_near(anchor, spot_of(point)) == point }
}

proof fn nearby_point_is_restored(anchor: Point, first: Point, point: Point) {
  require is_within(sheet_reach + 2 * pattern_reach, anchor, first),
    is_within(ring_reach, first, point)
  claim point_near(anchor, spot_of(point)) == point

  spot_is_restored(anchor, point)
}

proof fn covered_point_is_restored(anchor: Point, pattern: Pattern, spot: Spot) {
  require is_for(anchor, pattern)
  claim if pattern.can_match() and pattern.covers(point_near(pattern.corner, spot)) {
    point_near(anchor, spot) == point_near(pattern.corner, spot)
      and is_within(sheet_reach + 2 * pattern_reach, anchor, point_near(anchor, spot))
  }

  if pattern.can_match() and pattern.covers(point_near(pattern.corner, spot)) {
    spot_is_restored(anchor, point_near(pattern.corner, spot))
  }
}

proof fn ring_is_added(before: Sheet, after: Sheet) {
  require before.is_whole(), after.extends(before), after.spots.size < 1 << 32
  require after.ring_ends == before.ring_ends + [u32(after.spots.size)]
  claim after.is_whole()
  claim after.rings() == before.rings() + [restored(after.anchor, after.spots[before.spots.size..])]
}

proof fn point_is_listed(
  text: [u8],
  start: Int,
  cut: Int,
  comma: Int,
  size: Int,
  points: [Point],
  point: Point,
) {
  require 0 <= start <= cut <= text.size - lookahead,
    0 <= comma < size <= lookahead,
    are_points(text, start, cut, points)
  require is_point(text[cut..cut + lookahead][..comma], point),
    is_comma(text[cut..cut + lookahead][comma..size])
  claim are_points(text, start, cut + size, points + [point])
}

proof fn ring_is_closed(text: [u8], start: Int, cut: Int, size: Int, ring: [Point]) {
  require 0 < start <= cut <= text.size - lookahead, 0 <= size < lookahead, ring.size > 0
  require text[start - 1] == '(', are_points(text, start, cut, ring)
  require is_point(text[cut..cut + lookahead][..size], ring[0]), text[cut + size] == ')'
  claim is_ring(text, start - 1, cut + size + 1, ring)
}

proof fn ring_is_listed(
  text: [u8],
  start: Int,
  comma: Int,
  cut: Int,
  end: Int,
  rings: [[Point]],
  ring: [Point],
) {
  require 0 <= start <= cut < end, is_ring(text, cut, end, ring)
  require if rings.size == 0 {
    cut == start
  } else {
    start <= comma < cut <= text.size
      and are_rings(text, start, comma, rings)
      and is_comma(text[comma..cut])
  }

  claim are_rings(text, start, end, rings + [ring])
}
