part of digits

spec fn are_digits(text: [u8], start: Int, end: Int) -> Bool {
  0 <= start <= end <= text.size and every at in start..end { '0' <= text[at] <= '9' }
}

spec fn value(text: [u8], start: Int, end: Int) -> Int {
  require 0 <= start <= end <= text.size

  value_of_digits(text[start..end], 10)
}

// A number of up to 14 digits, with no plus sign.
spec fn is_number(text: [u8], start: Int, end: Int, number: Int) -> Bool {
  if not 0 <= start < end <= text.size { return false }
  first = start + Int(text[start] == '-')
  end - first <= 14 and are_digits(text, first, end) and parsed_int(text[start..end]) == number
}

spec fn value_of_eight(text: [u8], start: Int) -> Int {
  require 0 <= start <= text.size - 8

  (text[start] - '0') * 10_000_000
    + (text[start + 1] - '0') * 1_000_000
    + (text[start + 2] - '0') * 100_000
    + (text[start + 3] - '0') * 10_000
    + (text[start + 4] - '0') * 1000
    + (text[start + 5] - '0') * 100
    + (text[start + 6] - '0') * 10
    + (text[start + 7] - '0')
}

spec fn low_nibble(word: u64, byte: Int) -> Int {
  require 0 <= byte < 8

  (word >> (8 * byte)) & 15
}

spec fn value_of_nibbles(word: u64, count: Int) -> Int {
  require 0 <= count <= 8

  if count == 0 {
    0
  } else {
    10 * value_of_nibbles(word, count - 1) + low_nibble(word, count - 1)
  }
}

spec fn value_of_word(word: u64) -> Int {
  low_nibble(word, 0) * 10_000_000
    + low_nibble(word, 1) * 1_000_000
    + low_nibble(word, 2) * 100_000
    + low_nibble(word, 3) * 10_000
    + low_nibble(word, 4) * 1000
    + low_nibble(word, 5) * 100
    + low_nibble(word, 6) * 10
    + low_nibble(word, 7)
}

proof fn nibbles_add_up(word: u64) { claim value_of_nibbles(word, 8) == value_of_word(word) }

// Zeros in front of some digits don't change their value.
proof fn nibbles_have_value(word: u64, text: [u8], start: Int, count: Int, done: Int) {
  require 0 <= count <= 8, 0 <= done <= 8, are_digits(text, start, start + count)
  require every at in 0..8 {
    low_nibble(word, at) == if at < 8 - count { 0 } else { text[start + at - 8 + count] - '0' }
  }

  decreases done
  claim value_of_nibbles(word, done) == value(text, start, start + max(done - 8 + count, 0))

  if done > 0 { nibbles_have_value(word, text, start, count, done - 1) }
}

proof fn spots_add(corner: Point, point: Point) {
  require 0 <= corner.x <= point.x < corner.x + pattern_reach,
    0 <= corner.y <= point.y < corner.y + pattern_reach
  claim spot_of(corner) == spot_of(point) -% (point.x - corner.x + ((point.y - corner.y) << 32))
}

proof fn value_splits(text: [u8], start: Int, middle: Int, end: Int) {
  require start <= middle <= end <= middle + 8, are_digits(text, start, end)
  decreases end - middle
  claim value(text, start, end)
    == value(text, start, middle) * scales[end - middle] + value(text, middle, end)

  claim value(text, middle, end) < scales[end - middle]

  if middle < end { value_splits(text, start, middle, end - 1) }
}

const scales = [1, 10, 100, 1000, 10_000, 100_000, 1_000_000, 10_000_000, 100_000_000]

proof fn last_eight_split(text: [u8], start: Int, end: Int) {
  require start <= end - 8, are_digits(text, start, end)
  claim parsed_int(text[start..end])
    == value(text, start, end - 8) * pattern_reach + value_of_eight(text, end - 8)
  claim 0 <= value_of_eight(text, end - 8) < pattern_reach
}

proof fn large_number_splits(text: [u8], start: Int, end: Int, number: Int) {
  require is_number(text, start, end, number), number >= 10_000_000
  claim start <= end - 8 and are_digits(text, start, end)
  claim number == value(text, start, end - 8) * pattern_reach + value_of_eight(text, end - 8)
  claim 0 <= value_of_eight(text, end - 8) < pattern_reach and number < 1_000_000 * pattern_reach

  last_eight_split(text, start, end)
}

spec fn Pattern.is_free(self, at: Int) -> Bool {
  @x_at <= at < @x_at + 8 or @y_at <= at < @y_at + 8
}

spec fn Pattern.has_layout(self) -> Bool {
  @x_at + 9 <= @y_at
    and @y_at + 8 == @point_size < @size <= 32
    and are_digits(@text, 0, @x_at + 8)
    and @text[@x_at + 8] == ' '
    and are_digits(@text, @x_at + 9, @y_at + 8)
    and is_comma(@text[@point_size..@size])
    and @needed == (1 << @size) - 1
    and @free == (u64(0xff) <<% @x_at) | (u64(0xff) <<% @y_at)
    and @corner.x == value(@text, 0, @x_at) * pattern_reach < 1 << 50
    and @corner.y == value(@text, @x_at + 9, @y_at) * pattern_reach < 1 << 50
    and @base == spot_of(@corner)
}

proof fn match_is_read(pattern: Pattern, text: [u8]) {
  require text.size == lookahead, pattern.has_layout()
  require every at in 0..pattern.size {
    text[at] == pattern.text[at] or pattern.is_free(at) and '0' <= text[at] <= '9'
  }

  claim are_digits(text, pattern.x_at, pattern.x_at + 8)
    and are_digits(text, pattern.y_at, pattern.y_at + 8)
  claim {
    point = point_near(
      pattern.corner,
      Int.wrap(
        pattern.base
          + value_of_eight(text, pattern.x_at)
          + (value_of_eight(text, pattern.y_at) << 32)
      ),
    )
    pattern.covers(point) and pattern.measures(text, point)
  }

  space = pattern.x_at + 8
  prove text[space + 1..pattern.y_at] == pattern.text[space + 1..pattern.y_at]
  last_eight_split(text, 0, space)
  last_eight_split(text, space + 1, pattern.point_size)
  point = Point {
    x: pattern.corner.x + value_of_eight(text, pattern.x_at),
    y: pattern.corner.y + value_of_eight(text, pattern.y_at),
  }

  spot_is_restored(pattern.corner, point)
  prove spot_of(point) == Int.wrap(
    pattern.base + value_of_eight(text, pattern.x_at) + (value_of_eight(text, pattern.y_at) << 32)
  )
}
