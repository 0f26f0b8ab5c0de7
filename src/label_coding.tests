type Printable = u8 where ' ' <= it <= '~'
type Number = List<Printable> where 1 <= it.size <= 64

fn numbered(numbers: [Text]) -> Labels {
  var labels = Labels { ..Labels.blank(numbers.size, 0), is_numbered: true }
  for number in numbers { labels.numbers.add(number.bytes) }

  labels
}

test "any flags come back the same" (is_multi: List<Bool>, ends_part: List<Bool>) {
  labels = Labels { is_multi, ends_part }
  expect decode(encode(labels)) == labels
}

test "labels are refused if they're cut short or followed by more" {
  bytes = encode(Labels.blank(each(0, 8, 9), 17))
  for size in 0..bytes.size { expect decode(bytes[..size]) is none }
  expect decode(concat([bytes, [u8(0)]])) is none
}

test "a count that the bytes can't hold is refused" {
  expect decode(concat([each(u64(1) << 50, u64.max_value()).le_bytes(), [u8(0); 8]])) is none
}

test "any numbers come back the same" (numbers: Set<Number>) {
  labels = numbered(numbers.map(number => number.map(byte => "{Char(byte)}").join("")))
  expect decode(encode(labels)) == labels
}

test "a change that doesn't lead to a parcel number is refused" {
  expect decode(encode(numbered(["1", each("", "1\t", "1\n2", "ä")]))) is none
}

test "a number that's repeated is refused" {
  expect decode(encode(numbered(["11", "12", "11"]))) is none
}

type Digit = Int where 0 <= it < 5
type SimilarNumber = List<Digit> where 1 <= it.size <= 3

test "numbers that are much alike come back the same" (numbers: Set<SimilarNumber>) {
  labels = numbered(numbers.map(number => number.map(at => ["0", "1", "9", ":", "~"][at]).join("")))
  expect decode(encode(labels)) == labels
}

test "numbers that count up take little more than a byte, wherever they count" {
  style = each(0..7)
  labels = numbered(List.filled_by(1200, at => match style {
    0 => "{at}"
    1 => "{4001 + at / 300}/{at % 300 + 1}"
    2 => "{at}/4009"
    3 => "CH{at.zero_pad(12)}-9a"
    4 => "{"x".repeat(60)}{1000 + at}"
    5 => "{at / 26}{Char(u8('a' + at % 26))}"
    else => "4001/{3 * at + at % 2}"
  }))

  bytes = encode(labels)
  expect bytes.size < 1700 and decode(bytes) == labels
}

test "whatever a change's first byte is, it's refused or leads to a parcel number" {
  first = each("~", "9", "199", "9".repeat(64))
  sound = encode(numbered([first, "abcd"]))
  for code in 0..256 {
    labels = decode(concat([sound[..sound.size - 6], [u8(code)]])) else continue
    expect number_size(labels.numbers.group(1)) == first.size
  }
}
