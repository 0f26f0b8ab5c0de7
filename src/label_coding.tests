type Printable = u8 where ' ' <= it <= '~'
type Number = List<Printable> where 1 <= it.size <= 64

fn numbered(numbers: [Text]) -> Labels {
  var labels = Labels { ..Labels.blank(numbers.size, 0), is_numbered: true }
  for number in numbers {
    labels.numbers.extend(number.bytes)
    labels.numbers.close()
  }

  labels
}

test "any flags come back the same" (is_multi: List<Bool>, ends_part: List<Bool>) {
  labels = Labels { is_multi, ends_part }
  expect decode(encode(labels)) == labels
}

test "labels are refused if they're cut short or followed by more" {
  bytes = encode(Labels.blank(each(0, 8, 9), 17))
  for size in 0..bytes.size { expect decode(bytes[..size]) is none }
  expect decode(concat([bytes, [u8(0)]])) is none
}

test "a count that the bytes can't hold is refused" {
  expect decode(concat([each(u64(1) << 50, u64.max_value()).le_bytes(), [u8(0); 8]])) is none
}

test "any numbers come back the same" (numbers: Set<Number>) {
  labels = numbered(numbers.map(number => number.map(byte => "{Char(byte)}").join("")))
  expect decode(encode(labels)) == labels
}

test "a change that doesn't lead to a parcel number is refused" {
  expect decode(encode(numbered(["1", each("", "1\t", "1\n2", "ä")]))) is none
}
