test "any flags come back the same" (is_multi: List<Bool>, ends_part: List<Bool>) {
  labels = Labels { is_multi, ends_part }
  expect decode(encode(labels)) == labels
}

test "labels are refused if they're cut short or followed by more" {
  bytes = encode(Labels.blank(each(0, 8, 9), 17))
  for size in 0..bytes.size { expect decode(bytes[..size]) is none }
  expect decode(concat([bytes, [u8(0)]])) is none
}

test "a count that the bytes can't hold is refused" {
  expect decode(concat([each(u64(1) << 50, u64.max_value()).le_bytes(), [u8(0); 8]])) is none
}
