// Moves the point by editing the text, with no arithmetic.
fn with_point(millimeters: Int) -> Text {
  digits = "{millimeters}".trim_prefix("-").pad_start(4, '0')
  "{if millimeters < 0 { "-" } else { "" }}{digits[..digits.size - 3]}.{digits[digits.size - 3..]}"
}

test "meters have three decimals, and a digit before the point" {
  expect in_meters(2_600_123_450) == "2600123.450"
  expect in_meters(0) == "0.000"
  expect in_meters(-5) == "-0.005"
  expect in_meters(Int.min_value()) == "-9223372036854775.808"
  expect in_meters(Int.max_value()) == "9223372036854775.807"
}

test "meters have the digits of their millimeters" (millimeters: Int) {
  expect in_meters(millimeters) == with_point(millimeters)
}
