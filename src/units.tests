// Moves the point by editing the text, with no arithmetic.
fn with_point(millimeters: Int) -> Text {
  digits = "{millimeters}".trim_prefix("-").pad_start(4, '0')
  "{if millimeters < 0 { "-" } else { "" }}{digits[..digits.size - 3]}.{digits[digits.size - 3..]}"
}

test "meters have three decimals, and a digit before the point" {
  expect in_meters(2_600_123_450) == "2600123.450"
  expect in_meters(0) == "0.000"
  expect in_meters(-5) == "-0.005"
  expect in_meters(Int.min_value()) == "-9223372036854775.808"
  expect in_meters(Int.max_value()) == "9223372036854775.807"
}

test "meters have the digits of their millimeters" (millimeters: Int) {
  expect in_meters(millimeters) == with_point(millimeters)
}

test "any number of decimals is read" {
  expect from_meters(each("12", "12.0", "12.000000", "+012.00")) == 12_000
  expect from_meters("-0.5") == -500
  expect from_meters("-0.0") == 0
  expect from_meters("{"0".repeat(5000)}1.234{"0".repeat(5000)}") == 1234
}

test "so is any spelling of any coordinate" (millimeters: Int, zeros: u8) {
  text = with_point(millimeters)
  expect from_meters(text + "0".repeat(zeros)) == millimeters
  expect from_meters(text.without_trailing_zeros()) == millimeters
}

test "a fraction of a millimeter is refused, however small" (millimeters: Int, zeros: u8) {
  text = with_point(millimeters) + "0".repeat(zeros) + each("1", "5", "90")
  expect from_meters(text) fails :too_fine
}

test "the range is that of millimeters" {
  expect from_meters("9223372036854775.8070") == Int.max_value()
  expect from_meters("-9223372036854775.808") == Int.min_value()
  expect from_meters(each("9223372036854775.808", "-9223372036854775.809")) fails :too_large
  expect from_meters(each("9223372036854775.81", "9223372036854776")) fails :too_large
  expect from_meters("9".repeat(50)) fails :too_large
}

test "nothing else is a coordinate" {
  text = each("", "-", ".", ".5", "-.5", "12.", "1e3", "1.5E3", "1.2.3", "1.-2", "+-1", "1_0", "١")
  expect from_meters(text) fails :malformed
  expect from_meters([u8('1'), 0xff]) fails :malformed
}
