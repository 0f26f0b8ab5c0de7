// The units that an extract's text may be in. Everywhere else, coordinates are in millimeters.
import decimal

pub type Unit = millimeters | meters

// Its smallest unit is the millimeter.
type Meters = Decimal(3)

// Returns a coordinate as in "2600123.450" or "-0.005".
pub fn in_meters(millimeters: Int) -> Text { Meters.units(millimeters).text() }

pub type Flaw = malformed | too_fine | too_large

// Returns the millimeters of a coordinate such as "12", "-0.5" or "+12.000000".
pub fn from_meters(bytes: [u8]) -> Int fails Flaw {
  claim (fails :malformed) == not is_in_meters(bytes)

  // Nothing is rounded away, since that would move a vertex.
  claim if succeeds and bytes.find('.') is some(point) {
    every at in point + 4..bytes.size { bytes[at] == '0' }
  }

  // What `unpack --meters` writes for a coordinate reads back as that coordinate.
  claim every millimeters: Int {
    if bytes == fixed_point_text(millimeters, 3) { succeeds and result == millimeters }
  }

  text = bytes.utf8() else fail Flaw.malformed
  (whole, after_point) = bytes.cut('.')
  first_digit = Int(whole.first() is some('-' | '+'))
  fraction = after_point else "0".bytes
  if not (are_digits(whole[first_digit..]) and are_digits(fraction)) { fail Flaw.malformed }
  if fraction.size > 3 and fraction[3..].any(digit => digit != '0') { fail Flaw.too_fine }
  decimal.read(text, 3) else fail Flaw.too_large
}

fn are_digits(text: [u8]) -> Bool { not text.is_empty() and text.all(byte => byte.is_digit()) }

// An optional sign, digits, and optionally a point with more digits.
spec fn is_in_meters(text: [u8]) -> Bool {
  unsigned = text[Int(text.starts_with("-") or text.starts_with("+"))..]
  is_run(unsigned) or any point in 0..unsigned.size {
    is_run(unsigned[..point]) and unsigned[point] == '.' and is_run(unsigned[point + 1..])
  }
}

spec fn is_run(digits: [u8]) -> Bool {
  digits.size > 0 and every digit in digits { '0' <= digit <= '9' }
}
