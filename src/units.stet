// The units that an extract's text may be in. Everywhere else, coordinates are in millimeters.
import decimal

pub type Unit = millimeters | meters

// Its smallest unit is the millimeter.
type Meters = Decimal(3)

// Returns a coordinate as in "2600123.450" or "-0.005".
pub fn in_meters(millimeters: Int) -> Text { Meters.units(millimeters).text() }

pub type Flaw = malformed | too_fine | too_large

// Returns the millimeters of a coordinate such as "12", "-0.5" or "+12.000000". It never rounds,
// since that would move a vertex.
pub fn from_meters(bytes: [u8]) -> Int fails Flaw {
  text = bytes.utf8() else fail Flaw.malformed
  (whole, after_point) = bytes.cut('.')
  first_digit = Int(whole.first() is some('-' | '+'))
  fraction = after_point else "0".bytes
  if not (are_digits(whole[first_digit..]) and are_digits(fraction)) { fail Flaw.malformed }

  decimal.read(text, 3) else {
    is_too_fine = fraction.size > 3 and fraction[3..].any(digit => digit != '0')
    fail if is_too_fine { Flaw.too_fine } else { Flaw.too_large }
  }
}

fn are_digits(text: [u8]) -> Bool { not text.is_empty() and text.all(byte => byte.is_digit()) }
