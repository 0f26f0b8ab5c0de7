// The units that an extract's text may be in. Everywhere else, coordinates are in millimeters.

pub type Unit = millimeters | meters

// Its smallest unit is the millimeter.
type Meters = Decimal(3)

// Returns a coordinate as in "2600123.450" or "-0.005".
pub fn in_meters(millimeters: Int) -> Text { Meters.units(millimeters).text() }
