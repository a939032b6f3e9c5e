// Lengths that people give are exact, so that rings and cuts add up without rounding. Only the
// shape of the solid wood is worked out in floats, which are millimeters too.

pub type Mm = Decimal(2)

pub fn to_float(length: Mm) -> F64 { F64(length.units) / 100 }

// Writes a length as a person would, such as 25 or 3.2.
pub fn show(length: Mm) -> Text { length.text().without_trailing_zeros() }

expect to_float(3.25) == 3.25
expect show(20) == "20" and show(3.2) == "3.2"
