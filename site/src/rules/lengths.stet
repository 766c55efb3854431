// How a length is printed. Each is given in meters.

// For a ring's size or place, which can be anything.
pub fn to_a_tenth(meters: F64) -> Text { "{meters.to_fixed(1)} m" }

// For a length that's a whole number of tenths already, such as a piece's or a label's.
pub fn exactly(meters: F64) -> Text { "{without_unit(meters)} m" }

pub fn without_unit(meters: F64) -> Text { meters.without_exponent() }

expect to_a_tenth(8.0) == "8.0 m" and to_a_tenth(45.66) == "45.7 m"
expect exactly(48.0) == "48 m" and exactly(67.5) == "67.5 m"
