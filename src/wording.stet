// What the parts of the report word alike.

// Returns a variance as the root mean square, in whole nanometers.
pub fn rms(variance: Int) -> Text { F64(variance).sqrt().to_fixed(0) }
