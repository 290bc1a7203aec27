// Holds the output at 0 for the empty pan. To the searches that's one more row, from 0 to 0. It has
// no half-width, so it neither limits a guard nor counts as one.
import ./instrument { Value }
import ./measurements { Measurement }

pub fn zero_row(reading: Value) -> Measurement { Measurement { reading, lowest: 0, highest: 0 } }

// Returns the rows that a table has to meet.
pub fn with_zero(measurements: [Measurement], zero: Value?) -> List<Measurement> {
  if zero is some(reading) { measurements + [zero_row(reading)] } else { measurements }
}
