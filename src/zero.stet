// Holds the output at 0 for the empty pan. To the searches that's one more row, from 0 to 0. It has
// no half-width, so it neither limits a guard nor counts as one.
import ./instrument { Value }
import ./measurements { Measurement }

// This is kept as it was typed, so that one too large for any reading can still be named.
pub type WholeNumber = Text where is_whole_number(it), "must be a whole number"

fn is_whole_number(text: Str) -> Bool {
  digits = text.strip_prefix("-") else text.trim_prefix("+")
  not digits.is_empty() and digits.bytes.all(byte => byte.is_digit())
}

pub data NotMeasured { named: Text }

NotMeasured is Shown {
  fn text(self) -> LogLine { "--zero {@named} isn't one of the readings" }
}

// Returns the reading that the user named, if they named one.
pub fn find_zero(named: WholeNumber?, measurements: [Measurement]) -> Value? {
  text = named else return none
  number = text.to_int()
  empty = measurements.first_where(one => one.reading == number)
    else fail NotMeasured { named: text }
  empty.reading
}

pub fn zero_row(reading: Value) -> Measurement { Measurement { reading, lowest: 0, highest: 0 } }

// Returns the rows that a table has to meet.
pub fn with_zero(measurements: [Measurement], zero: Value?) -> List<Measurement> {
  if zero is some(reading) { measurements + [zero_row(reading)] } else { measurements }
}
