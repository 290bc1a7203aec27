// Holds the output at 0 for the empty pan. To the searches that's one more row, from 0 to 0. It has
// no half-width, so it neither limits a guard nor counts as one.
import ./instrument { Table, Value }
import ./measurements { Measurement }
import ./rules { and_zero, holds_zero, is_good, is_measured, keeps_guard }

// This is kept as it was typed, so that one too large for any reading can still be named.
pub type WholeNumber = Text where is_whole_number(it), "must be a whole number"

fn is_whole_number(text: Str) -> Bool {
  digits = text.strip_prefix("-") else text.trim_prefix("+")
  not digits.is_empty() and digits.bytes.all(byte => byte.is_digit())
}

pub data NotMeasured { named: Text }

NotMeasured is Shown {
  fn text(self) -> LogLine { "--zero {@named} isn't one of the readings" }
}

// Returns the reading that the user named, if they named one.
pub fn find_zero(named: WholeNumber?, measurements: [Measurement]) -> Value? {
  claim if succeeds { (result is none) == (named is none) }
  claim if succeeds and result is some(reading) {
    named is some(typed) and typed.to_int() == reading and is_measured(reading, measurements)
  }

  claim if fails {
    named is some(typed) and every one in measurements { typed.to_int() != one.reading }
  }

  text = named else return none
  number = text.to_int()
  empty = measurements.first_where(one => one.reading == number)
    else fail NotMeasured { named: text }
  empty.reading
}

pub fn zero_row(reading: Value) -> Measurement { Measurement { reading, lowest: 0, highest: 0 } }

// The extra row shuts out the tables that miss the zero, and changes nothing else.
pub proof fn is_just_a_row(lookup: Table, measurements: [Measurement], zero: Value?, guard: Int) {
  require if zero is some(reading) { is_measured(reading, measurements) }
  claim is_good(lookup, and_zero(measurements, zero))
    == (is_good(lookup, measurements) and holds_zero(lookup, zero))
  claim keeps_guard(lookup, and_zero(measurements, zero), guard)
    == (keeps_guard(lookup, measurements, guard) and holds_zero(lookup, zero))
}
