// Where a table comes closest to breaking a tolerance.
import ./instrument { Table, Value }
import ./measurements { Measurement }
import ./rules { is_good, is_narrowed, is_too_narrow, keeps_guard }

// A measurement, with the output that the instrument gives for it.
pub data Outcome { measurement: Measurement, output: Value }

pub fn Outcome.margin(self) -> Int { @measurement.margin(@output) }

// No table keeps a guard above this.
pub fn largest_half_width(measurements: [Measurement]) -> Int {
  require measurements.size > 0
  claim any one in measurements { not is_too_narrow(one, result) }
  claim every one in measurements { is_too_narrow(one, result + 1) }

  measurements.map(one => one.half_width()).max() else panic("there's a measurement")
}

// Returns the widest guard that the table keeps. A row that's met in its middle keeps any.
pub fn guard_of(lookup: Table, measurements: [Measurement]) -> Int {
  claim if is_good(lookup, measurements) {
    result >= 0 and every guard: Int {
      keeps_guard(lookup, measurements, guard) == (guard <= result)
    }
  }

  var guard = largest_half_width(measurements)
  for one in measurements {
    margin = one.margin(lookup.output_at(one.reading))
    if margin < one.half_width() { guard = min(guard, margin) }
  }

  guard
}

// Returns the intervals that a table meets just when it keeps the guard.
pub fn narrowed_by(measurements: [Measurement], guard: Int) -> List<Measurement> {
  require guard >= 0
  claim is_narrowed(result, measurements, guard)
  claim every lookup: Table, kept: Int {
    if kept >= guard and keeps_guard(lookup, measurements, kept) { is_good(lookup, result) }
  }

  measurements.map(one => one.narrowed(guard))
}

// Returns the `count` outcomes with the smallest margins. Ties go to the lower reading.
pub fn tightest(lookup: Table, measurements: [Measurement], count: Int) -> List<Outcome> {
  require count >= 0

  var outcomes =
    measurements.map(one => Outcome { measurement: one, output: lookup.output_at(one.reading) })
  outcomes.sort_by(outcome => (outcome.margin(), outcome.measurement.reading))
  outcomes.truncate(count)
  outcomes
}
