// Where a table comes closest to breaking a tolerance.
import ./instrument { Table, Value }
import ./measurements { Measurement }

// A measurement, with the output that the instrument gives for it.
pub data Outcome { measurement: Measurement, output: Value }

pub fn Outcome.margin(self) -> Int { @measurement.margin(@output) }

// No table keeps a guard above this.
pub fn largest_half_width(measurements: [Measurement]) -> Int {
  require measurements.size > 0

  measurements.map(one => one.half_width()).max() else panic("there's a measurement")
}

// Returns the widest guard that the table keeps. A row that's met in its middle keeps any.
pub fn guard_of(lookup: Table, measurements: [Measurement]) -> Int {
  var guard = largest_half_width(measurements)
  for one in measurements {
    margin = one.margin(lookup.output_at(one.reading))
    if margin < one.half_width() { guard = min(guard, margin) }
  }

  guard
}

// Returns the `count` outcomes with the smallest margins. Ties go to the lower reading.
pub fn tightest(lookup: Table, measurements: [Measurement], count: Int) -> List<Outcome> {
  require count >= 0

  var outcomes =
    measurements.map(one => Outcome { measurement: one, output: lookup.output_at(one.reading) })
  outcomes.sort_by(outcome => (outcome.margin(), outcome.measurement.reading))
  outcomes.truncate(count)
  outcomes
}
