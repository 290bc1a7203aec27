// Where a table comes closest to breaking a tolerance.
import ./instrument { Table, Value }
import ./measurements { Measurement }

// A measurement, with the output that the instrument gives for it.
pub data Outcome { measurement: Measurement, output: Value }

pub fn Outcome.margin(self) -> Int { @measurement.margin(@output) }

// Returns the `count` outcomes with the smallest margins. Ties go to the lower reading.
pub fn tightest(lookup: Table, measurements: [Measurement], count: Int) -> List<Outcome> {
  require count >= 0

  var outcomes =
    measurements.map(one => Outcome { measurement: one, output: lookup.output_at(one.reading) })
  outcomes.sort_by(outcome => (outcome.margin(), outcome.measurement.reading))
  outcomes.truncate(count)
  outcomes
}
