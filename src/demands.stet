// All that a table has to meet: the user's measurements, and their zero if they named one.
import ./instrument { Value }
import ./measurements { Measurement }
import ./rules { and_zero, is_measured }
import ./zero { zero_row }

// The searches go by `rows`, which has the zero as one more row. The report goes by `measurements`.
pub type Demands {
  pub readonly measurements: [Measurement],
  pub readonly zero: Value?,
  pub readonly rows: List<Measurement>,
}
  claim @rows == and_zero(@measurements, @zero)
  claim if @zero is some(reading) { is_measured(reading, @measurements) }

pub fn Demands.new(measurements: [Measurement], zero: Value? = none) -> Demands {
  proved require if zero is some(reading) { is_measured(reading, measurements) }

  rows = if zero is some(reading) { measurements + [zero_row(reading)] } else { measurements }
  Demands { measurements, zero, rows }
}
