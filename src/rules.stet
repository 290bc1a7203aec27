// What the spec asks of a table, in the terms that the claims use. That its entries are in order
// and its output never falls is part of being a `Table`.
import ./instrument { Entry, Rounding, Table, gives }
import ./measurements { Measurement }

pub spec fn meets(lookup: Table, one: Measurement) -> Bool {
  lookup.covers(one.reading) and one.lowest <= lookup.output_at(one.reading) <= one.highest
}

// Says that the segment's line, rounded, is inside the measurement's interval.
pub spec fn line_meets(from: Entry, to: Entry, rounding: Rounding, one: Measurement) -> Bool {
  any output: Int {
    gives(from, to, rounding, one.reading, output) and one.lowest <= output <= one.highest
  }
}

pub spec fn is_measured(reading: Int, measurements: [Measurement]) -> Bool {
  any one in measurements { one.reading == reading }
}

// Says that the table meets every measurement, and has its entries at measured readings.
pub spec fn is_good(lookup: Table, measurements: [Measurement]) -> Bool {
  (every one in measurements { meets(lookup, one) })
    and every entry in lookup.entries { is_measured(entry.reading, measurements) }
}

// Says that no good table has fewer than `count` entries.
pub spec fn needs_entries(measurements: [Measurement], rounding: Rounding, count: Int) -> Bool {
  every lookup: Table {
    if lookup.rounding == rounding and is_good(lookup, measurements) {
      lookup.entries.size >= count
    }
  }
}

// Says that some good table has just `count` entries.
pub spec fn has_table(measurements: [Measurement], rounding: Rounding, count: Int) -> Bool {
  opaque
  any lookup: Table {
    lookup.rounding == rounding and is_good(lookup, measurements) and lookup.entries.size == count
  }
}
