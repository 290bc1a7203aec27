// What the spec asks of a table, in the terms that the claims use. That its entries are in order
// and its output never falls is part of being a `Table`.
import ./instrument { Table }
import ./measurements { Measurement }

pub spec fn meets(lookup: Table, one: Measurement) -> Bool {
  lookup.covers(one.reading) and one.lowest <= lookup.output_at(one.reading) <= one.highest
}

pub spec fn is_measured(reading: Int, measurements: [Measurement]) -> Bool {
  any one in measurements { one.reading == reading }
}

// Says that the table meets every measurement, and has its entries at measured readings.
pub spec fn is_good(lookup: Table, measurements: [Measurement]) -> Bool {
  (every one in measurements { meets(lookup, one) })
    and every entry in lookup.entries { is_measured(entry.reading, measurements) }
}
