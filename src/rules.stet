// What the spec asks of a table, in the terms that the claims use. That its entries are in order
// and its output never falls is part of being a `Table`.
import ./instrument { Entry, Rounding, Table, Value, gives }
import ./measurements { Measurement }

pub spec fn meets(lookup: Table, one: Measurement) -> Bool {
  lookup.covers(one.reading) and one.lowest <= lookup.output_at(one.reading) <= one.highest
}

// Says that the segment's line, rounded, is inside the measurement's interval.
pub spec fn line_meets(from: Entry, to: Entry, rounding: Rounding, one: Measurement) -> Bool {
  any output: Int {
    gives(from, to, rounding, one.reading, output) and one.lowest <= output <= one.highest
  }
}

pub spec fn is_measured(reading: Int, measurements: [Measurement]) -> Bool {
  any one in measurements { one.reading == reading }
}

// Says that the table meets every measurement, and has its entries at measured readings.
pub spec fn is_good(lookup: Table, measurements: [Measurement]) -> Bool {
  (every one in measurements { meets(lookup, one) })
    and every entry in lookup.entries { is_measured(entry.reading, measurements) }
}

// Says that the table gives exactly 0 at the empty pan's reading, if there is one.
pub spec fn holds_zero(lookup: Table, zero: Value?) -> Bool {
  if zero is some(reading) {
    lookup.covers(reading) and lookup.output_at(reading) == 0
  } else {
    true
  }
}

// The rows that stand for the measurements and the zero together. `zero.is_just_a_row` shows that
// a rule about these is the same rule about the measurements, among the tables that hold the zero.
pub spec fn and_zero(measurements: [Measurement], zero: Value?) -> [Measurement] {
  reading = zero else return measurements
  measurements + [Measurement { reading, lowest: 0, highest: 0 }]
}

// Says that no good table has fewer than `count` entries.
pub spec fn needs_entries(measurements: [Measurement], rounding: Rounding, count: Int) -> Bool {
  every lookup: Table {
    if lookup.rounding == rounding and is_good(lookup, measurements) {
      lookup.entries.size >= count
    }
  }
}

// Says that some good table has just `count` entries.
pub spec fn has_table(measurements: [Measurement], rounding: Rounding, count: Int) -> Bool {
  opaque
  any lookup: Table {
    lookup.rounding == rounding and is_good(lookup, measurements) and lookup.entries.size == count
  }
}

pub spec fn is_too_narrow(one: Measurement, guard: Int) -> Bool {
  one.highest - one.lowest < 2 * guard
}

// The margin that a guard asks of a row: the guard, or the row's half-width if that's less.
pub spec fn margin_asked(one: Measurement, guard: Int) -> Int {
  if is_too_narrow(one, guard) { (one.highest - one.lowest) / 2 } else { guard }
}

pub spec fn keeps_guard(lookup: Table, measurements: [Measurement], guard: Int) -> Bool {
  is_good(lookup, measurements)
    and (any one in measurements { not is_too_narrow(one, guard) })
    and every one in measurements {
      one.lowest + margin_asked(one, guard)
        <= lookup.output_at(one.reading)
        <= one.highest - margin_asked(one, guard)
    }
}

// Says that `narrowed` is the measurements, with what the guard asks taken off both ends.
pub spec fn is_narrowed(narrowed: [Measurement], measurements: [Measurement], guard: Int) -> Bool {
  narrowed.size == measurements.size and every at, one in measurements {
    narrowed[at].reading == one.reading
      and narrowed[at].lowest == one.lowest + margin_asked(one, guard)
      and narrowed[at].highest == one.highest - margin_asked(one, guard)
  }
}

// Says that no table of up to `count` entries keeps the guard, or any wider one.
pub spec fn is_too_few(
  measurements: [Measurement],
  rounding: Rounding,
  guard: Int,
  count: Int,
) -> Bool {
  every lookup: Table, kept: Int {
    if lookup.rounding == rounding and kept >= guard and keeps_guard(lookup, measurements, kept) {
      lookup.entries.size > count
    }
  }
}

// Says that some table of just `count` entries keeps the guard.
pub spec fn can_keep(
  measurements: [Measurement],
  rounding: Rounding,
  guard: Int,
  count: Int,
) -> Bool {
  opaque
  any lookup: Table {
    lookup.rounding == rounding
      and keeps_guard(lookup, measurements, guard)
      and lookup.entries.size == count
  }
}
