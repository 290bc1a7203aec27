// The search proposes a chain. This module decides whether it may be given out.
import ./bands
import ./bends
import ./centering
import ./instrument { Rounding, Table }
import ./measurements { Measurement }
import ./search { Beam }

pub type EntryLimit = Int where it >= 1

// The shortest table that was found has more entries than the instrument has room for.
pub data TooLong { entry_count: Int, lower_bound: Int }

// No table that meets the measurements has fewer than `lower_bound` entries.
pub data Calibration { lookup: Table, lower_bound: Int }

// Returns true if the table has its entries at measured readings, and meets every measurement.
fn is_acceptable(lookup: Table, measurements: [Measurement]) -> Bool {
  claim if result {
    every one in measurements {
      lookup.covers(one.reading) and one.lowest <= lookup.output_at(one.reading) <= one.highest
    }
  }

  claim if result {
    every entry in lookup.entries {
      any one in measurements { one.reading == entry.reading }
    }
  }

  readings = Set.of(measurements.map(one => one.reading))
  lookup.entries.all(entry => readings.has(entry.reading)) and measurements.all(one => {
    lookup.covers(one.reading) and one.margin(lookup.output_at(one.reading)) >= 0
  })
}

pub fn calibrate(
  measurements: [Measurement],
  rounding: Rounding,
  max_entries: EntryLimit,
  beam: Beam? = none,
) -> Calibration {
  require measurements.size > 0
  claim if succeeds {
    result.lookup.rounding == rounding and result.lookup.entries.size <= max_entries
  }

  claim if succeeds { is_acceptable(result.lookup, measurements) }

  tightened = bands.tighten(measurements)
  chosen_beam = beam else search.default_beam(tightened.size)
  chain = search.find_chain(tightened, rounding, chosen_beam)
  centered = centering.center(chain.entries, measurements, rounding, chosen_beam)
  entries = bends.drop_needless(centered, tightened, rounding)
  lower_bound = chain.lower_bound
  if entries.size > max_entries { fail TooLong { entry_count: entries.size, lower_bound } }

  // This goes by the measurements as they were supplied, and not by the search's bands.
  lookup = Table { entries, rounding }
  if not is_acceptable(lookup, measurements) { panic("the search proposed a bad table") }
  Calibration { lookup, lower_bound }
}
