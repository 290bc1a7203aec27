// The search proposes a chain. This module decides whether it may be given out.
import ./bands { Conflict }
import ./bends
import ./centering
import ./instrument { Entry, Rounding, Table, Value }
import ./measurements { Measurement }
import ./rules { has_table, is_good, needs_entries }
import ./search { Beam, Settings }

pub type EntryLimit = Int where it >= 1

// The shortest table that was found has more entries than the instrument has room for.
pub data TooLong { entry_count: Int, lower_bound: Int }

// No table that meets the measurements has fewer than `lower_bound` entries.
pub data Calibration { lookup: Table, lower_bound: Int }

pub fn Calibration.is_shortest(self) -> Bool { @lower_bound >= @lookup.entries.size }

pub fn is_acceptable(lookup: Table, measurements: [Measurement]) -> Bool {
  claim result == is_good(lookup, measurements)

  readings = Set.of(measurements.map(one => one.reading))
  lookup.entries.all(entry => readings.has(entry.reading)) and measurements.all(one => {
    lookup.covers(one.reading) and one.margin(lookup.output_at(one.reading)) >= 0
  })
}

// Makes a table of the corners that are needed. The check goes by the measurements as they were
// supplied, and not by the search's bands.
fn accept(
  entries: [Entry],
  tightened: [Measurement],
  measurements: [Measurement],
  rounding: Rounding,
) -> Table {
  claim result.rounding == rounding and is_good(result, measurements)

  lookup = Table { entries: bends.drop_needless(entries, tightened, rounding), rounding }
  if not is_acceptable(lookup, measurements) { panic("the search proposed a bad table") }
  lookup
}

// If there's a `zero`, its row has to be the last of the measurements already.
pub fn calibrate(
  measurements: [Measurement],
  rounding: Rounding,
  max_entries: EntryLimit,
  beam: Beam? = none,
  zero: Value? = none,
) -> Calibration {
  require measurements.size > 0
  claim if succeeds {
    result.lookup.rounding == rounding and result.lookup.entries.size <= max_entries
  }

  claim if succeeds { is_good(result.lookup, measurements) }
  claim if succeeds { needs_entries(measurements, rounding, result.lower_bound) }

  // A maker may widen a tolerance because of a refusal, so both of its numbers have to be true.
  claim if fails TooLong { entry_count, lower_bound } {
    entry_count > max_entries
      and needs_entries(measurements, rounding, lower_bound)
      and has_table(measurements, rounding, entry_count)
  }

  claim if fails Conflict { .. } {
    every lookup: Table { not is_good(lookup, measurements) }
  }

  tightened = bands.tighten(measurements)
  settings = Settings { rounding, beam }
  first = search.find_chain(tightened, settings, tightened.size)
  chain = first.entries else panic("an entry in each band is enough")
  centered = centering.center(chain, measurements, settings, zero)
  var lookup = accept(centered, tightened, measurements, rounding), lower_bound = first.lower_bound
  if beam is none and lower_bound <= max_entries < lookup.entries.size {
    (found, wider) = search.find_chain_wider(tightened, rounding, max_entries)
    lower_bound = max(lower_bound, found.lower_bound)
    if found.entries is some(entries) {
      widened = Settings { rounding, beam: wider, max_steps: search.extra_steps }
      roomier = centering.center(entries, measurements, widened, zero)
      lookup = accept(roomier, tightened, measurements, rounding)
    }
  }

  // The table is checked before the size limit, since a refusal says that one of its size exists.
  entry_count = lookup.entries.size
  if entry_count > max_entries { fail TooLong { entry_count, lower_bound } }
  Calibration { lookup, lower_bound }
}

// Makes a plain table of entries that were found for a guard.
pub fn adopt(
  entries: [Entry],
  guard: Int,
  measurements: [Measurement],
  rounding: Rounding,
  beam: Beam?,
  zero: Value?,
) -> Table {
  claim result.rounding == rounding and is_good(result, measurements)
  claim result.entries.size <= max(entries.size, 1)

  tightened = bands.tighten(measurements) catch Conflict(_) { panic("the entries meet them all") }
  centered = centering.center(entries, measurements, Settings { rounding, beam }, zero, guard)
  accept(centered, tightened, measurements, rounding)
}
