// The search proposes a chain. This module decides whether it may be given out.
import ./bands { Conflict }
import ./centering
import ./demands { Demands }
import ./effort { Beam }
import ./instrument { Entry, Rounding, Table }
import ./measurements { Measurement }
import ./rules { has_table, is_good, needs_entries }
import ./search { Settings }

pub type EntryLimit = Int where it >= 1

// The shortest table that was found has more entries than the instrument has room for.
pub data TooLong { entry_count: Int, lower_bound: Int }

// No table that meets the demands has fewer than `lower_bound` entries.
pub data Calibration { lookup: Table, lower_bound: Int }

pub fn Calibration.is_shortest(self) -> Bool { @lower_bound >= @lookup.entries.size }

pub fn is_acceptable(lookup: Table, rows: [Measurement]) -> Bool {
  claim result == is_good(lookup, rows)

  readings = Set.of(rows.map(one => one.reading))
  lookup.entries.all(entry => readings.has(entry.reading)) and rows.all(one => {
    lookup.covers(one.reading) and one.margin(lookup.output_at(one.reading)) >= 0
  })
}

// Makes a plain table of a chain that has `known_margin` already, by giving it room to spare and
// checking it. The check goes by the rows themselves, and not by the search's bands.
pub fn finish(chain: [Entry], known_margin: Int, demands: Demands, settings: Settings) -> Table {
  claim result.rounding == settings.rounding and is_good(result, demands.rows)
  claim result.entries.size <= max(chain.size, 1)

  entries = centering.center(chain, known_margin, demands, settings)
  lookup = Table { entries, rounding: settings.rounding }
  if not is_acceptable(lookup, demands.rows) { panic("the search proposed a bad table") }
  lookup
}

pub fn calibrate(
  demands: Demands,
  rounding: Rounding,
  max_entries: EntryLimit,
  beam: Beam? = none,
) -> Calibration {
  require demands.rows.size > 0
  claim if succeeds {
    result.lookup.rounding == rounding and result.lookup.entries.size <= max_entries
  }

  claim if succeeds { is_good(result.lookup, demands.rows) }
  claim if succeeds { needs_entries(demands.rows, rounding, result.lower_bound) }

  // A maker may widen a tolerance because of a refusal, so both of its numbers have to be true.
  claim if fails TooLong { entry_count, lower_bound } {
    entry_count > max_entries
      and needs_entries(demands.rows, rounding, lower_bound)
      and has_table(demands.rows, rounding, entry_count)
  }

  claim if fails Conflict { .. } {
    every lookup: Table { not is_good(lookup, demands.rows) }
  }

  tightened = bands.tighten(demands.rows)
  settings = Settings { rounding, beam }
  first = search.find_chain(tightened, settings, tightened.size)
  chain = first.entries else panic("an entry in each band is enough")
  var lookup = finish(chain, 0, demands, settings), lower_bound = first.lower_bound
  if beam is none and lower_bound <= max_entries < lookup.entries.size {
    (found, wider) = search.find_chain_wider(tightened, rounding, max_entries)
    lower_bound = max(lower_bound, found.lower_bound)
    if found.entries is some(entries) {
      widened = Settings { rounding, beam: wider, max_steps: effort.extra_steps }
      lookup = finish(entries, 0, demands, widened)
    }
  }

  // The table is checked before the size limit, since a refusal says that one of its size exists.
  entry_count = lookup.entries.size
  if entry_count > max_entries { fail TooLong { entry_count, lower_bound } }
  Calibration { lookup, lower_bound }
}
