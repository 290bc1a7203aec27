// A search that holds the zero only rules out tables that hold it too. Before that's said of every
// table, the measurements are searched once more without the zero.
import ./bands
import ./calibrate { Calibration }
import ./guards { Guarded, Request }
import ./instrument { Rounding, Value }
import ./margins { largest_half_width, narrowed_by }
import ./measurements { Measurement }
import ./rules { is_too_few }
import ./search { Beam }

// The tables that a statement may be made about.
pub type Scope = all_tables | zero_held

// For the statements about shorter tables and about wider guards.
pub data Scopes { shorter: Scope = :all_tables, wider: Scope = :all_tables }

// Returns the scope for saying that no table of up to `max_entries` keeps the guard.
fn scope_of(
  measurements: [Measurement],
  rounding: Rounding,
  guard: Int,
  max_entries: Int,
  beam: Beam?,
) -> Scope {
  claim if result is :all_tables { is_too_few(measurements, rounding, guard, max_entries) }

  if guard > largest_half_width(measurements) { return :all_tables }
  tightened = bands.tighten(narrowed_by(measurements, guard)) catch bands.Conflict(_) {
    return :all_tables
  }

  chosen_beam = beam else search.default_beam(tightened.size)
  if search.rules_out(tightened, rounding, chosen_beam, max_entries) {
    :all_tables
  } else {
    :zero_held
  }
}

pub fn of_plain(
  found: Calibration,
  measurements: [Measurement],
  zero: Value?,
  beam: Beam?,
) -> Scope {
  if zero is none { return :all_tables }
  scope_of(measurements, found.lookup.rounding, 0, found.lower_bound - 1, beam)
}

// Only searches for the statements that will rule something out.
pub fn of_guarded(
  kept: Guarded,
  request: Request,
  measurements: [Measurement],
  zero: Value?,
  max_entries: Int,
  beam: Beam?,
) -> Scopes {
  var scopes = Scopes {}
  if zero is none { return scopes }

  rounding = kept.lookup.rounding
  if kept.is_shortest {
    scopes.shorter =
      scope_of(measurements, rounding, kept.guard, kept.lookup.entries.size - 1, beam)
  }

  if kept.is_widest and request is :most {
    scopes.wider = scope_of(measurements, rounding, kept.guard + 1, max_entries, beam)
  }

  scopes
}
