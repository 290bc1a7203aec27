// A search that holds the zero only rules out tables that hold it too. Before that's said of every
// table, the measurements are searched once more without the zero.
import ./bands
import ./calibrate { Calibration }
import ./demands { Demands }
import ./effort { Beam }
import ./guards { Guarded, Request }
import ./instrument { Rounding, Value }
import ./measurements { Measurement }
import ./rules { and_zero, is_too_few, needs_entries }
import ./search { Settings }

// The tables that a statement may be made about.
pub type Scope = all_tables | zero_held

// For the statements about shorter tables and about wider guards.
pub data Scopes { shorter: Scope = :all_tables, wider: Scope = :all_tables }

// Says that the calibration's lower bound is true of the tables in the scope.
pub spec fn is_true_of_plain(
  scope: Scope,
  found: Calibration,
  measurements: [Measurement],
  zero: Value?,
) -> Bool {
  rounding = found.lookup.rounding
  match scope {
    :all_tables => needs_entries(measurements, rounding, found.lower_bound)
    :zero_held =>
      zero is not none and needs_entries(and_zero(measurements, zero), rounding, found.lower_bound)
  }
}

// Says that no table in the scope, of up to `count` entries, keeps the guard.
pub spec fn is_too_few_in(
  scope: Scope,
  measurements: [Measurement],
  zero: Value?,
  rounding: Rounding,
  guard: Int,
  count: Int,
) -> Bool {
  match scope {
    :all_tables => is_too_few(measurements, rounding, guard, count)
    :zero_held =>
      zero is not none and is_too_few(and_zero(measurements, zero), rounding, guard, count)
  }
}

// Says that what will be said of the guarded table is true of the tables in each scope.
pub spec fn Scopes.are_true(
  self,
  kept: Guarded,
  request: Request,
  measurements: [Measurement],
  zero: Value?,
  max_entries: Int,
) -> Bool {
  rounding = kept.lookup.rounding
  (not kept.is_shortest
      or is_too_few_in(
        @shorter,
        measurements,
        zero,
        rounding,
        kept.guard,
        kept.lookup.entries.size - 1,
      ))
    and (not (kept.is_widest and request is :most)
      or is_too_few_in(@wider, measurements, zero, rounding, kept.guard + 1, max_entries))
}

// Returns the scope for saying that no table of up to `max_entries` keeps the guard.
fn scope_of(
  measurements: [Measurement],
  rounding: Rounding,
  guard: Int,
  max_entries: Int,
  beam: Beam?,
) -> Scope {
  claim if result is :all_tables { is_too_few(measurements, rounding, guard, max_entries) }

  tightened = bands.with_guard(measurements, guard) else return :all_tables
  if search.rules_out(tightened, Settings { rounding, beam }, max_entries) {
    :all_tables
  } else {
    :zero_held
  }
}

pub fn of_plain(found: Calibration, demands: Demands, beam: Beam?) -> Scope {
  proved require needs_entries(demands.rows, found.lookup.rounding, found.lower_bound)
  claim is_true_of_plain(result, found, demands.measurements, demands.zero)

  if demands.zero is none { return :all_tables }
  scope_of(demands.measurements, found.lookup.rounding, 0, found.lower_bound - 1, beam)
}

// Only searches for the statements that will rule something out.
pub fn of_guarded(
  kept: Guarded,
  request: Request,
  demands: Demands,
  max_entries: Int,
  beam: Beam?,
) -> Scopes {
  proved require kept.is_true(demands.rows, max_entries)
  claim result.are_true(kept, request, demands.measurements, demands.zero, max_entries)

  var scopes = Scopes {}
  if demands.zero is none { return scopes }

  rounding = kept.lookup.rounding
  if kept.is_shortest {
    scopes.shorter =
      scope_of(demands.measurements, rounding, kept.guard, kept.lookup.entries.size - 1, beam)
  }

  if kept.is_widest and request is :most {
    scopes.wider = scope_of(demands.measurements, rounding, kept.guard + 1, max_entries, beam)
  }

  scopes
}
