// Chooses the table for a guard that the user asked for.
import ./calibrate { Calibration, EntryLimit }
import ./instrument { Table }
import ./measurements { Measurement }
import ./search { Beam }
import ./trials { Offer, Trials }

pub type Request = most

pub Request is Shown {
  fn text(self) -> Text { "most" }
}

pub Request is FromText {
  misfit = "must be most"

  fn read(text: Str) -> Request? {
    if text == "most" { :most } else { none }
  }
}

// A table that keeps `guard`. Each flag is only set if it's certain.
pub data Guarded { lookup: Table, guard: Int, is_shortest: Bool, is_widest: Bool }

fn accept(offer: Offer, trials: Trials, max_entries: EntryLimit) -> Guarded {
  Guarded {
    lookup: trials.checked(offer),
    guard: offer.guard,
    is_shortest: trials.rule_out(offer.guard, offer.entries.size - 1),
    is_widest: trials.rule_out(offer.guard + 1, max_entries),
  }
}

// `plain` is what `calibrate` gave for the same measurements, size limit and beam.
pub fn keep(
  _request: Request,
  plain: Calibration,
  measurements: [Measurement],
  max_entries: EntryLimit,
  beam: Beam?,
) -> Guarded {
  var trials = Trials(plain, measurements, beam)
  widest = trials.widen(max_entries)
  accept(widest, trials, max_entries)
}
