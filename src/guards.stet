// Chooses the table for a guard that the user asked for.
import ./calibrate { Calibration, EntryLimit }
import ./instrument { Table, max_value }
import ./measurements { Measurement }
import ./search { Beam }
import ./trials { Offer, Trials }

// No half-width is above `max_value`.
pub type Guard = Int where 0 <= it <= max_value

pub type Request = most | at_least(Guard)

pub Request is Shown {
  fn text(self) -> Text {
    match self {
      :most => "most"
      :at_least(guard) => "{guard}"
    }
  }
}

pub Request is FromText {
  misfit = "must be most, or a whole number from 0 to 10^18"

  fn read(text: Str) -> Request? {
    if text == "most" { :most } else { :at_least(try Guard.of(try text.to_int())) }
  }
}

// No table that fits was found to keep `guard`. `widest` is what `most` finds.
pub data OutOfReach { guard: Int, widest: Int, is_certain: Bool }

// A table that keeps `guard`. Each flag is only set if it's certain.
pub data Guarded { lookup: Table, guard: Int, is_shortest: Bool, is_widest: Bool }

fn accept(offer: Offer, trials: Trials, max_entries: EntryLimit) -> Guarded {
  Guarded {
    lookup: trials.checked(offer),
    guard: offer.guard,
    is_shortest: trials.rule_out(offer.guard, offer.entries.size - 1),
    is_widest: trials.rule_out(offer.guard + 1, max_entries),
  }
}

// `plain` is what `calibrate` gave for the same measurements, size limit and beam.
pub fn keep(
  request: Request,
  plain: Calibration,
  measurements: [Measurement],
  max_entries: EntryLimit,
  beam: Beam?,
) -> Guarded {
  var trials = Trials(plain, measurements, max_entries, beam)
  :at_least(guard) = request else {
    widest = trials.widen()
    return accept(widest, trials, max_entries)
  }

  trials.attempt(guard)
  if not trials.has_offer(guard) {
    // A sampled search can miss a guard and find a wider one. Starting afresh takes the same steps
    // as `most`, so that nothing that it offers is refused.
    trials = Trials(plain, measurements, max_entries, beam)
    widest = trials.widen().guard
    if widest < guard {
      fail OutOfReach { guard, widest, is_certain: trials.rule_out(widest + 1, max_entries) }
    }
  }

  offer = trials.best_for(guard)
  accept(offer, trials, max_entries)
}
