// Chooses the table for a guard that the user asked for.
import ./calibrate { Calibration, EntryLimit }
import ./demands { Demands }
import ./effort { Beam }
import ./instrument { Rounding, Table, max_value }
import ./measurements { Measurement }
import ./rules { can_keep, is_too_few, keeps_guard, needs_entries }
import ./trials { Offer, Trials }

// No half-width is above `max_value`.
pub type Guard = Int where 0 <= it <= max_value

pub type Request = most | at_least(Guard)

pub spec fn Request.allows(self, guard: Int) -> Bool {
  match self {
    :most => true
    :at_least(asked) => guard == asked
  }
}

pub Request is Shown {
  fn text(self) -> Text {
    match self {
      :most => "most"
      :at_least(guard) => "{guard}"
    }
  }
}

pub Request is FromText {
  misfit = "must be most, or a whole number from 0 to 10^18"

  fn read(text: Str) -> Request? {
    if text == "most" { :most } else { :at_least(try Guard.of(try text.to_int())) }
  }
}

// No table that fits was found to keep `guard`. `widest` is what `most` finds.
pub data OutOfReach { guard: Int, widest: Int, is_certain: Bool }

// A table that keeps `guard`. Each flag is only set if it's certain.
pub data Guarded { lookup: Table, guard: Int, is_shortest: Bool, is_widest: Bool }

pub spec fn Guarded.is_true(self, rows: [Measurement], max_entries: Int) -> Bool {
  rounding = @lookup.rounding
  keeps_guard(@lookup, rows, @guard)
    and (not @is_shortest or is_too_few(rows, rounding, @guard, @lookup.entries.size - 1))
    and (not @is_widest or is_too_few(rows, rounding, @guard + 1, max_entries))
}

pub spec fn OutOfReach.is_true(
  self,
  rows: [Measurement],
  rounding: Rounding,
  max_entries: Int,
) -> Bool {
  @widest < @guard
    and (any count: Int {
      count <= max_entries and can_keep(rows, rounding, @widest, count)
    })
    and (not @is_certain or is_too_few(rows, rounding, @widest + 1, max_entries))
}

fn accept(offer: Offer, trials: Trials, max_entries: EntryLimit) -> Guarded {
  claim result.is_true(trials.rows, max_entries)
  claim can_keep(trials.rows, trials.rounding, result.guard, offer.entries.size)

  Guarded {
    lookup: trials.checked(offer),
    guard: offer.guard,
    is_shortest: trials.rule_out(offer.guard, offer.entries.size - 1),
    is_widest: trials.rule_out(offer.guard + 1, max_entries),
  }
}

// `plain` is what `calibrate` gave for the same demands, size limit and beam.
pub fn keep(
  request: Request,
  plain: Calibration,
  demands: Demands,
  max_entries: EntryLimit,
  beam: Beam?,
) -> Guarded {
  proved require needs_entries(demands.rows, plain.lookup.rounding, plain.lower_bound)
  claim if succeeds {
    result.lookup.rounding == plain.lookup.rounding
      and result.lookup.entries.size <= max_entries
      and result.is_true(demands.rows, max_entries)
  }

  // The guard that's asked for is the one that's kept, or else the one that's refused.
  claim if succeeds { request.allows(result.guard) }
  claim if fails OutOfReach(refusal) {
    request is :at_least(asked)
      and refusal.guard == asked
      and refusal.is_true(demands.rows, plain.lookup.rounding, max_entries)
  }

  var trials = Trials(plain, demands, max_entries, beam)
  :at_least(guard) = request else {
    widest = trials.widen()
    return accept(widest, trials, max_entries)
  }

  trials.attempt(guard)
  if not trials.has_offer(guard) {
    // A sampled search can miss a guard and find a wider one. Starting afresh takes the same steps
    // as `most`, so that nothing that it offers is refused.
    trials = Trials(plain, demands, max_entries, beam)
    widest = trials.widen()
    if widest.guard < guard { trials.insist(guard) }
    most = accept(widest, trials, max_entries)
    if most.guard < guard and not trials.has_offer(guard) {
      fail OutOfReach { guard, widest: most.guard, is_certain: most.is_widest }
    }
  }

  offer = trials.best_for(guard)
  accept(offer, trials, max_entries)
}
