// The guard that each size of table buys.
import ./calibrate { Calibration, EntryLimit }
import ./measurements { Measurement }
import ./search { Beam }
import ./trials { Trials }

// A table with this many entries keeps this guard.
pub data Choice { entry_count: Int, guard: Int }

// Both numbers rise from each choice to the next. If `is_certain`, no table does better.
pub data Comparison { choices: List<Choice>, is_certain: Bool }

// Works down from the size limit, so that the largest choice takes the same steps as `most`.
// `plain` is what `calibrate` gave for the same measurements, size limit and beam.
pub fn compare(
  plain: Calibration,
  measurements: [Measurement],
  max_entries: EntryLimit,
  beam: Beam?,
) -> Comparison {
  var trials = Trials(plain, measurements, max_entries, beam)
  var choices = List<Choice>(), is_certain = true
  while trials.has_offer(0) {
    offer = trials.widen()
    choices.push(Choice { entry_count: trials.checked(offer).entries.size, guard: offer.guard })
    is_certain = is_certain and trials.rule_out(offer.guard + 1, trials.room)
    trials.go_below(offer)
  }

  Comparison {
    choices: choices.reversed(),
    is_certain: is_certain and trials.rule_out(0, trials.room),
  }
}
