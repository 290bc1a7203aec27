// The guard that each size of table buys.
import ./calibrate { Calibration, EntryLimit }
import ./guards { Guard }
import ./instrument { Rounding, Table }
import ./measurements { Measurement }
import ./rules { can_keep, keeps_guard, needs_entries }
import ./search { Beam }
import ./trials { Trials }

// A table with this many entries keeps this guard.
pub data Choice { entry_count: Int, guard: Int }

// Both numbers rise from each choice to the next. If `is_certain`, no table does better.
pub data Comparison { choices: List<Choice>, is_certain: Bool }

// Says that some choice is as short as the table, and keeps as wide a guard.
spec fn is_matched(lookup: Table, guard: Int, choices: [Choice]) -> Bool {
  any choice in choices {
    choice.entry_count <= lookup.entries.size and choice.guard >= guard
  }
}

pub spec fn Comparison.is_true(
  self,
  measurements: [Measurement],
  rounding: Rounding,
  max_entries: Int,
) -> Bool {
  (every choice in @choices {
    choice.entry_count <= max_entries
      and can_keep(measurements, rounding, choice.guard, choice.entry_count)
  })
    and every lookup: Table, guard: Guard {
      if @is_certain
          and lookup.rounding == rounding
          and lookup.entries.size <= max_entries
          and keeps_guard(lookup, measurements, guard) {
        is_matched(lookup, guard, @choices)
      }
    }
}

// Works down from the size limit, so that the largest choice takes the same steps as `most`.
// `plain` is what `calibrate` gave for the same measurements, size limit and beam.
pub fn compare(
  plain: Calibration,
  measurements: [Measurement],
  max_entries: EntryLimit,
  beam: Beam?,
) -> Comparison {
  proved require needs_entries(measurements, plain.lookup.rounding, plain.lower_bound)
  claim result.is_true(measurements, plain.lookup.rounding, max_entries)

  var trials = Trials(plain, measurements, max_entries, beam)
  var choices = List<Choice>(), is_certain = true
  while trials.has_offer(0) {
    invariant every choice in choices {
      choice.entry_count <= max_entries
        and can_keep(measurements, trials.rounding, choice.guard, choice.entry_count)
    }

    // The choices so far account for every table that's too long for the room that's left.
    invariant every lookup: Table, guard: Guard {
      if is_certain
          and lookup.rounding == trials.rounding
          and trials.room < lookup.entries.size <= max_entries
          and keeps_guard(lookup, measurements, guard) {
        is_matched(lookup, guard, choices)
      }
    }

    offer = trials.widen()
    choices.push(Choice { entry_count: trials.checked(offer).entries.size, guard: offer.guard })
    is_certain = is_certain and trials.rule_out(offer.guard + 1, trials.room)
    trials.go_below(offer)
  }

  Comparison {
    choices: choices.reversed(),
    is_certain: is_certain and trials.rule_out(0, trials.room),
  }
}
