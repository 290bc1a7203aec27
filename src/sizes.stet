// The guard that each size of table buys.
import ./calibrate { Calibration, EntryLimit }
import ./demands { Demands }
import ./effort { Beam }
import ./guards { Guard }
import ./instrument { Rounding, Table }
import ./measurements { Measurement }
import ./rules { can_keep, keeps_guard, needs_entries }
import ./trials { Offer, Trials }

// A table with this many entries keeps this guard.
pub data Choice { entry_count: Int, guard: Int }

// Both numbers rise from each choice to the next. If `is_certain`, no table does better.
// `shortest` is the table behind the first.
pub data Comparison { choices: List<Choice>, is_certain: Bool, shortest: Offer }

// Says that some choice is as short as the table, and keeps as wide a guard.
spec fn is_matched(lookup: Table, guard: Int, choices: [Choice]) -> Bool {
  any choice in choices {
    choice.entry_count <= lookup.entries.size and choice.guard >= guard
  }
}

pub spec fn Comparison.is_true(
  self,
  rows: [Measurement],
  rounding: Rounding,
  max_entries: Int,
) -> Bool {
  (every choice in @choices {
    choice.entry_count <= max_entries and can_keep(rows, rounding, choice.guard, choice.entry_count)
  })
    and every lookup: Table, guard: Guard {
      if @is_certain
          and lookup.rounding == rounding
          and lookup.entries.size <= max_entries
          and keeps_guard(lookup, rows, guard) {
        is_matched(lookup, guard, @choices)
      }
    }
}

// Works down from the size limit, so that the largest choice takes the same steps as `most`.
// `plain` is what `calibrate` gave for the same demands, size limit and beam.
pub fn compare(
  plain: Calibration,
  demands: Demands,
  max_entries: EntryLimit,
  beam: Beam?,
) -> Comparison {
  proved require needs_entries(demands.rows, plain.lookup.rounding, plain.lower_bound)
  claim result.is_true(demands.rows, plain.lookup.rounding, max_entries)
  claim every choice in result.choices { result.shortest.entries.size <= choice.entry_count }

  var trials = Trials(plain, demands, max_entries, beam)
  var choices = List<Choice>(), is_certain = true
  var shortest = Offer { guard: 0, entries: plain.lookup.entries }
  while trials.has_offer(0) {
    invariant every choice in choices {
      choice.entry_count <= max_entries
        and can_keep(demands.rows, trials.rounding, choice.guard, choice.entry_count)
    }

    invariant every choice in choices { trials.room < shortest.entries.size <= choice.entry_count }

    // The choices so far account for every table that's too long for the room that's left.
    invariant every lookup: Table, guard: Guard {
      if is_certain
          and lookup.rounding == trials.rounding
          and trials.room < lookup.entries.size <= max_entries
          and keeps_guard(lookup, demands.rows, guard) {
        is_matched(lookup, guard, choices)
      }
    }

    offer = trials.widen()
    choices.push(Choice { entry_count: trials.checked(offer).entries.size, guard: offer.guard })
    is_certain = is_certain and trials.rule_out(offer.guard + 1, trials.room)
    trials.go_below(offer)
    shortest = offer
  }

  Comparison {
    choices: choices.reversed(),
    is_certain: is_certain and trials.rule_out(0, trials.room),
    shortest,
  }
}
