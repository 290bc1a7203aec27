// The search is content with outputs on the very edge of a tolerance. This looks for a chain that's
// no longer and has more room to spare, by searching again with the tolerances made narrower.
import ./bands
import ./instrument { Entry, Rounding, Value }
import ./margins { halfway_in_bits, largest_half_width }
import ./measurements { Measurement }
import ./search { Beam, Finding }
import ./zero { with_zero }

// Returns one row for each reading, with the interval that its repeats share. Narrowing them one by
// one would part two that only just overlap, and so deny every other row its room.
fn merge_repeats(measurements: [Measurement]) -> List<Measurement> {
  var merged = List<Measurement>()
  for one in measurements.sorted_by(one => one.reading) {
    if edit merged.last() is some(last) and last.reading == one.reading {
      last = Measurement {
        ..one,
        lowest: max(last.lowest, one.lowest),
        highest: min(last.highest, one.highest),
      }
    } else {
      merged.push(one)
    }
  }

  merged
}

// Returns none if no table of any size has the margin.
fn chain_with_margin(
  measurements: [Measurement],
  margin: Int,
  max_entries: Int,
  rounding: Rounding,
  beam: Beam,
  zero: Value?,
  max_steps: Int,
) -> Finding? {
  // Every table has the same margins at the zero, so a small one there mustn't hold back the rest.
  tightened = bands.tighten(measurements.map(one => if one.reading == zero {
    one
  } else {
    one.narrowed(margin)
  })) catch bands.Conflict(_) {
    return none
  }

  search.find_chain(tightened, rounding, beam, max_entries, max_steps)
}

// Bisects for the largest margin. Each step is a whole search, so it stops within 1% of that. If
// there's a `zero`, its row has to be the last. The entries have to have `known_margin` already.
pub fn center(
  take entries: List<Entry>,
  measurements: [Measurement],
  rounding: Rounding,
  beam: Beam,
  zero: Value? = none,
  max_steps: Int = Int.max_value(),
  known_margin: Int = 0,
) -> List<Entry> {
  claim result.size <= max(old entries.size, 1)

  supplied = if zero is none { measurements } else { measurements[..measurements.size - 1] }
  rows = with_zero(merge_repeats(supplied), zero)
  largest = largest_half_width(rows)
  var best = entries, achieved = known_margin, ceiling = largest, is_sampled = false, steps = 0
  while ceiling - achieved > achieved / 100 and steps < max_steps {
    // A sampled search may be lucky at any margin, so the first ten halvings are all tried.
    margin = if is_sampled and ceiling < largest / 1000 and achieved < ceiling / 4 {
      halfway_in_bits(achieved, ceiling)
    } else {
      achieved + (ceiling - achieved).ceil_div(2)
    }

    found = chain_with_margin(rows, margin, best.size, rounding, beam, zero, max_steps - steps)
    if found is some(searched) {
      steps += searched.steps
      is_sampled = is_sampled or searched.is_sampled
    }

    if found?.entries is some(chain) {
      best = chain
      achieved = margin
    } else {
      ceiling = margin - 1
    }
  }

  best
}
