// The search is content with outputs on the very edge of a tolerance. This looks for a chain that's
// no longer and has more room to spare, by searching again with the tolerances made narrower.
import ./bands
import ./instrument { Entry, Rounding, Value }
import ./margins { largest_half_width }
import ./measurements { Measurement }
import ./search { Beam }
import ./zero { with_zero }

// Returns one row for each reading, with the interval that its repeats share. Narrowing them one by
// one would part two that only just overlap, and so deny every other row its room.
fn merge_repeats(measurements: [Measurement]) -> List<Measurement> {
  var merged = List<Measurement>()
  for one in measurements.sorted_by(one => one.reading) {
    if edit merged.last() is some(last) and last.reading == one.reading {
      last = Measurement {
        ..one,
        lowest: max(last.lowest, one.lowest),
        highest: min(last.highest, one.highest),
      }
    } else {
      merged.push(one)
    }
  }

  merged
}

fn chain_with_margin(
  measurements: [Measurement],
  margin: Int,
  max_entries: Int,
  rounding: Rounding,
  beam: Beam,
  zero: Value?,
) -> List<Entry>? {
  // Every table has the same margins at the zero, so a small one there mustn't hold back the rest.
  tightened = bands.tighten(measurements.map(one => if one.reading == zero {
    one
  } else {
    one.narrowed(margin)
  })) catch bands.Conflict(_) {
    return none
  }

  search.find_chain_within(tightened, rounding, beam, max_entries, is_strict: true)?.entries
}

// Bisects for the largest margin. Each step is a whole search, so it stops within 1% of that. If
// there's a `zero`, its row has to be the last.
pub fn center(
  take entries: List<Entry>,
  measurements: [Measurement],
  rounding: Rounding,
  beam: Beam,
  zero: Value? = none,
) -> List<Entry> {
  supplied = if zero is none { measurements } else { measurements[..measurements.size - 1] }
  rows = with_zero(merge_repeats(supplied), zero)
  var best = entries, achieved = 0, ceiling = largest_half_width(rows)
  while ceiling - achieved > achieved / 100 {
    margin = achieved + (ceiling - achieved).ceil_div(2)
    if chain_with_margin(rows, margin, best.size, rounding, beam, zero) is some(chain) {
      best = chain
      achieved = margin
    } else {
      ceiling = margin - 1
    }
  }

  best
}
