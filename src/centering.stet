// The search is content with outputs on the very edge of a tolerance. This looks for a chain that's
// no longer and has more room to spare, by searching again with the tolerances made narrower.
import ./bands
import ./instrument { Entry, Rounding, Value }
import ./margins { largest_half_width }
import ./measurements { Measurement }
import ./search { Beam }

fn chain_with_margin(
  measurements: [Measurement],
  margin: Int,
  max_entries: Int,
  rounding: Rounding,
  beam: Beam,
  zero: Value?,
) -> List<Entry>? {
  // Every table has the same margins at the zero, so a small one there mustn't hold back the rest.
  tightened = bands.tighten(measurements.map(one => if one.reading == zero {
    one
  } else {
    one.narrowed(margin)
  })) catch bands.Conflict(_) {
    return none
  }

  search.find_chain_within(tightened, rounding, beam, max_entries, is_strict: true)?.entries
}

// Bisects for the largest margin. Each step is a whole search, so it stops within 1% of that.
pub fn center(
  take entries: List<Entry>,
  measurements: [Measurement],
  rounding: Rounding,
  beam: Beam,
  zero: Value? = none,
) -> List<Entry> {
  var best = entries, achieved = 0, ceiling = largest_half_width(measurements)
  while ceiling - achieved > achieved / 100 {
    margin = achieved + (ceiling - achieved).ceil_div(2)
    if chain_with_margin(measurements, margin, best.size, rounding, beam, zero) is some(chain) {
      best = chain
      achieved = margin
    } else {
      ceiling = margin - 1
    }
  }

  best
}
