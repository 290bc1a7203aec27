// The search is content with outputs on the very edge of a tolerance. This looks for a chain that's
// no longer and has more room to spare, by searching again with the tolerances made narrower.
import ./bands
import ./demands { Demands }
import ./instrument { Entry }
import ./margins { halfway_in_bits, largest_half_width }
import ./measurements { Measurement }
import ./search { Settings }
import ./zero { zero_row }

// Returns one row for each reading, with the interval that its repeats share. Narrowing them one by
// one would part two that only just overlap, and so deny every other row its room.
fn merge_repeats(measurements: [Measurement]) -> List<Measurement> {
  var merged = List<Measurement>()
  for one in measurements.sorted_by(one => one.reading) {
    if edit merged.last() is some(last) and last.reading == one.reading {
      last = Measurement {
        ..one,
        lowest: max(last.lowest, one.lowest),
        highest: min(last.highest, one.highest),
      }
    } else {
      merged.push(one)
    }
  }

  merged
}

// Bisects for the largest margin. Each step is a whole search, so it stops within 1% of that.
// The entries have to have `known_margin` already.
pub fn center(
  take entries: List<Entry>,
  demands: Demands,
  settings: Settings,
  known_margin: Int = 0,
) -> List<Entry> {
  claim result.size <= max(old entries.size, 1)

  merged = merge_repeats(demands.measurements)
  largest = largest_half_width(merged)

  // Every table has the same margins at the zero, so a small one there mustn't hold back the rest.
  rows = merged.map(one => if one.reading == demands.zero { zero_row(one.reading) } else { one })
  var best = entries, achieved = known_margin, ceiling = largest, is_sampled = false, steps = 0
  while ceiling - achieved > achieved / 100 and steps < settings.max_steps {
    // A sampled search may be lucky at any margin, so the first ten halvings are all tried.
    margin = if is_sampled and ceiling < largest / 1000 and achieved < ceiling / 4 {
      halfway_in_bits(achieved, ceiling)
    } else {
      achieved + (ceiling - achieved).ceil_div(2)
    }

    tightened = bands.with_margin(rows, margin) else {
      ceiling = margin - 1
      continue
    }

    remaining = Settings { ..settings, max_steps: settings.max_steps - steps }
    found = search.find_chain(tightened, remaining, best.size)
    steps += found.steps
    is_sampled = is_sampled or found.is_sampled
    if found.entries is some(chain) {
      best = chain
      achieved = margin
    } else {
      ceiling = margin - 1
    }
  }

  best
}
