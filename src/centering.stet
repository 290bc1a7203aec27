// The search is content with outputs on the very edge of a tolerance. This looks for a chain that's
// no longer and has more room to spare, by searching again with the tolerances made narrower.
import ./bands
import ./bends
import ./bisection { Bracket }
import ./demands { Demands }
import ./instrument { Entry }
import ./margins { largest_half_width }
import ./measurements { Measurement }
import ./search { Settings }
import ./zero { zero_row }

// Returns one row for each reading, with the interval that its repeats share. Narrowing them one by
// one would part two that only just overlap, and so deny every other row its room.
fn merge_repeats(measurements: [Measurement]) -> List<Measurement> {
  var merged = List<Measurement>()
  for one in measurements.sorted_by(one => one.reading) {
    if edit merged.last() is some(last) and last.reading == one.reading {
      last = Measurement {
        ..one,
        lowest: max(last.lowest, one.lowest),
        highest: min(last.highest, one.highest),
      }
    } else {
      merged.push(one)
    }
  }

  merged
}

// Bisects for the largest margin, up from the `known_margin` that the entries have already. All of
// its searches share the steps in `settings`. The result has no needless corner.
pub fn center(
  take entries: List<Entry>,
  known_margin: Int,
  demands: Demands,
  settings: Settings,
) -> List<Entry> {
  claim result.size <= max(old entries.size, 1)

  var rows = merge_repeats(demands.measurements)
  largest = largest_half_width(rows)

  // Every table has the same margins at the zero, so a small one there mustn't hold back the rest.
  if edit rows.first_where(one => one.reading == demands.zero) is some(empty_pan) {
    empty_pan = zero_row(empty_pan.reading)
  }

  var bracket = Bracket { kept: known_margin, missed: largest + 1, largest, is_sampled: false }
  var best = entries, remaining = settings
  while remaining.max_steps > 0 {
    margin = bracket.next_margin() else break
    tightened = bands.with_margin(rows, margin) else {
      bracket.missed = margin
      continue
    }

    found = search.find_chain(tightened, remaining, best.size)
    remaining.max_steps -= found.steps
    bracket.is_sampled = bracket.is_sampled or found.is_sampled
    if found.entries is some(chain) {
      best = chain
      bracket.kept = margin
    } else {
      bracket.missed = margin
    }
  }

  bends.drop_needless(best, rows, settings.rounding)
}
