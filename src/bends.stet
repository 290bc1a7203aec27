// Why a table bends where it does. `ordered` is always measurements in order of their readings.
import ./instrument { Entry, Rounding, Table, interpolate }
import ./margins { Outcome }
import ./measurements { Measurement }
import ./obstacle { Obstacle }

pub type Cause =
  | obstacle(Obstacle)  // Every table has to bend between its outer two readings.
  | miss(Outcome)       // This is what the table would give if the entry were left out.

pub data Bend { entry: Entry, cause: Cause }

fn between(ordered: [Measurement], from: Entry, to: Entry) -> [Measurement] {
  start = ordered.partition_point(one => one.reading < from.reading)
  end = ordered.partition_point(one => one.reading <= to.reading)
  ordered[start..end]
}

// Returns the measurement that the segment misses by the most, or none if it meets them all.
fn worst_miss(ordered: [Measurement], from: Entry, to: Entry, rounding: Rounding) -> Outcome? {
  between(ordered, from, to)
    .map(one => Outcome { measurement: one, output: interpolate(from, to, rounding, one.reading) })
    .filter(outcome => outcome.margin() < 0)
    .min_by(outcome => outcome.margin())
}

// Leaves out the corners that nothing forces. A thinned search of narrowed tolerances can have
// some.
pub fn drop_needless(entries: [Entry], ordered: [Measurement], rounding: Rounding) -> List<Entry> {
  var kept = List<Entry>()
  for next in entries {
    while kept.size >= 2 and worst_miss(ordered, kept[kept.size - 2], next, rounding) is none {
      _ = kept.pop()
    }

    kept.push(next)
  }

  kept
}

// Returns a bend for each entry but the first and the last. The table has to meet the measurements,
// and have no needless corner.
pub fn explain(lookup: Table, measurements: [Measurement]) -> List<Bend> {
  ordered = measurements.sorted_by(one => one.reading)
  var found = List<Bend>()
  for at in 1..lookup.entries.size - 1 {
    from = lookup.entries[at - 1]
    to = lookup.entries[at + 1]
    cause: Cause = if obstacle.find(between(ordered, from, to)) is some(three) {
      :obstacle(three)
    } else {
      :miss(
        worst_miss(ordered, from, to, lookup.rounding) else panic("needless corners were dropped")
      )
    }

    found.push(Bend { entry: lookup.entries[at], cause })
  }

  found
}
