// A band is the outputs that are still possible at a reading, given all of the measurements and
// that the output never falls.
import ./measurements { Measurement }

// Two measurements that no table of any size can meet.
pub data Conflict { earlier: Measurement, later: Measurement }

// Returns one band for each distinct reading, in order. Neither edge ever falls from one band to
// the next, so every output in a band can be continued to the next band.
pub fn tighten(measurements: [Measurement]) -> List<Measurement> {
  claim if fails Conflict { earlier, later } {
    measurements.has(earlier)
      and measurements.has(later)
      and earlier.reading <= later.reading
      and earlier.lowest > later.highest
  }

  // Among repeats of a reading, the one that asks for the most comes first.
  ordered = measurements.sorted_by(one => (one.reading, -one.lowest))
  var bands = List<Measurement>(), most_demanding = 0
  for at, later in ordered {
    if later.lowest > ordered[most_demanding].lowest { most_demanding = at }
    earlier = ordered[most_demanding]
    if earlier.lowest > later.highest { fail Conflict { earlier, later } }
    bands.push(Measurement { ..later, lowest: earlier.lowest })
  }

  for at in reverse 1..bands.size {
    bands[at - 1].highest = min(bands[at - 1].highest, bands[at].highest)
  }

  bands.dedup_by(band => band.reading)
  bands
}
