// A band is the outputs that are still possible at a reading, given all of the measurements and
// that the output never falls.
import ./instrument { Table, output_never_falls }
import ./margins { narrowed_by }
import ./measurements { Measurement }
import ./rules { is_good, is_measured, keeps_guard, meets }

// Two measurements that no table of any size can meet.
pub data Conflict { earlier: Measurement, later: Measurement }

pub spec fn readings_rise(bands: [Measurement]) -> Bool {
  every j in 0..bands.size {
    every i in 0..j { bands[i].reading < bands[j].reading }
  }
}

// Says that the band is at a measured reading, and that a measurement accounts for each edge.
spec fn follows_from(band: Measurement, measurements: [Measurement]) -> Bool {
  is_measured(band.reading, measurements)
    and (any one in measurements { one.reading <= band.reading and one.lowest == band.lowest })
    and (any one in measurements { one.reading >= band.reading and one.highest == band.highest })
}

// Returns one band for each distinct reading, in order. Neither edge ever falls from one band to
// the next, so every output in a band can be continued to the next band.
pub fn tighten(measurements: [Measurement]) -> List<Measurement> {
  claim if fails Conflict { earlier, later } {
    measurements.has(earlier)
      and measurements.has(later)
      and earlier.reading <= later.reading
      and earlier.lowest > later.highest
  }

  // Nobody who could have had a table is told that there's none.
  claim if fails {
    every lookup: Table { not is_good(lookup, measurements) }
  }

  claim if succeeds { readings_rise(result) }

  // The bands lose no table, so a size that they rule out is ruled out by the measurements.
  claim if succeeds {
    every lookup: Table {
      if is_good(lookup, measurements) { is_good(lookup, result) }
    }
  }

  // Among repeats of a reading, the one that asks for the most comes first.
  ordered = measurements.sorted_by(one => (one.reading, -one.lowest))
  var bands = List<Measurement>(), most_demanding = 0
  for at, later in ordered {
    invariant bands.size == at and 0 <= most_demanding <= at

    // Each edge is some measurement's own, which is why no table is lost.
    invariant every band in bands { follows_from(band, measurements) }

    if later.lowest > ordered[most_demanding].lowest { most_demanding = at }
    earlier = ordered[most_demanding]
    if earlier.lowest > later.highest {
      // The output would have to fall between the two.
      proof no_table_meets_a_conflict(earlier, later)
      fail Conflict { earlier, later }
    }

    bands.push(Measurement { ..later, lowest: earlier.lowest })
  }

  for at in reverse 1..bands.size {
    invariant bands.size == ordered.size
    invariant every i in 0..bands.size { bands[i].reading == ordered[i].reading }
    invariant every band in bands { follows_from(band, measurements) }

    bands[at - 1].highest = min(bands[at - 1].highest, bands[at].highest)
  }

  proof dedup_keeps_each_reading(bands)
  bands.dedup_by(band => band.reading)
  proof no_table_is_lost(measurements, bands)
  bands
}

// Says that no table that keeps the guard, or a wider one, is lost by going on with these bands.
spec fn has_every_table(bands: List<Measurement>?, rows: [Measurement], guard: Int) -> Bool {
  every lookup: Table, kept: Int {
    if kept >= guard and keeps_guard(lookup, rows, kept) {
      bands is some(tightened) and is_good(lookup, tightened)
    }
  }
}

// Returns the bands once `margin` is taken off each row, or none if no table meets what's left.
pub fn with_margin(rows: [Measurement], margin: Int) -> List<Measurement>? {
  claim if result is some(tightened) { readings_rise(tightened) }
  claim has_every_table(result, rows, margin)

  tighten(narrowed_by(rows, margin)) catch Conflict(_) { return none }
}

// Does the same for a guard, which also has to be within some row's half-width.
pub fn with_guard(rows: [Measurement], guard: Int) -> List<Measurement>? {
  claim if result is some(tightened) { readings_rise(tightened) }
  claim has_every_table(result, rows, guard)

  if rows.all(one => one.half_width() < guard) { return none }
  with_margin(rows, guard)
}

proof fn dedup_keeps_each_reading(bands: [Measurement]) {
  require every j in 0..bands.size {
    every i in 0..j { bands[i].reading <= bands[j].reading }
  }

  spec kept = bands.deduped_by(band => band.reading)
  claim readings_rise(kept)
  claim every band in kept { bands.has(band) }
  claim every band in bands { is_measured(band.reading, kept) }

  if bands.size > 0 { dedup_keeps_each_reading(bands[..bands.size - 1]) }
}

proof fn no_table_is_lost(measurements: [Measurement], bands: [Measurement]) {
  require every band in bands { follows_from(band, measurements) }
  require every one in measurements { is_measured(one.reading, bands) }
  claim every lookup: Table {
    if is_good(lookup, measurements) { is_good(lookup, bands) }
  } by {
    prove every band in bands { meets(lookup, band) } by {
      prove every one in measurements {
        (one.reading > band.reading or one.lowest <= lookup.output_at(band.reading))
          and (one.reading < band.reading or lookup.output_at(band.reading) <= one.highest)
      } by {
        // Earlier rows bound the output from below, and later ones from above.
        if one.reading <= band.reading { output_never_falls(lookup, one.reading, band.reading) }
        if one.reading >= band.reading { output_never_falls(lookup, band.reading, one.reading) }
      }
    }
  }
}

proof fn no_table_meets_a_conflict(earlier: Measurement, later: Measurement) {
  require earlier.reading <= later.reading and earlier.lowest > later.highest
  claim every lookup: Table {
    if meets(lookup, earlier) { not meets(lookup, later) }
  } by {
    if lookup.covers(later.reading) { output_never_falls(lookup, earlier.reading, later.reading) }
  }
}
