// Why a table bends where it does. `ordered` is always measurements in order of their readings.
import ./instrument {
  Entry, Rounding, Table, Value, chain_is_ordered, follows_segment, gives, interpolate,
}
import ./margins { Outcome }
import ./measurements { Measurement }
import ./obstacle { Obstacle, every_table_bends }
import ./rules { is_good, meets }
import ./zero { zero_row }

pub type Cause =
  | obstacle(Obstacle)  // Every table has to bend between its outer two readings.
  | miss(Outcome)       // This is what the table would give if the entry were left out.
  | zero(Outcome)       // The same, where all that it would miss is the zero.

pub data Bend { entry: Entry, cause: Cause }

spec fn is_ordered(measurements: [Measurement]) -> Bool {
  every j in 0..measurements.size {
    every i in 0..j { measurements[i].reading <= measurements[j].reading }
  }
}

// Says that what the cause tells the user about the table's entry number `at` is true.
spec fn explains(
  cause: Cause,
  lookup: Table,
  at: Int,
  measurements: [Measurement],
  zero: Value?,
) -> Bool {
  require 0 <= at < lookup.entries.size

  match cause {
    :obstacle(three) => three.is_among(measurements)
      and three.forces_a_bend()
      and three.left.reading < lookup.entries[at].reading < three.right.reading
    :miss(outcome) => measurements.has(outcome.measurement)
      and not (outcome.measurement.lowest <= outcome.output <= outcome.measurement.highest)
      and is_given_without(outcome, lookup, at)
    :zero(outcome) => outcome.measurement.reading == zero
      and outcome.output != 0
      and is_given_without(outcome, lookup, at)
  }
}

// Says that the outcome is what the table gives once its entry number `at` is left out.
spec fn is_given_without(outcome: Outcome, lookup: Table, at: Int) -> Bool {
  opaque

  require 0 <= at < lookup.entries.size

  reading = outcome.measurement.reading
  every shorter: Table {
    if shorter.rounding == lookup.rounding and shorter.entries == lookup.entries.without(at) {
      shorter.covers(reading) and shorter.output_at(reading) == outcome.output
    }
  }
}

fn between(ordered: [Measurement], from: Entry, to: Entry) -> [Measurement] {
  claim every one in result { ordered.has(one) }
  claim if is_ordered(ordered) {
    every one in result { from.reading <= one.reading <= to.reading }
  }

  start = ordered.partition_point(one => one.reading < from.reading)
  end = ordered.partition_point(one => one.reading <= to.reading)
  ordered[start..end]
}

// Returns the measurement that the segment misses by the most, or none if it meets them all.
fn worst_miss(ordered: [Measurement], from: Entry, to: Entry, rounding: Rounding) -> Outcome? {
  claim if result is some(Outcome { measurement, output }) {
    ordered.has(measurement)
      and from.reading <= measurement.reading <= to.reading
      and gives(from, to, rounding, measurement.reading, output)
      and not (measurement.lowest <= output <= measurement.highest)
  }

  between(ordered, from, to)
    .map(one => Outcome { measurement: one, output: interpolate(from, to, rounding, one.reading) })
    .filter(outcome => outcome.margin() < 0)
    .min_by(outcome => outcome.margin())
}

// Leaves out the corners that nothing forces. A sampled search can have some.
pub fn drop_needless(entries: [Entry], ordered: [Measurement], rounding: Rounding) -> List<Entry> {
  claim result.size <= entries.size

  var kept = List<Entry>()
  for next in entries {
    // Each try passes through all the bands up to `next`, so a long run is dropped in strides.
    var stride = 1
    while kept.size >= 2 {
      from = max(kept.size - 1 - stride, 0)
      if worst_miss(ordered, kept[from], next, rounding) is none {
        kept.truncate(from + 1)
        stride *= 2
      } else if stride > 1 {
        stride = 1
      } else {
        break
      }
    }

    kept.push(next)
  }

  kept
}

// Returns a bend for each entry but the first and the last. The table can't have a needless corner.
pub fn explain(lookup: Table, measurements: [Measurement], zero: Value? = none) -> List<Bend> {
  proved require is_good(lookup, measurements)
  claim result.size == max(lookup.entries.size - 2, 0)
  claim every at, bend in result {
    bend.entry == lookup.entries[at + 1]
      and explains(bend.cause, lookup, at + 1, measurements, zero)
  }

  ordered = measurements.sorted_by(one => one.reading)
  var found = List<Bend>()
  for at in 1..lookup.entries.size - 1 {
    invariant found.size == at - 1

    from = lookup.entries[at - 1]
    to = lookup.entries[at + 1]
    cause: Cause = if obstacle.find(between(ordered, from, to)) is some(three) {
      proof every_table_bends(three)
      prove three.is_among(measurements)
      prove from.reading <= three.left.reading and three.right.reading <= to.reading
      proof bend_is_here(three, lookup, at)
      :obstacle(three)
    } else if worst_miss(ordered, from, to, lookup.rounding) is some(miss) {
      proof neighbors_give_it(miss, lookup, at)
      :miss(miss)
    } else if zero is some(reading)
        and worst_miss([zero_row(reading)], from, to, lookup.rounding) is some(miss) {
      proof neighbors_give_it(miss, lookup, at)
      :zero(miss)
    } else {
      panic("needless corners were dropped")
    }

    found.push(Bend { entry: lookup.entries[at], cause })
  }

  found
}

proof fn bend_is_here(three: Obstacle, lookup: Table, at: Int) {
  require 0 < at < lookup.entries.size - 1
  require lookup.entries[at - 1].reading <= three.left.reading
  require three.right.reading <= lookup.entries[at + 1].reading
  require meets(lookup, three.left) and meets(lookup, three.middle) and meets(lookup, three.right)
  claim three.left.reading < lookup.entries[at].reading < three.right.reading

  every_table_bends(three)
  chain_is_ordered(lookup.entries)
}

proof fn neighbors_give_it(outcome: Outcome, lookup: Table, at: Int) {
  require 0 < at < lookup.entries.size - 1

  spec from = lookup.entries[at - 1]
  spec to = lookup.entries[at + 1]
  spec reading = outcome.measurement.reading

  require from.reading <= reading <= to.reading
  require gives(from, to, lookup.rounding, reading, outcome.output)

  claim is_given_without(outcome, lookup, at)

  prove every shorter: Table {
    if shorter.rounding == lookup.rounding and shorter.entries == lookup.entries.without(at) {
      shorter.covers(reading) and shorter.output_at(reading) == outcome.output
    }
  } by {
    follows_segment(shorter, at, reading)
  }
}
