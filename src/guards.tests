import ./bends
import ./calibrate { calibrate }
import ./instrument { Rounding }
import ./model
import ./samples { NarrowBeam, Spare, Steps, around_zero, measured, walk, wide_walk }

type Percent = Int where 0 <= it <= 100

test "a sampled search keeps the plain table's guard, and any up to the widest that it finds" (
  steps: Steps,
  rounding: Rounding,
  beam: NarrowBeam,
  spare: Spare,
  percent: Percent,
) {
  given = wide_walk(steps)
  demands = Demands(given)
  plain = calibrate(demands, rounding, 99, beam)
  max_entries = plain.lookup.entries.size + spare
  widest = keep(:most, plain, demands, max_entries, beam).guard
  expect not model.keeps_guard(given, plain.lookup.entries, rounding, widest + 1)

  for guard in [widest * percent / 100, max(widest - 1, 0), widest] {
    kept = keep(:at_least(guard), plain, demands, max_entries, beam)
    entries = kept.lookup.entries
    expect kept.guard == guard and entries.size <= max_entries
    expect model.keeps_guard(given, entries, rounding, guard)
    expect bends.explain(kept.lookup, given.map(one => one.narrowed(guard))).size
      == max(entries.size - 2, 0)
  }
}

type Overhang = Int where 0 <= it <= 300

// How far one repeat reaches below a row's interval, and another above it.
data Split { below: Overhang, above: Overhang }

test "repeats give the table of the one row that they share, as does most if it's no wider" (
  steps: Steps,
  splits: [Split?; 10],
  rounding: Rounding,
  choice: u8?,
  is_sampled: Bool,
) {
  rows = if is_sampled {
    wide_walk(steps)
  } else {
    walk(steps).map(one => measured(one.reading, 3 * one.lowest - 4, 3 * one.highest + 4))
  }

  (once, empty) = around_zero(rows, choice else 0)
  zero = choice.map(_ => empty)
  var repeated = List<Measurement>()
  for at, one in once {
    split = splits[at] else Split { below: 0, above: 0 }
    repeated.insert(0, measured(one.reading, one.lowest - split.below, one.highest))
    repeated.push(measured(one.reading, one.lowest, one.highest + split.above))
  }

  beam = if is_sampled { 8 } else { 1000 }
  expected = calibrate(Demands(once, zero), rounding, 99, beam) catch _ { return }
  demands = Demands(repeated, zero)
  plain = calibrate(demands, rounding, 99, beam)
  expect plain == expected

  most = keep(:most, plain, demands, 99, beam)
  if model.keeps_guard(repeated, plain.lookup.entries, rounding, most.guard) {
    expect most.lookup == expected.lookup
  }
}

test "a guard that its own search misses is kept by the table that most finds" {
  given = [measured(10, -3, 11), measured(12, 4, 6), measured(22, 7, 17)]
  demands = Demands(given)
  plain = calibrate(demands, :down, 2, 4)
  var trials = Trials(plain, demands, 2, 4)
  trials.attempt(4)
  expect not trials.has_offer(4)
  expect keep(:at_least(4), plain, demands, 2, 4).guard == 4
}

test "a corner that only a wider guard forces is dropped" {
  given = [measured(1, 5, 34), measured(2, 15, 33), measured(5, 17, 37), measured(6, 25, 37)]
  demands = Demands(given)
  plain = calibrate(demands, :down, 3, 4)
  expect keep(:at_least(7), plain, demands, 3, 4).lookup.entries.size == 2
}
