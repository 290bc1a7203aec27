import ./bends
import ./calibrate { calibrate }
import ./instrument { Rounding }
import ./model
import ./samples { Steps, measured, wide_walk }

type NarrowBeam = Int where 4 <= it <= 8
type Spare = Int where 0 <= it <= 3
type Percent = Int where 0 <= it <= 100

test "a sampled search keeps the plain table's guard, and any up to the widest that it finds" (
  steps: Steps,
  rounding: Rounding,
  beam: NarrowBeam,
  spare: Spare,
  percent: Percent,
) {
  given = wide_walk(steps)
  plain = calibrate(given, rounding, 99, beam)
  max_entries = plain.lookup.entries.size + spare
  widest = keep(:most, plain, given, max_entries, beam).guard
  expect not model.keeps_guard(given, plain.lookup.entries, rounding, widest + 1)

  for guard in [widest * percent / 100, max(widest - 1, 0), widest] {
    kept = keep(:at_least(guard), plain, given, max_entries, beam)
    entries = kept.lookup.entries
    expect kept.guard == guard and entries.size <= max_entries
    expect model.keeps_guard(given, entries, rounding, guard)
    expect bends.explain(kept.lookup, given.map(one => one.narrowed(guard))).size
      == max(entries.size - 2, 0)
  }
}

test "a guard that its own search misses is kept by the table that most finds" {
  given = [measured(10, -3, 11), measured(12, 4, 6), measured(22, 7, 17)]
  plain = calibrate(given, :down, 2, 4)
  var trials = Trials(plain, given, 2, 4)
  trials.attempt(4)
  expect not trials.has_offer(4)
  expect keep(:at_least(4), plain, given, 2, 4).guard == 4
}

test "a corner that only a wider guard forces is dropped" {
  given = [measured(1, 5, 34), measured(2, 15, 33), measured(5, 17, 37), measured(6, 25, 37)]
  plain = calibrate(given, :down, 3, 4)
  expect keep(:at_least(7), plain, given, 3, 4).lookup.entries.size == 2
}
