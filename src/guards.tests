import ./bends
import ./calibrate { calibrate }
import ./instrument { Rounding }
import ./model
import ./samples { Steps, wide_walk }

type NarrowBeam = Int where 4 <= it <= 8
type Spare = Int where 0 <= it <= 3
type Percent = Int where 0 <= it <= 100

test "a sampled search keeps the plain table's guard, and any up to the widest that it finds" (
  steps: Steps,
  rounding: Rounding,
  beam: NarrowBeam,
  spare: Spare,
  percent: Percent,
) {
  given = wide_walk(steps)
  plain = calibrate(given, rounding, 99, beam)
  max_entries = plain.lookup.entries.size + spare
  widest = keep(:most, plain, given, max_entries, beam).guard
  expect not model.keeps_guard(given, plain.lookup.entries, rounding, widest + 1)

  for guard in [widest * percent / 100, max(widest - 1, 0), widest] {
    kept = keep(:at_least(guard), plain, given, max_entries, beam)
    entries = kept.lookup.entries
    expect kept.guard == guard and entries.size <= max_entries
    expect model.keeps_guard(given, entries, rounding, guard)
    expect bends.explain(kept.lookup, given.map(one => one.narrowed(guard))).size
      == max(entries.size - 2, 0)
  }
}
