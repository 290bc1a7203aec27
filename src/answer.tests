import ./instrument { Rounding }
import ./samples { NarrowBeam, Spare, Steps, wide_walk }

test "the plain table only gives way to a shorter one from the sizes, with no needless corner" (
  steps: Steps,
  rounding: Rounding,
  spare: Spare,
  beam: NarrowBeam,
) {
  given = wide_walk(steps)
  demands = Demands(given)
  plain = calibrate(demands, rounding, 99, beam)
  comparison = sizes.compare(plain, demands, plain.lookup.entries.size + spare, beam)
  first = comparison.choices[0]
  shown = shorter_of(plain, comparison.shortest, demands, beam).lookup
  expect shown.entries.size <= first.entry_count
  expect bends.explain(shown, given).size == max(shown.entries.size - 2, 0)
  expect shown == plain.lookup or first.entry_count < plain.lookup.entries.size
}
