import ./model
import ./samples { Steps, roomy_walk }

test "speaks of all tables just when the model rules them out, unless the search is sampled" (
  steps: Steps,
  rounding: Rounding,
) {
  given = roomy_walk(steps)
  fewest = model.fewest_by_guard(given, rounding)
  for guard in 0..=fewest.size {
    for size in 0..=steps.size {
      is_ruled_out = guard == fewest.size or size < fewest[guard]
      expect (scope_of(given, rounding, guard, size, none) is :all_tables) == is_ruled_out
      expect is_ruled_out or scope_of(given, rounding, guard, size, 4) is :zero_held
    }
  }
}
