import ./calibrate { calibrate }
import ./guards
import ./instrument { Rounding }
import ./model
import ./samples { NarrowBeam, Spare, Steps, roomy_walk, wide_walk }

test "lists the model's sizes, unless it's sampled and says that it's not certain" (
  steps: Steps,
  rounding: Rounding,
  spare: Spare,
  is_sampled: Bool,
) {
  given = roomy_walk(steps)
  fewest = model.fewest_by_guard(given, rounding)
  if fewest.is_empty() { return }
  beam = if is_sampled { 4 } else { 1000 }
  demands = Demands(given)
  plain = calibrate(demands, rounding, 99, beam)
  max_entries = plain.lookup.entries.size + spare
  var expected = List<Choice>()
  for entry_count in 1..=max_entries {
    guard = fewest.find_last_where(count => count == entry_count) else continue
    expected.push(Choice { entry_count, guard })
  }

  found = compare(plain, demands, max_entries, beam)
  expect found.choices.all(choice => fewest[choice.guard] <= choice.entry_count)
  expect if found.is_certain { found.choices == expected } else { is_sampled }
}

test "sampled choices rise, end with what most finds, and can each be asked for" (
  steps: Steps,
  rounding: Rounding,
  spare: Spare,
  beam: NarrowBeam,
) {
  given = wide_walk(steps)
  demands = Demands(given)
  plain = calibrate(demands, rounding, 99, beam)
  max_entries = plain.lookup.entries.size + spare
  choices = compare(plain, demands, max_entries, beam).choices
  most = guards.keep(:most, plain, demands, max_entries, beam)
  expect choices.last() == Choice { entry_count: most.lookup.entries.size, guard: most.guard }
  expect choices[0].entry_count <= plain.lookup.entries.size
  for at, choice in choices {
    expect choices[..at].all(
      smaller => smaller.entry_count < choice.entry_count and smaller.guard < choice.guard
    )
    kept = guards.keep(:at_least(choice.guard), plain, demands, max_entries, beam)
    expect kept.lookup.entries.size <= choice.entry_count
  }
}
