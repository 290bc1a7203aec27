import ./instrument { Entry }
import ./model
import ./samples { Scattered, measured, scatter }

test "gives the shortest good table, or the right refusal" (
  points: List<Scattered>,
  rounding: Rounding,
) {
  given = scatter(points) + [measured(3, 0, 9)]
  fewest = model.fewest_entries(given, rounding) else {
    expect calibrate(given, rounding, 99) fails bands.Conflict { .. }
    return
  }

  expect model.is_good_table(given, calibrate(given, rounding, fewest).lookup.entries, rounding)
  if fewest > 1 {
    expect calibrate(given, rounding, fewest - 1) fails TooLong { .. }
  }
}

test "the check rejects a miss, a reading out of range and an entry at no reading" {
  entries = [Entry { reading: 0, output: 0 }, Entry { reading: 2, output: 1 }]
  lookup = Table { entries, rounding: :down }
  ends = [measured(0, 0, 0), measured(2, 1, 1)]
  expect is_acceptable(lookup, ends + [measured(1, 0, 0)])
  expect not is_acceptable(lookup, ends + [measured(1, 1, 1)])
  expect not is_acceptable(lookup, ends + [measured(3, 0, 9)])
  expect not is_acceptable(lookup, ends[..1])
}
