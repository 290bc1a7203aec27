fn entry(reading: Value, output: Value) -> Entry { Entry { reading, output } }

fn outputs(rounding: Rounding, entries: [Entry]) -> List<Int> {
  lookup = Table { entries, rounding }
  var all = List<Int>()
  for reading in entries[0].reading..=entries[entries.size - 1].reading {
    all.push(lookup.output_at(reading))
  }

  all
}

test "each rounding treats quarters and halves in its own way" {
  entries = [entry(0, 10), entry(4, 11), entry(6, 14)]
  expect outputs(:down, entries) == [10, 10, 10, 10, 11, 12, 14]
  expect outputs(:nearest, entries) == [10, 10, 11, 11, 11, 13, 14]
  expect outputs(:up, entries) == [10, 11, 11, 11, 11, 13, 14]
}

test "the rise is what's rounded, so negative outputs round as positive ones do" {
  entries = [entry(-2, -3), entry(0, 0)]
  expect outputs(:down, entries) == [-3, -2, 0]
  expect outputs(:nearest, entries) == [-3, -1, 0]
  expect outputs(:up, entries) == [-3, -1, 0]
}

test "a table of one entry covers one reading" { expect outputs(:down, [entry(5, 7)]) == [7] }

test "the largest values don't overflow" {
  from = entry(-max_value, -max_value)
  to = entry(max_value, max_value - 1)
  expect interpolate(from, to, :down, max_value - 1) == max_value - 2
  expect interpolate(from, to, :up, max_value - 1) == max_value - 1
}

expect not is_chain([entry(0, 1), entry(1, 0)])
expect not is_chain([entry(0, 0), entry(0, 1)])
