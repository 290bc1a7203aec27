import ./instrument { Entry }
import ./samples { measured }

test "the tightest come first, measured to the nearer edge" {
  entries = [Entry { reading: 0, output: 0 }, Entry { reading: 4, output: 40 }]
  lookup = Table { entries, rounding: :down }
  given = [measured(4, 39, 90), measured(0, -9, 9), measured(2, 0, 21), measured(3, 30, 33)]
  summary =
    tightest(lookup, given, 9).map(one => (one.measurement.reading, one.output, one.margin()))
  expect summary == [(3, 30, 0), (2, 20, 1), (4, 40, 1), (0, 0, 9)]
  expect tightest(lookup, given, 2) == tightest(lookup, given, 9)[..2]
}

test "a table's guard leaves out the rows that it meets in their middles" {
  entries = [Entry { reading: 0, output: 0 }, Entry { reading: 4, output: 40 }]
  lookup = Table { entries, rounding: :down }
  centered = [measured(0, 0, 0), measured(2, 19, 22), measured(4, 35, 45)]
  expect guard_of(lookup, centered) == 5
  expect guard_of(lookup, centered + [measured(4, 37, 99)]) == 3
  expect guard_of(lookup, centered + [measured(1, 10, 12)]) == 0
}
