import ./bands { tighten }
import ./model
import ./samples { Steps, measured, walk }

test "finds a good table with the fewest entries" (steps: Steps, rounding: Rounding) {
  given = walk(steps)
  fewest = model.fewest_entries(given, rounding) else {
    expect tighten(given) fails _
    return
  }

  entries = find_chain(tighten(given), rounding)
  expect model.is_good_table(given, entries, rounding)
  expect entries.size == fewest
}

test "the rounding can decide how many entries it takes" {
  bands = [measured(0, 0, 0), measured(1, 0, 0), measured(2, 1, 1)]
  expect find_chain(bands, :down).size == 2
  expect find_chain(bands, each(:nearest, :up)).size == 3
}

test "one reading takes one entry" {
  expect find_chain([measured(7, 3, 3)], :down) == [Entry { reading: 7, output: 3 }]
}
