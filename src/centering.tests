import ./instrument { Rounding, Table }
import ./model
import ./samples { Steps, measured, walk }

test "no table of the same size has a larger smallest margin" (steps: Steps, rounding: Rounding) {
  given = walk(steps).map(one => measured(one.reading, one.lowest - 2, one.highest + 2))
  tightened = bands.tighten(given) catch bands.Conflict(_) { return }
  settings = Settings { rounding, beam: 1000 }
  first = search.find_chain(tightened, settings, 99).entries else panic("there's room")
  entries = center(first, 0, Demands(given), settings)
  expect entries.size == first.size and model.is_good_table(given, entries, rounding)

  lookup = Table { entries, rounding }
  smallest =
    given.map(one => one.margin(lookup.output_at(one.reading))).min() else panic("there's a step")
  more = smallest + 1
  if given.any(one => one.lowest + more > one.highest - more) { return }
  stricter = given.map(one => measured(one.reading, one.lowest + more, one.highest - more))
  if model.fewest_entries(stricter, rounding) is some(fewest) { expect fewest > entries.size }
}

test "an exact measurement doesn't keep the others on their edges" {
  given = [measured(0, 0, 0), measured(10, 90, 110)]
  on_edge: List<Entry> = [Entry { reading: 0, output: 0 }, Entry { reading: 10, output: 90 }]
  expect center(on_edge, 0, Demands(given), Settings { rounding: :down, beam: 4 })[1]
    == Entry { reading: 10, output: 100 }
}
