import ./bands { tighten }
import ./model
import ./samples { NarrowBeam, Steps, measured, walk }

// A search with room for an entry in each band, which always finds a chain.
fn find_any_chain(bands: [Measurement], rounding: Rounding, beam: Beam) -> Finding {
  find_chain(bands, Settings { rounding, beam }, bands.size)
}

fn Finding.chain(self) -> List<Entry> { @entries else panic("it found a chain") }

test "finds a good table with the fewest entries" (steps: Steps, rounding: Rounding) {
  given = walk(steps)
  fewest = model.fewest_entries(given, rounding) else {
    expect tighten(given) fails _
    return
  }

  found = find_any_chain(tighten(given), rounding, 1000)
  expect model.is_good_table(given, found.chain(), rounding)
  expect found.chain().size == fewest and found.lower_bound == fewest
}

test "a narrow beam still finds a good table, and its lower bound is true" (
  steps: Steps,
  rounding: Rounding,
  beam: NarrowBeam,
) {
  given = walk(steps).map(one => measured(one.reading, one.lowest, 2 * one.highest - one.lowest))
  fewest = model.fewest_entries(given, rounding) else return
  found = find_any_chain(tighten(given), rounding, beam)
  expect model.is_good_table(given, found.chain(), rounding)
  expect found.lower_bound <= fewest <= found.chain().size
}

test "a beam that misses the only straight line doesn't rule it out" {
  bands = [measured(0, 0, 90), measured(1, 110, 110), measured(2, 210, 210)]
  narrow = find_any_chain(bands, :down, 4)
  expect narrow.chain().size == 3 and narrow.lower_bound == 2
  expect find_any_chain(bands, :down, 91).chain().size == 2
}

test "the rounding can decide how many entries it takes" {
  bands = [measured(0, 0, 0), measured(1, 0, 0), measured(2, 1, 1)]
  expect find_any_chain(bands, :down, 4).chain().size == 2
  expect find_any_chain(bands, each(:nearest, :up), 4).chain().size == 3
}

test "one reading takes one entry" {
  expect find_any_chain([measured(7, 3, 3)], :down, 4).chain() == [Entry { reading: 7, output: 3 }]
}

test "a search with a size limit gives up just when no chain fits" (
  steps: Steps,
  rounding: Rounding,
) {
  given = walk(steps)
  fewest = model.fewest_entries(given, rounding) else return
  bands = tighten(given)
  full = Settings { rounding, beam: 1000 }
  expect find_chain(bands, full, fewest).entries == find_any_chain(bands, rounding, 1000).entries
  if fewest > 1 {
    expect find_chain(bands, full, fewest - 1) is Finding { entries: none, is_sampled: false, .. }
    expect find_chain(bands, full, fewest - 1).lower_bound == fewest
  }
}

test "a sampled search gives up just when its chain wouldn't fit" (
  steps: Steps,
  rounding: Rounding,
  beam: NarrowBeam,
) {
  bands = tighten(walk(steps)) catch _ { return }
  unlimited = find_any_chain(bands, rounding, beam)
  for size in 1..=bands.size {
    found = find_chain(bands, Settings { rounding, beam }, size)
    expect if unlimited.chain().size <= size {
      found.entries == unlimited.entries
    } else {
      found.entries is none
    }

    expect found.lower_bound == min(unlimited.lower_bound, size + 1)
  }
}

type StepLimit = Int where 0 <= it <= 2000

test "a search that runs out of steps stops, and what it has found or ruled out is true" (
  steps: Steps,
  rounding: Rounding,
  max_steps: StepLimit,
) {
  given = walk(steps)
  fewest = model.fewest_entries(given, rounding) else return
  found = find_chain(tighten(given), Settings { rounding, beam: 1000, max_steps }, 99)
  expect found.lower_bound <= fewest
  if found.entries is some(entries) {
    expect model.is_good_table(given, entries, rounding) and entries.size == fewest
  } else {
    expect found.steps >= max_steps
  }

  // The limit is only looked at before each round and each cone, so the search may finish choosing
  // a round's corners, or following one cone. A walk has up to 10 bands of up to 4 outputs. A cone
  // takes one step through each band, and may store a run of outputs there.
  (band_count, outputs_per_band, cost_to_store) = (10, 4, 32)
  steps_to_choose_corners = band_count * outputs_per_band * cost_to_store
  steps_of_one_cone = band_count * (1 + cost_to_store)
  expect found.steps <= max_steps + steps_to_choose_corners + steps_of_one_cone
}

test "an idle cone is only cut short when it may not idle, and then it says so" {
  // These bow so little that a cone from the first stays open, and only ends at the second and
  // last.
  var bands = List.filled_by(200, at => measured(at * 10.pow(9) + at * at, at, at))
  bands.push(measured(200 * 10.pow(9) + 200, 200, 200))
  may_idle = each(true, false)
  var search = Search(bands, Settings { rounding: :down, beam: 4 })
  start = Corner { band: 0, entry: Entry { reading: 0, output: 0 } }
  expect search.open_cone(start, may_idle) == may_idle
  expect search.touched_bands == if may_idle { [0, 1, 200].list() } else { [0, 1].list() }
}

test "a size is ruled out just when no chain fits, unless the beam is too narrow to tell" (
  steps: Steps,
  rounding: Rounding,
  beam: NarrowBeam,
) {
  given = walk(steps)
  fewest = model.fewest_entries(given, rounding) else return
  bands = tighten(given)
  full = Settings { rounding, beam: 1000 }
  for size in 0..=bands.size {
    expect rules_out(bands, full, size) == (size < fewest)
    expect rules_out(bands, Settings { rounding, beam }, size)
      == (size < find_any_chain(bands, rounding, beam).lower_bound)
  }

  expect not rules_out(bands, full, Int.max_value())
}
