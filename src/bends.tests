import ./bands
import ./calibrate { calibrate }
import ./demands { Demands }
import ./model
import ./samples { Steps, measured, walk }

test "each bend's measurements force it" (steps: Steps, rounding: Rounding, is_sampled: Bool) {
  given = walk(steps).reversed()
  beam = if is_sampled { 4 } else { 1000 }
  lookup = calibrate(Demands(given), rounding, 99, beam).lookup catch bands.Conflict(_) { return }
  entries = lookup.entries
  found = explain(lookup, given)
  expect found.size == max(entries.size - 2, 0)
  for at, bend in found {
    expect bend.entry == entries[at + 1]
    match bend.cause {
      :obstacle(three) => {
        named = [three.left, three.middle, three.right]
        expect named.all(one => given.has(one))
        expect three.left.reading < bend.entry.reading < three.right.reading
        expect model.fewest_entries(named, rounding) == 3
      }
      :miss(outcome) => {
        one = outcome.measurement
        expect given.has(one) and outcome.margin() < 0
        expect not model.segment_fits([one], entries[at], entries[at + 2], rounding)
      }
      :zero(_) => panic("no zero is held")
    }
  }
}

test "a corner that nothing forces is dropped" {
  given = [
    measured(0, 0, 0),
    measured(1, 0, 9),
    measured(2, 0, 9),
    measured(3, 6, 6),
    measured(4, 20, 20),
  ]
  entries = given.map(one => Entry { reading: one.reading, output: one.lowest })
  expect drop_needless(entries, given, :down).map(entry => entry.reading) == [0, 3, 4]
}

test "a bend is only put down to the zero if no measurement explains it" {
  entries = [(0, 0), (1, 0), (2, 10)].map(((reading, output)) => Entry { reading, output })
  lookup = Table { entries: entries.list(), rounding: :down }
  ends = [measured(0, 0, 0), measured(2, 10, 10)]
  expect explain(lookup, ends + [measured(1, -4, 4)], 1)[0].cause is :obstacle(_)
  expect explain(lookup, ends + [measured(1, -5, 5)], 1)[0].cause
    is :zero(Outcome { output: 5, .. })
}

test "a long run of corners that the last entry makes needless is dropped, and no other" {
  // These arch, and may only be passed from above. From the knee on, that's by up to 10,000.
  knee = each(1..=30)
  var entries = List.filled_by(40, at => Entry { reading: at, output: 1000 * at - at * at })
  entries.push(Entry { reading: 40, output: 45_000 })
  given = entries.map(
    entry => measured(
      entry.reading,
      entry.output,
      entry.output + if entry.reading > knee { 10_000 } else { 0 },
    )
  )

  expect drop_needless(entries, given, :down) == entries[..=knee] + [entries[40]]
}
