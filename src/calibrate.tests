import ./instrument { Entry }
import ./model
import ./samples { Scattered, measured, scatter }
import ./bends

test "gives the shortest good table, or the right refusal" (
  points: List<Scattered>,
  rounding: Rounding,
) {
  given = scatter(points) + [measured(3, 0, 9)]
  fewest = model.fewest_entries(given, rounding) else {
    expect calibrate(Demands(given), rounding, 99) fails bands.Conflict { .. }
    return
  }

  expect model.is_good_table(
    given,
    calibrate(Demands(given), rounding, fewest).lookup.entries,
    rounding,
  )
  if fewest > 1 {
    expect calibrate(Demands(given), rounding, fewest - 1) fails TooLong { .. }
  }
}

test "the check rejects a miss, a reading out of range and an entry at no reading" {
  entries = [Entry { reading: 0, output: 0 }, Entry { reading: 2, output: 1 }]
  lookup = Table { entries, rounding: :down }
  ends = [measured(0, 0, 0), measured(2, 1, 1)]
  expect is_acceptable(lookup, ends + [measured(1, 0, 0)])
  expect not is_acceptable(lookup, ends + [measured(1, 1, 1)])
  expect not is_acceptable(lookup, ends + [measured(3, 0, 9)])
  expect not is_acceptable(lookup, ends[..1])
}

type Extent = Int where 1 <= it <= 1000
type Digits = Int where 0 <= it <= 14
type Slack = Int where 0 <= it <= 3

// A segment of a made-up table. `stops` are where it's measured, in thousandths of its run.
data Leg { run: Extent, rise: Extent, stops: [Extent; 12], below: Slack, above: Slack }
type Legs = List<Leg> where 1 <= it.size <= 6

// Returns measurements that a table with one more entry than there are legs is known to meet.
fn planted(legs: Legs, rounding: Rounding, scale: Int, slack_scale: Int) -> List<Measurement> {
  var from = Entry { reading: -3000 * scale, output: -3000 * scale }, given = List<Measurement>()
  for leg in legs {
    run = leg.run * scale + 1
    to = Entry { reading: from.reading + run, output: from.output + leg.rise * scale - 1 }
    for stop in [0, 1000].list() + leg.stops.map(stop => Int(stop)) {
      reading = from.reading + Int(i128(run) * stop / 1000)
      output = model.output_at([from, to], rounding, reading)
      given.push(
        measured(reading, output - leg.below * slack_scale, output + leg.above * slack_scale)
      )
    }

    from = to
  }

  given
}

// The brute-force model can't reach values this large, or this many readings.
test "a full search does as well as a planted table" (
  legs: Legs,
  rounding: Rounding,
  digits: Digits,
) {
  given = planted(legs, rounding, 10.pow(digits), 1)
  found = calibrate(Demands(given), rounding, legs.size + 1)
  expect found.lower_bound == found.lookup.entries.size
}

test "a sampled search of wide tolerances finds a table, and never rules out a planted one" (
  legs: Legs,
  rounding: Rounding,
  digits: Digits,
) {
  given = planted(legs, rounding, 10.pow(digits), 10.pow(digits))
  found = calibrate(Demands(given), rounding, given.size, 8)
  entries = found.lookup.entries
  expect found.lower_bound <= min(legs.size + 1, entries.size)
  expect given.all(
    one => one.lowest <= model.output_at(entries, rounding, one.reading) <= one.highest
  )
  expect bends.explain(found.lookup, given).size == entries.size - 2
}

// A measurement of a made-up line, whose tolerance may be any number of digits wide on each side.
data Stop { thousandths: Extent, digits_below: Digits, digits_above: Digits }
type Stops = List<Stop> where 3 <= it.size <= 12

test "a straight table with a step to spare is found, however the tolerances differ" (
  stops: Stops,
  rise: Extent,
  run_digits: Digits,
  rise_digits: Digits,
  rounding: Rounding,
) {
  readings = stops.map(stop => stop.thousandths * 10.pow(run_digits)).sorted()
  from = Entry { reading: readings[0], output: -7 }
  to = Entry { reading: readings[readings.size - 1], output: rise * 10.pow(rise_digits) - 8 }
  var given = List<Measurement>()
  for at, stop in stops {
    output = model.output_at([from, to], rounding, readings[at])
    given.push(
      measured(readings[at], output - 10.pow(stop.digits_below), output + 10.pow(stop.digits_above))
    )
  }

  expect calibrate(Demands(given), rounding, 99, 128).lookup.entries.size <= 2
}
