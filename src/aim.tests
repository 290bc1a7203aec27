import ./samples { measured }
import ./spans { Span }

type Count = Int where 2 <= it <= 40
type Place = Int where 0 <= it <= 200

test "a sample is within the set and the count, and keeps both ends" (
  lows: [Place; 6],
  count: Count,
  target: Place,
  rounding: Rounding,
) {
  outputs = SpanSet.of(lows.map(low => Span { low, high: low + 9 }))
  members = outputs.spread(60)
  ahead = [measured(1, 300, 300), measured(2, 600 - target, 600 - target)]
  chosen = sample(outputs, count, 0, ahead, rounding)
  expect chosen.size <= count and chosen.all(output => members.has(output))
  expect chosen.min() == members.min() and chosen.max() == members.max()
}

test "a sample finds the start that lines up with the bands ahead, across a gap" {
  outputs = SpanSet.of([Span { low: -900_000, high: -5000 }, Span { low: 0, high: 900_000 }])
  target = each(-900_000, -5000, 0, 123_456)
  ahead = [measured(1, 1_000_000, 1_000_000), measured(2, 2_000_000 - target, 2_000_000 - target)]
  expect sample(outputs, 50, 0, ahead, :nearest).has(target)
}
