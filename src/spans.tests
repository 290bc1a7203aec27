import ./instrument { max_value }

type Place = Int where 0 <= it <= 30
type Length = Int where 0 <= it <= 5

fn set_of(runs: [(Place, Length)]) -> SpanSet {
  var set = SpanSet()
  for (low, length) in runs { set.add(Span { low, high: low + length }) }
  set
}

fn is_in(runs: [(Place, Length)], output: Int) -> Bool {
  runs.any(((low, length)) => low <= output <= low + length)
}

test "agrees with a plain list of outputs" (
  added: List<(Place, Length)>,
  removed: List<(Place, Length)>,
) {
  var expected = List<Value>()
  for output in 0..40 {
    if is_in(added, output) and not is_in(removed, output) { expected.push(output) }
  }

  set = set_of(added).without(set_of(removed))
  expect set.spread(100) == expected
  expect set.size() == expected.size
  for i in 1..set.spans.size { expect set.spans[i - 1].high + 1 < set.spans[i].low }
}

test "a spread keeps both ends, and skips the gaps" {
  expect set_of([(0, 3), (20, 4)]).spread(3) == [0, 20, 24]

  var widest = SpanSet()
  widest.add(Span { low: -max_value, high: max_value })
  expect widest.spread(3) == [-max_value, 0, max_value]
}
