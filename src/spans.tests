import ./instrument { max_value }

type Place = Int where 0 <= it <= 30
type Length = Int where 0 <= it <= 5

fn set_of(runs: [(Place, Length)]) -> SpanSet {
  var pile = Pile()
  for (low, length) in runs { pile.add(Span { low, high: low + length }) }
  pile.take_set()
}

fn is_in(runs: [(Place, Length)], output: Int) -> Bool {
  runs.any(((low, length)) => low <= output <= low + length)
}

test "agrees with a plain list of outputs" (
  added: List<(Place, Length)>,
  removed: List<(Place, Length)>,
) {
  var expected = List<Value>()
  for output in 0..40 {
    if is_in(added, output) and not is_in(removed, output) { expected.push(output) }
  }

  set = set_of(added).without(set_of(removed))
  expect set.spread(100) == expected
  expect set.union(set_of(removed)) == set_of(added + removed)
  expect set.size() == expected.size
  for i in 1..set.spans.size { expect set.spans[i - 1].high + 1 < set.spans[i].low }
}

test "a spread keeps both ends, and skips the gaps" {
  expect set_of([(0, 3), (20, 4)]).spread(3) == [0, 20, 24]

  widest = SpanSet.of([Span { low: -max_value, high: max_value }])
  expect widest.spread(3) == [-max_value, 0, max_value]
}

test "a pile takes many separate spans, highest first" {
  var pile = Pile()
  for at in reverse 0..200_000 { pile.add(Span { low: 3 * at, high: 3 * at + 1 }) }
  expect pile.take_set().size() == 400_000
}
