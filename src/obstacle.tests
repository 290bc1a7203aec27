import ./bands
import ./instrument { max_value }
import ./samples { Scattered, measured, scatter }

test "finds the worst of all the triples" (points: List<Scattered>) {
  given = scatter(points.first_items(8))
    .map(one => measured(one.reading, one.lowest + 2 * one.reading, one.highest + 2 * one.reading))
    .sorted_by(one => one.reading)
  _ = bands.tighten(given) catch bands.Conflict(_) { return }
  var shortfalls = List<Int>()
  for left in given {
    for right in given {
      shortfalls.extend(given.filter_map(middle => Obstacle.of(left, middle, right)?.shortfall()))
    }
  }

  found = find(given)
  expect found?.shortfall() == shortfalls.max()
  if found is some(three) {
    expect [three.left, three.middle, three.right].all(one => given.has(one))
  }
}

test "a step that rounding can make isn't an obstacle" {
  expect find([measured(0, 0, 0), measured(1, 0, 0), measured(9, 8, 8)]) is none
  expect find([measured(0, 0, 0), measured(1, 0, 0), measured(9, 9, 9)])?.straight
    == Span { low: 1, high: 1 }
}

test "the largest values don't overflow" {
  top = max_value
  given = [measured(-top, -top, -top), measured(0, top, top), measured(top, top, top)]
  expect find(given)?.shortfall() == top
}
