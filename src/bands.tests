import ./samples { Scattered, measured, scatter }

test "readings are sorted, repeats are intersected, and the edges never fall" {
  given = [measured(9, 1, 6), measured(0, 2, 9), measured(5, 0, 8), measured(5, 3, 9)]
  expect tighten(given) == [measured(0, 2, 6), measured(5, 3, 6), measured(9, 3, 6)]
}

test "repeats that disagree conflict, in either order" {
  low = measured(1, 0, 1)
  high = measured(1, 2, 3)
  expect tighten(each([low, high], [high, low])) fails Conflict { earlier: high, later: low }
}

test "a band holds just the outputs that no measurement rules out" (points: List<Scattered>) {
  given = scatter(points)
  if given.any(a => given.any(b => a.reading <= b.reading and a.lowest > b.highest)) {
    expect tighten(given) fails Conflict { .. }
    return
  }

  bands = tighten(given)
  readings = Set.of(given.map(one => one.reading)).keys().sorted()
  expect bands.map(band => band.reading) == readings
  for band in bands {
    expect given.filter(one => one.reading <= band.reading).map(one => one.lowest).max()
      == band.lowest
    expect given.filter(one => one.reading >= band.reading).map(one => one.highest).min()
      == band.highest
  }
}

test "a margin holds a narrow row to its middle, but a guard has to fit in some row" {
  given = [measured(0, 0, 2), measured(1, 10, 16)]
  middles = [measured(0, 1, 1), measured(1, 13, 13)].list()
  expect with_margin(given, each(3, 4)) == middles
  expect with_guard(given, 3) == middles and with_guard(given, 4) is none
}

test "there are no bands if the narrowed rows conflict" {
  given = [measured(0, 4, 10), measured(1, 0, 6)]
  expect with_guard(given, 1) == [measured(0, 5, 5), measured(1, 5, 5)].list()
  expect with_margin(given, 2) is none and with_guard(given, 2) is none
}
