test "the geometric mean is strictly between, so that a bisection ends" {
  low = each(0..=40)
  high = each(4 * low + 4, 4 * low + 7, 10.pow(18))
  expect low < geometric_mean(low, high) < high
}

test "both stop within 1%, except for a guard after full searches" {
  is_sampled = each(true, false)
  close = Bracket { kept: 1000, missed: 1011, largest: 2000, is_sampled }
  expect close.next_margin() is none
  expect close.next_guard() == if is_sampled { none } else { 1005 }

  further = Bracket { ..close, missed: 1012 }
  expect further.next_margin() == 1006 and further.next_guard() == 1006
  expect Bracket { ..close, missed: 1001 }.next_guard() is none
}

test "a margin turns to the geometric mean after ten halvings, and only if it's sampled" {
  low = Bracket { kept: 0, missed: 10_000, largest: 10_000_000, is_sampled: true }
  expect low.next_margin() == 99
  expect Bracket { ..low, missed: 10_001 }.next_margin() == 5000
  expect Bracket { ..low, is_sampled: false }.next_margin() == 5000
}

test "a guard turns to the geometric mean after six halvings, until the ends are close" {
  low = Bracket { kept: 0, missed: 10_000, largest: 640_000, is_sampled: each(true, false) }
  expect low.next_guard() == 100
  expect Bracket { ..low, missed: 10_001 }.next_guard() == 5000
  expect Bracket { ..low, kept: 2500 }.next_guard() == 6250
}
