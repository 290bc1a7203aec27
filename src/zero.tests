import ./bands { Conflict }
import ./calibrate { calibrate }
import ./demands { Demands }
import ./instrument { Rounding }
import ./model
import ./samples { Steps, around_zero, measured, roomy_walk }

test "gives the shortest table that holds the zero, with the most room at the other readings" (
  steps: Steps,
  rounding: Rounding,
  choice: u8,
) {
  (given, zero) = around_zero(roomy_walk(steps), choice)
  demands = Demands(given, zero)
  fewest = model.fewest_entries(given, rounding, zero) else {
    expect calibrate(demands, rounding, 99) fails Conflict { .. }
    return
  }

  entries = calibrate(demands, rounding, fewest).lookup.entries
  expect model.is_good_table(given, entries, rounding)
  expect model.output_at(entries, rounding, zero) == 0

  others = model.without_repeats(given).filter(one => one.reading != zero)
  loosened = others + [measured(zero, 0, 0)]
  room = model.fewest_by_guard(loosened, rounding).find_last_where(count => count == fewest)
    else panic("a guard of 0 is kept")
  expect model.keeps_guard(loosened, entries, rounding, room)
}

test "a zero on the edge of its interval doesn't keep the other rows on theirs" {
  demands = Demands([measured(0, 0, 8), measured(10, 90, 110)], 0)
  expect calibrate(demands, :down, 2).lookup.output_at(10) == 100
}
