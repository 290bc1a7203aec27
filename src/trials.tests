import ./calibrate { calibrate }
import ./model
import ./samples { Spare, Steps, measured, roomy_walk }

test "finds the widest guard that fits, and rules out just what the model does" (
  steps: Steps,
  rounding: Rounding,
  spare: Spare,
) {
  given = roomy_walk(steps)
  fewest = model.fewest_by_guard(given, rounding)
  max_entries = (fewest.first() else return) + spare
  demands = Demands(given)
  var trials = Trials(calibrate(demands, rounding, max_entries), demands, max_entries, none)
  offer = trials.widen()
  expect offer.guard == fewest.find_last_where(count => count <= max_entries)
  expect trials.checked(offer).entries.size == fewest[offer.guard]
  expect model.keeps_guard(given, offer.entries, rounding, offer.guard)
  expect trials.rule_out(offer.guard + 1, max_entries)
  expect trials.rule_out(offer.guard, offer.entries.size - 1)
  expect not trials.rule_out(offer.guard, offer.entries.size)
}

test "a full search doesn't stop within 1%" {
  // The line's last output is at most 1,499,999,999, which is 499,999,999 inside the interval.
  given = [measured(0, 0, 0), measured(1, 2, 2), measured(500_000_000, 10.pow(9), 10.pow(18))]
  demands = Demands(given)
  var trials = Trials(calibrate(demands, :down, 2), demands, 2, none)
  expect trials.widen().guard == 499_999_999 and trials.rule_out(500_000_000, 2)
}

test "a sampled search takes few steps, however wide the tolerances are" {
  unit = 10.pow(15)
  given = [0, 30, 50, 60, 65].map(y => measured(y * y, (y - 9) * unit, (y + 9) * unit))
  demands = Demands(given)
  plain = calibrate(demands, :down, 3, 16)
  var trials = Trials(plain, demands, 3, 16)
  expect trials.widen().guard > 6 * unit and trials.done.size <= 12
  trials = Trials(plain, demands, 5, 16)
  expect trials.widen().guard == 9 * unit
}

test "one very wide row doesn't cost a search for each of its bits" {
  given = [measured(0, -9, 9), measured(1, -9, 9), measured(2, 0, 10.pow(18))]
  demands = Demands(given)
  var trials = Trials(calibrate(demands, :down, 2), demands, 2, none)
  expect trials.widen().guard == 7 and trials.done.size <= 16
}
