import ./instrument { interpolate }
import ./samples { measured }
import ./spans { Span }

const origin = Entry { reading: 0, output: 0 }

test "a cone ends at just the outputs whose rounded segments pass through a band" {
  band = measured(3, each(-1..=2), each(2..=3))
  rounding = each(Rounding.all)
  var cone = Cone(origin, rounding)
  cone.narrow(band)
  for reading in 3..=12 {
    ends = cone.ends_at(reading)
    for output in 0..=20 {
      passes = band.margin(interpolate(origin, Entry { reading, output }, rounding, 3)) >= 0
      expect passes == (ends is some(span) and span.low <= output <= span.high)
    }
  }
}

test "a thin cone skips a reading, and closes when its edges meet" {
  var cone = Cone(origin, :down)
  cone.narrow(measured(3, 1, 1))  // The slope is from 1/3 to below 2/3.
  cone.narrow(measured(4, 1, 1))  // And now it's below 1/2.
  expect cone.ends_at(4) is none and not cone.is_closed()
  expect cone.ends_at(5) == Span { low: 2, high: 2 }
  cone.narrow(measured(6, 3, 9))
  expect cone.is_closed()
}

test "the largest values don't overflow" {
  var cone = Cone(Entry { reading: -max_value, output: -max_value }, each(Rounding.all))
  cone.narrow(measured(1 - max_value, -max_value, max_value))
  expect cone.ends_at(max_value) == Span { low: -max_value, high: max_value }
}
