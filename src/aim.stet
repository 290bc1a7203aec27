// Chooses which of a band's outputs to start a segment from, when there are too many to try them
// all. `ahead` is always the bands that come next after the one at `reading`.
import ./cone { Cone }
import ./instrument { Entry, Rounding, Value }
import ./measurements { Measurement }
import ./spans { SpanSet }

// Returns at most `count` outputs. An even spread alone would miss the few that suit a tight
// tolerance further on, so up to half of them are aimed.
pub fn sample(
  outputs: SpanSet,
  count: Int,
  reading: Value,
  ahead: [Measurement],
  rounding: Rounding,
) -> List<Value> {
  require count >= 2
  claim if outputs.size() <= count {
    every output: Value {
      if outputs.has(output) { result.has(output) }
    }
  }

  if outputs.size() <= count { return outputs.spread(count) }
  aimed = aim(outputs, (count - 2) / 2, reading, ahead, rounding)
  outputs.spread(count - aimed.size) + aimed
}

// Bisects for the start whose cone stays open longest, and returns each output that it tried.
fn aim(
  outputs: SpanSet,
  max_tries: Int,
  reading: Value,
  ahead: [Measurement],
  rounding: Rounding,
) -> List<Value> {
  var tried = List<Value>()
  var low: Int = outputs.spans[0].low, high: Int = outputs.spans[outputs.spans.size - 1].high
  while low <= high and tried.size < max_tries {
    middle = low + (high - low) / 2
    output = outputs.first_from(middle) else panic("the middle isn't above the highest output")
    tried.push(output)
    if is_too_high(Entry { reading, output }, ahead, rounding) {
      high = middle - 1
    } else {
      low = output + 1
    }
  }

  tried
}

fn is_too_high(from: Entry, ahead: [Measurement], rounding: Rounding) -> Bool {
  var cone = Cone(from, rounding)
  for band in ahead {
    cone.narrow(band)
    if cone.is_closed() { break }
  }

  cone.widens_from_a_lower_start()
}
