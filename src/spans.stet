// Sets of outputs. A tolerance may be billions wide, so they're kept as runs.
import ./instrument { Value }

// The outputs from `low` to `high`, including both.
pub data Span { low: Value, high: Value } where low <= high

pub fn Span.size(self) -> Int { @high - @low + 1 }

pub spec fn Span.has(self, output: Int) -> Bool { @low <= output <= @high }

spec fn any_has(spans: [Span], output: Int) -> Bool {
  any span in spans { span.has(output) }
}

// Says that the spans are in order, with a gap between each and the next.
spec fn are_apart(spans: [Span]) -> Bool {
  every j in 0..spans.size {
    every i in 0..j { spans[i].high + 1 < spans[j].low }
  }
}

pub type SpanSet { pub readonly spans: List<Span> }
  claim are_apart(@spans)

pub spec fn SpanSet.has(self, output: Int) -> Bool { any_has(@spans, output) }

pub fn SpanSet.new() -> SpanSet { SpanSet { spans: [] } }

pub fn SpanSet.size(self) -> Int { @spans.sum(span => span.size()) }

// Returns the set's lowest output that's at least `bound`.
pub fn SpanSet.first_from(self, bound: Value) -> Value? {
  span = try @spans.get(@spans.partition_point(one => one.high < bound))
  max(span.low, bound)
}

// Takes spans in any order, which may overlap.
pub fn SpanSet.of(take spans: List<Span>) -> SpanSet {
  claim every output: Value { result.has(output) == any_has(old spans, output) }

  spans.sort_by_int(span => span.low)
  var merged = List<Span>()
  for at, span in spans {
    invariant if at < spans.size and merged.size > 0 {
      merged[merged.size - 1].low <= spans[at].low
    }

    invariant every output: Value { any_has(merged, output) == any_has(spans[..at], output) }

    push_or_join(edit merged, span)
  }

  SpanSet { spans: merged }
}

fn push_or_join(edit spans: List<Span>, span: Span) {
  claim every output: Value {
    any_has(spans, output) == (any_has(old spans, output) or span.has(output))
  }

  if spans.last() is some(last) and span.low <= last.high + 1 and last.low <= span.high + 1 {
    spans[spans.size - 1] = Span { low: min(last.low, span.low), high: max(last.high, span.high) }
  } else {
    spans.push(span)
  }
}

pub fn SpanSet.union(self, other: SpanSet) -> SpanSet {
  claim every output: Value { result.has(output) == (@has(output) or other.has(output)) }

  SpanSet.of(@spans + other.spans)
}

pub fn SpanSet.without(self, other: SpanSet) -> SpanSet {
  claim every output: Value {
    result.has(output) == (@has(output) and not other.has(output))
  }

  var spans = List<Span>()
  for at, span in @spans {
    invariant are_apart(spans)
    invariant every kept in spans { at > 0 and kept.high <= @spans[at - 1].high }

    var low: Int = span.low
    first = other.spans.partition_point(hole => hole.high < span.low)
    for passed, hole in other.spans[first..] {
      invariant are_apart(spans) and low >= span.low
      invariant every i in 0..first + passed { other.spans[i].high < low }
      invariant every i in first + passed..other.spans.size { other.spans[i].high >= low }
      invariant every output: Value {
        any_has(spans, output)
          == ((any_has(@spans[..at], output) or (span.has(output) and output < low))
            and not other.has(output))
      }

      if hole.low > span.high { break }
      if low < hole.low { spans.push(Span { low, high: hole.low - 1 }) }
      low = hole.high + 1
    }

    if low <= span.high { spans.push(Span { low, high: span.high }) }
  }

  SpanSet { spans }
}

// Returns the position of pick number `step`, when `count` picks are spaced over `size` items.
pub fn spaced_rank(step: Int, count: Int, size: Int) -> Int {
  require 0 <= step < count <= size and (count >= 2 or count == size)

  if count == size { step } else { Int(i128(step) * (size - 1) / (count - 1)) }
}

// Returns `count` outputs that are evenly spaced through the set, with its lowest and its highest.
// If the set has no more than that, it returns them all.
pub fn SpanSet.spread(self, count: Int) -> List<Value> {
  require count >= 2
  claim if @size() <= count {
    every output: Value {
      if @has(output) { result.has(output) }
    }
  }

  size = @size()
  wanted = min(count, size)
  var outputs = List<Value>(), at = 0, passed = 0
  for step in 0..wanted {
    invariant 0 <= at <= @spans.size and passed == @spans[..at].sum(span => span.size())
    invariant if size <= count {
      passed <= step and (step == 0 or (at < @spans.size and step - passed <= @spans[at].size()))
    }

    invariant if size <= count {
      every output: Value {
        if any_has(@spans[..at], output)
            or (at < @spans.size and @spans[at].low <= output < @spans[at].low + step - passed) {
          outputs.has(output)
        }
      }
    }

    rank = spaced_rank(step, wanted, size)
    while rank - passed >= @spans[at].size() {
      invariant 0 <= at <= @spans.size and passed == @spans[..at].sum(span => span.size())
      invariant if size <= count {
        passed <= step and (step == 0 or (at < @spans.size and step - passed <= @spans[at].size()))
      }

      invariant if size <= count {
        every output: Value {
          if any_has(@spans[..at], output)
              or (at < @spans.size and @spans[at].low <= output < @spans[at].low + step - passed) {
            outputs.has(output)
          }
        }
      }

      passed += @spans[at].size()
      at += 1
    }

    outputs.push(@spans[at].low + rank - passed)
  }

  outputs
}

// Collects spans for a set. It only sorts them when their number has doubled, since inserting each
// in its place takes quadratic time when they're far apart.
pub type Pile { spans: List<Span>, sorted_size: Size }

pub spec fn Pile.has(self, output: Int) -> Bool { any_has(@spans, output) }

pub fn Pile.new() -> Pile { Pile { spans: [], sorted_size: 0 } }

pub fn Pile.is_empty(self) -> Bool { @spans.is_empty() }

pub fn Pile.span_count(self) -> Size { @spans.size }

pub fn Pile.add(edit self, span: Span) {
  claim every output: Value { @has(output) == ((old self).has(output) or span.has(output)) }

  push_or_join(edit @spans, span)
  if @spans.size > 2 * @sorted_size + 8 {
    @spans = @take_set().spans
    @sorted_size = @spans.size
  }
}

pub fn Pile.take_set(edit self) -> SpanSet {
  claim @is_empty()
  claim every output: Value { result.has(output) == (old self).has(output) }

  SpanSet.of(replace(edit self, Pile()).spans)
}
