// Sets of outputs. A tolerance may be billions wide, so they're kept as runs.
import ./instrument { Value }

// The outputs from `low` to `high`, including both.
pub data Span { low: Value, high: Value } where low <= high

pub fn Span.size(self) -> Int { @high - @low + 1 }

// The spans are in order, with a gap between each and the next.
pub type SpanSet { pub readonly spans: List<Span> }

pub fn SpanSet.new() -> SpanSet { SpanSet { spans: [] } }

pub fn SpanSet.size(self) -> Int { @spans.sum(span => span.size()) }

// Takes spans in any order, which may overlap.
pub fn SpanSet.of(take spans: List<Span>) -> SpanSet {
  spans.sort_by_int(span => span.low)
  var merged = List<Span>()
  for span in spans { push_or_join(edit merged, span) }
  SpanSet { spans: merged }
}

fn push_or_join(edit spans: List<Span>, span: Span) {
  if spans.last() is some(last) and span.low <= last.high + 1 and last.low <= span.high + 1 {
    spans[spans.size - 1] = Span { low: min(last.low, span.low), high: max(last.high, span.high) }
  } else {
    spans.push(span)
  }
}

pub fn SpanSet.union(self, other: SpanSet) -> SpanSet { SpanSet.of(@spans + other.spans) }

pub fn SpanSet.without(self, other: SpanSet) -> SpanSet {
  var spans = List<Span>()
  for span in @spans {
    var low: Int = span.low
    first = other.spans.partition_point(hole => hole.high < span.low)
    for hole in other.spans[first..] {
      if hole.low > span.high { break }
      if low < hole.low { spans.push(Span { low, high: hole.low - 1 }) }
      low = hole.high + 1
    }

    if low <= span.high { spans.push(Span { low, high: span.high }) }
  }

  SpanSet { spans }
}

// Returns the position of pick number `step`, when `count` picks are spaced over `size` items.
pub fn spaced_rank(step: Int, count: Int, size: Int) -> Int {
  require 0 <= step < count <= size and (count >= 2 or count == size)

  if count == size { step } else { Int(i128(step) * (size - 1) / (count - 1)) }
}

// Returns `count` outputs that are evenly spaced through the set, with its lowest and its highest.
// If the set has no more than that, it returns them all.
pub fn SpanSet.spread(self, count: Int) -> List<Value> {
  require count >= 2

  size = @size()
  wanted = min(count, size)
  var outputs = List<Value>(), at = 0, passed = 0
  for step in 0..wanted {
    rank = spaced_rank(step, wanted, size)
    while rank - passed >= @spans[at].size() {
      passed += @spans[at].size()
      at += 1
    }

    outputs.push(@spans[at].low + rank - passed)
  }

  outputs
}

// Collects spans for a set. It only sorts them when their number has doubled, since inserting each
// in its place takes quadratic time when they're far apart.
pub type Pile { spans: List<Span>, sorted_size: Size }

pub fn Pile.new() -> Pile { Pile { spans: [], sorted_size: 0 } }

pub fn Pile.is_empty(self) -> Bool { @spans.is_empty() }

pub fn Pile.add(edit self, span: Span) {
  push_or_join(edit @spans, span)
  if @spans.size > 2 * @sorted_size + 8 {
    @spans = @take_set().spans
    @sorted_size = @spans.size
  }
}

// Leaves the pile empty.
pub fn Pile.take_set(edit self) -> SpanSet { SpanSet.of(replace(edit self, Pile()).spans) }
