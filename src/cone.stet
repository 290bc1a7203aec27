// The slopes that a segment can take from one corner, and still pass through the bands so far.
import ./instrument { Entry, Rounding, Value, gives, is_segment, max_value }
import ./measurements { Measurement }
import ./spans { Span }

// The slope `half_steps / (2 * run)`. Rounding to the nearest changes its answer at halves.
data Slope { half_steps: HalfSteps, run: Run }
type HalfSteps = Int where -max_half_steps <= it <= max_half_steps
type Run = Int where 1 <= it <= 2 * max_value
const max_half_steps = 4 * max_value + 2

// A slope that's exactly on an edge is inside `lower` and outside `upper`, unless the instrument
// rounds up. Then it's the other way around.
pub type Cone {
  pub readonly from: Entry,
  pub readonly rounding: Rounding,
  lower: Slope,
  upper: Slope,
}

fn Slope.is_below(self, other: Slope) -> Bool {
  i128(@half_steps) * other.run < i128(other.half_steps) * @run
}

// Says that the segment to `to` is on the lower side of an edge.
spec fn is_under(from: Entry, to: Entry, rounding: Rounding, edge: Slope) -> Bool {
  gap = edge.half_steps * (to.reading - from.reading) - 2 * (to.output - from.output) * edge.run
  if rounding is :up { gap >= 0 } else { gap > 0 }
}

pub spec fn Cone.admits(self, to: Entry) -> Bool {
  is_segment(@from, to)
    and not is_under(@from, to, @rounding, @lower)
    and is_under(@from, to, @rounding, @upper)
}

pub fn Cone.new(from: Entry, rounding: Rounding) -> Cone {
  claim result.from == from and result.rounding == rounding
  claim every to: Entry { result.admits(to) == is_segment(from, to) }

  lower = Slope { half_steps: -1, run: 1 }
  upper = Slope { half_steps: max_half_steps, run: 1 }
  Cone { from, rounding, lower, upper }
}

// Drops the segments whose rounded output would miss `band`, and no others.
pub fn Cone.narrow(edit self, band: Measurement) {
  require band.reading > @from.reading
  claim @from == old @from and @rounding == old @rounding
  claim every to: Entry, output: Value {
    if gives(@from, to, @rounding, band.reading, output) {
      @admits(to) == ((old self).admits(to) and band.lowest <= output <= band.highest)
    }
  }

  lower = @edge_below(band.reading, band.lowest)
  upper = @edge_below(band.reading, band.highest + 1)

  // Of two lower edges, only the steeper one matters.
  proof edges_are_ordered(@from, @rounding, @lower, lower)

  // Of two upper edges, only the shallower one does.
  proof edges_are_ordered(@from, @rounding, upper, @upper)
  if @lower.is_below(lower) { @lower = lower }
  if upper.is_below(@upper) { @upper = upper }
}

// Returns the edge that separates the segments that give less than `threshold` from the rest.
fn Cone.edge_below(self, reading: Value, threshold: Int) -> Slope {
  require reading > @from.reading and -max_value <= threshold <= max_value + 1
  claim every to: Entry, output: Value {
    if gives(@from, to, @rounding, reading, output) {
      is_under(@from, to, @rounding, result) == (output < threshold)
    }
  }

  // The line may be this many half steps below a whole output, and still be rounded to it.
  slack = match @rounding {
    :down => 0
    :nearest => 1
    :up => 2
  }

  Slope { half_steps: 2 * (threshold - @from.output) - slack, run: reading - @from.reading }
}

proof fn edges_are_ordered(from: Entry, rounding: Rounding, a: Slope, b: Slope) {
  claim every to: Entry {
    if is_segment(from, to) {
      if a.is_below(b) {
        not is_under(from, to, rounding, a) or is_under(from, to, rounding, b)
      } else {
        not is_under(from, to, rounding, b) or is_under(from, to, rounding, a)
      }
    }
  }
}

pub fn Cone.is_closed(self) -> Bool {
  claim if result {
    every to: Entry { not @admits(to) }
  }

  not @lower.is_below(@upper)
}

// A lower start makes both edges steeper, and the one that a nearer band set gains more. So this
// says which way to move the start, to open a closed cone or to widen an open one.
pub fn Cone.widens_from_a_lower_start(self) -> Bool { @upper.run < @lower.run }

// Returns the highest output at `reading` whose segment is on the lower side of `edge`.
fn Cone.highest_under(self, edge: Slope, reading: Value) -> i128 {
  require reading > @from.reading
  claim every output: Value {
    (output <= result) == is_under(@from, Entry { reading, output }, @rounding, edge)
  }

  scaled_rise = i128(edge.half_steps) * (reading - @from.reading)
  allowed = if @rounding is :up { scaled_rise } else { scaled_rise - 1 }
  @from.output + allowed.floor_div(2 * edge.run)
}

// Returns the whole-number outputs at which a segment in the cone can end at `reading`. A thin
// cone may have none here, and still have some further on.
pub fn Cone.ends_at(self, reading: Value) -> Span? {
  require reading > @from.reading
  claim every output: Value {
    @admits(Entry { reading, output }) == (result is some(span) and span.low <= output <= span.high)
  }

  low = max(@highest_under(@lower, reading) + 1, i128(@from.output))
  high = min(@highest_under(@upper, reading), i128(max_value))
  if low > high { return none }
  Span { low: Int(low), high: Int(high) }
}
