// Three measurements that no single segment can meet, so that every table bends between them.
import ./instrument { Entry, Rounding, Table, Value, follows_segment, gives, is_segment }
import ./measurements { Measurement }
import ./rules { line_meets, meets }
import ./spans { Span }

// Bounds the output at `reading` of any segment that meets both `left` and `right`. Rounding lets
// the line itself stray by less than one step, and the bounds allow for that under every rounding.
fn outputs_between(left: Measurement, right: Measurement, reading: Value) -> Span {
  require left.reading < reading < right.reading
  claim every from: Entry, to: Entry, rounding: Rounding, output: Int {
    if is_segment(from, to)
        and line_meets(from, to, rounding, left)
        and line_meets(from, to, rounding, right)
        and gives(from, to, rounding, reading, output) {
      result.low <= output <= result.high
    }
  }

  before = i128(reading - left.reading)
  after = i128(right.reading - reading)
  run = before + after
  low = (left.lowest * after + right.lowest * before).floor_div(run)
  high = (left.highest * after + right.highest * before + run - 1).floor_div(run)
  prove every from: Entry, to: Entry, rounding: Rounding, output: Int, at_left: Int, at_right: Int {
    if is_segment(from, to)
        and gives(from, to, rounding, left.reading, at_left)
        and gives(from, to, rounding, reading, output)
        and gives(from, to, rounding, right.reading, at_right)
        and left.lowest <= at_left <= left.highest
        and right.lowest <= at_right <= right.highest {
      low <= output <= high
    }
  } by {
    stays_near_chord(
      from, to, rounding, left.reading, at_left, reading, output, right.reading, at_right,
    )
  }

  Span { low: Int(low), high: Int(high) }
}

// A rounded line's middle output is less than a step from the chord between its outer two.
proof fn stays_near_chord(
  from: Entry,
  to: Entry,
  rounding: Rounding,
  left: Int,
  at_left: Int,
  middle: Int,
  at_middle: Int,
  right: Int,
  at_right: Int,
) {
  require is_segment(from, to) and left < middle < right
  require gives(from, to, rounding, left, at_left)
    and gives(from, to, rounding, middle, at_middle)
    and gives(from, to, rounding, right, at_right)
  claim (at_middle - 1) * (right - left)
    < at_left * (right - middle) + at_right * (middle - left)
    < (at_middle + 1) * (right - left)

  spec run = to.reading - from.reading
  spec climb = to.output - from.output
  spec left_error = climb * (left - from.reading) - (at_left - from.output) * run
  spec middle_error = climb * (middle - from.reading) - (at_middle - from.output) * run
  spec right_error = climb * (right - from.reading) - (at_right - from.output) * run

  // Rounding errors all lie in one window that's a step wide, whichever way the instrument rounds.
  prove -run < middle_error - left_error < run and -run < middle_error - right_error < run
}

// A segment that meets `left` and `right` gives an output in `straight` at the middle reading.
pub type Obstacle {
  pub readonly left: Measurement,
  pub readonly middle: Measurement,
  pub readonly right: Measurement,
  pub readonly straight: Span,
}
  claim @left.reading < @middle.reading < @right.reading
  claim @middle.lowest > @straight.high or @middle.highest < @straight.low
  claim @straight == outputs_between(@left, @right, @middle.reading)

fn Obstacle.of(left: Measurement, middle: Measurement, right: Measurement) -> Obstacle? {
  if not (left.reading < middle.reading < right.reading) { return none }
  straight = outputs_between(left, right, middle.reading)
  if middle.lowest <= straight.high and middle.highest >= straight.low { return none }
  Obstacle { left, middle, right, straight }
}

pub proof fn no_segment_passes(found: Obstacle, from: Entry, to: Entry, rounding: Rounding) {
  require is_segment(from, to)
  claim not (line_meets(from, to, rounding, found.left)
    and line_meets(from, to, rounding, found.middle)
    and line_meets(from, to, rounding, found.right))
}

pub spec fn Obstacle.is_among(self, measurements: [Measurement]) -> Bool {
  measurements.has(@left) and measurements.has(@middle) and measurements.has(@right)
}

// Says that every table that meets the three measurements has an entry between the outer two.
pub spec fn Obstacle.forces_a_bend(self) -> Bool {
  opaque
  every lookup: Table {
    if meets(lookup, @left) and meets(lookup, @middle) and meets(lookup, @right) {
      any entry in lookup.entries { @left.reading < entry.reading < @right.reading }
    }
  }
}

pub proof fn every_table_bends(found: Obstacle) {
  claim found.forces_a_bend()

  prove every lookup: Table {
    if meets(lookup, found.left) and meets(lookup, found.middle) and meets(lookup, found.right) {
      any entry in lookup.entries { found.left.reading < entry.reading < found.right.reading }
    }
  } by {
    spec entries = lookup.entries
    spec next = entries.partition_point(entry => entry.reading < found.right.reading)
    no_segment_passes(found, entries[next - 1], entries[next], lookup.rounding)
    if entries[next - 1].reading <= found.left.reading {
      follows_segment(lookup, next, found.left.reading)
    }

    // The segment that covers the right measurement can't reach back to the left one.
    prove entries[next - 1].reading > found.left.reading
  }
}

// How far the middle measurement is from any straight segment.
fn Obstacle.shortfall(self) -> Int {
  max(@middle.lowest - @straight.high, @straight.low - @middle.highest)
}

// Returns the measurements on the lower convex hull of the points (reading, height).
fn lower_hull(ordered: [Measurement], height: fn(Measurement) -> Int) -> List<Measurement> {
  claim every one in result { ordered.has(one) }

  var hull = List<Measurement>()
  for next in ordered {
    if hull.last() is some(last) and last.reading == next.reading {
      if height(last) <= height(next) { continue }
      _ = hull.pop()
    }

    while hull.size >= 2 {
      first = hull[hull.size - 2]
      second = hull[hull.size - 1]
      to_second = i128(height(second) - height(first)) * (next.reading - first.reading)
      to_next = i128(height(next) - height(first)) * (second.reading - first.reading)
      if to_second < to_next { break }
      _ = hull.pop()
    }

    hull.push(next)
  }

  hull
}

// Returns the obstacle with the largest shortfall among measurements that are in order of their
// readings. The outer two that restrict a middle one most are neighbors on the hull of the
// intervals' tops, or on that of their bottoms.
pub fn find(ordered: [Measurement]) -> Obstacle? {
  claim if result is some(three) { three.is_among(ordered) }

  var worst: Obstacle? = none
  for hull in [lower_hull(ordered, one => one.highest), lower_hull(ordered, one => -one.lowest)] {
    for middle in ordered {
      next = hull.partition_point(one => one.reading < middle.reading)
      if next == 0 { continue }
      found = Obstacle.of(hull[next - 1], middle, hull[next]) else continue
      if found.shortfall() > (worst?.shortfall() else 0) { worst = found }
    }
  }

  worst
}
