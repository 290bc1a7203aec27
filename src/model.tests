// The spec, worked out slowly and with none of the program's code.
import ./instrument { Entry, Rounding }
import ./measurements { Measurement }

fn line_output(from: Entry, to: Entry, rounding: Rounding, reading: Int) -> Int {
  mode: Round = match rounding {
    :down => :floor
    :nearest => :half_up
    :up => :ceiling
  }

  rise = (to.output - from.output).mul_div(reading - from.reading, to.reading - from.reading, mode)
  from.output + (rise else panic("a part of the rise fits"))
}

pub fn output_at(entries: [Entry], rounding: Rounding, reading: Int) -> Int {
  next = entries.find_where(entry => entry.reading >= reading) else panic("the table covers it")
  if entries[next].reading == reading { return entries[next].output }
  line_output(entries[next - 1], entries[next], rounding, reading)
}

pub fn segment_fits(given: [Measurement], from: Entry, to: Entry, rounding: Rounding) -> Bool {
  from.reading < to.reading and from.output <= to.output and given.all(one => {
    not (from.reading <= one.reading <= to.reading)
      or one.lowest <= line_output(from, to, rounding, one.reading) <= one.highest
  })
}

// Every whole-number corner that's inside all the intervals at its reading, in order.
fn corners(given: [Measurement]) -> List<Entry> {
  var all = List<Entry>()
  for one in given.sorted_by(one => one.reading) {
    for output in one.lowest..=one.highest {
      if given.all(
        other => other.reading != one.reading or other.lowest <= output <= other.highest
      ) {
        all.push_unique(Entry { reading: one.reading, output })
      }
    }
  }

  all
}

pub fn is_good_table(given: [Measurement], entries: [Entry], rounding: Rounding) -> Bool {
  for i in 1..entries.size {
    if not segment_fits(given, entries[i - 1], entries[i], rounding) { return false }
  }

  possible = corners(given)
  entries.all(entry => possible.has(entry))
    and given.all(one => entries[0].reading <= one.reading <= entries[entries.size - 1].reading)
}

fn passes_zero(from: Entry, to: Entry, rounding: Rounding, zero: Int?) -> Bool {
  reading = zero else return true
  not (from.reading < reading < to.reading) or line_output(from, to, rounding, reading) == 0
}

// Tries every pair of corners. Returns none if there's no table at all. With a `zero`, only the
// tables that give 0 at that reading count.
pub fn fewest_entries(given: [Measurement], rounding: Rounding, zero: Int? = none) -> Int? {
  var reached = List<(Entry, Int)>()
  for to in corners(given) {
    if to.reading == zero and to.output != 0 { continue }
    if given.all(one => one.reading >= to.reading) {
      reached.push((to, 1))
    } else if reached
          .filter(((from, _)) => segment_fits(given, from, to, rounding))
          .filter(((from, _)) => passes_zero(from, to, rounding, zero))
          .map(pair => pair.1)
          .min()
        is some(count) {
      reached.push((to, count + 1))
    }
  }

  reached
    .filter(((end, _)) => given.all(one => one.reading <= end.reading))
    .map(pair => pair.1)
    .min()
}

// One row for each reading, with just the outputs that all of its rows allow.
pub fn without_repeats(given: [Measurement]) -> List<Measurement> {
  corners(given).chunks_by(corner => corner.reading).map(run => Measurement {
    reading: run[0].reading,
    lowest: run[0].output,
    highest: run[run.size - 1].output,
  })
}

fn half_width(one: Measurement) -> Int { (one.highest - one.lowest).floor_div(2) }

fn keeps_guard_at(one: Measurement, output: Int, guard: Int) -> Bool {
  margin = min(output - one.lowest, one.highest - output)
  margin >= guard or margin >= half_width(one)
}

pub fn keeps_guard(given: [Measurement], entries: [Entry], rounding: Rounding, guard: Int) -> Bool {
  given.any(one => half_width(one) >= guard)
    and given.all(one => keeps_guard_at(one, output_at(entries, rounding, one.reading), guard))
}

// Each row with just the outputs that keep the guard.
pub fn with_guard(given: [Measurement], guard: Int) -> List<Measurement> {
  given.map(one => {
    var kept = List<Int>()
    for output in one.lowest..=one.highest {
      if keeps_guard_at(one, output, guard) { kept.push(output) }
    }

    Measurement { ..one, lowest: kept[0], highest: kept[kept.size - 1] }
  })
}

// Item G is the fewest entries that keep a guard of G. It ends where no table keeps the guard.
pub fn fewest_by_guard(given: [Measurement], rounding: Rounding, zero: Int? = none) -> List<Int> {
  var counts = List<Int>()
  while given.any(one => half_width(one) >= counts.size) {
    counts.push(fewest_entries(with_guard(given, counts.size), rounding, zero) else break)
  }

  counts
}
