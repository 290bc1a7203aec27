// How the instrument turns a reading into an output. Everything else is judged against this.

// The bound lets twice the difference of two values fit in an Int, and that times another
// difference fit in an i128.
pub const max_value = 1_000_000_000_000_000_000

// A raw reading or an output.
pub type Value = Int where -max_value <= it <= max_value

// How the instrument rounds the rise from the entry on the left. `nearest` takes halves up.
pub type Rounding = down | nearest | up

// One entry of a table, which is a corner of the chain.
pub data Entry { reading: Value, output: Value }

pub spec fn is_segment(from: Entry, to: Entry) -> Bool {
  from.reading < to.reading and from.output <= to.output
}

// Says that `whole` is the fraction `numerator / denominator`, rounded.
pub spec fn rounds_to(numerator: Int, denominator: Int, rounding: Rounding, whole: Int) -> Bool {
  excess = numerator - whole * denominator
  match rounding {
    :down => 0 <= excess < denominator
    :nearest => -denominator <= 2 * excess < denominator
    :up => -denominator < excess <= 0
  }
}

// Says that the straight line between two entries, rounded, gives `output` at `reading`.
pub spec fn gives(from: Entry, to: Entry, rounding: Rounding, reading: Int, output: Int) -> Bool {
  rise = (to.output - from.output) * (reading - from.reading)
  rounds_to(rise, to.reading - from.reading, rounding, output - from.output)
}

pub fn interpolate(from: Entry, to: Entry, rounding: Rounding, reading: Value) -> Value {
  require from.reading < to.reading and from.output <= to.output
  require from.reading <= reading <= to.reading
  claim gives(from, to, rounding, reading, result)
  claim from.output <= result <= to.output

  run = to.reading - from.reading
  rise = i128(to.output - from.output) * (reading - from.reading)
  bias = match rounding {
    :down => 0
    :nearest => run / 2
    :up => run - 1
  }

  from.output + Int((rise + bias) / run)
}

// Returns true if the readings rise and the outputs never fall.
pub fn is_chain(entries: [Entry]) -> Bool {
  claim result == every i in 1..entries.size { is_segment(entries[i - 1], entries[i]) }

  for i in 1..entries.size {
    from = entries[i - 1]
    to = entries[i]
    if from.reading >= to.reading or from.output > to.output { return false }
  }

  true
}

pub data Table { entries: List<Entry>, rounding: Rounding }
  where entries.size > 0 and is_chain(entries)

pub fn Table.covers(self, reading: Value) -> Bool {
  // What counts as a good table rests on this, so it's pinned down in other words.
  claim result
    == (@entries.any(entry => entry.reading <= reading)
      and @entries.any(entry => entry.reading >= reading))

  proof chain_is_ordered(@entries)
  @entries[0].reading <= reading <= @entries[@entries.size - 1].reading
}

pub fn Table.output_at(self, reading: Value) -> Value {
  require @covers(reading)
  claim every entry in @entries {
    if entry.reading == reading { result == entry.output }
  }

  claim every i in 1..@entries.size {
    if @entries[i - 1].reading < reading <= @entries[i].reading {
      gives(@entries[i - 1], @entries[i], @rounding, reading, result)
    }
  }

  next = @entries.partition_point(entry => entry.reading < reading)
  if next == 0 { return @entries[0].output }
  interpolate(@entries[next - 1], @entries[next], @rounding, reading)
}

// This covers every reading in the table's range, and not only the measured ones.
pub proof fn output_never_falls(lookup: Table, lower: Value, higher: Value) {
  require lookup.covers(lower) and lookup.covers(higher) and lower <= higher
  claim lookup.output_at(lower) <= lookup.output_at(higher)

  spec entries = lookup.entries
  spec i = entries.partition_point(entry => entry.reading < lower)
  spec j = entries.partition_point(entry => entry.reading < higher)
  chain_is_ordered(entries)
  prove lookup.output_at(lower) <= entries[i].output
  if i < j {
    prove entries[i].output <= entries[j - 1].output <= lookup.output_at(higher)
  }
}

// Between two neighboring entries, including both, the table gives just what their line does.
pub proof fn follows_segment(lookup: Table, at: Int, reading: Value) {
  require 1 <= at < lookup.entries.size

  spec from = lookup.entries[at - 1]
  spec to = lookup.entries[at]

  require from.reading <= reading <= to.reading

  claim lookup.covers(reading)
    and gives(from, to, lookup.rounding, reading, lookup.output_at(reading))
  claim every output: Int {
    if gives(from, to, lookup.rounding, reading, output) { output == lookup.output_at(reading) }
  }

  chain_is_ordered(lookup.entries)
}

pub proof fn chain_is_ordered(entries: [Entry]) {
  require every i in 1..entries.size { is_segment(entries[i - 1], entries[i]) }
  claim every j in 0..entries.size {
    every i in 0..j { is_segment(entries[i], entries[j]) }
  }
}
