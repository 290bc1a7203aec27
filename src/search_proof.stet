// Why the search's lower bound is true. Until it's sampled, whether by its beam, a cone that's cut
// short or its step limit, the search has left each corner that it reached in an earlier round by
// every segment that meets the bands. So it has reached each good table's first entry to begin
// with, and that table's next entry after each round. While it hasn't reached the last band, no
// good table can have ended.
part of search

spec fn Search.entry_at(self, band: Int, output: Value) -> Entry {
  require 0 <= band < @bands.size

  Entry { reading: @bands[band].reading, output }
}

spec fn Search.is_placed(self, corner: Corner) -> Bool {
  corner.band < @bands.size and corner.entry.reading == @bands[corner.band].reading
}

spec fn has_arrived(frontier: [Arrivals], band: Int, output: Value) -> Bool {
  any arrivals in frontier { arrivals.band == band and arrivals.outputs.has(output) }
}

spec fn Search.has_reached(self, band: Int, output: Value) -> Bool {
  0 <= band < @bands.size and (@reached_earlier[band].has(output) or @reached_now[band].has(output))
}

// Says that the only change since `before` is that this round has reached more corners.
spec fn Search.extends(self, before: Search) -> Bool {
  @bands == before.bands
    and @rounding == before.rounding
    and @reached_earlier == before.reached_earlier
    and every band in 0..@bands.size, output: Value {
      if before.has_reached(band, output) { @has_reached(band, output) }
    }
}

// Says that the segment meets each band after its start, up to its end.
spec fn leads_to(bands: [Measurement], rounding: Rounding, from: Entry, to: Entry) -> Bool {
  is_segment(from, to) and every band in bands {
    if from.reading < band.reading <= to.reading { line_meets(from, to, rounding, band) }
  }
}

// Says that the search has reached every corner that `from` leads to.
spec fn Search.has_left(self, from: Entry) -> Bool {
  every band in 0..@bands.size, output: Value {
    if leads_to(@bands, @rounding, from, @entry_at(band, output)) { @has_reached(band, output) }
  }
}

spec fn Search.has_left_every_earlier_corner(self) -> Bool {
  every band in 0..@bands.size, output: Value {
    if @reached_earlier[band].has(output) { @has_left(@entry_at(band, output)) }
  }
}

spec fn Search.has_reached_entry(self, entry: Entry) -> Bool {
  every band in 0..@bands.size {
    if @bands[band].reading == entry.reading { @has_reached(band, entry.output) }
  }
}

// Says that the search has reached entry number `at` of every good table that has one.
spec fn Search.has_reached_every_entry(self, at: Int) -> Bool {
  every lookup: Table {
    if lookup.rounding == @rounding and is_good(lookup, @bands) and 0 <= at < lookup.entries.size {
      @has_reached_entry(lookup.entries[at])
    }
  }
}

proof fn first_entries_are_reached(search: Search) {
  require search.bands.size > 0 and readings_rise(search.bands)
  require every output: Value {
    if search.bands[0].lowest <= output <= search.bands[0].highest { search.has_reached(0, output) }
  }

  claim search.has_reached_every_entry(0)
}

proof fn next_entries_are_reached(before: Search, after: Search, at: Int) {
  require after.bands == before.bands and after.rounding == before.rounding
  require at >= 0 and before.has_reached_every_entry(at)
  require every band in 0..after.bands.size, output: Value {
    if before.has_reached(band, output) { after.reached_earlier[band].has(output) }
  }

  require after.has_left_every_earlier_corner()
  claim after.has_reached_every_entry(at + 1)

  prove every lookup: Table {
    if lookup.rounding == after.rounding
        and is_good(lookup, after.bands)
        and at + 1 < lookup.entries.size {
      after.has_reached_entry(lookup.entries[at + 1])
    }
  } by {
    prove leads_to(after.bands, after.rounding, lookup.entries[at], lookup.entries[at + 1])
    prove before.has_reached_entry(lookup.entries[at])
    prove after.has_left(lookup.entries[at])
  }
}

proof fn no_table_has_ended(search: Search, count: Int) {
  require search.bands.size > 0 and readings_rise(search.bands)
  require needs_entries(search.bands, search.rounding, count)
  require search.has_reached_every_entry(count - 1)
  require every output: Value { not search.has_reached(search.bands.size - 1, output) }
  claim needs_entries(search.bands, search.rounding, count + 1)
}
