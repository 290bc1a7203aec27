// A breadth-first search for a short chain. Each round adds one segment: it opens a cone at each
// corner that the round before was the first to reach, and collects the corners where those end.
//
// A search is *full* for as long as it takes every segment from every corner. It's *sampled* from
// the first time that it leaves any out: when a round has more corners than the beam, a cone is cut
// short, or the steps run out within a round. It rules nothing more out after that.
part search_proof

import ./aim
import ./bands { readings_rise }
import ./cone { Cone }
import ./effort {
  Beam, Effort, default_beam, extra_steps, is_idle, no_step_limit, widest_extra_beam,
}
import ./instrument { Entry, Rounding, Table, Value, interpolate, is_segment }
import ./measurements { Measurement }
import ./rules { is_good, line_meets, needs_entries }
import ./spans { Pile, Span, SpanSet, spaced_rank }

// How to search. `beam` is none for the default.
pub data Settings { rounding: Rounding, beam: Beam? = none, max_steps: Int = no_step_limit }

// What a search found, if anything. No chain has fewer entries than `lower_bound`.
pub data Finding { entries: List<Entry>?, lower_bound: Int, is_sampled: Bool, steps: Int = 0 }

pub fn Finding.rules_out(self, max_entries: Int) -> Bool { @lower_bound > max_entries }

// What a search is for. If that's only the lower bound, it stops as soon as it would be sampled.
type Goal = chain | lower_bound

// A whole-number output in the band with this index.
data Corner { band: Size, entry: Entry }

// The outputs in one band that a round was the first to reach.
data Arrivals { band: Size, outputs: SpanSet }

// What it takes to work out a round's starts again.
data Round { frontier: List<Arrivals>, look_ahead: Size }

type Search {
  bands: [Measurement],
  rounding: Rounding,
  beam: Beam,
  reached_earlier: List<SpanSet>,
  reached_now: List<Pile>,
  touched_bands: List<Size> = [],
  effort: Effort,
}
  claim @reached_earlier.size == @bands.size and @reached_now.size == @bands.size
  claim every band, pile in @reached_now { pile.is_empty() or @touched_bands.has(band) }

// Finds a short chain, which is the shortest unless the search is sampled. It gives up once that
// wouldn't fit in `max_entries`, or its steps are spent. `bands` has to come from `bands.tighten`,
// so that each round gets at least one band further.
pub fn find_chain(bands: [Measurement], settings: Settings, max_entries: Int) -> Finding {
  require bands.size > 0
  proved require readings_rise(bands)
  claim needs_entries(bands, settings.rounding, result.lower_bound)
  claim if result.entries is some(entries) { entries.size <= max(max_entries, 1) }

  run_rounds(bands, settings, max_entries, :chain)
}

// Returns true if it's certain that no chain fits in `max_entries`.
pub fn rules_out(bands: [Measurement], settings: Settings, max_entries: Int) -> Bool {
  require bands.size > 0
  proved require readings_rise(bands)
  claim if result { needs_entries(bands, settings.rounding, max_entries + 1) }

  run_rounds(bands, settings, max_entries, :lower_bound).rules_out(max_entries)
}

// Widens the default beam until a chain fits, the size is ruled out or `extra_steps` are spent.
// Returns the last beam too.
pub fn find_chain_wider(
  bands: [Measurement],
  rounding: Rounding,
  max_entries: Int,
) -> (Finding, Beam) {
  require bands.size > 0
  proved require readings_rise(bands)
  claim needs_entries(bands, rounding, result.0.lower_bound)

  var beam = default_beam(bands.size), steps = 0, lower_bound = 1
  loop {
    beam *= 4
    settings = Settings { rounding, beam, max_steps: extra_steps - steps }
    found = find_chain(bands, settings, max_entries)
    steps += found.steps
    lower_bound = max(lower_bound, found.lower_bound)
    is_settled = found.entries is not none or lower_bound > max_entries
    if is_settled or steps >= extra_steps or 4 * beam > widest_extra_beam {
      return (Finding { ..found, lower_bound, steps }, beam)
    }
  }
}

fn run_rounds(bands: [Measurement], settings: Settings, max_entries: Int, goal: Goal) -> Finding {
  require bands.size > 0
  proved require readings_rise(bands)
  claim needs_entries(bands, settings.rounding, result.lower_bound)
  claim if result.entries is some(entries) { entries.size <= max(max_entries, 1) }

  // The first band holds every good table's first entry, which is where the argument starts.
  var search = Search(bands, settings)
  proof first_entries_are_reached(search)

  // Until the search is sampled, every chain is tried, and none has reached the end.
  var rounds = List<Round>(), lower_bound = 1, is_sampled = false
  while not search.has_ended() {
    invariant lower_bound >= 1 and needs_entries(bands, settings.rounding, lower_bound)

    // These two carry the argument in search_proof.stet from one round to the next.
    invariant if not is_sampled { search.has_left_every_earlier_corner() }
    invariant if not is_sampled { search.has_reached_every_entry(lower_bound - 1) }

    if not is_sampled {
      proof no_table_has_ended(search, lower_bound)
      lower_bound += 1
    }

    // Another round would make a chain of `rounds.size + 2` entries.
    if rounds.size + 2 > max_entries or search.effort.is_spent() { break }

    spec before = search
    frontier = search.end_round()
    if frontier.is_empty() { panic("a tightened band always leads on to the next") }
    if goal is :lower_bound and not search.fits_beam(frontier) { break }
    round = Round { frontier, look_ahead: search.effort.look_ahead() }
    is_sampled = search.go_on_from(round, is_sampled)
    if not is_sampled {
      proof next_entries_are_reached(before, search, lower_bound - 2)
    }

    if goal is :lower_bound and is_sampled { break }
    rounds.push(round)
  }

  entries = if goal is :chain and search.has_ended() { search.trace_back(rounds) } else { none }
  Finding { entries, lower_bound, is_sampled, steps: search.effort.steps }
}

// Starts with every output in the first band.
fn Search.new(bands: [Measurement], settings: Settings) -> Search {
  beam = settings.beam else default_beam(bands.size)
  reached_earlier = List.filled(bands.size, SpanSet())
  reached_now = List.filled(bands.size, Pile())
  var search = Search {
    bands,
    rounding: settings.rounding,
    beam,
    reached_earlier,
    reached_now,
    effort: Effort(beam, bands.size, settings.max_steps),
  }

  search.reach(0, Span { low: bands[0].lowest, high: bands[0].highest })
  search
}

fn Search.has_ended(self) -> Bool { not @reached_now[@bands.size - 1].is_empty() }

// A cone may call this at every step, so long searches are slower if it's not inline.
inline fn Search.reach(edit self, band: Size, outputs: Span) {
  claim @extends(old self)
  claim every output: Value {
    if outputs.has(output) { @has_reached(band, output) }
  }

  if @reached_now[band].is_empty() { @touched_bands.push(band) }
  span_count = @reached_now[band].span_count()
  @reached_now[band].add(outputs)
  if @reached_now[band].span_count() > span_count { @effort.store(1) }
}

// Returns the corners that are new in this round, in order of their bands.
fn Search.end_round(edit self) -> List<Arrivals> {
  claim @bands == old @bands and @rounding == old @rounding
  claim every band in 0..@bands.size, output: Value {
    @reached_earlier[band].has(output) == (old self).has_reached(band, output)
  }

  claim every band in 0..@bands.size, output: Value {
    if @reached_earlier[band].has(output) {
      (old @reached_earlier)[band].has(output) or has_arrived(result, band, output)
    }
  }

  var frontier = List<Arrivals>()
  touched = replace(edit @touched_bands, []).sorted()
  for at, band in touched {
    invariant every other, pile in @reached_now { pile.is_empty() or touched[at..].has(other) }
    invariant every other in 0..@bands.size, output: Value {
      (@reached_earlier[other].has(output) or @reached_now[other].has(output))
        == (old self).has_reached(other, output)
    }

    outputs = @reached_now[band].take_set().without(@reached_earlier[band])
    if outputs.spans.is_empty() { continue }
    @reached_earlier[band] = @reached_earlier[band].union(outputs)
    frontier.push(Arrivals { band, outputs })
  }

  frontier
}

fn Search.fits_beam(self, frontier: [Arrivals]) -> Bool {
  frontier.sum(arrivals => i128(arrivals.outputs.size())) <= @beam
}

// Opens a cone at each of the round's starts. Returns true if the search is sampled by then.
fn Search.go_on_from(edit self, round: Round, was_sampled: Bool) -> Bool {
  proved require readings_rise(@bands)
  claim @extends(old self)
  claim if not result {
    not was_sampled and every band in 0..@bands.size, output: Value {
      if has_arrived(round.frontier, band, output) { @has_left(@entry_at(band, output)) }
    }
  }

  starts = @starts(round.frontier, round.look_ahead)
  @effort.store(starts.size)
  var is_sampled = was_sampled or not @fits_beam(round.frontier)
  for at, start in starts {
    invariant if not is_sampled { not was_sampled and (old self).fits_beam(round.frontier) }
    invariant if not is_sampled {
      every done in starts[..at] { @has_left(done.entry) }
    }

    if @effort.is_spent() { return true }
    if not @open_cone(start, @effort.may_idle(is_sampled)) { is_sampled = true }
  }

  is_sampled
}

// Returns the corners to go on from. If there are too many, it spreads the beam over the bands and
// over each one's outputs. It keeps the furthest band, so that the search advances, and each band's
// extremes, since a segment that starts on the edge of what was reached tends to go furthest.
fn Search.starts(self, frontier: [Arrivals], look_ahead: Size) -> List<Corner> {
  claim every corner in result { @is_placed(corner) }
  claim if @fits_beam(frontier) {
    every band in 0..@bands.size, output: Value {
      if has_arrived(frontier, band, output) {
        any corner in result { corner.band == band and corner.entry.output == output }
      }
    }
  }

  (band_count, per_band) = if @fits_beam(frontier) {
    (frontier.size, Int(@beam))
  } else {
    kept = min(frontier.size, @beam / 2)
    (kept, @beam / kept)
  }

  var corners = List<Corner>()
  for step in 0..band_count {
    invariant if @fits_beam(frontier) {
      every band in 0..@bands.size, output: Value {
        if has_arrived(frontier[..step], band, output) {
          any corner in corners { corner.band == band and corner.entry.output == output }
        }
      }
    }

    arrivals = frontier[spaced_rank(step, band_count, frontier.size)]
    reading = @bands[arrivals.band].reading
    ahead = @bands[arrivals.band + 1..].first_items(look_ahead)
    for output in aim.sample(arrivals.outputs, per_band, reading, ahead, @rounding) {
      corners.push(Corner { band: arrivals.band, entry: Entry { reading, output } })
    }
  }

  corners
}

// Returns false if it gave up on a cone that was still open.
fn Search.open_cone(edit self, start: Corner, may_idle: Bool) -> Bool {
  proved require readings_rise(@bands) and @is_placed(start)
  claim @extends(old self)
  claim if result { @has_left(start.entry) }

  var cone = Cone(start.entry, @rounding), last_end = start.band
  for band in start.band + 1..@bands.size {
    invariant every to: Entry {
      if leads_to(@bands, @rounding, start.entry, to) and to.reading >= @bands[band - 1].reading {
        cone.admits(to)
      }
    }

    invariant every passed in 0..band, output: Value {
      if leads_to(@bands, @rounding, start.entry, @entry_at(passed, output)) {
        @has_reached(passed, output)
      }
    }

    @effort.step()
    cone.narrow(@bands[band])
    if cone.is_closed() { return true }
    if cone.ends_at(@bands[band].reading) is some(outputs) {
      @reach(band, outputs)
      last_end = band
    } else if is_idle(last_end - start.band, band - last_end) {
      if not may_idle { return false }
      @effort.idle()
    }
  }

  true
}

// Finds each corner's predecessor again. Storing them would split the runs into single outputs.
fn Search.trace_back(edit self, rounds: [Round]) -> List<Entry> {
  last = @bands.size - 1
  last_output = @reached_now[last].take_set().spans[0].low
  end = Entry { reading: @bands[last].reading, output: last_output }
  var corner = Corner { band: last, entry: end }, entries: List<Entry> = [end]
  for round in reverse rounds {
    starts = @starts(round.frontier, round.look_ahead)
    corner = starts.first_where(start => @connects(start, corner))
      else panic("a corner is reached from the round before")
    entries.push(corner.entry)
  }

  entries.reversed()
}

fn Search.connects(self, from: Corner, to: Corner) -> Bool {
  from.band < to.band
    and from.entry.output <= to.entry.output
    and @bands[from.band..to.band].all(band => {
      band.margin(interpolate(from.entry, to.entry, @rounding, band.reading)) >= 0
    })
}
