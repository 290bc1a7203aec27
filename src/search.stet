// A breadth-first search for a short chain. Each round adds one segment: it opens a cone at each
// corner that the round before was the first to reach, and collects the corners where those end.
import ./cone { Cone }
import ./instrument { Entry, Rounding, Value, interpolate }
import ./measurements { Measurement }
import ./spans { Pile, Span, SpanSet, spaced_rank }

// The most corners that a round opens a cone at. That's at least both ends of two bands.
pub type Beam = Int where it >= 4

// No chain through the same bands has fewer than `lower_bound` entries.
pub data Chain { entries: List<Entry>, lower_bound: Int }

// A whole-number output in the band with this index.
data Corner { band: Size, entry: Entry }

// The outputs in one band that a round was the first to reach.
data Arrivals { band: Size, outputs: SpanSet }

// The two `reached` lists have an item for each band.
type Search {
  bands: [Measurement],
  rounding: Rounding,
  beam: Beam,
  reached_earlier: List<SpanSet>,
  reached_now: List<Pile>,
  touched_bands: List<Size> = [],
}

// A search takes about `beam * band_count` steps, so this keeps it to a second or so for all but
// the largest inputs.
pub fn default_beam(band_count: Int) -> Beam {
  require band_count > 0

  ((1 << 25) / band_count).clamp(64, 1 << 16)
}

// Returns a short chain, which is the shortest if no round has more corners than the beam. `bands`
// has to come from `bands.tighten`, so that each round gets at least one band further.
pub fn find_chain(bands: [Measurement], rounding: Rounding, beam: Beam) -> Chain {
  require bands.size > 0

  reached_earlier = List.filled(bands.size, SpanSet())
  reached_now = List.filled(bands.size, Pile())
  var search = Search { bands, rounding, beam, reached_earlier, reached_now }
  search.reach(0, Span { low: bands[0].lowest, high: bands[0].highest })

  var rounds = List<List<Arrivals>>()
  while search.reached_now[bands.size - 1].is_empty() {
    frontier = search.end_round()
    if frontier.is_empty() { panic("a tightened band always leads on to the next") }
    for start in search.starts(frontier) { search.open_cone(start) }
    rounds.push(frontier)
  }

  // Up to the first round that was thinned, every chain was tried, and none reached the end.
  thinned = rounds.find_where(frontier => not search.fits_beam(frontier))
  end = search.reached_now[bands.size - 1].take_set().spans[0].low
  entries = search.trace_back(rounds, end)
  Chain { entries, lower_bound: if thinned is some(round) { round + 2 } else { entries.size } }
}

fn Search.reach(edit self, band: Size, outputs: Span) {
  if @reached_now[band].is_empty() { @touched_bands.push(band) }
  @reached_now[band].add(outputs)
}

// Returns the corners that are new in this round, in order of their bands.
fn Search.end_round(edit self) -> List<Arrivals> {
  var frontier = List<Arrivals>()
  for band in replace(edit @touched_bands, []).sorted() {
    outputs = @reached_now[band].take_set().without(@reached_earlier[band])
    if outputs.spans.is_empty() { continue }
    @reached_earlier[band] = @reached_earlier[band].union(outputs)
    frontier.push(Arrivals { band, outputs })
  }

  frontier
}

fn Search.fits_beam(self, frontier: [Arrivals]) -> Bool {
  frontier.sum(arrivals => i128(arrivals.outputs.size())) <= @beam
}

// Returns the corners to go on from. If there are too many, it spreads the beam over the bands and
// over each one's outputs. It keeps the furthest band, so that the search advances, and each band's
// extremes, since a segment that starts on the edge of what was reached tends to go furthest.
fn Search.starts(self, frontier: [Arrivals]) -> List<Corner> {
  (band_count, per_band) = if @fits_beam(frontier) {
    (frontier.size, Int(@beam))
  } else {
    kept = min(frontier.size, @beam / 2)
    (kept, @beam / kept)
  }

  var corners = List<Corner>()
  for step in 0..band_count {
    arrivals = frontier[spaced_rank(step, band_count, frontier.size)]
    reading = @bands[arrivals.band].reading
    for output in arrivals.outputs.spread(per_band) {
      corners.push(Corner { band: arrivals.band, entry: Entry { reading, output } })
    }
  }

  corners
}

fn Search.open_cone(edit self, start: Corner) {
  var cone = Cone(start.entry, @rounding)
  for band in start.band + 1..@bands.size {
    cone.narrow(@bands[band])
    if cone.is_closed() { return }
    if cone.ends_at(@bands[band].reading) is some(outputs) { @reach(band, outputs) }
  }
}

// Finds each corner's predecessor again. Storing them would split the runs into single outputs.
fn Search.trace_back(self, rounds: [List<Arrivals>], last_output: Value) -> List<Entry> {
  last = @bands.size - 1
  end = Entry { reading: @bands[last].reading, output: last_output }
  var corner = Corner { band: last, entry: end }, entries: List<Entry> = [end]
  for frontier in reverse rounds {
    starts = @starts(frontier)
    corner = starts.first_where(start => @connects(start, corner))
      else panic("a corner is reached from the round before")
    entries.push(corner.entry)
  }

  entries.reversed()
}

fn Search.connects(self, from: Corner, to: Corner) -> Bool {
  from.band < to.band
    and from.entry.output <= to.entry.output
    and @bands[from.band..to.band].all(band => {
      band.margin(interpolate(from.entry, to.entry, @rounding, band.reading)) >= 0
    })
}
