// A table keeps a guard just when it meets the tolerances with that guard taken off. So each guard
// is tried by an ordinary search, and this holds what the searches so far have shown.
import ./bands
import ./bends
import ./bisection { Bracket }
import ./calibrate { Calibration, is_acceptable }
import ./demands { Demands }
import ./effort { Beam }
import ./instrument { Entry, Rounding, Table }
import ./margins { guard_of, largest_half_width }
import ./measurements { Measurement }
import ./rules { is_too_few, is_too_narrow, keeps_guard, needs_entries }
import ./search { Finding, Settings }

// What was found for a guard. That's none if no table of any size keeps it, so there was no search.
data Trial { guard: Int, found: Finding? }

// Entries that are proposed for a guard. That's the guard that was searched for, even if they
// happen to keep more, so that asking for it repeats the search and finds them again.
pub data Offer { guard: Int, entries: List<Entry> }

spec fn Trial.is_true(self, rows: [Measurement], rounding: Rounding) -> Bool {
  every count: Int {
    if @rules_out(count) { is_too_few(rows, rounding, @guard, count) }
  }
}

fn Trial.rules_out(self, max_entries: Int) -> Bool {
  found = @found else return true
  found.rules_out(max_entries)
}

fn Trial.fits(self, max_entries: Int) -> Bool {
  @found?.entries is some(entries) and entries.size <= max_entries
}

fn Trial.is_sampled(self) -> Bool { @found is some(found) and found.is_sampled }

fn Trial.offer(self) -> Offer {
  Offer { guard: @guard, entries: @found?.entries else panic("only a trial that fits is offered") }
}

pub type Trials {
  pub readonly rows: [Measurement],
  pub readonly rounding: Rounding,
  beam: Beam?,
  largest_guard: Int,

  // The size limit. It only ever falls, since a search that gave up says nothing of larger sizes.
  pub readonly room: Int,
  done: List<Trial>,
}
  claim every one in @rows { is_too_narrow(one, @largest_guard + 1) }
  claim every trial in @done { trial.is_true(@rows, @rounding) }

// Starts from the plain table, so that a sampled search can't end with less than that gives.
pub fn Trials.new(plain: Calibration, demands: Demands, room: Int, beam: Beam?) -> Trials {
  proved require needs_entries(demands.rows, plain.lookup.rounding, plain.lower_bound)

  rows = demands.rows
  found = Finding {
    entries: plain.lookup.entries,
    lower_bound: plain.lower_bound,
    is_sampled: not plain.is_shortest(),
  }

  Trials {
    rows,
    rounding: plain.lookup.rounding,
    beam,
    largest_guard: largest_half_width(rows),
    room,
    done: [Trial { guard: 0, found }, Trial { guard: guard_of(plain.lookup, rows), found }],
  }
}

fn Trials.search_with(self, guard: Int, is_wider: Bool) -> Trial {
  claim result.is_true(@rows, @rounding)

  tightened = bands.with_guard(@rows, guard) else return Trial { guard, found: none }
  found = if is_wider {
    search.find_chain_wider(tightened, @rounding, @room).0
  } else {
    search.find_chain(tightened, Settings { rounding: @rounding, beam: @beam }, @room)
  }

  entries = found.entries.map(chain => bends.drop_needless(chain, tightened, @rounding))
  Trial { guard, found: Finding { ..found, entries } }
}

pub fn Trials.attempt(edit self, guard: Int) { @done.push(@search_with(guard, is_wider: false)) }

// Tries wider beams than the default, unless the user chose the beam or the guard is ruled out.
pub fn Trials.insist(edit self, guard: Int) {
  if @beam is none and not @rule_out(guard, @room) {
    @done.push(@search_with(guard, is_wider: true))
  }
}

// Moves on to tables that are shorter than the widest offer. Wider guards didn't fit, and their
// trials are dropped, since a long run of tables could fill the memory.
pub fn Trials.go_below(edit self, widest: Offer) {
  require widest.entries.size <= @room

  @room = widest.entries.size - 1
  @done.retain(trial => trial.guard <= widest.guard)
}

// Bisects for the widest guard that fits. A table that was found already has to fit.
pub fn Trials.widen(edit self) -> Offer {
  claim result.entries.size <= @room

  loop {
    best = @done.filter(trial => trial.fits(@room)).max_by(trial => trial.guard)
      else panic("a table fits already")
    guard = @next_guard(best) else return best.offer()
    @attempt(guard)
  }
}

// Returns the guard to try above the widest that fits, or none if it's time to stop. The largest
// is tried first, and the bisection starts once a guard has been missed.
fn Trials.next_guard(self, best: Trial) -> Int? {
  if best.guard == @largest_guard { return none }
  missed = @done.filter(trial => trial.guard > best.guard).min_by(trial => trial.guard)
    else return @largest_guard

  is_sampled = best.is_sampled() or missed.is_sampled()
  Bracket {
    kept: best.guard,
    missed: missed.guard,
    largest: @largest_guard,
    is_sampled,
  }.next_guard()
}

// Returns true if a table that fits and keeps the guard has been found.
pub fn Trials.has_offer(self, guard: Int) -> Bool {
  @done.any(trial => trial.guard >= guard and trial.fits(@room))
}

// Returns the shortest so far that fits and keeps the guard, and of those, the widest.
fn Trials.shortest_for(self, guard: Int) -> Offer {
  claim result.entries.size <= @room

  @done
      .filter(trial => trial.guard >= guard and trial.fits(@room))
      .map(trial => trial.offer())
      .min_by(offer => (offer.entries.size, -offer.guard))
    else panic("a table fits already")
}

// Widens the shortest table that keeps the guard, without adding an entry. One has to fit already.
pub fn Trials.best_for(edit self, guard: Int) -> Offer {
  claim result.guard == guard and result.entries.size <= old @room

  @room = @shortest_for(guard).entries.size
  _ = @widen()
  best = @shortest_for(guard)

  // Unless it's the shortest, it may have a corner that only its wider guard forces.
  tightened = bands.with_guard(@rows, guard) else panic("a table keeps the guard")
  Offer { guard, entries: bends.drop_needless(best.entries, tightened, @rounding) }
}

// Returns true if it's certain that no table of up to `max_entries` keeps the guard.
pub fn Trials.rule_out(self, guard: Int, max_entries: Int) -> Bool {
  claim if result { is_too_few(@rows, @rounding, guard, max_entries) }

  guard > @largest_guard
    or @done.any(trial => trial.guard <= guard and trial.rules_out(max_entries))
}

// Every offer passes this before it's given out. It goes by the rows, and not by the bands.
pub fn Trials.checked(self, offer: Offer) -> Table {
  claim result.entries == offer.entries and result.rounding == @rounding
  claim keeps_guard(result, @rows, offer.guard)

  lookup = Table { entries: offer.entries, rounding: @rounding }
  if not is_acceptable(lookup, @rows) or guard_of(lookup, @rows) < offer.guard {
    panic("the search proposed a table that doesn't keep its guard")
  }

  lookup
}
