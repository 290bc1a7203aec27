// The words and columns that the user reads.
import ./bands { Conflict }
import ./bends { Bend }
import ./calibrate { Calibration, TooLong }
import ./columns { columns }
import ./guards { Guarded, OutOfReach, Request }
import ./instrument { Entry, Rounding, Table, Value }
import ./margins { Outcome }
import ./measurements { Measurement }
import ./promises
import ./rules { has_table, needs_entries }
import ./scopes { Scope, Scopes, is_true_of_plain }
import ./sizes { Comparison }
import ./zero { zero_row }

table rounding_words(rounding: Rounding) -> Str {
  :down    => "rounded down"
  :nearest => "rounded to the nearest, halves up"
  :up      => "rounded up"
}

fn entry_words(count: Int) -> Text { count.with_noun("entry", "entries") }

fn measurement_words(one: Measurement) -> Text {
  "reading {one.reading} ({one.lowest} to {one.highest})"
}

fn title_line(lookup: Table, max_entries: Int) -> Text {
  claim result.bytes == promises.title(lookup, max_entries)

  "Table: {entry_words(lookup.entries.size)} (room for {max_entries}), "
    + "{rounding_words(lookup.rounding)}\n"
}

fn entry_lines(entries: [Entry]) -> Text {
  claim promises.lists_entries(result.bytes, entries)

  columns(["reading", "output"], entries.map(entry => ["{entry.reading}", "{entry.output}"].list()))
}

fn verdict_line(found: Calibration, scope: Scope) -> Text {
  claim every measurements: List<Measurement>, zero: Value? {
    if is_true_of_plain(scope, found, measurements, zero) {
      promises.is_true_verdict(result.bytes, found.lookup, measurements, zero)
    }
  }

  fewest = found.lower_bound
  match (found.is_shortest(), scope) {
    (true, :all_tables) => "No shorter table exists.\n"
    (true, :zero_held) => "No shorter table holds the zero.\n"
    (false, :all_tables) =>
      "A larger --beam may find a shorter table. None has fewer than {fewest} entries.\n"
    (false, :zero_held) => "A larger --beam may find a shorter table. None that holds the zero has fewer than {fewest} entries.\n"
  }
}

fn zero_line(zero: Value?) -> Text {
  if zero is some(reading) { "Zero is held at reading {reading}.\n" } else { "" }
}

pub fn table_section(found: Calibration, max_entries: Int, zero: Value?, scope: Scope) -> Text {
  claim every measurements: List<Measurement> {
    if is_true_of_plain(scope, found, measurements, zero) {
      promises.shows_table(result.bytes, found.lookup, max_entries, measurements, zero)
    }
  }

  title_line(found.lookup, max_entries)
    + entry_lines(found.lookup.entries)
    + verdict_line(found, scope)
    + zero_line(zero)
}

fn shorter_line(found: Guarded, scopes: Scopes) -> Text {
  claim every measurements: List<Measurement>, zero: Value?, request: Request, max_entries: Int {
    if scopes.are_true(found, request, measurements, zero, max_entries) {
      promises.is_true_of_shorter(result.bytes, found.lookup, found.guard, measurements, zero)
    }
  }

  if not found.is_shortest {
    return "A shorter table may keep a guard of {found.guard}.\n"
  }

  match scopes.shorter {
    :all_tables => "No shorter table keeps a guard of {found.guard}.\n"
    :zero_held => "No shorter table holds the zero and keeps a guard of {found.guard}.\n"
  }
}

fn wider_line(found: Guarded, request: Request, scopes: Scopes) -> Text {
  claim every measurements: List<Measurement>, zero: Value?, max_entries: Int {
    if scopes.are_true(found, request, measurements, zero, max_entries)
        and request.allows(found.guard) {
      promises.is_true_of_wider(
        result.bytes, request, found.guard, measurements, found.lookup.rounding, max_entries, zero,
      )
    }
  }

  if request is not :most { return "" }
  if not found.is_widest { return "A wider guard may fit.\n" }
  match scopes.wider {
    :all_tables => "No wider guard fits.\n"
    :zero_held => "No table that fits holds the zero and keeps a wider guard.\n"
  }
}

fn too_narrow_line(guard: Int, measurements: [Measurement]) -> Text {
  count = measurements.count(one => one.half_width() < guard)
  if count == 0 { return "" }
  "Too narrow for the guard: {count} of {measurements.size} rows.\n"
}

pub fn guarded_table_section(
  found: Guarded,
  request: Request,
  measurements: [Measurement],
  max_entries: Int,
  zero: Value?,
  scopes: Scopes,
) -> Text {
  claim if scopes.are_true(found, request, measurements, zero, max_entries)
      and request.allows(found.guard) {
    promises.shows_guarded_table(
      result.bytes, found.lookup, found.guard, request, max_entries, measurements, zero,
    )
  }

  title_line(found.lookup, max_entries)
    + entry_lines(found.lookup.entries)
    + shorter_line(found, scopes)
    + wider_line(found, request, scopes)
    + too_narrow_line(found.guard, measurements)
    + zero_line(zero)
}

pub fn margins_section(outcomes: [Outcome]) -> Text {
  rows = outcomes.map(outcome => {
    one = outcome.measurement
    [one.reading, one.lowest, outcome.output, one.highest, outcome.margin()].map(cell => "{cell}")
  })

  "Tightest margins\n" + columns(["reading", "lowest", "output", "highest", "margin"], rows)
}

fn need_words(one: Measurement) -> Text {
  "reading {one.reading} needs {one.lowest} to {one.highest}"
}

fn miss_words(outcome: Outcome, doubt: Str) -> Text {
  "without this entry the table gives {outcome.output}{doubt}"
}

// A miss only shows that this table needs the entry. One with other corners might not.
table doubt_words(is_shortest: Bool, scope: Scope) -> Str {
  true  | :all_tables => ""
  true  | :zero_held  => ". A shorter table without the zero may not need this bend"
  false | _           => ". A shorter table may not need this bend"
}

fn bend_lines(bend: Bend, doubt: Str) -> Text {
  (need, alternative) = match bend.cause {
    :obstacle(three) => {
      limit = if three.middle.lowest > three.straight.high {
        "at most {three.straight.high}"
      } else {
        "at least {three.straight.low}"
      }

      outer = "{measurement_words(three.left)} and {measurement_words(three.right)}"
      (need_words(three.middle), "any segment through {outer} gives {limit}")
    }
    :miss(outcome) => (need_words(outcome.measurement), miss_words(outcome, doubt))
    :zero(outcome) =>
      ("zero is held at reading {outcome.measurement.reading}", miss_words(outcome, doubt))
  }

  "  At {bend.entry.reading}: {need}, but\n    {alternative}.\n"
}

fn bend_list(found: [Bend], is_shortest: Bool, scope: Scope) -> Text {
  if found.is_empty() { return "  None.\n" }
  found.map(bend => bend_lines(bend, doubt_words(is_shortest, scope))).join("")
}

pub fn bends_section(found: [Bend], is_shortest: Bool, scope: Scope) -> Text {
  "Bends\n" + bend_list(found, is_shortest, scope)
}

pub fn guarded_bends_section(found: [Bend], is_shortest: Bool, scope: Scope) -> Text {
  "Bends (intervals narrowed by the guard)\n" + bend_list(found, is_shortest, scope)
}

pub fn sizes_section(found: Comparison) -> Text {
  claim promises.shows_sizes(result.bytes, found)

  rows = found.choices.map(choice => ["{choice.entry_count}", "{choice.guard}"].list())
  doubt = if found.is_certain { "" } else { "Other tables may do better.\n" }
  "What each size buys\n" + columns(["entries", "guard"], rows) + doubt
}

// How a refusal begins. With a zero, it says nothing of the tables that don't hold it.
fn no_table(zero: Value?) -> Text {
  claim result.bytes == promises.no_table(zero)

  if zero is some(reading) { "no table with zero at reading {reading}" } else { "no table" }
}

fn demand_words(one: Measurement, zero: Value?) -> Text {
  if zero is some(reading) and one == zero_row(reading) {
    "that zero"
  } else {
    measurement_words(one)
  }
}

pub fn conflict(found: Conflict, zero: Value?) -> Text {
  harm = if found.earlier.reading == found.later.reading {
    "no output is inside both"
  } else {
    "the output would have to fall between"
  }

  both = "{demand_words(found.earlier, zero)} and {demand_words(found.later, zero)}"
  "{no_table(zero)} exists: {harm} {both}"
}

fn demand_names(zero: Value?) -> Text {
  claim result.bytes == promises.demand_names(zero)

  if zero is none { "these tolerances" } else { "these tolerances and that zero" }
}

pub fn too_long(refusal: TooLong, max_entries: Int, zero: Value?) -> Text {
  claim every demands: List<Measurement>, rounding: Rounding {
    if refusal.entry_count > max_entries
        and needs_entries(demands, rounding, refusal.lower_bound)
        and has_table(demands, rounding, refusal.entry_count) {
      promises.is_true_size_refusal(result.bytes, demands, rounding, max_entries, zero)
    }
  }

  room = entry_words(max_entries)
  needing = demand_names(zero)
  if refusal.lower_bound >= refusal.entry_count {
    "{no_table(zero)} fits in {room}: {needing} need {refusal.entry_count}"
  } else if refusal.lower_bound > max_entries {
    "{no_table(zero)} fits in {room}: {needing} need {refusal.lower_bound} to {refusal.entry_count}"
  } else {
    "{no_table(zero)} was found that fits in {room}: the shortest found has "
      + "{refusal.entry_count}, but a larger --beam may do better"
  }
}

pub fn out_of_reach(refusal: OutOfReach, zero: Value?) -> Text {
  claim every demands: List<Measurement>, rounding: Rounding, max_entries: Int {
    if refusal.is_true(demands, rounding, max_entries) {
      promises.is_true_guard_refusal(
        result.bytes, refusal.guard, demands, rounding, max_entries, zero,
      )
    }
  }

  if refusal.is_certain {
    "{no_table(zero)} that fits keeps a guard of {refusal.guard}: the widest is {refusal.widest}"
  } else {
    "{no_table(zero)} was found that fits and keeps a guard of {refusal.guard}: "
      + "the widest found is {refusal.widest}"
  }
}
