// The words and columns that the user reads.
import unicode
import ./bands { Conflict }
import ./bends { Bend }
import ./calibrate { Calibration, TooLong }
import ./instrument { Rounding }
import ./margins { Outcome }
import ./measurements { Measurement }

table rounding_words(rounding: Rounding) -> Str {
  :down    => "rounded down"
  :nearest => "rounded to the nearest, halves up"
  :up      => "rounded up"
}

fn entry_words(count: Int) -> Text { count.with_noun("entry", "entries") }

fn measurement_words(one: Measurement) -> Text {
  "reading {one.reading} ({one.lowest} to {one.highest})"
}

// Lines up the rows to the right, under their headings.
fn columns(headings: [Text], rows: [List<Text>]) -> Text {
  var all: List<List<Text>> = [headings]
  all.extend(rows)
  aligned = unicode.format_table(all, List.filled(headings.size, unicode.Align.right))
  aligned.lines().map(line => "  {line}\n").join("")
}

pub fn table_section(found: Calibration, max_entries: Int) -> Text {
  lookup = found.lookup
  verdict = if found.is_shortest() {
    "No shorter table exists."
  } else {
    "A larger --beam may find a shorter table. None has fewer than {found.lower_bound} entries."
  }

  rows = lookup.entries.map(entry => ["{entry.reading}", "{entry.output}"].list())
  "Table: {entry_words(lookup.entries.size)} (room for {max_entries}), "
    + "{rounding_words(lookup.rounding)}\n"
    + columns(["reading", "output"], rows)
    + "{verdict}\n"
}

pub fn margins_section(outcomes: [Outcome]) -> Text {
  rows = outcomes.map(outcome => {
    one = outcome.measurement
    [one.reading, one.lowest, outcome.output, one.highest, outcome.margin()].map(cell => "{cell}")
  })

  "Tightest margins\n" + columns(["reading", "lowest", "output", "highest", "margin"], rows)
}

fn bend_lines(bend: Bend, is_shortest: Bool) -> Text {
  (needed, alternative) = match bend.cause {
    :obstacle(three) => {
      limit = if three.middle.lowest > three.straight.high {
        "at most {three.straight.high}"
      } else {
        "at least {three.straight.low}"
      }

      outer = "{measurement_words(three.left)} and {measurement_words(three.right)}"
      (three.middle, "any segment through {outer} gives {limit}")
    }
    :miss(outcome) => {
      // A miss only shows that this table needs the entry. One with other corners might not.
      doubt = if is_shortest { "" } else { ". A shorter table may not need this bend" }
      (outcome.measurement, "without this entry the table gives {outcome.output}{doubt}")
    }
  }

  "  At {bend.entry.reading}: reading {needed.reading} needs {needed.lowest} to {needed.highest}, but\n"
    + "    {alternative}.\n"
}

pub fn bends_section(found: [Bend], is_shortest: Bool) -> Text {
  if found.is_empty() { return "Bends\n  None.\n" }
  "Bends\n" + found.map(bend => bend_lines(bend, is_shortest)).join("")
}

pub fn conflict(found: Conflict) -> Text {
  harm = if found.earlier.reading == found.later.reading {
    "no output is inside both"
  } else {
    "the output would have to fall between"
  }

  "no table exists: {harm} {measurement_words(found.earlier)} and {measurement_words(found.later)}"
}

pub fn too_long(refusal: TooLong, max_entries: Int) -> Text {
  room = entry_words(max_entries)
  if refusal.lower_bound >= refusal.entry_count {
    "no table fits in {room}: these tolerances need {refusal.entry_count}"
  } else if refusal.lower_bound > max_entries {
    "no table fits in {room}: these tolerances need {refusal.lower_bound} to {refusal.entry_count}"
  } else {
    "no table was found that fits in {room}: the shortest found has {refusal.entry_count}, "
      + "but a larger --beam may do better"
  }
}
