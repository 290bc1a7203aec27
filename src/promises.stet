// When the printed words are true. main claims these of what it writes, for the measurements and
// the options that the user gave.
import ./columns { is_laid_out }
import ./guards { Request }
import ./instrument { Entry, Rounding, Table, Value }
import ./measurements { Measurement }
import ./rules { and_zero, can_keep, has_table, is_good, is_too_few, needs_entries }
import ./sizes { Choice, Comparison }

pub spec fn count_of_entries(count: Int) -> [u8] {
  decimal_with_commas(count) + if count == 1 { " entry".bytes } else { " entries".bytes }
}

pub spec fn title(lookup: Table, max_entries: Int) -> [u8] {
  rounding = match lookup.rounding {
    :down => "down"
    :nearest => "to the nearest, halves up"
    :up => "up"
  }

  "Table: ".bytes
    + count_of_entries(lookup.entries.size)
    + " (room for {max_entries}), rounded {rounding}\n".bytes
}

// Says that the text has a line of headings, a line for each entry in order, and nothing else.
pub spec fn lists_entries(text: [u8], entries: [Entry]) -> Bool {
  any rows: List<List<Text>> {
    is_laid_out(text, ["reading", "output"], rows)
      and rows.size == entries.size
      and every at, entry in entries { rows[at] == ["{entry.reading}", "{entry.output}"] }
  }
}

// Only the words that mention the zero may leave out the tables that don't hold it.
pub spec fn is_true_verdict(
  text: [u8],
  lookup: Table,
  measurements: [Measurement],
  zero: Value?,
) -> Bool {
  opaque
  is_true_of_all(text, lookup, measurements)
    or (zero is not none and is_true_of_held(text, lookup, and_zero(measurements, zero)))
}

spec fn is_true_of_held(text: [u8], lookup: Table, demands: [Measurement]) -> Bool {
  (text == "No shorter table holds the zero.\n".bytes
      and needs_entries(demands, lookup.rounding, lookup.entries.size))
    or any fewest: Int {
      text
          == "A larger --beam may find a shorter table. None that holds the zero has fewer than {fewest} entries.\n".bytes
        and needs_entries(demands, lookup.rounding, fewest)
    }
}

spec fn is_true_of_all(text: [u8], lookup: Table, measurements: [Measurement]) -> Bool {
  (text == "No shorter table exists.\n".bytes
      and needs_entries(measurements, lookup.rounding, lookup.entries.size))
    or any fewest: Int {
      text
          == "A larger --beam may find a shorter table. None has fewer than {fewest} entries.\n".bytes
        and needs_entries(measurements, lookup.rounding, fewest)
    }
}

// Says that the text begins with this table, and then says something true about shorter ones.
pub spec fn shows_table(
  text: [u8],
  lookup: Table,
  max_entries: Int,
  measurements: [Measurement],
  zero: Value?,
) -> Bool {
  any listing: Text, verdict: Text {
    (title(lookup, max_entries) + listing.bytes + verdict.bytes).is_prefix_of(text)
      and lists_entries(listing.bytes, lookup.entries)
      and is_true_verdict(verdict.bytes, lookup, measurements, zero)
  }
}

pub spec fn is_true_of_shorter(
  text: [u8],
  lookup: Table,
  guard: Int,
  measurements: [Measurement],
  zero: Value?,
) -> Bool {
  opaque
  text == "A shorter table may keep a guard of {guard}.\n".bytes
    or (text == "No shorter table keeps a guard of {guard}.\n".bytes
      and is_too_few(measurements, lookup.rounding, guard, lookup.entries.size - 1))
    or (text == "No shorter table holds the zero and keeps a guard of {guard}.\n".bytes
      and zero is not none
      and is_too_few(and_zero(measurements, zero), lookup.rounding, guard, lookup.entries.size - 1))
}

pub spec fn is_true_of_wider(
  text: [u8],
  request: Request,
  guard: Int,
  measurements: [Measurement],
  rounding: Rounding,
  max_entries: Int,
  zero: Value?,
) -> Bool {
  opaque
  if request is :at_least(asked) { return guard == asked and text.is_empty() }
  text == "A wider guard may fit.\n".bytes
    or (text == "No wider guard fits.\n".bytes
      and is_too_few(measurements, rounding, guard + 1, max_entries))
    or (text == "No table that fits holds the zero and keeps a wider guard.\n".bytes
      and zero is not none
      and is_too_few(and_zero(measurements, zero), rounding, guard + 1, max_entries))
}

// Says that the text begins with this table, and then says true things about its guard.
pub spec fn shows_guarded_table(
  text: [u8],
  lookup: Table,
  guard: Int,
  request: Request,
  max_entries: Int,
  measurements: [Measurement],
  zero: Value?,
) -> Bool {
  any listing: Text, shorter: Text, wider: Text {
    (title(lookup, max_entries) + listing.bytes + shorter.bytes + wider.bytes).is_prefix_of(text)
      and lists_entries(listing.bytes, lookup.entries)
      and is_true_of_shorter(shorter.bytes, lookup, guard, measurements, zero)
      and is_true_of_wider(
        wider.bytes, request, guard, measurements, lookup.rounding, max_entries, zero,
      )
  }
}

pub spec fn lists_choices(text: [u8], choices: [Choice]) -> Bool {
  any rows: List<List<Text>> {
    is_laid_out(text, ["entries", "guard"], rows)
      and rows.size == choices.size
      and every at, choice in choices { rows[at] == ["{choice.entry_count}", "{choice.guard}"] }
  }
}

// Says that the text is the section for these choices, with a warning unless they're certain.
pub spec fn shows_sizes(text: [u8], comparison: Comparison) -> Bool {
  doubt = if comparison.is_certain { "" } else { "Other tables may do better.\n" }
  any listing: Text {
    text == "What each size buys\n".bytes + listing.bytes + doubt.bytes
      and lists_choices(listing.bytes, comparison.choices)
  }
}

// A refusal is about the tables that hold the zero, and begins by saying so. Its `demands` are
// the measurements and the zero together.
pub spec fn no_table(zero: Value?) -> [u8] {
  opaque
  if zero is some(reading) {
    "no table with zero at reading {reading}".bytes
  } else {
    "no table".bytes
  }
}

pub spec fn demand_names(zero: Value?) -> [u8] {
  opaque
  if zero is none { "these tolerances".bytes } else { "these tolerances and that zero".bytes }
}

// Says that the message refuses this guard, and offers a narrower one that can be had.
pub spec fn is_true_guard_refusal(
  message: [u8],
  guard: Int,
  demands: [Measurement],
  rounding: Rounding,
  max_entries: Int,
  zero: Value?,
) -> Bool {
  any widest: Int, count: Int {
    widest < guard
      and count <= max_entries
      and can_keep(demands, rounding, widest, count)
      and ((message
            == no_table(zero) + " that fits keeps a guard of {guard}: the widest is {widest}".bytes
          and is_too_few(demands, rounding, widest + 1, max_entries))
        or message
          == no_table(zero)
            + " was found that fits and keeps a guard of {guard}: the widest found is {widest}".bytes)
  }
}

// Says that the message is one of the three about the size limit, and that its numbers are true.
pub spec fn is_true_size_refusal(
  message: [u8],
  demands: [Measurement],
  rounding: Rounding,
  max_entries: Int,
  zero: Value?,
) -> Bool {
  room = count_of_entries(max_entries)
  none_fits =
    no_table(zero) + " fits in ".bytes + room + ": ".bytes + demand_names(zero) + " need ".bytes
  none_was_found =
    no_table(zero) + " was found that fits in ".bytes + room + ": the shortest found has ".bytes
  any enough: Int {
    enough > max_entries
      and has_table(demands, rounding, enough)
      and ((message == none_fits + "{enough}".bytes and needs_entries(demands, rounding, enough))
        or message == none_was_found + "{enough}, but a larger --beam may do better".bytes
        or any fewest: Int {
          message == none_fits + "{fewest} to {enough}".bytes
            and fewest > max_entries
            and needs_entries(demands, rounding, fewest)
        })
  }
}

pub spec fn is_true_refusal(
  message: [u8],
  demands: [Measurement],
  rounding: Rounding,
  max_entries: Int,
  zero: Value?,
) -> Bool {
  is_true_size_refusal(message, demands, rounding, max_entries, zero)
    or ((no_table(zero) + " exists: ".bytes).is_prefix_of(message)
      and every lookup: Table { not is_good(lookup, demands) })
}
