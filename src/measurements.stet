// What the maker supplies, and the CSV that it comes in.
import csv
import ./instrument { Value }

// A raw reading, with the lowest and the highest output that are acceptable for it.
pub data Measurement { reading: Value, lowest: Value, highest: Value }
  where lowest <= highest, "the lowest output is above the highest"

Measurement is csv.Csv

pub type NoMeasurements {}

NoMeasurements is Shown {
  fn text(self) -> LogLine { "there are no measurements" }
}

pub data RepeatedColumn { name: Text }

RepeatedColumn is Shown {
  fn text(self) -> LogLine { "two columns are called {@name}" }
}

pub data BrokenCell { line: Size }

BrokenCell is Shown {
  fn text(self) -> LogLine {
    "a row has to be one line, but a quoted cell has a line break or isn't closed, on line {@line}"
  }
}

// Returns how far inside the interval `output` is. That's 0 on an edge, and negative outside.
pub fn Measurement.margin(self, output: Value) -> Int {
  claim (result >= 0) == (@lowest <= output <= @highest)

  min(output - @lowest, @highest - output)
}

pub fn Measurement.half_width(self) -> Int { (@highest - @lowest) / 2 }

// Takes `margin` off both ends of the interval. One that's too narrow for that keeps its middle.
pub fn Measurement.narrowed(self, margin: Int) -> Measurement {
  require margin >= 0
  claim result.reading == @reading
  claim @lowest <= result.lowest and result.highest <= @highest

  cut = min(margin, @half_width())
  Measurement { ..self, lowest: @lowest + cut, highest: @highest - cut }
}

// Empties the blank lines and drops the spaces around quoted cells. Lines keep their numbers.
fn tidied(text: Str) -> Text {
  var lines = ""
  for line in text.lines() {
    if not line.is_blank() { lines.add(line) }
    lines.push('\n')
  }

  csv.repair(lines, ',', csv.Leniency { trim_around_quotes: true })
}

// Other columns may share a name, but a second one of ours would be ignored with its tolerances.
fn refuse_repeated_columns(text: Str) {
  var header = csv.reader(text, ',')
  if not header.next() { fail NoMeasurements {} }
  for name in csv.column_names<Measurement>() {
    if header.row.count(cell => cell.trim() == name) > 1 { fail RepeatedColumn { name } }
  }
}

// These are Unicode's line breaks.
fn has_line_break(text: Str) -> Bool {
  text.chars.any(char => char is '\n'..='\r' | '\u{85}' | '\u{2028}' | '\u{2029}')
}

// Stray quotes, such as ditto marks, can join lines into one row that's valid CSV, and so hide the
// measurements between them. So each line has to be a row by itself.
fn refuse_broken_cells(text: Str) {
  var rows = csv.line_reader_with(csv.Options { max_row_bytes: text.size })
  for at, line in text.lines() {
    if not line.has('"') { continue }

    // This is refused later, for a better reason.
    if rows.add_line(line) is :invalid(_) { return }
    if rows.is_mid_row() { fail BrokenCell { line: at + 1 } }
    for quotes_before, part in line.split('"').list() {
      if quotes_before % 2 == 1 and has_line_break(part) { fail BrokenCell { line: at + 1 } }
    }
  }
}

pub fn parse(text: Str) -> List<Measurement> {
  claim if succeeds { result.size > 0 }

  tidy = tidied(text)
  refuse_broken_cells(tidy)
  refuse_repeated_columns(tidy)
  options = csv.Options {
    header_rules: csv.HeaderRules { duplicate_names: :first },
    max_row_bytes: tidy.size,
  }

  measurements =
    csv.decode_with<Measurement>(tidy, options, records: csv.RecordOptions { trim_cells: true })
  if measurements.is_empty() { fail NoMeasurements {} }
  measurements
}
