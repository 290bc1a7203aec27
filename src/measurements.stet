// What the maker supplies, and the CSV that it comes in.
import csv
import ./instrument { Value }

// A raw reading, with the lowest and the highest output that are acceptable for it.
pub data Measurement { reading: Value, lowest: Value, highest: Value }
  where lowest <= highest, "the lowest output is above the highest"

Measurement is csv.Csv

pub type NoMeasurements {}

NoMeasurements is Shown {
  fn text(self) -> LogLine { "there are no measurements" }
}

pub data RepeatedColumn { name: Text }

RepeatedColumn is Shown {
  fn text(self) -> LogLine { "two columns are called {@name}" }
}

pub data HiddenRow { line: Size }

HiddenRow is Shown {
  fn text(self) -> LogLine {
    "a quoted cell runs over several lines and may hide a row, on line {@line}"
  }
}

// Returns how far inside the interval `output` is. That's 0 on an edge, and negative outside.
pub fn Measurement.margin(self, output: Value) -> Int {
  claim (result >= 0) == (@lowest <= output <= @highest)

  min(output - @lowest, @highest - output)
}

pub fn Measurement.half_width(self) -> Int { (@highest - @lowest) / 2 }

// Takes `margin` off both ends of the interval. One that's too narrow for that keeps its middle.
pub fn Measurement.narrowed(self, margin: Int) -> Measurement {
  require margin >= 0
  claim result.reading == @reading
  claim @lowest <= result.lowest and result.highest <= @highest

  cut = min(margin, @half_width())
  Measurement { ..self, lowest: @lowest + cut, highest: @highest - cut }
}

// Empties the blank lines and drops the spaces around quoted cells. Lines keep their numbers.
fn tidied(text: Str) -> Text {
  var lines = ""
  for line in text.lines() {
    if not line.is_blank() { lines.add(line) }
    lines.push('\n')
  }

  csv.repair(lines, ',', csv.Leniency { trim_around_quotes: true })
}

// Other columns may share a name, but a second one of ours would be ignored with its tolerances.
fn refuse_repeated_columns(text: Str) {
  var header = csv.reader(text, ',')
  if not header.next() { fail NoMeasurements {} }
  for name in csv.column_names<Measurement>() {
    if header.row.count(cell => cell.trim() == name) > 1 { fail RepeatedColumn { name } }
  }
}

// Two stray quotes in a column, such as ditto marks, join their rows into one that's valid CSV. The
// cell between them then has a line break, and the commas of a whole row.
fn refuse_hidden_rows(text: Str) {
  var rows = csv.reader(text, ',')
  while rows.next() {
    if rows.row.any(cell => cell.has('\n') and cell.count(",") >= rows.row.size - 1) {
      fail HiddenRow { line: rows.line }
    }
  }
}

pub fn parse(text: Str) -> List<Measurement> {
  claim if succeeds { result.size > 0 }

  tidy = tidied(text)
  refuse_repeated_columns(tidy)
  options = csv.Options {
    header_rules: csv.HeaderRules { duplicate_names: :first },
    max_row_bytes: tidy.size,
  }

  measurements =
    csv.decode_with<Measurement>(tidy, options, records: csv.RecordOptions { trim_cells: true })
  refuse_hidden_rows(tidy)
  if measurements.is_empty() { fail NoMeasurements {} }
  measurements
}
