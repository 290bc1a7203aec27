// What the maker supplies, and the CSV that it comes in.
import csv
import ./instrument { Value }

// A raw reading, with the lowest and the highest output that are acceptable for it.
pub data Measurement { reading: Value, lowest: Value, highest: Value }
  where lowest <= highest, "the lowest output is above the highest"

Measurement is csv.Csv

pub type NoMeasurements {}

NoMeasurements is Shown {
  fn text(self) -> LogLine { "there are no measurements" }
}

pub data HiddenRow { line: Size }

HiddenRow is Shown {
  fn text(self) -> LogLine {
    "a quoted cell runs over several lines and may hide a row, on line {@line}"
  }
}

// Returns how far inside the interval `output` is. That's 0 on an edge, and negative outside.
pub fn Measurement.margin(self, output: Value) -> Int {
  claim (result >= 0) == (@lowest <= output <= @highest)

  min(output - @lowest, @highest - output)
}

// Two stray quotes in a column, such as ditto marks, join their rows into one that's valid CSV. The
// cell between them then has a line break, and the commas of a whole row.
fn refuse_hidden_rows(text: Str) {
  var rows = csv.reader(text, ',')
  while rows.next() {
    if rows.row.any(cell => cell.has('\n') and cell.count(",") >= rows.row.size - 1) {
      fail HiddenRow { line: rows.line }
    }
  }
}

pub fn parse(text: Str) -> List<Measurement> {
  claim if succeeds { result.size > 0 }

  if text.is_blank() { fail NoMeasurements {} }
  measurements = csv.decode<Measurement>(text, ',', csv.RecordOptions { trim_cells: true })
  refuse_hidden_rows(text)
  if measurements.is_empty() { fail NoMeasurements {} }
  measurements
}
