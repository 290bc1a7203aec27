import ./samples { Steps, walk }

fn complaint(rows: Str) -> Text {
  _ = parse("reading,lowest,highest\n{rows}") catch e { return "{e}" }
  "accepted"
}

fn read(sheet: Str) -> List<Measurement>? {
  parse(sheet) catch _ { return none }
}

test "columns are found by name, and others are ignored" {
  expect parse("highest,note,reading,lowest\r\n5,cold, -3 ,4\r\n\r\n9,,7,9\r\n") == [
    Measurement { reading: -3, lowest: 4, highest: 5 },
    Measurement { reading: 7, lowest: 9, highest: 9 },
  ]
}

test "blank lines, spaces and other columns don't get good input refused" {
  expect parse(
    each(
      "reading,lowest,highest\n1,2,3\n  \n",
      "\t\nreading,lowest,highest\n1,2,3\n",
      "reading, lowest, highest, note\n1, 2, 3, \"cold, damp\"\n",
      "reading,lowest,unit,highest,unit\n1,2,mg,3,mg\n",
    )
  ) == [Measurement { reading: 1, lowest: 2, highest: 3 }]
}

test "a bad row is refused with its line" {
  expect complaint("0,0,0\n1,5,4") == "the lowest output is above the highest, on line 3"
  expect complaint("1,2.5,4") == "lowest: must be a whole number, on line 2"
  expect complaint("1,2") == "a row has a different number of cells than the header, on line 2"
  expect complaint("1,,2") == "lowest: is empty, but must be a whole number, on line 2"
  expect complaint("1000000000000000001,0,0")
    == "reading: must be -1000000000000000000 to 1000000000000000000, on line 2"
  expect complaint("1000000000000000000,-1000000000000000000,0") == "accepted"
}

expect parse("") fails NoMeasurements {}
expect parse("reading,lowest,highest\n") fails NoMeasurements {}

// What someone may type in a column of notes. A cell that `breaks` is quoted, and reaches a line
// break before it closes.
table Note     | cell: Str           | is_csv: Bool | breaks: Bool {
  empty        | ""                  | true         | false
  word         | "cold"              | true         | false
  with_comma   | `"a, b, c, d"`      | true         | false
  with_quote   | `"5"" pan"`         | true         | false
  unquoted     | "a\u{2028}b"        | true         | false
  two_lines    | "\"a, b\nc, d\""    | true         | true
  cr_lf        | "\"a\r\nb\""        | true         | true
  lone_cr      | "\"a\rb\""          | true         | true
  separator    | "\"a\"\"\u{2028}\"" | true         | true
  ditto        | `"`                 | false        | false
  spaced_ditto | ` "`                | false        | false
  unclosed     | `"old`              | false        | false
  inches       | `5"`                | false        | false
}

type Column = Int where 0 <= it <= 3
type NoteCount = Int where 1 <= it <= 4

// A line of a sheet, which may lack its last note.
data Noted { notes: [Note; 4], is_short: Bool }

fn sheet_line(cells: [Text], column: Column, notes: [Note]) -> Text {
  (cells[..column] + notes.map(note => "{note.cell}") + cells[column..]).join(",") + "\n"
}

test "whatever the notes say, each line is one measurement or the input is refused" (
  steps: Steps,
  lines: [Noted; 11],
  column: Column,
  note_count: NoteCount,
) {
  given = walk(steps)
  var rows: List<List<Text>> = [["reading", "lowest", "highest"]]
  for one in given {
    rows.push([one.reading, one.lowest, one.highest].map(value => "{value}"))
  }

  // Each line is also tried among plain ones, and with the line that follows it.
  for first in 0..rows.size {
    for end in [first + 1, first + 2, rows.size] {
      var sheet = "", is_plain = true
      for at, cells in rows {
        noted = if first <= at < end {
          lines[at]
        } else {
          Noted { notes: [:word; 4], is_short: false }
        }

        notes = noted.notes[..if noted.is_short { note_count - 1 } else { note_count }]
        is_plain =
          is_plain and not noted.is_short and notes.all(one => one.is_csv and not one.breaks)
        sheet.add(sheet_line(cells, column, notes))
      }

      if read(sheet) is some(found) {
        expect found == given and sheet.count("\n") == found.size + 1
      } else {
        expect not is_plain
      }
    }
  }
}

test "a line break in quotes is refused at its own line, in any row and column" (
  note: Note,
  row: Column,
  column: Column,
) {
  var sheet = ""
  for at in 0..=3 {
    cells: List<Text> = if at == 0 { ["reading", "lowest", "highest"] } else { ["{at}", "0", "9"] }
    sheet.add(sheet_line(cells, column, [if at == row { note } else { :word }]))
  }

  _ = parse(sheet) catch e {
    expect (note.breaks or not note.is_csv) and "{e}".contains("on line {row + 1}")
    return
  }

  expect note.is_csv and not note.breaks
}

table Space | text: Str {
  absent    | ""
  spaces    | "  "
  tab       | "\t"
}

// How a line is typed, none of which should matter.
data Typing { blank_line_before: Space?, padding: Space, is_quoted: Bool, ends_in_cr_lf: Bool }

fn Typing.line(self, cells: [Text]) -> Text {
  ending = if @ends_in_cr_lf { "\r\n" } else { "\n" }
  quote = if @is_quoted { "\"" } else { "" }
  typed = cells.map(cell => "{@padding.text}{quote}{cell}{quote}{@padding.text}").join(",")
  blank = if @blank_line_before is some(space) { "{space.text}{ending}" } else { "" }
  blank + typed + ending
}

type OtherName = unit | note
type OtherColumns = List<(Column, OtherName)> where it.size <= 3

test "blank lines, spaces and other columns change nothing" (
  steps: Steps,
  typings: [Typing; 11],
  others: OtherColumns,
) {
  given = walk(steps)
  var names: List<Text> = ["reading", "lowest", "highest"]
  for (column, other) in others { names.insert(column, other.name) }
  var sheet = typings[0].line(names)
  for at, one in given {
    var cells = [one.reading, one.lowest, one.highest].map(value => "{value}")
    for (column, _) in others { cells.insert(column, "7") }
    sheet.add(typings[at + 1].line(cells))
  }

  expect parse(sheet) == given
}

test "a column that's needed can't come twice, since one of its tolerances would be lost" {
  name = each("reading", "lowest", "highest")
  spelling = each("{name}", " {name}", "\"{name}\"")
  expect parse("reading,lowest,highest,{spelling}\n1,2,3,2\n") fails RepeatedColumn { .. }
}

test "narrowing stops at the middle, which is two outputs if the width is odd" {
  odd = Measurement { reading: 1, lowest: -4, highest: 1 }
  expect odd.half_width() == 2
  expect odd.narrowed(1) == Measurement { reading: 1, lowest: -3, highest: 0 }
  expect odd.narrowed(each(2, 99)) == Measurement { reading: 1, lowest: -2, highest: -1 }
}
