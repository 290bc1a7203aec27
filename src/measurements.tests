import ./samples { Steps, walk }

fn complaint(rows: Str) -> Text {
  _ = parse("reading,lowest,highest\n{rows}") catch e { return "{e}" }
  "accepted"
}

test "columns are found by name, and others are ignored" {
  expect parse("highest,note,reading,lowest\r\n5,cold, -3 ,4\r\n\r\n9,,7,9\r\n") == [
    Measurement { reading: -3, lowest: 4, highest: 5 },
    Measurement { reading: 7, lowest: 9, highest: 9 },
  ]
}

test "blank lines, spaces and other columns don't get good input refused" {
  expect parse(
    each(
      "reading,lowest,highest\n1,2,3\n  \n",
      "\t\nreading,lowest,highest\n1,2,3\n",
      "reading, lowest, highest, note\n1, 2, 3, \"cold, damp\"\n",
      "reading,lowest,unit,highest,unit\n1,2,mg,3,mg\n",
    )
  ) == [Measurement { reading: 1, lowest: 2, highest: 3 }]
}

test "a bad row is refused with its line" {
  expect complaint("0,0,0\n1,5,4") == "the lowest output is above the highest, on line 3"
  expect complaint("1,2.5,4") == "lowest: must be a whole number, on line 2"
  expect complaint("1,2") == "a row has a different number of cells than the header, on line 2"
  expect complaint("1,,2") == "lowest: is empty, but must be a whole number, on line 2"
  expect complaint("1000000000000000001,0,0")
    == "reading: must be -1000000000000000000 to 1000000000000000000, on line 2"
  expect complaint("1000000000000000000,-1000000000000000000,0") == "accepted"
}

expect parse("") fails NoMeasurements {}
expect parse("reading,lowest,highest\n") fails NoMeasurements {}

// What someone may type in a column of notes.
table Note     | cell: Str        | is_csv: Bool {
  empty        | ""               | true
  word         | "cold"           | true
  with_comma   | `"a, b, c, d"`   | true
  two_lines    | "\"a, b\nc, d\"" | true
  ditto        | `"`              | false
  spaced_ditto | ` "`             | false
  unclosed     | `"old`           | false
  inches       | `5"`             | false
}

type Column = Int where 0 <= it <= 3

fn sheet_line(take cells: List<Text>, column: Column, note: Note) -> Text {
  cells.insert(column, note.cell)
  cells.join(",") + "\n"
}

test "whatever the notes say, every measurement is read or the input is refused" (
  steps: Steps,
  notes: [Note; 11],
  column: Column,
) {
  given = walk(steps)
  var sheet = sheet_line(["reading", "lowest", "highest"], column, notes[0])
  for at, one in given {
    cells = [one.reading, one.lowest, one.highest].map(value => "{value}")
    sheet.add(sheet_line(cells, column, notes[at + 1]))
  }

  found = parse(sheet) catch _ {
    expect notes[..=given.size].any(note => not note.is_csv)
    return
  }

  expect found == given
}

table Space | text: Str {
  absent    | ""
  spaces    | "  "
  tab       | "\t"
}

// How a line is typed, none of which should matter.
data Typing { blank_line_before: Space?, padding: Space, is_quoted: Bool, ends_in_cr_lf: Bool }

fn Typing.line(self, cells: [Text]) -> Text {
  ending = if @ends_in_cr_lf { "\r\n" } else { "\n" }
  quote = if @is_quoted { "\"" } else { "" }
  typed = cells.map(cell => "{@padding.text}{quote}{cell}{quote}{@padding.text}").join(",")
  blank = if @blank_line_before is some(space) { "{space.text}{ending}" } else { "" }
  blank + typed + ending
}

type OtherName = unit | note
type OtherColumns = List<(Column, OtherName)> where it.size <= 3

test "blank lines, spaces and other columns change nothing" (
  steps: Steps,
  typings: [Typing; 11],
  others: OtherColumns,
) {
  given = walk(steps)
  var names: List<Text> = ["reading", "lowest", "highest"]
  for (column, other) in others { names.insert(column, other.name) }
  var sheet = typings[0].line(names)
  for at, one in given {
    var cells = [one.reading, one.lowest, one.highest].map(value => "{value}")
    for (column, _) in others { cells.insert(column, "7") }
    sheet.add(typings[at + 1].line(cells))
  }

  expect parse(sheet) == given
}

test "a column that's needed can't come twice, since one of its tolerances would be lost" {
  name = each("reading", "lowest", "highest")
  spelling = each("{name}", " {name}", "\"{name}\"")
  expect parse("reading,lowest,highest,{spelling}\n1,2,3,2\n") fails RepeatedColumn { .. }
}

test "narrowing stops at the middle, which is two outputs if the width is odd" {
  odd = Measurement { reading: 1, lowest: -4, highest: 1 }
  expect odd.half_width() == 2
  expect odd.narrowed(1) == Measurement { reading: 1, lowest: -3, highest: 0 }
  expect odd.narrowed(each(2, 99)) == Measurement { reading: 1, lowest: -2, highest: -1 }
}
