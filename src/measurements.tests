fn complaint(rows: Str) -> Text {
  _ = parse("reading,lowest,highest\n{rows}") catch e { return "{e}" }
  "accepted"
}

test "columns are found by name, and others are ignored" {
  expect parse("highest,note,reading,lowest\r\n5,cold, -3 ,4\r\n\r\n9,,7,9\r\n") == [
    Measurement { reading: -3, lowest: 4, highest: 5 },
    Measurement { reading: 7, lowest: 9, highest: 9 },
  ]
}

test "a bad row is refused with its line" {
  expect complaint("0,0,0\n1,5,4") == "the lowest output is above the highest, on line 3"
  expect complaint("1,2.5,4") == "lowest: must be a whole number, on line 2"
  expect complaint("1,2") == "a row has a different number of cells than the header, on line 2"
  expect complaint("1,,2") == "lowest: is empty, but must be a whole number, on line 2"
  expect complaint("1000000000000000001,0,0")
    == "reading: must be -1000000000000000000 to 1000000000000000000, on line 2"
  expect complaint("1000000000000000000,-1000000000000000000,0") == "accepted"
}

expect parse("") fails NoMeasurements {}
expect parse("reading,lowest,highest\n") fails NoMeasurements {}
