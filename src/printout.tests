// Reads the program's output back, for the tests that check it.
import ./instrument { Entry }

pub data Printout {
  entries: List<Entry>,
  statements: List<Text>,  // the lines under the table
  margins_section: Text,
  bends_section: Text,
  sizes_section: Text?,
}

pub fn Printout.new(output: Str) -> Printout {
  sections = output.split_text("\n\n").list()
  expect 3 <= sections.size <= 4

  lines = sections[0].lines()
  size = numbers_in(lines[0])[0]
  rows = lines[2..2 + size].map(numbers_in)
  Printout {
    entries: rows.map(row => Entry { reading: row[0], output: row[1] }),
    statements: lines[2 + size..].map(line => "{line}"),
    margins_section: sections[1],
    bends_section: sections[2],
    sizes_section: sections.get(3),
  }
}

const punctuation = ascii_set("():,.")

pub fn numbers_in(line: Str) -> List<Int> {
  line.words().filter_map(word => word.trim_chars(punctuation).to_int())
}
