// Cells of ASCII text, lined up to the right. `unicode.format_table` could do this, but it claims
// nothing, so the printed table couldn't be tied to the one that was checked.

spec fn padded(cell: [u8], width: Int) -> [u8] {
  "  ".bytes + repeated_byte(' ', width - cell.size) + cell
}

// A line with just these cells, in order, and at least two spaces before each.
spec fn line_of(cells: [Text], widths: [Size]) -> [u8] {
  opaque
  range_list(0, cells.size).flat_map(at => padded(cells[at].bytes, widths.get(at) else 0))
    + "\n".bytes
}

pub spec fn is_laid_out(text: [u8], headings: [Text], rows: [List<Text>]) -> Bool {
  any widths: List<Size> {
    text == line_of(headings, widths) + rows.flat_map(row => line_of(row, widths))
  }
}

fn line(cells: [Text], widths: [Size]) -> Text {
  claim result.bytes == line_of(cells, widths)

  var text = ""
  for at, cell in cells { text.add("  " + " ".repeat(widths[at] - cell.size) + cell) }
  text + "\n"
}

pub fn columns(headings: [Text], rows: [List<Text>]) -> Text {
  claim is_laid_out(result.bytes, headings, rows)

  var widths: List<Size> = headings.map(heading => heading.size)
  for row in rows {
    for at, cell in row { widths[at] = max(widths[at], cell.size) }
  }

  var text = line(headings, widths)
  for at, row in rows {
    invariant text.bytes
      == line_of(headings, widths) + rows[..at].flat_map(done => line_of(done, widths))

    text.add(line(row, widths))
  }

  text
}
