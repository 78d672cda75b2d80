import sim
import ./reader_model
import ./samples

// Returns each line's rows, if they're usual. The margins are full of what could be mistaken for
// more.
fn read_lines(lines: [Text]) -> List<List<u16>?> {
  outside = "|\n=9".repeat(margin / 4)
  text = concat([outside, lines.join("\n"), "\n", outside])
  var heights = Heights(:rows), start: Size = margin
  heights.read(text, margin, text.size - margin)
  expect heights.line_count == lines.size

  var found = List<List<u16>?>()
  for end in heights.line_ends[..lines.size] {
    rows = heights.usual_rows(text, start + text[start..end].find_or_end('|'), end)
    found.push(rows.map(((first, last)) => copy heights.rows[first..last]))
    start = end + 1
  }

  found
}

fn expect_plain_rows(lines: [Text]) {
  for at, found in read_lines(lines) {
    if found is some(rows) {
      expect rows == samples.flat(reader_model.parse("{lines[at]}\n", [])[0]).rows
    }
  }
}

test "usual sections are read with vectors, wherever they fall in a block" {
  sections = " | 9: 10 205 9999 = 1000 | 1234: = 5 | 70: 42 8{each("", "\r")}"
  rows: List<u16> = [9 | mark, 10, 205, 9999, 1000 | mark, 1234 | mark, 5 | mark, 70 | mark, 42, 8]
  line = "A-1".pad_end(block_bytes + 1 - sections.size, '7') + sections
  expect read_lines(List.filled(block_bytes, line)).all(found => found == rows)
}

test "no damage to one byte is taken for usual, unless the model agrees" {
  line = "a=1| 9: 10 9999 = 1000 | 1234: = 5 | 70: 42 8765"
  at = each(4..=line.size)
  var lines: List<Text> = [line[..at]]
  for byte in ["", "0", "7", " ", "|", ":", "=", "\r", "\t", "x"] {
    lines.push(line[..at] + byte + line[at..])
    lines.push(line[..at] + byte + line[min(at + 1, line.size)..])
  }

  expect_plain_rows(lines)
}

test "nor is any jumble of a section's parts" (_run: u16) {
  parts = [
    " | 9:", " | 1234:", " 5", " 45", " 9999", " = 7", " = 1000", " |", " =", ":", " ", "0", "1",
  ]
  expect_plain_rows(List.filled_by(40, _ => {
    sim.one_of(["a", "7", "=", "a=1"])
      + sim.one_of([" | 1:", "| 1:", " |"])
      + List.filled_by(Sim.below(6), _ => copy sim.one_of(parts)).join("")
  }))
}
