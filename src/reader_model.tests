// A slow model of reading a whole mailing, which defines what it holds and where its first mistake
// is. The chunks and the scanner are tested against it, so it uses neither.
import ./envelopes { Insert }
import ./statements { BadLine, Height, NoStatements, Statement, parse_line, without_mark }

pub fn parse(text: [u8], inserts: [Insert]) -> List<Statement> {
  var found = List<Statement>(), scratch = List<Height>(), lines_read = 0
  lines = text.split('\n').list()
  for line in lines[..lines.size - 1] {
    lines_read += 1
    parsed = parse_line(without_mark(line), inserts, edit scratch) catch mistake {
      fail BadLine { line: lines_read, column: mistake.at + 1, problem: mistake.problem }
    }

    if take parsed is some(statement) { found.push(statement) }
  }

  if not lines[lines_read].is_empty() {
    fail BadLine { line: lines.size, column: 1, problem: :cut_short }
  }

  if found.is_empty() { fail NoStatements {} }
  found
}
