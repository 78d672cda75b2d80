import sim
import unicode
import ./mailing { Mailing }
import ./reader_model
import ./samples

const notices: List<Insert> = samples.tagged_notices(["overdraft", "loan"])

test "a line has an id, tags and sections" {
  expect reader_model.parse("A-1 +loan | 90: 45 80 = 60 | 70: 30|50:=20\n", notices) == [
    Statement {
      id: "A-1",
      tags: [1],
      sections: [
        Section { heading: 90, entries: [45, 80], total: 60 },
        Section { heading: 70, entries: [30] },
        Section { heading: 50, entries: [], total: 20 },
      ],
    },
  ]
}

test "comments, blank lines, CR LF and a byte-order mark are passed over" {
  text = "\u{feff}# January\r\n\r\n  Zoë\t| 1: 30000\r\n#7 | 1: 1\n"
  expect reader_model.parse(text, notices).map(statement => statement.id) == ["Zoë", "#7"]
}

test "only one byte-order mark is passed over, and only at the very start of a line" {
  line = each("a +loan | 90: 45 45 = 60 | 9: 9\r", " a\t| 9: 9 ", "# January", "")
  at = each(0..line.size + 1)
  skipped = if at == 0 { "\u{feff}" } else { each("", "\u{feff}") }

  // The first line teaches the vector reader the tags.
  text = "{line}\n{skipped}{line[..at]}\u{feff}{line[at..]}\n"
  column = at + 1
  expect reader_model.parse(text, notices) fails BadLine { line: 2, column, problem: :stray_mark }
  expect samples.scanned(Mailing.in_memory(text.bytes, each(1, 1000)), notices) fails BadLine {
    line: 2,
    column,
    problem: :stray_mark,
  }
}

test "a mistake is reported with its line and column, wherever the pieces are cut" {
  (line, column, problem) = each(
    ("| 9: 1", 1, Problem.bad_id),
    ("+loan | 9: 1", 1, Problem.bad_id),
    ("a\u{1b} | 9: 1", 1, Problem.bad_id),
    ("a +lone | 9: 1", 4, Problem.unknown_insert),
    ("a", 2, Problem.no_section),
    ("a loan | 9: 1", 3, Problem.no_section),
    ("a | 9: 1 = 2 3", 14, Problem.no_section),
    ("a | 9 1", 7, Problem.no_colon),
    ("a | 9: 0", 8, Problem.bad_height),
    ("a | 9: 30001", 8, Problem.bad_height),
    ("a | 9: 99999999999999999999", 8, Problem.bad_height),
    ("a | 9: 4.5", 9, Problem.bad_height),
    ("a | 9: 1 =", 11, Problem.bad_height),
    ("a | 9: | 9: 1", 3, Problem.empty_section),
  )
  text = "ok | 9: 1\n\n{line}\nalso wrong\n"
  expect reader_model.parse(text, notices) fails BadLine { line: 3, column, problem }
  expect samples.scanned(Mailing.in_memory(text.bytes, each(1, 12, 1000)), notices) fails BadLine {
    line: 3,
    column,
    problem,
  }
}

test "a mailing reads back as it was written" (bodies: List<List<Section>>, piece_bytes: u8) {
  var all = List<Statement>()
  for number, sections in bodies {
    if sections.size > 0 { all.push(Statement { id: "s{number}", sections }) }
  }

  text = samples.written(all, notices)
  mailing = Mailing.in_memory(text.bytes, Int(piece_bytes) + 1)
  if all.is_empty() {
    expect reader_model.parse(text, notices) fails NoStatements {}
    expect samples.scanned(mailing, notices) fails NoStatements {}
    return
  }

  expect reader_model.parse(text, notices) == all
  expect samples.scanned(mailing, notices) == all.map(samples.flat)
}

test "a damaged line is read or refused" (position: u8, new_byte: u8?) {
  var text = copy "A-1 +loan | 90: 45 80 = 60 | 70: 30".bytes
  at = Int(position) % text.size
  if new_byte is some(byte) { text[at] = byte } else { text.truncate(at) }
  text.push('\n')
  if text == "\n" {
    expect reader_model.parse(text, notices) fails NoStatements {}
    return
  }

  _ = reader_model.parse(text, notices) catch BadLine(bad) {
    expect 1 <= bad.line <= 2 and 1 <= bad.column <= text.size + 1
  }
}

test "no statement is passed over, whatever is around it and however lines end" (_run: u16) {
  ending = sim.one_of(["\r\n", "\r\n", "\r", "\u{85}", "\u{2028}", "\u{2029}"])
  endings = [ending, sim.one_of([ending, "\n"])]
  var text = "", ids = List<Text>()
  for _ in 0..Sim.below(6) {
    text.add(sim.one_of(["", " ", "\t"]))
    if Sim.below(2) == 0 {
      text.add(sim.one_of(["", "#", "# January", "#\tid | 9: 9"]))
    } else {
      id = sim.one_of(["a", "#", "#7", "##", "a#"])
      text.add(id + if id == "#" { "| 9: 9" } else { sim.one_of([" | 9: 9", "| 9: 9"]) })
      ids.push(id)
    }

    text.add(sim.one_of(endings))
  }

  text.add("\n")
  found = samples.scanned(Mailing.in_memory(text.bytes, 1 + Sim.below(40)), notices) catch _ {
    // A mailing with statements may only be refused for an ending that isn't LF or CR LF.
    expect ids.is_empty() or text.replace("\r\n", "\n").contains(ending)
    return
  }

  expect found.map(statement => statement.id) == ids and not ids.is_empty()
}

test "a tag is read or its line is refused, however it's spaced" (_run: u16) {
  inserts = samples.tagged_notices(["overdraft", "draft", "é", "c++", "a+b"])
  id = sim.one_of([
    "A-1", "Zoë", "#7", "=7", "b+", "overdraft", "a+Draft", "a+drafts", "a+draft@example.com",
  ])
  indent = sim.one_of(["", "", " \t"])
  var head = "7".repeat(sim.one_of([0, 0, 50 + Sim.below(15)])) + id
  tags = List.filled_by(Sim.below(3), _ => Size(Sim.below(inserts.size)))
  joined = Sim.below(tags.size + 1)
  for tag in tags[..joined] { head.add("+{inserts[tag].name}") }

  // The first line teaches the vector reader what follows the id.
  rest = tags[joined..].map(tag => " +{inserts[tag].name}").join("")
    + sim.one_of(["", " ", "\t"])
    + "| 90: 45 45\n"
  mailing = Mailing.in_memory("first{rest}{indent}{head}{rest}".bytes)
  if joined > 0 {
    column = indent.size + 1
    expect samples.scanned(mailing, inserts) fails BadLine { line: 2, column, .. }
  } else {
    found = samples.scanned(mailing, inserts)[1]
    expect found.id == head and Set.of(found.tags) == Set.of(tags)
  }
}

// The spaces come from Unicode's own table, and this goes well past the last of them.
test "an id can have any printable character but a space, wherever it is" {
  pattern = each("A-1_+overdraft_", "_Zoë", "A_1", "#_")
  for code in 0x80..0x3100 {
    char = Char.of(u32(code)) else panic("it's below the surrogates")
    id = pattern.replace("_", "{char}")

    // The first line teaches the vector reader what follows the id.
    mailing = Mailing.in_memory("first +loan | 9: 9\n{id} +loan | 9: 9\n".bytes)
    is_space = unicode.trim("{char}").is_empty() and code != 0x85  // That's a control character.
    found = samples.scanned(mailing, notices) catch BadLine(bad) {
      expect bad.line == 2 and bad.problem.message().contains("unusual space") == is_space
      expect is_space or char.is_unsafe_to_print()
      continue
    }

    expect not is_space and found[1].id == id
  }
}
