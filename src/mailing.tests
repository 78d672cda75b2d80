import sim
import system { FakeDisk }
import ./reader_model
import ./samples

const notices: List<Insert> = samples.tagged_notices(["overdraft", "loan"])

test "each line is read once, wherever the chunks are cut" {
  text = each("\u{feff}", "")
    + "a | 1: 2\r\n# January\n\n  Zoë +loan\t| 1: 30000\nb | 3: = 4"
    + each("\n", "\n\n")
  expected = reader_model.parse(text, notices).map(samples.flat)
  mailing = Mailing.in_memory(text.bytes, each(1..60))
  expect samples.scanned(mailing, notices) == expected
}

test "a byte-order mark in front of any line changes nothing that's read" (_run: u16) {
  lines = List.filled_by(1 + Sim.below(6), _ => sim.one_of([
    "a | 90: 45 45", "b | 90: 45 80\r", "  Zoë +loan | 1: 2", "# January", "", "\r", "c | 9: 0",
  ]))
  text = lines.map(line => sim.one_of(["", "\u{feff}"]) + line).join("\n") + "\n"
  mailing = Mailing.in_memory(text.bytes, 1 + Sim.below(60))
  unmarked = reader_model.parse(lines.join("\n") + "\n", notices) catch e {
    match e {
      BadLine { line, column, problem } => {
        expect reader_model.parse(text, notices) fails BadLine { line, column, problem }
        expect samples.scanned(mailing, notices) fails BadLine { line, column, problem }
      }
      NoStatements(_) => {
        expect reader_model.parse(text, notices) fails NoStatements {}
        expect samples.scanned(mailing, notices) fails NoStatements {}
      }
    }

    return
  }

  expect reader_model.parse(text, notices) == unmarked
  expect samples.scanned(mailing, notices) == unmarked.map(samples.flat)
  expect mailing.select(notices, _ => true) == unmarked

  positions = mailing.fold(
    notices,
    () => List<Size>(),
    (edit found, scan) => found.append(scan.lines.map(line => scan.position(line))),
    (take found) => found,
  )
  expect positions.flatten().sorted().map(at => mailing.id_at(at)) == unmarked.map(each => each.id)
}

test "a line can be longer than many chunks" {
  text = "a | 1: 2\nb | 1:{" 45".repeat(7000)}\nc | 3: 4\n"
  expect samples.scanned(Mailing.in_memory(text.bytes, 2000), notices)
    == reader_model.parse(text, notices).map(samples.flat)
}

test "statements with one id are found in order" {
  mailing = Mailing.in_memory("a | 1: 1\nab | 2: 2\n a | 3: 3\n".bytes, each(1, 100))
  found = mailing.select(notices, id => id == "a")
  expect found.map(statement => statement.sections[0].heading) == [1, 3]
}

test "ids are found by their positions, in order" {
  mailing = Mailing.in_memory("b | 1: 1\nc | 2: 2\n\u{feff} a | 3: 3\nb|4:4\n".bytes, each(1..40))
  expect mailing.ids_at(notices, [0, 21, 31]).join("") == "b\na\nb\n"
}

test "cores that read at once lose no line, and report the first mistake" {
  good = "a | 1: 1\nb | 2: 2\nc | 3: 3\n"
  simulate(() => {
    expect samples.scanned(Mailing.in_memory(good.bytes, 9), notices).map(each => each.id)
      == ["a", "b", "c"]
    expect samples.scanned(
      Mailing.in_memory("{good}d | 0: 0\ne | 0: 0\nf".bytes, 9),
      notices,
    ) fails BadLine { line: 4, column: 5, problem: :bad_height }
  })
}

test "a file that changes once it's open is refused"
    with Fs, Disk, FileInfo, FileControl = FakeDisk.new() {
  io.save("mailing", "a | 1: 1\nb | 2: 2\n")
  file = io.open("mailing")
  stat = file.stat()
  mailing = Mailing.in_file(file, stat)
  expect samples.scanned(mailing, notices).size == 2

  io.open_to_write("mailing").resize(each(9, 30))
  expect samples.scanned(mailing, notices) fails io.Error { reason: :changed, .. }
}

test "wherever a mailing is cut, only whole statements are read from it" (_run: u16) {
  all = List.filled_by(1 + Sim.below(4), _ => samples.any_statement(3))
  whole = all
    .map(statement => {
      sim.one_of(["", "\u{feff}", " "])
        + samples.written([statement], notices).replace("\n", sim.one_of(["\n", "\r\n"]))
        + sim.one_of(["", "", "# Zoë\n", "  \n", "\n"])
    })
    .join("")

  chunk_bytes = 1 + Sim.below(whole.size)
  for size in 1..=whole.size {
    text = whole.bytes[..size]
    mailing = Mailing.in_memory(text, chunk_bytes)
    if text.ends_with("\n") {
      count = text.split('\n').filter(line => line.has('|')).size
      expect samples.scanned(mailing, notices) == all[..count].map(samples.flat)
    } else {
      line = text.count(byte => byte == '\n') + 1
      expect samples.scanned(mailing, notices) fails BadLine { line, column: 1, .. }
      expect reader_model.parse(text, notices) fails BadLine { line, column: 1, .. }
    }
  }
}
