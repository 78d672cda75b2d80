import sim
import ./mailing { Mailing }
import ./reader_model
import ./samples

const notices: List<Insert> =
  samples.tagged_notices(["loan", "loans", "é", "a_name_that_takes_up_half_a_vector"])

fn expect_plain_reading(text: [u8]) {
  source = Mailing.in_memory(text)
  plain = reader_model.parse(text, notices) catch e {
    match e {
      statements.BadLine { line, column, problem } => {
        expect samples.scanned(source, notices) fails statements.BadLine { line, column, problem }
        expect source.select(notices, _ => false) fails statements.BadLine { line, column, problem }
      }
      statements.NoStatements(_) => {
        expect samples.scanned(source, notices) fails statements.NoStatements {}
        expect source.select(notices, _ => false) fails statements.NoStatements {}
      }
    }

    return
  }

  expect samples.scanned(source, notices) == plain.map(samples.flat)
  expect source.select(notices, _ => true) == plain
}

test "ids are checked even when the tags have been seen before" {
  id = each(
    "b",
    "#",
    "#7",
    "+b",
    "b+",
    "",
    " b",
    "b c",
    "b\t",
    "b\u{7f}",
    "b\u{0}",
    "Zoë",
    "b\u{202e}",
  )
  tags = each("", " ", " +loan ", "\t+ é")
  expect_plain_reading("a{tags}| 90: 45 45\n{id}{tags}| 90: 45 80\n")
}

test "ids and tags can end anywhere around the edge of a vector" {
  size = each(56..68)
  line = each("{"i".repeat(size)} +loan | 90: 45 45\n", "i{" ".repeat(size)}+loan | 90: 45 45\n")
  expect_plain_reading(line + line + line.replace("loan ", "loans"))
}

test "tags can be spelled in more ways than are remembered" {
  lines = List.filled_by(max_spellings + 9, number => {
    blanks = number.to_radix(2, 13).replace("0", " ").replace("1", "\t")
    "a{blanks}+{notices[number % 3].name} | 90: 45 45\n"
  })

  expect_plain_reading(lines.join("") + lines[..20].join(""))
}

test "a generated mailing is read as the model does, even if it's damaged" (_run: u16) {
  all = List.filled_by(1 + Sim.below(12), _ => Statement {
    ..samples.any_statement(7),
    tags: List.filled_by(sim.one_of([0, 1, 1, 3]), _ => Size(Sim.below(notices.size))),
  })

  var text = samples.written(all, notices).into_bytes()
  for _ in 0..Sim.below(3) {
    text[Sim.below(text.size)] = sim.one_of("07 |:=+#\t\r\n\u{0}é".bytes)
  }

  expect_plain_reading(text)
}
