import csv
import sim
import ./envelopes { InsertKind }
import ./pages
import ./samples
import ./statements { Statement }

// Takes one statement at a time through the plain paginator.
fn plain_rows(job: Job, layouts: Layouts, all: [Statement]) -> Text? {
  var writer = csv.Writer.for_programs(',', line_ending: :lf)
  for statement in all {
    layout = match layouts {
      :one(only) => only
      :mixed(mix) => mix[try mixes.choose_for(job, mix, statement)].layout
    }

    laid_out = try pages.paginate(statement, job.rules, layout.geometry)
    for index, piece in try job.pack(layout, statement.tags, laid_out.size) {
      var cells: List<Text> = [statement.id, "{laid_out.size}", "{index + 1}", piece.envelope.name]
      cells.append(["{piece.contents.sheets}", "{piece.grams()}", "{piece.postage}"])
      for kind in InsertKind.all {
        chosen = piece.contents.inserts.filter(insert => insert.kind == kind)
        cells.push(chosen.map(insert => insert.name).join(" "))
      }

      if layouts is :mixed(_) { cells.push(layout.name) }
      writer.write_row(cells)
    }
  }

  writer.take_text()
}

// Neighbors often share a beginning, which may be longer than a vector.
fn any_id() -> Text {
  zeros = "0".repeat(sim.one_of([0, 1, 12, 13, 28, 29, 300]))
  sim.one_of(["A-1", "A-1", "-", "#1", "a,", "\"", "é"]) + zeros + sim.one_of(["", "7", "8", ","])
}

fn with_any_ids(all: [Statement]) -> List<Statement> {
  all.map(statement => Statement { ..statement, id: any_id() })
}

fn expect_plain_rows(job: Job, layouts: Layouts, all: [Statement]) {
  samples.with_mailing(job, all, mailing => {
    prepared = prepare(job, layouts, mailing)
    expect prepared.map(found => found.rows(found.parts).utf8_lossy())
      == plain_rows(job, layouts, all)
  })
}

test "the rows match those of one statement at a time" (_run: u16) {
  job = samples.any_job()
  layout = Layout {
    ..job.layouts[0],
    geometry: sim.one_of([
      samples.any_geometry(),
      pages.Geometry { first_page: 9, later_pages: 40 },
    ]),
    sheet_grams: envelopes.Grams.units(sim.one_of([5000, 300_000, 480_000])),
  }

  expect_plain_rows(job, :one(layout), with_any_ids(samples.any_statements(job)))
}

test "under a mix, each statement has the rows of its own layout" (_run: u16) {
  (job, mix) = samples.any_mix()
  all = with_any_ids(samples.any_statements(job))
  expect_plain_rows(job, :mixed(mix), all)
  sendable = all.filter(statement => mixes.choose_for(job, mix, statement) is not none)
  expect_plain_rows(job, :mixed(mix), sendable)
}

test "if any line is tagged for a notice, only the lines with that tag get it" (_run: u16) {
  var job = samples.any_job()
  for edit envelope in job.envelopes { envelope.max_inserts = none }
  for edit insert in job.inserts {
    (insert.kind, insert.to) = (sim.one_of(InsertKind.all), sim.one_of(envelopes.Audience.all))
  }

  all = List.filled_by(1 + Sim.below(4), _ => Statement {
    ..samples.any_statement(1),
    tags: List.filled_by(Sim.below(3), _ => Size(Sim.below(job.inserts.size))),
  })

  mailing = Mailing.in_memory(samples.written(all, job.inserts).bytes, 1 + Sim.below(200))
  notices = job.notices_among(all.flat_map(statement => statement.tags))
  found = prepare(job, :one(job.layouts[0]), mailing) catch statements.BadLine(bad) {
    tags = job.notices_among(all[bad.line - 1].tags)
    expect tags.any(tag => job.inserts[tag].to is :everyone)
    return
  }

  prepared = found else panic("each statement fits in one envelope")
  rows = prepared.rows(prepared.parts).utf8_lossy()
  for at, statement in all {
    sent = rows.lines()[at].split(',').list()[7].words().list()
    for tag in notices {
      expect sent.has(job.inserts[tag].name) == statement.tags.has(tag)
    }
  }
}
