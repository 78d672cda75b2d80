// The packing list for one layout: a CSV file with a row for each envelope, in the mailing's order.
import csv
import parallel
import ./envelopes { InsertKind, Piece }
import ./job as jobs { Job, Layout }
import ./lanes { Paginator, lane_count }
import ./statements { Statement }

pub const header = "statement,pages,piece,envelope,sheets,grams,postage,notices,leaflets\n"

// Each core takes this many statements at a time.
const part_size = 128 * lane_count

fn insert_names(piece: Piece, kind: InsertKind) -> Text {
  piece.contents.inserts.filter(insert => insert.kind == kind).map(insert => insert.name).join(" ")
}

fn write_statement(
  edit writer: csv.Writer,
  job: Job,
  layout: Layout,
  statement: Statement,
  pages: u32,
) {
  require pages != lanes.unprintable

  pieces = job.pack(layout, statement.tags, pages) else panic("the layout was found to be usable")
  for index, piece in pieces {
    writer.write_row([
      statement.id,
      "{pages}",
      "{index + 1}",
      piece.envelope.name,
      "{piece.contents.sheets}",
      "{piece.grams()}",
      "{piece.postage}",
      insert_names(piece, :notice),
      insert_names(piece, :leaflet),
    ])
  }
}

// Returns the rows in several parts. The layout has to be usable for this mailing.
pub fn rows(job: Job, layout: Layout, mailing: [Statement]) -> List<Text> {
  paginator = Paginator(job.rules, [layout.geometry])
  parallel.map(mailing.chunks(part_size).list(), part => {
    var writer = csv.Writer.for_programs(',', line_ending: :lf)
    for chunk in part.chunks(lane_count) {
      var batch = List<read Statement>()
      for statement in chunk { batch.push(statement) }
      counts = paginator.count_pages(batch)[0]
      for lane, statement in chunk {
        write_statement(edit writer, job, layout, statement, counts[lane])
      }
    }

    writer.take_text()
  })
}
