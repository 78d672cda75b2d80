// The manifest's columns, and their text in CSV.
import csv
import ../envelopes { InsertKind, Piece }
import ../job { Layout }
import ../mix { Layouts }

pub fn header(layouts: Layouts) -> Text {
  "statement,pages,piece,envelope,sheets,grams,postage,notices,leaflets"
    + if layouts is :mixed(_) { ",layout\n" } else { "\n" }
}

// All of a row but its id.
pub type Ending = List<u8>

fn insert_names(piece: Piece, kind: InsertKind) -> List<Text> {
  claim every insert in piece.contents.inserts {
    if insert.kind == kind { result.has(insert.name) }
  }

  piece.contents.inserts.filter_map(insert => if insert.kind == kind {
    copy insert.name
  } else {
    none
  })
}

pub fn ending_for(
  pages: u32,
  number: Size,
  piece: Piece,
  layout: Layout,
  layouts: Layouts,
) -> Ending {
  var cells: List<Text> = [
    "",
    "{pages}",
    "{number}",
    piece.envelope.name,
    "{piece.contents.sheets}",
    "{piece.grams()}",
    "{piece.postage}",
    insert_names(piece, :notice).join(" "),
    insert_names(piece, :leaflet).join(" "),
  ]
  if layouts is :mixed(_) { cells.push(layout.name) }

  var writer = csv.Writer.for_programs(',', line_ending: :lf)
  writer.write_row(cells)
  writer.take_text().into_bytes()
}

inline fn is_between(byte: u8, first: u8, last: u8) -> Bool { byte -% first <= last -% first }

// Says that an id has some byte besides ASCII letters, digits and - . / _. An id has no spaces or
// control characters, so those are let through too, and a chunk's packed ids can be tested at once.
pub inline fn may_need_quotes(ids: [u8]) -> Bool {
  // This has no branches, so that it runs on vectors.
  ids.count(byte => {
    is_letter = is_between(byte | 0x20, 'a', 'z')  // That bit makes a capital small.
    is_digit_or_mark = is_between(byte, '-', '9')  // In ASCII, - . / come just before the digits.
    not (is_letter | is_digit_or_mark | (byte == '_') | (byte <= ' '))
  }) > 0
}

pub fn as_cell(id: [u8]) -> List<u8> {
  var writer = csv.Writer.for_programs(',', line_ending: :lf)
  writer.write_row([id.utf8_lossy(), ""])
  writer.take_text().trim_suffix(",\n").bytes
}
