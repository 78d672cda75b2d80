// The packing list for one layout: a CSV file with a row for each envelope, in the mailing's order.
// None of it may be printed until the whole mailing has been checked, so each statement is kept
// until then, in about five bytes.
import csv
import masks
import ./batch as batches { Batch }
import ./bins { Bin, Bins }
import ./envelopes { InsertKind, Piece }
import ./forward { unprintable }
import ./job as jobs { Job, Layout }
import ./mailing as mailings { Mailing }
import ./paginator as paginators { PageCounts, Paginator }
import ./pool { Pools }
import ./scanner { Scan }

pub const header = "statement,pages,piece,envelope,sheets,grams,postage,notices,leaflets\n"

// An id that has only these is never quoted.
const plain_bytes =
  ascii_set_where(char => char is 'a'..='z' | 'A'..='Z' | '0'..='9' | '-' | '_' | '.' | '/')

// One chunk's statements. Each id is how many bytes it shares with the last, the rest of it, and a
// line feed. Each bin's number is in two halves, and `high` is empty until it's needed.
type Part { position: Size, ids: List<u8>, low: List<u16>, high: List<u16> = [] }

inline fn Part.set_bin(edit self, index: Size, number: Size) {
  @low[index] = u16.wrap(number)
  if number > u16.max_value() {
    @high.grow_to(@low.size, 0)
    @high[index] = u16(number >> 16)
  }
}

fn Part.bin(self, index: Size) -> Size {
  Int(@low[index]) + if @high.is_empty() { 0 } else { Int(@high[index]) << 16 }
}

// All but the id, for each of a statement's rows.
type Endings = List<Text>

// What one core found. A bin has no endings if its statements can't be sent.
type Share { parts: List<Part>, endings_by_bin: List<Endings> }

data Label { part: u32, index: u32, tag_set: u32 }

type Worker {
  pools: Pools<Label>,
  parts: List<Part> = [],
  bins: Bins = Bins(),
  tag_sets: List<List<Size>> = [],
  scratch: List<u8> = [],
}

fn add_batch(edit parts: [Part], edit bins: Bins, labels: [Label], counts: PageCounts) {
  for lane, label in labels {
    number = bins.number(Bin { kind: label.tag_set, pages: counts.at(0, lane) })
    parts[label.part].set_bin(label.index, number)
  }
}

simd fn packed_ids(scan: Scan, edit scratch: List<u8>) -> List<u8> {
  text = scan.chunk.text
  var size: Size = 0, last_start: Size = 0, last_size: Size = 0
  for line in scan.lines {
    id_size = line.id_end - line.id_start
    (last, this) = (text[last_start..last_start + 32], text[line.id_start..line.id_start + 32])
    differing = masks.bitmask_x32(k => last[k] != this[k])
    shared = min(differing.trailing_zeros(), min(last_size, id_size))
    (last_start, last_size) = (line.id_start, id_size)

    (from, rest) = (line.id_start + shared, id_size - shared)
    scratch.grow_to(size + rest + 18, 0)
    scratch[size] = u8(shared)
    if rest <= 16 {  // A copy of a fixed size is quicker.
      scratch[size + 1..size + 17].copy_from(text[from..from + 16])
    } else {
      scratch[size + 1..size + 1 + rest].copy_from(text[from..line.id_end])
    }

    scratch[size + 1 + rest] = '\n'
    size += rest + 2
  }

  scratch[..size]
}

fn Worker.add_scan(edit self, paginator: Paginator, scan: Scan) {
  @tag_sets.extend(scan.tag_sets[@tag_sets.size..])
  if scan.lines.is_empty() { return }

  part = u32(@parts.size)
  ids = packed_ids(scan, edit @scratch)
  @parts.push(Part { position: scan.chunk.position, ids, low: List.filled(scan.lines.size, 0) })
  @pools.add(
    scan,
    paginator,
    (index, line) => Label { part, index: u32(index), tag_set: u32(line.tag_set) },
    (labels, counts) => add_batch(edit @parts, edit @bins, labels, counts),
  )
}

fn insert_names(piece: Piece, kind: InsertKind) -> Text {
  var names = ""
  for insert in piece.contents.inserts {
    if insert.kind != kind { continue }
    if not names.is_empty() { names.push(' ') }
    names.add(insert.name)
  }

  names
}

fn endings_for(job: Job, layout: Layout, tags: [Size], pages: u32) -> Endings {
  if pages == unprintable { return [] }
  var writer = csv.Writer.for_programs(',', line_ending: :lf), endings = List<Text>()
  for index, piece in job.pack(layout, tags, pages) else [] {
    writer.write_row([
      "",
      "{pages}",
      "{index + 1}",
      piece.envelope.name,
      "{piece.contents.sheets}",
      "{piece.grams()}",
      "{piece.postage}",
      insert_names(piece, :notice),
      insert_names(piece, :leaflet),
    ])
    endings.push(writer.take_text())
  }

  endings
}

fn Worker.finish(take self, job: Job, layout: Layout, paginator: Paginator) -> Share {
  @pools.finish(paginator, (labels, counts) => add_batch(edit @parts, edit @bins, labels, counts))
  endings_by_bin = @bins.all.map(bin => endings_for(job, layout, @tag_sets[bin.kind], bin.pages))
  Share { parts: @parts, endings_by_bin }
}

pub data PartId { share: Size, part: Size }

pub type Manifest { shares: List<Share>, pub readonly parts: List<PartId> }

// Returns none unless every statement can be sent.
pub fn prepare(job: Job, layout: Layout, mailing: Mailing) -> Manifest? {
  paginator = Paginator([layout.geometry])
  shares = mailing.fold(
    job.insert_names(),
    () => Worker { pools: Pools.new<Label>(Batch(job.rules)) },
    (edit worker, scan) => worker.add_scan(paginator, scan),
    (take worker) => worker.finish(job, layout, paginator),
  )

  var parts = List<PartId>()
  for number, share in shares {
    if share.endings_by_bin.any(endings => endings.is_empty()) { return none }
    for part in 0..share.parts.size { parts.push(PartId { share: number, part }) }
  }

  parts.sort_by_int(id => shares[id.share].parts[id.part].position)
  Manifest { shares, parts }
}

fn quoted_if_needed(id: [u8]) -> Text {
  var writer = csv.Writer.for_programs(',', line_ending: :lf)
  writer.write_row([id.utf8_lossy(), ""])
  writer.take_text().trim_suffix(",\n")
}

// Returns the rows of these parts.
pub simd fn Manifest.rows(self, parts: [PartId]) -> List<u8> {
  var out = List<u8>(), id = List<u8>()
  for each in parts {
    share = @shares[each.share]
    part = share.parts[each.part]
    var at: Size = 0
    for index in 0..part.low.size {
      id.truncate(part.ids[at])
      end = at + 1 + part.ids[at + 1..].find_or_end('\n')
      id.extend(part.ids[at + 1..end])
      at = end + 1

      is_plain = id.skip(0, plain_bytes) == id.size
      for ending in share.endings_by_bin[part.bin(index)] {
        if is_plain { out.extend(id) } else { out.extend(quoted_if_needed(id)) }
        out.extend(ending)
      }
    }
  }

  out
}
