// The packing list for one layout: a CSV file with a row for each envelope, in the mailing's order.
// None of it may be printed until the whole mailing has been checked, so each statement is kept
// until then, in about five bytes.
import csv
import masks
import ./batch as batches { Batch }
import ./bins { Bin, Bins }
import ./counts as page_counts { PageCounts, unprintable }
import ./envelopes { InsertKind, Piece }
import ./job as jobs { Job, Layout }
import ./mailing as mailings { Mailing }
import ./paginator as paginators { Paginator }
import ./pool { Pools }
import ./scanner { Scan }

pub const header = "statement,pages,piece,envelope,sheets,grams,postage,notices,leaflets\n"

// Bytes are copied in runs of a fixed size, which is quicker. So lists have this many to spare.
const spare_bytes = 128

inline fn copy_in_runs<n>(edit to: [u8], from: [u8], size: Size) {
  var at: Size = 0
  loop {
    to[at..at + n].copy_from(from[at..at + n])
    at += n
    if at >= size { break }
  }
}

// One chunk's statements. Each id is how many bytes it shares with the last, the rest of it, and a
// line feed. Each bin's number is in two halves, and `high` is empty until it's needed.
type Part { position: Size, ids: List<u8>, low: List<u16>, high: List<u16> = [] }

inline fn Part.set_bin(edit self, index: Size, number: Size) {
  @low[index] = u16.wrap(number)
  if number > u16.max_value() {
    @high.grow_to(@low.size, 0)
    @high[index] = u16(number >> 16)
  }
}

fn Part.bin(self, index: Size) -> Size {
  Int(@low[index]) + if @high.is_empty() { 0 } else { Int(@high[index]) << 16 }
}

// An ending is all of a row but its id. Bin b has those from firsts[b] up to firsts[b + 1], and
// ending e is text[starts[e]..starts[e + 1]].
type Endings { text: List<u8> = [], starts: List<Size> = [0], firsts: List<Size> = [0] }

// What one core found.
type Share { parts: List<Part>, endings: Endings }

data Label { part: u32, index: u32, tag_set: u32 }

type Worker {
  pools: Pools<Label>,
  parts: List<Part> = [],
  bins: Bins = Bins(),
  tag_sets: List<List<Size>> = [],
  scratch: List<u8> = [],
}

simd fn add_batch(edit parts: [Part], edit bins: Bins, labels: [Label], counts: PageCounts) {
  pages = counts.at(0)
  for lane, label in labels {
    number = bins.number(Bin { kind: label.tag_set, pages: pages[lane] })
    parts[label.part].set_bin(label.index, number)
  }
}

simd fn packed_ids(scan: Scan, edit scratch: List<u8>) -> List<u8> {
  text = scan.chunk.text
  var size: Size = 0, last_start: Size = 0, last_size: Size = 0
  for line in scan.lines {
    id_size = line.id_end - line.id_start
    (last, this) = (text[last_start..last_start + 32], text[line.id_start..line.id_start + 32])
    differing = masks.bitmask_x32(k => last[k] != this[k])
    shared = min(differing.trailing_zeros(), min(last_size, id_size))
    (last_start, last_size) = (line.id_start, id_size)

    (from, rest) = (line.id_start + shared, id_size - shared)
    scratch.grow_to(size + rest + 2 + spare_bytes, 0)
    scratch[size] = u8(shared)
    copy_in_runs<16>(edit scratch[size + 1..], text[from..], rest)
    scratch[size + 1 + rest] = '\n'
    size += rest + 2
  }

  scratch[size..size + 16].fill(0)
  scratch[..size + 16]
}

fn Worker.add_scan(edit self, paginator: Paginator, scan: Scan) {
  @tag_sets.extend(scan.tag_sets[@tag_sets.size..])
  if scan.lines.is_empty() { return }

  part = u32(@parts.size)
  ids = packed_ids(scan, edit @scratch)
  @parts.push(Part { position: scan.chunk.position, ids, low: List.filled(scan.lines.size, 0) })
  @pools.add(
    scan,
    paginator,
    (index, line) => Label { part, index: u32(index), tag_set: u32(line.tag_set) },
    (labels, counts) => add_batch(edit @parts, edit @bins, labels, counts),
  )
}

fn insert_names(piece: Piece, kind: InsertKind) -> Text {
  var names = ""
  for insert in piece.contents.inserts {
    if insert.kind != kind { continue }
    if not names.is_empty() { names.push(' ') }
    names.add(insert.name)
  }

  names
}

// Returns none if the statements in some bin can't be sent.
fn endings_for(job: Job, layout: Layout, tag_sets: [List<Size>], bins: [Bin]) -> Endings? {
  var writer = csv.Writer.for_programs(',', line_ending: :lf), endings = Endings {}
  for bin in bins {
    if bin.pages == unprintable { return none }
    for index, piece in try job.pack(layout, tag_sets[bin.kind], bin.pages) {
      writer.write_row([
        "",
        "{bin.pages}",
        "{index + 1}",
        piece.envelope.name,
        "{piece.contents.sheets}",
        "{piece.grams()}",
        "{piece.postage}",
        insert_names(piece, :notice),
        insert_names(piece, :leaflet),
      ])
      endings.starts.push(writer.pending_bytes())
    }

    endings.firsts.push(endings.starts.size - 1)
  }

  endings.text = writer.take_text().into_bytes()
  endings.text.grow_by(spare_bytes, 0)
  endings
}

fn Worker.finish(take self, job: Job, layout: Layout, paginator: Paginator) -> Share? {
  @pools.finish(paginator, (labels, counts) => add_batch(edit @parts, edit @bins, labels, counts))
  Share { parts: @parts, endings: try endings_for(job, layout, @tag_sets, @bins.all) }
}

pub data PartId { share: Size, part: Size }

pub type Manifest { shares: List<Share>, pub readonly parts: List<PartId> }

// Returns none unless every statement can be sent.
pub fn prepare(job: Job, layout: Layout, mailing: Mailing) -> Manifest? {
  paginator = Paginator([layout.geometry])
  found = mailing.fold(
    job.insert_names(),
    () => Worker { pools: Pools.new<Label>(Batch(job.rules)) },
    (edit worker, scan) => worker.add_scan(paginator, scan),
    (take worker) => worker.finish(job, layout, paginator),
  )

  var shares = List<Share>(), parts = List<PartId>()
  for each in take found {
    share = try take each
    for part in 0..share.parts.size { parts.push(PartId { share: shares.size, part }) }
    shares.push(share)
  }

  parts.sort_by_int(id => shares[id.share].parts[id.part].position)
  Manifest { shares, parts }
}

// An id has no blanks or control characters, so those are only a part's counts and line feeds.
inline fn may_need_quotes(ids: [u8]) -> Bool {
  ids.count(byte => {
    (byte > ' ') & (byte -% '-' > '9' - '-') & ((byte | 0x20) -% 'a' > 'z' - 'a') & (byte != '_')
  }) > 0
}

fn as_cell(id: [u8]) -> List<u8> {
  var writer = csv.Writer.for_programs(',', line_ending: :lf)
  writer.write_row([id.utf8_lossy(), ""])
  writer.take_text().trim_suffix(",\n").bytes
}

// Writes a part's rows after out[..size], and returns the new size.
simd fn Part.write(self, endings: Endings, edit out: List<u8>, start: Size) -> Size {
  var id = List<u8>(), at: Size = 0, size = start
  is_plain = not may_need_quotes(@ids)
  for index in 0..@low.size {
    (shared, rest) = (Int(@ids[at]), @ids[at + 1..])
    nearby = rest[..16]
    line_feeds = masks.bitmask_x16(k => nearby[k] == '\n')
    rest_size = if line_feeds != 0 { line_feeds.trailing_zeros() } else { rest.find_or_end('\n') }
    id_size = shared + rest_size
    id.grow_to(id_size + spare_bytes, 0)
    copy_in_runs<16>(edit id[shared..], rest, rest_size)
    at += rest_size + 2

    bin = @bin(index)
    for ending in endings.firsts[bin]..endings.firsts[bin + 1] {
      ending_size = endings.starts[ending + 1] - endings.starts[ending]
      most = size + 2 * id_size + 2 + ending_size + spare_bytes  // This allows for quotes.
      if out.size < most { out.grow_to(most + 16_384, 0) }
      if is_plain or not may_need_quotes(id[..id_size]) {
        copy_in_runs<32>(edit out[size..], id, id_size)
        size += id_size
      } else {
        cell = as_cell(id[..id_size])
        out[size..size + cell.size].copy_from(cell)
        size += cell.size
      }

      copy_in_runs<spare_bytes>(
        edit out[size..],
        endings.text[endings.starts[ending]..],
        ending_size,
      )
      size += ending_size
    }
  }

  size
}

// Returns the rows of these parts.
pub fn Manifest.rows(self, parts: [PartId]) -> List<u8> {
  var out = List<u8>(), size: Size = 0
  for each in parts {
    share = @shares[each.share]
    size = share.parts[each.part].write(share.endings, edit out, size)
  }

  out.truncate(size)
  out
}
