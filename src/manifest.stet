// The packing list: a CSV file with a row for each envelope, in the mailing's order.
// None of it may be printed until the whole mailing has been checked, so each statement is kept
// until then, in about five bytes.
import ./batch as batches
import ./bins { Bin, Bins }
import ./chooser as choosers { Chooser, LanePages }
import ./counts as page_counts { PageCounts, unprintable }
import ./job as jobs { Job, Layout }
import ./mailing as mailings { Mailing }
import ./manifest/cells { Ending, as_cell, ending_for, may_need_quotes }
import ./manifest/copying { spare_bytes, write_after }
import ./manifest/packed_ids { PackedIds }
import ./mix as mixes { Layouts }
import ./paginator as paginators { Paginator }
import ./scanner { Scan }
import ./survey { Collector }
import ./tag_sets { TagSets }

// One chunk's statements. Each id is how many bytes it shares with the last, the rest of it, and a
// line feed. Each bin's number is in two halves, and `high` is empty until it's needed.
type Part { position: Size, ids: PackedIds, low: List<u16>, high: List<u16> = [] }
  claim @high.is_empty() or @high.size == @low.size

spec fn Part.bin_at(self, index: Int) -> Int {
  (@low.get(index) else 0) + (@high.get(index) else 0) * 0x1_0000
}

inline fn Part.set_bin(edit self, index: Size, number: Size) {
  claim index < @low.size and @low.size == old @low.size and every other in 0..@low.size {
    @bin_at(other) == if other == index { number } else { (old self).bin_at(other) }
  }

  @low[index] = u16.wrap(number)
  if number > u16.max_value() or not @high.is_empty() {
    @high.grow_to(@low.size, 0)
    @high[index] = u16(number >> 16)
  }
}

fn Part.bin(self, index: Size) -> Size {
  claim result == @bin_at(index)

  Int(@low[index]) + if @high.is_empty() { 0 } else { Int(@high[index]) << 16 }
}

// This is `by_bin`, laid out flat.
type Endings {
  by_bin: ProofOnly<List<List<Ending>>> = proof_only([]),
  text: List<u8> = [],
  starts: List<Size> = [0],
  firsts: List<Size> = [0],
}
  claim @starts.last() is some(end) and end <= @text.size
  claim @firsts.size == @by_bin.size + 1 and @firsts[@by_bin.size] == @starts.size - 1
  claim @firsts.size > @by_bin.size and every bin, endings in @by_bin {
    @firsts[bin + 1] == @firsts[bin] + endings.size
      and every piece, ending in endings { is_stored(ending, @firsts[bin] + piece, @starts, @text) }
  }

spec fn is_stored(ending: [u8], number: Int, starts: [Size], text: [u8]) -> Bool {
  0 <= number < starts.size - 1
    and starts[number] <= starts[number + 1] <= text.size
    and text[starts[number]..starts[number + 1]] == ending
}

// What one core found.
type Share { parts: List<Part>, endings: Endings }

data Label { part: u32, index: u32, tag_set: u32 }

type Binner {
  paginator: read Paginator,
  chooser: Chooser?,  // This is only for a mix.
  parts: List<Part> = [],
  bins: Bins = Bins(),
  tag_sets: TagSets,
  scratch: List<u8> = [],
}

// Says that none of these labels is for this statement.
spec fn leaves_out(labels: [Label], from: Int, to: Int, part: Int, index: Int) -> Bool {
  every lane, label in labels {
    not (from <= lane < to and label.part == part and label.index == index)
  }
}

// Says that each of the first `done` statements is in the bin for its own tags and pages.
spec fn are_binned(
  parts: [Part],
  bins: Bins,
  labels: [Label],
  done: Int,
  counts: PageCounts,
  place: Size,
) -> Bool {
  every lane, label in labels {
    if lane < done and leaves_out(labels, lane + 1, done, label.part, label.index) {
      lane < batches.lane_count
        and label.part < parts.size
        and label.index < parts[label.part].low.size
        and bins.all.get(parts[label.part].bin_at(label.index)) is some(bin)
        and bin.kind == label.tag_set
        and bin.pages == counts.pages_at(place, lane)
    }
  }
}

// Says that no statement but those has changed its bin's number.
spec fn others_stay(now: [Part], was: [Part], labels: [Label], done: Int) -> Bool {
  now.size == was.size and every at, part in now {
    part.low.size == was[at].low.size and every index in 0..part.low.size {
      if leaves_out(labels, 0, done, at, index) { part.bin_at(index) == was[at].bin_at(index) }
    }
  }
}

simd fn add_batch(
  edit parts: [Part],
  edit bins: Bins,
  labels: [Label],
  counts: PageCounts,
  place: Size,
) {
  claim are_binned(parts, bins, labels, labels.size, counts, place)
  claim others_stay(parts, old parts, labels, labels.size) and (old bins.all).is_prefix_of(bins.all)

  pages = counts.at(place)
  for lane, label in labels {
    invariant are_binned(parts, bins, labels, lane, counts, place)

    number = bins.number(Bin { kind: label.tag_set, pages: pages[lane] })
    parts[label.part].set_bin(label.index, number)
  }
}

// Says that each of the first `done` statements is in a bin for its own tags, and has its own pages
// under that bin's layout, or else none.
spec fn are_binned_by_layout(
  parts: [Part],
  bins: Bins,
  labels: [Label],
  done: Int,
  by_member: [LanePages],
) -> Bool {
  by_member.size > 0 and every lane, label in labels {
    if lane < done and leaves_out(labels, lane + 1, done, label.part, label.index) {
      lane < batches.lane_count
        and label.part < parts.size
        and label.index < parts[label.part].low.size
        and bins.all.get(parts[label.part].bin_at(label.index)) is some(bin)
        and bin.kind / by_member.size == label.tag_set
        and (bin.pages == by_member[bin.kind % by_member.size][lane] or bin.pages == unprintable)
    }
  }
}

// Under a mix, a bin's kind has both a set of tags and a layout. A statement that can't be sent
// goes in a bin with no pages.
fn add_mixed_batch(
  edit parts: [Part],
  edit bins: Bins,
  edit chooser: Chooser,
  labels: [Label],
  by_member: [LanePages],
) {
  require by_member.size == chooser.mix.size
  claim are_binned_by_layout(parts, bins, labels, labels.size, by_member)
  claim others_stay(parts, old parts, labels, labels.size) and (old bins.all).is_prefix_of(bins.all)

  for lane, label in labels {
    invariant are_binned_by_layout(parts, bins, labels, lane, by_member)

    choice = chooser.choose(label.tag_set, by_member, lane)
    kind = Int(label.tag_set) * by_member.size + (choice?.member else mixes.house)
    number = bins.number(Bin { kind: u32(kind), pages: choice?.pages else unprintable })
    parts[label.part].set_bin(label.index, number)
  }
}

Binner is Collector {
  fn learn(edit self, tag_sets: [List<Size>]) {
    @tag_sets.learn(tag_sets)
    if edit @chooser is some(chooser) { chooser.learn(tag_sets) }
  }

  fn label_lines(edit self, scan: Scan) -> List<Label> {
    if scan.lines.is_empty() { return [] }

    part = u32(@parts.size)
    ids = PackedIds.of(scan, edit @scratch)
    @parts.push(Part { position: scan.chunk.position, ids, low: List.filled(scan.lines.size, 0) })
    List.filled_by(scan.lines.size, index => {
      Label { part, index: u32(index), tag_set: u32(scan.lines[index].tag_set) }
    })
  }

  fn add_batch(edit self, labels: [Label], counts: PageCounts) {
    if edit @chooser is some(mixing) {
      by_member = @paginator.places.map(place => counts.at(place))
      add_mixed_batch(edit @parts, edit @bins, edit mixing, labels, by_member)
    } else {
      add_batch(edit @parts, edit @bins, labels, counts, @paginator.places[0])
    }
  }
}

// Returns none if a statement with these tags and pages can't be sent.
fn endings_of_one(
  job: Job,
  layout: Layout,
  tags: [Size],
  pages: u32,
  is_mixed: Bool,
) -> List<Ending>? {
  claim (result is not none) == (pages != unprintable and job.can_mail(layout, tags))

  pieces = try job.pack(layout, tags, pages)
  layout_name: Str? = if is_mixed { layout.name } else { none }
  List.filled_by(pieces.size, index => ending_for(pages, index + 1, pieces[index], layout_name))
}

fn Endings.add_bin(edit self, endings: [Ending]) {
  require @starts.last() == @text.size
  claim @by_bin == old @by_bin + [endings]

  for piece, ending in endings {
    invariant @starts.size == old @starts.size + piece and @starts.last() == @text.size

    @text.extend(ending)
    @starts.push(@text.size)
  }

  @firsts.push(@starts.size - 1)
  @by_bin = proof_only(@by_bin + [endings])
}

// Returns none if the statements in some bin can't be sent.
fn endings_for(
  job: Job,
  layouts: [Layout],
  tag_sets: [List<Size>],
  bins: [Bin],
  is_mixed: Bool,
) -> Endings? {
  // Each bin has the endings for its own layout, tags and pages.
  claim if result is some(endings) {
    endings.by_bin.size == bins.size and every number, bin in bins {
      (layout, tags) = (layouts[bin.kind % layouts.size], tag_sets[bin.kind / layouts.size])
      endings_of_one(job, layout, tags, bin.pages, is_mixed) == endings.by_bin[number]
    }
  }

  var endings = Endings {}
  for bin in bins {
    layout = layouts[Int(bin.kind) % layouts.size]
    tags = tag_sets[Int(bin.kind) / layouts.size]
    endings.add_bin(try endings_of_one(job, layout, tags, bin.pages, is_mixed))
  }

  endings.text.grow_by(spare_bytes, 0)
  endings
}

fn Binner.finish(take self, job: Job, layouts: Layouts) -> Share? {
  endings = try endings_for(job, layouts.list(), @tag_sets.all, @bins.all, layouts is :mixed(_))
  Share { parts: @parts, endings }
}

pub data PartId { share: Size, part: Size }

pub type Manifest { shares: List<Share>, pub readonly parts: List<PartId> }

// Returns none unless every statement can be sent.
pub fn prepare(job: Job, layouts: Layouts, mailing: Mailing) -> Manifest? {
  paginator = Paginator(layouts.list().map(layout => layout.geometry))
  found = survey.run(
    job,
    paginator,
    mailing,
    () => Binner {
      paginator,
      chooser: if layouts is :mixed(mix) { Chooser(job, mix) } else { none },
      tag_sets: TagSets(job),
    },
    (take binner) => binner.finish(job, layouts),
  )

  var shares = List<Share>(), parts = List<PartId>()
  for each in take found {
    share = try take each
    for part in 0..share.parts.size { parts.push(PartId { share: shares.size, part }) }
    shares.push(share)
  }

  parts.sort_by_int(id => shares[id.share].parts[id.part].position)
  Manifest { shares, parts }
}

spec fn rows_for(cell: [u8], endings: [Ending]) -> [u8] {
  endings.flat_map(ending => cell + ending)
}

// Writes one statement's rows after out[..start], and returns the new size. Its id is in
// cell[..cell_size].
inline fn Part.write_statement(
  self,
  index: Size,
  cell: [u8],
  cell_size: Size,
  endings: Endings,
  edit out: List<u8>,
  start: Size,
) -> Size {
  require start <= out.size, cell_size <= cell.size

  // A statement gets each of its own bin's rows once, in order, and what was written before is
  // kept.
  claim result <= out.size
    and endings.by_bin.get(@bin_at(index)) is some(own)
    and out[..result] == (old out)[..start] + rows_for(cell[..cell_size], own)

  bin = @bin(index)
  (first, end) = (endings.firsts[bin], endings.firsts[bin + 1])
  var size = start
  for ending in first..end {
    ending_size = endings.starts[ending + 1] - endings.starts[ending]
    most = size + cell_size + ending_size + spare_bytes
    if out.size < most { out.grow_to(most + 16_384, 0) }
    size = write_after<32>(edit out, size, cell, cell_size)
    size =
      write_after<spare_bytes>(edit out, size, endings.text[endings.starts[ending]..], ending_size)
  }

  size
}

spec fn is_written_up_to(size: Size, start: Size) -> Bool {
  (Part.write_statement never called and size == start)
    or (last Part.write_statement returned end and end == size)
}

// Writes a part's rows after out[..size], and returns the new size.
simd fn Part.write(self, endings: Endings, edit out: List<u8>, start: Size) -> Size {
  // Each of its statements is written once, in order.
  claim before Part.write_statement(index: written) { written == Part.write_statement.calls.size }
  claim Part.write_statement.calls.size == @low.size

  // Each goes just after the last, so that none is written over.
  claim before Part.write_statement(start: from) { is_written_up_to(from, start) }
  claim is_written_up_to(result, start)

  var reader = @ids.reader(), size = start
  is_plain = not may_need_quotes(@ids.bytes)
  for index in 0..@low.size {
    id_size = reader.advance()
    if is_plain or not may_need_quotes(reader.id[..id_size]) {
      size = @write_statement(index, reader.id, id_size, endings, edit out, size)
    } else {
      var cell = as_cell(reader.id[..id_size])
      cell.grow_by(spare_bytes, 0)
      size = @write_statement(index, cell, cell.size - spare_bytes, endings, edit out, size)
    }
  }

  size
}

// Returns the rows of these parts.
pub fn Manifest.rows(self, parts: [PartId]) -> List<u8> {
  var out = List<u8>(), size: Size = 0
  for each in parts {
    share = @shares[each.share]
    size = share.parts[each.part].write(share.endings, edit out, size)
  }

  out.truncate(size)
  out
}
