// The packing list: a CSV file with a row for each envelope, in the mailing's order.
// None of it may be printed until the whole mailing has been checked, so each statement is kept
// until then, in about five bytes.
import ./batch as batches
import ./bins { Bin, Bins }
import ./chooser as choosers { Chooser, LanePages }
import ./counts as page_counts { PageCounts, unprintable }
import ./job as jobs { Job, Layout }
import ./mailing as mailings { Mailing }
import ./manifest/cells { Ending, ending_for }
import ./manifest/endings { Endings }
import ./manifest/packed_ids { PackedIds }
import ./manifest/part { Part }
import ./mix as mixes { Layouts }
import ./paginator as paginators { Paginator }
import ./scanner { Scan }
import ./survey { Collector }
import ./tag_sets { TagSets }

// What one core found.
type Share { parts: List<Part>, endings: Endings }

data Label { part: u32, index: u32, tag_set: u32 }

type Binner {
  paginator: read Paginator,
  chooser: Chooser?,  // This is only for a mix.
  parts: List<Part> = [],
  bins: Bins = Bins(),
  tag_sets: TagSets,
  scratch: List<u8> = [],
}

// Says that none of these labels is for this statement.
spec fn leaves_out(labels: [Label], from: Int, to: Int, part: Int, index: Int) -> Bool {
  every lane, label in labels {
    not (from <= lane < to and label.part == part and label.index == index)
  }
}

// Says that each of the first `done` statements is in the bin for its own tags and pages.
spec fn are_binned(
  parts: [Part],
  bins: Bins,
  labels: [Label],
  done: Int,
  counts: PageCounts,
  place: Size,
) -> Bool {
  every lane, label in labels {
    if lane < done and leaves_out(labels, lane + 1, done, label.part, label.index) {
      lane < batches.lane_count
        and label.part < parts.size
        and label.index < parts[label.part].statement_count()
        and bins.all.get(parts[label.part].bin_at(label.index)) is some(bin)
        and bin.kind == label.tag_set
        and bin.pages == counts.pages_at(place, lane)
    }
  }
}

// Says that no statement but those has changed its bin's number.
spec fn others_stay(now: [Part], was: [Part], labels: [Label], done: Int) -> Bool {
  now.size == was.size and every at, part in now {
    part.statement_count() == was[at].statement_count()
      and every index in 0..part.statement_count() {
        if leaves_out(labels, 0, done, at, index) { part.bin_at(index) == was[at].bin_at(index) }
      }
  }
}

simd fn add_batch(
  edit parts: [Part],
  edit bins: Bins,
  labels: [Label],
  counts: PageCounts,
  place: Size,
) {
  claim are_binned(parts, bins, labels, labels.size, counts, place)
  claim others_stay(parts, old parts, labels, labels.size) and (old bins.all).is_prefix_of(bins.all)

  pages = counts.at(place)
  for lane, label in labels {
    invariant are_binned(parts, bins, labels, lane, counts, place)

    number = bins.number(Bin { kind: label.tag_set, pages: pages[lane] })
    parts[label.part].set_bin(label.index, number)
  }
}

// Says that each of the first `done` statements is in a bin for its own tags, and has its own pages
// under that bin's layout, or else none.
spec fn are_binned_by_layout(
  parts: [Part],
  bins: Bins,
  labels: [Label],
  done: Int,
  by_member: [LanePages],
) -> Bool {
  by_member.size > 0 and every lane, label in labels {
    if lane < done and leaves_out(labels, lane + 1, done, label.part, label.index) {
      lane < batches.lane_count
        and label.part < parts.size
        and label.index < parts[label.part].statement_count()
        and bins.all.get(parts[label.part].bin_at(label.index)) is some(bin)
        and bin.kind / by_member.size == label.tag_set
        and (bin.pages == by_member[bin.kind % by_member.size][lane] or bin.pages == unprintable)
    }
  }
}

// Under a mix, a bin's kind has both a set of tags and a layout. A statement that can't be sent
// goes in a bin with no pages.
fn add_mixed_batch(
  edit parts: [Part],
  edit bins: Bins,
  edit chooser: Chooser,
  labels: [Label],
  by_member: [LanePages],
) {
  require by_member.size == chooser.mix.size
  claim are_binned_by_layout(parts, bins, labels, labels.size, by_member)
  claim others_stay(parts, old parts, labels, labels.size) and (old bins.all).is_prefix_of(bins.all)

  for lane, label in labels {
    invariant are_binned_by_layout(parts, bins, labels, lane, by_member)

    choice = chooser.choose(label.tag_set, by_member, lane)
    kind = Int(label.tag_set) * by_member.size + (choice?.member else mixes.house)
    number = bins.number(Bin { kind: u32(kind), pages: choice?.pages else unprintable })
    parts[label.part].set_bin(label.index, number)
  }
}

Binner is Collector {
  fn learn(edit self, tag_sets: [List<Size>]) {
    @tag_sets.learn(tag_sets)
    if edit @chooser is some(chooser) { chooser.learn(tag_sets) }
  }

  fn label_lines(edit self, scan: Scan) -> List<Label> {
    if scan.lines.is_empty() { return [] }

    part = u32(@parts.size)
    ids = PackedIds.of(scan, edit @scratch)
    @parts.push(Part(scan.chunk.position, ids, scan.lines.size))
    List.filled_by(scan.lines.size, index => {
      Label { part, index: u32(index), tag_set: u32(scan.lines[index].tag_set) }
    })
  }

  fn add_batch(edit self, labels: [Label], counts: PageCounts) {
    if edit @chooser is some(mixing) {
      by_member = @paginator.places.map(place => counts.at(place))
      add_mixed_batch(edit @parts, edit @bins, edit mixing, labels, by_member)
    } else {
      add_batch(edit @parts, edit @bins, labels, counts, @paginator.places[0])
    }
  }
}

// Returns none if a statement with these tags and pages can't be sent.
fn endings_of_one(
  job: Job,
  layout: Layout,
  tags: [Size],
  pages: u32,
  is_mixed: Bool,
) -> List<Ending>? {
  claim (result is not none) == (pages != unprintable and job.can_mail(layout, tags))

  pieces = try job.pack(layout, tags, pages)
  layout_name: Str? = if is_mixed { layout.name } else { none }
  List.filled_by(pieces.size, index => ending_for(pages, index + 1, pieces[index], layout_name))
}

// Returns none if the statements in some bin can't be sent.
fn endings_for(
  job: Job,
  layouts: [Layout],
  tag_sets: [List<Size>],
  bins: [Bin],
  is_mixed: Bool,
) -> Endings? {
  // Each bin has the endings for its own layout, tags and pages.
  claim if result is some(endings) {
    endings.by_bin.size == bins.size and every number, bin in bins {
      (layout, tags) = (layouts[bin.kind % layouts.size], tag_sets[bin.kind / layouts.size])
      endings_of_one(job, layout, tags, bin.pages, is_mixed) == endings.by_bin[number]
    }
  }

  var endings = Endings()
  for bin in bins {
    layout = layouts[Int(bin.kind) % layouts.size]
    tags = tag_sets[Int(bin.kind) / layouts.size]
    endings.add_bin(try endings_of_one(job, layout, tags, bin.pages, is_mixed))
  }

  endings.pad()
  endings
}

fn Binner.finish(take self, job: Job, layouts: Layouts) -> Share? {
  endings = try endings_for(job, layouts.list(), @tag_sets.all, @bins.all, layouts is :mixed(_))
  Share { parts: @parts, endings }
}

pub data PartId { share: Size, part: Size }

pub type Manifest { shares: List<Share>, pub readonly parts: List<PartId> }

// Returns none unless every statement can be sent.
pub fn prepare(job: Job, layouts: Layouts, mailing: Mailing) -> Manifest? {
  paginator = Paginator(layouts.list().map(layout => layout.geometry))
  found = survey.run(
    job,
    paginator,
    mailing,
    () => Binner {
      paginator,
      chooser: if layouts is :mixed(mix) { Chooser(job, mix) } else { none },
      tag_sets: TagSets(job),
    },
    (take binner) => binner.finish(job, layouts),
  )

  var shares = List<Share>(), parts = List<PartId>()
  for each in take found {
    share = try take each
    for part in 0..share.parts.size { parts.push(PartId { share: shares.size, part }) }
    shares.push(share)
  }

  parts.sort_by_int(id => shares[id.share].parts[id.part].position)
  Manifest { shares, parts }
}

// Returns the rows of these parts.
pub fn Manifest.rows(self, parts: [PartId]) -> List<u8> {
  var out = List<u8>(), size: Size = 0
  for each in parts {
    share = @shares[each.share]
    size = share.parts[each.part].write(share.endings, edit out, size)
  }

  out.truncate(size)
  out
}
