// The packing list: a CSV file with a row for each envelope, in the mailing's order.
// None of it may be printed until the whole mailing has been checked, so each statement is kept
// until then, in about five bytes.
import ./batch as batches
import ./chooser as choosers { Chooser }
import ./counts as page_counts { PageCounts, unprintable }
import ./job as jobs { Job, Layout }
import ./mailing as mailings { Mailing }
import ./manifest/cells { Ending, ending_for }
import ./manifest/endings { Endings }
import ./manifest/layout_bins { LayoutBin, LayoutBins }
import ./manifest/packed_ids { PackedIds }
import ./manifest/part { Part }
import ./mix as mixes { Layouts }
import ./paginator as paginators { Paginator }
import ./scanner { Scan }
import ./survey { Collector }

// A statement's place among one core's parts, and its set of tags.
data Address { part: u32, index: u32, tag_set: u32 }

// Says that none of these labels is for this statement.
spec fn leaves_out(labels: [Address], from: Int, to: Int, part: Int, index: Int) -> Bool {
  every lane, label in labels {
    not (from <= lane < to and label.part == part and label.index == index)
  }
}

// Says that each of the first `done` statements is in a bin for its own tags, and has its own pages
// under that bin's layout. Only if there are several layouts may it have none instead.
spec fn are_binned(
  parts: [Part],
  bins: LayoutBins,
  labels: [Address],
  done: Int,
  counts: PageCounts,
  places: [Size],
) -> Bool {
  every lane, label in labels {
    if lane < done and leaves_out(labels, lane + 1, done, label.part, label.index) {
      lane < batches.lane_count
        and label.part < parts.size
        and label.index < parts[label.part].statement_count()
        and bins.get(parts[label.part].bin_at(label.index)) is some(bin)
        and bin.tag_set == label.tag_set
        and bin.member < places.size
        and (bin.pages == counts.pages_at(places[bin.member], lane)
          or (places.size > 1 and bin.pages == unprintable))
    }
  }
}

// Says that no statement but those has changed its bin's number.
spec fn others_stay(now: [Part], was: [Part], labels: [Address], done: Int) -> Bool {
  now.size == was.size and every at, part in now {
    part.statement_count() == was[at].statement_count()
      and every index in 0..part.statement_count() {
        if leaves_out(labels, 0, done, at, index) { part.bin_at(index) == was[at].bin_at(index) }
      }
  }
}

simd fn bin_batch(
  edit parts: [Part],
  edit bins: LayoutBins,
  edit chooser: Chooser,
  labels: [Address],
  counts: PageCounts,
  places: [Size],
) {
  require places.size == chooser.mix.size == bins.member_count
  claim are_binned(parts, bins, labels, labels.size, counts, places)
  claim others_stay(parts, old parts, labels, labels.size) and bins.keeps(old bins)

  by_member = places.map(place => counts.at(place))
  for lane, label in labels {
    (member, pages) = chooser.place(label.tag_set, by_member, lane)
    number = bins.number(LayoutBin { member, tag_set: label.tag_set, pages })
    parts[label.part].set_bin(label.index, number)
  }
}

// Returns none if a statement with these tags and pages can't be sent.
fn endings_of_one(
  job: Job,
  layouts: Layouts,
  layout: Layout,
  tags: [Size],
  pages: u32,
) -> List<Ending>? {
  claim (result is not none) == (pages != unprintable and job.can_mail(layout, tags))

  pieces = try job.pack(layout, tags, pages)
  List.filled_by(pieces.size, index => ending_for(pages, index + 1, pieces[index], layout, layouts))
}

// What one core has found so far.
type Binner {
  paginator: read Paginator,
  chooser: Chooser,
  bins: LayoutBins,
  parts: List<Part> = [],
  scratch: List<u8> = [],
}

Binner is Collector {
  fn learn(edit self, tag_sets: [List<Size>]) { @chooser.learn(tag_sets) }

  fn label_lines(edit self, scan: Scan) -> List<Address> {
    if scan.lines.is_empty() { return [] }

    part = u32(@parts.size)
    @parts.push(Part(scan.chunk.position, PackedIds.of(scan, edit @scratch), scan.lines.size))
    List.filled_by(scan.lines.size, index => {
      Address { part, index: u32(index), tag_set: u32(scan.lines[index].tag_set) }
    })
  }

  fn add_batch(edit self, labels: [Address], counts: PageCounts) {
    bin_batch(edit @parts, edit @bins, edit @chooser, labels, counts, @paginator.places)
  }
}

// Returns none if the statements in some bin can't be sent.
fn Binner.endings(self, job: Job, layouts: Layouts) -> Endings? {
  // Each bin has the endings for its own layout, tags and pages.
  claim if result is some(endings) {
    endings.by_bin.size == @bins.count() and every number, own in endings.by_bin {
      bin = @bins.at(number)
      (layout, tags) = (@chooser.mix[bin.member].layout, @chooser.tag_sets.all[bin.tag_set])
      endings_of_one(job, layouts, layout, tags, bin.pages) == own
    }
  }

  var endings = Endings()
  for number in 0..@bins.count() {
    bin = @bins.at(number)
    layout = @chooser.mix[bin.member].layout
    tags = @chooser.tag_sets.all[bin.tag_set]
    endings.add_bin(try endings_of_one(job, layouts, layout, tags, bin.pages))
  }

  endings.pad()
  endings
}

// What one core found.
type Share { parts: List<Part>, endings: Endings }

fn Binner.finish(take self, job: Job, layouts: Layouts) -> Share? {
  endings = try @endings(job, layouts)
  Share { parts: @parts, endings }
}

pub data PartId { share: Size, part: Size }

pub type Manifest { shares: List<Share>, pub readonly parts: List<PartId> }

// Returns none unless every statement can be sent.
pub fn prepare(job: Job, layouts: Layouts, mailing: Mailing) -> Manifest? {
  members = layouts.members()
  paginator = Paginator(members.map(member => member.layout.geometry))
  found = survey.run(
    job,
    paginator,
    mailing,
    () => Binner { paginator, chooser: Chooser(job, members), bins: LayoutBins(members.size) },
    (take binner) => binner.finish(job, layouts),
  )

  var shares = List<Share>(), parts = List<PartId>()
  for each in take found {
    share = try take each
    for part in 0..share.parts.size { parts.push(PartId { share: shares.size, part }) }
    shares.push(share)
  }

  parts.sort_by_int(id => shares[id.share].parts[id.part].position)
  Manifest { shares, parts }
}

// Most statements' rows take less than this, so the list that they're written to seldom has to
// move.
const likely_bytes_each = 100

// Returns the rows of these parts.
pub fn Manifest.rows(self, parts: [PartId]) -> List<u8> {
  statement_count = parts.sum(each => @shares[each.share].parts[each.part].statement_count())
  var out = List<u8>(), size: Size = 0
  out.reserve(statement_count * likely_bytes_each)
  for each in parts {
    share = @shares[each.share]
    size = share.parts[each.part].write(share.endings, edit out, size)
  }

  out.truncate(size)
  out
}
