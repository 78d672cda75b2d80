// Adds up what a whole mailing takes under each layout.
import masks
import parallel
import ./envelopes { Money }
import ./job as jobs { Job, Layout }
import ./lanes { PageCounts, Paginator, lane_count }
import ./statements { Statement }

// The work is shared among the cores in this many parts.
const part_count = 128

// A number of statements, with the position of the first, so that someone can look at it.
pub data Rejects { count: Int = 0, first: Size? = none }

fn Rejects.add(edit self, other: Rejects) {
  @count += other.count
  if other.first is some(position) { @first = min(position, @first else position) }
}

pub data Totals {
  pages: Int = 0,
  sheets: Int = 0,
  materials: Money = 0,  // This is for the sheets and the envelopes.
  postage: Money = 0,
  envelopes: List<Int>,  // These two count each kind, in the job's order.
  inserts: List<Int>,

  // These statements are left out of the figures above. The first kind can't be laid out within
  // the rules, and the second has no envelope that can carry its notices and one sheet.
  unprintable: Rejects = Rejects {},
  unmailable: Rejects = Rejects {},
}

fn Totals.empty(job: Job) -> Totals {
  Totals {
    envelopes: List.filled(job.envelopes.size, 0),
    inserts: List.filled(job.inserts.size, 0),
  }
}

pub fn Totals.cost(self) -> Money { @materials + @postage }

pub fn Totals.is_usable(self) -> Bool { @unprintable.count == 0 and @unmailable.count == 0 }

fn Totals.add(edit self, other: Totals) {
  @pages += other.pages
  @sheets += other.sheets
  @materials += other.materials
  @postage += other.postage
  for kind, count in other.envelopes { @envelopes[kind] += count }
  for kind, count in other.inserts { @inserts[kind] += count }
  @unprintable.add(other.unprintable)
  @unmailable.add(other.unmailable)
}

// Statements that have the same tags and number of pages, and so are all packed alike.
data Bin { count: Int, first: Size }

// The key is the number of pages.
type Histogram = Map<u32, Bin>

fn Totals.add_bin(edit self, job: Job, layout: Layout, tags: [Size], pages: u32, bin: Bin) {
  rejects = Rejects { count: bin.count, first: bin.first }
  if pages == lanes.unprintable { return @unprintable.add(rejects) }
  pieces = job.pack(layout, tags, pages) else return @unmailable.add(rejects)

  @pages += bin.count * pages
  for piece in pieces {
    @sheets += piece.contents.sheets * bin.count
    @materials += (layout.sheet_price * piece.contents.sheets + piece.envelope.price) * bin.count
    @postage += piece.postage * bin.count
    for kind, envelope in job.envelopes {
      if piece.envelope == envelope { @envelopes[kind] += bin.count }
    }

    for kind, insert in job.inserts {
      if piece.contents.inserts.has(insert) { @inserts[kind] += bin.count }
    }
  }
}

// Statements of about one length have just a few different counts, so this takes each in turn and
// finds all of its lanes at once. The positions have to be in order.
simd fn record(edit histograms: [Histogram], by_layout: [PageCounts], positions: [Size]) {
  for layout, counts in by_layout {
    var left = (u64(1) << positions.size) - 1
    while left != 0 {
      first_lane = masks.first_set_bit(left)
      (pages, first) = (counts[first_lane], positions[first_lane])
      alike = left & masks.bitmask_x32(lane => counts[lane] == pages)
      edit bin = histograms[layout].get_or_insert(pages, Bin { count: 0, first })
      bin = Bin { count: bin.count + alike.count_ones(), first: min(bin.first, first) }
      left ^= alike
    }
  }
}

// Statements with the same tags, which cost the same if they have as many pages.
type Cohort { tags: [Size], positions: [Size] }

fn add_cohort(
  edit totals: [Totals],
  job: Job,
  paginator: Paginator,
  mailing: [Statement],
  cohort: Cohort,
) {
  var histograms = List.filled(job.layouts.size, Map<u32, Bin>())
  for chunk in cohort.positions.chunks(lane_count) {
    positions = chunk.sorted()
    var batch = List<read Statement>()
    for position in positions { batch.push(mailing[position]) }
    record(edit histograms, paginator.count_pages(batch), positions)
  }

  for index, layout in job.layouts {
    for pages, bin in histograms[index] {
      totals[index].add_bin(job, layout, cohort.tags, pages, bin)
    }
  }
}

// Returns the totals for each of the job's layouts.
pub fn compare(job: Job, mailing: [Statement], cohort_size: Size = 4096) -> List<Totals> {
  // Longest first, so that a batch's lanes finish together and no core is left with a long job.
  lengths =
    parallel.map(mailing, statement => statement.sections.sum(section => section.entries.size))
  var order = List.filled_by(mailing.size, position => Size(position))
  order.sort_by_int(position => -lengths[position])

  var by_tags = Map<List<Size>, List<Size>>(), cohorts = List<Cohort>()
  for position in order {
    by_tags.get_or_insert(mailing[position].tags, []).push(position)
  }

  for tags, alike in by_tags {
    for positions in alike.chunks(cohort_size) { cohorts.push(Cohort { tags, positions }) }
  }

  paginator = Paginator(job.rules, job.layouts.map(layout => layout.geometry))
  parallel.fold(
    cohorts.size,
    part_count,
    List.filled(job.layouts.size, Totals.empty(job)),
    (edit totals, index) => add_cohort(edit totals, job, paginator, mailing, cohorts[index]),
    (edit totals, take part) => {
      for index, more in part { totals[index].add(more) }
    },
  )
}

// Returns the positions of the usable layouts, cheapest first. Ties go to the fewest sheets, and
// then to the layout that's listed first.
pub fn ranking(totals: [Totals]) -> List<Size> {
  claim every index in result { index < totals.size }
  claim every index, each in totals {
    result.has(index) == (each.unprintable.count == 0 and each.unmailable.count == 0)
  }

  claim every index in result {
    totals[result[0]].materials + totals[result[0]].postage
      <= totals[index].materials + totals[index].postage
  }

  usable =
    List.filled_by(totals.size, index => Size(index)).filter(index => totals[index].is_usable())
  usable.sorted_by(index => (totals[index].cost(), totals[index].sheets))
}
