// Adds up what a whole mailing takes under each layout.
import masks
import parallel
import ./envelopes { Money, Piece }
import ./job as jobs { Job, Layout }
import ./lanes { PageCounts, Paginator, lane_count }
import ./statements { Statement }

// The work is shared among the cores in this many parts.
const part_count = 32

pub data Totals {
  pages: Int = 0,
  sheets: Int = 0,
  materials: Money = 0,  // This is for the sheets and the envelopes.
  postage: Money = 0,
  envelopes: List<Int>,  // These two count each kind, in the job's order.
  inserts: List<Int>,

  // These statements are left out of the figures above. The first kind can't be laid out within
  // the rules, and the second has no envelope that can carry its notices and one sheet.
  unprintable: Int = 0,
  unmailable: Int = 0,
}

fn Totals.empty(job: Job) -> Totals {
  Totals {
    envelopes: List.filled(job.envelopes.size, 0),
    inserts: List.filled(job.inserts.size, 0),
  }
}

pub fn Totals.cost(self) -> Money { @materials + @postage }

pub fn Totals.is_usable(self) -> Bool { @unprintable == 0 and @unmailable == 0 }

fn Totals.add(edit self, other: Totals, times: Int) {
  @pages += other.pages * times
  @sheets += other.sheets * times
  @materials += other.materials * times
  @postage += other.postage * times
  for kind, count in other.envelopes { @envelopes[kind] += count * times }
  for kind, count in other.inserts { @inserts[kind] += count * times }
  @unprintable += other.unprintable * times
  @unmailable += other.unmailable * times
}

fn statement_totals(job: Job, layout: Layout, tags: [Size], pages: u32) -> Totals {
  if pages == lanes.unprintable { return Totals { ..Totals.empty(job), unprintable: 1 } }
  pieces = job.pack(layout, tags, pages) else return Totals { ..Totals.empty(job), unmailable: 1 }
  sheets = pieces.sum(piece => piece.contents.sheets)
  Totals {
    pages,
    sheets,
    materials: layout.sheet_price * sheets + pieces.sum(piece => piece.envelope.price),
    postage: pieces.sum(piece => piece.postage),
    envelopes: job.envelopes.map(kind => pieces.count(piece => piece.envelope == kind)),
    inserts: job.inserts.map(kind => pieces.count(piece => piece.contents.inserts.has(kind))),
  }
}

// How many statements have each number of pages.
type Histogram = Map<u32, Int>

// Statements of about one length have just a few different counts, so this takes each in turn and
// finds all of its lanes at once.
simd fn record(edit histograms: [Histogram], by_layout: [PageCounts], batch_size: Size) {
  for layout, counts in by_layout {
    var left = (u64(1) << batch_size) - 1
    while left != 0 {
      pages = counts[masks.first_set_bit(left)]
      alike = left & masks.bitmask_x32(lane => counts[lane] == pages)
      histograms[layout].get_or_insert(pages, 0) += alike.count_ones()
      left ^= alike
    }
  }
}

// Statements with the same tags, which cost the same if they have as many pages.
type Cohort { tags: [Size], positions: [Size] }

fn add_cohort(
  edit totals: [Totals],
  job: Job,
  paginator: Paginator,
  mailing: [Statement],
  cohort: Cohort,
) {
  var histograms = List.filled(job.layouts.size, Map<u32, Int>())
  for positions in cohort.positions.chunks(lane_count) {
    var batch = List<read Statement>()
    for position in positions { batch.push(mailing[position]) }
    record(edit histograms, paginator.count_pages(batch), batch.size)
  }

  for index, layout in job.layouts {
    for pages, count in histograms[index] {
      totals[index].add(statement_totals(job, layout, cohort.tags, pages), count)
    }
  }
}

// Returns the totals for each of the job's layouts.
pub fn compare(job: Job, mailing: [Statement], cohort_size: Size = 4096) -> List<Totals> {
  // Shortest first, so that the lanes of a batch finish at about the same time.
  lengths =
    parallel.map(mailing, statement => statement.sections.sum(section => section.entries.size))
  var order = List.filled_by(mailing.size, position => Size(position))
  order.sort_by_int(position => lengths[position])

  var by_tags = Map<List<Size>, List<Size>>(), cohorts = List<Cohort>()
  for position in order {
    by_tags.get_or_insert(mailing[position].tags, []).push(position)
  }

  for tags, alike in by_tags {
    for positions in alike.chunks(cohort_size) { cohorts.push(Cohort { tags, positions }) }
  }

  paginator = Paginator(job.rules, job.layouts.map(layout => layout.geometry))
  parallel.fold(
    cohorts.size,
    part_count,
    List.filled(job.layouts.size, Totals.empty(job)),
    (edit totals, index) => add_cohort(edit totals, job, paginator, mailing, cohorts[index]),
    (edit totals, take part) => {
      for index, more in part { totals[index].add(more, 1) }
    },
  )
}

// Returns the positions of the usable layouts, cheapest first. Ties go to the fewest sheets, and
// then to the layout that's listed first.
pub fn ranking(totals: [Totals]) -> List<Size> {
  claim every index in result { index < totals.size }
  claim every index, each in totals {
    result.has(index) == (each.unprintable == 0 and each.unmailable == 0)
  }

  claim every index in result {
    totals[result[0]].materials + totals[result[0]].postage
      <= totals[index].materials + totals[index].postage
  }

  usable =
    List.filled_by(totals.size, index => Size(index)).filter(index => totals[index].is_usable())
  usable.sorted_by(index => (totals[index].cost(), totals[index].sheets))
}
