// Adds up what a whole mailing takes under each layout.
import cores
import parallel
import ./batch as batches { Batch }
import ./counts as page_counts { PageCounts }
import ./job as jobs { Job }
import ./labels { Label }
import ./mailing as mailings { Mailing }
import ./pool { Grouping, Pools }
import ./scanner { Scan }
import ./statements as lines { NoStatements }
import ./supplies { Census, Supplies }
import ./tag_sets { TagSets }
import ./tally as tallies { Plan, Tally }
import ./totals { Totals }

// Supplies are counted for the layouts that do best on a sample: up to this many, of those that
// cost at most this percentage more than the best.
const max_favorites = 3
const favorite_percent = 1

// A height and its space seldom take more of a mailing than this.
const bytes_per_row = 4

// What one core found. It has a census for each favorite, beside that layout's position in the job.
type Share {
  statements: Int = 0,
  tag_sets: List<List<Size>> = [],
  censuses: List<(Size, Census)>,
  totals: List<Totals> = [],
}

type Worker { share: Share, tally: Tally, pools: Pools<Label>, tag_sets: TagSets }

simd fn add_batch(
  edit share: Share,
  edit tally: Tally,
  plan: Plan,
  tag_sets: TagSets,
  labels: [Label],
  counts: PageCounts,
) {
  tally.add_batch(plan, tag_sets.classes, labels, counts)
  for edit (layout, census) in share.censuses {
    pages = counts.at(plan.paginator.places[layout])
    for lane, label in labels { census.add(label.tag_set, pages[lane]) }
  }
}

fn class_of(label: Label) -> u32 { label.class }

// How many rows a core may keep waiting, so that it isn't left at work long after the others.
// That's its share of the rest of the mailing, or of an eighth of the whole, since small pools
// waste work.
fn fair_rows(mailing: Mailing, position: Size, core_count: Size) -> Size {
  max(mailing.size - position, mailing.size / 8) / core_count / bytes_per_row
}

fn Worker.add_scan(edit self, plan: Plan, scan: Scan, pool_rows: Size) {
  @tag_sets.learn(scan.tag_sets)
  classes = scan.lines.map(line => @tag_sets.class_of(line.tag_set))

  // Settling a bin takes a pass over every layout. If the bins don't all fit, statements with the
  // same notices have to come together, or theirs would be settled again after every few batches.
  if @tally.has_overflowed {
    @pools.group(Grouping { kind_of: class_of, rows: pool_rows })
  }

  @share.statements += scan.lines.size
  @pools.add(
    scan,
    plan.paginator,
    (index, line) => Label {
      position: scan.position(line),
      tag_set: u32(line.tag_set),
      class: classes[index],
    },
    (labels, counts) => add_batch(edit @share, edit @tally, plan, @tag_sets, labels, counts),
  )
}

fn Worker.finish(take self, plan: Plan) -> Share {
  @pools.finish(plan.paginator, (labels, counts) => {
    add_batch(edit @share, edit @tally, plan, @tag_sets, labels, counts)
  })

  totals = @tally.finish(plan, @tag_sets.classes)
  Share { ..@share, tag_sets: @tag_sets.into_list(), totals }
}

fn survey(plan: Plan, mailing: Mailing, favorites: [Size]) -> List<Share> {
  core_count = cores.count()
  mailing.fold(
    plan.job.inserts,
    () => Worker {
      share: Share { censuses: favorites.map(layout => (layout, Census())) },
      tally: Tally(plan),
      tag_sets: TagSets(plan.job),
      pools: Pools.new<Label>(Batch(plan.job.rules)),
    },
    (edit worker, scan) => worker.add_scan(
      plan,
      scan,
      fair_rows(mailing, scan.chunk.position, core_count),
    ),
    (take worker) => worker.finish(plan),
  )
}

fn sum_of(job: Job, shares: [Share]) -> List<Totals> {
  var sum = List.filled(job.layouts.size, Totals {})
  for share in shares {
    for layout, more in share.totals { sum[layout].add(more) }
  }

  sum
}

// Returns the totals for each of the job's layouts.
pub fn totals_by_layout(job: Job, mailing: Mailing) -> List<Totals> {
  sum_of(job, survey(Plan(job), mailing, []))
}

fn favorites_for(plan: Plan, sample: Mailing) -> List<Size> {
  // The sample may end before the mailing's first statement does.
  shares = survey(plan, sample, []) catch NoStatements(_) { [] }
  totals = sum_of(plan.job, shares)
  ranked = ranking(totals)
  ranked.first_items(max_favorites).filter(layout => {
    least = totals[ranked[0]].cost()
    totals[layout].cost() - least <= least / 100 * favorite_percent
  })
}

// The supplies are the best layout's, and are all 0 if every layout is ruled out.
pub data Comparison { statements: Int, totals: List<Totals>, supplies: Supplies }

// If the best layout isn't among the favorites, this reads the mailing again for its supplies.
fn compare_with_favorites(plan: Plan, mailing: Mailing, favorites: [Size]) -> Comparison {
  job = plan.job
  var shares = survey(plan, mailing, favorites)
  statements = shares.sum(share => share.statements)
  var found = Comparison { statements, totals: sum_of(job, shares), supplies: Supplies(job) }
  best = ranking(found.totals).first() else return found

  layout = job.layouts[best]
  census = favorites.find(best) else {
    shares = survey(Plan(Job { ..job, layouts: [layout] }), mailing, [0])
    0
  }

  for part in parallel.map(
    shares,
    share => share.censuses[census].1.supplies(job, layout, share.tag_sets),
  ) {
    found.supplies.add(part)
  }

  found
}

pub fn compare(job: Job, mailing: Mailing) -> Comparison {
  plan = Plan(job)
  compare_with_favorites(plan, mailing, favorites_for(plan, mailing.sample()))
}

// Returns the positions of the usable layouts, cheapest first. Ties go to the fewest sheets, and
// then to the layout that's listed first.
pub fn ranking(totals: [Totals]) -> List<Size> {
  claim every index in result { index < totals.size }
  claim every index, each in totals {
    result.has(index) == (each.unprintable.count == 0 and each.unmailable.count == 0)
  }

  claim every index in result {
    totals[result[0]].materials + totals[result[0]].postage
      <= totals[index].materials + totals[index].postage
  }

  usable =
    List.filled_by(totals.size, index => Size(index)).filter(index => totals[index].is_usable())
  usable.sorted_by(index => (totals[index].cost(), totals[index].sheets))
}
