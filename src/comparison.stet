// Adds up what a whole mailing takes under each layout.
import parallel
import ./candidates { Candidates }
import ./counts as page_counts { PageCounts }
import ./job as jobs { Job }
import ./labels { Label, classes_in }
import ./ledger as ledgers { Ledger }
import ./mailing as mailings { Mailing }
import ./overflow { BinLimit, usual_max_counts }
import ./pool { Pools }
import ./scanner { Scan }
import ./statements as lines { NoStatements }
import ./supplies { Census, Supplies }
import ./survey { Collector }
import ./tag_sets { TagSets }
import ./tally as tallies { Tally }
import ./totals { Totals }

// Supplies are counted for the layouts that do best on a sample: up to this many, of those that
// cost at most this percentage more than the best.
const max_favorites = 3
const favorite_percent = 1

// What one core finished with. It has a census for each favorite, beside that layout's position in
// the job.
type Share {
  statements: Int,
  tag_sets: List<List<Size>>,
  censuses: List<(Size, Census)>,
  totals: List<Totals>,
}

// What one core has found so far.
type Accounts {
  candidates: read Candidates,
  tag_sets: TagSets,
  tally: Tally,
  ledger: Ledger,
  limit: BinLimit,
  statements: Int = 0,
  censuses: List<(Size, Census)>,
}

fn Accounts.new(candidates: Candidates, favorites: [Size], limit: BinLimit) -> Accounts {
  from candidates

  Accounts {
    candidates,
    tag_sets: TagSets(candidates.job),
    tally: Tally(candidates.paginator),
    ledger: Ledger(candidates),
    limit,
    censuses: favorites.map(layout => (layout, Census())),
  }
}

simd fn Accounts.count_batch(edit self, labels: [Label], counts: PageCounts) {
  // Every batch is counted, whole and just once.
  claim Tally.count_batch.calls.size == 1
  claim before Tally.count_batch(labels: these, counts: theirs) {
    these == labels and theirs == counts
  }

  @statements += labels.size
  classes = classes_in(labels)
  @ledger.reject_unmailable(labels, classes, counts)
  @tally.count_batch(labels, classes, counts)
  @limit.enforce(@tally.counts_held(), () => @ledger.settle(edit @tally, @tag_sets.classes))
  for edit (layout, census) in @censuses {
    pages = counts.at(@candidates.paginator.places[layout])
    for lane, label in labels { census.add(label.tag_set, pages[lane]) }
  }
}

fn Accounts.finish(take self) -> Share {
  totals = @ledger.finish(@tally, @tag_sets.classes)
  Share { statements: @statements, tag_sets: @tag_sets.into_list(), censuses: @censuses, totals }
}

Accounts is Collector {
  fn learn(edit self, tag_sets: [List<Size>]) { @tag_sets.learn(tag_sets) }

  fn tune_pools(self, edit pools: Pools<Label>, scan: Scan) {
    @limit.tune(edit pools, scan.chunk.position)
  }

  fn label_lines(edit self, scan: Scan) -> List<Label> {
    labels = List.filled_by(scan.lines.size, index => {
      line = scan.lines[index]
      class = @tag_sets.class_of(line.tag_set)
      Label { position: scan.position(line), tag_set: u32(line.tag_set), class }
    })

    @ledger.learn(@tag_sets.classes)
    labels
  }

  fn add_batch(edit self, labels: [Label], counts: PageCounts) { @count_batch(labels, counts) }
}

fn shares_of(
  candidates: Candidates,
  mailing: Mailing,
  favorites: [Size],
  max_counts: Size = usual_max_counts,
) -> List<Share> {
  limit = BinLimit(mailing, max_counts)
  survey.run(
    candidates.job,
    candidates.paginator,
    mailing,
    () => Accounts(candidates, favorites, limit),
    (take accounts) => accounts.finish(),
  )
}

fn sum_of(job: Job, shares: [Share]) -> List<Totals> {
  var sum = List.filled(job.layouts.size, Totals {})
  for share in shares {
    for layout, more in share.totals { sum[layout].add(more) }
  }

  sum
}

// Returns the totals for each of the job's layouts.
pub fn totals_by_layout(job: Job, mailing: Mailing) -> List<Totals> {
  sum_of(job, shares_of(Candidates(job), mailing, []))
}

fn favorites_for(candidates: Candidates, sample: Mailing) -> List<Size> {
  // The sample may end before the mailing's first statement does.
  shares = shares_of(candidates, sample, []) catch NoStatements(_) { [] }
  totals = sum_of(candidates.job, shares)
  ranked = ranking(totals)
  ranked.first_items(max_favorites).filter(layout => {
    least = totals[ranked[0]].cost()
    totals[layout].cost() - least <= least / 100 * favorite_percent
  })
}

// The supplies are the best layout's, and are all 0 if every layout is ruled out.
pub data Comparison { statements: Int, totals: List<Totals>, supplies: Supplies }

// If the best layout isn't among the favorites, this reads the mailing again for its supplies.
fn compare_with_favorites(
  candidates: Candidates,
  mailing: Mailing,
  favorites: [Size],
  max_counts: Size = usual_max_counts,
) -> Comparison {
  job = candidates.job
  var shares = shares_of(candidates, mailing, favorites, max_counts)
  statements = shares.sum(share => share.statements)
  var found = Comparison { statements, totals: sum_of(job, shares), supplies: Supplies(job) }
  best = ranking(found.totals).first() else return found

  layout = job.layouts[best]
  census = favorites.find(best) else {
    shares = shares_of(Candidates(Job { ..job, layouts: [layout] }), mailing, [0])
    0
  }

  for part in parallel.map(
    shares,
    share => share.censuses[census].1.supplies(job, layout, share.tag_sets),
  ) {
    found.supplies.add(part)
  }

  found
}

pub fn compare(job: Job, mailing: Mailing) -> Comparison {
  candidates = Candidates(job)
  compare_with_favorites(candidates, mailing, favorites_for(candidates, mailing.sample()))
}

// Returns the positions of the usable layouts, cheapest first. Ties go to the fewest sheets, and
// then to the layout that's listed first.
pub fn ranking(totals: [Totals]) -> List<Size> {
  claim every index in result { index < totals.size }
  claim every index, each in totals {
    result.has(index) == (each.unprintable.count == 0 and each.unmailable.count == 0)
  }

  claim every index in result {
    totals[result[0]].materials + totals[result[0]].postage
      <= totals[index].materials + totals[index].postage
  }

  usable =
    List.filled_by(totals.size, index => Size(index)).filter(index => totals[index].is_usable())
  usable.sorted_by(index => (totals[index].cost(), totals[index].sheets))
}
