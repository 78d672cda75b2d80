// Adds up what a whole mailing takes when each statement has its own layout from a mix.
import ./chooser as choosers { Chooser }
import ./counts as page_counts { PageCounts }
import ./envelopes { Amount }
import ./job as jobs { Job, Mix }
import ./mailing as mailings { Mailing }
import ./paginator as paginators { Paginator }
import ./scanner { Scan }
import ./supplies { Census, Supplies }
import ./survey { Collector }
import ./totals { Totals }

// The statements that got one layout.
pub data Row {
  statements: Int = 0,
  rescued: Int = 0,
  totals: Totals = Totals {},
  saving: Amount = 0,
}

fn Row.add(edit self, other: Row) {
  @statements += other.statements
  @rescued += other.rescued
  @totals.add_mailed(other.totals, 1)
  @saving += other.saving
}

// The rows are in the mix's order. `unsent` has the positions of the statements that got no layout.
pub data Summary { rows: List<Row>, supplies: Supplies, unsent: List<Size> = [] }

fn Summary.new(job: Job, mix: Mix) -> Summary {
  Summary { rows: mix.map(_ => Row {}), supplies: Supplies(job) }
}

pub fn Summary.total(self) -> Row {
  var total = Row {}
  for row in @rows { total.add(row) }
  total
}

data MixLabel { position: Size, tag_set: u32 }

// What one core has found so far. The totals and supplies wait in a census for each layout until
// the end.
type Summarizer {
  paginator: read Paginator,
  chooser: Chooser,
  summary: Summary,
  censuses: List<Census>,
}

Summarizer is Collector {
  fn learn(edit self, tag_sets: [List<Size>]) { @chooser.learn(tag_sets) }

  fn label_lines(edit self, scan: Scan) -> List<MixLabel> {
    scan.lines.map(line => MixLabel { position: scan.position(line), tag_set: u32(line.tag_set) })
  }

  fn add_batch(edit self, labels: [MixLabel], counts: PageCounts) {
    by_member = @paginator.places.map(place => counts.at(place))
    for lane, label in labels {
      choice = @chooser.choose(label.tag_set, by_member, lane) else {
        @summary.unsent.push(label.position)
        continue
      }

      @censuses[choice.member].add(label.tag_set, choice.pages)
      edit row = @summary.rows[choice.member]
      row.statements += 1
      if choice.saving is some(saving) { row.saving += saving } else { row.rescued += 1 }
    }
  }
}

fn Summarizer.finish(take self, job: Job) -> Summary {
  for at, member in @chooser.mix {
    @censuses[at].pack_each(job, member.layout, @chooser.tag_sets.all, (pages, pieces, count) => {
      @summary.rows[at].totals.add_mailed(Totals.of(member.layout, pages, pieces), count)
      @summary.supplies.add_pieces(job, pieces, count)
    })
  }

  @summary
}

pub fn summarize(job: Job, mix: Mix, mailing: Mailing) -> Summary {
  paginator = Paginator(mix.map(member => member.layout.geometry))
  parts = survey.run(
    job,
    paginator,
    mailing,
    () => Summarizer {
      paginator,
      chooser: Chooser(job, mix),
      summary: Summary(job, mix),
      censuses: mix.map(_ => Census()),
    },
    (take summarizer) => summarizer.finish(job),
  )

  var whole = Summary(job, mix)
  for part in take parts {
    for at, row in part.rows { whole.rows[at].add(row) }
    whole.supplies.add(part.supplies)
    whole.unsent.extend(part.unsent)
  }

  whole.unsent.sort()
  whole
}
