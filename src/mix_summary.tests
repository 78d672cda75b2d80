import ./comparison { Comparison }
import ./samples
import ./statements { Statement }

// Returns what `compare` finds for a statement that's mailed alone, if this layout can send it.
fn mailed_alone(job: Job, layout: jobs.Layout, line: Str) -> Comparison? {
  found = comparison.compare(Job { ..job, layouts: [layout] }, Mailing.in_memory(line.bytes))
  if found.totals[0].is_usable() { found } else { none }
}

// Takes one statement at a time, and shares no code with the mix's rule.
fn plain_summary(job: Job, mix: Mix, all: [Statement]) -> Summary {
  var summary = Summary(job, mix), position: Size = 0
  for statement in all {
    line = samples.written([statement], job.inserts)
    alone = mix.map(member => mailed_alone(job, member.layout, line))
    var so_far: (Size, Comparison)? = none
    for at, member in mix {
      here = alone[at] else continue
      if statement.tags.any(tag => member.not_for.has(tag)) { continue }
      if so_far is some((_, there)) {
        saving = there.totals[0].cost() - here.totals[0].cost()
        if saving <= 0 or saving < Amount(member.min_saving.units) { continue }
      }

      so_far = (at, here)
    }

    if so_far is some((at, sent)) {
      saving = alone[0].map(usual => usual.totals[0].cost() - sent.totals[0].cost())
      summary.rows[at].add(Row {
        statements: 1,
        rescued: Int(saving is none),
        totals: sent.totals[0],
        saving: saving else 0,
      })

      summary.supplies.add(sent.supplies)
    } else {
      summary.unsent.push(position)
    }

    position += line.size
  }

  summary
}

test "the summary matches that of statements which are each mailed alone" (_run: u16) {
  (job, mix) = samples.any_mix()
  all = samples.any_statements(job)
  samples.with_mailing(job, all, mailing => {
    found = summarize(job, mix, mailing)
    expect found == plain_summary(job, mix, all)
  })
}
