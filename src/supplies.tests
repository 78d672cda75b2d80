import ./comparison
import ./mailing as mailings { Mailing }
import ./manifest
import ./mix as mixes { Layouts }
import ./mix_summary
import ./samples

// Counts what a manifest's text lists, and checks each row against its envelope's limit.
fn listed_supplies(job: Job, layouts: Layouts, mailing: Mailing) -> Supplies? {
  prepared = try manifest.prepare(job, layouts, mailing)
  var listed = Supplies(job)
  for row in prepared.rows(prepared.parts).utf8_lossy().lines() {
    cells = row.split(',').list()
    kind = job.envelopes.find_where(each => each.name == cells[3]) else panic("it's the job's")
    names = cells[7].words().list() + cells[8].words().list()
    if job.envelopes[kind].max_inserts is some(limit) { expect names.size <= limit }

    listed.envelopes[kind] += 1
    for at, insert in job.inserts {
      listed.inserts[at] += names.count(name => name == insert.name)
    }
  }

  listed
}

test "the supplies are those in the manifest, whose rows keep to their limits" (_run: u16) {
  (base, mix) = samples.any_mix()
  job = Job { ..base, layouts: Layouts.mixed(mix).list() }
  all = samples.any_statements(job)
  sendable = all.filter(statement => mixes.choose_for(job, mix, statement) is not none)
  samples.with_mailing(job, sendable, mailing => {
    listed = listed_supplies(job, :mixed(mix), mailing)
    expect listed == mix_summary.summarize(job, mix, mailing).supplies

    found = comparison.compare(job, mailing)
    if comparison.ranking(found.totals).first() is some(best) {
      expect listed_supplies(job, :one(job.layouts[best]), mailing) == found.supplies
    }
  })
}
