import sim
import ./pages
import ./samples

const demo: [u8] = embed "../demo/job.json"

fn reject(edit rejects: Rejects, position: Size) {
  rejects = Rejects { count: rejects.count + 1, first: rejects.first else position }
}

// Takes one statement at a time through the plain paginator.
fn plain_totals(job: Job, layout: Layout, mailing: [Statement]) -> Totals {
  var totals = Totals { envelopes: job.envelopes.map(_ => 0), inserts: job.inserts.map(_ => 0) }
  for position, statement in mailing {
    laid_out = pages.paginate(statement, job.rules, layout.geometry) else {
      reject(edit totals.unprintable, position)
      continue
    }

    pieces = job.pack(layout, statement.tags, laid_out.size) else {
      reject(edit totals.unmailable, position)
      continue
    }

    totals.pages += laid_out.size
    for piece in pieces {
      totals.sheets += piece.contents.sheets
      totals.materials += layout.sheet_price * piece.contents.sheets + piece.envelope.price
      totals.postage += piece.postage
      for at, envelope in job.envelopes {
        totals.envelopes[at] += Int(envelope.name == piece.envelope.name)
      }

      for at, insert in job.inserts {
        totals.inserts[at] += piece.contents.inserts.count(each => each.name == insert.name)
      }
    }
  }

  totals
}

// The heaviest sheet is too heavy to go with the demo's overdraft notice.
fn any_layout() -> Layout {
  Layout {
    name: "any",
    geometry: samples.any_geometry(),
    duplex: Sim.below(2) == 0,
    sheet_grams: envelopes.Grams.units(sim.one_of([5000, 200_000, 480_000])),
    sheet_price: Money.units(Sim.below(3)),
  }
}

test "the totals match those of one statement at a time" (_run: u16) {
  job = Job {
    ..jobs.parse(demo),
    rules: samples.any_rules(),
    layouts: List.filled_by(1 + Sim.below(5), _ => any_layout()),
  }

  mailing = List.filled_by(Sim.below(70), _ => Statement {
    ..samples.any_statement(5),
    tags: List.filled_by(sim.one_of([0, 0, 0, 0, 1, 2]), _ => Size(Sim.below(job.inserts.size))),
  })

  expect compare(job, mailing, cohort_size: sim.one_of([100, 3]))
    == job.layouts.map(layout => plain_totals(job, layout, mailing))
}

test "the cheapest usable layout is first, and then the one with less paper" {
  base = Totals { sheets: 5, materials: 1, postage: 9, envelopes: [], inserts: [] }
  expect ranking([
    base,
    Totals { ..base, postage: 0, unprintable: Rejects { count: 1, first: 0 } },
    Totals { ..base, sheets: 4 },
    Totals { ..base, postage: 0, unmailable: Rejects { count: 1, first: 0 } },
    Totals { ..base, sheets: 6, materials: 0 },
    base,
  ]) == [4, 2, 0, 5]
}
