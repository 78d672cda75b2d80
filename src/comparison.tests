import sim
import ./envelopes
import ./pages
import ./rejects { Rejects }
import ./samples
import ./statements { Section, Statement }

fn reject(edit rejects: Rejects, position: Size) {
  rejects = Rejects { count: rejects.count + 1, first: rejects.first else position }
}

// Takes one statement at a time through the plain paginator.
fn plain_totals(job: Job, layout: jobs.Layout, mailing: [Statement]) -> (Totals, Supplies) {
  var totals = Totals {}, needed = Supplies(job), next_position = 0
  for statement in mailing {
    position = next_position
    next_position += samples.written([statement], job.inserts).size
    laid_out = pages.paginate(statement, job.rules, layout.geometry) else {
      reject(edit totals.unprintable, position)
      continue
    }

    pieces = job.pack(layout, statement.tags, laid_out.size) else {
      reject(edit totals.unmailable, position)
      continue
    }

    totals.pages += laid_out.size
    for piece in pieces {
      totals.sheets += piece.contents.sheets
      totals.materials += envelopes.amount_of(layout.sheet_price) * piece.contents.sheets
      totals.materials += envelopes.amount_of(piece.envelope.price)
      totals.postage += envelopes.amount_of(piece.postage)
      totals.envelopes += 1
      for at, envelope in job.envelopes {
        needed.envelopes[at] += Int(envelope.name == piece.envelope.name)
      }

      for at, insert in job.inserts {
        needed.inserts[at] += piece.contents.inserts.count(each => each.name == insert.name)
      }
    }
  }

  (totals, needed)
}

fn plain_comparison(job: Job, mailing: [Statement]) -> Comparison {
  each_layout = job.layouts.map(layout => plain_totals(job, layout, mailing))
  totals = each_layout.map(both => both.0)
  needed = ranking(totals).first().map(best => each_layout[best].1) else Supplies(job)
  Comparison { statements: mailing.size, totals, supplies: needed }
}

// The heaviest sheet is too heavy to go with the demo's overdraft notice.
fn any_layout(geometry: pages.Geometry) -> jobs.Layout {
  jobs.Layout {
    name: "any",
    geometry,
    duplex: Sim.below(2) == 0,
    sheet_grams: envelopes.Grams.units(sim.one_of([5000, 200_000, 480_000])),
    sheet_price: envelopes.Money.units(Sim.below(3)),
  }
}

fn any_job(geometries: [pages.Geometry]) -> Job {
  Job { ..samples.any_job(), layouts: geometries.map(any_layout) }
}

fn expect_plain_totals(job: Job, statement_count: Size) {
  mailing = List.filled_by(statement_count, _ => Statement {
    ..samples.any_statement(5),
    tags: List.filled_by(sim.one_of([0, 0, 0, 0, 1, 2]), _ => samples.any_tag(job)),
  })

  expected = plain_comparison(job, mailing)
  samples.with_mailing(job, mailing, source => {
    found = compare(job, source)
    expect found == expected

    // It makes no difference if the favorite loses, or if the bins are settled after each batch.
    expect compare_with_favorites(Candidates(job), source, [0], max_counts: 0) == expected
  })
}

test "the totals match those of one statement at a time" (_run: u16) {
  geometries = List.filled_by(1 + Sim.below(5), _ => samples.any_geometry())
  expect_plain_totals(any_job(geometries), Sim.below(70))
}

test "they match for families of layouts, which share their counts" (_run: u16) {
  // The tallest first page is counted by itself, and the shortest later pages are often ruled out.
  first_pages = [Sim.below(7), 7 + Sim.below(7), 70]
  later_pages = [14 + Sim.below(10), 24 + Sim.below(30)]
  family = samples.family(samples.any_geometry(), first_pages, later_pages)
  job = any_job(family)
  paginator = Candidates(job).paginator
  expect paginator.place_count > paginator.slot_count
  expect_plain_totals(job, Sim.below(70))
  expect_plain_totals(any_job(family + samples.any_family(5) + family[..2]), Sim.below(70))
}

test "they match if the bins overflow, and later statements are grouped by their notices" {
  geometry = pages.Geometry { first_page: 4, later_pages: 6 }
  demo = samples.demo_job()
  layout = jobs.Layout { ..demo.layouts[0], geometry }
  job = Job {
    ..demo,
    layouts: [
      layout,
      jobs.Layout { ..layout, sheet_grams: 480 },
      jobs.Layout { ..layout, geometry: pages.Geometry { ..geometry, later_pages: 4 } },
    ],
  }

  // This is enough to fill the pools of several cores.
  mailing = List.filled_by(6000, at => Statement {
    id: "s",
    tags: if at % 3 == 0 { [1] } else { [] },
    sections: [Section { heading: u16(1 + at % 4), entries: List.filled(1 + at % 11, 1) }],
  })

  source = Mailing.in_memory(samples.written(mailing, job.inserts).bytes, 5000)
  expect compare_with_favorites(Candidates(job), source, [0], max_counts: 0)
    == plain_comparison(job, mailing)
}

test "the cheapest usable layout is first, and then the one with less paper" {
  base = Totals { sheets: 5, materials: 1, postage: 9 }
  expect ranking([
    base,
    Totals { ..base, postage: 0, unprintable: Rejects { count: 1, first: 0 } },
    Totals { ..base, sheets: 4 },
    Totals { ..base, postage: 0, unmailable: Rejects { count: 1, first: 0 } },
    Totals { ..base, sheets: 6, materials: 0 },
    base,
  ]) == [4, 2, 0, 5]
}
