// Notices and leaflets, in envelopes that can only take a few.
import server/scenarios { CommandResult, run_command }
import ../job_files {
  Envelope, Fallback, Insert, JobFile, Layout, Mix, app, band, current, layout, leaflet, notice,
  overdraft, terms,
}
import ../main { long_statements, printed, refused, with_files }

const loan = Insert { ..leaflet("loan", :tagged, grams: 2), sheets: 2 }
const card = leaflet("card")

const flat = Envelope {
  name: "flat",
  max_sheets: 60,
  grams: 15,
  price: 0.1,
  postage: [band(200, 1.5)],
}

// Adds a layout that takes two entries to a page, as a fallback.
fn with_tight_fallback(job: JobFile) -> JobFile {
  JobFile {
    ..job,
    layouts: [current, layout("tight", 190)],
    mix: Mix { fallbacks: [Fallback { layout: "tight", min_saving: 0.2, not_for: ["overdraft"] }] },
  }
}

test "the first leaflets that ride for free take the places, and are counted" with scenarios {
  job = JobFile {
    envelopes: [Envelope { max_inserts: 3 }],
    inserts: [terms, overdraft, leaflet("catalog", :tagged, grams: 12), loan, card, app],
  }

  mailing = long_statements([
    ("A", 1),
    ("B +overdraft", 1),
    ("C +loan", 1),
    ("D +catalog", 1),
    ("E +catalog", 4),
    ("F", 3),
  ])
  with_files(job, mailing, () => {
    expect run_command("manifest job mailing") == printed("""
      statement,pages,piece,envelope,sheets,grams,postage,notices,leaflets
      A,1,1,letter,1,12.000,0.6000,terms,card app
      B,1,1,letter,1,12.000,0.6000,terms overdraft,card
      C,1,1,letter,1,13.000,0.6000,terms,loan card
      D,1,1,letter,1,12.000,0.6000,terms,card app
      E,4,1,letter,4,38.000,0.8500,terms,catalog card
      F,3,1,letter,3,20.000,0.6000,terms,
      """)
    expect run_command("compare job mailing") == printed("""
      6 statements under 1 layout

      layout   pages  sheets  envelopes  materials  postage  cost  saving
      current     11      11          6       0.29     3.85  4.14    0.00

      Best: current
        envelope  letter     6
        notice    terms      6
        notice    overdraft  1
        leaflet   catalog    1
        leaflet   loan       1
        leaflet   card       5
        leaflet   app        2
      """)
  })
}

test "each envelope of a split has its own limit" with scenarios {
  job = JobFile {
    envelopes: [Envelope { max_inserts: 2 }],
    inserts: [terms, overdraft, loan, card, app],
  }

  with_files(job, long_statements([("A", 11), ("B +overdraft +loan", 11)]), () => {
    expect run_command("manifest job mailing --layout current") == printed("""
      statement,pages,piece,envelope,sheets,grams,postage,notices,leaflets
      A,11,1,letter,9,51.000,0.8500,terms,card
      A,11,2,letter,2,15.000,0.6000,,app
      B,11,1,letter,9,51.000,0.8500,terms overdraft,
      B,11,2,letter,2,17.000,0.6000,,loan card
      """)
  })
}

test "an envelope can have no places, or no limit" with scenarios {
  job = JobFile { envelopes: [Envelope { max_inserts: 0 }, flat], inserts: [loan, card, app] }
  with_files(job, long_statements([("A +loan", 1), ("B +loan", 11)]), () => {
    expect run_command("manifest job mailing") == printed("""
      statement,pages,piece,envelope,sheets,grams,postage,notices,leaflets
      A,1,1,letter,1,9.000,0.6000,,
      B,11,1,flat,11,74.000,1.5000,,loan card app
      """)
  })
}

test "a mix keeps to the limits" with scenarios {
  job = with_tight_fallback(JobFile {
    envelopes: [Envelope { max_inserts: 2 }, Envelope { ..flat, max_inserts: 3 }],
    inserts: [terms, overdraft, loan, card, app],
  })

  mailing = long_statements([("A", 1), ("B +loan", 4), ("C +overdraft", 4), ("D +loan", 22)])
  with_files(job, mailing, () => {
    expect run_command("manifest job mailing --mix") == printed("""
      statement,pages,piece,envelope,sheets,grams,postage,notices,leaflets,layout
      A,1,1,letter,1,11.000,0.6000,terms,card,current
      B,2,1,letter,2,17.000,0.6000,terms,loan,tight
      C,4,1,letter,4,26.000,0.8500,terms overdraft,,current
      D,22,1,flat,22,129.000,1.5000,terms,loan card,current
      """)
    expect run_command("mix job mailing") == printed("""
      4 statements under 2 layouts

      layout   statements  rescued  pages  sheets  envelopes  materials  postage  cost  saving
      current           3        0     27      27          3       0.43     2.95  3.38    0.00
      tight             1        0      2       2          1       0.05     0.60  0.65    0.27
      total             4        0     29      29          4       0.48     3.55  4.03    0.27

      Supplies:
        envelope  letter     3
        envelope  flat       1
        notice    terms      4
        notice    overdraft  1
        leaflet   loan       2
        leaflet   card       2
        leaflet   app        0
      """)
  })
}

test "a limit never keeps a notice out" with scenarios {
  job = JobFile {
    envelopes: [Envelope { max_inserts: 1 }, flat],
    inserts: [loan, card, app, terms, overdraft],
  }

  with_files(job, long_statements([("A", 1), ("B +overdraft", 1)]), () => {
    expect run_command("manifest job mailing") == printed("""
      statement,pages,piece,envelope,sheets,grams,postage,notices,leaflets
      A,1,1,letter,1,10.000,0.6000,terms,
      B,1,1,flat,1,24.000,1.5000,terms overdraft,card app
      """)
  })
}

test "a statement isn't mailed if no envelope has places for all its notices" with scenarios {
  job = with_tight_fallback(JobFile {
    envelopes: [Envelope { max_inserts: 1 }],
    inserts: [loan, card, app, terms, overdraft],
  })

  with_files(job, long_statements([("A", 1), ("B +overdraft", 1)]), () => {
    expect run_command("manifest job mailing") == refused(1, "every layout is ruled out")
    expect run_command("manifest job mailing --layout current")
      == refused(1, "current: no envelope can carry one sheet and the notices, in B")
    expect run_command("manifest job mailing --mix") == refused(1, "the mix has no layout for B")
  })
}

test "a thin envelope rules layouts out, whichever notices a statement has" with scenarios {
  job = JobFile {
    layouts: [current, Layout { ..layout("tall", 190), sheet_price: 0.5 }],
    envelopes: [Envelope { max_sheets: 1 }],
    inserts: List.filled_by(20, at => notice("notice{at}", :tagged)),
  }

  mailing = long_statements([
    ("s0", 1),
    ("s1 +notice0", 2),
    ("s2 +notice3 +notice19", 1),
    ("s3 +notice0 +notice7", 3),
  ])
  with_files(job, mailing, () => {
    expect run_command("compare job mailing") == CommandResult {
      ..refused(1, "every layout is ruled out"),
      stdout: """
        4 statements under 2 layouts

        Ruled out:
          current: no envelope can carry one sheet and the notices, in s1 and 2 more
          tall: no envelope can carry one sheet and the notices, in s1 and 2 more

        """,
    }
  })
}
