// Statements that no envelope can take whole.
import server/scenarios { run_command }
import ../envelopes { Money }
import ../job_files { Envelope, JobFile, Layout, band, current, layout, leaflet, notice }
import ../main { long_statements, printed, with_files }

fn flat_rate(name: Str, max_sheets: Int, price: Money, postage: Money) -> Envelope {
  Envelope { name, max_sheets, grams: 5, price, postage: [band(100, postage)] }
}

test "a split keeps to the cheaper band where it can" with scenarios {
  job = JobFile {
    layouts: [Layout { sheet_grams: 4.5 }],
    envelopes: [
      Envelope { max_sheets: 7, price: 0.025, postage: [band(28.35, 0.59), band(56.7, 0.83)] },
    ],
    inserts: [
      notice("terms", grams: 2.5),
      notice("overdraft", :tagged, grams: 4.5),
      leaflet("loan", :tagged, grams: 6),
    ],
  }

  mailing = long_statements([("A", 6), ("B +loan", 8), ("C +overdraft", 8), ("D", 14)])
  with_files(job, mailing, () => {
    expect run_command("manifest job mailing") == printed("""
      statement,pages,piece,envelope,sheets,grams,postage,notices,leaflets
      A,6,1,letter,6,33.500,0.8300,terms,
      B,8,1,letter,4,24.500,0.5900,terms,
      B,8,2,letter,4,28.000,0.5900,,loan
      C,8,1,letter,3,24.500,0.5900,terms overdraft,
      C,8,2,letter,5,26.500,0.5900,,
      D,14,1,letter,4,24.500,0.5900,terms,
      D,14,2,letter,5,26.500,0.5900,,
      D,14,3,letter,5,26.500,0.5900,,
      """)
  })
}

test "what fits goes whole, and ties go to the fewest envelopes, fullest first" with scenarios {
  job = JobFile {
    envelopes: [
      flat_rate("small", max_sheets: 2, price: 0, postage: 1),
      flat_rate("half", max_sheets: 4, price: 0.5, postage: 1.5),
      flat_rate("twin", max_sheets: 4, price: 0, postage: 2),
      flat_rate("box", max_sheets: 6, price: 8, postage: 1),
    ],
  }

  with_files(job, long_statements([("A", 6), ("B", 7), ("C", 9), ("D", 12)]), () => {
    expect run_command("manifest job mailing --layout current") == printed("""
      statement,pages,piece,envelope,sheets,grams,postage,notices,leaflets
      A,6,1,box,6,35.000,1.0000,,
      B,7,1,half,4,25.000,1.5000,,
      B,7,2,half,3,20.000,1.5000,,
      C,9,1,half,4,25.000,1.5000,,
      C,9,2,half,4,25.000,1.5000,,
      C,9,3,small,1,10.000,1.0000,,
      D,12,1,half,4,25.000,1.5000,,
      D,12,2,half,4,25.000,1.5000,,
      D,12,3,half,4,25.000,1.5000,,
      """)
  })
}

test "layouts are ranked by their cheapest splits" with scenarios {
  job = JobFile {
    layouts: [current, Layout { ..layout("tall", 190), sheet_price: 0.5 }],
    envelopes: [
      flat_rate("letter", max_sheets: 5, price: 0, postage: 1),
      flat_rate("box", max_sheets: 8, price: 0, postage: 9),
    ],
  }

  with_files(job, long_statements([("A", 10)]), () => {
    expect run_command("compare job mailing") == printed("""
      1 statement under 2 layouts

      layout   pages  sheets  envelopes  materials  postage  cost  saving
      current     10      10          2       0.10     2.00  2.10    0.00
      tall         5       5          1       2.50     1.00  3.50   -1.40

      Best: current
        envelope  letter  2
        envelope  box     0
      """)
  })
}
