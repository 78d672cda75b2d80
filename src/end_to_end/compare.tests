// What `compare` prints.
import server/scenarios { CommandResult, run_command }
import ../job_files { Envelope, JobFile, Layout, Variations, band, current, layout, notice }
import ../main { long_statements, printed, refused, with_demo, with_files }

test "compare ranks the demo's layouts" with scenarios {
  with_demo(() => {
    expect run_command("compare job mailing") == printed("""
      5 statements under 6 layouts

      layout                            pages  sheets  envelopes  materials  postage  cost  saving
      compact,scale=100,row_padding=4      12       7          5       0.21     3.33  3.54    0.25
      compact,scale=90,row_padding=10      12       7          5       0.21     3.33  3.54    0.25
      compact,scale=90,row_padding=4       12       7          5       0.21     3.33  3.54    0.25
      compact,scale=100,row_padding=10     13       8          5       0.22     3.33  3.55    0.24
      current                              14       9          5       0.23     3.56  3.79    0.00

      Best: compact,scale=100,row_padding=4
        envelope  letter     5
        envelope  flat       0
        notice    terms      5
        notice    overdraft  2
        leaflet   loan       3
        leaflet   app        3

      Ruled out:
        slip: rows that must stay together don't fit on a page, in A-1002 and 1 more
      """)
    expect run_command("compare job mailing --top 1").stdout.contains("0.25\n... and 4 more\n")
  })
}

test "there's no saving to show if the first layout is ruled out" with scenarios {
  with_demo(() => {
    expect run_command("compare job -", input: "x | 100: 2400\n").stdout.contains("0.66       -\n")
  })
}

test "compare exits with 1 if every layout is ruled out" with scenarios {
  job = JobFile {
    layouts: [current, Layout { name: "small", vary: Variations { scale: [90, 80, 70, 60, 50] } }],
    inserts: [notice("terms", grams: 500)],
  }

  with_files(job, long_statements([("A", 1), ("B", 2), ("C", 3), ("D", 3), ("E", 5)]), () => {
    expect run_command("compare job mailing --top 1") == CommandResult {
      ..refused(1, "every layout is ruled out"),
      stdout: """
        5 statements under 6 layouts

        Ruled out:
          current: no envelope can carry one sheet and the notices, in A and 4 more
        ... and 5 more

        """,
    }
  })
}

test "--top limits both lists, and a layout can be ruled out for both reasons" with scenarios {
  job = JobFile {
    layouts: [
      Layout { ..layout("card", 50), sheet_grams: 19 },
      current,
      layout("tall", 190),
      layout("tiny", 20),
    ],
    envelopes: [Envelope { postage: [band(24, 0.6)] }],
    inserts: [notice("overdraft", :tagged, grams: 2)],
  }

  with_files(job, "A | 10: 90\nB +overdraft | 10: 30\nC | 10: 90 90\n", () => {
    expect run_command("compare job mailing --top 1") == printed("""
      3 statements under 4 layouts

      layout  pages  sheets  envelopes  materials  postage  cost  saving
      tall        3       3          3       0.12     1.80  1.92       -
      ... and 1 more

      Best: tall
        envelope  letter     3
        notice    overdraft  1

      Ruled out:
        card: rows that must stay together don't fit on a page, in A and 1 more; no envelope can carry one sheet and the notices, in B
      ... and 1 more
      """)
  })
}

test "layouts that cost the same are ranked by sheets, and then as listed" with scenarios {
  job = JobFile {
    layouts: [
      Layout { name: "single", sheet_price: 0 },
      Layout { name: "double", sheet_price: 0, duplex: true },
      Layout { ..layout("airy", 190), sheet_price: 0 },
    ],
    envelopes: [Envelope { postage: [band(24, 0.6)] }],
  }

  with_files(job, long_statements([("A", 4)]), () => {
    expect run_command("compare job mailing") == printed("""
      1 statement under 3 layouts

      layout  pages  sheets  envelopes  materials  postage  cost  saving
      double      4       2          1       0.03     0.60  0.63    0.00
      airy        2       2          1       0.03     0.60  0.63    0.00
      single      4       4          1       0.03     0.60  0.63    0.00

      Best: double
        envelope  letter  1
      """)
  })
}

test "each sum is only rounded as it's printed" with scenarios {
  job = JobFile {
    layouts: [
      Layout { name: "thin", sheet_price: 0.006 },
      Layout { name: "bond", sheet_price: 0.012 },
    ],
    envelopes: [Envelope { price: 0, postage: [band(24, 1234.566)] }],
  }

  with_files(job, "A | 10: 90\n", () => {
    expect run_command("compare job mailing") == printed("""
      1 statement under 2 layouts

      layout  pages  sheets  envelopes  materials   postage      cost  saving
      thin        1       1          1       0.01  1,234.57  1,234.57    0.00
      bond        1       1          1       0.01  1,234.57  1,234.58   -0.01

      Best: thin
        envelope  letter  1
      """)
  })
}
