// What `compare` prints.
import server/scenarios { CommandResult, run_command }
import ../job_files { JobFile, Layout, Variations, current, notice }
import ../main { long_statements, printed, refused, with_demo, with_files }

test "compare ranks the demo's layouts" with scenarios {
  with_demo(() => {
    expect run_command("compare job mailing") == printed("""
      5 statements under 6 layouts

      layout                            pages  sheets  envelopes  materials  postage  cost  saving
      compact,scale=100,row_padding=4      12       7          5       0.21     3.33  3.54    0.25
      compact,scale=90,row_padding=10      12       7          5       0.21     3.33  3.54    0.25
      compact,scale=90,row_padding=4       12       7          5       0.21     3.33  3.54    0.25
      compact,scale=100,row_padding=10     13       8          5       0.22     3.33  3.55    0.24
      current                              14       9          5       0.23     3.56  3.79    0.00

      Best: compact,scale=100,row_padding=4
        envelope  letter     5
        envelope  flat       0
        notice    terms      5
        notice    overdraft  2
        leaflet   loan       3
        leaflet   app        3

      Ruled out:
        slip: rows that must stay together don't fit on a page, in A-1002 and 1 more
      """)
    expect run_command("compare job mailing --top 1").stdout.contains("0.25\n... and 4 more\n")
  })
}

test "there's no saving to show if the first layout is ruled out" with scenarios {
  with_demo(() => {
    expect run_command("compare job -", input: "x | 100: 2400\n").stdout.contains("0.66       -\n")
  })
}

test "compare exits with 1 if every layout is ruled out" with scenarios {
  job = JobFile {
    layouts: [current, Layout { name: "small", vary: Variations { scale: [90, 80, 70, 60, 50] } }],
    inserts: [notice("terms", grams: 500)],
  }

  with_files(job, long_statements([("A", 1), ("B", 2), ("C", 3), ("D", 3), ("E", 5)]), () => {
    expect run_command("compare job mailing --top 1") == CommandResult {
      ..refused(1, "every layout is ruled out"),
      stdout: """
        5 statements under 6 layouts

        Ruled out:
          current: no envelope can carry one sheet and the notices, in A and 4 more
        ... and 5 more

        """,
    }
  })
}
