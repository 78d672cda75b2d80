// `mix`, and the other commands with `--mix`.
import server/scenarios { CommandResult, run_command, write_file }
import ../job_files {
  Envelope, Fallback, JobFile, Layout, Mix, Variations, band, current, layout, leaflet, notice,
  overdraft,
}
import ../main {
  commands_with_mix, commands_without_mix, long_statements, printed, refused, with_files,
}

const mixed_job = JobFile {
  layouts: [current, Layout { ..layout("tight", 130), vary: Variations { scale: [100, 80] } }],
  envelopes: [Envelope { max_sheets: 6 }],
  inserts: [overdraft, leaflet("app", grams: 3)],
  mix: Mix {
    fallbacks: [
      Fallback { layout: "tight,scale=100" },
      Fallback { layout: "tight,scale=80", min_saving: 0.26, not_for: ["overdraft"] },
    ],
  },
}

const all_lengths = """
  A | 10: 30 30 30
  B | 10: 30 30 30 30
  C | 10:{" 30".repeat(10)}
  D | 10:{" 30".repeat(13)}
  E +overdraft | 10:{" 30".repeat(13)}
  F | 10: 140
  G | 10:{" 30".repeat(25)}
  H +overdraft | 10:{" 30".repeat(25)}

  """

const some_too_tall =
  "A | 10: 30 30 30\nTALL-2 | 10: 200\nB | 10: 110\nTALL-1 +overdraft | 10: 140\n"

test "mix shows what each layout is used for, and what it saves" with scenarios {
  with_files(mixed_job, all_lengths, () => {
    expect run_command("mix job mailing") == printed("""
      8 statements under 3 layouts

      layout           statements  rescued  pages  sheets  envelopes  materials  postage  cost  saving
      current                   1        0      1       1          1       0.04     0.60  0.64    0.00
      tight,scale=100           4        0     15      15          5       0.30     3.50  3.80    0.30
      tight,scale=80            3        1      9       9          3       0.18     2.05  2.23    0.94
      total                     8        1     25      25          9       0.52     6.15  6.67    1.24

      Supplies:
        envelope  letter     9
        notice    overdraft  2
        leaflet   app        6
      """)
  })
}

test "mix lists the statements that can't be sent" with scenarios {
  with_files(mixed_job, some_too_tall, () => {
    expect run_command(each("mix job mailing", "mix job -"), input: some_too_tall)
      == CommandResult {
        ..refused(1, "the mix has no layout for TALL-2 and 1 more"),
        stdout: """
          4 statements under 3 layouts

          layout           statements  rescued  pages  sheets  envelopes  materials  postage  cost  saving
          current                   1        0      1       1          1       0.04     0.60  0.64    0.00
          tight,scale=100           1        1      1       1          1       0.04     0.60  0.64    0.00
          tight,scale=80            0        0      0       0          0       0.00     0.00  0.00    0.00
          total                     2        1      2       2          2       0.08     1.20  1.28    0.00

          Supplies:
            envelope  letter     2
            notice    overdraft  0
            leaflet   app        2

          Can't be sent:
            TALL-2
            TALL-1

          """,
      }
  })
}

test "a mix goes by exact costs, and a leaflet's tag can bar a fallback" with scenarios {
  job = JobFile {
    layouts: [
      Layout { name: "thin", sheet_grams: 2, sheet_price: 0.05 },
      Layout { name: "bond", sheet_grams: 8, sheet_price: 0.0125 },
      Layout { name: "plain", sheet_grams: 8, sheet_price: 0.0124 },
      Layout { name: "both_sides", duplex: true, sheet_grams: 8, sheet_price: 0.0125 },
    ],
    envelopes: [Envelope { postage: [band(20, 0.6)] }],
    inserts: [notice("booklet", :tagged, grams: 10), leaflet("gold", :tagged, grams: 3)],
    mix: Mix {
      house: "bond",
      fallbacks: [
        Fallback { layout: "plain", not_for: ["gold"] },
        Fallback { layout: "both_sides", min_saving: 0.0124 },
        Fallback { layout: "thin", min_saving: 1000 },
      ],
    },
  }

  mailing = long_statements([("A", 1), ("B +gold", 1), ("C", 2), ("D +gold", 2), ("E +booklet", 1)])
  with_files(job, mailing.replace("90", "30 30 30"), () => {
    expect run_command("mix job mailing") == printed("""
      5 statements under 4 layouts

      layout      statements  rescued  pages  sheets  envelopes  materials  postage  cost  saving
      bond                 1        0      1       1          1       0.04     0.60  0.64    0.00
      plain                2        0      3       3          2       0.10     1.20  1.30    0.00
      both_sides           1        0      2       1          1       0.04     0.60  0.64    0.01
      thin                 1        1      1       1          1       0.08     0.60  0.68    0.00
      total                5        1      7       6          5       0.26     3.00  3.26    0.01

      Supplies:
        envelope  letter   5
        notice    booklet  1
        leaflet   gold     2
      """)
  })
}

test "manifest --mix names each statement's layout" with scenarios {
  with_files(mixed_job, all_lengths, () => {
    expect run_command("manifest job mailing --mix") == printed("""
      statement,pages,piece,envelope,sheets,grams,postage,notices,leaflets,layout
      A,1,1,letter,1,12.000,0.6000,,app,current
      B,1,1,letter,1,12.000,0.6000,,app,"tight,scale=100"
      C,3,1,letter,3,19.000,0.6000,,,"tight,scale=100"
      D,3,1,letter,3,19.000,0.6000,,,"tight,scale=80"
      E,4,1,letter,4,28.000,0.8500,overdraft,app,"tight,scale=100"
      F,1,1,letter,1,12.000,0.6000,,app,"tight,scale=80"
      G,5,1,letter,5,32.000,0.8500,,app,"tight,scale=80"
      H,7,1,letter,5,30.000,0.8500,overdraft,,"tight,scale=100"
      H,7,2,letter,2,17.000,0.6000,,app,"tight,scale=100"
      """)
    expect run_command("manifest job - --mix", input: some_too_tall)
      == refused(1, "the mix has no layout for TALL-2 and 1 more")
  })
}

test "pages --mix shows each statement with that id, or none of them" with scenarios {
  mailing = "A | 10: 30 30 30\nTALL | 10: 200\nA | 10:{" 30".repeat(13)}\n"
  with_files(mixed_job, mailing, () => {
    expect run_command("pages job mailing A --mix") == printed("""
      A under current
      page 1  100 of 100  section 1: heading, entries 1-3
      A under tight,scale=80
      page 1  160 of 162  section 1: heading, entries 1-5
      page 2  160 of 162  section 1: heading again, entries 6-10
      page 3  100 of 162  section 1: heading again, entries 11-13
      """)
    expect run_command("pages job - A --mix", input: mailing.replace("TALL", "A"))
      == refused(1, "the mix has no layout for A")
  })
}

test "a mix changes nothing unless it's asked for" with scenarios {
  with_files(mixed_job, all_lengths, () => {
    write_file("plain", JobFile { ..mixed_job, mix: none }.text())
    command = each(commands_without_mix)
    expect run_command(command) == run_command(command.replace("job", "plain"))

    // F is too tall for the house layout, and nothing rescues it.
    expect run_command(command).exit_code == Int(command == "manifest job mailing --layout current")
  })
}

test "without --mix, the best layout is used even for those whom the mix bars" with scenarios {
  job = JobFile {
    layouts: [current, layout("tall", 190)],
    inserts: [notice("overdraft", :tagged, grams: 2)],
    mix: Mix { fallbacks: [Fallback { layout: "tall", not_for: ["overdraft"] }] },
  }

  with_files(job, long_statements([("A", 2), ("B +overdraft", 2)]), () => {
    expect run_command("manifest job mailing") == printed("""
      statement,pages,piece,envelope,sheets,grams,postage,notices,leaflets
      A,1,1,letter,1,9.000,0.6000,,
      B,1,1,letter,1,11.000,0.6000,overdraft,
      """)
  })
}

test "--mix can't be given with --layout" with scenarios {
  with_files(mixed_job, all_lengths, () => {
    ran = run_command(
      each("manifest job mailing", "pages job mailing A") + " --mix --layout current"
    )
    expect ran.exit_code == 2 and ran.stdout == ""
    expect ran.stderr.contains("--mix can't be used with --layout")
  })
}

test "a job with no mix can't be mixed" with scenarios {
  with_files(JobFile {}, all_lengths, () => {
    expect run_command(each(commands_with_mix)) == refused(2, "the job has no mix")
  })
}
