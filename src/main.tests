// Runs the real main on a simulated machine, for the tests in end_to_end/. The machine has the
// files `job` and `mailing`.
import server/scenarios { CommandResult, run_command, write_file }
import ./job_files { JobFile }

const demo_job: Str = embed "../demo/job.json"
pub const demo_mailing: Str = embed "../demo/mailing.txt"

pub const commands_without_mix: List<Text> = [
  "compare job mailing",
  "manifest job mailing",
  "manifest job mailing --layout current",
  "pages job mailing A",
  "pages job mailing A --layout current",
]

pub const commands_with_mix: List<Text> = [
  "mix job mailing",
  "manifest job mailing --mix",
  "pages job mailing A --mix",
]

pub const every_command = commands_without_mix + commands_with_mix

fn with_texts(job: Str, mailing: Str, scene: fn()) {
  scenarios.run(main, autostart: false, files: [("job", job), ("mailing", mailing)], scene)
}

pub fn with_files(job: JobFile, mailing: Str, scene: fn()) {
  with_texts(job.text(), mailing, scene)
}

pub fn with_demo(scene: fn()) { with_texts(demo_job, demo_mailing, scene) }

// Each statement has its id and tags, and its number of pages when an entry of 90 fills one.
pub fn long_statements(all: [(Str, Int)]) -> Text {
  all.map(((head, page_count)) => "{head} | 10:{" 90".repeat(page_count)}\n").join("")
}

pub fn printed(text: Str) -> CommandResult { CommandResult { stdout: "{text}\n" } }

pub fn refused(exit_code: u8, message: Str) -> CommandResult {
  CommandResult { exit_code, stderr: "postplan: {message}\n" }
}

test "pages shows the breaks" with scenarios {
  with_demo(() => {
    expect run_command("pages job mailing A-1002 --layout current") == printed("""
      A-1002 under current
      page 1  1355 of 1500  section 1: heading, entries 1-3, total
                            section 2: heading, entries 1-14
      page 2  1260 of 2400  section 2: heading again, entries 15-16, total
                            section 3: heading, entries 1-2
      """)
    expect run_command("pages job - x --layout slip", input: "x | 5: 5\n") == printed("""
      x under slip
      page 1     0 of 0  no rows
      page 2  10 of 800  section 1: heading, entry 1
      """)
    expect run_command("pages job mailing A-1002 --layout slip")
      == refused(1, "slip: rows that must stay together don't fit on a page, in A-1002")
  })
}

test "bad input exits with 2" with scenarios {
  with_demo(() => {
    expect run_command("pages job gone x --layout slip")
      == refused(2, `"gone": no such file or folder`)
    expect run_command("pages job mailing x --layout slip")
      == refused(2, "the mailing has no statement x")
    expect run_command("pages job mailing A-1001 --layout wide")
      == refused(2, "the job has no layout named wide")
    expect run_command("pages job - x --layout slip", input: "\nx +overdaft | 5: 5\n")
      == refused(2, "-:2:4: the job has no insert with this name")
    expect run_command("pages mailing job x --layout slip").exit_code == 2
  })
}

test "compare ranks the demo's layouts" with scenarios {
  with_demo(() => {
    expect run_command("compare job mailing") == printed("""
      5 statements under 6 layouts

      layout                            pages  sheets  envelopes  materials  postage  cost  saving
      compact,scale=100,row_padding=4      12       7          5       0.21     3.33  3.54    0.25
      compact,scale=90,row_padding=10      12       7          5       0.21     3.33  3.54    0.25
      compact,scale=90,row_padding=4       12       7          5       0.21     3.33  3.54    0.25
      compact,scale=100,row_padding=10     13       8          5       0.22     3.33  3.55    0.24
      current                              14       9          5       0.23     3.56  3.79    0.00

      Best: compact,scale=100,row_padding=4
        envelope  letter     5
        envelope  flat       0
        notice    terms      5
        notice    overdraft  2
        leaflet   loan       3
        leaflet   app        3

      Ruled out:
        slip: rows that must stay together don't fit on a page, in A-1002 and 1 more
      """)
    expect run_command("compare job mailing --top 1").stdout.contains("0.25\n... and 4 more\n")
  })
}

test "there's no saving to show if the first layout is ruled out" with scenarios {
  with_demo(() => {
    expect run_command("compare job -", input: "x | 100: 2400\n").stdout.contains("0.66       -\n")
  })
}

test "compare exits with 1 if every layout is ruled out" with scenarios {
  with_demo(() => {
    write_file("heavy", demo_job.replace(`"grams": 2.5`, `"grams": 500`))
    expect run_command("compare heavy mailing --top 1") == CommandResult {
      ..refused(1, "every layout is ruled out"),
      stdout: """
        5 statements under 6 layouts

        Ruled out:
          current: no envelope can carry one sheet and the notices, in A-1001 and 4 more
        ... and 5 more

        """,
    }
  })
}

test "manifest lists each envelope" with scenarios {
  with_demo(() => {
    expect run_command("manifest job mailing --layout current") == printed("""
      statement,pages,piece,envelope,sheets,grams,postage,notices,leaflets
      A-1001,1,1,letter,1,17.500,0.6200,terms,loan
      A-1002,2,1,letter,1,19.500,0.6200,terms overdraft,app
      A-1003,3,1,letter,2,19.500,0.6200,terms,app
      A-1004,3,1,letter,2,30.500,0.8500,terms overdraft,loan app
      A-1005,5,1,letter,3,24.500,0.8500,terms,app
      """)
    expect run_command("manifest job - --layout slip", input: "a,b | 1: 1{" 700".repeat(60)}\n")
      == printed("""
        statement,pages,piece,envelope,sheets,grams,postage,notices,leaflets
        "a,b",61,1,flat,59,117.800,2.1000,terms,
        "a,b",61,2,letter,2,10.400,0.6200,,app
        """)
  })
}

test "the best layout is used unless one is named" with scenarios {
  with_demo(() => {
    command = each("manifest job mailing", "pages job mailing A-1005")
    expect run_command(command) == run_command("{command} --layout compact,scale=100,row_padding=4")
    expect run_command(command).exit_code == 0
  })
}

test "there's no manifest for a layout that's ruled out" with scenarios {
  with_demo(() => {
    expect run_command("manifest job mailing --layout slip")
      == refused(1, "slip: rows that must stay together don't fit on a page, in A-1002 and 1 more")
    expect run_command("manifest job -", input: "x | 9: 9000\n")
      == refused(1, "every layout is ruled out")
  })
}

// Each entry of 90 takes a page.
const letters_job: Str = """
  \{ "layouts": [\{ "name": "current", "first_page": 100, "later_pages": 100,
                  "sheet_grams": 4.5, "sheet_price": 0.01 }],
    "envelopes": [\{ "name": "letter", "max_sheets": 7, "grams": 4, "price": 0.025,
                    "postage": [\{ "up_to_grams": 28.35, "price": 0.59 },
                                \{ "up_to_grams": 56.7, "price": 0.83 }] }],
    "inserts": [\{ "name": "terms", "kind": "notice", "grams": 2.5 },
                \{ "name": "overdraft", "kind": "notice", "to": "tagged", "grams": 4.5 },
                \{ "name": "loan", "kind": "leaflet", "to": "tagged", "grams": 6 }] }
  """

test "a job of more than 100,000 candidates is refused" with scenarios {
  with_demo(() => {
    ten = List.filled_by(10, at => 100 + at)
    varied = """
      \{ "name": "try", "first_page": 100, "later_pages": 100, "sheet_grams": 5, "sheet_price": 0,
        "vary": \{ "first_page": {ten}, "later_pages": {ten}, "scale": {ten},
                  "row_padding": {ten}, "section_gap": {ten} } }
      """
    write_file("job", letters_job.replace("0.01 }]", "0.01 }, {varied}]"))
    command =
      each("manifest job - --layout current", "compare job -", "pages job - A --layout current")
    expect run_command(command, input: "A | 10: 90\n")
      == refused(2, "job: the layouts have more than 100,000 candidates in all")
  })
}

test "a job of exactly 100,000 candidates is mailed" with scenarios {
  with_demo(() => {
    (ten, tall) = (List.filled_by(10, at => at), List.filled_by(10, at => 200 + at))
    lists = """
      "first_page": {tall}, "later_pages": {tall}, "scale": {ten.map(at => 91 + at)},
      "row_padding": {ten}, "section_gap": {ten}
      """
    write_file("job", letters_job.replace("0.01 }]", "0.01, \"vary\": \{ {lists} } }]"))
    expect run_command("manifest job -", input: "A | 10: 90\n") == printed("""
      statement,pages,piece,envelope,sheets,grams,postage,notices,leaflets
      A,1,1,letter,1,11.000,0.5900,terms,
      """)
  })
}

const mixed_job: Str = """
  \{ "layouts": [\{ "name": "current", "first_page": 100, "later_pages": 100,
                  "sheet_grams": 5, "sheet_price": 0.01 },
                \{ "name": "tight", "first_page": 130, "later_pages": 130,
                  "sheet_grams": 5, "sheet_price": 0.01, "vary": \{ "scale": [100, 80] } }],
    "envelopes": [\{ "name": "letter", "max_sheets": 6, "grams": 4, "price": 0.03,
                    "postage": [\{ "up_to_grams": 20, "price": 0.6 },
                                \{ "up_to_grams": 50, "price": 0.85 }] }],
    "inserts": [\{ "name": "overdraft", "kind": "notice", "to": "tagged", "grams": 1 },
                \{ "name": "app", "kind": "leaflet", "grams": 3 }],
    "mix": \{ "house": "current", "fallbacks": [
      \{ "layout": "tight,scale=100" },
      \{ "layout": "tight,scale=80", "min_saving": 0.26, "not_for": ["overdraft"] }] } }
  """

const some_too_tall =
  "A | 10: 30 30 30\nTALL-2 | 10: 200\nB | 10: 110\nTALL-1 +overdraft | 10: 140\n"

fn with_mix(scene: fn()) {
  mailing = """
    A | 10: 30 30 30
    B | 10: 30 30 30 30
    C | 10:{" 30".repeat(10)}
    D | 10:{" 30".repeat(13)}
    E +overdraft | 10:{" 30".repeat(13)}
    F | 10: 140
    G | 10:{" 30".repeat(25)}
    H +overdraft | 10:{" 30".repeat(25)}

    """
  scenarios.run(main, autostart: false, files: [("job", mixed_job), ("mailing", mailing)], scene)
}

test "mix shows what each layout is used for, and what it saves" with scenarios {
  with_mix(() => {
    expect run_command("mix job mailing") == printed("""
      8 statements under 3 layouts

      layout           statements  rescued  pages  sheets  envelopes  materials  postage  cost  saving
      current                   1        0      1       1          1       0.04     0.60  0.64    0.00
      tight,scale=100           4        0     15      15          5       0.30     3.50  3.80    0.30
      tight,scale=80            3        1      9       9          3       0.18     2.05  2.23    0.94
      total                     8        1     25      25          9       0.52     6.15  6.67    1.24

      Supplies:
        envelope  letter     9
        notice    overdraft  2
        leaflet   app        6
      """)
  })
}

test "mix lists the statements that can't be sent" with scenarios {
  with_mix(() => {
    expect run_command("mix job -", input: some_too_tall) == CommandResult {
      ..refused(1, "the mix has no layout for TALL-2 and 1 more"),
      stdout: """
        4 statements under 3 layouts

        layout           statements  rescued  pages  sheets  envelopes  materials  postage  cost  saving
        current                   1        0      1       1          1       0.04     0.60  0.64    0.00
        tight,scale=100           1        1      1       1          1       0.04     0.60  0.64    0.00
        tight,scale=80            0        0      0       0          0       0.00     0.00  0.00    0.00
        total                     2        1      2       2          2       0.08     1.20  1.28    0.00

        Supplies:
          envelope  letter     2
          notice    overdraft  0
          leaflet   app        2

        Can't be sent:
          TALL-2
          TALL-1

        """,
    }
  })
}

test "a mix goes by exact costs, and a leaflet's tag can bar a fallback" with scenarios {
  with_mix(() => {
    room = `"first_page": 100, "later_pages": 100`
    write_file(
      "job",
      """
        \{ "layouts": [
            \{ "name": "thin", {room}, "sheet_grams": 2, "sheet_price": 0.05 },
            \{ "name": "bond", {room}, "sheet_grams": 8, "sheet_price": 0.0125 },
            \{ "name": "plain", {room}, "sheet_grams": 8, "sheet_price": 0.0124 },
            \{ "name": "both_sides", {room}, "duplex": true,
              "sheet_grams": 8, "sheet_price": 0.0125 }],
          "envelopes": [\{ "name": "letter", "max_sheets": 6, "grams": 4, "price": 0.03,
                          "postage": [\{ "up_to_grams": 20, "price": 0.6 }] }],
          "inserts": [\{ "name": "booklet", "kind": "notice", "to": "tagged", "grams": 10 },
                      \{ "name": "gold", "kind": "leaflet", "to": "tagged", "grams": 3 }],
          "mix": \{ "house": "bond", "fallbacks": [
            \{ "layout": "plain", "not_for": ["gold"] },
            \{ "layout": "both_sides", "min_saving": 0.0124 },
            \{ "layout": "thin", "min_saving": 1000 }] } }
        """,
    )
    input = long_statements([("A", 1), ("B +gold", 1), ("C", 2), ("D +gold", 2), ("E +booklet", 1)])
    expect run_command("mix job -", input: input.replace("90", "30 30 30")) == printed("""
      5 statements under 4 layouts

      layout      statements  rescued  pages  sheets  envelopes  materials  postage  cost  saving
      bond                 1        0      1       1          1       0.04     0.60  0.64    0.00
      plain                2        0      3       3          2       0.10     1.20  1.30    0.00
      both_sides           1        0      2       1          1       0.04     0.60  0.64    0.01
      thin                 1        1      1       1          1       0.08     0.60  0.68    0.00
      total                5        1      7       6          5       0.26     3.00  3.26    0.01

      Supplies:
        envelope  letter   5
        notice    booklet  1
        leaflet   gold     2
      """)
  })
}

test "manifest --mix names each statement's layout" with scenarios {
  with_mix(() => {
    expect run_command("manifest job mailing --mix") == printed("""
      statement,pages,piece,envelope,sheets,grams,postage,notices,leaflets,layout
      A,1,1,letter,1,12.000,0.6000,,app,current
      B,1,1,letter,1,12.000,0.6000,,app,"tight,scale=100"
      C,3,1,letter,3,19.000,0.6000,,,"tight,scale=100"
      D,3,1,letter,3,19.000,0.6000,,,"tight,scale=80"
      E,4,1,letter,4,28.000,0.8500,overdraft,app,"tight,scale=100"
      F,1,1,letter,1,12.000,0.6000,,app,"tight,scale=80"
      G,5,1,letter,5,32.000,0.8500,,app,"tight,scale=80"
      H,7,1,letter,5,30.000,0.8500,overdraft,,"tight,scale=100"
      H,7,2,letter,2,17.000,0.6000,,app,"tight,scale=100"
      """)
    expect run_command("manifest job - --mix", input: some_too_tall)
      == refused(1, "the mix has no layout for TALL-2 and 1 more")
  })
}

test "pages --mix shows each statement with that id, or none of them" with scenarios {
  with_mix(() => {
    input = "A | 10: 30 30 30\nTALL | 10: 200\nA | 10:{" 30".repeat(13)}\n"
    expect run_command("pages job - A --mix", input: input) == printed("""
      A under current
      page 1  100 of 100  section 1: heading, entries 1-3
      A under tight,scale=80
      page 1  160 of 162  section 1: heading, entries 1-5
      page 2  160 of 162  section 1: heading again, entries 6-10
      page 3  100 of 162  section 1: heading again, entries 11-13
      """)
    expect run_command("pages job - A --mix", input: input.replace("TALL", "A"))
      == refused(1, "the mix has no layout for A")
  })
}

test "a mix changes nothing unless it's asked for" with scenarios {
  with_mix(() => {
    (before_mix, _) = mixed_job.cut_text(",\n  \"mix\"")
    write_file("plain", "{before_mix} }")
    command = each("compare job mailing", "manifest job mailing", "pages job mailing A")
    expect run_command(command) == run_command(command.replace("job", "plain"))
    expect run_command(command).exit_code == 0
  })
}

test "--mix can't be given with --layout" with scenarios {
  with_mix(() => {
    ran = run_command(
      each("manifest job mailing", "pages job mailing A") + " --mix --layout current"
    )
    expect ran.exit_code == 2 and ran.stdout == ""
    expect ran.stderr.contains("--mix can't be used with --layout")
  })
}

test "a bad mix is refused by every command" with scenarios {
  with_mix(() => {
    write_file("job", mixed_job.replace("scale=80", "scale=85"))
    command =
      each("compare job mailing", "mix job mailing", "manifest job mailing", "pages job mailing A")
    expect run_command(command)
      == refused(2, "job: the mix names an unknown layout, tight,scale=85")
  })
}

test "every command refuses a not_for that names an insert for everyone" with scenarios {
  with_mix(() => {
    terms = `"inserts": [{ "name": "terms", "kind": "notice", "grams": 1 }, `
    job = mixed_job.replace(`"inserts": [`, terms)
    write_file("job", job.replace(`["overdraft"]`, `["overdraft", "terms"]`))
    command =
      each("compare job mailing", "mix job mailing", "manifest job mailing", "pages job mailing A")
    expect run_command(command)
      == refused(2, "job: the mix's not_for names an insert that goes to everyone, terms")
  })
}

test "a job with no mix can't be mixed" with scenarios {
  with_demo(() => {
    command =
      each("mix job mailing", "manifest job mailing --mix", "pages job mailing A-1001 --mix")
    expect run_command(command) == refused(2, "the job has no mix")
  })
}

test "a max_inserts that's out of range is bad input" with scenarios {
  with_files(
    JobFile { envelopes: [job_files.Envelope { max_inserts: 1001 }] },
    "A | 10: 90\n",
    () => {
      expect run_command("compare job mailing")
        == refused(2, `job: "envelopes[0].max_inserts": must be 0 to 1000`)
    },
  )
}
