// Runs the real main on a simulated machine, for the tests in end_to_end/. The machine has the
// files `job` and `mailing`.
import server/scenarios { CommandResult, run_command, write_file }
import ./job_files { JobFile }

const demo_job: Str = embed "../demo/job.json"
pub const demo_mailing: Str = embed "../demo/mailing.txt"

pub const commands_without_mix: List<Text> = [
  "compare job mailing",
  "manifest job mailing",
  "manifest job mailing --layout current",
  "pages job mailing A",
  "pages job mailing A --layout current",
]

pub const commands_with_mix: List<Text> = [
  "mix job mailing",
  "manifest job mailing --mix",
  "pages job mailing A --mix",
]

pub const every_command = commands_without_mix + commands_with_mix

fn with_texts(job: Str, mailing: Str, scene: fn()) {
  scenarios.run(main, autostart: false, files: [("job", job), ("mailing", mailing)], scene)
}

pub fn with_files(job: JobFile, mailing: Str, scene: fn()) {
  with_texts(job.text(), mailing, scene)
}

pub fn with_demo(scene: fn()) { with_texts(demo_job, demo_mailing, scene) }

// Each statement has its id and tags, and its number of pages when an entry of 90 fills one.
pub fn long_statements(all: [(Str, Int)]) -> Text {
  all.map(((head, page_count)) => "{head} | 10:{" 90".repeat(page_count)}\n").join("")
}

pub fn printed(text: Str) -> CommandResult { CommandResult { stdout: "{text}\n" } }

pub fn refused(exit_code: u8, message: Str) -> CommandResult {
  CommandResult { exit_code, stderr: "postplan: {message}\n" }
}

test "pages shows the breaks" with scenarios {
  with_demo(() => {
    expect run_command("pages job mailing A-1002 --layout current") == printed("""
      A-1002 under current
      page 1  1355 of 1500  section 1: heading, entries 1-3, total
                            section 2: heading, entries 1-14
      page 2  1260 of 2400  section 2: heading again, entries 15-16, total
                            section 3: heading, entries 1-2
      """)
    expect run_command("pages job - x --layout slip", input: "x | 5: 5\n") == printed("""
      x under slip
      page 1     0 of 0  no rows
      page 2  10 of 800  section 1: heading, entry 1
      """)
    expect run_command("pages job mailing A-1002 --layout slip")
      == refused(1, "slip: rows that must stay together don't fit on a page, in A-1002")
  })
}

test "bad input exits with 2" with scenarios {
  with_demo(() => {
    expect run_command("pages job gone x --layout slip")
      == refused(2, `"gone": no such file or folder`)
    expect run_command("pages job mailing x --layout slip")
      == refused(2, "the mailing has no statement x")
    expect run_command("pages job mailing A-1001 --layout wide")
      == refused(2, "the job has no layout named wide")
    expect run_command("pages job - x --layout slip", input: "\nx +overdaft | 5: 5\n")
      == refused(2, "-:2:4: the job has no insert with this name")
    expect run_command("pages mailing job x --layout slip").exit_code == 2
  })
}

test "compare ranks the demo's layouts" with scenarios {
  with_demo(() => {
    expect run_command("compare job mailing") == printed("""
      5 statements under 6 layouts

      layout                            pages  sheets  envelopes  materials  postage  cost  saving
      compact,scale=100,row_padding=4      12       7          5       0.21     3.33  3.54    0.25
      compact,scale=90,row_padding=10      12       7          5       0.21     3.33  3.54    0.25
      compact,scale=90,row_padding=4       12       7          5       0.21     3.33  3.54    0.25
      compact,scale=100,row_padding=10     13       8          5       0.22     3.33  3.55    0.24
      current                              14       9          5       0.23     3.56  3.79    0.00

      Best: compact,scale=100,row_padding=4
        envelope  letter     5
        envelope  flat       0
        notice    terms      5
        notice    overdraft  2
        leaflet   loan       3
        leaflet   app        3

      Ruled out:
        slip: rows that must stay together don't fit on a page, in A-1002 and 1 more
      """)
    expect run_command("compare job mailing --top 1").stdout.contains("0.25\n... and 4 more\n")
  })
}

test "there's no saving to show if the first layout is ruled out" with scenarios {
  with_demo(() => {
    expect run_command("compare job -", input: "x | 100: 2400\n").stdout.contains("0.66       -\n")
  })
}

test "compare exits with 1 if every layout is ruled out" with scenarios {
  with_demo(() => {
    write_file("heavy", demo_job.replace(`"grams": 2.5`, `"grams": 500`))
    expect run_command("compare heavy mailing --top 1") == CommandResult {
      ..refused(1, "every layout is ruled out"),
      stdout: """
        5 statements under 6 layouts

        Ruled out:
          current: no envelope can carry one sheet and the notices, in A-1001 and 4 more
        ... and 5 more

        """,
    }
  })
}

test "manifest lists each envelope" with scenarios {
  with_demo(() => {
    expect run_command("manifest job mailing --layout current") == printed("""
      statement,pages,piece,envelope,sheets,grams,postage,notices,leaflets
      A-1001,1,1,letter,1,17.500,0.6200,terms,loan
      A-1002,2,1,letter,1,19.500,0.6200,terms overdraft,app
      A-1003,3,1,letter,2,19.500,0.6200,terms,app
      A-1004,3,1,letter,2,30.500,0.8500,terms overdraft,loan app
      A-1005,5,1,letter,3,24.500,0.8500,terms,app
      """)
    expect run_command("manifest job - --layout slip", input: "a,b | 1: 1{" 700".repeat(60)}\n")
      == printed("""
        statement,pages,piece,envelope,sheets,grams,postage,notices,leaflets
        "a,b",61,1,flat,59,117.800,2.1000,terms,
        "a,b",61,2,letter,2,10.400,0.6200,,app
        """)
  })
}

test "the best layout is used unless one is named" with scenarios {
  with_demo(() => {
    command = each("manifest job mailing", "pages job mailing A-1005")
    expect run_command(command) == run_command("{command} --layout compact,scale=100,row_padding=4")
    expect run_command(command).exit_code == 0
  })
}

test "there's no manifest for a layout that's ruled out" with scenarios {
  with_demo(() => {
    expect run_command("manifest job mailing --layout slip")
      == refused(1, "slip: rows that must stay together don't fit on a page, in A-1002 and 1 more")
    expect run_command("manifest job -", input: "x | 9: 9000\n")
      == refused(1, "every layout is ruled out")
  })
}
