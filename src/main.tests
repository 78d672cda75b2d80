// These tests run the real main on a simulated machine.
import server/scenarios { CommandResult, run_command }

const demo_job: Str = embed "../demo/job.json"
const demo_mailing: Str = embed "../demo/mailing.txt"

fn with_demo(scene: fn()) {
  scenarios.run(
    main,
    autostart: false,
    files: [("job", demo_job), ("mailing", demo_mailing)],
    scene,
  )
}

fn printed(text: Str) -> CommandResult { CommandResult { stdout: "{text}\n" } }

fn refused(exit_code: u8, message: Str) -> CommandResult {
  CommandResult { exit_code, stderr: "postplan: {message}\n" }
}

test "pages shows the breaks" with scenarios {
  with_demo(() => {
    expect run_command("pages job mailing A-1002 --layout current") == printed("""
      A-1002 under current
      page 1  1355 of 1500  section 1: heading, entries 1-3, total
                            section 2: heading, entries 1-14
      page 2  1260 of 2400  section 2: heading again, entries 15-16, total
                            section 3: heading, entries 1-2
      """)
    expect run_command("pages job - x --layout slip", input: "x | 5: 5") == printed("""
      x under slip
      page 1     0 of 0  no rows
      page 2  10 of 800  section 1: heading, entry 1
      """)
    expect run_command("pages job mailing A-1002 --layout slip")
      == refused(1, "under slip, A-1002 has rows that must stay together and don't fit on a page")
  })
}

test "bad input exits with 2" with scenarios {
  with_demo(() => {
    expect run_command("pages job gone x --layout slip")
      == refused(2, `"gone": no such file or folder`)
    expect run_command("pages job mailing x --layout slip")
      == refused(2, "the mailing has no statement x")
    expect run_command("pages job mailing A-1001 --layout wide")
      == refused(2, "the job has no layout named wide")
    expect run_command("pages job - x --layout slip", input: "\nx +overdaft | 5: 5")
      == refused(2, "-:2:4: the job has no insert with this name")
    expect run_command("pages mailing job x --layout slip").exit_code == 2
  })
}
