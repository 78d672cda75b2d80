// The files, layouts and statements that a command line names.
import server/scenarios { run_command }
import ../job_files { JobFile }
import ../main { refused, with_demo, with_files }

test "the best layout is used unless one is named" with scenarios {
  with_demo(() => {
    command = each("manifest job mailing", "pages job mailing A-1005")
    expect run_command(command) == run_command("{command} --layout compact,scale=100,row_padding=4")
    expect run_command(command).exit_code == 0
  })
}

test "bad input exits with 2" with scenarios {
  with_demo(() => {
    expect run_command("pages job gone x --layout slip")
      == refused(2, `"gone": no such file or folder`)
    expect run_command("pages job mailing x --layout slip")
      == refused(2, "the mailing has no statement x")
    expect run_command("pages job mailing A-1001 --layout wide")
      == refused(2, "the job has no layout named wide")
    expect run_command("pages job - x --layout slip", input: "\nx +overdaft | 5: 5\n")
      == refused(2, "-:2:4: the job has no insert with this name")
    expect run_command("pages mailing job x --layout slip").exit_code == 2
  })
}

test "a bad line is reported ahead of an unknown layout" with scenarios {
  with_files(JobFile {}, "A | 10: 90\nB | 10: 30001\n", () => {
    expect run_command("manifest job mailing --layout wide")
      == refused(2, "mailing:2:9: expected a whole height from 1 to 30000")
  })
}
