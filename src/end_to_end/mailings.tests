// Which mailings are accepted, and how the others are refused.
import server/scenarios { run_command, write_file }
import ../job_files { JobFile, Mix, app, notice, overdraft, terms }
import ../main { every_command, printed, refused, with_demo, with_files }
import ../samples { demo_mailing }

const with_inserts = JobFile { inserts: [terms, overdraft, app] }

// Tries every command, with a file and with a pipe. The message follows the mailing's name.
fn expect_bad_mailing(text: Str, message: Str, job: JobFile = with_inserts) {
  with_files(JobFile { ..job, mix: Mix {} }, text, () => {
    (name, input) = each(("mailing", ""), ("-", text))
    command = each(every_command).replace("mailing", name)
    expect run_command(command, input: input) == refused(2, "{name}:{message}")
  })
}

test "a mailing with no statements is refused" with scenarios {
  text = each("", "\n", "\u{feff} \r\n", "# January's export\n\n# end of export\n")
  expect_bad_mailing(text, " the mailing has no statements")
}

test "a mailing that's cut short is refused, whatever its last line has" with scenarios {
  last = each("B | 10: 90 90 9", "# end of export", "  ", "B | 10: 90\r", "B +overd", "B | 10:")
  expect_bad_mailing(
    "A | 10: 90\n{last}",
    "2:1: this line doesn't end with a line feed, so the mailing may be cut short",
  )
}

test "of an export's faults, the one on the earliest line is reported" with scenarios {
  faults = ["A +terms | 9: 9\n", "A\u{a0}1 | 9: 9\n", "# A\u{85}\n"]
  mailing = "\n" + each(faults) + each(faults) + each("", "B | 9")
  with_files(with_inserts, mailing, () => {
    ran = run_command("compare job -", input: mailing)
    expect ran.exit_code == 2 and ran.stderr.starts_with("postplan: -:2:")
  })
}

test "a tag that's joined to its id is refused" with scenarios {
  expect_bad_mailing(
    "A +overdraft | 10: 90\nA-1002+overdraft | 10: 90\n",
    "2:1: a tag needs a space before it",
  )
}

test "a no-break space can't make a tag part of the id" with scenarios {
  expect_bad_mailing(
    "A | 10: 90\nB\u{a0}+overdraft{each("\u{a0}", " ")}| 10: 90\n",
    "2:1: the id has an unusual space in it",
  )
}

test "a tag for a notice that goes to everyone is refused" with scenarios {
  expect_bad_mailing(
    "A +app | 10: 90\nB +overdraft | 10: 90\n",
    "2:4: this tag names a notice that goes to everyone, overdraft",
    job: JobFile { inserts: [terms, notice("overdraft"), app] },
  )
}

test "other ids and comments needn't be ASCII, and any leaflet can be a tag" with scenarios {
  mailing = """
    # Åland…\u{a0}voilà\r
    Å-1 +overdraft | 10: 90\r
    \r
    voilà–2 +app | 10: 90 90\r
    C | 10: 90 90 90\r

    """
  with_files(with_inserts, mailing, () => {
    expect run_command("manifest job mailing") == printed("""
      statement,pages,piece,envelope,sheets,grams,postage,notices,leaflets
      Å-1,1,1,letter,1,12.000,0.6000,terms overdraft,app
      voilà–2,2,1,letter,2,16.000,0.6000,terms,app
      C,3,1,letter,3,20.000,0.6000,terms,
      """)
  })
}

test "a # with no blank after it doesn't begin a comment" with scenarios {
  with_files(JobFile {}, "#| 9: 9\n", () => {
    expect run_command("compare job mailing").stdout.starts_with("1 statement ")
  })
}

test "a mailing's first statement can come after a whole chunk of comments" with scenarios {
  with_demo(() => {
    write_file("late", "# {"x".repeat(1000)}\n".repeat(140) + demo_mailing)
    expect run_command("compare job late") == run_command("compare job mailing")
  })
}

test "a comment can't hide statements behind a carriage return" with scenarios {
  expect_bad_mailing(
    "# January\ra | 9: 9\rb | 9: 9\r\n",
    "1:10: expected a line feed after this carriage return",
  )
}

test "a comment can't hide statements behind Unicode's line endings" with scenarios {
  ending = each("\u{85}", "\u{2028}", "\u{2029}")
  expect_bad_mailing(
    "A | 10: 90\n# second export{ending}B | 10: 90{ending}C | 10: 90\n",
    "2:16: expected a line feed in place of this unusual line ending",
  )
}

test "a file that's joined on in the middle of a comment is refused" with scenarios {
  expect_bad_mailing(
    "A | 10: 30\n# End of export\u{feff}B | 10: 30\n",
    "2:16: a line can have only one byte-order mark, at its very start",
  )
}

test "joined files can each begin with a byte-order mark" with scenarios {
  mailing = """
    \u{feff}joe+bank@example.com +overdraft | 10: 90
    ann+overdraft@example.com | 10: 90
    \u{feff}B-1 +overdraft | 10: 90
    \u{feff}# The third file
    =7 | 10: 90

    """
  with_files(JobFile { inserts: [terms, overdraft] }, mailing, () => {
    expect run_command("manifest job mailing") == printed("""
      statement,pages,piece,envelope,sheets,grams,postage,notices,leaflets
      joe+bank@example.com,1,1,letter,1,11.000,0.6000,terms overdraft,
      ann+overdraft@example.com,1,1,letter,1,10.000,0.6000,terms,
      B-1,1,1,letter,1,11.000,0.6000,terms overdraft,
      =7,1,1,letter,1,10.000,0.6000,terms,
      """)
    expect run_command("pages job mailing B-1") == printed("""
      B-1 under current
      page 1  100 of 100  section 1: heading, entry 1
      """)
    expect run_command("manifest job - --layout current", input: "A | 10: 90\n\u{feff}B | 10: 91\n")
      == refused(1, "current: rows that must stay together don't fit on a page, in B")
  })
}
