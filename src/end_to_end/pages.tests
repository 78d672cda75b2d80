// What `pages` prints under one layout.
import server/scenarios { run_command }
import ../main { printed, refused, with_demo }

test "pages shows the breaks" with scenarios {
  with_demo(() => {
    expect run_command("pages job mailing A-1002 --layout current") == printed("""
      A-1002 under current
      page 1  1355 of 1500  section 1: heading, entries 1-3, total
                            section 2: heading, entries 1-14
      page 2  1260 of 2400  section 2: heading again, entries 15-16, total
                            section 3: heading, entries 1-2
      """)
    expect run_command("pages job - x --layout slip", input: "x | 5: 5\n") == printed("""
      x under slip
      page 1     0 of 0  no rows
      page 2  10 of 800  section 1: heading, entry 1
      """)
    expect run_command("pages job mailing A-1002 --layout slip")
      == refused(1, "slip: rows that must stay together don't fit on a page, in A-1002")
  })
}
