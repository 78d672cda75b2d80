// What `pages` prints under one layout.
import server/scenarios { run_command }
import ../job_files { JobFile, Layout, Rules }
import ../main { printed, refused, with_demo, with_files }

test "pages shows the breaks" with scenarios {
  with_demo(() => {
    expect run_command("pages job mailing A-1002 --layout current") == printed("""
      A-1002 under current
      page 1  1355 of 1500  section 1: heading, entries 1-3, total
                            section 2: heading, entries 1-14
      page 2  1260 of 2400  section 2: heading again, entries 15-16, total
                            section 3: heading, entries 1-2
      """)
    expect run_command("pages job - x --layout slip", input: "x | 5: 5\n") == printed("""
      x under slip
      page 1     0 of 0  no rows
      page 2  10 of 800  section 1: heading, entry 1
      """)
    expect run_command("pages job mailing A-1002 --layout slip")
      == refused(1, "slip: rows that must stay together don't fit on a page, in A-1002")
  })
}

test "a heading and a total each keep as many entries as the rules ask" with scenarios {
  job = JobFile {
    rules: Rules { keep_with_heading: 2, keep_with_total: 2 },
    layouts: [Layout { section_gap: 5 }],
  }

  with_files(job, "A | 10: 20 20 = 10 | 10: 20 20 20 20 20 = 10\n", () => {
    expect run_command("pages job mailing A") == printed("""
      A under current
      page 1  60 of 100  section 1: heading, entries 1-2, total
      page 2  70 of 100  section 2: heading, entries 1-3
      page 3  60 of 100  section 2: heading again, entries 4-5, total
      """)
  })
}

test "heights are shown before scaling, and other statements needn't fit" with scenarios {
  small = Layout {
    name: "small",
    first_page: 45,
    later_pages: 90,
    scale: 90,
    row_padding: 2,
    section_gap: 6,
  }

  with_files(JobFile { layouts: [small] }, "B | 10: 40 | 8: = 4 | 10: 20\nTALL | 10: 500\n", () => {
    expect run_command("pages job mailing B --layout small") == printed("""
      B under small
      page 1    0 of 50  no rows
      page 2  76 of 100  section 1: heading, entry 1
                         section 2: heading, total
      page 3  34 of 100  section 3: heading, entry 1
      """)
  })
}
