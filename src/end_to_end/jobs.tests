// A job's limits, and how a bad one is refused.
import server/scenarios { run_command }
import ../job_files {
  Envelope, Fallback, JobFile, Layout, Mix, Variations, current, overdraft, terms,
}
import ../main { every_command, printed, refused, with_files }

fn expect_bad_job(job: JobFile, message: Str) {
  with_files(job, "A | 10: 90\n", () => {
    expect run_command(each(every_command)) == refused(2, "job: {message}")
  })
}

fn ten_from(first: Int) -> List<Int> { List.filled_by(10, at => first + at) }

const varied_100_000_ways = Layout {
  name: "try",
  vary: Variations {
    first_page: ten_from(200),
    later_pages: ten_from(200),
    scale: ten_from(91),
    row_padding: ten_from(0),
    section_gap: ten_from(0),
  },
}

const tight = Layout { name: "tight", vary: Variations { scale: [100, 80] } }

test "a job of exactly 100,000 candidates is mailed" with scenarios {
  with_files(JobFile { layouts: [varied_100_000_ways], inserts: [terms] }, "A | 10: 90\n", () => {
    expect run_command("manifest job mailing") == printed("""
      statement,pages,piece,envelope,sheets,grams,postage,notices,leaflets
      A,1,1,letter,1,10.000,0.6000,terms,
      """)
  })
}

test "a job of more than 100,000 candidates is refused" with scenarios {
  job = JobFile { layouts: [current, varied_100_000_ways] }
  expect_bad_job(job, "the layouts have more than 100,000 candidates in all")
}

test "a max_inserts that's out of range is bad input" with scenarios {
  job = JobFile { envelopes: [Envelope { max_inserts: 1001 }] }
  expect_bad_job(job, `"envelopes[0].max_inserts": must be 0 to 1000`)
}

test "a bad mix is refused by every command" with scenarios {
  job = JobFile {
    layouts: [current, tight],
    mix: Mix {
      fallbacks: [Fallback { layout: "tight,scale=100" }, Fallback { layout: "tight,scale=85" }],
    },
  }

  expect_bad_job(job, "the mix names an unknown layout, tight,scale=85")
}

test "every command refuses a not_for that names an insert for everyone" with scenarios {
  job = JobFile {
    layouts: [current, tight],
    inserts: [terms, overdraft],
    mix: Mix {
      fallbacks: [
        Fallback { layout: "tight,scale=100" },
        Fallback { layout: "tight,scale=80", not_for: ["overdraft", "terms"] },
      ],
    },
  }

  expect_bad_job(job, "the mix's not_for names an insert that goes to everyone, terms")
}
