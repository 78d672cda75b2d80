import sim
import tasks
import ./batch { lane_count }
import ./comparison
import ./envelopes
import ./labels { classes_in }
import ./mailing { Mailing }
import ./rejects { Rejects }
import ./report
import ./samples
import ./supplies { Supplies }

// Tallies and prices copies of one batch, under the job's first layout. Its statements are at these
// positions, and have no tags.
fn priced(job: Job, positions: [Size], pages: [u32; lane_count], copies: Int = 1) -> Totals {
  candidates = Candidates(Job { ..job, layouts: job.layouts[..1] })
  paginator = candidates.paginator
  counts = PageCounts.of(List.filled(paginator.place_count, pages), paginator.slot_count)
  labels = positions.map(position => Label { position, tag_set: 0, class: 0 })
  var tally = Tally(paginator)
  for _ in 0..copies { tally.count_batch(labels, classes_in(labels), counts) }

  classes: List<List<Size>> = [[]]
  var ledger = Ledger(candidates)
  ledger.learn(classes)
  ledger.finish(tally, classes)[0]
}

const full_batch = List.filled(lane_count, Size(0))

test "a bin can have more statements than 16 bits can count" {
  totals = priced(samples.demo_job(), full_batch, [3; lane_count], copies: 2100)
  expect totals.pages == 2100 * lane_count * 3
}

test "counts of pages that differ only above 16 bits are told apart" {
  var pages = [u32(unprintable); lane_count]
  pages[0] = 65_536
  totals = priced(samples.demo_job(), [7, 9], pages)
  expect totals.pages == 65_536 and totals.unprintable == Rejects { count: 1, first: 9 }
}

// Returns the row that `compare` prints for one batch of statements with this many pages each. An
// envelope takes a million sheets. The prices are for a sheet, an envelope and its postage.
fn printed_row(pages: u32, prices: [Int; 3]) -> List<Text> {
  job = jobs.parse("""
    \{ "layouts": [\{ "name": "only", "first_page": 2, "later_pages": 2,
                    "sheet_grams": 0.001, "sheet_price": {prices[0]} }],
      "envelopes": [\{ "name": "box", "max_sheets": 1000000, "grams": 1, "price": {prices[1]},
                      "postage": [\{ "up_to_grams": 2000, "price": {prices[2]} }] }] }
    """)
  totals: List<Totals> = [priced(job, full_batch, [pages; lane_count])]
  found = comparison.Comparison { statements: lane_count, totals, supplies: Supplies(job) }
  report.compared(job, Mailing.in_memory([]), found, 1).lines()[3].words().map(cell => copy cell)
}

test "a cost can be more than 64 bits can count" {
  expect printed_row(30_000_000, [1_000_000, 0, 0])[6] == "960,000,000,000,000.00"
}

test "the sums are exact for any prices and any count of pages" (_run: u16) {
  pages = Int(u32.max_value()) >> sim.one_of([0, 1, 4, 12, 31])
  prices = [0, 0, 0].map(_ => sim.one_of([0, 1, 999_999, 1_000_000]))
  boxes = i128(pages.ceil_div(1_000_000)) * lane_count
  materials = i128(pages) * lane_count * prices[0] + boxes * prices[1]
  postage = boxes * prices[2]
  expect printed_row(u32(pages), [prices[0], prices[1], prices[2]])[4..7]
    == [materials, postage, materials + postage].map(sum => "{sum}.00".with_commas())
}

// This is a small `many_sets_of_notices` from slow/twins.py, under the ordinary job, `heavy_paper`
// and `thin_envelopes`. Pricing it takes under 4 MB, and a list of the ruled-out layouts for each
// set would add 16 MB or more.
test "ruling layouts out fits in the memory that pricing them does" {
  (max_sheets, every_other_grams, ruled_out) = each((60, 5, 0), (60, 485, 1000), (1, 5, 2000))
  base = samples.demo_job()
  job = Job {
    ..base,
    layouts: List.filled_by(2000, at => Layout {
      ..base.layouts[0],
      sheet_grams: envelopes.Grams.units(1000 * if at % 2 == 0 { every_other_grams } else { 5 }),
    }),
    envelopes: [envelopes.Envelope { ..base.envelopes[1], max_sheets }],
    inserts: List.filled_by(11, at => envelopes.Insert { ..base.inserts[1], name: "notice{at}" }),
  }

  lines = List.filled_by(1 << job.inserts.size, set => {
    var line = "s{set}"
    for bit, insert in job.inserts {
      if (set >> bit) & 1 == 1 { line.add(" +{insert.name}") }
    }

    "{line} | 90: 45 45\n"
  })

  // It's one chunk, so that the number of cores makes no difference.
  mailing = Mailing.in_memory(lines.join("").into_bytes(), 1 << 20)
  totals = tasks.isolated(
    limits: tasks.Limits { memory: 6 << 20 },
    () => comparison.compare(job, mailing).totals,
  )
  expect totals.count(each => each.unmailable.count > 0) == ruled_out
}
