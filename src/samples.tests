// What the tests share. The generated statements and layouts are small enough for rows to meet the
// foot of a page often.
import io
import sim
import ./envelopes { Grams, Insert, Money }
import ./heights
import ./job as jobs { Job, Layout, Member, Mix }
import ./mailing { Mailing }
import ./pages { Geometry, Rules }
import ./statements { BadLine, NoStatements, Section, Statement }

pub const demo_job_text: Str = embed "../demo/job.json"
pub const demo_mailing: Str = embed "../demo/mailing.txt"

pub fn demo_job() -> Job { jobs.parse(demo_job_text) }

pub fn any_section(max_entries: Int) -> Section {
  entries = List.filled_by(Sim.below(max_entries + 1), _ => any_height())
  has_total = entries.is_empty() or Sim.below(2) == 0
  Section { heading: any_height(), entries, total: if has_total { any_height() } else { none } }
}

fn any_height() -> statements.Height { u16(1 + Sim.below(5)) }

pub fn any_statement(max_entries: Int) -> Statement {
  Statement { id: "any", sections: List.filled_by(1 + Sim.below(3), _ => any_section(max_entries)) }
}

pub fn any_rules() -> Rules {
  Rules { keep_with_heading: 1 + Sim.below(3), keep_with_total: 1 + Sim.below(3) }
}

pub fn any_geometry() -> Geometry {
  Geometry {
    first_page: u16(Sim.below(40)),
    later_pages: u16(8 + Sim.below(32)),
    row_padding: u16(Sim.below(3)),
    section_gap: u16(Sim.below(4)),
  }
}

// Returns every combination of these heights of the pages.
pub fn family(base: Geometry, first_pages: [Int], later_pages: [Int]) -> List<Geometry> {
  later_pages.flat_map(later => first_pages.map(first => {
    Geometry { ..base, first_page: u16(first), later_pages: u16(later) }
  }))
}

pub fn any_family(max_later_pages: Int) -> List<Geometry> {
  family(
    any_geometry(),
    List.filled_by(1 + Sim.below(3), _ => Sim.below(30)),
    List.filled_by(1 + Sim.below(max_later_pages), _ => 10 + Sim.below(50)),
  )
}

pub fn tagged_notices(names: [Str]) -> List<Insert> {
  names.map(name => Insert { name, kind: :notice, to: :tagged, grams: 1 })
}

// A line can be tagged for anything but a notice that goes to everyone.
pub fn any_tag(job: Job) -> Size {
  tags = List.filled_by(job.inserts.size, tag => Size(tag))
  sim.one_of(
    tags.filter(tag => job.inserts[tag].kind is :leaflet or job.inserts[tag].to is :tagged)
  )
}

// They may be repeated, and in any order.
pub fn any_tags(job: Job) -> List<Size> { List.filled_by(Sim.below(3), _ => any_tag(job)) }

pub fn any_statements(job: Job) -> List<Statement> {
  List.filled_by(Sim.below(40), _ => Statement { ..any_statement(5), tags: any_tags(job) })
}

// The demo's envelopes may have too few places for its leaflets, or even for its notices.
pub fn any_job() -> Job {
  var job = Job { ..demo_job(), rules: any_rules() }
  for edit envelope in job.envelopes {
    if Sim.below(2) == 0 { envelope.max_inserts = Sim.below(4) }
  }

  job
}

// Costs often tie, and the heaviest sheet is too heavy to go with the demo's overdraft notice.
pub fn any_mix() -> (Job, Mix) {
  job = any_job()
  mix = List.filled_by(1 + Sim.below(6), at => Member {
    layout: Layout {
      name: sim.one_of(["plain", "with,comma", "\"quoted"]) + "{at}",
      geometry: any_geometry(),
      duplex: Sim.below(2) == 0,
      sheet_grams: Grams.units(sim.one_of([5000, 5000, 200_000, 480_000])),
      sheet_price: Money.units(Sim.below(3)),
    },
    min_saving: Money.units(sim.one_of([0, 1, 2, 2300])),
    not_for: if at == 0 { [] } else { any_tags(job) },
  })

  (job, mix)
}

pub fn written(all: [Statement], inserts: [Insert]) -> Text {
  all
    .map(statement => {
      var line = copy statement.id
      for tag in statement.tags { line.add(" +{inserts[tag].name}") }
      for section in statement.sections {
        line.add(" | {section.heading}:")
        for entry in section.entries { line.add(" {entry}") }
        if section.total is some(total) { line.add(" = {total}") }
      }

      line + "\n"
    })
    .join("")
}

// Runs a check on a mailing of these statements, in one chunk or in many. If there are none, the
// check has to fail with NoStatements, so it should make its first call outside an `expect`.
pub fn with_mailing(
  job: Job,
  all: [Statement],
  check: fn(Mailing) fails BadLine | NoStatements | io.Error,
) {
  chunk_bytes = sim.one_of([100_000, sim.one_of([300, 700, 900])])
  source = Mailing.in_memory(written(all, job.inserts).bytes, chunk_bytes)
  if all.is_empty() { expect check(source) fails NoStatements {} } else { check(source) }
}

// All that the scanner says of a statement.
pub data Flat { id: Text, tags: List<Size>, rows: List<u16> }

pub fn flat(statement: Statement) -> Flat {
  var rows = List<u16>()
  for section in statement.sections {
    rows.push(section.heading + heights.mark)
    for entry in section.entries { rows.push(entry) }
    if section.total is some(total) { rows.push(total + heights.mark) }
  }

  Flat { id: statement.id, tags: Set.of(statement.tags).keys().sorted(), rows }
}

// Returns what the cores read between them, in the mailing's order.
pub fn scanned(source: Mailing, inserts: [Insert]) -> List<Flat> {
  parts = source.fold(
    inserts,
    () => List<(Size, Flat)>(),
    (edit found, scan) => {
      for line in scan.lines {
        id = scan.id(line).utf8_lossy()
        rows = scan.rows[line.first_row..line.end_row]
        found.push((scan.position(line), Flat { id, tags: scan.tag_sets[line.tag_set], rows }))
      }
    },
    (take found) => found,
  )

  parts.flatten().sorted_by(each => each.0).map(each => each.1)
}
