// The plain paginator, which defines where pages break. It lays out one statement at a time.
part proofs/pages

import json { Json }
import ./galley as galleys { Galley, galley_of }
import ./heights { mark }
import ./statements { Height, Section, Statement }

pub const max_kept_entries = 20
pub const max_padding = 1000
pub const max_room = 60_000

pub type KeptEntries = Int where 1 <= it <= max_kept_entries
pub type Padding = u16 where it <= max_padding
pub type Room = u16 where it <= max_room

// How many of a section's first entries share a page with its heading, and how many of its last
// share one with its total. A section that has fewer keeps them all.
pub data Rules { keep_with_heading: KeptEntries = 1, keep_with_total: KeptEntries = 1 }

pub Rules is Json

// All of a layout that decides where pages break.
pub data Geometry {
  first_page: Room,
  later_pages: Room,
  row_padding: Padding = 0,  // This is added to every heading, entry and total.
  section_gap: Room = 0,     // This goes between two sections on one page.
}

pub fn Geometry.room_on(self, page_index: Size) -> Room {
  if page_index == 0 { @first_page } else { @later_pages }
}

// Entries and sections count from 0.
pub type RowKind = heading | entry(Size) | total

pub data Row {
  kind: RowKind,
  height: Height,
  section: Size,
  heading_height: Height,
  keeps_with_next: Bool,
}

// Only the first page can be empty, which happens when the opening rows need a later page's room.
pub type Page = List<Row>

spec fn heights_in(section: Section) -> [Height] {
  [section.heading] + section.entries + if section.total is some(total) { [total] } else { [] }
}

// Says that the rows are marked so that no page can end on a heading, or just before a total, and
// that a page can always end with a section.
spec fn is_well_kept(rows: [Row]) -> Bool {
  every at, row in rows {
    (row.kind is not :heading or row.keeps_with_next)
      and (not row.keeps_with_next or (at + 1 < rows.size and rows[at + 1].kind is not :heading))
      and (row.kind is not :total or (at > 0 and rows[at - 1].keeps_with_next))
  }
}

// Where a row is in its section, counting from 0 at the heading.
spec fn position(row: Row, section: Section) -> Int {
  match row.kind {
    :heading => 0
    :entry(at) => at + 1
    :total => section.entries.size + 1
  }
}

spec fn last_position(section: Section) -> Int {
  section.entries.size + if section.total is none { 0 } else { 1 }
}

// Says that the rules let a page end inside a section, with this many of its entries placed.
spec fn may_split(section: Section, entries_placed: Int, rules: Rules) -> Bool {
  entries_placed >= rules.keep_with_heading
    and (section.total is none or section.entries.size - entries_placed >= rules.keep_with_total)
}

spec fn is_row_of(row: Row, section: Section, rules: Rules) -> Bool {
  at = position(row, section)
  at <= last_position(section)
    and (row.kind is :total) == (at > section.entries.size)
    and row.heading_height == section.heading
    and (row.kind is not :heading or row.height == section.heading)
    and row.keeps_with_next == (at < last_position(section) and not may_split(section, at, rules))
}

// Says that a row is true to its section, and that the right one comes next.
spec fn is_in_place(rows: [Row], at: Int, sections: [Section], rules: Rules) -> Bool {
  row = rows.get(at) else return false
  section = sections.get(row.section) else return false
  is_row_of(row, section, rules)
    and if position(row, section) == last_position(section) {
      at + 1 == rows.size or rows[at + 1].kind is :heading
    } else {
      at + 1 < rows.size
        and rows[at + 1].section == row.section
        and position(rows[at + 1], section) == position(row, section) + 1
    }
}

spec fn are_in_place(rows: [Row], sections: [Section], rules: Rules) -> Bool {
  (rows.size == 0 or rows[0].kind is :heading)
    and every at in 0..rows.size { is_in_place(rows, at, sections, rules) }
}

fn section_rows(section: Section, index: Size, rules: Rules) -> List<Row> {
  claim result.map(row => marked(row)) == galleys.marked_rows(section)
  claim result.size == last_position(section) + 1
  claim every at, row in result {
    row.section == index and position(row, section) == at and is_row_of(row, section, rules)
  }

  claim result.map(row => row.height) == heights_in(section)
  claim every at, row in result {
    (row.kind is :heading) == (at == 0) and (row.kind is :total) == (at > section.entries.size)
  }

  claim is_well_kept(result)

  heading = Row {
    kind: :heading,
    height: section.heading,
    section: index,
    heading_height: section.heading,
    keeps_with_next: true,
  }

  var rows: List<Row> = [heading]
  rows.append(List.filled_by(section.entries.size, at => {
    is_early = at + 1 < min(rules.keep_with_heading, section.entries.size)
    is_late = section.total is not none and at >= section.entries.size - rules.keep_with_total
    Row {
      ..heading,
      kind: :entry(at),
      height: section.entries[at],
      keeps_with_next: is_early or is_late,
    }
  }))

  if section.total is some(height) {
    rows.push(Row { ..heading, kind: :total, height, keeps_with_next: false })
  }

  rows
}

fn statement_rows(statement: Statement, rules: Rules) -> List<Row> {
  claim result.map(row => row.height) == statement.sections.flat_map(section => heights_in(section))
  claim is_well_kept(result)
  claim result.map(row => marked(row)) == galley_of(statement.sections, rules).rows
  claim result.size > 0 and are_in_place(result, statement.sections, rules)

  var rows = List<Row>()
  for index, section in statement.sections { rows.append(section_rows(section, index, rules)) }

  rows
}

// The room that a row takes when it's below another on the same page.
fn Row.room_taken(self, geometry: Geometry) -> Int {
  Int(@height) + geometry.row_padding + if @kind is :heading { geometry.section_gap } else { 0 }
}

// What changes at the top of a page: a heading loses its gap, and any other row has its section's
// heading repeated above it.
fn Row.extra_at_top(self, geometry: Geometry) -> Int {
  if @kind is :heading {
    -Int(geometry.section_gap)
  } else {
    Int(@heading_height) + geometry.row_padding
  }
}

pub fn height_of(page: [Row], geometry: Geometry) -> Int {
  claim result == exact_height(page, geometry)

  top = page.first() else return 0
  top.extra_at_top(geometry) + page.sum(row => row.room_taken(geometry))
}

// The room that a page takes, in the README's words. It shares no helper with the code.
spec fn exact_height(page: [Row], geometry: Geometry) -> Int {
  if page.size == 0 { return 0 }
  repeated = if page[0].kind is :heading {
    0
  } else {
    page[0].heading_height + geometry.row_padding
  }

  gaps = page[1..].sum(row => if row.kind is :heading { Int(geometry.section_gap) } else { 0 })
  repeated + gaps + page.sum(row => row.height + geometry.row_padding)
}

spec fn has_entry_at(page: [Row], at: Int, section: Size, entry: Int) -> Bool {
  0 <= at < page.size and page[at].section == section and page[at].kind is :entry(n) and n == entry
}

// Says that each heading has its section's first entries below it, and each total the last above.
spec fn keeps_entries(page: [Row], sections: [Section], rules: Rules) -> Bool {
  every at, row in page {
    row.section < sections.size and every entry in 0..sections[row.section].entries.size {
      from_end = sections[row.section].entries.size - entry
      match row.kind {
        :heading =>
          entry >= rules.keep_with_heading or has_entry_at(page, at + 1 + entry, row.section, entry)
        :total =>
          from_end > rules.keep_with_total or has_entry_at(page, at - from_end, row.section, entry)
        :entry(_) => true
      }
    }
  }
}

// Fills each page as far as the rules allow, which also gives the fewest pages. Returns none if
// some rows that have to stay together are too tall for a page.
pub fn paginate(statement: Statement, rules: Rules, geometry: Geometry) -> List<Page>? {
  // Every row is placed once, in order.
  claim if result is some(pages) {
    pages.flat_map(page => page) == statement_rows(statement, rules)
  }

  // No page runs over.
  claim if result is some(pages) {
    every index, page in pages {
      room = if index == 0 { geometry.first_page } else { geometry.later_pages }
      exact_height(page, geometry) <= room
    }
  }

  // No page ends with a heading, or begins with a total.
  claim if result is some(pages) {
    every page in pages {
      if page.size > 0 {
        page[page.size - 1].kind is not :heading and page[0].kind is not :total
      }
    }
  }

  // A heading and a total share their page with as many entries as the job asks for.
  claim if result is some(pages) {
    every page in pages { keeps_entries(page, statement.sections, rules) }
  }

  // The rows that the rules keep together are never parted.
  claim if result is some(pages) {
    every index in 0..pages.size - 1 { not (pages[index].last()?.keeps_with_next else false) }
  }

  // The pages are as many as the model's, which the vector paginators are proved to count.
  spec galley = galley_of(statement.sections, rules)
  claim galley.is_statement() and (result?.size else 0) == galley.page_count(geometry)
  claim if result is some(pages) { pages.size > 0 }

  rows = statement_rows(statement, rules)
  proof marks_say_it_all(galley, rows, statement.sections)
  proof galleys.opens_with_heading(galley)

  // The open page has rows[top..placed]. The rows after those wait for the one they're kept with.
  var pages = List<Page>(), top: Size = 0, placed: Size = 0, on_page = 0, waiting = 0
  for at, row in rows {
    invariant top <= placed <= at and top < rows.size
    invariant pages.flat_map(page => page) == rows[..top]
    invariant on_page == rows[top..placed].sum(each => each.room_taken(geometry))
    invariant waiting == rows[placed..at].sum(each => each.room_taken(geometry))
    invariant exact_height(rows[top..placed], geometry) <= geometry.room_on(pages.size)
    invariant placed == 0 or not rows[placed - 1].keeps_with_next
    invariant top == 0 or not rows[top - 1].keeps_with_next
    invariant at < rows.size or placed == at
    invariant waiting == galley.foot(geometry, at) - galley.foot(geometry, placed)
    invariant galley.fits(geometry, placed) and galley.pages(geometry, placed) == pages.size + 1
    invariant galley.reach(geometry, placed) - galley.foot(geometry, placed)
      == geometry.room_on(pages.size) - rows[top].extra_at_top(geometry) - on_page

    prove agrees_at(galley, rows, at) and agrees_at(galley, rows, placed)
    waiting += row.room_taken(geometry)
    if row.keeps_with_next { continue }
    proof galleys.kept_rows_move_together(galley, geometry, placed, at + 1)
    proof galleys.stays_unfit(galley, geometry, at + 1, rows.size)

    if rows[top].extra_at_top(geometry) + on_page + waiting > geometry.room_on(pages.size) {
      if rows[placed].extra_at_top(geometry) + waiting > geometry.later_pages { return none }
      proof page_keeps_entries(rows, top, placed, statement.sections, rules)
      pages.push(rows[top..placed])
      (top, on_page) = (placed, 0)
    }

    (placed, on_page, waiting) = (at + 1, on_page + waiting, 0)
    proof height_adds_up(rows[top..placed], geometry)
  }

  proof page_keeps_entries(rows, top, rows.size, statement.sections, rules)
  pages.push(rows[top..])
  pages
}
