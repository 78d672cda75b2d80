// Lemmas for the plain paginator's claims.
part of pages

// A row's section goes on, and back, for as far as its position says.
proof fn section_around(rows: [Row], at: Int, other: Int, sections: [Section], rules: Rules) {
  require are_in_place(rows, sections, rules), 0 <= at < rows.size, rows[at].section < sections.size

  spec section = sections[rows[at].section]
  spec wanted = position(rows[at], section) + other - at

  require 0 <= wanted <= last_position(section)
  decreases max(other - at, at - other)

  claim 0 <= other < rows.size and rows[other].section == rows[at].section
  claim position(rows[other], section) == wanted and is_in_place(rows, other, sections, rules)

  if other > at { section_around(rows, at, other - 1, sections, rules) }
  if other < at { section_around(rows, at, other + 1, sections, rules) }
}

proof fn page_keeps_entries(rows: [Row], top: Int, end: Int, sections: [Section], rules: Rules) {
  require are_in_place(rows, sections, rules), 0 <= top <= end <= rows.size
  require top == 0 or not rows[top - 1].keeps_with_next
  require end == 0 or not rows[end - 1].keeps_with_next

  claim keeps_entries(rows[top..end], sections, rules)

  prove every at in top..end {
    every entry in 0..sections[rows[at].section].entries.size {
      if rows[at].kind is :heading and entry < rules.keep_with_heading {
        has_entry_at(rows[top..end], at - top + 1 + entry, rows[at].section, entry)
      }
    }
  } by {
    section_around(rows, at, min(at + 1 + entry, end - 1), sections, rules)
  }

  prove every at in top..end {
    every entry in 0..sections[rows[at].section].entries.size {
      from_end = sections[rows[at].section].entries.size - entry
      if rows[at].kind is :total and from_end <= rules.keep_with_total {
        has_entry_at(rows[top..end], at - top - from_end, rows[at].section, entry)
      }
    }
  } by {
    if rows[at].kind is :total {
      spec from_end = sections[rows[at].section].entries.size - entry
      section_around(rows, at, max(at - from_end, top - 1), sections, rules)
    }
  }
}

proof fn height_adds_up(page: [Row], geometry: Geometry) {
  require page.size > 0

  claim exact_height(page, geometry)
    == page[0].extra_at_top(geometry) + page.sum(row => row.room_taken(geometry))
}

spec fn marked(row: Row) -> u16 {
  if row.kind is :entry(_) { u16(row.height) } else { u16(row.height + mark) }
}

spec fn is_galley_for(galley: Galley, rows: [Row], sections: [Section]) -> Bool {
  rows.size > 0
    and are_in_place(rows, sections, galley.rules)
    and galley.rows == rows.map(row => marked(row))
}

// Says that the model finds from the marks all that a Row says of itself.
spec fn agrees_at(galley: Galley, rows: [Row], at: Int) -> Bool {
  row = rows.get(at) else return false
  galley.height(at) == row.height
    and galley.is_heading(at) == (row.kind is :heading)
    and galley.heading(at + 1) == row.heading_height
    and galley.may_resume(at)
      == (row.kind is not :heading and at > 0 and not rows[at - 1].keeps_with_next)
}

proof fn marks_show_headings(galley: Galley, rows: [Row], sections: [Section], at: Int) {
  require is_galley_for(galley, rows, sections), 0 <= at < rows.size
  decreases rows.size - at

  claim galley.is_heading(at) == (rows[at].kind is :heading)

  if at + 1 < rows.size { marks_show_headings(galley, rows, sections, at + 1) }
}

proof fn marks_show_heading_heights(galley: Galley, rows: [Row], sections: [Section], at: Int) {
  require is_galley_for(galley, rows, sections), 0 <= at < rows.size
  decreases at

  claim galley.heading(at + 1) == rows[at].heading_height

  marks_show_headings(galley, rows, sections, at)
  if at > 0 { marks_show_heading_heights(galley, rows, sections, at - 1) }
}

proof fn marks_show_early_entries(
  galley: Galley,
  rows: [Row],
  sections: [Section],
  at: Int,
  distance: Int,
) {
  require is_galley_for(galley, rows, sections), 0 <= at < rows.size, distance >= 0
  require rows[at].section < sections.size, rows[at].kind is not :heading

  spec rows_above = position(rows[at], sections[rows[at].section])

  decreases distance

  claim galley.is_clear_of_heading(at, distance) == (distance < rows_above)

  if distance > 0 {
    marks_show_early_entries(galley, rows, sections, at, distance - 1)
  }

  if distance <= rows_above {
    section_around(rows, at, at - distance, sections, galley.rules)
    marks_show_headings(galley, rows, sections, at - distance)
  }
}

proof fn marks_show_late_entries(
  galley: Galley,
  rows: [Row],
  sections: [Section],
  at: Int,
  distance: Int,
) {
  require is_galley_for(galley, rows, sections), 0 <= at < rows.size, distance >= 1
  require rows[at].section < sections.size

  spec section = sections[rows[at].section]

  decreases distance

  claim galley.is_clear_of_total(at, distance)
    == (rows[at].kind is :entry(entry)
      and (section.total is none or section.entries.size - entry >= distance))

  if at + 1 < rows.size and distance > 1 {
    marks_show_headings(galley, rows, sections, at + 1)
    marks_show_late_entries(galley, rows, sections, at + 1, distance - 1)
  }
}

proof fn marks_show_row(galley: Galley, rows: [Row], sections: [Section], at: Int) {
  require is_galley_for(galley, rows, sections), 0 <= at < rows.size

  claim agrees_at(galley, rows, at)

  marks_show_headings(galley, rows, sections, at)
  marks_show_heading_heights(galley, rows, sections, at)
  marks_show_late_entries(galley, rows, sections, at, galley.rules.keep_with_total)
  if rows[at].kind is not :heading {
    marks_show_early_entries(galley, rows, sections, at, galley.rules.keep_with_heading)
  }
}

proof fn marks_say_it_all(galley: Galley, rows: [Row], sections: [Section]) {
  require is_galley_for(galley, rows, sections)

  claim galley.rows.size == rows.size and every at in 0..rows.size { agrees_at(galley, rows, at) }
  claim galley.is_statement()

  prove every at in 0..rows.size { agrees_at(galley, rows, at) } by {
    marks_show_row(galley, rows, sections, at)
  }
}
