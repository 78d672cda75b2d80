// Lemmas for the plain paginator's claims.
part of pages

// A row's section goes on, and back, for as far as its position says.
proof fn section_around(rows: [Row], at: Int, other: Int, sections: [Section], rules: Rules) {
  require are_in_place(rows, sections, rules), 0 <= at < rows.size, rows[at].section < sections.size

  spec section = sections[rows[at].section]
  spec wanted = position(rows[at], section) + other - at

  require 0 <= wanted <= last_position(section)
  decreases max(other - at, at - other)

  claim 0 <= other < rows.size and rows[other].section == rows[at].section
  claim position(rows[other], section) == wanted and is_in_place(rows, other, sections, rules)

  if other > at { section_around(rows, at, other - 1, sections, rules) }
  if other < at {
    section_around(rows, at, other + 1, sections, rules)
    prove is_in_place(rows, other, sections, rules)
  }
}

proof fn page_keeps_entries(rows: [Row], top: Int, end: Int, sections: [Section], rules: Rules) {
  require are_in_place(rows, sections, rules), 0 <= top <= end <= rows.size
  require top == 0 or not rows[top - 1].keeps_with_next
  require end == 0 or not rows[end - 1].keeps_with_next

  claim keeps_entries(rows[top..end], sections, rules)

  prove every at in top..end { rows[at].section < sections.size } by {
    prove is_in_place(rows, at, sections, rules)
  }

  prove every at in top..end {
    every entry in 0..sections[rows[at].section].entries.size {
      if rows[at].kind is :heading and entry < rules.keep_with_heading {
        has_entry_at(rows[top..end], at - top + 1 + entry, rows[at].section, entry)
      }
    }
  } by {
    section_around(rows, at, min(at + 1 + entry, end - 1), sections, rules)
  }

  prove every at in top..end {
    every entry in 0..sections[rows[at].section].entries.size {
      from_end = sections[rows[at].section].entries.size - entry
      if rows[at].kind is :total and from_end <= rules.keep_with_total {
        has_entry_at(rows[top..end], at - top - from_end, rows[at].section, entry)
      }
    }
  } by {
    prove is_in_place(rows, at, sections, rules)
    if rows[at].kind is :total {
      spec from_end = sections[rows[at].section].entries.size - entry
      section_around(rows, at, max(at - from_end, top - 1), sections, rules)
    }
  }
}

proof fn height_adds_up(page: [Row], geometry: Geometry) {
  require page.size > 0

  claim exact_height(page, geometry)
    == page[0].extra_at_top(geometry) + page.sum(row => row.room_taken(geometry))
}
