// The model that ties the paginators together, since each is proved to give its count of pages.
// Nothing here is compiled. A galley is a statement's rows on one endless page, and a depth is a
// distance down it. Rows past the statement's end take no room, as in a lane that has finished.
part proofs/galley

import ./heights { mark }
import ./pages { Geometry, Padding, Room, Rules }
import ./statements { Section, max_height }

// The rows are in the form that heights.stet gives them.
pub spec data Galley { rows: List<u16>, rules: Rules }

pub spec fn marked_rows(section: Section) -> [u16] {
  [u16(section.heading + mark)]
    + section.entries.map(entry => u16(entry))
    + if section.total is some(total) { [u16(total + mark)] } else { [] }
}

pub spec fn galley_of(sections: [Section], rules: Rules) -> Galley {
  Galley { rows: sections.flat_map(section => marked_rows(section)), rules }
}

pub spec fn Galley.has_row(self, row: Int) -> Bool { 0 <= row < @rows.size }

pub spec fn Galley.is_marked(self, row: Int) -> Bool { @has_row(row) and @rows[row] >= mark }

pub spec fn Galley.height(self, row: Int) -> Int {
  if @is_marked(row) { @rows[row] - mark } else if @has_row(row) { @rows[row] } else { 0 }
}

pub spec fn Galley.is_heading(self, row: Int) -> Bool {
  decreases @rows.size - row

  @is_marked(row) and @has_row(row + 1) and not @is_heading(row + 1)
}

// Says that there's an entry here, and no total in this many rows of its section.
pub spec fn Galley.is_clear_of_total(self, row: Int, distance: Int) -> Bool {
  decreases distance

  if not @has_row(row) or @is_marked(row) { return false }
  distance <= 1
    or not @has_row(row + 1)
    or @is_heading(row + 1)
    or @is_clear_of_total(row + 1, distance - 1)
}

// Says that none of this many rows above is a heading.
pub spec fn Galley.is_clear_of_heading(self, row: Int, distance: Int) -> Bool {
  distance <= 0 or (not @is_heading(row - distance) and @is_clear_of_heading(row, distance - 1))
}

// Says that a page can begin with this row, below a repeated heading.
pub spec fn Galley.may_resume(self, row: Int) -> Bool {
  @is_clear_of_total(row, @rules.keep_with_total)
    and @is_clear_of_heading(row, @rules.keep_with_heading)
}

// This is true of every statement's galley, and not of an empty lane's.
pub spec fn Galley.is_statement(self) -> Bool {
  opaque

  @is_heading(0) and every row in 0..@rows.size { 1 <= @height(row) <= max_height }
}

pub spec fn Galley.has_no_row_over(self, most: Int) -> Bool {
  every row in 0..@rows.size { @height(row) <= most }
}

// The functions from here on describe the first `count` rows.

// The height of the last heading.
pub spec fn Galley.heading(self, count: Int) -> Int {
  claim 0 <= result < mark

  if count <= 0 { return 0 }
  if @is_heading(count - 1) { @height(count - 1) } else { @heading(count - 1) }
}

pub spec fn Galley.padded(self, padding: Padding, row: Int) -> Int {
  if @has_row(row) { @height(row) + padding } else { 0 }
}

// The depth of the last one's foot. Every heading has a gap above it here, even the first.
pub spec fn Galley.depth(self, padding: Padding, gap: Room, count: Int) -> Int {
  claim result >= 0

  if count <= 0 { return 0 }
  above = if @is_heading(count - 1) { gap } else { 0 }
  @depth(padding, gap, count - 1) + above + @padded(padding, count - 1)
}

// How full a new page would be if it took over the last row, with those that are kept with it.
pub spec fn Galley.at_top(self, padding: Padding, count: Int) -> Int {
  claim result >= 0

  if count <= 0 { return 0 }
  padded = @padded(padding, count - 1)
  if @is_heading(count - 1) { return padded }
  if @may_resume(count - 1) { return @heading(count - 1) + padding + padded }
  @at_top(padding, count - 1) + padded
}

// The depth at which that page would start.
pub spec fn Galley.top(self, padding: Padding, gap: Room, count: Int) -> Int {
  @depth(padding, gap, count) - @at_top(padding, count)
}

pub spec fn Galley.most_at_top(self, padding: Padding, count: Int) -> Int {
  claim result >= @at_top(padding, count)

  if count <= 0 {
    0
  } else {
    max(@most_at_top(padding, count - 1), @at_top(padding, count))
  }
}

pub spec fn Galley.foot(self, geometry: Geometry, count: Int) -> Int {
  @depth(geometry.row_padding, geometry.section_gap, count)
}

// The depth that the open page can reach, when pages are filled from the top. The first row is kept
// with the second, so it's only judged with that.
pub spec fn Galley.reach(self, geometry: Geometry, count: Int) -> Int {
  if count <= 1 { return geometry.section_gap + geometry.first_page }
  so_far = @reach(geometry, count - 1)
  if @foot(geometry, count) <= so_far { return so_far }
  @top(geometry.row_padding, geometry.section_gap, count) + geometry.later_pages
}

pub spec fn Galley.pages(self, geometry: Geometry, count: Int) -> Int {
  claim 1 <= result <= max(count, 1)

  if count <= 1 { return 1 }
  @pages(geometry, count - 1) + Int(@foot(geometry, count) > @reach(geometry, count - 1))
}

// Says that none of them ran over its page.
pub spec fn Galley.fits(self, geometry: Geometry, count: Int) -> Bool {
  count <= 1 or (@fits(geometry, count - 1) and @foot(geometry, count) <= @reach(geometry, count))
}

// This is 0 if they can't be laid out within the rules.
pub spec fn Galley.count_so_far(self, geometry: Geometry, count: Int) -> Int {
  if @fits(geometry, count) { @pages(geometry, count) } else { 0 }
}

pub spec fn Galley.page_count(self, geometry: Geometry) -> Int {
  @count_so_far(geometry, @rows.size)
}

// The least room that has space for all the rows that are kept together.
pub spec fn Galley.least_room(self, padding: Padding) -> Int { @most_at_top(padding, @rows.size) }
