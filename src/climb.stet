// The model of filling pages from the foot of a galley, and the proof that it gives as many pages
// as filling them from the top. Nothing here is compiled.
import ./galley as galleys { Galley }
import ./pages { Geometry, Padding, Room }

pub spec data Climb { galley: Galley, padding: Padding, gap: Room, room: Int }

pub spec fn climb_for(galley: Galley, geometry: Geometry) -> Climb {
  Climb {
    galley,
    padding: geometry.row_padding,
    gap: geometry.section_gap,
    room: geometry.later_pages,
  }
}

pub spec fn Climb.depth(self, count: Int) -> Int { @galley.depth(@padding, @gap, count) }

// The room that a page needs to hold these rows, and any above that are kept with them.
pub spec fn Climb.height(self, from: Int, to: Int) -> Int {
  @depth(to) - @galley.top(@padding, @gap, from + 1)
}

pub spec fn Climb.is_printable(self) -> Bool {
  @galley.is_statement() and @galley.least_room(@padding) <= @room
}

// Where the open page's rows end, once this row and those below it are placed.
pub spec fn Climb.open_end(self, row: Int) -> Int {
  decreases @galley.rows.size - row
  claim min(row + 1, @galley.rows.size) <= result <= @galley.rows.size

  if row >= @galley.rows.size { return @galley.rows.size }
  end = @open_end(row + 1)
  if @height(row, end) > @room { row + 1 } else { end }
}

pub spec fn Climb.open_foot(self, row: Int) -> Int { @depth(@open_end(row)) }

// How many pages those rows take.
pub spec fn Climb.pages(self, row: Int) -> Int {
  decreases @galley.rows.size - row
  claim 1 <= result <= 1 + max(@galley.rows.size - row, 0)

  if row >= @galley.rows.size { return 1 }
  @pages(row + 1) + Int(@height(row, @open_end(row + 1)) > @room)
}

// A climb can stop at any row that has only the first page's rows above it. The open page is then
// the first, unless it reaches further down than the first does.
pub proof fn counts_the_same(galley: Galley, geometry: Geometry, row: Int) {
  spec climb = climb_for(galley, geometry)
  spec first_foot = geometry.section_gap + geometry.first_page

  require climb.is_printable(), geometry.first_page <= geometry.later_pages
  require row >= 0, climb.depth(row) <= first_foot

  claim galley.page_count(geometry) == climb.pages(row) + Int(climb.open_foot(row) > first_foot)

  refuses_the_same(galley, geometry)
  keeps_the_count(galley, geometry, row)
  open_page_fits(climb, row)
  spec end = climb.open_end(row)
  first_page_stays_open(galley, geometry, min(row, end))
  if row < end { one_break_at_most(galley, geometry, row, end) }
}

pub proof fn refuses_the_same(galley: Galley, geometry: Geometry) {
  require galley.is_statement(), geometry.first_page <= geometry.later_pages

  claim galley.fits(geometry, galley.rows.size) == climb_for(galley, geometry).is_printable()

  no_page_beats_a_new_one(galley, geometry, galley.rows.size)
}

pub proof fn open_page_fits(climb: Climb, row: Int) {
  require climb.is_printable(), row >= 0
  decreases climb.galley.rows.size - row

  claim climb.height(row, climb.open_end(row)) <= climb.room and climb.open_end(row) >= 2

  galleys.least_room_is_enough(climb.galley, climb.padding, row + 1)
  if row < climb.galley.rows.size { open_page_fits(climb, row + 1) }
}

// Rows that would fit on one page open at most one, and the open page's foot shows if they did.
pub proof fn stride_opens_one_page(climb: Climb, above: Int, below: Int) {
  require climb.is_printable(), 0 <= above <= below, climb.height(above, below) <= climb.room

  spec has_begun = climb.galley.has_row(below)

  decreases below - above

  claim climb.pages(above)
    == climb.pages(below) + Int(has_begun and climb.open_foot(above) <= climb.depth(below))
  claim has_begun or climb.open_foot(above) == climb.depth(below)

  if above < below {
    galleys.depths_rise(climb.galley, climb.padding, climb.gap, above + 1, above + 2)
    stride_opens_one_page(climb, above + 1, below)
  }
}

// Each page that a climb closes leaves rows that take just one page fewer from the top.
proof fn keeps_the_count(galley: Galley, geometry: Geometry, row: Int) {
  spec climb = climb_for(galley, geometry)

  require climb.is_printable(), geometry.first_page <= geometry.later_pages, row >= 0
  decreases galley.rows.size - row

  claim galley.pages(geometry, galley.rows.size)
    == climb.pages(row) - 1 + galley.pages(geometry, climb.open_end(row))

  if row < galley.rows.size {
    keeps_the_count(galley, geometry, row + 1)
    open_page_fits(climb, row + 1)
    no_page_beats_a_new_one(galley, geometry, row + 1)
    if row + 1 < climb.open_end(row + 1) {
      one_break_at_most(galley, geometry, row + 1, climb.open_end(row + 1))
    }
  }
}

proof fn no_page_beats_a_new_one(galley: Galley, geometry: Geometry, count: Int) {
  require galley.is_statement(), geometry.first_page <= geometry.later_pages, count >= 1

  spec padding = geometry.row_padding

  decreases count

  claim galley.reach(geometry, count)
    <= galley.top(padding, geometry.section_gap, count) + geometry.later_pages
  claim count == 1
    or galley.fits(geometry, count) == (galley.most_at_top(padding, count) <= geometry.later_pages)

  if count > 1 {
    no_page_beats_a_new_one(galley, geometry, count - 1)
    galleys.depths_rise(galley, padding, geometry.section_gap, count - 1, count)
  }
}

proof fn first_page_stays_open(galley: Galley, geometry: Geometry, count: Int) {
  require galley.foot(geometry, count) <= geometry.section_gap + geometry.first_page

  claim galley.pages(geometry, count) == 1
    and galley.reach(geometry, count) == geometry.section_gap + geometry.first_page
}

// From the top too, rows that would fit on one page open at most one.
proof fn one_break_at_most(galley: Galley, geometry: Geometry, from: Int, to: Int) {
  spec next_reach =
    galley.top(geometry.row_padding, geometry.section_gap, from + 1) + geometry.later_pages
  spec has_broken = galley.foot(geometry, to) > galley.reach(geometry, from)

  require galley.is_statement(), 0 <= from < to, to >= 2, galley.foot(geometry, to) <= next_reach
  decreases to

  claim galley.pages(geometry, to) == galley.pages(geometry, from) + Int(has_broken)
  claim if has_broken {
    galley.reach(geometry, to) >= next_reach
  } else {
    galley.reach(geometry, to) == galley.reach(geometry, from)
  }

  galleys.depths_rise(galley, geometry.row_padding, geometry.section_gap, from + 1, to)
  if to > max(from + 1, 2) { one_break_at_most(galley, geometry, from, to - 1) }
}
