// Lemmas about the model, for the paginators' proofs.
part of galley

pub proof fn opens_with_heading(galley: Galley) {
  require galley.is_statement()

  claim galley.is_heading(0) and galley.rows.size >= 2
  claim not galley.is_heading(1) and not galley.may_resume(1)
}

pub proof fn stays_unfit(galley: Galley, geometry: Geometry, count: Int, later: Int) {
  require count <= later

  claim galley.fits(geometry, count) or not galley.fits(geometry, later)
}

// Rows that are kept together all stay on the open page, or all move to the next.
pub proof fn kept_rows_move_together(galley: Galley, geometry: Geometry, from: Int, to: Int) {
  require 0 <= from < to, to >= 2, galley.fits(geometry, from)
  require every row in from + 1..to { not galley.is_heading(row) and not galley.may_resume(row) }

  spec top = galley.top(geometry.row_padding, geometry.section_gap, from + 1)
  spec stays = galley.foot(geometry, to) <= galley.reach(geometry, from)

  decreases to

  claim galley.top(geometry.row_padding, geometry.section_gap, to) == top
  claim galley.fits(geometry, to)
    == (stays or galley.foot(geometry, to) <= top + geometry.later_pages)
  claim if galley.fits(geometry, to) {
    galley.pages(geometry, to) == galley.pages(geometry, from) + Int(not stays)
      and galley.reach(geometry, to)
        == if stays { galley.reach(geometry, from) } else { top + geometry.later_pages }
  }

  if to > max(from + 1, 2) { kept_rows_move_together(galley, geometry, from, to - 1) }
}

pub proof fn one_page_a_row(galley: Galley, geometry: Geometry, from: Int, to: Int) {
  require from <= to

  claim 0 <= galley.pages(geometry, to) - galley.pages(geometry, from) <= to - from
}

// A lane gets the same count however long it waits for the others.
pub proof fn waiting_changes_nothing(galley: Galley, geometry: Geometry, count: Int) {
  require galley.is_statement(), count >= galley.rows.size
  decreases count

  claim galley.page_count(geometry) == galley.count_so_far(geometry, count)

  if count > galley.rows.size { waiting_changes_nothing(galley, geometry, count - 1) }
}

proof fn heading_is_nearer(galley: Galley, row: Int, distance: Int) {
  require distance >= 1

  claim galley.is_clear_of_heading(row, distance)
    == (not galley.is_heading(row - 1) and galley.is_clear_of_heading(row - 1, distance - 1))
}

proof fn few_rows_follow_heading(
  galley: Galley,
  padding: Padding,
  tallest: u16,
  row: Int,
  distance: Int,
) {
  require galley.has_no_row_over(tallest), distance >= 0
  require galley.is_heading(row) or not galley.is_clear_of_heading(row, distance)
  decreases distance

  claim galley.at_top(padding, row + 1) <= (distance + 1) * (tallest + padding)

  if not galley.is_heading(row) {
    heading_is_nearer(galley, row, distance)
    few_rows_follow_heading(galley, padding, tallest, row - 1, distance - 1)
  }
}

// The most that's ever kept together is a heading, the entries that the rules name, and a total.
pub proof fn few_rows_are_kept(
  galley: Galley,
  padding: Padding,
  tallest: u16,
  row: Int,
  clear: Int,
) {
  spec rules = galley.rules

  require galley.is_statement(), galley.has_no_row_over(tallest), row >= 0
  require 0 <= clear <= rules.keep_with_total, clear == 0 or galley.is_clear_of_total(row, clear)
  decreases row

  claim galley.at_top(padding, row + 1)
    <= (1 + rules.keep_with_heading + rules.keep_with_total - clear) * (tallest + padding)

  if galley.is_heading(row) or not galley.is_clear_of_heading(row, rules.keep_with_heading) {
    few_rows_follow_heading(galley, padding, tallest, row, rules.keep_with_heading)
  } else if not galley.may_resume(row) {
    few_rows_are_kept(
      galley,
      padding,
      tallest,
      row - 1,
      if galley.has_row(row) { clear + 1 } else { 0 },
    )
  }
}

// A new page always has a heading on it.
pub proof fn tops_have_headings(galley: Galley, padding: Padding, count: Int) {
  require galley.is_statement(), count >= 1
  decreases count

  claim 1 <= galley.heading(count) <= max_height
  claim galley.heading(count) + padding
    <= galley.at_top(padding, count)
    <= galley.depth(padding, 0, count)

  if count > 1 { tops_have_headings(galley, padding, count - 1) }
}

pub proof fn depths_rise(galley: Galley, padding: Padding, gap: Room, from: Int, to: Int) {
  require galley.is_statement(), 0 <= from <= to
  decreases to

  claim galley.depth(padding, gap, from) + Int(from < to and galley.has_row(from))
    <= galley.depth(padding, gap, to)
  claim from == 0 or galley.top(padding, gap, from) <= galley.top(padding, gap, to)

  if from < to { depths_rise(galley, padding, gap, from, to - 1) }
  if to > 1 { tops_have_headings(galley, padding, to - 1) }
}

pub proof fn nothing_is_below(galley: Galley, padding: Padding, gap: Room, count: Int) {
  require count >= galley.rows.size
  decreases count

  claim galley.depth(padding, gap, count) == galley.depth(padding, gap, galley.rows.size)
  claim galley.most_at_top(padding, count) == galley.least_room(padding)

  if count > galley.rows.size { nothing_is_below(galley, padding, gap, count - 1) }
}

pub proof fn least_room_is_enough(galley: Galley, padding: Padding, count: Int) {
  decreases galley.rows.size - count

  claim galley.at_top(padding, count)
    <= galley.most_at_top(padding, count)
    <= galley.least_room(padding)

  if count < galley.rows.size {
    least_room_is_enough(galley, padding, count + 1)
  } else {
    nothing_is_below(galley, padding, 0, count)
  }
}
