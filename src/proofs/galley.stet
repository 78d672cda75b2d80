// Lemmas about the model, for the paginators' proofs.
part of galley

pub proof fn opens_with_heading(galley: Galley) {
  require galley.is_statement()

  claim galley.is_heading(0) and galley.rows.size >= 2
  claim not galley.is_heading(1) and not galley.may_resume(1)

  prove every distance in 1..21 { not galley.is_clear_of_heading(1, distance) }
}

pub proof fn stays_unfit(galley: Galley, geometry: Geometry, count: Int, later: Int) {
  require count <= later

  claim galley.fits(geometry, count) or not galley.fits(geometry, later)
}

// Rows that are kept together all stay on the open page, or all move to the next.
pub proof fn kept_rows_move_together(galley: Galley, geometry: Geometry, from: Int, to: Int) {
  require 0 <= from < to, to >= 2, galley.fits(geometry, from)
  require every row in from + 1..to { not galley.is_heading(row) and not galley.may_resume(row) }

  spec top = galley.top(geometry.row_padding, geometry.section_gap, from + 1)
  spec stays = galley.foot(geometry, to) <= galley.reach(geometry, from)

  decreases to

  claim galley.top(geometry.row_padding, geometry.section_gap, to) == top
  claim galley.fits(geometry, to)
    == (stays or galley.foot(geometry, to) <= top + geometry.later_pages)
  claim if galley.fits(geometry, to) {
    galley.pages(geometry, to) == galley.pages(geometry, from) + Int(not stays)
      and galley.reach(geometry, to)
        == if stays { galley.reach(geometry, from) } else { top + geometry.later_pages }
  }

  if to > max(from + 1, 2) { kept_rows_move_together(galley, geometry, from, to - 1) }
}
