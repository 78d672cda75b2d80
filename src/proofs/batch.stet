// What the stages of loading a batch tell each other in their proofs.
part of batch

spec fn are_marks(marked: LaneSet, galleys: [Galley], row: Int) -> Bool {
  galleys.size == lane_count and every lane in 0..lane_count {
    not galleys[lane].has_row(row) or has_bit32(marked, lane) == galleys[lane].is_marked(row)
  }
}

// A statement that has ended gives whatever comes after it.
spec fn row_after(rows: [u16], span: Span, first_row: Int, offset: Int) -> u16 {
  rows.get(span.start + min(first_row, span.size) + offset) else 0
}

spec fn row_among(eights: [[Lanes; 8]; 4], row: Lane, lane: Lane) -> u16 {
  eights[lane / 8][row % 8][row / 8 * 8 + lane % 8]
}

spec fn is_joined(eights: [[Lanes; 8]; 4], row: Lane, heights: Lanes, marked: LaneSet) -> Bool {
  every lane in 0..lane_count {
    heights[lane] == row_among(eights, row, lane) % mark
      and has_bit32(marked, lane) == (row_among(eights, row, lane) >= mark)
  }
}

// Says that these are the lanes where this row is an entry that's this far from totals and
// headings.
spec fn are_clear(lanes: LaneSet, galleys: [Galley], row: Int, below: Int, above: Int) -> Bool {
  every lane, galley in galleys {
    has_bit32(lanes, lane)
      == (galley.is_clear_of_total(row, below) and galley.is_clear_of_heading(row, above))
  }
}

proof fn clear_one_further(
  galleys: [Galley],
  row: Int,
  distance: Int,
  here: LaneSet,
  next: LaneSet,
  next_headings: LaneSet,
  next_present: LaneSet,
) {
  require distance >= 1, galleys.size == lane_count
  require are_clear(here, galleys, row, distance, 0), are_clear(next, galleys, row + 1, distance, 0)
  require every lane in 0..lane_count {
    has_bit32(next_headings, lane) == galleys[lane].is_heading(row + 1)
      and has_bit32(next_present, lane) == galleys[lane].has_row(row + 1)
  }

  claim are_clear(here & (next | next_headings | ~next_present), galleys, row, distance + 1, 0)
}
