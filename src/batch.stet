// Statements side by side, one in each 16-bit SIMD lane, so that a vector has one row of each.
part proofs/batch

import masks
import ./galley { Galley }
import ./heights { mark }
import ./pages { Rules }

pub const lane_count = 32

pub type Lane = masks.Lane32
pub type Lanes = [u16; lane_count]
pub type LaneSet = u32

pub inline fn has(set: LaneSet, lane: Lane) -> Bool {
  claim result == has_bit32(set, lane)

  (set >> lane) & 1 != 0
}

pub inline fn greatest(lanes: Lanes) -> u16 {
  claim every lane in 0..lane_count { lanes[lane] <= result }

  var most: u16 = 0
  for lane in 0..lane_count { most = max(most, lanes[lane]) }
  most
}

// Heights are turned into lanes this many rows at a time, so that a huge statement doesn't take 32
// times its own size.
const usual_window_rows = 8192

// Grows a list for a window's rows. Room that's never used costs nothing, but moving the list
// would.
pub fn make_room(edit by_row: List<Lanes>, row_count: Size) {
  if by_row.is_empty() { by_row.reserve_exact(usual_window_rows) }
  by_row.grow_to(row_count, [0; lane_count])
}

// Where a statement is in a list of rows. The list has to go on for `lane_count` rows past its end.
pub data Span { start: Size = 0, size: Size = 0 }

// Says that this is the statement in this span of the rows.
pub spec fn Span.holds(self, rows: [u16], galley: Galley) -> Bool {
  @start + @size <= rows.size and galley.rows == rows[@start..@start + @size]
}

pub spec fn Span.galley(self, rows: [u16], rules: Rules) -> Galley {
  Galley {
    rows: if @start + @size <= rows.size { rows[@start..@start + @size] } else { [] },
    rules,
  }
}

// The lists only grow, and are used again for the next batch.
pub type Batch {
  pub readonly rules: Rules,
  pub readonly window_rows: Size,
  spans: [Span; lane_count] = [Span {}; lane_count],
  pub readonly row_count: Size = 0,  // This is the longest statement's.

  // For each row, these have the lanes that reach it, those where it's a heading, and those where
  // it can begin a page under a repeated heading.
  pub readonly present: List<LaneSet> = [],
  pub readonly headings: List<LaneSet> = [],
  pub readonly resumes: List<LaneSet> = [],
  marked: List<LaneSet> = [],

  pub readonly window_start: Size = 0,
  pub readonly tallest_row: u16 = 0,       // This is only of the first window.
  pub readonly heights: List<Lanes> = [],  // A lane has any height past its statement's end.

  // The statement in each lane.
  pub readonly galleys: ProofOnly<List<Galley>>,
} where 0 < window_rows <= usual_window_rows, window_rows % lane_count == 0
  claim @galleys.size == lane_count

pub spec fn Batch.is_from(self, rows: [u16]) -> Bool {
  every lane in 0..lane_count { @spans[lane].holds(rows, @galleys[lane]) }
}

// Says that the sets of lanes are right, for every row.
pub spec fn Batch.has_lane_sets(self) -> Bool {
  @row_count <= min(@present.size, min(@headings.size, @resumes.size))
    and every lane in 0..lane_count {
      galley = @galleys[lane]
      galley.rules == @rules and galley.rows.size <= @row_count and every row in 0..@row_count {
        has_bit32(@present[row], lane) == galley.has_row(row)
          and has_bit32(@headings[row], lane) == galley.is_heading(row)
          and has_bit32(@resumes[row], lane) == galley.may_resume(row)
      }
    }
}

// Says that the heights are right, for the rows in the window.
pub spec fn Batch.has_heights(self) -> Bool {
  size = min(@row_count - @window_start, @window_rows)
  size <= @heights.size
    and every row in 0..size { are_heights(@heights[row], @galleys, @window_start + row) }
}

pub spec fn are_heights(heights: Lanes, galleys: [Galley], row: Int) -> Bool {
  galleys.size == lane_count and every lane in 0..lane_count {
    not galleys[lane].has_row(row) or heights[lane] == galleys[lane].height(row)
  }
}

// All that the paginators read of one row, for their proofs.
pub spec data RowOfLanes {
  height: Lanes,
  is_present: LaneSet,
  is_heading: LaneSet,
  may_resume: LaneSet,
}

pub spec fn RowOfLanes.is_row(self, galleys: [Galley], row: Int) -> Bool {
  are_heights(@height, galleys, row) and every lane in 0..lane_count {
    has_bit32(@is_present, lane) == galleys[lane].has_row(row)
      and has_bit32(@is_heading, lane) == galleys[lane].is_heading(row)
      and has_bit32(@may_resume, lane) == galleys[lane].may_resume(row)
  }
}

// Says that the batch is loaded, and that one window has all of it.
pub spec fn Batch.is_all_in_view(self) -> Bool {
  @has_lane_sets()
    and @has_heights()
    and @window_start == 0
    and @row_count <= @window_rows
    and every lane in 0..lane_count { @galleys[lane].has_no_row_over(@tallest_row) }
}

pub spec fn Batch.is_loaded_from(self, rows: [u16]) -> Bool {
  @is_from(rows)
    and @has_lane_sets()
    and if 0 < @row_count <= @window_rows { @is_all_in_view() } else { true }
}

pub fn Batch.new(rules: Rules, window_rows: Size = usual_window_rows) -> Batch {
  Batch {
    rules,
    window_rows,
    galleys: proof_only(range_list(0, lane_count).map(_ => Galley { rows: [], rules })),
  }
}

// Interleaves the low or the high halves of each run of `run` lanes, `width` lanes at a time.
inline fn zip(a: Lanes, b: Lanes, run: Int, width: Int, half: Int) -> Lanes {
  var zipped: Lanes = [0; lane_count]
  for lane in 0..lane_count {
    from = lane / run * run + half * run / 2 + lane % run / (2 * width) * width + lane % width
    zipped[lane] = if lane / width % 2 == 0 { a[from] } else { b[from] }
  }

  zipped
}

// Turns eight statements' rows on their side. Quarter q of vector v then has row 8q + v of each.
inline fn transpose_eight(rows: [u16], spans: [Span], first_row: Size) -> [Lanes; 8] {
  require spans.size == 8
  claim every v in 0..8 {
    every lane in 0..lane_count {
      result[v][lane] == row_after(rows, spans[lane % 8], first_row, lane / 8 * 8 + v)
    }
  }

  var a = [[u16(0); lane_count]; 8], b = [[u16(0); lane_count]; 8]
  for v in 0..8 {
    start = spans[v].start + min(first_row, spans[v].size)
    source = rows[start..start + lane_count]
    for k in 0..lane_count { a[v][k] = source[k] }
  }

  for v in 0..8 { b[v] = zip(a[v / 2 * 2], a[v / 2 * 2 + 1], 8, 1, v % 2) }
  for v in 0..8 {
    a[v] = zip(b[v / 4 * 4 + v % 4 / 2], b[v / 4 * 4 + v % 4 / 2 + 2], 8, 2, v % 2)
  }

  for v in 0..8 { b[v] = zip(a[v / 2], a[v / 2 + 4], 8, 4, v % 2) }

  b
}

inline fn without_marks(row: Lanes) -> Lanes {
  claim every lane in 0..lane_count { result[lane] == row[lane] % mark }

  var heights: Lanes = [0; lane_count]
  for lane in 0..lane_count { heights[lane] = row[lane] & ~mark }
  heights
}

// Finishes turning 32 statements' rows on their side, and parts the marks from the heights.
inline fn join_eights(eights: [[Lanes; 8]; 4], edit heights: [Lanes], edit marked: [LaneSet]) {
  require heights.size == lane_count, marked.size == lane_count
  claim every row in 0..lane_count {
    every lane in 0..lane_count {
      heights[row][lane] == row_among(eights, row, lane) % mark
        and has_bit32(marked[row], lane) == (row_among(eights, row, lane) >= mark)
    }
  }

  for v in 0..8 {
    for quarter in 0..4 {
      invariant every row in 0..lane_count {
        row % 8 > v
          or (row % 8 == v and row / 8 >= quarter)
          or is_joined(eights, row, heights[row], marked[row])
      }

      evens = zip(eights[0][v], eights[2][v], lane_count, 8, quarter / 2)
      odds = zip(eights[1][v], eights[3][v], lane_count, 8, quarter / 2)
      row = zip(evens, odds, lane_count, 8, quarter % 2)
      prove every lane in 0..lane_count { row[lane] == row_among(eights, 8 * quarter + v, lane) }
      marked[8 * quarter + v] = masks.bitmask_x32(lane => row[lane] >= mark)
      heights[8 * quarter + v] = without_marks(row)
    }
  }
}

// Puts the heights from this row on in `heights`, and notes which of those rows are marked.
pub simd fn Batch.move_window(edit self, rows: [u16], window_start: Size) {
  proved require @is_from(rows) and window_start < @row_count
  claim @has_heights()
  claim identical(self, Batch { ..old self, window_start, heights: @heights, marked: @marked })
  claim @marked.size == old @marked.size
    and every row in window_start..min(@row_count, @marked.size) {
      if row < window_start + @window_rows {
        are_marks(@marked[row], @galleys, row)
      } else {
        @marked[row] == (old @marked)[row]
      }
    }

  @window_start = window_start
  size = min(@row_count - window_start, @window_rows).round_up(lane_count)
  make_room(edit @heights, size)
  var eights = [[[u16(0); lane_count]; 8]; 4]
  for at in 0..size by lane_count {
    invariant every row in 0..at { are_heights(@heights[row], @galleys, window_start + row) }
    invariant every row in window_start..@marked.size {
      if row < window_start + at {
        are_marks(@marked[row], @galleys, row)
      } else {
        @marked[row] == (old @marked)[row]
      }
    }

    for part in 0..4 {
      eights[part] = transpose_eight(rows, @spans[8 * part..8 * part + 8], window_start + at)
    }

    join_eights(
      eights,
      edit @heights[at..at + lane_count],
      edit @marked[window_start + at..window_start + at + lane_count],
    )
    prove every row in 0..lane_count {
      every lane in 0..lane_count {
        row_among(eights, row, lane) == row_after(rows, @spans[lane], window_start + at, row)
      }
    }
  }
}

// Sets a lane's bit at its statement's last row.
inline fn mark_ends(edit ends: [LaneSet], spans: [Span; lane_count]) {
  claim every row in 0..ends.size {
    every lane in 0..lane_count { has_bit32(ends[row], lane) == (spans[lane].size == row + 1) }
  }

  ends.fill(0)
  for lane, span in spans {
    invariant every row in 0..ends.size {
      every other in 0..lane_count {
        has_bit32(ends[row], other) == (other < lane and spans[other].size == row + 1)
      }
    }

    if span.size > 0 { ends[span.size - 1] |= u32(1) << lane }
  }
}

// Tells headings from totals, and then finds where the rules let a page begin.
simd fn Batch.apply_rules(edit self) {
  proved require @row_count <= @marked.size
    and every row in 0..@row_count { are_marks(@marked[row], @galleys, row) }
  proved require every lane in 0..lane_count {
    @galleys[lane].rules == @rules
      and @galleys[lane].rows.size == @spans[lane].size
      and @spans[lane].size <= @row_count
  }

  claim @has_lane_sets()
  claim identical(self, Batch {
    ..old self,
    present: @present,
    headings: @headings,
    resumes: @resumes,
  })

  count = @row_count
  edit present = @present[..count]
  edit headings = @headings[..count]
  edit resumes = @resumes[..count]
  marked = @marked[..count]

  mark_ends(edit present, @spans)
  var reached: LaneSet = 0, section_goes_on: LaneSet = 0
  for row in reverse 0..count {
    invariant every lane in 0..lane_count {
      galley = @galleys[lane]
      has_bit32(reached, lane) == galley.has_row(row)
        and has_bit32(section_goes_on, lane) == (galley.has_row(row) and not galley.is_heading(row))
    }

    invariant every at in 0..count {
      every lane in 0..lane_count {
        galley = @galleys[lane]
        if at < row {
          has_bit32(present[at], lane) == (galley.rows.size == at + 1)
        } else {
          has_bit32(present[at], lane) == galley.has_row(at)
            and has_bit32(headings[at], lane) == galley.is_heading(at)
        }
      }
    }

    reached |= present[row]
    present[row] = reached
    heading = marked[row] & section_goes_on
    headings[row] = heading
    section_goes_on = reached & ~heading
  }

  // Only an entry can resume a section, and not one that's kept with a total or a heading.
  for row in 0..count { resumes[row] = present[row] & ~marked[row] }
  for distance in 1..@rules.keep_with_total {
    for row in 0..count - 1 {
      invariant every at in 0..count {
        are_clear(resumes[at], @galleys, at, distance + Int(at < row), 0)
      }

      proof clear_one_further(
        @galleys,
        row,
        distance,
        resumes[row],
        resumes[row + 1],
        headings[row + 1],
        present[row + 1],
      )
      resumes[row] &= resumes[row + 1] | headings[row + 1] | ~present[row + 1]
    }
  }

  for distance in 1..@rules.keep_with_heading + 1 {
    invariant every at in 0..count {
      are_clear(resumes[at], @galleys, at, @rules.keep_with_total, distance - 1)
    }

    for row in distance..count { resumes[row] &= ~headings[row - distance] }
  }
}

simd fn Batch.find_tallest_row(edit self) {
  proved require @has_lane_sets() and (@row_count == 0 or (@has_heights() and @window_start == 0))
  claim if 0 < @row_count <= @window_rows { @is_all_in_view() }
  claim identical(self, Batch { ..old self, tallest_row: @tallest_row })

  var tallest: Lanes = [0; lane_count]
  present = @present[..min(@row_count, @window_rows)]
  for row, height in @heights[..present.size] {
    invariant every lane in 0..lane_count {
      every above in 0..row { @galleys[lane].height(above) <= tallest[lane] }
    }

    for lane in 0..lane_count {
      tallest[lane] = max(tallest[lane], if has(present[row], lane) { height[lane] } else { 0 })
    }
  }

  @tallest_row = greatest(tallest)
}

// A batch takes as long as its longest statement, so it's best if they're all about as long.
pub fn Batch.load(edit self, rows: [u16], spans: [Span; lane_count]) {
  require every span in spans { span.start + span.size <= rows.size }
  claim every lane in 0..lane_count { @galleys[lane] == spans[lane].galley(rows, @rules) }
  claim @rules == old @rules and @is_loaded_from(rows)

  @galleys = proof_only(spans.map(span => span.galley(rows, @rules)))
  @spans = spans
  @row_count = 0
  for span in spans { @row_count = max(@row_count, span.size) }
  @marked.grow_to(@row_count.round_up(lane_count), 0)
  @present.grow_to(@row_count, 0)
  @headings.grow_to(@row_count, 0)
  @resumes.grow_to(@row_count, 0)

  // This ends on the first window, which is nearly always the only one.
  for window in reverse 0..@row_count.ceil_div(@window_rows) {
    invariant every row in window * @window_rows..@row_count {
      are_marks(@marked[row], @galleys, row)
    }

    invariant window * @window_rows >= @row_count
      or (@window_start == window * @window_rows and @has_heights())

    @move_window(rows, window * @window_rows)
  }

  @apply_rules()
  @find_tallest_row()
}
