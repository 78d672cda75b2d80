// Statements side by side, one in each 16-bit SIMD lane, so that a vector has one row of each.
import masks
import ./heights { mark }
import ./pages { Rules }

pub const lane_count = 32

pub type Lane = masks.Lane32
pub type Lanes = [u16; lane_count]
pub type LaneSet = u32

pub inline fn has(set: LaneSet, lane: Lane) -> Bool { (set >> lane) & 1 != 0 }

pub inline fn greatest(lanes: Lanes) -> u16 {
  var most: u16 = 0
  for lane in 0..lane_count { most = max(most, lanes[lane]) }
  most
}

// Heights are turned into lanes this many rows at a time, so that a huge statement doesn't take 32
// times its own size.
const usual_window_rows = 8192

// Grows a list for a window's rows. Room that's never used costs nothing, but moving the list
// would.
pub fn make_room(edit by_row: List<Lanes>, row_count: Size) {
  if by_row.is_empty() { by_row.reserve_exact(usual_window_rows) }
  by_row.grow_to(row_count, [0; lane_count])
}

// Where a statement is in a list of rows. The list has to go on for `lane_count` rows past its end.
pub data Span { start: Size = 0, size: Size = 0 }

// The lists only grow, and are used again for the next batch.
pub type Batch {
  pub readonly rules: Rules,
  pub readonly window_rows: Size,
  spans: [Span; lane_count] = [Span {}; lane_count],
  pub readonly row_count: Size = 0,  // This is the longest statement's.

  // For each row, these have the lanes that reach it, those where it's a heading, and those where
  // it can begin a page under a repeated heading.
  pub readonly present: List<LaneSet> = [],
  pub readonly headings: List<LaneSet> = [],
  pub readonly resumes: List<LaneSet> = [],
  marked: List<LaneSet> = [],

  pub readonly window_start: Size = 0,
  pub readonly tallest_row: u16 = 0,       // This is only of the first window.
  pub readonly heights: List<Lanes> = [],  // A lane has any height past its statement's end.
} where 0 < window_rows <= usual_window_rows, window_rows % lane_count == 0

pub fn Batch.new(rules: Rules, window_rows: Size = usual_window_rows) -> Batch {
  Batch { rules, window_rows }
}

// Interleaves the low or the high halves of each run of `run` lanes, `width` lanes at a time.
inline fn zip(a: Lanes, b: Lanes, run: Int, width: Int, half: Int) -> Lanes {
  var zipped: Lanes = [0; lane_count]
  for lane in 0..lane_count {
    from = lane / run * run + half * run / 2 + lane % run / (2 * width) * width + lane % width
    zipped[lane] = if lane / width % 2 == 0 { a[from] } else { b[from] }
  }

  zipped
}

// Turns eight statements' rows on their side. Quarter q of vector v then has row 8q + v of each.
inline fn transpose_eight(rows: [u16], spans: [Span], first_row: Size) -> [Lanes; 8] {
  require spans.size == 8

  var a = [[u16(0); lane_count]; 8], b = [[u16(0); lane_count]; 8]
  for v in 0..8 {
    start = spans[v].start + min(first_row, spans[v].size)
    source = rows[start..start + lane_count]
    for k in 0..lane_count { a[v][k] = source[k] }
  }

  for v in 0..8 { b[v] = zip(a[v / 2 * 2], a[v / 2 * 2 + 1], 8, 1, v % 2) }
  for v in 0..8 {
    a[v] = zip(b[v / 4 * 4 + v % 4 / 2], b[v / 4 * 4 + v % 4 / 2 + 2], 8, 2, v % 2)
  }

  for v in 0..8 { b[v] = zip(a[v / 2], a[v / 2 + 4], 8, 4, v % 2) }
  b
}

// Puts the heights from this row on in `heights`, and notes which of those rows are marked.
pub simd fn Batch.move_window(edit self, rows: [u16], window_start: Size) {
  @window_start = window_start
  size = min(@row_count - window_start, @window_rows).round_up(lane_count)
  make_room(edit @heights, size)
  var eights = [[[u16(0); lane_count]; 8]; 4]
  for at in 0..size by lane_count {
    for part in 0..4 {
      eights[part] = transpose_eight(rows, @spans[8 * part..8 * part + 8], window_start + at)
    }

    edit heights = @heights[at..at + lane_count]
    edit marked = @marked[window_start + at..window_start + at + lane_count]
    for v in 0..8 {
      for quarter in 0..4 {
        evens = zip(eights[0][v], eights[2][v], lane_count, 8, quarter / 2)
        odds = zip(eights[1][v], eights[3][v], lane_count, 8, quarter / 2)
        row = zip(evens, odds, lane_count, 8, quarter % 2)
        marked[8 * quarter + v] = masks.bitmask_x32(lane => row[lane] >= mark)
        for lane in 0..lane_count { heights[8 * quarter + v][lane] = row[lane] & ~mark }
      }
    }
  }
}

// Tells headings from totals, and then finds where the rules let a page begin.
simd fn Batch.apply_rules(edit self) {
  count = @row_count
  edit present = @present[..count]
  edit headings = @headings[..count]
  edit resumes = @resumes[..count]
  marked = @marked[..count]

  present.fill(0)
  for lane, span in @spans {
    if span.size > 0 { present[span.size - 1] |= u32(1) << lane }
  }

  var reached: LaneSet = 0, section_goes_on: LaneSet = 0
  for row in reverse 0..count {
    reached |= present[row]
    present[row] = reached
    heading = marked[row] & section_goes_on
    headings[row] = heading
    section_goes_on = reached & ~heading
  }

  // Only an entry can resume a section, and not one that's kept with a total or a heading.
  for row in 0..count { resumes[row] = present[row] & ~marked[row] }
  for _ in 1..@rules.keep_with_total {
    for row in 0..count - 1 {
      resumes[row] &= resumes[row + 1] | headings[row + 1] | ~present[row + 1]
    }
  }

  for distance in 1..=@rules.keep_with_heading {
    for row in distance..count { resumes[row] &= ~headings[row - distance] }
  }
}

simd fn Batch.find_tallest_row(edit self) {
  var tallest: Lanes = [0; lane_count]
  present = @present[..min(@row_count, @window_rows)]
  for row, height in @heights[..present.size] {
    for lane in 0..lane_count {
      tallest[lane] = max(tallest[lane], if has(present[row], lane) { height[lane] } else { 0 })
    }
  }

  @tallest_row = greatest(tallest)
}

// A batch takes as long as its longest statement, so it's best if they're all about as long.
pub fn Batch.load(edit self, rows: [u16], spans: [Span; lane_count]) {
  @spans = spans
  @row_count = 0
  for span in spans { @row_count = max(@row_count, span.size) }
  @marked.grow_to(@row_count.round_up(lane_count), 0)
  @present.grow_to(@row_count, 0)
  @headings.grow_to(@row_count, 0)
  @resumes.grow_to(@row_count, 0)

  // This ends on the first window, which is nearly always the only one.
  for window in reverse 0..@row_count.ceil_div(@window_rows) {
    @move_window(rows, window * @window_rows)
  }

  @apply_rules()
  @find_tallest_row()
}
