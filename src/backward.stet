// Counts pages under many geometries that differ only in the heights of their pages. Each lane has
// one statement, and all the lanes move up from their last rows together, a row at a time.
//
// climb.stet proves that filling each page from its foot gives as many pages as filling it from its
// top. Going up leaves the first page until last, and so one pass serves every height of it.
part proofs/depths

import masks
import ./batch as batches { Batch, Lane, Lanes, RowOfLanes, has, lane_count }
import ./counts as page_counts { PageCounts, unprintable }
import ./galley as galleys { Galley }
import ./pages { Geometry, Padding, Room, max_padding }
import ./statements { max_height }

// This many passes share a trip up the rows, which is as many as the registers hold.
const max_passes = 12

// Rows that need no visit are skipped this many at a time.
const max_hop = 3

// A first page that's no taller than the others can't take the place of two of them, or hold rows
// that they can't. And while depths wrap at 16 bits, those that are compared have to be nearer than
// that.
pub fn can_count(geometry: Geometry) -> Bool {
  geometry.first_page <= geometry.later_pages
    and 2 * (Int(geometry.later_pages) + geometry.section_gap) <= u16.max_value()
}

// A row and its heading never wrap.
claim 2 * (max_height + max_padding) <= u16.max_value()

const no_depth: Lanes = [0; lane_count]

// How far down each row would be, if its statement were on one endless page with no gaps.
pub type Depths {
  feet: List<Lanes> = [],
  tops: List<Lanes> = [],      // This is where a page would start, if it took this row over.
  sections: List<Lanes> = [],  // Each that has begun adds a gap, and here even the first does.

  // These are the least room on which each statement can be printed, and on which they all can.
  least_room: Lanes = no_depth,
  room_for_all: u16 = 0,
}

pub fn Depths.new() -> Depths { Depths {} }

simd fn Depths.measure(edit self, batch: Batch, padding: Padding) {
  proved require batch.is_all_in_view()
  claim @are_for(batch, padding)

  count = batch.row_count
  batches.make_room(edit @feet, count)
  batches.make_room(edit @tops, count)
  batches.make_room(edit @sections, count)
  edit feet = @feet[..count]
  edit tops = @tops[..count]
  edit sections = @sections[..count]
  (present, headings, resumes) =
    (batch.present[..count], batch.headings[..count], batch.resumes[..count])

  var foot = no_depth, section = no_depth, heading = no_depth, at_top = no_depth
  var tallest = no_depth
  for row, height in batch.heights[..count] {
    invariant Measures { foot, section, heading, at_top, tallest }.are_for(
      batch.galleys, padding, row,
    )
    invariant every above in 0..row {
      are_measures(feet[above], tops[above], sections[above], batch.galleys, padding, above + 1)
    }

    spec earlier = Measures { foot, section, heading, at_top, tallest }
    (is_present, is_heading, may_resume) = (present[row], headings[row], resumes[row])
    is_kept = ~(is_heading | may_resume)
    spec next = RowOfLanes { height, is_present, is_heading, may_resume }
    prove next.is_row(batch.galleys, row)
    for lane in 0..lane_count {
      invariant Measures { foot, section, heading, at_top, tallest }.are_part_way(
        earlier, next, padding, lane,
      )

      padded = if has(is_present, lane) { height[lane] +% padding } else { 0 }
      leading = if has(may_resume, lane) { padded +% heading[lane] } else { padded }
      at_top[lane] = if has(is_kept, lane) { at_top[lane].saturating_add(padded) } else { leading }
      heading[lane] = if has(is_heading, lane) { padded } else { heading[lane] }
      section[lane] = if has(is_heading, lane) { section[lane] +% 1 } else { section[lane] }
      tallest[lane] = max(tallest[lane], at_top[lane])
      foot[lane] +%= padded
    }

    top = minus(foot, at_top)
    proof row_is_measured(
      batch,
      padding,
      row,
      next,
      earlier,
      Measures { foot, section, heading, at_top, tallest },
      top,
    )
    (feet[row], tops[row], sections[row]) = (foot, top, section)
  }

  prove every galley in batch.galleys {
    galley.most_at_top(padding, count) == galley.least_room(padding)
  } by {
    galleys.nothing_is_below(galley, padding, 0, count)
  }

  (@least_room, @room_for_all) = (tallest, batches.greatest(tallest))
}

inline fn minus(a: Lanes, b: Lanes) -> Lanes {
  claim every lane in 0..lane_count { result[lane] == a[lane] -% b[lane] }

  var difference = no_depth
  for lane in 0..lane_count { difference[lane] = a[lane] -% b[lane] }
  difference
}

inline fn with_gaps(depths: Lanes, sections: Lanes, gap: Room) -> Lanes {
  claim every lane in 0..lane_count { result[lane] == gapped(depths[lane], sections[lane], gap) }

  var sum: Lanes = [0; lane_count]
  for lane in 0..lane_count { sum[lane] = depths[lane] +% sections[lane] *% gap }
  sum
}

// One height of the later pages, and the depths at which the first pages that go with it end.
data Pass { later_pages: Room, first_feet: List<u16> }

// The passes are in order of height, and `first_foot` is the least of all of theirs.
data Trip { padding: Padding, gap: Room, passes: List<Pass>, first_foot: u16, first_slot: Size }

// Returns a number of rows that always fit on a later page, or else 1.
inline fn Trip.stride(self, batch: Batch, depths: Depths) -> Int {
  spare = @passes[0].later_pages.saturating_sub(depths.room_for_all)
  1 + Int(u32(spare) / (u32(batch.tallest_row) + @padding + @gap))
}

// Returns the rows to visit. Those above fit on every first page, and those below on every last
// page.
inline fn Trip.middle_rows(
  self,
  depths: Depths,
  end: Lanes,
  most: Size,
  stride: Int,
) -> (Size, Size) {
  (feet, tops, sections) = (depths.feet[..most], depths.tops[..most], depths.sections[..most])
  hop = min(stride, max_hop)
  room = @passes[0].later_pages
  var from: Size = 0, to = most
  while to >= hop {
    top = with_gaps(tops[to - hop], sections[to - hop], @gap)
    if masks.bitmask_x32(lane => end[lane] -% top[lane] > room) != 0 { break }
    to -= hop
  }

  while from + hop <= to {
    foot = with_gaps(feet[from + hop - 1], sections[from + hop - 1], @gap)
    if masks.bitmask_x32(lane => foot[lane] > @first_foot) != 0 { break }
    from += hop
  }

  (from, to)
}

// Makes n passes at once. Any that are spare repeat the last. Returns the row that it went up from.
inline fn Trip.count<n>(
  self,
  batch: Batch,
  depths: Depths,
  most_rows: Size,
  edit counts: PageCounts,
) -> Size {
  var rooms = [no_depth; n]
  for pass in 0..n {
    rooms[pass] = [@passes[min(pass, @passes.size - 1)].later_pages; lane_count]
  }

  // Heights are measured up from `base`, which moves with each stride, so that they don't wrap. A
  // ceiling is how high the open page can reach.
  last = batch.row_count - 1
  var base = with_gaps(depths.feet[last], depths.sections[last], @gap)
  var ceilings = copy rooms, pages = [[u16(1); lane_count]; n]
  stride = @stride(batch, depths)
  (from, to) = @middle_rows(depths, base, most_rows, stride)
  (feet, tops, sections) = (depths.feet[..to], depths.tops[..to], depths.sections[..to])
  var below = to
  while below > from {
    next_base = with_gaps(feet[below - 1], sections[below - 1], @gap)
    for pass in 0..n {
      for lane in 0..lane_count {
        ceilings[pass][lane] = ceilings[pass][lane].saturating_sub(base[lane] -% next_base[lane])
      }
    }

    base = next_base
    above = max(below - stride, from)
    for row in reverse above..below {
      var foot = no_depth, top = no_depth
      for lane in 0..lane_count {
        without_gaps = base[lane] -% sections[row][lane] *% @gap
        (foot[lane], top[lane]) = (without_gaps -% feet[row][lane], without_gaps -% tops[row][lane])
      }

      for pass in 0..n {
        for lane in 0..lane_count {
          ceiling = ceilings[pass][lane]
          ceilings[pass][lane] = if top[lane] > ceiling {
            foot[lane] +% rooms[pass][lane]
          } else {
            ceiling
          }
        }
      }
    }

    // A stride can open only one page, and none in a lane that had no rows below it.
    has_begun = batch.present[..batch.row_count].get(below) else 0
    var one = no_depth
    for lane in 0..lane_count {
      one[lane] = if has(has_begun, lane) { 1 } else { 0 }
    }

    for pass in 0..n {
      for lane in 0..lane_count {
        so_far = pages[pass][lane]
        pages[pass][lane] = if ceilings[pass][lane] >= rooms[pass][lane] {
          so_far +% one[lane]
        } else {
          so_far
        }
      }
    }

    below = above
  }

  // The page that's still open is the first, if a first page reaches down to its foot. Counts never
  // wrap, since a window has too few rows.
  slot_count = counts.low.size
  for pass in 0..n {
    if pass >= @passes.size { continue }
    var foot = no_depth, count = no_depth
    for lane in 0..lane_count {
      is_printable = depths.least_room[lane] <= rooms[pass][lane]
      count[lane] = if is_printable { pages[pass][lane] } else { unprintable }
      open_foot = base[lane] +% rooms[pass][lane] -% ceilings[pass][lane]
      foot[lane] = if is_printable { open_foot } else { 0 }
    }

    var place: Int = @first_slot + pass
    counts.low[place] = count
    for first_foot in @passes[pass].first_feet {
      counts.one_more[place] = masks.bitmask_x32(lane => foot[lane] > first_foot)
      place += slot_count
    }
  }

  to
}

// Divides a family, which shares a padding and a gap, into the geometries for each pass.
pub fn passes_for(family: [Geometry], most_each: Size) -> List<List<Geometry>> {
  by_room = family.sorted_by(geometry => geometry.later_pages)
  by_room
    .chunks_by(geometry => geometry.later_pages)
    .flat_map(run => run.chunks(most_each).map(part => part.list()))
}

pub type Plan { trips: List<Trip> = [] }

pub fn Plan.new() -> Plan { Plan {} }

// Adds a family's passes, which have a slot each. It's quicker if equal paddings are added
// together.
pub fn Plan.add_family(edit self, passes: [List<Geometry>], first_slot: Size) {
  require passes.all(geometries => geometries.all(can_count))

  (padding, gap) = (passes[0][0].row_padding, passes[0][0].section_gap)
  passes_per_trip = passes.size.ceil_div(passes.size.ceil_div(max_passes))
  var slot = first_slot
  for chosen in passes.chunks(passes_per_trip) {
    var trip = Trip { padding, gap, passes: [], first_foot: u16.max_value(), first_slot: slot }
    for geometries in chosen {
      first_feet = geometries.map(geometry => u16(geometry.first_page + gap))
      for foot in first_feet { trip.first_foot = min(trip.first_foot, foot) }
      trip.passes.push(Pass { later_pages: geometries[0].later_pages, first_feet })
    }

    @trips.push(trip)
    slot += chosen.size
  }
}

pub simd fn Plan.count(self, batch: Batch, edit depths: Depths, edit counts: PageCounts) {
  require 0 < batch.row_count <= batch.window_rows
  proved require batch.is_all_in_view()

  // A family's later trips have taller pages, so they never start lower.
  var rows: Size = 0
  for index, trip in @trips {
    is_new_padding = index == 0 or @trips[index - 1].padding != trip.padding
    if is_new_padding { depths.measure(batch, trip.padding) }
    if is_new_padding or @trips[index - 1].gap != trip.gap { rows = batch.row_count }

    rows = match trip.passes.size {
      0..=4 => trip.count<4>(batch, depths, rows, edit counts)
      5..=6 => trip.count<6>(batch, depths, rows, edit counts)
      7..=8 => trip.count<8>(batch, depths, rows, edit counts)
      9..=10 => trip.count<10>(batch, depths, rows, edit counts)
      else => trip.count<max_passes>(batch, depths, rows, edit counts)
    }
  }
}
