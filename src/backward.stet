// Counts pages under many geometries that differ only in the heights of their pages. Each lane has
// one statement, and all the lanes move up from their last rows together, a row at a time.
//
// Any part of a legal page is legal too, if it's cut where a page may begin. So filling each page
// from its foot gives the fewest pages, just as filling it from its top does. Going up leaves the
// first page until last, and so one pass serves every height of it.
import masks
import ./batch as batches { Batch, Lanes, has, lane_count }
import ./forward { unprintable }
import ./pages { Geometry, Padding, Room }

// This many passes share a trip up the rows, which is as many as the registers hold.
const max_passes = 12

// A first page that's no taller than the others can't take the place of two of them, or hold rows
// that they can't. And while depths wrap at 16 bits, those that are compared have to be nearer than
// that.
pub fn can_count(geometry: Geometry) -> Bool {
  geometry.first_page <= geometry.later_pages
    and 2 * (Int(geometry.later_pages) + geometry.section_gap) <= u16.max_value()
}

// How far down each row would be, if its statement were on one endless page with no gaps.
pub type Depths {
  feet: List<Lanes> = [],
  tops: List<Lanes> = [],  // This is where a page would start, if it had to take this row over.
  // This is how many have begun. Each adds a gap, and so does the first.
  sections: List<Lanes> = [],
  // This is the least room on which the statement can be printed.
  tallest: Lanes = [0; lane_count],
}

pub fn Depths.new() -> Depths { Depths {} }

simd fn Depths.measure(edit self, batch: Batch, padding: Padding) {
  count = batch.row_count
  @feet.grow_to(count, [0; lane_count])
  @tops.grow_to(count, [0; lane_count])
  @sections.grow_to(count, [0; lane_count])
  edit feet = @feet[..count]
  edit tops = @tops[..count]
  edit sections = @sections[..count]
  (present, headings, resumes) =
    (batch.present[..count], batch.headings[..count], batch.resumes[..count])

  var foot: Lanes = [0; lane_count]
  var section: Lanes = [0; lane_count]
  var heading: Lanes = [0; lane_count]
  var at_top: Lanes = [0; lane_count], tallest: Lanes = [0; lane_count]
  for row, height in batch.heights[..count] {
    (is_present, is_heading, may_resume) = (present[row], headings[row], resumes[row])
    for lane in 0..lane_count {
      padded = if has(is_present, lane) { height[lane].saturating_add(padding) } else { 0 }
      above = if has(may_resume, lane) { heading[lane] } else { at_top[lane] }
      stacked = above.saturating_add(padded)
      at_top[lane] = if has(is_heading, lane) { padded } else { stacked }
      heading[lane] = if has(is_heading, lane) { padded } else { heading[lane] }
      section[lane] = if has(is_heading, lane) { section[lane] +% 1 } else { section[lane] }
      tallest[lane] = max(tallest[lane], at_top[lane])
      foot[lane] +%= padded
    }

    (feet[row], sections[row]) = (foot, section)
    for lane in 0..lane_count { tops[row][lane] = foot[lane] -% at_top[lane] }
  }

  @tallest = tallest
}

inline fn with_gaps(depths: Lanes, sections: Lanes, gap: Room) -> Lanes {
  var sum: Lanes = [0; lane_count]
  for lane in 0..lane_count { sum[lane] = depths[lane] +% sections[lane] *% gap }
  sum
}

// One height of the later pages, and the depths at which the first pages that go with it end.
data Pass { later_pages: Room, first_feet: List<u16> }

// The passes are in order of height, and `first_foot` is the least of all of theirs.
data Trip { padding: Padding, gap: Room, passes: List<Pass>, first_foot: u16, place_count: Size }

// Returns how many rows are above those that fit on every lane's last page. It's at most `most`.
inline fn Trip.rows_above_last_page(self, depths: Depths, end: Lanes, most: Size) -> Size {
  (tops, sections) = (depths.tops[..most], depths.sections[..most])
  room = @passes[0].later_pages
  for row in reverse 0..most {
    top = with_gaps(tops[row], sections[row], @gap)
    if masks.bitmask_x32(lane => end[lane] -% top[lane] > room) != 0 { return row + 1 }
  }

  0
}

// Returns how many rows fit on every first page in every lane, up to `most`.
inline fn Trip.rows_on_first_page(self, depths: Depths, most: Size) -> Size {
  (feet, sections) = (depths.feet[..most], depths.sections[..most])
  for row in 0..most {
    foot = with_gaps(feet[row], sections[row], @gap)
    if masks.bitmask_x32(lane => foot[lane] > @first_foot) != 0 { return row }
  }

  most
}

// Makes n passes at once. Any that are spare repeat the last.
inline fn Trip.count<n>(self, depths: Depths, end: Lanes, row_count: Size, edit counts: [Lanes]) {
  var rooms = [[u16(0); lane_count]; n]
  for pass in 0..n {
    rooms[pass] = [@passes[min(pass, @passes.size - 1)].later_pages; lane_count]
  }

  var page_feet = [end; n], pages = [[u16(1); lane_count]; n]
  (feet, tops, sections) =
    (depths.feet[..row_count], depths.tops[..row_count], depths.sections[..row_count])
  for row in reverse @rows_on_first_page(depths, row_count)..row_count {
    foot = with_gaps(feet[row], sections[row], @gap)
    top = with_gaps(tops[row], sections[row], @gap)

    // The rest fits on any first page.
    for pass in 0..n {
      for lane in 0..lane_count {
        is_full = page_feet[pass][lane] -% top[lane] > rooms[pass][lane]
        page_feet[pass][lane] = if is_full { foot[lane] } else { page_feet[pass][lane] }
        pages[pass][lane] = if is_full { pages[pass][lane] +% 1 } else { pages[pass][lane] }
      }
    }
  }

  // The page that's still open is the first, if a first page reaches down to its foot. Counts never
  // wrap, since a window has too few rows.
  var place: Size = 0
  for pass in 0..n {
    for lane in 0..lane_count {
      is_printable = depths.tallest[lane] <= rooms[pass][lane]
      pages[pass][lane] = if is_printable { pages[pass][lane] } else { unprintable }
      page_feet[pass][lane] = if is_printable { page_feet[pass][lane] } else { 0 }
    }

    if pass < @passes.size {
      for first_foot in @passes[pass].first_feet {
        edit found = counts[place]
        for lane in 0..lane_count {
          found[lane] = if page_feet[pass][lane] > first_foot {
            pages[pass][lane] +% 1
          } else {
            pages[pass][lane]
          }
        }

        place += 1
      }
    }
  }
}

pub type Plan { trips: List<Trip> = [], pub readonly geometries: List<Geometry> = [] }

pub fn Plan.new() -> Plan { Plan {} }

// Adds distinct geometries that share a padding and a gap. It's quicker if equal paddings are added
// one after another.
pub fn Plan.add_family(edit self, family: [Geometry]) {
  require family.all(can_count)

  by_room = family.sorted_by(geometry => geometry.later_pages)
  runs = by_room.chunks_by(geometry => geometry.later_pages)
  for chosen in runs.chunks(runs.size.ceil_div(runs.size.ceil_div(max_passes))) {
    (padding, gap) = (family[0].row_padding, family[0].section_gap)
    var trip = Trip { padding, gap, passes: [], first_foot: u16.max_value(), place_count: 0 }
    for run in chosen {
      first_feet = run.map(geometry => u16(geometry.first_page + gap))
      for foot in first_feet { trip.first_foot = min(trip.first_foot, foot) }
      trip.passes.push(Pass { later_pages: run[0].later_pages, first_feet })
      trip.place_count += run.size
      @geometries.extend(run)
    }

    @trips.push(trip)
  }
}

// Finds the counts under each of `geometries`.
pub simd fn Plan.count(self, batch: Batch, edit depths: Depths, edit counts: [Lanes]) {
  require 0 < batch.row_count <= batch.window_rows

  last = batch.row_count - 1
  var place: Size = 0, row_count: Size = 0
  for index, trip in @trips {
    is_new_padding = index == 0 or @trips[index - 1].padding != trip.padding
    if is_new_padding { depths.measure(batch, trip.padding) }
    if is_new_padding or @trips[index - 1].gap != trip.gap { row_count = batch.row_count }

    end = with_gaps(depths.feet[last], depths.sections[last], trip.gap)
    row_count = trip.rows_above_last_page(depths, end, row_count)
    edit found = counts[place..place + trip.place_count]
    match trip.passes.size {
      0..=4 => trip.count<4>(depths, end, row_count, edit found)
      5..=6 => trip.count<6>(depths, end, row_count, edit found)
      7..=8 => trip.count<8>(depths, end, row_count, edit found)
      9..=10 => trip.count<10>(depths, end, row_count, edit found)
      else => trip.count<max_passes>(depths, end, row_count, edit found)
    }

    place += trip.place_count
  }
}
