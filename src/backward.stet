// Counts pages under many geometries that differ only in the heights of their pages. Each lane has
// one statement, and all the lanes move up from their last rows together, a row at a time.
//
// climb.stet proves that filling each page from its foot gives as many pages as filling it from its
// top. Going up leaves the first page until last, and so one pass serves every height of it.
part proofs/depths, proofs/strides, proofs/trips

import masks
import ./batch as batches { Batch, Lane, Lanes, RowOfLanes, has, lane_count }
import ./climb as climbs { Climb }
import ./counts as page_counts { PageCounts, unprintable }
import ./galley as galleys { Galley }
import ./pages { Geometry, Padding, Room, max_padding }
import ./statements { max_height }

// This many passes share a trip up the rows, which is as many as the registers hold.
const max_passes = 12

// Rows that need no visit are skipped this many at a time.
const max_hop = 3

// A first page that's no taller than the others can't take the place of two of them, or hold rows
// that they can't. And while depths wrap at 16 bits, those that are compared have to be nearer than
// that.
pub fn can_count(geometry: Geometry) -> Bool {
  geometry.first_page <= geometry.later_pages
    and 2 * (Int(geometry.later_pages) + geometry.section_gap) <= u16.max_value()
}

// A row and its heading never wrap.
claim 2 * (max_height + max_padding) <= u16.max_value()

const no_depth: Lanes = [0; lane_count]

// How far down each row would be, if its statement were on one endless page with no gaps.
pub type Depths {
  feet: List<Lanes> = [],
  tops: List<Lanes> = [],      // This is where a page would start, if it took this row over.
  sections: List<Lanes> = [],  // Each that has begun adds a gap, and here even the first does.

  // These are the least room on which each statement can be printed, and on which they all can.
  least_room: Lanes = no_depth,
  room_for_all: u16 = 0,
}

pub fn Depths.new() -> Depths { Depths {} }

simd fn Depths.measure(edit self, batch: Batch, padding: Padding) {
  proved require batch.is_all_in_view()
  claim @are_for(batch, padding)

  count = batch.row_count
  batches.make_room(edit @feet, count)
  batches.make_room(edit @tops, count)
  batches.make_room(edit @sections, count)
  edit feet = @feet[..count]
  edit tops = @tops[..count]
  edit sections = @sections[..count]
  (present, headings, resumes) =
    (batch.present[..count], batch.headings[..count], batch.resumes[..count])

  var foot = no_depth, section = no_depth, heading = no_depth, at_top = no_depth
  var tallest = no_depth
  for row, height in batch.heights[..count] {
    // Each lane has the model's depths, wrapped at 16 bits.
    invariant Measures { foot, section, heading, at_top, tallest }.are_for(
      batch.galleys, padding, row,
    )

    spec earlier = Measures { foot, section, heading, at_top, tallest }
    (is_present, is_heading, may_resume) = (present[row], headings[row], resumes[row])
    is_kept = ~(is_heading | may_resume)
    spec next = RowOfLanes { height, is_present, is_heading, may_resume }
    for lane in 0..lane_count {
      invariant Measures { foot, section, heading, at_top, tallest }.are_part_way(
        earlier, next, padding, lane,
      )

      padded = if has(is_present, lane) { height[lane] +% padding } else { 0 }
      leading = if has(may_resume, lane) { padded +% heading[lane] } else { padded }
      at_top[lane] = if has(is_kept, lane) { at_top[lane].saturating_add(padded) } else { leading }
      heading[lane] = if has(is_heading, lane) { padded } else { heading[lane] }
      section[lane] = if has(is_heading, lane) { section[lane] +% 1 } else { section[lane] }
      tallest[lane] = max(tallest[lane], at_top[lane])
      foot[lane] +%= padded
    }

    top = minus(foot, at_top)
    proof row_is_measured(
      batch,
      padding,
      row,
      next,
      earlier,
      Measures { foot, section, heading, at_top, tallest },
      top,
    )
    (feet[row], tops[row], sections[row]) = (foot, top, section)
  }

  prove every galley in batch.galleys {
    galley.most_at_top(padding, count) == galley.least_room(padding)
  } by {
    galleys.nothing_is_below(galley, padding, 0, count)
  }

  (@least_room, @room_for_all) = (tallest, batches.greatest(tallest))
}

inline fn minus(a: Lanes, b: Lanes) -> Lanes {
  claim every lane in 0..lane_count { result[lane] == a[lane] -% b[lane] }

  var difference = no_depth
  for lane in 0..lane_count { difference[lane] = a[lane] -% b[lane] }
  difference
}

inline fn with_gaps(depths: Lanes, sections: Lanes, gap: Room) -> Lanes {
  claim every lane in 0..lane_count { result[lane] == gapped(depths[lane], sections[lane], gap) }

  var sum: Lanes = [0; lane_count]
  for lane in 0..lane_count { sum[lane] = depths[lane] +% sections[lane] *% gap }
  sum
}

// One height of the later pages, and the geometries that have it.
data Pass { later_pages: Room, geometries: List<Geometry> }

// The first pass has the shortest later pages.
data Trip {
  padding: Padding,
  gap: Room,
  passes: List<Pass>,
  least_first_page: Room,
  first_slot: Size,
}
  where 0 < passes.size <= max_passes,
    every pass in passes {
      passes[0].later_pages <= pass.later_pages
        and pass.geometries.size > 0
        and every geometry in pass.geometries {
          can_count(geometry)
            and geometry.first_page >= least_first_page
            and geometry.later_pages == pass.later_pages
            and geometry.row_padding == padding
            and geometry.section_gap == gap
        }
    }

// Returns a number of rows that always fit on a later page, or else 1.
inline fn Trip.stride(self, batch: Batch, depths: Depths) -> Int {
  claim is_stride(result, self, batch, depths)

  spare = @passes[0].later_pages.saturating_sub(depths.room_for_all)
  1 + Int(u32(spare) / (u32(batch.tallest_row) + @padding + @gap))
}

// Returns the rows to visit. Those above fit on every first page, and those below on every last
// page.
inline fn Trip.middle_rows(
  self,
  batch: Batch,
  depths: Depths,
  end: Lanes,
  most: Size,
  stride: Int,
) -> (Size, Size) {
  spec ascent = Ascent { trip: self, batch, depths, stride }
  proved require ascent.is_ready()
    and ascent.is_base(end, batch.row_count)
    and ascent.fits_last_pages(most)
  claim result.0 <= result.1
    and ascent.fits_first_pages(result.0)
    and ascent.fits_last_pages(result.1)

  (feet, tops, sections) = (depths.feet[..most], depths.tops[..most], depths.sections[..most])
  hop = min(stride, max_hop)
  room = @passes[0].later_pages
  var from: Size = 0, to = most
  while to >= hop {
    top = with_gaps(tops[to - hop], sections[to - hop], @gap)
    if is_any_over(minus(end, top), room) { break }
    proof hop_up_is_safe(ascent, end, to - hop, to)
    to -= hop
  }

  first_foot = u16(@least_first_page + @gap)
  while from + hop <= to {
    foot = with_gaps(feet[from + hop - 1], sections[from + hop - 1], @gap)
    if is_any_over(foot, first_foot) { break }
    proof hop_down_is_safe(ascent, from, from + hop)
    from += hop
  }

  (from, to)
}

inline fn is_any_over(lanes: Lanes, limit: u16) -> Bool {
  claim result or every lane in 0..lane_count { lanes[lane] <= limit }

  masks.bitmask_x32(lane => lanes[lane] > limit) != 0
}

// Measures the ceilings from a base that's this much higher.
inline fn raise_base<n>(edit ceilings: [Lanes; n], rise: Lanes) {
  claim every pass in 0..n { are_lowered(ceilings[pass], (old ceilings)[pass], rise) }

  for pass in 0..n {
    var lowered = no_depth
    for lane in 0..lane_count {
      lowered[lane] = ceilings[pass][lane].saturating_sub(rise[lane])
    }

    ceilings[pass] = lowered
  }
}

// Returns how far above the base a row's foot and top are.
inline fn heights_above(
  base: Lanes,
  feet: Lanes,
  tops: Lanes,
  sections: Lanes,
  gap: Room,
) -> (Lanes, Lanes) {
  claim every lane in 0..lane_count {
    result.0[lane] == base[lane] -% gapped(feet[lane], sections[lane], gap)
      and result.1[lane] == base[lane] -% gapped(tops[lane], sections[lane], gap)
  }

  without_gaps = minus(base, with_gaps(no_depth, sections, gap))
  (minus(without_gaps, feet), minus(without_gaps, tops))
}

// Opens a page at a row's foot, wherever its top is over the ceiling.
inline fn place_row<n>(edit ceilings: [Lanes; n], rooms: [Lanes; n], foot: Lanes, top: Lanes) {
  claim every pass in 0..n {
    have_room(ceilings[pass], (old ceilings)[pass], rooms[pass], foot, top)
  }

  for pass in 0..n {
    var raised = no_depth
    for lane in 0..lane_count {
      ceiling = ceilings[pass][lane]
      raised[lane] = if top[lane] > ceiling { foot[lane] +% rooms[pass][lane] } else { ceiling }
    }

    ceilings[pass] = raised
  }
}

// A stride can open only one page, and none in a lane that had no rows below it.
inline fn count_opened<n>(
  edit pages: [Lanes; n],
  ceilings: [Lanes; n],
  rooms: [Lanes; n],
  has_begun: u32,
) {
  claim every pass in 0..n {
    are_counted(pages[pass], (old pages)[pass], ceilings[pass], rooms[pass], has_begun)
  }

  var one = no_depth
  for lane in 0..lane_count {
    one[lane] = if has(has_begun, lane) { 1 } else { 0 }
  }

  for pass in 0..n {
    invariant every other in 0..pass {
      are_counted(pages[other], (old pages)[other], ceilings[other], rooms[other], has_begun)
    }

    invariant every other in pass..n { pages[other] == (old pages)[other] }

    var counted = no_depth
    for lane in 0..lane_count {
      (so_far, is_opened) = (pages[pass][lane], ceilings[pass][lane] >= rooms[pass][lane])
      counted[lane] = if is_opened { so_far +% one[lane] } else { so_far }
    }

    pages[pass] = counted
  }
}

// Returns a pass's counts, and how tall a first page must be to serve as the one that's still open.
inline fn outcome(
  depths: Depths,
  base: Lanes,
  gap: Room,
  room: Lanes,
  ceiling: Lanes,
  pages: Lanes,
) -> (Lanes, Lanes) {
  claim every lane in 0..lane_count {
    if depths.least_room[lane] <= room[lane] {
      result.0[lane] == pages[lane]
        and result.1[lane] == wrapped(base[lane] - gap + room[lane] - ceiling[lane])
    } else {
      result.0[lane] == 0 and result.1[lane] == 0
    }
  }

  var count = no_depth, needed = no_depth
  for lane in 0..lane_count {
    is_printable = depths.least_room[lane] <= room[lane]
    count[lane] = if is_printable { pages[lane] } else { unprintable }
    needed[lane] = if is_printable { base[lane] -% gap +% room[lane] -% ceiling[lane] } else { 0 }
  }

  (count, needed)
}

// Makes n passes at once. Any that are spare repeat the last. Returns the row that it went up from.
inline fn Trip.count<n>(
  self,
  batch: Batch,
  depths: Depths,
  most_rows: Size,
  edit counts: PageCounts,
) -> Size {
  proved require batch.is_all_in_view() and depths.are_for(batch, @padding) and batch.row_count > 0
  proved require @passes.size <= n and @fits_last_pages(batch, most_rows) and counts.high.is_empty()
  claim @fits_last_pages(batch, result) and @has_counted(@passes.size, batch, counts, old counts)

  var rooms = [no_depth; n]
  for pass in 0..n {
    rooms[pass] = [@passes[min(pass, @passes.size - 1)].later_pages; lane_count]
  }

  // Heights are measured up from `base`, which moves with each stride, so that they don't wrap. A
  // ceiling is how high the open page can reach.
  last = batch.row_count - 1
  var base = with_gaps(depths.feet[last], depths.sections[last], @gap)
  var ceilings = copy rooms, pages = [[u16(1); lane_count]; n]
  stride = @stride(batch, depths)
  spec ascent = Ascent { trip: self, batch, depths, stride }
  spec var base_rows = Int(batch.row_count)
  (from, to) = @middle_rows(batch, depths, base, most_rows, stride)
  proof ascent_begins(ascent, rooms, pages, to)

  (feet, tops, sections) = (depths.feet[..to], depths.tops[..to], depths.sections[..to])
  var below = to
  while below > from {
    invariant from <= below <= to
      and ascent.is_base(base, base_rows)
      and ascent.is_in_reach(below, base_rows)
    invariant ascent.has_ceilings(ceilings, below, base_rows) and ascent.has_pages(pages, below)

    next_base = with_gaps(feet[below - 1], sections[below - 1], @gap)
    spec from_old_base = ceilings
    raise_base<n>(edit ceilings, minus(base, next_base))
    proof gaps_are_added(ascent, below - 1)
    proof base_is_raised(ascent, below, base_rows, minus(base, next_base), from_old_base, ceilings)
    base = next_base
    spec base_rows = below

    above = max(below - stride, from)
    proof stride_is_in_reach(ascent, above, below)
    for row in reverse above..below {
      (foot, top) = heights_above(base, feet[row], tops[row], sections[row], @gap)
      spec without_row = ceilings
      place_row<n>(edit ceilings, rooms, foot, top)
      proof row_is_placed(ascent, row, below, base, foot, top, rooms, without_row, ceilings)
    }

    has_begun = batch.present[..batch.row_count].get(below) else 0
    spec pages_below = pages
    count_opened<n>(edit pages, ceilings, rooms, has_begun)
    proof stride_is_counted(ascent, above, below, has_begun, rooms, ceilings, pages_below, pages)
    below = above
  }

  for pass in 0..n {
    invariant @has_counted(min(pass, @passes.size), batch, counts, old counts)

    if pass >= @passes.size { continue }
    (count, needed) = outcome(depths, base, @gap, rooms[pass], ceilings[pass], pages[pass])
    proof ascent_ends(ascent, pass, from, base_rows, base, ceilings, pages, count, needed)
    counts.set_slot(@first_slot + pass, count, needed, @passes[pass].geometries)
  }

  to
}

// Divides a family, which shares a padding and a gap, into the geometries for each pass.
pub fn passes_for(family: [Geometry], most_each: Size) -> List<List<Geometry>> {
  by_room = family.sorted_by(geometry => geometry.later_pages)
  by_room
    .chunks_by(geometry => geometry.later_pages)
    .flat_map(run => run.chunks(most_each).map(part => part.list()))
}

// `slots` has each slot's geometries. The trips count those from `first_slot` on, in order.
pub type Plan {
  pub readonly slots: List<List<Geometry>>,
  pub readonly first_slot: Size,
  trips: List<Trip> = [],
}
  claim slot_after(@trips, @trips.size, @first_slot) == @slots.size and @first_slot <= @slots.size
  claim every index, trip in @trips {
    trip.first_slot == slot_after(@trips, index, @first_slot) and trip.is_for(@slots)
  }

// Starts with the slots that are counted in some other way.
pub fn Plan.new(take slots: List<List<Geometry>>) -> Plan { Plan { first_slot: slots.size, slots } }

fn Plan.add_trip(edit self, passes: [List<Geometry>]) {
  claim @first_slot == old @first_slot and @slots == old @slots + passes

  first_pages = passes.flat_map(geometries => geometries.map(geometry => geometry.first_page))
  trip = Trip {
    padding: passes[0][0].row_padding,
    gap: passes[0][0].section_gap,
    passes: passes.map(geometries => Pass { later_pages: geometries[0].later_pages, geometries }),
    least_first_page: first_pages.min() else panic("a pass has a geometry"),
    first_slot: @slots.size,
  }

  @trips.push(trip)
  @slots.extend(passes)
}

// Adds a family's passes, which have a slot each. It's quicker if equal paddings are added
// together.
pub fn Plan.add_family(edit self, passes: [List<Geometry>]) {
  claim @first_slot == old @first_slot and (old @slots).is_prefix_of(@slots)

  passes_per_trip = passes.size.ceil_div(passes.size.ceil_div(max_passes))
  for chosen in passes.chunks(passes_per_trip) { @add_trip(chosen) }
}

// Says that whatever fits on the earlier trip's last pages fits on this one's.
inline fn Trip.is_taller_than(self, earlier: Trip) -> Bool {
  @padding == earlier.padding
    and @gap == earlier.gap
    and @passes[0].later_pages >= earlier.passes[0].later_pages
}

pub simd fn Plan.count(self, batch: Batch, edit depths: Depths, edit counts: PageCounts) {
  require 0 < batch.row_count <= batch.window_rows
  proved require batch.is_all_in_view() and counts.high.is_empty()
  proved require counts.has_slots(@first_slot, @slots, batch.galleys)
  claim counts.has_slots(@slots.size, @slots, batch.galleys) and counts.keeps_slots(0, old counts)

  var rows: Size = 0
  for index, trip in @trips {
    invariant counts.has_slots(slot_after(@trips, index, @first_slot), @slots, batch.galleys)
    invariant index == 0
      or (depths.are_for(batch, @trips[index - 1].padding)
        and @trips[index - 1].fits_last_pages(batch, rows))

    if index == 0 or @trips[index - 1].padding != trip.padding {
      depths.measure(batch, trip.padding)
    }

    if index == 0 or not trip.is_taller_than(@trips[index - 1]) { rows = batch.row_count }

    rows = match trip.passes.size {
      0..=4 => trip.count<4>(batch, depths, rows, edit counts)
      5..=6 => trip.count<6>(batch, depths, rows, edit counts)
      7..=8 => trip.count<8>(batch, depths, rows, edit counts)
      9..=10 => trip.count<10>(batch, depths, rows, edit counts)
      else => trip.count<max_passes>(batch, depths, rows, edit counts)
    }
  }
}
