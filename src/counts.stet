// A batch's numbers of pages under many geometries. Those that differ only in their first page can
// share a slot, which has a number for each lane. Each of them has a place of its own, which says
// which lanes take one more page than that. Place p belongs to slot p % low.size.
import masks
import ./batch as batches { Lane, LaneSet, Lanes, has, lane_count }
import ./galley { Galley }
import ./pages { Geometry }

// The count of a statement that can't be laid out within the rules.
pub const unprintable = 0

// A lane with no statement has any number. `high` has each slot's upper 16 bits, and is empty
// unless the batch has more than one window.
pub data PageCounts { low: List<Lanes> = [], high: List<Lanes> = [], one_more: List<LaneSet> = [] }

pub spec fn PageCounts.pages_in(self, slot: Int, lane: Lane) -> Int {
  low = @low.get(slot) else return 0
  low[lane] + if slot < @high.size { @high[slot][lane] * 0x1_0000 } else { 0 }
}

pub spec fn PageCounts.pages_at(self, place: Int, lane: Lane) -> Int {
  if @low.size == 0 or not (0 <= place < @one_more.size) { return 0 }
  @pages_in(place % @low.size, lane) + Int(has_bit32(@one_more[place], lane))
}

// Says that this place has each lane's number of pages under this geometry.
pub spec fn PageCounts.has_place(self, place: Int, geometry: Geometry, by_lane: [Galley]) -> Bool {
  by_lane.size == lane_count and every lane, galley in by_lane {
    if galley.is_statement() { @pages_at(place, lane) == galley.page_count(geometry) }
  }
}

// Says the same of a slot's places, for as far as there are geometries.
pub spec fn PageCounts.has_slot(
  self,
  slot: Int,
  geometries: [Geometry],
  by_lane: [Galley],
) -> Bool {
  @low.size > 0 and every place in 0..@one_more.size {
    if place % @low.size == slot and place / @low.size < geometries.size {
      @has_place(place, geometries[place / @low.size], by_lane)
    }
  }
}

pub spec fn PageCounts.has_slots(
  self,
  count: Int,
  slots: [List<Geometry>],
  by_lane: [Galley],
) -> Bool {
  count <= slots.size and every slot in 0..count { @has_slot(slot, slots[slot], by_lane) }
}

// Says that the lists are as long as they were, and that this many slots are as they were.
pub spec fn PageCounts.keeps_slots(self, count: Int, was: PageCounts) -> Bool {
  @low.size == was.low.size
    and @high == was.high
    and @one_more.size == was.one_more.size
    and every place in 0..@one_more.size {
      if @low.size > 0 and place % @low.size < count {
        @one_more[place] == was.one_more[place]
          and @low[place % @low.size] == was.low[place % @low.size]
      }
    }
}

pub spec fn PageCounts.marks_short_pages(
  self,
  slot: Int,
  needed: Lanes,
  geometries: [Geometry],
  done: Int,
) -> Bool {
  @low.size > 0 and every place in 0..@one_more.size {
    if place % @low.size == slot and place / @low.size < min(done, geometries.size) {
      every lane in 0..lane_count {
        has_bit32(@one_more[place], lane)
          == (needed[lane] > geometries[place / @low.size].first_page)
      }
    }
  }
}

// A lane takes one more page under each geometry whose first page is shorter than it needs.
pub inline fn PageCounts.set_slot(
  edit self,
  slot: Size,
  pages: Lanes,
  needed: Lanes,
  geometries: [Geometry],
) {
  claim @keeps_slots(slot, old self) and slot < @low.size and @low[slot] == pages
  claim @marks_short_pages(slot, needed, geometries, geometries.size)

  @low[slot] = pages
  slot_count = @low.size
  var place: Int = slot
  for rank, geometry in geometries {
    invariant place == slot + rank * slot_count and @keeps_slots(slot, old self)

    first_page = geometry.first_page
    @one_more[place] = masks.bitmask_x32(lane => needed[lane] > first_page)
    place += slot_count
  }
}

pub inline fn PageCounts.at(self, place: Size) -> [u32; lane_count] {
  claim every lane in 0..lane_count { result[lane] == @pages_at(place, lane) }

  (slot, one_more) = (place % @low.size, @one_more[place])
  low = @low[slot]
  var pages = [u32(0); lane_count]
  for lane in 0..lane_count {
    pages[lane] = u32(low[lane]) + if has(one_more, lane) { 1 } else { 0 }
  }

  if @high.get(slot) is some(high) {
    for lane in 0..lane_count { pages[lane] += u32(high[lane]) << 16 }
  }

  pages
}

// Finds the lanes where each slot has this number.
pub inline fn PageCounts.find_in_slots(self, pages: Int, edit found: [LaneSet]) {
  require found.size == @low.size, @high.is_empty() or @high.size == @low.size
  claim every slot, lanes in found {
    every lane in 0..lane_count { has_bit32(lanes, lane) == (@pages_in(slot, lane) == pages) }
  }

  if pages < 0 or (pages > u16.max_value() and @high.is_empty()) { return found.fill(0) }

  (lower, upper) = (u16.wrap(pages), u16(pages >> 16))
  for slot, low in @low { found[slot] = lanes_with(low, lower) }

  for slot, high in @high {
    invariant every other, lanes in found {
      every lane in 0..lane_count {
        has_bit32(lanes, lane)
          == (@low[other][lane] == lower and (other >= slot or @high[other][lane] == upper))
      }
    }

    found[slot] &= lanes_with(high, upper)
  }
}

inline fn lanes_with(lanes: Lanes, wanted: u16) -> LaneSet {
  claim every lane in 0..lane_count { has_bit32(result, lane) == (lanes[lane] == wanted) }

  masks.bitmask_x32(lane => lanes[lane] == wanted)
}

// Takes each place's counts, which can't differ by more than 1 within a slot.
pub simd fn PageCounts.of(by_place: [[u32; lane_count]], slot_count: Size) -> PageCounts {
  claim every place, pages in by_place {
    every lane in 0..lane_count { result.pages_at(place, lane) == pages[lane] }
  }

  var fewest = copy by_place[..slot_count]
  for place, pages in by_place {
    edit least = fewest[place % slot_count]
    for lane in 0..lane_count { least[lane] = min(least[lane], pages[lane]) }
  }

  PageCounts {
    low: fewest.map(pages => halves(pages).0),
    high: fewest.map(pages => halves(pages).1),
    one_more: List.filled_by(
      by_place.size,
      place => one_more_than(fewest[place % slot_count], by_place[place]),
    ),
  }
}

// Returns the lower and the upper 16 bits.
inline fn halves(pages: [u32; lane_count]) -> (Lanes, Lanes) {
  claim every lane in 0..lane_count { pages[lane] == result.0[lane] + result.1[lane] * 0x1_0000 }

  var low: Lanes = [0; lane_count], high: Lanes = [0; lane_count]
  for lane in 0..lane_count {
    (low[lane], high[lane]) = (u16.wrap(pages[lane]), u16(pages[lane] >> 16))
  }

  (low, high)
}

inline fn one_more_than(fewest: [u32; lane_count], pages: [u32; lane_count]) -> LaneSet {
  require every lane in 0..lane_count { 0 <= Int(pages[lane]) - fewest[lane] <= 1 }
  claim every lane in 0..lane_count { pages[lane] == fewest[lane] + Int(has_bit32(result, lane)) }

  masks.bitmask_x32(lane => pages[lane] > fewest[lane])
}
