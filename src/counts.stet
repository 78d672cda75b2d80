// A batch's numbers of pages under many geometries. Those that differ only in their first page can
// share a slot, which has a number for each lane. Each of them has a place of its own, which says
// which lanes take one more page than that. Place p belongs to slot p % low.size.
import masks
import ./batch as batches { Lane, LaneSet, Lanes, has, lane_count }

// The count of a statement that can't be laid out within the rules.
pub const unprintable = 0

// A lane with no statement has any number. `high` has each slot's upper 16 bits, and is empty
// unless the batch has more than one window.
pub data PageCounts { low: List<Lanes> = [], high: List<Lanes> = [], one_more: List<LaneSet> = [] }

pub inline fn PageCounts.at(self, place: Size) -> [u32; lane_count] {
  (slot, one_more) = (place % @low.size, @one_more[place])
  low = @low[slot]
  var pages = [u32(0); lane_count]
  for lane in 0..lane_count {
    pages[lane] = u32(low[lane]) + if has(one_more, lane) { 1 } else { 0 }
  }

  if @high.get(slot) is some(high) {
    for lane in 0..lane_count { pages[lane] += u32(high[lane]) << 16 }
  }

  pages
}

// Finds the lanes where each slot has this number.
pub inline fn PageCounts.find_in_slots(self, pages: u32, edit found: [LaneSet]) {
  require found.size == @low.size

  for slot, low in @low {
    found[slot] = masks.bitmask_x32(lane => low[lane] == u16.wrap(pages))
  }

  for slot, high in @high {
    found[slot] &= masks.bitmask_x32(lane => high[lane] == u16(pages >> 16))
  }
}

// Takes each place's counts, which can't differ by more than 1 within a slot.
pub simd fn PageCounts.of(by_place: [[u32; lane_count]], slot_count: Size) -> PageCounts {
  var fewest = copy by_place[..slot_count]
  for place, pages in by_place {
    edit least = fewest[place % slot_count]
    for lane in 0..lane_count { least[lane] = min(least[lane], pages[lane]) }
  }

  zeros = List.filled(slot_count, [u16(0); lane_count])
  var counts = PageCounts { low: zeros, high: zeros }
  for slot, pages in fewest {
    for lane in 0..lane_count {
      (counts.low[slot][lane], counts.high[slot][lane]) =
        (u16.wrap(pages[lane]), u16(pages[lane] >> 16))
    }
  }

  for place, pages in by_place {
    least = fewest[place % slot_count]
    counts.one_more.push(masks.bitmask_x32(lane => pages[lane] > least[lane]))
  }

  counts
}
