// The fast paginator, which only counts pages, for a batch of statements under many geometries.
import masks
import ./batch as batches { Batch, Lane, LaneSet, Lanes, lane_count }
import ./forward
import ./pages { Geometry }

// Each lane's number of pages, for each of a paginator's places. A lane with no statement has any
// number. `high` has the upper 16 bits, and is empty unless the batch has more than one window.
pub data PageCounts { low: List<Lanes> = [], high: List<Lanes> = [] }

pub inline fn PageCounts.at(self, place: Size, lane: Lane) -> u32 {
  u32(@low[place][lane]) | if @high.is_empty() { 0 } else { u32(@high[place][lane]) << 16 }
}

pub inline fn PageCounts.printable(self, place: Size) -> LaneSet {
  low = @low[place]
  high = @high.get(place) else low
  masks.bitmask_x32(lane => (low[lane] | high[lane]) != forward.unprintable)
}

pub type Paginator {
  groups: List<forward.Group>,
  pub readonly places: List<Size>,  // This has each geometry's place among the counts.
  pub readonly place_count: Size,
}

pub fn Paginator.new(geometries: [Geometry]) -> Paginator {
  var numbers = Map<Geometry, Size>()
  places = geometries.map(geometry => numbers.get_or_insert(geometry, numbers.size))
  groups = numbers.keys().chunks(forward.group_size).map(forward.Group.of)
  Paginator { place_count: groups.size * forward.group_size, groups, places }
}

// `rows` are those that the batch was loaded from.
pub fn Paginator.count_pages(self, edit batch: Batch, rows: [u16], edit counts: PageCounts) {
  counts.low.grow_to(@place_count, [0; lane_count])
  counts.high.clear()
  if batch.row_count <= batch.window_rows {
    return forward.count_one_window(@groups, batch, edit counts.low)
  }

  counts.high.grow_to(@place_count, [0; lane_count])
  for place, pages in forward.count_many_windows(@groups, edit batch, rows) {
    for lane in 0..lane_count {
      counts.low[place][lane] = u16.wrap(pages[lane])
      counts.high[place][lane] = u16(pages[lane] >> 16)
    }
  }
}
