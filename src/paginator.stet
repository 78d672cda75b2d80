// The fast paginator, which only counts pages, for a batch of statements under many geometries.
import masks
import ./backward { Depths }
import ./batch as batches { Batch, Lane, LaneSet, Lanes, lane_count }
import ./forward
import ./pages { Geometry }

// Each lane's number of pages, for each of a paginator's places. A lane with no statement has any
// number. `high` has the upper 16 bits, and is empty unless the batch has more than one window.
pub data PageCounts { low: List<Lanes> = [], high: List<Lanes> = [] }

pub inline fn PageCounts.at(self, place: Size, lane: Lane) -> u32 {
  u32(@low[place][lane]) | if @high.is_empty() { 0 } else { u32(@high[place][lane]) << 16 }
}

pub inline fn PageCounts.printable(self, place: Size) -> LaneSet {
  low = @low[place]
  high = @high.get(place) else low
  masks.bitmask_x32(lane => (low[lane] | high[lane]) != forward.unprintable)
}

// Going backward pays if this many geometries share a padding and a gap.
const min_family_size = 4

pub type Paginator {
  pub readonly places: List<Size>,  // This has each geometry's place among the counts.
  pub readonly place_count: Size,

  // The groups cover every place, but the families are quicker for all but the first few.
  groups: List<forward.Group>,
  groups_needed: Size,
  families: backward.Plan,
}

pub fn Paginator.new(geometries: [Geometry]) -> Paginator {
  distinct = Set.of(geometries).keys().sorted_by(geometry => geometry.row_padding)
  var placed = distinct.filter(geometry => not backward.can_count(geometry))
  var families = backward.Plan()
  for _, family in distinct.filter(backward.can_count)
      .group_by(each => (each.row_padding, each.section_gap)) {
    if family.size < min_family_size { placed.extend(family) } else { families.add_family(family) }
  }

  groups_needed = placed.size.ceil_div(forward.group_size)
  while placed.size < groups_needed * forward.group_size { placed.push(placed[0]) }
  placed.extend(families.geometries)

  var numbers = Map<Geometry, Size>()
  for place, geometry in reverse placed { numbers[geometry] = place }
  Paginator {
    places: geometries.map(
      geometry => numbers.get(geometry) else panic("each geometry was placed")
    ),
    place_count: placed.size,
    groups: placed.chunks(forward.group_size).map(forward.Group.of),
    groups_needed,
    families,
  }
}

// `rows` are those that the batch was loaded from, and `depths` is scratch space.
pub fn Paginator.count_pages(
  self,
  edit batch: Batch,
  rows: [u16],
  edit depths: Depths,
  edit counts: PageCounts,
) {
  counts.low.grow_to(@place_count, [0; lane_count])
  counts.high.clear()
  if batch.row_count <= batch.window_rows {
    forward.count_one_window(@groups[..@groups_needed], batch, edit counts.low)
    @families.count(batch, edit depths, edit counts.low[@groups_needed * forward.group_size..])
    return
  }

  counts.high.grow_to(@place_count, [0; lane_count])
  for place, pages in forward.count_many_windows(@groups, edit batch, rows)[..@place_count] {
    for lane in 0..lane_count {
      counts.low[place][lane] = u16.wrap(pages[lane])
      counts.high[place][lane] = u16(pages[lane] >> 16)
    }
  }
}
