// The fast paginator, which only counts pages, for a batch of statements under many geometries.
import ./backward { Depths }
import ./batch as batches { Batch, lane_count }
import ./counts as page_counts { PageCounts }
import ./forward { Group, group_size }
import ./pages { Geometry }

// Going backward pays if this many geometries share a padding and a gap.
const min_family_size = 4

const max_places_per_slot = 32

pub type Paginator {
  pub readonly places: List<Size>,  // This has each geometry's place among the counts.
  pub readonly place_count: Size,
  pub readonly slot_count: Size,
  singles: List<Group>,  // These have the first slots.
  families: backward.Plan,
  by_place: List<Geometry>,
}

// All slots have as many places, so this weighs those that go unused against extra slots.
fn places_per_slot(singles: [Geometry], families: [List<Geometry>]) -> Size {
  runs = families.flat_map(family => backward.passes_for(family, family.size).map(run => run.size))
  choices = List.filled_by(max_places_per_slot, at => Size(at + 1))
  choices.min_by(places => (singles.size + runs.sum(run => run.ceil_div(places))) * (places + 8))
    else panic("there are choices")
}

pub fn Paginator.new(geometries: [Geometry]) -> Paginator {
  distinct = Set.of(geometries).keys().sorted_by(geometry => geometry.row_padding)
  var singles = distinct.filter(geometry => not backward.can_count(geometry))
  var related = List<List<Geometry>>()
  countable = distinct.filter(backward.can_count)
  for _, family in countable.group_by(each => (each.row_padding, each.section_gap)) {
    if family.size < min_family_size { singles.extend(family) } else { related.push(family) }
  }

  while singles.size % group_size != 0 { singles.push(singles[0]) }
  most_each = places_per_slot(singles, related)
  var slots = singles.map(geometry => List.filled(1, geometry)), families = backward.Plan()
  for family in related {
    passes = backward.passes_for(family, most_each)
    families.add_family(passes, slots.size)
    slots.extend(passes)
  }

  // A spare place repeats its slot's first, and is never looked at.
  by_place = List.filled_by(slots.size * most_each, place => {
    slot = slots[place % slots.size]
    slot.get(place / slots.size) else slot[0]
  })

  var numbers = Map<Geometry, Size>()
  for place, geometry in reverse by_place { numbers[geometry] = place }
  Paginator {
    places: geometries.map(geometry => numbers.get(geometry) else panic("each was placed")),
    place_count: by_place.size,
    slot_count: slots.size,
    singles: forward.groups_of(singles),
    families,
    by_place,
  }
}

// `rows` are those that the batch was loaded from, and `depths` is scratch space.
pub fn Paginator.count_pages(
  self,
  edit batch: Batch,
  rows: [u16],
  edit depths: Depths,
  edit counts: PageCounts,
) {
  require batch.row_count > 0
  proved require batch.is_loaded_from(rows)

  if batch.row_count > batch.window_rows {
    counts = PageCounts.of(forward.count_many_windows(@by_place, edit batch, rows), @slot_count)
    return
  }

  counts.low.grow_to(@slot_count, [0; lane_count])
  counts.high.clear()
  counts.one_more.clear()
  counts.one_more.grow_to(@place_count, 0)
  forward.count_one_window(@singles, batch, edit counts.low)
  @families.count(batch, edit depths, edit counts)
}
