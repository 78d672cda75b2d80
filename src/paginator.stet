// The fast paginator, which only counts pages, for a batch of statements under many geometries.
import ./backward { Depths }
import ./batch as batches { Batch, Lane, lane_count }
import ./counts as page_counts { PageCounts }
import ./forward { Group, group_size }
import ./galley { Galley, galley_of }
import ./pages { Geometry, Rules }
import ./statements { Statement }

// Going backward pays if this many geometries share a padding and a gap.
const min_family_size = 4

const max_places_per_slot = 32

pub type Paginator {
  pub readonly geometries: ProofOnly<List<Geometry>>,
  pub readonly places: List<Size>,  // This has each geometry's place among the counts.
  pub readonly place_count: Size,
  pub readonly slot_count: Size,
  singles: List<Group>,  // These have the first slots.
  families: backward.Plan,
  by_place: List<Geometry>,
}
  claim @slot_count == @families.slots.size and @place_count == @by_place.size
  claim @places.size == @geometries.size and every index, place in @places {
    @by_place.get(place) == @geometries[index]
      and geometry_at(@families.slots, place) == @geometries[index]
  }
  claim @families.first_slot == @singles.size * group_size
    and every slot in 0..@families.first_slot {
      @families.slots[slot] == [@singles[slot / group_size].members[slot % group_size]]
    }

// Returns none for a spare place.
fn geometry_at(slots: [List<Geometry>], place: Size) -> Geometry? {
  if slots.is_empty() { none } else { slots[place % slots.size].get(place / slots.size) }
}

// All slots have as many places, so this weighs those that go unused against extra slots.
fn places_per_slot(singles: [Geometry], families: [List<Geometry>]) -> Size {
  runs = families.flat_map(family => backward.passes_for(family, family.size).map(run => run.size))
  choices = List.filled_by(max_places_per_slot, at => Size(at + 1))
  choices.min_by(places => (singles.size + runs.sum(run => run.ceil_div(places))) * (places + 8))
    else panic("there are choices")
}

pub fn Paginator.new(geometries: [Geometry]) -> Paginator {
  claim result.geometries == geometries

  distinct = Set.of(geometries).keys().sorted_by(geometry => geometry.row_padding)
  var singles = distinct.filter(geometry => not backward.can_count(geometry))
  var related = List<List<Geometry>>()
  countable = distinct.filter(backward.can_count)
  for _, family in countable.group_by(each => (each.row_padding, each.section_gap)) {
    if family.size < min_family_size { singles.extend(family) } else { related.push(family) }
  }

  while singles.size % group_size != 0 { singles.push(singles[0]) }
  most_each = places_per_slot(singles, related)
  var families = backward.Plan(singles.map(geometry => List.filled(1, geometry)))
  for family in related { families.add_family(backward.passes_for(family, most_each)) }
  slots = families.slots

  // A spare place repeats its slot's first, and is never looked at.
  by_place = List.filled_by(
    slots.size * most_each,
    place => geometry_at(slots, place) else slots[place % slots.size][0],
  )

  var numbers = Map<Geometry, Size>()
  for place in reverse 0..by_place.size {
    invariant every geometry, known in numbers {
      known < by_place.size and geometry_at(slots, known) == geometry
    }

    if geometry_at(slots, place) is some(geometry) { numbers[geometry] = place }
  }

  Paginator {
    geometries: proof_only(geometries),
    places: geometries.map(geometry => numbers.get(geometry) else panic("each was placed")),
    place_count: by_place.size,
    slot_count: slots.size,
    singles: forward.groups_of(singles),
    families,
    by_place,
  }
}

pub spec fn Paginator.has_counted(self, by_lane: [Galley], counts: PageCounts) -> Bool {
  every index, place in @places { counts.has_place(place, @geometries[index], by_lane) }
}

// `rows` are those that the batch was loaded from, and `depths` is scratch space.
pub fn Paginator.count_pages(
  self,
  edit batch: Batch,
  rows: [u16],
  edit depths: Depths,
  edit counts: PageCounts,
) {
  require batch.row_count > 0
  proved require batch.is_loaded_from(rows)

  // Each statement has the model's count under each geometry, which is also `pages.paginate`'s.
  claim @has_counted(batch.galleys, counts)
  claim batch.galleys == old batch.galleys and batch.rules == old batch.rules

  if batch.row_count > batch.window_rows {
    counts = PageCounts.of(forward.count_many_windows(@by_place, edit batch, rows), @slot_count)
    return
  }

  counts.low.truncate(@slot_count)
  counts.low.grow_to(@slot_count, [0; lane_count])
  counts.high.clear()
  counts.one_more.clear()
  counts.one_more.grow_to(@place_count, 0)
  forward.count_one_window(@singles, batch, edit counts.low)
  @families.count(batch, edit depths, edit counts)
}

// The counts that layouts are compared by are exactly the plain paginator's, and a statement is
// unprintable just if that refuses it.
pub proof fn counts_are_plain(
  paginator: Paginator,
  by_lane: [Galley],
  counts: PageCounts,
  lane: Lane,
  statement: Statement,
  rules: Rules,
  index: Size,
) {
  require paginator.has_counted(by_lane, counts), index < paginator.geometries.size
  require by_lane.get(lane) == galley_of(statement.sections, rules)

  spec counted = counts.pages_at(paginator.places[index], lane)
  claim if pages.paginate(statement, rules, paginator.geometries[index]) returns plain {
    match plain {
      some(laid_out) => counted == laid_out.size and counted != page_counts.unprintable
      none => counted == page_counts.unprintable
    }
  }
}
