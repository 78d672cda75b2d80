// The statements that rule a layout out.
import ./batch as batches { LaneSet }
import ./labels { Label, earliest_of }

// A number of statements, with the position of the first, so that someone can look at it.
pub data Rejects { count: Int = 0, first: Size? = none }

pub fn Rejects.add(edit self, other: Rejects) {
  @count += other.count
  if other.first is some(position) { @first = min(position, @first else position) }
}

// Adds some of a batch's statements. `earliest` is the least position in the whole batch.
pub fn Rejects.add_lanes(edit self, labels: [Label], lanes: LaneSet, earliest: Size) {
  claim @count == old @count + lanes.count_ones()

  @count += lanes.count_ones()
  if lanes == 0 or (@first is some(first) and first < earliest) { return }
  for lane, label in labels {
    if batches.has(lanes, lane) { @add(Rejects { first: label.position }) }
  }
}

pub inline fn reject_at_each_place(edit by_place: [Rejects], labels: [Label], lanes: [LaneSet]) {
  require by_place.size == lanes.size
  claim every place, rejects in by_place {
    rejects.count == (old by_place)[place].count + lanes[place].count_ones()
  }

  earliest = earliest_of(labels)
  for place, rejected in lanes { by_place[place].add_lanes(labels, rejected, earliest) }
}
