// What the tally's sets of lanes mean, and why counting their bits counts statements.
part of tally

spec fn count_in(bins: [Bin], counts: [BinCounts], bin: Bin, place: Int) -> Int {
  if bins.find(bin) is some(number) and number < counts.size {
    counts[number].count(place)
  } else {
    0
  }
}

spec fn is_among(part: LaneSet, whole: LaneSet) -> Bool {
  every lane in 0..lane_count { has_bit32(whole, lane) or not has_bit32(part, lane) }
}

spec fn is_moved(
  was: LaneSet,
  moved: LaneSet,
  left: LaneSet,
  one_more: LaneSet,
  as_many: LaneSet,
  one_fewer: LaneSet,
) -> Bool {
  every lane in 0..lane_count {
    is_match = if has_bit32(one_more, lane) {
      has_bit32(one_fewer, lane)
    } else {
      has_bit32(as_many, lane)
    }

    has_bit32(moved, lane) == (has_bit32(was, lane) and is_match)
      and has_bit32(left, lane) == (has_bit32(was, lane) and not is_match)
  }
}

// Says that some lanes were split into those that have this many pages at this place, and the rest.
spec fn is_split(
  was: LaneSet,
  moved: LaneSet,
  left: LaneSet,
  counts: PageCounts,
  place: Int,
  pages: Int,
) -> Bool {
  every lane in 0..lane_count {
    is_match = counts.pages_at(place, lane) == pages
    has_bit32(moved, lane) == (has_bit32(was, lane) and is_match)
      and has_bit32(left, lane) == (has_bit32(was, lane) and not is_match)
  }
}

spec fn CountedBatch.are_lanes_with(self, lanes: LaneSet, place: Int, pages: Int) -> Bool {
  every lane in 0..lane_count { has_bit32(lanes, lane) == @has_pages(lane, place, pages) }
}

spec fn CountedBatch.are_lanes_without(
  self,
  lanes: LaneSet,
  place: Int,
  done: SpecSet<Int>,
) -> Bool {
  every lane in 0..lane_count {
    has_bit32(lanes, lane) == (lane < @labels.size and not done.has(@counts.pages_at(place, lane)))
  }
}

proof fn low_ones_are_counted(lanes: LaneSet, is_chosen: fn(Int) -> Bool, count: Int) {
  require 0 <= count <= lane_count,
    every lane in 0..count { has_bit32(lanes, lane) == is_chosen(lane) }
  decreases count

  claim count_ones(lanes, count) == range_list(0, count).count(is_chosen)

  if count > 0 { low_ones_are_counted(lanes, is_chosen, count - 1) }
}

proof fn ones_are_counted(lanes: LaneSet, is_chosen: fn(Int) -> Bool) {
  require every lane in 0..lane_count { has_bit32(lanes, lane) == is_chosen(lane) }

  claim lanes.count_ones() == range_list(0, lane_count).count(is_chosen)

  low_ones_are_counted(lanes, is_chosen, lane_count)
}

proof fn bin_is_counted(
  batch: CountedBatch,
  bin: Bin,
  by_place: [LaneSet],
  lanes: LaneSet,
  anywhere: LaneSet,
) {
  require are_lanes_of(lanes, batch.labels, bin.kind)
  require every place, alike in by_place {
    batch.are_lanes_with(alike, place, bin.pages) and is_among(alike, anywhere)
  }

  claim every place, alike in by_place {
    batch.count(bin, place) == (alike & lanes).count_ones()
      and (lanes & anywhere != 0 or batch.count(bin, place) == 0)
  } by {
    ones_are_counted(
      alike & lanes,
      lane => batch.has_pages(lane, place, bin.pages) and has_class(batch.labels, lane, bin.kind),
    )
    if lanes & anywhere == 0 {
      prove every lane in 0..lane_count {
        not (has_bit32(lanes, lane) and has_bit32(anywhere, lane))
      }
    }
  }
}

proof fn other_classes_are_empty(batch: CountedBatch, classes: BatchClasses) {
  require classes.are_those_of(batch.labels, 0)

  claim every bin: Bin {
    every place: Size {
      classes.has(bin.kind, classes.count) or batch.count(bin, place) == 0
    }
  }
}

proof fn nothing_is_left(batch: CountedBatch, places: Int, done: SpecSet<Int>) {
  require every place in 0..places { batch.are_lanes_without(0, place, done) }

  claim every bin: Bin {
    every place in 0..places { done.has(bin.pages) or batch.count(bin, place) == 0 }
  }

  claim every place in 0..places { done.has(unprintable) or batch.count_unprintable(place) == 0 }

  zero_has_no_bits()
}
