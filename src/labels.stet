// What a comparison knows of the statement in each lane of a batch.
import masks
import ./batch { LaneSet, lane_count }

pub data Label { position: Size, tag_set: u32, class: u32 }

pub spec fn has_class(labels: [Label], lane: Int, class: u32) -> Bool {
  0 <= lane < labels.size and labels[lane].class == class
}

pub spec fn are_lanes_of(lanes: LaneSet, labels: [Label], class: u32) -> Bool {
  every lane in 0..lane_count { has_bit32(lanes, lane) == has_class(labels, lane, class) }
}

// The classes that a batch has, each with its lanes, in found[..count].
pub data BatchClasses { found: [(u32, LaneSet); lane_count], count: Size }

// Says that this class is among the first few.
pub spec fn BatchClasses.has(self, class: u32, few: Int) -> Bool {
  any index in 0..min(few, lane_count) { @found[index].0 == class }
}

// Says that each of the labels' classes is here once, but for those in the lanes that are left.
pub spec fn BatchClasses.are_those_of(self, labels: [Label], left: LaneSet) -> Bool {
  @count <= lane_count
    and (every index in 0..@count {
      are_lanes_of(@found[index].1, labels, @found[index].0) and not @has(@found[index].0, index)
    })
    and every lane in 0..lane_count {
      has_bit32(left, lane) == (lane < labels.size and not @has(labels[lane].class, @count))
    }
}

pub inline fn first_lanes(count: Size) -> LaneSet {
  require count <= lane_count
  claim every lane in 0..lane_count { has_bit32(result, lane) == (lane < count) }

  u32((u64(1) << count) - 1)
}

pub inline fn classes_in(labels: [Label]) -> BatchClasses {
  require labels.size <= lane_count
  claim result.are_those_of(labels, 0)

  var class_by_lane = [u32(0); lane_count]
  for lane, label in labels { class_by_lane[lane] = label.class }

  var classes = BatchClasses { found: [(u32(0), u32(0)); lane_count], count: 0 }
  var left = first_lanes(labels.size)
  while left != 0 {
    invariant classes.are_those_of(labels, left)

    class = class_by_lane[masks.first_set_bit(left)]
    lanes = left & masks.bitmask_x32(lane => class_by_lane[lane] == class)
    classes.found[classes.count] = (class, lanes)
    classes.count += 1
    left ^= lanes
  }

  classes
}

pub fn earliest_of(labels: [Label]) -> Size {
  labels.min_by(label => label.position)?.position else panic("a batch has a statement")
}
