// What the 16-bit depths mean, and why they're right.
part of backward

const lane_values = 1 << 16

spec fn wrapped(depth: Int) -> Int { depth.floor_mod(lane_values) }

spec fn saturated(height: Int) -> Int { min(height, lane_values - 1) }

spec fn gapped(depth: u16, sections: u16, gap: Room) -> u16 { depth +% sections *% gap }

spec fn sections_in(galley: Galley, count: Int) -> Int {
  claim 0 <= result <= max(count, 0)

  if count <= 0 {
    0
  } else {
    sections_in(galley, count - 1) + Int(galley.is_heading(count - 1))
  }
}

// Says that these are what Depths keeps for the last of this many rows.
spec fn are_measures(
  feet: Lanes,
  tops: Lanes,
  sections: Lanes,
  by_lane: [Galley],
  padding: Padding,
  count: Int,
) -> Bool {
  by_lane.size == lane_count and every lane, galley in by_lane {
    if galley.is_statement() {
      feet[lane] == wrapped(galley.depth(padding, 0, count))
        and tops[lane]
          == wrapped(galley.depth(padding, 0, count) - saturated(galley.at_top(padding, count)))
        and sections[lane] == sections_in(galley, count)
    }
  }
}

spec fn Depths.are_for(self, batch: Batch, padding: Padding) -> Bool {
  batch.row_count <= min(@feet.size, min(@tops.size, @sections.size))
    and (every row in 0..batch.row_count {
      are_measures(@feet[row], @tops[row], @sections[row], batch.galleys, padding, row + 1)
    })
    and every lane, galley in batch.galleys {
      if galley.is_statement() {
        @least_room[lane] == saturated(galley.least_room(padding))
          and @least_room[lane] <= @room_for_all
      }
    }
}

// The variables of the loop in `measure`, and one lane's share of them.
spec data Measures { foot: Lanes, section: Lanes, heading: Lanes, at_top: Lanes, tallest: Lanes }
spec data Measure { foot: Int, section: Int, heading: Int, at_top: Int, tallest: Int }

spec fn Measures.lane(self, lane: Lane) -> Measure {
  Measure {
    foot: @foot[lane],
    section: @section[lane],
    heading: @heading[lane],
    at_top: @at_top[lane],
    tallest: @tallest[lane],
  }
}

spec fn Measure.is_for(self, galley: Galley, padding: Padding, count: Int) -> Bool {
  @foot == wrapped(galley.depth(padding, 0, count))
    and @section == sections_in(galley, count)
    and (count == 0 or @heading == galley.heading(count) + padding)
    and @at_top == saturated(galley.at_top(padding, count))
    and @tallest == saturated(galley.most_at_top(padding, count))
}

spec fn Measures.are_for(self, by_lane: [Galley], padding: Padding, count: Int) -> Bool {
  by_lane.size == lane_count and every lane, galley in by_lane {
    if galley.is_statement() { @lane(lane).is_for(galley, padding, count) }
  }
}

// Says that one row takes a lane from `was` to this, as `measure` does.
spec fn Measure.follows(
  self,
  was: Measure,
  next: RowOfLanes,
  lane: Lane,
  padding: Padding,
) -> Bool {
  (is_heading, may_resume) = (has_bit32(next.is_heading, lane), has_bit32(next.may_resume, lane))
  padded = if has_bit32(next.is_present, lane) { wrapped(next.height[lane] + padding) } else { 0 }
  leading = if may_resume { wrapped(padded + was.heading) } else { padded }
  @at_top == (if is_heading or may_resume { leading } else { saturated(was.at_top + padded) })
    and @heading == (if is_heading { padded } else { was.heading })
    and @section == wrapped(was.section + Int(is_heading))
    and @tallest == max(was.tallest, @at_top)
    and @foot == wrapped(was.foot + padded)
}

spec fn Measures.are_part_way(
  self,
  was: Measures,
  next: RowOfLanes,
  padding: Padding,
  done: Int,
) -> Bool {
  every lane in 0..lane_count {
    if lane < done {
      @lane(lane).follows(was.lane(lane), next, lane, padding)
    } else {
      @lane(lane) == was.lane(lane)
    }
  }
}

proof fn row_is_measured(
  batch: Batch,
  padding: Padding,
  row: Int,
  next: RowOfLanes,
  was: Measures,
  now: Measures,
  top: Lanes,
) {
  require 0 <= row < batch.window_rows, next.is_row(batch.galleys, row)
  require was.are_for(batch.galleys, padding, row), now.are_part_way(was, next, padding, lane_count)
  require every lane in 0..lane_count { top[lane] == now.foot[lane] -% now.at_top[lane] }

  claim now.are_for(batch.galleys, padding, row + 1)
  claim are_measures(now.foot, top, now.section, batch.galleys, padding, row + 1)
}
