// What a lane's numbers mean on the way down a statement, and why each row keeps them right.
part of forward

// One lane's share of a Progress, under one geometry.
spec data LaneState { headroom: Int, least_headroom: Int, at_top: Int, heading: Int }

spec fn Progress.lane(self, member: GroupIndex, lane: Lane) -> LaneState {
  LaneState {
    headroom: @headroom[member][lane],
    least_headroom: @least_headroom[member][lane],
    at_top: @at_top[member][lane],
    heading: @heading[lane],
  }
}

spec fn headroom_after(galley: Galley, geometry: Geometry, count: Int) -> Int {
  max(galley.reach(geometry, count) - galley.foot(geometry, count) + 1, 0)
}

spec fn LaneState.has_placed(self, galley: Galley, geometry: Geometry, count: Int) -> Bool {
  @heading == galley.heading(count)
    and (@least_headroom > 0) == galley.fits(geometry, count)
    and (@least_headroom <= 0 or @headroom == headroom_after(galley, geometry, count))
    and (count > galley.rows.size
      or @at_top == min(galley.at_top(geometry.row_padding, count), 0xffff))
}

spec fn Progress.has_placed(self, group: Group, by_lane: [Galley], count: Int) -> Bool {
  by_lane.size == lane_count and every member in 0..group_size {
    every lane in 0..lane_count {
      not by_lane[lane].is_statement()
        or @lane(member, lane).has_placed(by_lane[lane], group.members[member], count)
    }
  }
}

// Says that this many pages are opened between two rows, for each statement that fits so far.
spec fn are_breaks(breaks: ByMember, group: Group, by_lane: [Galley], from: Int, to: Int) -> Bool {
  by_lane.size == lane_count and every member in 0..group_size {
    every lane in 0..lane_count {
      (galley, geometry) = (by_lane[lane], group.members[member])
      not (galley.is_statement() and galley.fits(geometry, to))
        or breaks[member][lane] == galley.pages(geometry, to) - galley.pages(geometry, from)
    }
  }
}

spec fn Progress.is_ready_for(self, group: Group, by_lane: [Galley], row: Int) -> Bool {
  if row == 0 { self == group.start() } else { @has_placed(group, by_lane, row) }
}

spec fn are_counts_so_far(
  counts: [u32; lane_count],
  by_lane: [Galley],
  geometry: Geometry,
  count: Int,
) -> Bool {
  by_lane.size == lane_count and every lane in 0..lane_count {
    not by_lane[lane].is_statement() or counts[lane] == by_lane[lane].count_so_far(geometry, count)
  }
}

proof fn lanes_have_finished(batch: Batch) {
  require batch.has_lane_sets()

  claim every lane in 0..lane_count {
    every geometry: Geometry {
      galley = batch.galleys[lane]
      not galley.is_statement()
        or galley.page_count(geometry) == galley.count_so_far(geometry, batch.row_count)
    }
  } by {
    if batch.galleys[lane].is_statement() {
      galleys.waiting_changes_nothing(batch.galleys[lane], geometry, batch.row_count)
    }
  }
}

proof fn first_row_is_placed(group: Group, batch: Batch, now: Progress) {
  require batches.are_heights(now.heading, batch.galleys, 0),
    now.least_headroom == group.first_headroom
  require every member in 0..group_size {
    every lane in 0..lane_count {
      at_top = now.heading[lane] + group.padding[member][lane]
      at_top > 0xffff
        or (now.at_top[member][lane] == at_top
          and now.headroom[member][lane] == max(group.first_headroom[member][lane] - at_top, 0))
    }
  }

  claim now.has_placed(group, batch.galleys, 1)
}

// One lane's share of a row, with the padding added to its height, and any gap to what it needs.
spec data LaneRow { is_present: Bool, is_heading: Bool, may_resume: Bool, padded: Int, needed: Int }

spec fn lane_row(next: RowOfLanes, lane: Lane, geometry: Geometry) -> LaneRow {
  (is_present, is_heading) = (has_bit32(next.is_present, lane), has_bit32(next.is_heading, lane))
  padded = if is_present { next.height[lane] + geometry.row_padding } else { 0 }
  needed = padded + if is_present and is_heading { geometry.section_gap } else { 0 }
  LaneRow { is_present, is_heading, may_resume: has_bit32(next.may_resume, lane), padded, needed }
}

spec fn LaneRow.is_row(self, galley: Galley, geometry: Geometry, row: Int) -> Bool {
  @is_present == galley.has_row(row)
    and @is_heading == galley.is_heading(row)
    and @may_resume == galley.may_resume(row)
    and @padded == galley.padded(geometry.row_padding, row)
    and @needed == @padded + if @is_heading { geometry.section_gap } else { 0 }
}

spec fn LaneRow.at_top(self, geometry: Geometry, heading: Int, was: Int) -> Int {
  above = if @may_resume { heading + geometry.row_padding } else { was }
  if @is_heading { @padded } else { above + @padded }
}

// Says that one row takes a lane from one state to the other, as `advance` does.
spec fn is_step(next: LaneRow, geometry: Geometry, was: LaneState, now: LaneState) -> Bool {
  left = was.headroom - next.needed
  (not next.is_present or now.at_top == min(next.at_top(geometry, now.heading, was.at_top), 0xffff))
    and now.headroom
      == (if left > 0 { left } else { max(geometry.later_pages + 1 - now.at_top, 0) })
    and now.least_headroom == min(was.least_headroom, now.headroom)
}

// Says that the lanes before this one have taken the step, and that the others haven't yet.
spec fn Progress.is_part_way(
  self,
  was: Progress,
  group: Group,
  next: RowOfLanes,
  members_done: Int,
  lanes_done: Int,
) -> Bool {
  every member in 0..group_size {
    every lane in 0..lane_count {
      (geometry, so_far) = (group.members[member], was.breaks[member][lane])
      row = lane_row(next, lane, geometry)
      if member < members_done or (member == members_done and lane < lanes_done) {
        is_step(row, geometry, was.lane(member, lane), @lane(member, lane))
          and @breaks[member][lane]
            == if was.headroom[member][lane] <= row.needed { so_far +% 1 } else { so_far }
      } else {
        @headroom[member][lane] == was.headroom[member][lane]
          and @least_headroom[member][lane] == was.least_headroom[member][lane]
          and @at_top[member][lane] == was.at_top[member][lane]
          and @breaks[member][lane] == so_far
      }
    }
  }
}

spec fn notes_headings(next: RowOfLanes, was: Lanes, now: Lanes) -> Bool {
  every lane in 0..lane_count {
    now[lane] == if has_bit32(next.is_heading, lane) { next.height[lane] } else { was[lane] }
  }
}

proof fn row_is_placed(
  group: Group,
  batch: Batch,
  row: Int,
  next: RowOfLanes,
  was: Progress,
  now: Progress,
) {
  spec start = batch.window_start

  require 1 <= row, start <= row < start + batch.window_rows, next.is_row(batch.galleys, row)
  require was.has_placed(group, batch.galleys, row)
  require are_breaks(was.breaks, group, batch.galleys, start, row)
  require notes_headings(next, was.heading, now.heading),
    now.is_part_way(was, group, next, group_size, 0)

  claim now.has_placed(group, batch.galleys, row + 1)
  claim are_breaks(now.breaks, group, batch.galleys, start, row + 1)

  prove every member, geometry in group.members {
    every lane, galley in batch.galleys {
      if galley.is_statement() {
        now.lane(member, lane).has_placed(galley, geometry, row + 1)
          and (not galley.fits(geometry, row + 1)
            or now.breaks[member][lane]
              == galley.pages(geometry, row + 1) - galley.pages(geometry, start))
      }
    }
  } by {
    galleys.one_page_a_row(galley, geometry, start, row)
  }
}
