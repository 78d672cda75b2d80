// Why `count_roomy` needs no saturation, and never meets a statement that can't be laid out.
part of forward

spec fn is_roomy(geometry: Geometry, rules: Rules, tallest_row: Int) -> Bool {
  row = tallest_row + geometry.row_padding
  (1 + rules.keep_with_heading + rules.keep_with_total) * row <= geometry.later_pages
    and row + geometry.section_gap <= 0xffff
}

// The variables of its loop.
spec data Roomy { headroom: ByMember, at_top: ByMember, pages: ByMember, heading: Lanes }

spec fn Roomy.lane(self, member: GroupIndex, lane: Lane) -> LaneState {
  LaneState {
    headroom: @headroom[member][lane],
    least_headroom: 1,
    at_top: @at_top[member][lane],
    heading: @heading[lane],
  }
}

spec fn Roomy.has_placed(self, group: Group, by_lane: [Galley], count: Int) -> Bool {
  by_lane.size == lane_count and every member, geometry in group.members {
    every lane, galley in by_lane {
      if galley.is_statement() {
        @lane(member, lane).has_placed(galley, geometry, count)
          and @pages[member][lane] == galley.pages(geometry, count)
      }
    }
  }
}

// This is `is_step`, but says nothing of a sum that wraps.
spec fn is_roomy_step(next: LaneRow, geometry: Geometry, was: LaneState, now: LaneState) -> Bool {
  (at_top, left) = (next.at_top(geometry, now.heading, was.at_top), was.headroom - next.needed)
  (not next.is_present or at_top > 0xffff or now.at_top == at_top)
    and if left > 0 {
      now.headroom == left
    } else {
      now.at_top > geometry.later_pages or now.headroom == geometry.later_pages + 1 - now.at_top
    }
}

spec fn Roomy.is_part_way(
  self,
  was: Roomy,
  group: Group,
  next: RowOfLanes,
  members_done: Int,
  lanes_done: Int,
) -> Bool {
  every member in 0..group_size {
    every lane in 0..lane_count {
      (geometry, so_far) = (group.members[member], was.pages[member][lane])
      row = lane_row(next, lane, geometry)
      if member < members_done or (member == members_done and lane < lanes_done) {
        if row.needed <= 0xffff and (row.is_present or not row.is_heading) {
          is_roomy_step(row, geometry, was.lane(member, lane), @lane(member, lane))
            and @pages[member][lane]
              == if was.headroom[member][lane] <= row.needed { so_far +% 1 } else { so_far }
        } else {
          true
        }
      } else {
        @headroom[member][lane] == was.headroom[member][lane]
          and @at_top[member][lane] == was.at_top[member][lane]
          and @pages[member][lane] == so_far
      }
    }
  }
}

proof fn roomy_lane_keeps_up(
  galley: Galley,
  geometry: Geometry,
  tallest_row: u16,
  row: Int,
  next: LaneRow,
  was: LaneState,
  now: LaneState,
) {
  require galley.is_statement(), row >= 1, next.is_row(galley, geometry, row)
  require galley.has_no_row_over(tallest_row), is_roomy(geometry, galley.rules, tallest_row)
  require was.has_placed(galley, geometry, row), was.least_headroom == 1, now.least_headroom == 1
  require next.needed > 0xffff or is_roomy_step(next, geometry, was, now)
  require now.heading == galley.heading(row + 1)

  claim next.needed <= 0xffff and now.has_placed(galley, geometry, row + 1)
  claim galley.pages(geometry, row + 1)
    == galley.pages(geometry, row) + Int(was.headroom <= next.needed)

  galleys.few_rows_are_kept(galley, geometry.row_padding, tallest_row, row, 0)
}

proof fn roomy_row_is_placed(
  group: Group,
  batch: Batch,
  row: Int,
  next: RowOfLanes,
  was: Roomy,
  now: Roomy,
) {
  require batch.is_all_in_view(), 1 <= row < batch.row_count, next.is_row(batch.galleys, row)
  require every member in 0..group_size {
    is_roomy(group.members[member], batch.rules, batch.tallest_row)
  }

  require was.has_placed(group, batch.galleys, row)
  require notes_headings(next, was.heading, now.heading),
    now.is_part_way(was, group, next, group_size, 0)

  claim now.has_placed(group, batch.galleys, row + 1)

  prove every member, geometry in group.members {
    every lane, galley in batch.galleys {
      if galley.is_statement() {
        now.lane(member, lane).has_placed(galley, geometry, row + 1)
          and now.pages[member][lane] == galley.pages(geometry, row + 1)
      }
    }
  } by {
    roomy_lane_keeps_up(
      galley,
      geometry,
      batch.tallest_row,
      row,
      lane_row(next, lane, geometry),
      was.lane(member, lane),
      now.lane(member, lane),
    )
  }
}
