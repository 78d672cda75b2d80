// Counts pages under any geometry. Each lane has one statement, and all the lanes move
// down their statements together, a row at a time. A lane always knows how tall a new page would be
// if this row went over, with those that are kept with it, so it never has to go back.
part proofs/forward, proofs/roomy

import ./batch as batches { Batch, Lane, Lanes, RowOfLanes, has, lane_count }
import ./counts as page_counts { unprintable }
import ./galley as galleys { Galley }
import ./pages { Geometry, Rules, max_room }

// Each row depends on the one before, so it takes several geometries to keep a processor busy.
pub const group_size = 4

// Heights are added with saturation. That's exact, because a sum that saturates fits on no page.
claim max_room < u16.max_value()

type GroupIndex = Int where 0 <= it < group_size
type ByMember = [Lanes; group_size]

const zeros: ByMember = [[0; lane_count]; group_size]

// Geometries that are paginated together, with each measure in every lane. A page's headroom is the
// least height that no longer fits, which is one more than its free room. So it only reaches 0 when
// a row doesn't fit.
pub type Group {
  pub readonly members: [Geometry; group_size],
  first_headroom: ByMember,
  later_headroom: ByMember,
  padding: ByMember,
  gap: ByMember,
}
  claim every member, geometry in @members {
    every lane in 0..lane_count {
      @first_headroom[member][lane] == geometry.first_page + 1
        and @later_headroom[member][lane] == geometry.later_pages + 1
        and @padding[member][lane] == geometry.row_padding
        and @gap[member][lane] == geometry.section_gap
    }
  }

inline fn in_every_lane(members: [Geometry; group_size], measure: fn(Geometry) -> u16) -> ByMember {
  var measures = zeros
  for member, geometry in members { measures[member] = [measure(geometry); lane_count] }
  measures
}

fn Group.of(members: [Geometry; group_size]) -> Group {
  claim result.members == members

  Group {
    members,
    first_headroom: in_every_lane(members, geometry => geometry.first_page + 1),
    later_headroom: in_every_lane(members, geometry => geometry.later_pages + 1),
    padding: in_every_lane(members, geometry => geometry.row_padding),
    gap: in_every_lane(members, geometry => geometry.section_gap),
  }
}

pub spec fn are_groups_of(groups: [Group], geometries: [Geometry]) -> Bool {
  groups.size == (geometries.size + group_size - 1) / group_size
    and every at, geometry in geometries {
      groups[at / group_size].members[at % group_size] == geometry
    }
}

// Any spare members repeat the last geometry.
pub fn groups_of(geometries: [Geometry]) -> List<Group> {
  claim are_groups_of(result, geometries)

  List.filled_by(geometries.size.ceil_div(group_size), index => {
    var members = [geometries[0]; group_size]
    for member in 0..group_size {
      members[member] = geometries[min(index * group_size + member, geometries.size - 1)]
    }

    Group.of(members)
  })
}

data Progress {
  headroom: ByMember,
  least_headroom: ByMember,
  at_top: ByMember = zeros,  // This is how full a new page would be.
  breaks: ByMember = zeros,
  heading: Lanes = [0; lane_count],
}

// Places the rows in the batch's window.
inline fn advance(before: Progress, group: Group, batch: Batch) -> Progress {
  proved require batch.has_lane_sets()
    and batch.has_heights()
    and batch.window_start < batch.row_count
  proved require before.is_ready_for(group, batch.galleys, batch.window_start)
  spec window_end = min(batch.window_start + batch.window_rows, batch.row_count)
  claim result.has_placed(group, batch.galleys, window_end)
  claim are_breaks(result.breaks, group, batch.galleys, batch.window_start, window_end)

  var headroom = before.headroom, least_headroom = before.least_headroom
  var at_top = before.at_top, heading = before.heading, breaks = zeros
  var start = batch.window_start
  end = min(start + batch.window_rows, batch.row_count)

  // The first heading has no gap above it. If it doesn't fit, the next row takes it over.
  if start == 0 and end > 0 {
    (heading, start) = (batch.heights[0], 1)
    for member in 0..group_size {
      for lane in 0..lane_count {
        at_top[member][lane] = heading[lane].saturating_add(group.padding[member][lane])
        headroom[member][lane] = headroom[member][lane].saturating_sub(at_top[member][lane])
      }
    }

    proof first_row_is_placed(group, batch, Progress { headroom, least_headroom, at_top, heading })
  }

  (present, headings, resumes) =
    (batch.present[start..end], batch.headings[start..end], batch.resumes[start..end])
  for row, height in batch.heights[start - batch.window_start..end - batch.window_start] {
    // Each lane is where the model is after as many rows.
    invariant Progress { headroom, least_headroom, at_top, heading }.has_placed(
      group,
      batch.galleys,
      start + row,
    )

    (is_present, is_heading, may_resume) = (present[row], headings[row], resumes[row])
    spec earlier = Progress { headroom, least_headroom, at_top, breaks, heading }
    spec next = RowOfLanes { height, is_present, is_heading, may_resume }
    for lane in 0..lane_count {
      heading[lane] = if has(is_heading, lane) { height[lane] } else { heading[lane] }
    }

    for member in 0..group_size {
      for lane in 0..lane_count {
        invariant Progress { headroom, least_headroom, at_top, breaks, heading }.is_part_way(
          earlier, group, next, member, lane,
        )

        padded = height[lane].saturating_add(group.padding[member][lane])
        repeated = heading[lane].saturating_add(group.padding[member][lane])
        above = if has(may_resume, lane) { repeated } else { at_top[member][lane] }
        stacked = above.saturating_add(padded)
        at_top[member][lane] = if has(is_heading, lane) { padded } else { stacked }

        with_gap = padded.saturating_add(group.gap[member][lane])
        needed = if has(is_heading, lane) { with_gap } else { padded }
        on_this_page =
          headroom[member][lane].saturating_sub(if has(is_present, lane) { needed } else { 0 })
        on_next_page = group.later_headroom[member][lane].saturating_sub(at_top[member][lane])
        headroom[member][lane] = if on_this_page == 0 { on_next_page } else { on_this_page }
        least_headroom[member][lane] = min(least_headroom[member][lane], headroom[member][lane])

        // This never wraps, since a window has too few rows.
        so_far = breaks[member][lane]
        breaks[member][lane] = if on_this_page == 0 { so_far +% 1 } else { so_far }
      }
    }

    proof row_is_placed(group, batch, start + row, next, earlier, Progress {
      headroom,
      least_headroom,
      at_top,
      breaks,
      heading,
    })
  }

  Progress { headroom, least_headroom, at_top, breaks, heading }
}

inline fn Group.start(self) -> Progress {
  Progress { headroom: @first_headroom, least_headroom: @first_headroom }
}

// Says that the batch's rows are so short that whatever is kept together fits on a later page, and
// that no sum wraps.
inline fn Group.is_roomy_for(self, batch: Batch) -> Bool {
  claim if result {
    every member in 0..group_size { is_roomy(@members[member], batch.rules, batch.tallest_row) }
  }

  most_kept = 1 + batch.rules.keep_with_heading + batch.rules.keep_with_total
  @members.all(geometry => {
    row = Int(batch.tallest_row) + geometry.row_padding
    most_kept * row <= geometry.later_pages and row + geometry.section_gap <= u16.max_value()
  })
}

// This is `advance` for the usual batch, where it's quicker to add without
// saturation.
inline fn count_roomy(group: Group, batch: Batch) -> ByMember {
  proved require batch.is_all_in_view() and batch.row_count > 0
  proved require every member in 0..group_size {
    is_roomy(group.members[member], batch.rules, batch.tallest_row)
  }

  claim every member in 0..group_size {
    are_page_counts(result[member], batch.galleys, group.members[member])
  }

  var heading = batch.heights[0], at_top = zeros, headroom = zeros
  var pages = [[u16(1); lane_count]; group_size]
  for member in 0..group_size {
    for lane in 0..lane_count {
      at_top[member][lane] = heading[lane] +% group.padding[member][lane]
      headroom[member][lane] =
        group.first_headroom[member][lane].saturating_sub(at_top[member][lane])
    }
  }

  proof first_row_is_placed(group, batch, Progress { ..group.start(), headroom, at_top, heading })
  end = batch.row_count
  (present, headings, resumes) =
    (batch.present[1..end], batch.headings[1..end], batch.resumes[1..end])
  for row, height in batch.heights[1..end] {
    invariant Roomy { headroom, at_top, pages, heading }.has_placed(group, batch.galleys, row + 1)

    (is_present, is_heading, may_resume) = (present[row], headings[row], resumes[row])
    spec earlier = Roomy { headroom, at_top, pages, heading }
    spec next = RowOfLanes { height, is_present, is_heading, may_resume }
    prove next.is_row(batch.galleys, row + 1)
    for lane in 0..lane_count {
      heading[lane] = if has(is_heading, lane) { height[lane] } else { heading[lane] }
    }

    for member in 0..group_size {
      for lane in 0..lane_count {
        invariant Roomy { headroom, at_top, pages, heading }.is_part_way(
          earlier, group, next, member, lane,
        )

        padding = group.padding[member][lane]
        padded = if has(is_present, lane) { height[lane] +% padding } else { 0 }
        above = if has(may_resume, lane) { heading[lane] +% padding } else { at_top[member][lane] }
        at_top[member][lane] = if has(is_heading, lane) { padded } else { above +% padded }

        needed = if has(is_heading, lane) { padded +% group.gap[member][lane] } else { padded }
        (left, so_far) = (headroom[member][lane], pages[member][lane])
        on_next_page = group.later_headroom[member][lane] -% at_top[member][lane]
        headroom[member][lane] = if needed >= left { on_next_page } else { left -% needed }
        pages[member][lane] = if needed >= left { so_far +% 1 } else { so_far }
      }
    }

    proof roomy_row_is_placed(group, batch, row + 1, next, earlier, Roomy {
      headroom,
      at_top,
      pages,
      heading,
    })
  }

  proof lanes_have_finished(batch)
  pages
}

// Says that each lane that has a statement has its number of pages.
pub spec fn are_page_counts(counts: Lanes, by_lane: [Galley], geometry: Geometry) -> Bool {
  by_lane.size == lane_count and every lane in 0..lane_count {
    not by_lane[lane].is_statement() or counts[lane] == by_lane[lane].page_count(geometry)
  }
}

inline fn pages_from(breaks: Lanes, least_headroom: Lanes) -> Lanes {
  claim every lane in 0..lane_count {
    result[lane] == if least_headroom[lane] == 0 { 0 } else { breaks[lane] +% 1 }
  }

  var pages: Lanes = [0; lane_count]
  for lane in 0..lane_count {
    pages[lane] = if least_headroom[lane] == 0 { unprintable } else { breaks[lane] +% 1 }
  }

  pages
}

inline fn count_group(group: Group, batch: Batch) -> ByMember {
  proved require batch.is_all_in_view() and batch.row_count > 0
  claim every member in 0..group_size {
    are_page_counts(result[member], batch.galleys, group.members[member])
  }

  if group.is_roomy_for(batch) { return count_roomy(group, batch) }

  progress = advance(group.start(), group, batch)
  proof lanes_have_finished(batch)
  var counts = zeros
  for member in 0..group_size {
    counts[member] = pages_from(progress.breaks[member], progress.least_headroom[member])
  }

  counts
}

pub simd fn count_one_window(groups: [Group], batch: Batch, edit counts: [Lanes]) {
  proved require batch.is_all_in_view() and batch.row_count > 0
  claim groups.size * group_size <= counts.size and every at in 0..groups.size * group_size {
    are_page_counts(counts[at], batch.galleys, groups[at / group_size].members[at % group_size])
  }

  for index, group in groups {
    counts[index * group_size..index * group_size + group_size].copy_from(count_group(group, batch))
  }
}

inline fn with_breaks(
  pages: [u32; lane_count],
  progress: Progress,
  member: GroupIndex,
) -> [u32; lane_count] {
  claim every lane in 0..lane_count {
    result[lane]
      == if progress.least_headroom[member][lane] == 0 {
        0
      } else {
        pages[lane] + progress.breaks[member][lane]
      }
  }

  (breaks, least_headroom) = (progress.breaks[member], progress.least_headroom[member])
  var sum = [u32(0); lane_count]
  for lane in 0..lane_count {
    sum[lane] = if least_headroom[lane] == 0 { unprintable } else { pages[lane] + breaks[lane] }
  }

  sum
}

pub simd fn count_many_windows(
  geometries: [Geometry],
  edit batch: Batch,
  rows: [u16],
) -> List<[u32; lane_count]> {
  proved require batch.is_from(rows) and batch.has_lane_sets() and batch.row_count > 0
  claim batch.galleys == old batch.galleys and batch.rules == old batch.rules
  claim result.size == geometries.size and every place, geometry in geometries {
    every lane in 0..lane_count {
      galley = batch.galleys[lane]
      not galley.is_statement() or result[place][lane] == galley.page_count(geometry)
    }
  }

  groups = groups_of(geometries)
  var progress = groups.map(group => group.start())
  var counts = List.filled(geometries.size, [u32(1); lane_count])
  var window_start: Size = 0
  spec by_lane = batch.galleys
  while window_start < batch.row_count {
    spec placed = min(window_start, batch.row_count)

    invariant progress.size == groups.size
      and every index, group in groups { progress[index].is_ready_for(group, by_lane, placed) }
    invariant counts.size == geometries.size and every place, geometry in geometries {
      are_counts_so_far(counts[place], by_lane, geometry, placed)
    }

    batch.move_window(rows, window_start)
    spec end = min(window_start + batch.window_rows, batch.row_count)
    for index, group in groups {
      invariant every other in 0..index {
        progress[other].has_placed(groups[other], by_lane, end)
          and are_breaks(progress[other].breaks, groups[other], by_lane, window_start, end)
      }

      progress[index] = advance(progress[index], group, batch)
    }

    for place in 0..geometries.size {
      invariant counts.size == geometries.size and every other, geometry in geometries {
        are_counts_so_far(
          counts[other],
          by_lane,
          geometry,
          if other < place { end } else { window_start },
        )
      }

      prove every galley in by_lane {
        galley.fits(geometries[place], window_start) or not galley.fits(geometries[place], end)
      } by {
        galleys.stays_unfit(galley, geometries[place], window_start, end)
      }

      counts[place] = with_breaks(counts[place], progress[place / group_size], place % group_size)
    }

    window_start += batch.window_rows
  }

  proof lanes_have_finished(batch)
  counts
}
