// Counts pages under any geometry. Each lane has one statement, and all the lanes move
// down their statements together, a row at a time. A lane always knows how tall a new page would be
// if this row went over, with those that are kept with it, so it never has to go back.
import ./batch as batches { Batch, Lanes, has, lane_count }
import ./counts as page_counts { unprintable }
import ./pages { Geometry, max_room }

// Each row depends on the one before, so it takes several geometries to keep a processor busy.
pub const group_size = 4

// Heights are added with saturation. That's exact, because a sum that saturates fits on no page.
claim max_room < u16.max_value()

type ByMember = [Lanes; group_size]

const zeros: ByMember = [[0; lane_count]; group_size]

// Geometries that are paginated together, with each measure in every lane. A page's headroom is the
// least height that no longer fits, which is one more than its free room. So it only reaches 0 when
// a row doesn't fit.
pub type Group {
  first_headroom: ByMember = zeros,
  later_headroom: ByMember = zeros,
  padding: ByMember = zeros,
  gap: ByMember = zeros,

  // These are the tightest of the members' measures.
  least_later_pages: Int = max_room,
  most_padding: Int = 0,
  most_gap: Int = 0,
}

pub fn Group.of(geometries: [Geometry]) -> Group {
  var group = Group {}
  for member in 0..group_size {
    geometry = geometries.get(member) else geometries[0]  // A spare place repeats the first.
    group.first_headroom[member] = [geometry.first_page + 1; lane_count]
    group.later_headroom[member] = [geometry.later_pages + 1; lane_count]
    group.padding[member] = [geometry.row_padding; lane_count]
    group.gap[member] = [geometry.section_gap; lane_count]
    group.least_later_pages = min(group.least_later_pages, geometry.later_pages)
    group.most_padding = max(group.most_padding, geometry.row_padding)
    group.most_gap = max(group.most_gap, geometry.section_gap)
  }

  group
}

data Progress {
  headroom: ByMember,
  least_headroom: ByMember,
  at_top: ByMember = zeros,  // This is how full a new page would be.
  breaks: ByMember = zeros,
  heading: Lanes = [0; lane_count],
}

// Places the rows in the batch's window.
inline fn advance(before: Progress, group: Group, batch: Batch) -> Progress {
  var headroom = before.headroom, least_headroom = before.least_headroom
  var at_top = before.at_top, heading = before.heading, breaks = zeros
  var start = batch.window_start
  end = min(start + batch.window_rows, batch.row_count)

  // The first heading has no gap above it. If it doesn't fit, the next row takes it over.
  if start == 0 and end > 0 {
    (heading, start) = (batch.heights[0], 1)
    for member in 0..group_size {
      for lane in 0..lane_count {
        at_top[member][lane] = heading[lane].saturating_add(group.padding[member][lane])
        headroom[member][lane] = headroom[member][lane].saturating_sub(at_top[member][lane])
      }
    }
  }

  (present, headings, resumes) =
    (batch.present[start..end], batch.headings[start..end], batch.resumes[start..end])
  for row, height in batch.heights[start - batch.window_start..end - batch.window_start] {
    (is_present, is_heading, may_resume) = (present[row], headings[row], resumes[row])
    for lane in 0..lane_count {
      heading[lane] = if has(is_heading, lane) { height[lane] } else { heading[lane] }
    }

    for member in 0..group_size {
      for lane in 0..lane_count {
        padded = height[lane].saturating_add(group.padding[member][lane])
        repeated = heading[lane].saturating_add(group.padding[member][lane])
        above = if has(may_resume, lane) { repeated } else { at_top[member][lane] }
        stacked = above.saturating_add(padded)
        at_top[member][lane] = if has(is_heading, lane) { padded } else { stacked }

        with_gap = padded.saturating_add(group.gap[member][lane])
        needed = if has(is_heading, lane) { with_gap } else { padded }
        on_this_page =
          headroom[member][lane].saturating_sub(if has(is_present, lane) { needed } else { 0 })
        on_next_page = group.later_headroom[member][lane].saturating_sub(at_top[member][lane])
        headroom[member][lane] = if on_this_page == 0 { on_next_page } else { on_this_page }
        least_headroom[member][lane] = min(least_headroom[member][lane], headroom[member][lane])

        // This never wraps, since a window has too few rows.
        so_far = breaks[member][lane]
        breaks[member][lane] = if on_this_page == 0 { so_far +% 1 } else { so_far }
      }
    }
  }

  Progress { headroom, least_headroom, at_top, breaks, heading }
}

inline fn Group.start(self) -> Progress {
  Progress { headroom: @first_headroom, least_headroom: @first_headroom }
}

// Says that the batch's rows are so short that whatever is kept together fits on a later page, and
// that no sum wraps.
inline fn Group.is_roomy_for(self, batch: Batch) -> Bool {
  row = batch.tallest_row + @most_padding
  most_kept = 1 + batch.rules.keep_with_heading + batch.rules.keep_with_total
  most_kept * row <= @least_later_pages and row + @most_gap <= u16.max_value()
}

// This is `advance` for the usual batch, where it's quicker to add without
// saturation.
inline fn count_roomy(group: Group, batch: Batch) -> ByMember {
  var heading = batch.heights[0], at_top = zeros, headroom = zeros
  var pages = [[u16(1); lane_count]; group_size]
  for member in 0..group_size {
    for lane in 0..lane_count {
      at_top[member][lane] = heading[lane] +% group.padding[member][lane]
      headroom[member][lane] =
        group.first_headroom[member][lane].saturating_sub(at_top[member][lane])
    }
  }

  end = batch.row_count
  (present, headings, resumes) =
    (batch.present[1..end], batch.headings[1..end], batch.resumes[1..end])
  for row, height in batch.heights[1..end] {
    (is_present, is_heading, may_resume) = (present[row], headings[row], resumes[row])
    for lane in 0..lane_count {
      heading[lane] = if has(is_heading, lane) { height[lane] } else { heading[lane] }
    }

    for member in 0..group_size {
      for lane in 0..lane_count {
        padding = group.padding[member][lane]
        padded = if has(is_present, lane) { height[lane] +% padding } else { 0 }
        above = if has(may_resume, lane) { heading[lane] +% padding } else { at_top[member][lane] }
        at_top[member][lane] = if has(is_heading, lane) { padded } else { above +% padded }

        needed = if has(is_heading, lane) { padded +% group.gap[member][lane] } else { padded }
        (left, so_far) = (headroom[member][lane], pages[member][lane])
        on_next_page = group.later_headroom[member][lane] -% at_top[member][lane]
        headroom[member][lane] = if needed >= left { on_next_page } else { left -% needed }
        pages[member][lane] = if needed >= left { so_far +% 1 } else { so_far }
      }
    }
  }

  pages
}

pub simd fn count_one_window(groups: [Group], batch: Batch, edit counts: [Lanes]) {
  for index, group in groups {
    edit found = counts[index * group_size..index * group_size + group_size]
    if group.is_roomy_for(batch) {
      found.copy_from(count_roomy(group, batch))
      continue
    }

    progress = advance(group.start(), group, batch)
    for member in 0..group_size {
      for lane in 0..lane_count {
        pages = progress.breaks[member][lane] +% 1
        found[member][lane] = if progress.least_headroom[member][lane] == 0 {
          unprintable
        } else {
          pages
        }
      }
    }
  }
}

pub simd fn count_many_windows(
  geometries: [Geometry],
  edit batch: Batch,
  rows: [u16],
) -> List<[u32; lane_count]> {
  proved require batch.is_from(rows)

  groups = geometries.chunks(group_size).map(Group.of)
  var progress = groups.map(group => group.start())
  var counts = List.filled(geometries.size, [u32(1); lane_count])
  var window_start: Size = 0
  while window_start < batch.row_count {
    batch.move_window(rows, window_start)
    for index, group in groups { progress[index] = advance(progress[index], group, batch) }
    for place, edit pages in counts {
      breaks = progress[place / group_size].breaks[place % group_size]
      least_headroom = progress[place / group_size].least_headroom[place % group_size]
      for lane in 0..lane_count {
        pages[lane] = if least_headroom[lane] == 0 {
          unprintable
        } else {
          pages[lane] + breaks[lane]
        }
      }
    }

    window_start += batch.window_rows
  }

  counts
}
