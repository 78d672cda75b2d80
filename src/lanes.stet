// The fast paginator, which only counts pages. Each 16-bit SIMD lane has one statement, and all the
// lanes move down their statements together, a row at a time. Rows that the rules keep together
// are taken in one step, so a lane never has to go back.
import ./pages { Geometry, Padding, Rules, max_kept_entries, max_padding, max_room }
import ./statements { Height, Statement }

pub const lane_count = 32

// Each step depends on the one before, so it takes several geometries to keep a processor busy.
const group_size = 4

// A tile of this many steps is 30 KB, which stays in the first-level cache for every geometry.
const tile_steps = 96

// Heights are added with saturation. That's exact, because a sum that saturates fits on no page.
const too_tall = u16.max_value()

claim max_room < too_tall

// The padding of a step never wraps. Its most rows are a heading and a total, with their entries.
claim (2 + 2 * max_kept_entries) * max_padding <= u16.max_value()

type Lane = Int where 0 <= it < lane_count
type Lanes = [u16; lane_count]

// Each lane's number of pages, or `unprintable`.
pub type PageCounts = [u32; lane_count]

// The count of a statement that can't be laid out within the rules, and of a lane that has none.
pub const unprintable: u32 = 0

// What each lane places next. A lane that has finished has zeros, which fit anywhere.
data Step {
  height: Lanes = [0; lane_count],
  rows: Lanes = [0; lane_count],
  gap_mask: Lanes = [0; lane_count],  // This is all ones if a section gap goes above the step.

  // These apply if the step begins a page, where it's always under its section's heading.
  height_at_top: Lanes = [0; lane_count],
  rows_at_top: Lanes = [0; lane_count],
}

// `height` and `rows` leave out the heading.
inline fn Step.set(edit self, lane: Lane, heading: Height, height: Int, rows: Int) {
  @height[lane] = u16(min(height, too_tall))
  @rows[lane] = u16(rows)
  @height_at_top[lane] = u16(min(height + heading, too_tall))
  @rows_at_top[lane] = u16(rows + 1)
}

// A section's first step has the heading wherever it falls.
inline fn Step.begin_section(edit self, lane: Lane, section: Size) {
  @height[lane] = @height_at_top[lane]
  @rows[lane] = @rows_at_top[lane]
  @gap_mask[lane] = if section > 0 { 0xffff } else { 0 }
}

// How far a statement has been loaded.
data Cursor { section: Size = 0, entry: Size = 0 }

// Writes a statement's next steps down one lane of a blank tile, and returns how many there were.
fn load_lane(
  edit tile: [Step],
  lane: Lane,
  statement: Statement,
  edit cursor: Cursor,
  rules: Rules,
) -> Size {
  var filled: Size = 0
  while filled < tile.size and statement.sections.get(cursor.section) is some(section) {
    entries = section.entries
    start = cursor.entry

    // A page can begin at any entry from `keep_with_heading` up to this one.
    last_break = entries.size - if section.total is none { 1 } else { rules.keep_with_total }

    if start == 0 and rules.keep_with_heading <= last_break {
      opening = entries[..rules.keep_with_heading]
      tile[filled].set(lane, section.heading, opening.sum(entry => Int(entry)), opening.size)
      tile[filled].begin_section(lane, cursor.section)
      filled += 1
      cursor.entry = opening.size
    } else if 0 < start < last_break {
      count = min(last_break - start, tile.size - filled)
      for at, entry in entries[start..start + count] {
        tile[filled + at].set(lane, section.heading, entry, 1)
      }

      filled += count
      cursor.entry += count
    } else {
      closing = entries[start..]
      height = closing.sum(entry => Int(entry)) + (section.total.map(total => Int(total)) else 0)
      rows = closing.size + Int(section.total is not none)
      tile[filled].set(lane, section.heading, height, rows)
      if start == 0 { tile[filled].begin_section(lane, cursor.section) }
      filled += 1
      cursor = Cursor { section: cursor.section + 1 }
    }
  }

  filled
}

// Geometries that are paginated together. They share a padding, so that it's added just once.
data Group { row_padding: Padding, members: [Geometry; group_size] }

// A page's headroom is the least height that no longer fits, which is one more than its free room.
// So it only reaches 0 when a step doesn't fit.
data Progress {
  headroom: [Lanes; group_size],
  least_headroom: [Lanes; group_size],
  pages: [PageCounts; group_size],
}

fn Group.start(self) -> Progress {
  var headroom = [[u16(0); lane_count]; group_size]
  for member, geometry in @members { headroom[member] = [geometry.first_page + 1; lane_count] }
  Progress { headroom, least_headroom: headroom, pages: [[1; lane_count]; group_size] }
}

simd fn advance(edit progress: Progress, group: Group, steps: [Step]) {
  require steps.size <= tile_steps  // So the count of breaks never wraps.

  var headroom = progress.headroom, least_headroom = progress.least_headroom
  var breaks = [[u16(0); lane_count]; group_size]
  var gaps = [u16(0); group_size], fresh = [u16(0); group_size]
  for member, geometry in group.members {
    gaps[member] = geometry.section_gap
    fresh[member] = geometry.later_pages + 1
  }

  for step in steps {
    var in_place = [u16(0); lane_count], at_top = [u16(0); lane_count]
    for lane in 0..lane_count {
      in_place[lane] = step.height[lane].saturating_add(step.rows[lane] *% group.row_padding)
      at_top[lane] =
        step.height_at_top[lane].saturating_add(step.rows_at_top[lane] *% group.row_padding)
    }

    for member in 0..group_size {
      for lane in 0..lane_count {
        needed = in_place[lane].saturating_add(step.gap_mask[lane] & gaps[member])
        on_this_page = headroom[member][lane].saturating_sub(needed)
        on_next_page = fresh[member].saturating_sub(at_top[lane])
        headroom[member][lane] = if on_this_page == 0 { on_next_page } else { on_this_page }
        least_headroom[member][lane] = min(least_headroom[member][lane], headroom[member][lane])
        so_far = breaks[member][lane]
        breaks[member][lane] = if on_this_page == 0 { so_far +% 1 } else { so_far }
      }
    }
  }

  progress.headroom = headroom
  progress.least_headroom = least_headroom
  for member in 0..group_size {
    for lane in 0..lane_count { progress.pages[member][lane] += u32(breaks[member][lane]) }
  }
}

pub type Paginator {
  rules: Rules,
  groups: List<Group>,
  places: List<(Size, Size)>,  // This has each geometry's group, and its position there.
}

pub fn Paginator.new(rules: Rules, geometries: [Geometry]) -> Paginator {
  var groups = List<Group>(), places = List.filled(geometries.size, (Size(0), Size(0)))
  indexes = List.filled_by(geometries.size, index => index)
  for row_padding, alike in indexes.group_by(index => geometries[index].row_padding) {
    for chosen in alike.chunks(group_size) {
      var members = [geometries[chosen[0]]; group_size]  // A spare place repeats the first.
      for member, index in chosen {
        members[member] = geometries[index]
        places[index] = (groups.size, member)
      }

      groups.push(Group { row_padding, members })
    }
  }

  Paginator { rules, groups, places }
}

// A batch's statements are scattered in memory. Asking for them all at once overlaps the waits.
fn prefetch(batch: [read Statement]) {
  for statement in batch {
    for index in 0..statement.sections.size { statement.sections.prefetch(index) }
  }

  for statement in batch {
    for section in statement.sections { section.entries.prefetch(0) }
  }
}

// Returns the batch's page counts under each geometry. A batch takes as long as its longest
// statement, so it's best if they're all about as long.
pub simd fn Paginator.count_pages(self, batch: [read Statement]) -> List<PageCounts> {
  require batch.size <= lane_count

  prefetch(batch)
  var progress = @groups.map(group => group.start())
  var tile = [Step {}; tile_steps], cursors = [Cursor {}; lane_count]
  loop {
    var filled: Size = 0
    for lane, statement in batch {
      filled = max(filled, load_lane(edit tile, lane, statement, edit cursors[lane], @rules))
    }

    for index, group in @groups { advance(edit progress[index], group, tile[..filled]) }
    if filled < tile_steps { break }
    tile.fill(Step {})
  }

  var is_used = [u16(0); lane_count]
  is_used[..batch.size].fill(0xffff)
  @places.map(((group, member)) => {
    var counts = progress[group].pages[member]
    least_headroom = progress[group].least_headroom[member]
    for lane in 0..lane_count {
      counts[lane] = if (least_headroom[lane] & is_used[lane]) == 0 {
        unprintable
      } else {
        counts[lane]
      }
    }

    counts
  })
}
