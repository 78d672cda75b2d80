import sim
import ./heights { margin, spare_rows }
import ./pages { Rules, max_kept_entries, max_padding, max_room }
import ./pool { Pools }
import ./samples
import ./scanner { Chunk, Line, Scan }
import ./statements { Height, Statement }

const small_window = 2 * lane_count

fn expect_plain_counts(all: [Statement], rules: Rules, geometries: [Geometry]) {
  plain = all.map(
    statement => geometries.map(
      geometry => Int(pages.paginate(statement, rules, geometry)?.size else page_counts.unprintable)
    )
  )
  expect counted(all, Batch(rules), geometries) == plain
  expect counted(all, Batch(rules, small_window), geometries) == plain
}

fn counted(all: [Statement], take batch: Batch, geometries: [Geometry]) -> List<List<Int>> {
  paginator = Paginator(geometries)
  var pools = Pools.new<Int>(batch), found = List.filled(all.size, List<Int>())
  var rows = List<u16>(), lines = List<Line>()
  for statement in all {
    first_row = rows.size
    rows.append(samples.flat(statement).rows)
    lines.push(Line { start: 0, id_start: 0, id_end: 0, tag_set: 0, first_row, end_row: rows.size })
  }

  rows.grow_by(spare_rows, 0xffff)
  text = List.filled(2 * margin, u8(0))
  chunk = Chunk { text, start: margin, end: margin, position: 0 }
  pools.add(
    Scan { chunk, lines, rows, tag_sets: [] },
    List.filled_by(lines.size, at => at),
    paginator,
    (labels, counts) => note(edit found, paginator, labels, counts),
  )
  pools.finish(paginator, (labels, counts) => note(edit found, paginator, labels, counts))
  found
}

fn note(edit found: [List<Int>], paginator: Paginator, labels: [Int], counts: PageCounts) {
  for place in paginator.places {
    by_lane = counts.at(place)
    for lane, at in labels { found[at].push(by_lane[lane]) }
  }
}

test "page counts match the plain paginator's" (_run: u16) {
  batch = List.filled_by(Sim.below(lane_count + 1), _ => samples.any_statement(7))
  geometries = List.filled_by(Sim.below(12), _ => samples.any_geometry())
  expect_plain_counts(batch, samples.any_rules(), geometries)
}

test "they match for heights and rules at the ends of their ranges" (
  statement: Statement,
  rules: Rules,
  geometries: List<Geometry>,
) {
  expect_plain_counts([statement], rules, geometries)
}

fn uniform(height: Height, entries: Size, total: Height?) -> Statement {
  section = statements.Section { heading: height, entries: List.filled(entries, height), total }
  Statement { id: "uniform", sections: [section, section] }
}

test "they match where sections and statements end around the edge of a window" {
  shortest = each(small_window / 2, small_window) - lane_count / 2
  total: Height? = each(none, 3)
  batch = List.filled_by(lane_count, lane => uniform(2, shortest + lane, total))
  geometries =
    [7, 9, 31].map(room => Geometry { first_page: 5, later_pages: u16(room), section_gap: 1 })
  expect_plain_counts(batch, Rules {}, geometries)
}

test "they match where a lane's sums saturate" {
  height: Height = each(1, 463, 464, 598, 599, 21_846, 30_000)
  batch = [1, 2, 39, 40].map(entries => uniform(height, entries, height))
  tallest = Geometry { first_page: max_room, later_pages: max_room }
  expect_plain_counts(
    batch + [uniform(height, 1, none)],
    Rules { keep_with_heading: max_kept_entries, keep_with_total: max_kept_entries },
    [
      tallest,
      Geometry { ..tallest, row_padding: max_padding },
      Geometry { ..tallest, section_gap: max_room },
    ],
  )
}

test "a statement can have more pages than a lane can count" {
  expect_plain_counts([uniform(1, 33_000, none)], Rules {}, [
    Geometry { first_page: 2, later_pages: 2 },
  ])
}

test "they match for families of geometries, which are counted backward" (_run: u16) {
  batch = List.filled_by(1 + Sim.below(4), _ => samples.any_statement(sim.one_of([3, 12])))
  families = List.filled_by(1 + Sim.below(3), _ => samples.any_family(18))
  expect_plain_counts(batch, samples.any_rules(), families.flatten())
}

test "they match where a family's depths wrap" (_run: u16) {
  gap = sim.one_of([0, 700, 12_000])
  most = 32_767 - gap
  base = Geometry {
    first_page: 0,
    later_pages: 0,
    row_padding: u16(sim.one_of([0, 1000])),
    section_gap: u16(gap),
  }

  geometries =
    samples.family(base, [sim.one_of([0, most - 2]), most - 1, most], [most - 1, most, most + 1])
  expect geometries.count(backward.can_count) == 5

  unit = u16(sim.one_of([300, 1500, 3276, 6000]))
  batch = List.filled_by(1 + Sim.below(6), _ => {
    var statement = samples.any_statement(12)
    for edit section in statement.sections {
      section.heading *= sim.one_of([1, unit])
      section.entries = section.entries.map(entry => Height(entry * unit))
    }

    statement
  })

  expect_plain_counts(batch, sim.one_of([Rules {}, samples.any_rules()]), geometries)
}

test "a pool that fills is paginated, and used again" {
  kinds = List.filled_by(7, entries => uniform(2, entries, 3))
  geometry = Geometry { first_page: 5, later_pages: 9 }
  plain = counted(kinds, Batch(Rules {}), [geometry])
  expect counted(kinds.repeat(330), Batch(Rules {}), [geometry]) == plain.repeat(330)
}
