import sim
import ./samples

fn expect_plain_counts(batch: [Statement], rules: Rules, geometries: [Geometry]) {
  var borrowed = List<read Statement>()
  for statement in batch { borrowed.push(statement) }
  found = Paginator(rules, geometries).count_pages(borrowed)

  expect found.size == geometries.size
  for index, geometry in geometries {
    var plain = [unprintable; lane_count]
    for lane, statement in batch {
      if pages.paginate(statement, rules, geometry) is some(laid_out) {
        plain[lane] = u32(laid_out.size)
      }
    }

    expect found[index] == plain
  }
}

test "page counts match the plain paginator's" (_run: u16) {
  batch = List.filled_by(Sim.below(lane_count + 1), _ => samples.any_statement(7))
  geometries = List.filled_by(Sim.below(12), _ => samples.any_geometry())
  expect_plain_counts(batch, samples.any_rules(), geometries)
}

test "they match for heights and rules at the ends of their ranges" (
  statement: Statement,
  rules: Rules,
  geometries: List<Geometry>,
) {
  expect_plain_counts([statement], rules, geometries)
}

fn uniform(height: Height, entries: Size, total: Height?) -> Statement {
  section = statements.Section { heading: height, entries: List.filled(entries, height), total }
  Statement { id: "uniform", sections: [section, section] }
}

test "they match where sections and statements end around the edge of a tile" {
  shortest = each(tile_steps / 2, tile_steps) - lane_count / 2
  total: Height? = each(none, 3)
  batch = List.filled_by(lane_count, lane => uniform(2, shortest + lane, total))
  geometries =
    [7, 9, 31].map(room => Geometry { first_page: 5, later_pages: u16(room), section_gap: 1 })
  expect_plain_counts(batch, Rules {}, geometries)
}

test "they match where a lane's sums saturate" {
  height: Height = each(1, 463, 464, 598, 599, 21_846, 30_000)
  batch = [1, 2, 39, 40].map(entries => uniform(height, entries, height))
  tallest = Geometry { first_page: max_room, later_pages: max_room }
  expect_plain_counts(
    batch + [uniform(height, 1, none)],
    Rules { keep_with_heading: max_kept_entries, keep_with_total: max_kept_entries },
    [
      tallest,
      Geometry { ..tallest, row_padding: max_padding },
      Geometry { ..tallest, section_gap: max_room },
    ],
  )
}

test "a statement can have more pages than a lane can count" {
  expect_plain_counts([uniform(1, 33_000, none)], Rules {}, [
    Geometry { first_page: 2, later_pages: 2 },
  ])
}
