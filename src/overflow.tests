import ./batch { Batch }
import ./pages { Geometry, Rules }
import ./paginator { Paginator }
import ./samples

data Paginated { class: u32, rows: Size }

// Returns the statements in the order that they're paginated after an overflow. They take turns at
// three classes, and have this many entries each.
fn grouped(entries: [Int], pool_rows: Size) -> List<Paginated> {
  var limit = BinLimit { max_counts: 0, mailing_size: pool_rows * bytes_per_row, core_count: 1 }
  limit.enforce(1, () => {})

  notices = samples.tagged_notices(["a", "b", "c"])
  text = List
    .filled_by(entries.size, at => "s +{notices[at % 3].name} | 1:{" 1".repeat(entries[at])}\n")
    .join("")
  paginator = Paginator([Geometry { first_page: 9, later_pages: 9 }])

  // It's one chunk, so that one core has it all.
  Mailing.in_memory(text.bytes, text.size)
    .fold(
      notices,
      () => List<Label>(),
      (edit found, scan) => {
        var pools = Pools.new<Label>(Batch(Rules {}))
        limit.tune(edit pools, 0)
        added = List.filled_by(entries.size, at => Label {
          position: at,
          tag_set: 0,
          class: u32(scan.lines[at].tag_set),
        })

        pools.add(scan, added, paginator, (labels, _) => found.extend(labels))
        pools.finish(paginator, (labels, _) => found.extend(labels))
      },
      (take found) => found,
    )
    .flatten()
    .map(label => Paginated { class: label.class, rows: 1 + entries[label.position] })
}

test "each class comes out of a grouped pool together, longest first" {
  entries = List.filled_by(1500, at => 1 + at % 5)
  found = grouped(entries, 1 << 20)
  expect found.size == 1500 and found == found.sorted_by(each => (each.class, -each.rows))

  // With no extra room, the pool fills once on the way.
  expect grouped(entries, 0).chunks_by(each => each.class).size == 6
}

test "long statements are only grouped with those of about their length" {
  found = grouped([300, 300, 300, 1100, 1100, 1100, 400, 400, 400], 1 << 20)
  expect found.map(each => each.rows) == [1101, 1101, 1101, 401, 301, 401, 301, 401, 301]
}
