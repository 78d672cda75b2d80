import ./mailing { Mailing }
import ./pages { Geometry }
import ./samples

data Label { kind: u32, rows: Size }

fn label_kind(label: Label) -> u32 { label.kind }

// Returns the labels in the order that they're paginated. The statements take turns at three kinds,
// and have this many entries each.
fn grouped(entries: [Int], pool_rows: Size) -> List<Label> {
  notices = samples.tagged_notices(["a", "b", "c"])
  text = List
    .filled_by(entries.size, at => "s +{notices[at % 3].name} | 1:{" 1".repeat(entries[at])}\n")
    .join("")
  paginator = Paginator([Geometry { first_page: 9, later_pages: 9 }])

  // It's one chunk, so that one core has it all.
  Mailing.in_memory(text.bytes, text.size)
    .fold(
      notices,
      () => List<Label>(),
      (edit found, scan) => {
        var pools = Pools.new<Label>(Batch(Rules {}))
        pools.group(Grouping { kind_of: label_kind, rows: pool_rows })
        added = scan.lines.map(line => Label {
          kind: u32(line.tag_set),
          rows: line.end_row - line.first_row,
        })

        pools.add(scan, added, paginator, (labels, _) => found.extend(labels))
        pools.finish(paginator, (labels, _) => found.extend(labels))
      },
      (take found) => found,
    )
    .flatten()
}

test "each kind comes out of a grouped pool together, longest first" {
  entries = List.filled_by(1500, at => 1 + at % 5)
  found = grouped(entries, 1 << 20)
  expect found.size == 1500 and found == found.sorted_by(label => (label.kind, -label.rows))

  // With no extra room, the pool fills once on the way.
  expect grouped(entries, 0).chunks_by(label => label.kind).size == 6
}

test "long statements are only grouped with those of about their length" {
  found = grouped([300, 300, 300, 1100, 1100, 1100, 400, 400, 400], 1 << 20)
  expect found.map(label => label.rows) == [1101, 1101, 1101, 401, 301, 401, 301, 401, 301]
}
