// What the commands print.
import unicode
import ./job { Layout }
import ./pages { Page, Row }

// Describes the rows that one section has on one page.
fn describe_run(rows: [Row]) -> Text {
  var parts: List<Text> = [if rows[0].kind is :heading { "heading" } else { "heading again" }]
  numbers = rows.filter_map(row => if row.kind is :entry(at) { at + 1 } else { none })
  match numbers {
    [] => {}
    [only] => parts.push("entry {only}")
    [first, ..] => parts.push("entries {first}-{numbers[numbers.size - 1]}")
  }

  if rows[rows.size - 1].kind is :total { parts.push("total") }
  "section {rows[0].section + 1}: {parts.join(", ")}"
}

pub fn page_breaks(id: Str, layout: Layout, laid_out: [Page]) -> Text {
  var lines = List<List<Text>>()
  for index, page in laid_out {
    label = "page {index + 1}"
    fill = "{pages.height_of(page, layout.geometry)} of {layout.geometry.room_on(index)}"
    if page.is_empty() { lines.push([label, fill, "no rows"]) }
    for at, run in page.chunks_by(row => row.section) {
      lines.push(
        if at == 0 { [label, fill, describe_run(run)] } else { ["", "", describe_run(run)] }
      )
    }
  }

  "{id} under {layout.name}\n{unicode.format_table(lines, [:left, :right, :left])}"
}
