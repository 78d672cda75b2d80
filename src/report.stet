// What the commands print.
import unicode
import ./comparison { Comparison }
import ./envelopes { Amount, Money }
import ./job as jobs { Job, Layout, Mix }
import ./mailing as mailings { Mailing }
import ./mix_summary { Summary }
import ./pages { Page, Row }
import ./supplies { Supplies }
import ./totals { Totals }

pub const unprintable = "rows that must stay together don't fit on a page"
const unmailable = "no envelope can carry one sheet and the notices"
pub const unsendable = "the mix has no layout for"

const cent: Money = 0.01

// Describes the rows that one section has on one page.
fn describe_run(rows: [Row]) -> Text {
  var parts: List<Text> = [if rows[0].kind is :heading { "heading" } else { "heading again" }]
  numbers = rows.filter_map(row => if row.kind is :entry(at) { at + 1 } else { none })
  match numbers {
    [] => {}
    [only] => parts.push("entry {only}")
    [first, ..] => parts.push("entries {first}-{numbers[numbers.size - 1]}")
  }

  if rows[rows.size - 1].kind is :total { parts.push("total") }
  "section {rows[0].section + 1}: {parts.join(", ")}"
}

pub fn page_breaks(id: Str, layout: Layout, laid_out: [Page]) -> Text {
  var lines = List<List<Text>>()
  for index, page in laid_out {
    label = "page {index + 1}"
    fill = "{pages.height_of(page, layout.geometry)} of {layout.geometry.room_on(index)}"
    if page.is_empty() { lines.push([label, fill, "no rows"]) }
    for at, run in page.chunks_by(row => row.section) {
      lines.push(
        if at == 0 { [label, fill, describe_run(run)] } else { ["", "", describe_run(run)] }
      )
    }
  }

  "{id} under {layout.name}\n{unicode.format_table(lines, [:left, :right, :left])}"
}

fn amount(sum: Amount) -> Text {
  cents = i128(sum).div_round(cent.units, :half_up) else never
  sign = if cents < 0 { "-" } else { "" }
  "{sign}{cents.abs() / 100}.{Int(cents.abs() % 100).zero_pad(2)}".with_commas()
}

const cost_headings: List<Text> = [
  "pages", "sheets", "envelopes", "materials", "postage", "cost", "saving",
]

fn cost_cells(totals: Totals, saving: Str) -> List<Text> {
  [
    totals.pages.with_commas(),
    totals.sheets.with_commas(),
    totals.envelopes.with_commas(),
    amount(totals.materials),
    amount(totals.postage),
    amount(totals.cost()),
    saving,
  ]
}

// Each line has a name and then figures.
fn figure_table(lines: [List<Text>]) -> Text {
  unicode.format_table(lines, List.filled_by(lines[0].size, at => if at == 0 {
    :left
  } else {
    :right
  }))
}

// The first layout is the one to beat, if it can be used.
fn layout_table(job: Job, totals: [Totals], shown: [Size]) -> Text {
  var lines: List<List<Text>> = [["layout"] + cost_headings]
  for index in shown {
    each = totals[index]
    saving = if totals[0].is_usable() { amount(totals[0].cost() - each.cost()) } else { "-" }
    lines.push([job.layouts[index].name] + cost_cells(each, saving))
  }

  figure_table(lines)
}

fn title(statement_count: Int, layout_count: Int) -> Text {
  statements = statement_count.with_noun("statement", "statements")
  "{statements} under {layout_count.with_noun("layout", "layouts")}\n"
}

// This follows the first of so many ids.
fn and_others(count: Int) -> Text {
  if count > 1 { " and {(count - 1).with_commas()} more" } else { "" }
}

pub fn why_ruled_out(layout: Layout, totals: Totals, mailing: Mailing) -> Text {
  claim Mailing.id_at.calls.size <= 2

  var reasons = List<Text>()
  for (reason, rejects) in [(unprintable, totals.unprintable), (unmailable, totals.unmailable)] {
    first = rejects.first else continue
    reasons.push("{reason}, in {mailing.id_at(first)}{and_others(rejects.count)}")
  }

  "{layout.name}: {reasons.join("; ")}"
}

fn supply_table(job: Job, needed: Supplies) -> Text {
  var lines = List<List<Text>>()
  for kind, envelope in job.envelopes {
    lines.push(["  envelope", envelope.name, needed.envelopes[kind].with_commas()])
  }

  for kind, insert in job.inserts {
    lines.push(["  {insert.kind.name}", insert.name, needed.inserts[kind].with_commas()])
  }

  unicode.format_table(lines, [:left, :left, :right])
}

fn left_out(count: Size, top: Size) -> Text {
  if count > top { "... and {(count - top).with_commas()} more\n" } else { "" }
}

// Lists up to `top` of the usable layouts, and as many of the others.
pub fn compared(job: Job, mailing: Mailing, found: Comparison, top: Size) -> Text {
  // It only goes back to the mailing for what it prints, which is up to two ids for each layout.
  claim Mailing.id_at.calls.size <= 2 * top

  totals = found.totals
  var parts: List<Text> = [title(found.statements, job.layouts.size)]
  ranked = comparison.ranking(totals)
  if ranked.first() is some(best) {
    parts.push(layout_table(job, totals, ranked.first_items(top)) + left_out(ranked.size, top))
    parts.push("Best: {job.layouts[best].name}\n{supply_table(job, found.supplies)}")
  }

  ruled_out =
    List.filled_by(totals.size, index => index).filter(index => not totals[index].is_usable())
  if ruled_out.size > 0 {
    var reasons = "Ruled out:\n"
    for shown, index in ruled_out.first_items(top) {
      invariant Mailing.id_at.calls.size <= 2 * shown

      reasons.add("  {why_ruled_out(job.layouts[index], totals[index], mailing)}\n")
    }

    parts.push(reasons + left_out(ruled_out.size, top))
  }

  parts.join("\n")
}

fn mix_line(name: Str, row: mix_summary.Row) -> List<Text> {
  counts: List<Text> = [name, row.statements.with_commas(), row.rescued.with_commas()]
  counts + cost_cells(row.totals, amount(row.saving))
}

// If some statements can't be sent, this ends with the heading for their ids.
pub fn mixed(job: Job, mix: Mix, found: Summary) -> Text {
  total = found.total()
  var lines: List<List<Text>> = [["layout", "statements", "rescued"] + cost_headings]
  for at, member in mix { lines.push(mix_line(member.layout.name, found.rows[at])) }
  lines.push(mix_line("total", total))

  var parts: List<Text> = [
    title(total.statements + found.unsent.size, mix.size),
    figure_table(lines),
    "Supplies:\n{supply_table(job, found.supplies)}",
  ]
  if found.unsent.size > 0 { parts.push("Can't be sent:\n") }
  parts.join("\n")
}

pub fn indented(text: Str) -> Text { text.lines().map(line => "  {line}\n").join("") }

// Takes the positions of the statements that can't be sent, in order.
pub fn why_unsent(unsent: [Size], mailing: Mailing) -> Text {
  "{unsendable} {mailing.id_at(unsent[0])}{and_others(unsent.size)}"
}
