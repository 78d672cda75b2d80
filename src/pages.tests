import ./reader_model
import ./samples

// Draws a statement's pages, such as "H e e / e T".
fn drawn(sections: Str, geometry: Geometry, rules: Rules = Rules {}) -> Text? {
  pages = try paginate(reader_model.parse("id | {sections}\n", [])[0], rules, geometry)
  pages.map(page => page.map(row => letter(row.kind)).join(" ")).join(" / ")
}

table letter(kind: RowKind) -> Str {
  :heading  => "H"
  :entry(_) => "e"
  :total    => "T"
}

const ten = Geometry { first_page: 10, later_pages: 10 }

test "a page can be exactly full" {
  expect drawn("2: 4 4", ten) == "H e e"
  expect drawn("2: 4 5", ten) == "H e / e"
}

test "a repeated heading takes room" { expect drawn("4: 3 3 3 3 3", ten) == "H e e / e e / e" }

test "a heading moves with its first entries" {
  expect drawn("2: 5 | 2: 2", ten) == "H e / H e"
  expect drawn("2: 4 | 2: 2 2", ten) == "H e H e / e"
  expect drawn("2: 4 | 2: 2 2", ten, Rules { keep_with_heading: 2 }) == "H e / H e e"
}

test "a total takes its last entries with it" {
  expect drawn("2: 2 2 2 2 = 2", ten) == "H e e e / e T"
  expect drawn("2: 2 2 2 2 = 2", ten, Rules { keep_with_total: 3 }) == "H e / e e e T"
  expect drawn("2: 5 | 2: = 2", ten) == "H e / H T"
}

test "padding is added to every row, and a gap only between sections" {
  expect drawn("1: 3 3 3 3 1", Geometry { ..ten, row_padding: 1 }) == "H e e / e e / e"
  expect drawn("1: 1 | 1: 1 | 5: 5", Geometry { ..ten, section_gap: 6 }) == "H e H e / H e"
  expect drawn("1: 1 | 1: 1", Geometry { ..ten, section_gap: 7 }) == "H e / H e"
}

test "a first page that's too short is left as a cover" {
  expect drawn("2: 4", Geometry { ..ten, first_page: 5 }) == " / H e"
}

test "rows that fit on no page are refused" {
  expect drawn("2: 1 9", ten) is none
  expect drawn("2: 1 5 = 4", ten) is none
  expect drawn("2: 1 9", Geometry { ..ten, first_page: 12 }) == "H e e"
}

// The model finds the fewest pages by trying every break. A spot is a section and a position in
// it, where 0 is the heading and the entries count from 1.
data Spot { section: Size, position: Size, height: Int }

fn spots_of(statement: Statement) -> List<Spot> {
  var spots = List<Spot>()
  for index, section in statement.sections {
    var heights: List<Height> = [section.heading]
    heights.extend(section.entries)
    if section.total is some(total) { heights.push(total) }
    for position, height in heights { spots.push(Spot { section: index, position, height }) }
  }

  spots
}

fn is_legal_page(
  page: [Spot],
  statement: Statement,
  rules: Rules,
  geometry: Geometry,
  room: Int,
) -> Bool {
  top = page.first() else return true
  section = statement.sections[top.section]
  gaps = page[page.size - 1].section - top.section
  height = page.sum(spot => spot.height + geometry.row_padding) + gaps * geometry.section_gap
  if top.position == 0 { return height <= room }

  entries_before = top.position - 1
  entries_before >= rules.keep_with_heading
    and (section.total is none or section.entries.size - entries_before >= rules.keep_with_total)
    and height + section.heading + geometry.row_padding <= room
}

fn fewest_pages(statement: Statement, rules: Rules, geometry: Geometry) -> Int? {
  spots = spots_of(statement)
  var fewest = List<Int?>()
  for end in 0..=spots.size {
    var counts = List<Int>()
    if is_legal_page(spots[..end], statement, rules, geometry, geometry.first_page) {
      counts.push(1)
    }

    for start, before in fewest {
      if before is some(count)
          and is_legal_page(spots[start..end], statement, rules, geometry, geometry.later_pages) {
        counts.push(count + 1)
      }
    }

    fewest.push(counts.min())
  }

  fewest[spots.size]
}

test "every page is legal, and no legal pagination is shorter" (_run: u16) {
  statement = samples.any_statement(7)
  (rules, geometry) = (samples.any_rules(), samples.any_geometry())
  found = paginate(statement, rules, geometry)
  expect found?.size == fewest_pages(statement, rules, geometry)

  pages = found else return
  spots = spots_of(statement)
  var start = 0
  for index, page in pages {
    room = if index == 0 { geometry.first_page } else { geometry.later_pages }
    expect is_legal_page(spots[start..start + page.size], statement, rules, geometry, room)
    start += page.size
  }

  expect start == spots.size
}
