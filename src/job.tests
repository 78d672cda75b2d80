import sim
import tasks
import ./samples { demo_job_text }

test "varied options are tried in every combination" {
  layouts = parse(demo_job_text).layouts
  expect layouts.map(layout => layout.name) == [
    "current",
    "compact,scale=100,row_padding=10",
    "compact,scale=100,row_padding=4",
    "compact,scale=90,row_padding=10",
    "compact,scale=90,row_padding=4",
    "slip",
  ]
  expect layouts[4].geometry
    == Geometry { first_page: 1888, later_pages: 2833, row_padding: 4, section_gap: 50 }
}

test "each option can be varied" {
  options = `"scale": [50], "first_page": [7], "later_pages": [30000], "section_gap": [9], "duplex": [false]`
  layout = parse(demo_job_text.replace(`"scale": [100, 90]`, options)).layouts[1]
  expect layout.geometry
    == Geometry { first_page: 14, later_pages: 60_000, row_padding: 10, section_gap: 9 }
  expect not layout.duplex
}

test "a tagged insert goes only to the statements that name it, and only once" {
  job = parse(demo_job_text)
  for (tags, names) in [
    (List<Size>(), "terms app"),
    (List.filled(2, Size(1)), "terms overdraft app"),
  ] {
    pieces = job.pack(job.layouts[0], tags, 2) else panic("one sheet fits")
    expect pieces[0].contents.inserts.map(insert => insert.name).join(" ") == names
  }
}

fn refusal(from: Str, to: Str) -> Text {
  _ = parse(demo_job_text.replace(from, to)) catch bad { return bad.message }
  "accepted"
}

test "a mistake in the job is refused" {
  expect refusal(`"slip"`, `"current"`) == "more than one layout is named current"
  expect refusal(`"app"`, `"our app"`) == `the insert name "our app" isn't one word`
  expect refusal(`"app"`, `"our\tapp"`) == "the insert name \"our\tapp\" isn't one word"
  expect refusal(`"duplex"`, `"duplx"`).contains("duplx isn't allowed here")
  expect refusal("[100, 90]", "[100, 0]") == `"layouts[1].vary.scale[1]": must be 50 to 200`
  expect refusal("1.7", "0") == `"layouts[2].sheet_grams": must be 0.001 to 1000000`

  not_rising = `"envelopes[0]": each postage band must be heavier than the last, and no cheaper`
  expect refusal("0.85", "0.61") == not_rising
  expect refusal(`"up_to_grams": 50,`, `"up_to_grams": 20,`) == not_rising
}

fn with_limit(value: Str) -> Text { "\"max_inserts\": {value}, \"max_sheets\": 60" }

test "max_inserts is a whole number from 0 to 1,000, or is left out" {
  for limit in [0, 1000] {
    job = parse(demo_job_text.replace(`"max_sheets": 60`, with_limit("{limit}")))
    expect job.envelopes[0].max_inserts is none and job.envelopes[1].max_inserts == limit
  }

  bad = each("-1", "1001", "99999999999999999999", "2.5", `"4"`, "true", "null", "[4]")
  expect refusal(`"max_sheets": 60`, with_limit(bad)).starts_with(`"envelopes[1].max_inserts": `)
}

test "a layout's name can have 200 bytes, before `vary` adds to it" {
  longest = each("n".repeat(200), "é".repeat(100))
  expect refusal("compact", longest) == "accepted"
  expect refusal("compact", "{longest}n") == `"layouts[1].name": can't be over 200 bytes`
}

fn mix_of(house: Str, fallbacks: Str) -> Text {
  "\"mix\": \{ \"house\": \"{house}\", \"fallbacks\": [{fallbacks}] }, \"layouts\""
}

test "a mix names candidates and inserts" {
  fallbacks = """
    \{ "layout": "slip" },
    \{ "layout": "compact,scale=90,row_padding=4", "min_saving": 0.2,
      "not_for": ["loan", "overdraft"] }
    """
  job = parse(demo_job_text.replace(`"layouts"`, mix_of("current", fallbacks)))
  expect job.mix == [
    Member { layout: job.layouts[0] },
    Member { layout: job.layouts[5] },
    Member { layout: job.layouts[4], min_saving: 0.2, not_for: [2, 1] },
  ]
  expect Job { ..job, mix: none } == parse(demo_job_text)
}

test "a mistake in a mix is refused" {
  (house, fallbacks, message) = each(
    ("compact", "", "the mix names an unknown layout, compact"),
    ("current", `{ "layout": "wide" }`, "the mix names an unknown layout, wide"),
    (
      "current",
      `{ "layout": "slip", "not_for": ["lone"] }`,
      "the mix names an unknown insert, lone",
    ),
    (
      "current",
      `{ "layout": "slip", "not_for": ["loan", "app"] }`,
      "the mix's not_for names an insert that goes to everyone, app",
    ),
    ("slip", `{ "layout": "slip" }`, "the mix uses the layout slip more than once"),
    (
      "current",
      `{ "layout": "slip" }, { "layout": "slip" }`,
      "the mix uses the layout slip more than once",
    ),
    (
      "current",
      `{ "layout": "slip", "min_saving": -1 }`,
      `"mix.fallbacks[0].min_saving": must be 0 to 1000000`,
    ),
  )
  expect refusal(`"layouts"`, mix_of(house, fallbacks)) == message
}

fn job_with_fallbacks(count: Size) -> Text {
  fallbacks = List.filled_by(count, at => "\{ \"layout\": \"try0,first_page={51 + at}\" }")
  varied_job([[22, 0, 0, 0, 0, 0]])
    .replace(`"layouts"`, mix_of("try0,first_page=50", fallbacks.join(", ")))
}

test "a mix has 0 to 20 fallbacks" {
  for count in [0, 20] {
    expect parse(job_with_fallbacks(count)).mix?.size == count + 1
  }

  expect parse(job_with_fallbacks(21)) fails BadJob {
    message: `"mix": can't have more than 20 fallbacks`,
  }
}

// Has a layout for each row, which gives the sizes of its lists in `vary`.
fn varied_job(rows: [[Int; 6]]) -> Text {
  layouts = List.filled_by(rows.size, number => {
    var lists = List<Text>()
    for at, option in ["first_page", "later_pages", "section_gap", "row_padding", "scale"] {
      span = [30_000, 30_000, 30_000, 900, 150][at]
      lists.push("\"{option}\": {List.filled_by(rows[number][at], value => 50 + value % span)}")
    }

    lists.push("\"duplex\": {List.filled_by(rows[number][5], value => value == 0)}")
    """
      \{ "name": "try{number}", "first_page": 9, "later_pages": 9,
        "sheet_grams": 5, "sheet_price": 0, "vary": \{ {lists.join(", ")} } }
      """
  })

  """
    \{ "layouts": [{layouts.join(", ")}],
      "envelopes": [\{ "name": "letter", "max_sheets": 7, "grams": 4, "price": 0,
                      "postage": [\{ "up_to_grams": 50, "price": 1 }] }] }
    """
}

// 100,000 candidates would take several times this memory.
fn expect_too_many(rows: [[Int; 6]]) {
  text = varied_job(rows)
  expect tasks.isolated(
    limits: tasks.Limits { memory: 4 << 20 },
    () => parse(text).layouts.size,
  ) fails BadJob { message: "the layouts have more than 100,000 candidates in all" }
}

test "a job can have exactly 100,000 candidates, over all its layouts" {
  for rows in [List.filled(1, [10, 10, 10, 10, 10, 0]), List.filled(4, [500, 0, 1, 0, 25, 2])] {
    expect parse(varied_job(rows)).layouts.size == 100_000
    expect_too_many(rows + [[0; 6]])
  }
}

test "too many candidates are refused before any are made, however they multiply" (_run: u16) {
  var rows = List<[Int; 6]>(), total: i128 = 0
  sizes = sim.one_of([[9, 2, 0], [20, 2, 0], [300, 2, 1], [2048; 3], [10_000; 3]])
  while total <= 100_000 {
    var row = [0; 6], count: i128 = 1
    for edit size in row {
      size = sim.one_of(sizes)
      if size > 0 { count *= size }
    }

    rows.push(row)
    total += count
  }

  expect_too_many(rows)
}
