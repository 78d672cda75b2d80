const demo: [u8] = embed "../demo/job.json"

test "varied options are tried in every combination" {
  layouts = parse(demo).layouts
  expect layouts.map(layout => layout.name) == [
    "current",
    "compact,scale=100,row_padding=10",
    "compact,scale=100,row_padding=4",
    "compact,scale=90,row_padding=10",
    "compact,scale=90,row_padding=4",
    "slip",
  ]
  expect layouts[4].geometry
    == Geometry { first_page: 1888, later_pages: 2833, row_padding: 4, section_gap: 50 }
}

test "each option can be varied" {
  options = `"scale": [50], "first_page": [7], "later_pages": [30000], "section_gap": [9], "duplex": [false]`
  layout = parse(demo.replace(`"scale": [100, 90]`, options)).layouts[1]
  expect layout.geometry
    == Geometry { first_page: 14, later_pages: 60_000, row_padding: 10, section_gap: 9 }
  expect not layout.duplex
}

test "a tagged insert goes only to the statements that name it, and only once" {
  job = parse(demo)
  for (tags, names) in [
    (List<Size>(), "terms app"),
    (List.filled(2, Size(1)), "terms overdraft app"),
  ] {
    pieces = job.pack(job.layouts[0], tags, 2) else panic("one sheet fits")
    expect pieces[0].contents.inserts.map(insert => insert.name).join(" ") == names
  }
}

fn refusal(from: Str, to: Str) -> Text {
  _ = parse(demo.replace(from, to)) catch bad { return bad.message }
  "accepted"
}

test "a mistake in the job is refused" {
  expect refusal(`"slip"`, `"current"`) == "more than one layout is named current"
  expect refusal(`"app"`, `"our app"`) == `the insert name "our app" isn't one word`
  expect refusal(`"app"`, `"our\tapp"`) == "the insert name \"our\tapp\" isn't one word"
  expect refusal(`"duplex"`, `"duplx"`).contains("duplx isn't allowed here")
  expect refusal("[100, 90]", "[100, 0]") == `"layouts[1].vary.scale[1]": must be 50 to 200`
  expect refusal("1.7", "0") == `"layouts[2].sheet_grams": must be 0.001 to 1000000`

  not_rising = `"envelopes[0]": each postage band must be heavier than the last, and no cheaper`
  expect refusal("0.85", "0.61") == not_rising
  expect refusal(`"up_to_grams": 50,`, `"up_to_grams": 20,`) == not_rising
}
