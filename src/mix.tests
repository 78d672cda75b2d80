import ./reader_model
import ./samples

const overdraft = 1
const loan = 2

// The fallbacks ask for savings of 0, 5 and 2 units, and the last isn't for a loan.
fn chosen(tags: [Size], costs: [Int?]) -> Size? {
  layout = samples.demo_job().layouts[0]
  mix: Mix = [
    Member { layout },
    Member { layout },
    Member { layout, min_saving: 0.0005 },
    Member { layout, min_saving: 0.0002, not_for: [loan] },
  ]
  choose(mix, tags, costs.map(cost => cost.map(units => Amount(units))))
}

test "a statement only moves for a saving, of at least the fallback's minimum" {
  expect chosen([], [10, 10, 10, 10]) == 0
  expect chosen([], [10, 9, 10, 10]) == 1
  expect chosen([], [10, 10, 6, 9]) == 0
  expect chosen([], [10, 10, 5, 10]) == 2
}

test "a saving is measured from the layout so far" {
  expect chosen([], [10, 9, 5, 8]) == 1
  expect chosen([], [10, 9, 5, 7]) == 3
  expect chosen([], [none, none, 10, 9]) == 2
}

test "a rescue needs no saving, but a tag still bars it" {
  expect chosen([overdraft], [none, none, none, 99]) == 3
  expect chosen([overdraft, loan], [none, none, none, 99]) is none
  expect chosen([loan], [10, none, none, 0]) == 0
}

test "a layout has to be able to mail a statement as well as paginate it" {
  job = samples.demo_job()
  heavy = Layout { ..job.layouts[0], sheet_grams: 480, sheet_price: 0 }
  mix: Mix = [Member { layout: heavy }, Member { layout: job.layouts[5], min_saving: 1000 }]
  all = reader_model.parse(
    "a | 9: 9\nb +overdraft | 9: 9\nc | 9: 900\nd +overdraft | 9: 900\n",
    job.inserts,
  )
  expect all.map(statement => choose_for(job, mix, statement)) == [0, 1, 0, none]
}
