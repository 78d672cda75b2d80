// Finds the cheapest way to share out a statement's sheets among envelopes.

pub type Count = Size where it > 0

// One envelope can carry up to this many sheets for this price, which includes its postage and is
// in Money's units.
pub data Rate { sheets: Count, price: Size }

// Splits are ranked by their prices, and then by their numbers of envelopes. A score has both in
// one number, where a unit of price outweighs any number of envelopes.
type Score = i128

const unit_score: Score = 1 << 57

fn Rate.score(self) -> Score { unit_score * @price + 1 }

// Leaves out each rate that another beats. The rest are in order, with the most sheets first.
pub fn worthwhile(take rates: List<Rate>) -> List<Rate> {
  rates.sort_by(rate => (-rate.sheets, rate.price))
  var kept = List<Rate>()
  for rate in rates {
    if kept.last() is some(larger) and larger.price <= rate.price { continue }
    kept.push(rate)
  }

  kept
}

// The least score for more sheets than the last step's, up to this many.
data Step { up_to: Int, score: Score }

// The least score for each number of sheets. It's kept as steps, so that large envelopes take no
// more work than small ones. Past the last step, more sheets only add envelopes at the bulk rate.
type Scores { steps: List<Step>, bulk: Rate }

// Adds an envelope at this rate.
fn Step.plus(self, rate: Rate) -> Step {
  Step { up_to: @up_to + rate.sheets, score: @score + rate.score() }
}

// The best that a rate offers beyond the steps so far. That's one of its envelopes after
// steps[from].
data Offer { rate: Rate, from: Size, step: Step }

inline fn Offer.move_past(edit self, steps: [Step], end: Int) {
  while @step.up_to <= end {
    @from += 1
    @step = steps[@from].plus(@rate)
  }
}

fn Scores.new(rates: [Rate], most_sheets: Size) -> Scores {
  bulk = rates.min_by(rate => rate.score() / rate.sheets) else panic("there's a rate")
  var steps: List<Step> = [Step { up_to: 0, score: 0 }]
  var offers = rates.map(rate => Offer { rate, from: 0, step: steps[0].plus(rate) })
  var bulk_offer = Offer { rate: bulk, from: 0, step: steps[0].plus(bulk) }

  // Once the bulk rate has been best for as many sheets as any envelope holds, it always is.
  var end = 0, bulk_since = 0
  while end < most_sheets and end - bulk_since < rates[0].sheets {
    next = offers.min_by(offer => (offer.step.score, -offer.step.up_to))?.step
      else panic("there's a rate")
    steps.push(next)
    end = next.up_to
    if next != bulk_offer.step { bulk_since = end }
    bulk_offer.move_past(steps, end)
    for edit offer in offers { offer.move_past(steps, end) }
  }

  Scores { steps, bulk }
}

fn Scores.of(self, sheets: Int) -> Score {
  in_bulk = max(sheets - @steps[@steps.size - 1].up_to, 0).ceil_div(@bulk.sheets)
  rest = sheets - @bulk.sheets * in_bulk
  @steps[@steps.partition_point(step => step.up_to < rest)].score + @bulk.score() * in_bulk
}

// Returns the most envelopes that a best split of these sheets can fill at this rate.
fn Scores.most_filled(self, rate: Rate, sheets: Size) -> Size {
  goal = @of(sheets)
  var low = 0, high = sheets / rate.sheets
  while low < high {
    count = (low + high + 1) / 2
    if rate.score() * count + @of(sheets - rate.sheets * count) == goal {
      low = count
    } else {
      high = count - 1
    }
  }

  low
}

// Some envelopes that each carry all the sheets of one rate.
pub data Run { rate: Rate, count: Count }

// Returns the split with the least score. Of those, it has the most sheets in its first envelope,
// then in its second, and so on. The first envelope has rates of its own.
pub fn cheapest(first_rates: [Rate], rates: [Rate], sheets: Size) -> List<Run> {
  require every rate in first_rates { rate.sheets < sheets }
  require every at in 1..rates.size { rates[at - 1].sheets >= rates[at].sheets }

  scores = Scores(rates, sheets)
  first = first_rates.min_by(rate => (rate.score() + scores.of(sheets - rate.sheets), -rate.sheets))
    else panic("there's a rate")
  var runs: List<Run> = [Run { rate: first, count: 1 }]
  var left = sheets - first.sheets

  // The later envelopes could go in any order, so a rate that's passed over is never needed again.
  for rate in rates {
    count = scores.most_filled(rate, left)
    if count > 0 { runs.push(Run { rate, count }) }
    left -= rate.sheets * count
    if 0 < left < rate.sheets and rate.score() == scores.of(left) {
      runs.push(Run { rate: Rate { ..rate, sheets: left }, count: 1 })
      left = 0
    }
  }

  runs
}
