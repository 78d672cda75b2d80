// Finds the cheapest way to share out a statement's sheets among envelopes.
part proofs/splits

pub type Count = Size where it > 0

// One envelope can carry up to this many sheets for this price, which includes its postage and is
// in Money's units.
pub data Rate { sheets: Count, price: Size }

// Splits are ranked by their prices, and then by their numbers of envelopes. A score has both in
// one number, where a unit of price outweighs any number of envelopes.
type Score = i128

const unit_score: Score = 1 << 57

fn Rate.score(self) -> Score { unit_score * @price + 1 }

pub spec fn score_of(price: Int, envelopes: Int) -> Int { unit_score * price + envelopes }

// Says that one envelope can carry this many sheets for no more than this price.
pub spec fn is_offered(rates: [Rate], sheets: Int, price: Int) -> Bool {
  any rate in rates { sheets <= rate.sheets and rate.price <= price }
}

// The least score of any envelopes that have room for this many sheets.
pub spec fn least(rates: [Rate], sheets: Int) -> Int {
  opaque

  decreases (max(sheets, 0), rates.size)

  if sheets <= 0 or rates.size == 0 { 0 } else { least_up_to(rates, sheets, rates.size - 1) }
}

// The same, if the first envelope has one of rates[..=last].
spec fn least_up_to(rates: [Rate], sheets: Int, last: Int) -> Int {
  opaque

  decreases (max(sheets, 0), max(last, 0))

  if sheets <= 0 or not (0 <= last < rates.size) { return 0 }
  own = score_of(rates[last].price, 1) + least(rates, sheets - rates[last].sheets)
  if last == 0 { own } else { min(own, least_up_to(rates, sheets, last - 1)) }
}

// Leaves out each rate that another beats. The rest are in order, with the most sheets first.
pub fn worthwhile(rates: [Rate]) -> List<Rate> {
  claim every rate in result { rates.has(rate) }
  claim every rate in rates { is_offered(result, rate.sheets, rate.price) }

  sorted = rates.sorted_by(rate => (-rate.sheets, rate.price))
  var kept = List<Rate>()
  for at, rate in sorted {
    invariant every each in kept { sorted[..at].has(each) }

    if kept.last() is some(larger) and larger.price <= rate.price { continue }
    kept.push(rate)
  }

  kept
}

// The least score for more sheets than the last step's, up to this many.
data Step { up_to: Int, score: Score }

// The least score for each number of sheets. It's kept as steps, so that large envelopes take no
// more work than small ones. Past the last step, more sheets only add envelopes at the bulk rate.
type Scores { steps: List<Step>, bulk: Rate, rates: ProofOnly<List<Rate>>, most_sheets: Size }
  claim are_steps_of(@steps, @rates)
    and is_best_between(@rates, @bulk, @steps[@steps.size - 1].up_to, @most_sheets)

// Adds an envelope at this rate.
fn Step.plus(self, rate: Rate) -> Step {
  Step { up_to: @up_to + rate.sheets, score: @score + rate.score() }
}

// The best that a rate offers beyond the steps so far. That's one of its envelopes after
// steps[from].
data Offer { rate: Rate, from: Size, step: Step }

inline fn Offer.move_past(edit self, steps: [Step], end: Int) {
  claim @rate == old @rate and @step.up_to > end
  claim if (old self).follows(steps, end) { @follows(steps, end) }

  while @step.up_to <= end {
    @from += 1
    @step = steps[@from].plus(@rate)
  }
}

fn Scores.new(rates: [Rate], most_sheets: Size) -> Scores {
  require every rate in rates { rate.sheets <= rates[0].sheets }
  claim result.rates == rates and result.most_sheets == most_sheets and rates.size > 0

  bulk = rates.min_by(rate => rate.score() / rate.sheets) else panic("there's a rate")
  var steps: List<Step> = [Step { up_to: 0, score: 0 }]
  var offers = rates.map(rate => Offer { rate, from: 0, step: steps[0].plus(rate) })
  var bulk_offer = Offer { rate: bulk, from: 0, step: steps[0].plus(bulk) }

  // Once the bulk rate has been best for as many sheets as any envelope holds, it always is.
  var end = 0, bulk_since = 0
  while end < most_sheets and end - bulk_since < rates[0].sheets {
    invariant are_steps_of(steps, rates) and end == steps[steps.size - 1].up_to
    invariant are_offers(offers, rates, steps, end)
    invariant bulk_offer.rate == bulk
      and bulk_offer.follows(steps, end)
      and bulk_offer.step.up_to > end

    // This stretch is what lets the search stop early.
    invariant 0 <= bulk_since <= end and is_best_between(rates, bulk, bulk_since, end)

    next = offers.min_by(offer => (offer.step.score, -offer.step.up_to))?.step
      else panic("there's a rate")
    proof best_offer_is_next(rates, steps, offers, next)
    steps.push(next)
    end = next.up_to
    if next != bulk_offer.step { bulk_since = end }
    bulk_offer.move_past(steps, end)
    for edit offer in offers { offer.move_past(steps, end) }
  }

  proof if end < most_sheets { bulk_stays_best(rates, bulk, bulk_since, end, most_sheets) }
  Scores { steps, bulk, rates: proof_only(rates), most_sheets }
}

fn Scores.of(self, sheets: Int) -> Score {
  require sheets <= @most_sheets
  claim result == least(@rates, sheets)

  in_bulk = max(sheets - @steps[@steps.size - 1].up_to, 0).ceil_div(@bulk.sheets)
  rest = sheets - @bulk.sheets * in_bulk
  proof bulk_is_peeled(@rates, @bulk, @steps[@steps.size - 1].up_to, sheets, in_bulk)
  @steps[@steps.partition_point(step => step.up_to < rest)].score + @bulk.score() * in_bulk
}

// Returns the most envelopes that a best split of these sheets can fill at this rate.
fn Scores.most_filled(self, rate: Rate, sheets: Size) -> Size {
  claim rate.sheets * result <= sheets and can_begin(@rates, sheets, rate, result)
  claim rate.sheets * (result + 1) > sheets or not can_begin(@rates, sheets, rate, result + 1)

  goal = @of(sheets)
  var low = 0, high = sheets / rate.sheets
  while low < high {
    invariant 0 <= low <= high
      and rate.sheets * high <= sheets
      and can_begin(@rates, sheets, rate, low)

    count = (low + high + 1) / 2
    if rate.score() * count + @of(sheets - rate.sheets * count) == goal {
      low = count
    } else {
      high = count - 1
    }
  }

  low
}

// Some envelopes that each carry all the sheets of one rate.
pub data Run { rate: Rate, count: Count }

pub spec fn sheets_in(runs: [Run]) -> Int { runs.sum(run => run.rate.sheets * run.count) }

pub spec fn total_score(runs: [Run]) -> Int {
  runs.sum(run => score_of(run.rate.price, 1) * run.count)
}

// Returns the split with the least score. Of those, it has the most sheets in its first envelope,
// then in its second, and so on. The first envelope has rates of its own.
pub fn cheapest(first_rates: [Rate], rates: [Rate], sheets: Size) -> List<Run> {
  require every rate in first_rates { rate.sheets < sheets }
  require every at in 1..rates.size { rates[at - 1].sheets >= rates[at].sheets }
  claim result.size > 1 and result[0].count == 1 and sheets_in(result) == sheets
  claim every at, run in result {
    is_offered(if at == 0 { first_rates } else { rates }, run.rate.sheets, run.rate.price)
  }

  claim every rate in first_rates {
    total_score(result) <= score_of(rate.price, 1) + least(rates, sheets - rate.sheets)
  }

  scores = Scores(rates, sheets)
  first = first_rates.min_by(rate => (rate.score() + scores.of(sheets - rate.sheets), -rate.sheets))
    else panic("there's a rate")
  var runs: List<Run> = [Run { rate: first, count: 1 }]
  var left = sheets - first.sheets

  // The later envelopes could go in any order, so a rate that's passed over is never needed again.
  for at, rate in rates {
    invariant left >= 0 and sheets_in(runs) + left == sheets
    invariant runs.size > 0 and runs[0] == Run { rate: first, count: 1 }
    invariant every run in runs[1..] { is_offered(rates, run.rate.sheets, run.rate.price) }
    invariant total_score(runs) + least(rates, left)
      == first.score() + least(rates, sheets - first.sheets)
    invariant every passed in rates[..at] { not can_begin(rates, left, passed, 1) }

    count = scores.most_filled(rate, left)
    proof next_can_go_first(rates, left, rate, count)
    if count > 0 { runs.push(Run { rate, count }) }
    left -= rate.sheets * count
    if 0 < left < rate.sheets and rate.score() == scores.of(left) {
      runs.push(Run { rate: Rate { ..rate, sheets: left }, count: 1 })
      left = 0
    }
  }

  proof least_is_reached(rates, left)
  runs
}
