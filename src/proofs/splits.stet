// Why the steps hold the least scores, and why the bulk rate stays best past them.
part of splits

// Says that a best split of these sheets can begin with this many envelopes at this rate.
spec fn can_begin(rates: [Rate], sheets: Int, rate: Rate, count: Int) -> Bool {
  least(rates, sheets) == rate.score() * count + least(rates, sheets - rate.sheets * count)
}

spec fn is_best_between(rates: [Rate], bulk: Rate, after: Int, up_to: Int) -> Bool {
  every sheets in after + 1..=up_to { can_begin(rates, sheets, bulk, 1) }
}

spec fn is_step_after(step: Step, rates: [Rate], end: Int) -> Bool {
  end < step.up_to and every sheets in end + 1..=step.up_to { least(rates, sheets) == step.score }
}

spec fn are_steps_of(steps: [Step], rates: [Rate]) -> Bool {
  steps.size > 0
    and steps[0].up_to == 0
    and steps[0].score == 0
    and every at in 1..steps.size { is_step_after(steps[at], rates, steps[at - 1].up_to) }
}

// Says that the offer hasn't skipped a step that would take it past `end`.
spec fn Offer.follows(self, steps: [Step], end: Int) -> Bool {
  @from < steps.size
    and @step.up_to == steps[@from].up_to + @rate.sheets
    and @step.score == steps[@from].score + @rate.score()
    and (@from == 0 or steps[@from - 1].up_to + @rate.sheets <= end)
}

spec fn are_offers(offers: [Offer], rates: [Rate], steps: [Step], end: Int) -> Bool {
  offers.size == rates.size and every at, offer in offers {
    offer.rate == rates[at] and offer.follows(steps, end) and offer.step.up_to > end
  }
}

proof fn no_sheets_cost_nothing(rates: [Rate], sheets: Int) {
  about least(rates, sheets)
  claim sheets > 0 or least(rates, sheets) == 0
}

proof fn least_up_to_is_least(rates: [Rate], sheets: Int, last: Int) {
  require sheets > 0, 0 <= last < rates.size
  decreases last

  claim every at in 0..=last {
    least_up_to(rates, sheets, last) <= rates[at].score() + least(rates, sheets - rates[at].sheets)
  }

  claim any at in 0..=last {
    least_up_to(rates, sheets, last) == rates[at].score() + least(rates, sheets - rates[at].sheets)
  }

  if last > 0 { least_up_to_is_least(rates, sheets, last - 1) }
}

proof fn least_is_reached(rates: [Rate], sheets: Int) {
  claim if sheets > 0 and rates.size > 0 {
    any rate in rates { can_begin(rates, sheets, rate, 1) }
  }

  if sheets > 0 and rates.size > 0 { least_up_to_is_least(rates, sheets, rates.size - 1) }
}

proof fn no_rate_is_better(rates: [Rate], sheets: Int, rate: Rate) {
  require rates.has(rate)

  claim least(rates, sheets) <= rate.score() + least(rates, sheets - rate.sheets)

  if sheets > 0 { least_up_to_is_least(rates, sheets, rates.size - 1) }
}

proof fn no_run_is_better(rates: [Rate], sheets: Int, rate: Rate, count: Int) {
  require rates.has(rate), count >= 0
  decreases count

  claim least(rates, sheets) <= rate.score() * count + least(rates, sheets - rate.sheets * count)

  if count > 0 {
    no_rate_is_better(rates, sheets, rate)
    no_run_is_better(rates, sheets - rate.sheets, rate, count - 1)
  }
}

pub proof fn more_costs_more(rates: [Rate], fewer: Int, more: Int) {
  require fewer <= more
  decreases max(more, 0)

  claim least(rates, fewer) <= least(rates, more)

  least_is_reached(rates, more)
  if more > 0 and rates.first_where(rate => can_begin(rates, more, rate, 1)) is some(rate) {
    more_costs_more(rates, fewer - rate.sheets, more - rate.sheets)
    no_rate_is_better(rates, fewer, rate)
  }
}

pub proof fn no_envelope_is_better(rates: [Rate], sheets: Int, taken: Int, price: Int) {
  require is_offered(rates, taken, price)

  claim least(rates, sheets) <= score_of(price, 1) + least(rates, sheets - taken)

  if rates.first_where(rate => taken <= rate.sheets and rate.price <= price) is some(rate) {
    no_rate_is_better(rates, sheets, rate)
    more_costs_more(rates, sheets - rate.sheets, sheets - taken)
  }
}

proof fn best_offer_is_next(rates: [Rate], steps: [Step], offers: [Offer], next: Step) {
  require are_steps_of(steps, rates), steps[steps.size - 1].up_to >= 0
  require are_offers(offers, rates, steps, steps[steps.size - 1].up_to)
  require any offer in offers { offer.step == next }
  require every offer in offers { next.score <= offer.step.score }

  claim is_step_after(next, rates, steps[steps.size - 1].up_to)

  end = steps[steps.size - 1].up_to
  prove next.score <= least(rates, end + 1) by { least_is_reached(rates, end + 1) }

  if offers.first_where(offer => offer.step == next) is some(best) {
    prove every sheets in end + 1..=next.up_to { least(rates, sheets) == next.score } by {
      more_costs_more(rates, end + 1, sheets)
      no_rate_is_better(rates, sheets, best.rate)
    }
  }
}

// Whichever envelope comes first, the next can be at the bulk rate, and the two can change places.
proof fn bulk_stays_best(rates: [Rate], bulk: Rate, after: Int, end: Int, up_to: Int) {
  require rates.has(bulk), after >= 0, is_best_between(rates, bulk, after, end)
  require every rate in rates { rate.sheets <= end - after }
  decreases max(up_to - end, 0)

  claim is_best_between(rates, bulk, after, up_to)

  if up_to > end {
    bulk_stays_best(rates, bulk, after, end, up_to - 1)
    least_is_reached(rates, up_to)
    if rates.first_where(rate => can_begin(rates, up_to, rate, 1)) is some(rate) {
      next_can_go_first(rates, up_to, rate, 1)
    }
  }
}

proof fn bulk_is_peeled(rates: [Rate], bulk: Rate, end: Int, sheets: Int, count: Int) {
  require is_best_between(rates, bulk, end, sheets)
  require count == 0 or (count > 0 and sheets - bulk.sheets * (count - 1) > end)
  decreases count

  claim can_begin(rates, sheets, bulk, count)

  if count > 0 { bulk_is_peeled(rates, bulk, end, sheets, count - 1) }
}

// An envelope that can follow a run in a best split could also have come before it.
proof fn next_can_go_first(rates: [Rate], sheets: Int, rate: Rate, count: Int) {
  require rates.has(rate), count >= 0, can_begin(rates, sheets, rate, count)

  claim every next in rates {
    if can_begin(rates, sheets - rate.sheets * count, next, 1) { can_begin(rates, sheets, next, 1) }
  } by {
    no_rate_is_better(rates, sheets, next)
    no_run_is_better(rates, sheets - next.sheets, rate, count)
  }
}
